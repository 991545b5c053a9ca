// What all connections share. Nothing here waits, and each write runs as one change to the store.
import server/saved_state
import server/store
import ./beam { Beam, Refusal }
import ./changes
import ./name { Name }
import ./session { Session }

pub type State {
  pub readonly beams: store.Table<Name, Beam> = store.Table(),
  // Each station's current session. One that has dropped stays until an OPEN or a REVISE finds that
  // it's gone. A restart ends them all, so they aren't saved.
  sessions: store.Table<Name, Session, store.Unsaved> = store.Table(),
}

pub State is store.Tables

pub const database = saved_state.Database<State>.new()

pub fn State.new() -> State { State {} }

pub State is saved_state.Stored {
  // This runs after every change, and nothing is saved if it's broken. It's also proved for every
  // change that the program can make. A Beam's own claims can't stop its row from being removed,
  // or replaced by another, which would have the timber cut twice.
  fn rules(before: State, after: State, edit tx: saved_state.Tx) {
    // The checks share one pass, since each pass compares the whole of an edited beam's job.
    is_fair = after.beams.all_changes(before.beams, (_, was, now) => {
      changes.find_fault(was, now, before.is_in_use(was)) is none
    })

    kept_fair = tx.keeps_rule("a beam changes only as changes.stet allows", is_fair)
    proved require kept_fair
  }
}

// Whether a station that's still connected has this beam open. Only the check on saves uses this.
// It's kept apart from `is_holder_connected`, so that one slip can't change both.
fn State.is_in_use(self, beam: Beam?) -> Bool {
  beam?.holder is some(holder) and @is_connected(holder)
}

// The only way to write a beam's row. main.stet limits who may call it.
pub fn State.put_beam(edit self, name: Name, take beam: Beam) { @beams.put(name, beam) }

// This replaces the station's earlier session, which may look alive long after its power failed.
pub fn State.connect(edit self, session: Session) {
  claim every other: Session {
    @is_live(other)
      == (other == session or (other.station != session.station and (old self).is_live(other)))
  }

  @sessions.put(session.station, session)
}

pub fn State.disconnect(edit self, session: Session) {
  // It ends no other session, even a later one of the same station.
  claim every other: Session {
    @is_live(other) == (other != session and (old self).is_live(other))
  }

  if @is_connected(session) { @sessions.remove(session.station) }
}

pub fn State.is_connected(self, session: Session) -> Bool {
  @sessions.get(session.station) == session
}

// A station may have signed in again since its request was read.
pub fn State.check_connected(self, session: Session) fails Refusal {
  if not @is_connected(session) { fail Refusal.not_open }
}

// Whether the session that last opened this beam still counts as connected.
pub fn State.is_holder_connected(self, beam: Beam) -> Bool {
  beam.holder is some(holder) and @is_connected(holder)
}

// Whether this is its station's current session. Only claims use this.
pub spec fn State.is_live(self, session: Session) -> Bool {
  @sessions.row(session.station) == session
}

// Whether the only difference from `before` is in the beam that has this name.
pub spec fn State.changes_only(self, before: State, name: Name) -> Bool {
  @beams.differs_only_at(before.beams, name) and identical(@sessions, before.sessions)
}
