// What all connections share. Nothing here waits, and each write runs as one change to the store.
import server/saved_state
import server/store
import ./beam { Beam }
import ./name { Name }
import ./session { Session }

pub type State {
  pub beams: store.Table<Name, Beam> = store.Table(),
  // Each connected station's current session. A restart ends them all, so they aren't saved.
  sessions: store.Table<Name, Session, store.Unsaved> = store.Table(),
}

pub State is store.Tables

pub const database = saved_state.Database<State>.new()

pub fn State.new() -> State { State {} }

pub State is saved_state.Stored {
  fn rules(_before: State, _after: State, edit _tx: saved_state.Tx) {}
}

// This replaces the station's earlier session, which may look alive long after its power failed.
pub fn State.connect(edit self, session: Session) { @sessions.put(session.station, session) }

pub fn State.disconnect(edit self, session: Session) {
  if @is_connected(session) { @sessions.remove(session.station) }
}

pub fn State.is_connected(self, session: Session) -> Bool {
  @sessions.get(session.station) == session
}
