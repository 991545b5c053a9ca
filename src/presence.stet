// Which sessions still have their connection. This is kept outside the store, which refuses every
// change while its disk is failing, so that a drop is never missed.
import ./session { Session }

pub shared port Present = Roster { arrive, leave, has }

default Present = Roster {}

pub type Roster { ids: Set<Text> = Set() }

// However a connection ends, even in a panic, this is dropped and its session leaves.
pub unique type Presence { id: Text } cleanup Present.leave(id)

pub fn Roster.arrive(edit self, session: Session) -> Presence {
  @ids.add(session.id)
  Presence { id: session.id }
}

pub fn Roster.leave(edit self, id: Str) { @ids.swap_remove(id) }

pub fn Roster.has(self, session: Session) -> Bool { @ids.has(session.id) }
