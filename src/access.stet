// Who may see and do what. Queries and mutations get their rows from these functions, and don't
// test the user themselves.
import calls
import server/backend { User }
import ./ring { Ring }
import ./roles { Role }
import ./state { State }

pub type Standing = outside | waiting | seated

pub fn standing(db: State, user: User) -> Standing {
  if db.ring.has(user.id) { return :seated }
  if db.requests.has(user.id) { :waiting } else { :outside }
}

pub fn is_organizer(user: User) -> Bool { user.role >= Role.organizer.rank() }

// Only organizers are told that anyone is waiting.
pub fn waiting_count(db: State, user: User) -> Int {
  if is_organizer(user) { db.requests.size() } else { 0 }
}

// Only its members and the organizers may see who is in the ring.
pub fn whole_ring(db: State, user: User) -> Ring {
  claim succeeds == (db.ring.has(user.id) or user.role >= Role.organizer.rank())

  if not (db.ring.has(user.id) or is_organizer(user)) {
    fail calls.forbidden("Only the ring's members can see who is in it.")
  }

  db.ring
}
