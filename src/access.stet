// Who may see and do what. Queries and mutations get their rows from these functions, and don't
// test the user themselves.
import server/backend { User }
import ./roles { Role }
import ./state { State }

pub type Standing = outside | waiting

pub fn standing(db: State, user: User) -> Standing {
  if db.requests.has(user.id) { :waiting } else { :outside }
}

pub fn is_organizer(user: User) -> Bool { user.role >= Role.organizer.rank() }
