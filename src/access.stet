// Who may see and do what. Queries and mutations get their rows from these functions, and don't
// test the user themselves.
import calls
import server/backend { User }
import server/private_rows { Private }
import ./promise { Action, Promise }
import ./ring { Ring }
import ./roles { Role }
import ./state { Goal, PromiseKey, State }

pub type Standing = outside | waiting | seated

pub fn standing(db: State, user: User) -> Standing {
  if db.ring.has(user.id) { return :seated }
  if db.requests.has(user.id) { :waiting } else { :outside }
}

pub fn is_organizer(user: User) -> Bool { user.role >= Role.organizer.rank() }

// Only organizers are told that anyone is waiting.
pub fn waiting_count(db: State, user: User) -> Int {
  if is_organizer(user) { db.requests.size() } else { 0 }
}

// Only its members and the organizers may see who is in the ring.
pub fn whole_ring(db: State, user: User) -> Ring {
  claim succeeds == (db.ring.has(user.id) or user.role >= Role.organizer.rank())

  if not (db.ring.has(user.id) or is_organizer(user)) {
    fail calls.forbidden("Only the ring's members can see who is in it.")
  }

  db.ring
}

pub fn check_is_seated(db: State, user: User) {
  if not db.ring.has(user.id) {
    fail calls.forbidden("You need to be in the ring to do that.")
  }
}

// ## Promises and goals

fn is_author_or_watcher(db: State, user: User, author: Str) -> Bool {
  author == user.id or db.ring.watcher_of(author) == user.id
}

// This is the only way for a query or a mutation to look inside a private row (see main.stet). No
// row names its watcher, so when the ring changes, who can read it changes in the same instant.
pub fn unlock<T>(db: State, user: User, stored: Private<T>) -> read T? {
  from stored

  claim (result is not none)
    == (stored.owner == user.id or db.ring.watched_by(user.id) == stored.owner)

  if not is_author_or_watcher(db, user, stored.owner) { return none }
  stored.read(private_rows.read_as(stored.owner))
}

// This is blank if they have no goal, or the user may not read it.
pub fn goal_of(db: State, user: User, author: Str) -> Goal {
  stored = db.goals.get(author) else return ""
  unlock(db, user, stored) else ""
}

// A watcher inherits the open promises, and not those that someone else has marked.
fn readable(db: State, user: User, stored: Private<Promise>) -> Promise? {
  saved = try unlock(db, user, stored)
  if stored.owner != user.id and saved.mark is some(mark) and mark.watcher != user.id {
    return none
  }

  saved
}

// Returns those of an author's promises that the user may read, oldest first.
pub fn promises_of(db: State, user: User, author: Str) -> List<Promise> {
  db.promises.all().under(author).values().filter_map(stored => readable(db, user, stored))
}

// Returns a promise if the user may do `action` to it. Otherwise the page shows why they may not.
pub fn promise_for(db: State, user: User, key: PromiseKey, action: Action, now: Moment) -> Promise {
  // This comes before the lookup, so that an outsider can't tell whether there is a promise.
  if not is_author_or_watcher(db, user, key.0) {
    fail calls.not_found("You aren't that person's watcher. The ring may have just changed.")
  }

  saved = find_promise(db, user, key) else fail calls.not_found("That promise is no longer open.")
  if saved.refusal(key.0, user.id, action, now) is some(reason) { fail calls.forbidden(reason) }
  saved
}

fn find_promise(db: State, user: User, key: PromiseKey) -> Promise? {
  readable(db, user, try db.promises.get(key))
}
