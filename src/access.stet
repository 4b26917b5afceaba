// Who may see and do what. Queries and mutations ask these functions, and don't test the user
// themselves. `promise_for` asks `Promise.refusal` what a promise allows at the moment.
import calls
import json { Json }
import time { Date }
import server/backend { Staff, User }
import server/members { Member }
import server/private_rows { Private }
import ./promise { Action, Promise }
import ./ring { Ring }
import ./roles { Role }
import ./state { Goal, PromiseKey, State }

// ## Roles

pub fn is_organizer(user: User) -> Bool { roles.is_at_least(user.role, :organizer) }

pub fn is_admin(user: User) -> Bool { roles.is_at_least(user.role, :admin) }

pub fn check_may_give_roles(staff: Staff) {
  if not roles.is_at_least(staff.role, :admin) {
    fail calls.forbidden("You aren't allowed to do that.")
  }
}

// This is for the page's menus. server/members refuses the change itself, by the same rule.
pub fn may_change_account(staff: Staff, account: Member) -> Bool {
  if account.role != staff.role { return account.role < staff.role }
  roles.is_at_least(staff.role, :admin) and account.id != staff.id
}

// Only organizers are told that anyone is waiting.
pub fn waiting_count(db: State, user: User) -> Int {
  if is_organizer(user) { db.requests.size() } else { 0 }
}

// ## Places in the ring

// The last two are in the ring.
pub type Standing = outside | waiting | present | away(back_on: Date)

// Replies have always called it "seated", and a script or an open page may rely on that.
pub Standing is Json { present as "seated" }

pub fn standing(db: State, user_id: Str) -> Standing {
  at = db.ring.position(user_id)
    else return if db.requests.has(user_id) { :waiting } else { :outside }
  if db.ring.seats[at].away is some(away) { :away(away.back_on) } else { :present }
}

// What only someone with the right standing may do. To `change_break` is to move its date or end
// it.
pub type Move = ask | take_back | leave | start_break | change_break | make_promise

pub fn check_may(db: State, user_id: Str, move: Move) {
  match (move, standing(db, user_id)) {
    (:ask | :take_back, :outside | :waiting) => {}
    (:ask, _) => fail calls.invalid("You're already in the ring.")
    (:take_back, _) =>
      fail calls.invalid("You've already been admitted. You can leave from the ring's page.")

    (:leave, :present | :away(_)) | (:start_break, :present) => {}
    (:start_break, :away(_)) => fail calls.invalid("You're already on a break.")
    (:leave | :start_break, _) => fail calls.invalid("You're no longer in the ring.")

    (:change_break, :away(_)) => {}
    (:change_break, _) => fail calls.invalid("You're no longer on a break.")

    (:make_promise, :present) => {}
    (:make_promise, :away(_)) => fail calls.forbidden("You can't do that while you're on a break.")
    (:make_promise, _) => fail calls.forbidden("You need to be in the ring to do that.")
  }
}

// Only its members and the organizers may see who is in the ring.
pub fn whole_ring(db: State, user: User) -> Ring {
  claim succeeds == (db.ring.has(user.id) or user.role >= Role.organizer.rank())

  if not (db.ring.has(user.id) or is_organizer(user)) {
    fail calls.forbidden("Only the ring's members can see who is in it.")
  }

  db.ring
}

// ## Promises and goals

// These two say what a user may know, and the code below is proved to give just that.
pub spec fn visible_promise(db: State, user_id: Str, key: PromiseKey) -> Promise? {
  opaque
  saved = try db.promise_at(key)
  is_theirs_to_judge = saved.mark is none or saved.mark?.watcher == user_id
  if key.0 == user_id or (db.ring.watched_by(user_id) == key.0 and is_theirs_to_judge) {
    saved
  } else {
    none
  }
}

pub spec fn visible_goal(db: State, user_id: Str, author: Str) -> Goal? {
  stored = try db.goals.row(author)
  if stored.owner != user_id and db.ring.watched_by(user_id) != stored.owner { return none }
  try stored.read(private_rows.read_as(stored.owner))
}

// A promise must reach no third person, and mustn't be lost as the ring changes.
pub proof fn no_third_person_reads_a_promise(
  db: State,
  key: PromiseKey,
  reader: Text,
  other: Text,
) {
  require reader != key.0 and visible_promise(db, reader, key) is not none

  // Someone who has left or is away reads nobody's promise, and nobody reads theirs.
  claim db.ring.is_present(reader) and db.ring.is_present(key.0)
  claim if other != key.0 and other != reader { visible_promise(db, other, key) is none }
}

// Someone who is absent may be away, waiting or outside the ring.
pub proof fn absence_is_private(db: State, absent: Text, other: Text, monday: Date) {
  require not db.ring.is_present(absent) and other != absent

  claim visible_promise(db, other, (absent, monday)) is none
  claim visible_promise(db, absent, (other, monday)) is none
  claim if db.goals.row(absent)?.owner == absent { visible_goal(db, other, absent) is none }
  claim if db.goals.row(other)?.owner == other { visible_goal(db, absent, other) is none }
}

pub proof fn no_open_promise_goes_unseen(db: State, key: PromiseKey, other: Text) {
  require db.ring.is_present(key.0) and db.ring.is_present(other) and other != key.0

  claim if db.promise_at(key) is some(saved) and saved.mark is none {
    db.ring.watcher_of(key.0) is some(watcher)
      and watcher != key.0
      and visible_promise(db, watcher, key) == saved
  }
}

fn is_author_or_watcher(db: State, user: User, author: Str) -> Bool {
  claim result == (author == user.id or db.ring.watched_by(user.id) == author)

  author == user.id or db.ring.watcher_of(author) == user.id
}

// This is the only way for a query or a mutation to look inside a private row (see main.stet). No
// row names its watcher, so when the ring changes, who can read it changes in the same instant.
pub fn unlock<T>(db: State, user: User, stored: Private<T>) -> read T? {
  from stored

  claim (result is not none)
    == (stored.owner == user.id or db.ring.watched_by(user.id) == stored.owner)

  if not is_author_or_watcher(db, user, stored.owner) { return none }
  stored.read(private_rows.read_as(stored.owner))
}

// This is blank if they have no goal, or the user may not read it.
pub fn goal_of(db: State, user: User, author: Str) -> Goal {
  claim result == (visible_goal(db, user.id, author) else "")

  stored = db.goals.get(author) else return ""
  unlock(db, user, stored) else ""
}

// A watcher inherits the open promises, and not those that someone else has marked.
fn readable(db: State, user: User, stored: Private<Promise>) -> Promise? {
  claim every key: PromiseKey {
    if db.is_valid() and identical(db.promises.row(key), some(stored)) {
      identical(result, visible_promise(db, user.id, key))
    }
  }

  // Whoever becomes your watcher, they don't get your past.
  claim if result?.mark is some(mark) { user.id == stored.owner or user.id == mark.watcher }

  saved = try unlock(db, user, stored)
  if stored.owner != user.id and saved.mark is some(mark) and mark.watcher != user.id {
    return none
  }

  saved
}

// Returns those of an author's promises that the user may read, oldest first.
pub fn promises_of(db: State, user: User, author: Str) -> List<Promise> {
  claim if db.is_valid() {
    every saved in result {
      visible_promise(db, user.id, (author, saved.week.monday)) == saved
    }
  }

  claim every monday: Date {
    if db.is_valid() and visible_promise(db, user.id, (author, monday)) is some(saved) {
      result.has(saved)
    }
  }

  claim if db.is_valid() {
    result.strictly_sorted((a, b) => a.week.monday < b.week.monday)
  }

  keys = db.promises.keys_in(:under(author))
  prove every j in 0..keys.size {
    every i in 0..j { keys[i].1 < keys[j].1 }
  }

  proof if db.is_valid() {
    weeks_keep_key_order(keys, key => find_promise(db, user, key))
  }

  keys.filter_map(key => find_promise(db, user, key))
}

proof fn weeks_keep_key_order(keys: [PromiseKey], find: fn(PromiseKey) -> Promise?) {
  require every j in 0..keys.size {
    every i in 0..j { keys[i].1 < keys[j].1 }
  }

  require every key in keys {
    if find(key) is some(saved) { saved.week.monday == key.1 }
  }

  claim keys.filter_map(find).strictly_sorted((a, b) => a.week.monday < b.week.monday)

  if keys.size > 0 { weeks_keep_key_order(keys[..keys.size - 1], find) }
}

// Returns a promise if the user may do `action` to it. Otherwise the page shows why they may not.
pub fn promise_for(db: State, user: User, key: PromiseKey, action: Action, now: Moment) -> Promise {
  spec visible = visible_promise(db, user.id, key)
  claim if db.is_valid() {
    succeeds == (visible is some(found) and found.refusal(key.0, user.id, action, now) is none)
  }

  claim if succeeds {
    identical(db.promise_at(key), some(result))
      and result.refusal(key.0, user.id, action, now) is none
  }

  claim if succeeds { key.0 == user.id or db.ring.watcher_of(key.0) == user.id }

  // This comes before the lookup, so that an outsider can't tell whether there is a promise.
  if not is_author_or_watcher(db, user, key.0) {
    fail calls.not_found("You aren't that person's watcher. The ring may have just changed.")
  }

  saved = find_promise(db, user, key) else fail calls.not_found("That promise is no longer open.")
  if saved.refusal(key.0, user.id, action, now) is some(reason) { fail calls.forbidden(reason) }
  saved
}

fn find_promise(db: State, user: User, key: PromiseKey) -> Promise? {
  claim if db.is_valid() { identical(result, visible_promise(db, user.id, key)) }

  readable(db, user, try db.promises.get(key))
}
