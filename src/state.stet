// What the server saves, and the rules that it follows. Rows are held in memory, and each change is
// synced to a log on disk before the reply is sent.
import time
import server/members
import server/private_rows { Private }
import server/saved_state
import server/store
import ./attendance
import ./break_rules
import ./clock_rules
import ./letters
import ./people_rules
import ./promise { Promise }
import ./promise_rules { is_under_own_key }
import ./ring { Ring }
import ./ring_rules
import ./roles { Role }

// A form shows the message that follows each `where`.
pub type UserName = Text
  where not it.is_blank() and it.char_count() <= 100, "Enter a name of up to 100 characters."

pub type Greeting = Text where it.char_count() <= 300, "Keep it to 300 characters."
pub type Goal = Text where it.char_count() <= 120, "Keep it to 120 characters."

// Someone's wish for a place in the ring.
pub data Request { greeting: Greeting, asked_at: Moment }

// A promise is saved under its author's id and its week's Monday, so nobody has two for one week.
pub type PromiseKey = (Text, time.Date)

pub type State {
  // By user id. Show these to others, and not email addresses.
  pub names: store.Table<Text, UserName> = store.Table(),
  pub requests: store.Table<Text, Request> = store.Table(),  // by user id
  pub ring: Ring = Ring {},
  pub time_zone: Text = "UTC",
  pub promises: store.Table<PromiseKey, Private<Promise>> = store.Table(),
  pub goals: store.Table<Text, Private<Goal>> = store.Table(),  // by user id
  pub unsubscribed: store.Table<Text, Moment> = store.Table(),  // when each user turned email off
  pub greeted_monday: time.Date? = none,  // the last week whose email has been queued

  // By user id. Earlier releases didn't save this, so it lacks the people whom they admitted.
  pub first_admitted: store.Table<Text, Moment> = store.Table(),

  // When each break ended, by its member's id and when it began.
  pub past_breaks: store.Table<(Text, Moment), Moment> = store.Table(),
}

pub State is store.Tables

pub const database = saved_state.Database<State>.new()

// Users sign in with an email address that they've shown is theirs. Their session is in a cookie.
pub const store_options: saved_state.Options = saved_state.Options {
  members: members.Options {
    token_transport: :cookie,
    names: :confirmed_emails,
    // This lets an admin who leaves be removed by another.
    top_role: Role.admin.rank(),
  },
}

pub State is saved_state.Stored {
  keeps_members = true
  keeps_jobs = true
  staff_role = Role.organizer.rank()  // The lowest rank for an export that takes `Staff`.

  fn add_to_change(before: State, edit after: State, edit tx: saved_state.Tx) {
    attendance.record_ended_breaks(before.ring, edit after, tx.now)
    letters.announce_changes(before.ring, after.ring, edit tx)
  }

  // This runs after every change, whichever mutation, job or sign-up made it. If a rule is broken,
  // nothing is saved.
  fn rules(before: State, after: State, edit tx: saved_state.Tx) {
    // A new field won't compile until it's listed here, so give it its rules, if it needs any.
    State {
      names: _,
      requests: _,
      ring: _,
      time_zone: _,
      promises: _,
      goals: _,
      unsubscribed: _,
      greeted_monday: _,
      first_admitted: _,
      past_breaks: _,
    } = after

    // Each of these lists its rules by name. `keeps_rule` tests one on every change, and the
    // `proved require` after it has `stet prove` show that no change can break it. They test the
    // user for themselves, and don't ask access.stet, so that a slip there is caught here.
    is_organizer = tx.role >= Role.organizer.rank()
    people_rules.check(before, after, is_organizer, edit tx)
    ring_rules.check(before, after, is_organizer, edit tx)
    clock_rules.check(before, after, edit tx)
    break_rules.check(before.ring, after.ring, after.time_zone, edit tx)
    promise_rules.check(before, after, edit tx)

    // No change trips `invariants`.
    if not tx.skips_proof {
      proved require if before.is_valid() { after.is_valid() }
    }
  }

  // This runs after every change too, and at a start on any rows that another release has saved.
  fn invariants(before: State, after: State, edit checks: saved_state.Checks) {
    has_own_key =
      after.promises.all_changes(before.promises, (key, _, row) => is_under_own_key(key, row))
    checks.guard_rule("a promise is saved under its author and its week", has_own_key)

    // At a start, `before` is empty. Its proof can follow this walk, and not `all_changes`.
    are_valid = before.promises.size() > 0 or after.has_valid_promises()
    checks.guard_rule("every promise was saved under its author and its week", are_valid)
    proved require if before.is_valid() and checks.have_passed() and are_valid { after.is_valid() }
  }
}

pub spec fn State.is_valid(self) -> Bool {
  every key: PromiseKey { is_under_own_key(key, @promises.row(key)) }
}

fn State.has_valid_promises(self) -> Bool {
  claim result == @is_valid()

  @promises.keys_in(:all).all(key => is_under_own_key(key, @promises.get(key)))
}

// What's in a row, whoever it belongs to.
pub spec fn State.promise_at(self, key: PromiseKey) -> Promise? {
  stored = try @promises.row(key)
  try stored.read(private_rows.read_as(stored.owner))
}

// Whether this promise has been saved since `before`, and nothing else has changed.
pub spec fn State.has_just_saved(self, before: State, key: PromiseKey, saved: Promise) -> Bool {
  identical(@promise_at(key), some(saved))
    and @promises.row(key)?.owner == key.0
    and @promises.differs_only_at(before.promises, key)
    and identical(self, State { ..before, promises: @promises })
}

pub proof fn new_state_is_valid() { claim State {}.is_valid() }

pub proof fn nobody_has_two_promises_for_one_week(db: State, key: PromiseKey, other: PromiseKey) {
  require db.is_valid() and key != other

  claim if db.promise_at(key) is some(first) and db.promise_at(other) is some(second) {
    db.promises.row(key)?.owner != db.promises.row(other)?.owner
      or first.week.monday != second.week.monday
  }
}
