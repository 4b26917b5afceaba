// What the server saves, and the rules that it follows. Rows are held in memory, and each change is
// synced to a log on disk before the reply is sent.
import time
import server/members
import server/private_rows { Private }
import server/saved_state
import server/store
import ./attendance
import ./letters
import ./promise { Promise }
import ./promise_rules { every_change, is_under_own_key }
import ./ring { Ring }
import ./ring_rules
import ./roles { Role }
import ./weeks

// A form shows the message that follows each `where`.
pub type UserName = Text
  where not it.is_blank() and it.char_count() <= 100, "Enter a name of up to 100 characters."

pub type Greeting = Text where it.char_count() <= 300, "Keep it to 300 characters."
pub type Goal = Text where it.char_count() <= 120, "Keep it to 120 characters."

// Someone's wish for a place in the ring.
pub data Request { greeting: Greeting, asked_at: Moment }

// A promise is saved under its author's id and its week's Monday, so nobody has two for one week.
pub type PromiseKey = (Text, time.Date)

pub type State {
  // By user id. Show these to others, and not email addresses.
  pub names: store.Table<Text, UserName> = store.Table(),
  pub requests: store.Table<Text, Request> = store.Table(),  // by user id
  pub ring: Ring = Ring {},
  pub time_zone: Text = "UTC",
  pub promises: store.Table<PromiseKey, Private<Promise>> = store.Table(),
  pub goals: store.Table<Text, Private<Goal>> = store.Table(),  // by user id
  pub unsubscribed: store.Table<Text, Moment> = store.Table(),  // when each user turned email off
  pub greeted_monday: time.Date? = none,  // the last week whose email has been queued

  // By user id. Earlier releases didn't save this, so it lacks the people whom they admitted.
  pub first_admitted: store.Table<Text, Moment> = store.Table(),

  // When each break ended, by its member's id and when it began.
  pub past_breaks: store.Table<(Text, Moment), Moment> = store.Table(),
}

pub State is store.Tables

pub const database = saved_state.Database<State>.new()

// Users sign in with an email address that they've shown is theirs. Their session is in a cookie.
pub const store_options: saved_state.Options = saved_state.Options {
  members: members.Options {
    token_transport: :cookie,
    names: :confirmed_emails,
    // This lets an admin who leaves be removed by another.
    top_role: Role.admin.rank(),
  },
}

pub State is saved_state.Stored {
  keeps_members = true
  keeps_jobs = true
  staff_role = Role.organizer.rank()  // The lowest rank for an export that takes `Staff`.

  fn add_to_change(before: State, edit after: State, edit tx: saved_state.Tx) {
    attendance.record_changes(before.ring, edit after, tx.now)
    letters.announce_changes(before.ring, after.ring, edit tx)
  }

  // This runs after every change, whichever mutation, job or sign-up made it. If a rule is broken,
  // nothing is saved.
  fn rules(before: State, after: State, edit tx: saved_state.Tx) {
    State {
      names,
      requests,
      ring,
      time_zone,
      promises,
      goals,
      unsubscribed,
      greeted_monday: _,
      first_admitted: _,
      past_breaks: _,
    } = after

    is_organizer = tx.role >= Role.organizer.rank()

    // These are the rules about people and settings.
    may_name = is_organizer or names.all_changes(before.names, (id, _, _) => id == tx.user_id)
    kept_names = tx.keeps_rule("only an organizer can set someone else's name", may_name)
    proved require kept_names

    may_set_zone = is_organizer or time_zone == before.time_zone
    kept_zone = tx.keeps_rule("only an organizer sets the time zone", may_set_zone)
    proved require kept_zone

    only_own_goal = goals.all_changes(
      before.goals,
      (id, _, row) => id == tx.user_id and (row is none or row?.owner == id),
    )
    kept_goals = tx.keeps_rule("only you can set your goal", only_own_goal)
    proved require kept_goals

    only_own_email = unsubscribed.all_changes(before.unsubscribed, (id, _, _) => id == tx.user_id)
    kept_email = tx.keeps_rule("only you can turn your emails on or off", only_own_email)
    proved require kept_email

    only_own_request = requests.all_changes(before.requests, (id, _, request) => {
      id == tx.user_id or (is_organizer and request is none)
    })

    kept_requests = tx.keeps_rule("nobody asks for a place in another's name", only_own_request)
    proved require kept_requests

    // These are the rules about the ring.
    was_admitted = ring_rules.every_newcomer(before.ring, ring, id => {
      is_organizer and before.requests.has(id)
    })

    kept_admission = tx.keeps_rule("a newcomer has asked, and an organizer agreed", was_admitted)
    proved require kept_admission

    is_well_placed = ring_rules.splits_quietest_link(before.ring, ring)
    kept_placement = tx.keeps_rule("a newcomer goes into the quietest link", is_well_placed)
    proved require kept_placement

    may_leave = ring_rules.every_leaver(before.ring, ring, id => id == tx.user_id or is_organizer)
    kept_leaving = tx.keeps_rule("only an organizer can remove someone else", may_leave)
    proved require kept_leaving

    is_in_order = ring_rules.is_not_reordered(before.ring, ring)
    kept_order = tx.keeps_rule("a watcher changes only as people come and go", is_in_order)
    proved require kept_order

    is_seated_alike = ring_rules.keeps_seating_order(before.ring, ring)
    kept_seating = tx.keeps_rule("those who stay keep their order", is_seated_alike)
    proved require kept_seating

    is_own_link = ring_rules.only_watcher_checks_in(before.ring, ring, tx.user_id, member => {
      promise_rules.has_check_in(before, after, member)
    })

    kept_check_ins = tx.keeps_rule("only a link's watcher checks in on it", is_own_link)
    proved require kept_check_ins

    start_now = ring_rules.clocks_start_now(before.ring, ring, tx.now)
    kept_clocks = tx.keeps_rule("a link's clock starts at the present moment", start_now)
    proved require kept_clocks

    waits_go_on = ring_rules.only_check_in_ends_wait(
      before.ring,
      ring,
      tx.user_id,
      tx.now,
      member => { promise_rules.has_check_in(before, after, member) },
    )

    kept_waits = tx.keeps_rule("only a check-in ends someone's wait", waits_go_on)
    proved require kept_waits

    is_inherited = ring_rules.heir_inherits_wait(before.ring, ring)
    kept_inheritance = tx.keeps_rule("a link that closes up counts the whole wait", is_inherited)
    proved require kept_inheritance

    is_counted = every_change(before, after, tx, change => change.counts_as_check_in(ring))
    kept_counting = tx.keeps_rule("a watcher's note or mark restarts their clock", is_counted)
    proved require kept_counting

    // These are the rules about breaks.
    is_own_break = ring_rules.only_member_plans_break(before.ring, ring, tx.user_id)
    kept_breaks = tx.keeps_rule("only you start your break or choose its date", is_own_break)
    proved require kept_breaks

    this_monday = weeks.containing(tx.now, time_zone).monday
    is_well_dated = ring_rules.breaks_have_right_dates(before.ring, ring, tx.now, this_monday)
    kept_dates = tx.keeps_rule("a break runs from now to one of eight Mondays", is_well_dated)
    proved require kept_dates

    may_return = ring_rules.only_member_returns_early(before.ring, ring, tx.user_id, this_monday)
    kept_returns = tx.keeps_rule("only you bring yourself back early", may_return)
    proved require kept_returns

    is_resumed = ring_rules.returner_resumes_wait(before.ring, ring, tx.now)
    kept_resuming = tx.keeps_rule("a returner's clock leaves out their break", is_resumed)
    proved require kept_resuming

    // These are the rules about promises. The first says that no change trips `invariants`.
    if not tx.skips_proof {
      proved require if before.is_valid() { after.is_valid() }
    }

    is_authors =
      promises.all_changes(before.promises, (key, _, row) => row is none or row?.owner == key.0)
    kept_owner = tx.keeps_rule("a promise belongs to its author", is_authors)
    proved require kept_owner

    by_member = every_change(before, after, tx, change => change.is_made_by_member(before.ring))
    kept_member = tx.keeps_rule("only a member who is present makes a promise", by_member)
    proved require kept_member

    is_not_late = every_change(before, after, tx, change => change.is_made_in_time())
    kept_week = tx.keeps_rule("no promise is made for a week that's over", is_not_late)
    proved require kept_week

    by_author = every_change(before, after, tx, change => change.only_author_writes())
    kept_author = tx.keeps_rule("only its author writes a promise", by_author)
    proved require kept_author

    stands = every_change(before, after, tx, change => change.stands_once_witnessed())
    kept_words = tx.keeps_rule("a promise stands once it's witnessed or due", stands)
    proved require kept_words

    by_watcher = every_change(before, after, tx, change => change.only_watcher_marks())
    kept_watcher = tx.keeps_rule("only the current watcher marks a promise", by_watcher)
    proved require kept_watcher

    is_in_time = every_change(before, after, tx, change => change.is_not_marked_early())
    kept_timing = tx.keeps_rule("a promise isn't marked early", is_in_time)
    proved require kept_timing

    was_open = every_change(before, after, tx, change => change.was_open())
    kept_marks = tx.keeps_rule("a marked promise never changes", was_open)
    proved require kept_marks

    own_notes = every_change(before, after, tx, change => change.only_adds_own_notes())
    kept_notes = tx.keeps_rule("a note is its writer's own, and stays", own_notes)
    proved require kept_notes

    has_room = every_change(before, after, tx, change => change.has_room_for_notes())
    kept_limit = tx.keeps_rule("nobody adds more than fifty notes to a promise", has_room)
    proved require kept_limit
  }

  // This runs after every change too, and at a start on any rows that another release has saved.
  fn invariants(before: State, after: State, edit checks: saved_state.Checks) {
    has_own_key =
      after.promises.all_changes(before.promises, (key, _, row) => is_under_own_key(key, row))
    checks.guard_rule("a promise is saved under its author and its week", has_own_key)

    // At a start, `before` is empty. Its proof can follow this walk, and not `all_changes`.
    are_valid = before.promises.size() > 0 or after.has_valid_promises()
    checks.guard_rule("every promise was saved under its author and its week", are_valid)
    proved require if before.is_valid() and checks.have_passed() and are_valid { after.is_valid() }
  }
}

pub spec fn State.is_valid(self) -> Bool {
  every key: PromiseKey { is_under_own_key(key, @promises.row(key)) }
}

fn State.has_valid_promises(self) -> Bool {
  claim result == @is_valid()

  @promises.keys_in(:all).all(key => is_under_own_key(key, @promises.get(key)))
}

// What's in a row, whoever it belongs to.
pub spec fn State.promise_at(self, key: PromiseKey) -> Promise? {
  stored = try @promises.row(key)
  try stored.read(private_rows.read_as(stored.owner))
}

// Whether this promise has been saved since `before`, and nothing else has changed.
pub spec fn State.has_just_saved(self, before: State, key: PromiseKey, saved: Promise) -> Bool {
  identical(@promise_at(key), some(saved))
    and @promises.row(key)?.owner == key.0
    and @promises.differs_only_at(before.promises, key)
    and identical(self, State { ..before, promises: @promises })
}

pub proof fn new_state_is_valid() { claim State {}.is_valid() }

pub proof fn nobody_has_two_promises_for_one_week(db: State, key: PromiseKey, other: PromiseKey) {
  require db.is_valid() and key != other

  claim if db.promise_at(key) is some(first) and db.promise_at(other) is some(second) {
    db.promises.row(key)?.owner != db.promises.row(other)?.owner
      or first.week.monday != second.week.monday
  }
}
