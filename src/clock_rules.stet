// How the links' clocks may move. These are part of `State.rules`.
import server/saved_state { Tx }
import ./promise_rules { every_change }
import ./ring { Ring }
import ./state { State }

pub fn check(before: State, after: State, edit tx: Tx) {
  var kept = tx.keeps_rule(
    "only a link's watcher checks in on it",
    only_watcher_checks_in(
      before.ring,
      after.ring,
      tx.user_id,
      member => promise_rules.has_check_in(before, after, member),
    ),
  )
  proved require kept

  kept = tx.keeps_rule(
    "a link's clock starts at the present moment",
    clocks_start_now(before.ring, after.ring, tx.now),
  )
  proved require kept

  kept = tx.keeps_rule(
    "only a check-in ends someone's wait",
    only_check_in_ends_wait(
      before.ring,
      after.ring,
      tx.user_id,
      tx.now,
      member => promise_rules.has_check_in(before, after, member),
    ),
  )
  proved require kept

  kept = tx.keeps_rule(
    "a link that closes up counts the whole wait",
    heir_inherits_wait(before.ring, after.ring),
  )
  proved require kept

  kept = tx.keeps_rule(
    "a watcher's note or mark restarts their clock",
    every_change(before, after, tx, it => it.counts_as_check_in(after.ring)),
  )
  proved require kept

  kept = tx.keeps_rule(
    "a returner's clock leaves out their break",
    returner_resumes_wait(before.ring, after.ring, tx.now),
  )
  proved require kept
}

// Otherwise a member could choose where the next newcomer goes, by making some links look fresh or
// stale. `has_check_in` says whether this change adds a note or a mark to a member's promise.
fn only_watcher_checks_in(
  before: Ring,
  after: Ring,
  user_id: Str,
  has_check_in: fn(Str) -> Bool,
) -> Bool {
  after.seats.all(seat => {
    was = before.quiet_since(seat.member) else return true
    if seat.quiet_since == was or has_lost_watcher(before, after, seat.member) { return true }
    if has_returned(before, after, seat.member) { return true }
    watcher = after.watcher_of(seat.member) else return false
    not before.has(watcher) or (watcher == user_id and has_check_in(seat.member))
  })
}

// Both of a newcomer's links start at `now`. Any other clock restarts at `now`, or stays as it was,
// unless its link has closed up or its member has come back.
fn clocks_start_now(before: Ring, after: Ring, now: Moment) -> Bool {
  after.seats.all(seat => {
    if seat.quiet_since == now { return true }
    has_new_watcher = after.watcher_of(seat.member) is some(watcher) and not before.has(watcher)
    if has_new_watcher { return false }
    before.quiet_since(seat.member) == seat.quiet_since
      or has_lost_watcher(before, after, seat.member)
      or has_returned(before, after, seat.member)
  })
}

// Between them, these two keep comings and goings from hiding how long someone has been neglected.
fn only_check_in_ends_wait(
  before: Ring,
  after: Ring,
  user_id: Str,
  now: Moment,
  has_check_in: fn(Str) -> Bool,
) -> Bool {
  after.seats.all(seat => {
    was = before.waiting_since(seat.member) else return seat.waiting_since() == now
    if seat.waiting_since() == was or has_returned(before, after, seat.member) { return true }
    seat.waiting_since() == now
      and before.watcher_of(seat.member) == user_id
      and has_check_in(seat.member)
  })
}

fn heir_inherits_wait(before: Ring, after: Ring) -> Bool {
  after.seats.all(seat => {
    seat.quiet_since == seat.waiting_since() or not has_lost_watcher(before, after, seat.member)
  })
}

fn has_lost_watcher(before: Ring, after: Ring, member: Str) -> Bool {
  before.watcher_of(member) is some(watcher) and not after.is_present(watcher)
}

fn has_returned(before: Ring, after: Ring, member: Str) -> Bool {
  before.break_of(member) is not none and after.is_present(member)
}

fn returner_resumes_wait(before: Ring, after: Ring, now: Moment) -> Bool {
  before.seats.all(seat => {
    away = seat.away else return true
    if not after.is_present(seat.member) { return true }
    resumed = seat.waiting_since() + (now - away.since)
    after.quiet_since(seat.member) == resumed and after.waiting_since(seat.member) == resumed
  })
}
