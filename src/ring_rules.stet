// How the ring may change. `State.rules` asks each of these about every change that's saved.
import time { Date }
import ./ring { Ring }

pub fn every_newcomer(before: Ring, after: Ring, rule: fn(Str) -> Bool) -> Bool {
  after.seats.all(seat => before.has(seat.member) or rule(seat.member))
}

pub fn every_leaver(before: Ring, after: Ring, rule: fn(Str) -> Bool) -> Bool {
  before.seats.all(seat => after.has(seat.member) or rule(seat.member))
}

pub fn splits_quietest_link(before: Ring, after: Ring) -> Bool {
  every_newcomer(before, after, newcomer => {
    at = after.position(newcomer) else return false
    overlooked = before.most_overlooked() else return at == 0
    after.watcher_of(overlooked) == newcomer and after.position(overlooked) == at + 1
  })
}

// Whoever could reorder the ring could make themselves anyone's watcher, and read their promises.
pub fn is_not_reordered(before: Ring, after: Ring) -> Bool {
  after.seats.all(seat => {
    was = before.watcher_of(seat.member) else return true
    watcher = after.watcher_of(seat.member) else return true
    watcher == was or not after.is_present(was) or not before.is_present(watcher)
  })
}

// That leaves open who inherits if several leave in one change, and which link wins a tie. This
// settles both.
pub fn keeps_seating_order(before: Ring, after: Ring) -> Bool {
  claim result == after.is_in_same_order(before)

  were_at = after.seats.map(seat => before.position(seat.member))
  for later, later_was in were_at {
    for earlier in 0..later {
      if were_at[earlier] is some(a) and later_was is some(b) and a > b { return false }
    }
  }

  true
}

// Otherwise a member could choose where the next newcomer goes, by making some links look fresh or
// stale. `has_check_in` says whether this change adds a note or a mark to a member's promise.
pub fn only_watcher_checks_in(
  before: Ring,
  after: Ring,
  user_id: Str,
  has_check_in: fn(Str) -> Bool,
) -> Bool {
  after.seats.all(seat => {
    was = before.quiet_since(seat.member) else return true
    if seat.quiet_since == was or has_lost_watcher(before, after, seat.member) { return true }
    if has_returned(before, after, seat.member) { return true }
    watcher = after.watcher_of(seat.member) else return false
    not before.has(watcher) or (watcher == user_id and has_check_in(seat.member))
  })
}

// Both of a newcomer's links start at `now`. Any other clock restarts at `now`, or stays as it was,
// unless its link has closed up or its member has come back.
pub fn clocks_start_now(before: Ring, after: Ring, now: Moment) -> Bool {
  after.seats.all(seat => {
    if seat.quiet_since == now { return true }
    has_new_watcher = after.watcher_of(seat.member) is some(watcher) and not before.has(watcher)
    if has_new_watcher { return false }
    before.quiet_since(seat.member) == seat.quiet_since
      or has_lost_watcher(before, after, seat.member)
      or has_returned(before, after, seat.member)
  })
}

// Between them, these two keep comings and goings from hiding how long someone has been neglected.
pub fn only_check_in_ends_wait(
  before: Ring,
  after: Ring,
  user_id: Str,
  now: Moment,
  has_check_in: fn(Str) -> Bool,
) -> Bool {
  after.seats.all(seat => {
    was = before.waiting_since(seat.member) else return seat.waiting_since() == now
    if seat.waiting_since() == was or has_returned(before, after, seat.member) { return true }
    seat.waiting_since() == now
      and before.watcher_of(seat.member) == user_id
      and has_check_in(seat.member)
  })
}

pub fn heir_inherits_wait(before: Ring, after: Ring) -> Bool {
  after.seats.all(seat => {
    seat.quiet_since == seat.waiting_since() or not has_lost_watcher(before, after, seat.member)
  })
}

fn has_lost_watcher(before: Ring, after: Ring, member: Str) -> Bool {
  before.watcher_of(member) is some(watcher) and not after.is_present(watcher)
}

fn has_returned(before: Ring, after: Ring, member: Str) -> Bool {
  before.break_of(member) is not none and after.is_present(member)
}

// Whoever could send others away could make themselves anyone's watcher.
pub fn only_member_plans_break(before: Ring, after: Ring, user_id: Str) -> Bool {
  after.seats.all(seat => {
    seat.away is none or seat.member == user_id or seat.away == before.break_of(seat.member)
  })
}

pub fn breaks_have_right_dates(before: Ring, after: Ring, now: Moment, this_monday: Date) -> Bool {
  after.seats.all(seat => {
    away = seat.away else return true
    was = before.break_of(seat.member)
    days = away.back_on.day_number() - this_monday.day_number()
    away == was or (away.since == (was?.since else now) and days % 7 == 0 and 1 <= days / 7 <= 8)
  })
}

pub fn only_member_returns_early(
  before: Ring,
  after: Ring,
  user_id: Str,
  this_monday: Date,
) -> Bool {
  before.seats.all(seat => {
    away = seat.away else return true
    not after.is_present(seat.member) or seat.member == user_id or away.back_on <= this_monday
  })
}

pub fn returner_resumes_wait(before: Ring, after: Ring, now: Moment) -> Bool {
  before.seats.all(seat => {
    away = seat.away else return true
    if not after.is_present(seat.member) { return true }
    resumed = seat.waiting_since() + (now - away.since)
    after.quiet_since(seat.member) == resumed and after.waiting_since(seat.member) == resumed
  })
}
