// How the clocks may move. These are part of `State.rules`, and `Seat` in ring.stet says how a
// link's clock differs from its member's wait.
//
// The first three rules each say what one kind of coming or going does. The next two say that
// otherwise only a check-in moves a clock or ends a wait, and the last that a check-in always does.
//
//   When a member               their link's clock     and their wait
//   is admitted                 starts now             starts now
//   gets a newcomer as watcher  starts now             goes on
//   loses their watcher         shows the whole wait   goes on
//   comes back                  shows the whole wait   goes on, leaving out the break
//   is checked in on            starts now             starts now
import server/saved_state { Tx }
import ./promise_rules { every_change, has_check_in }
import ./ring { Ring }
import ./state { State }

pub fn check(before: State, after: State, edit tx: Tx) {
  var kept = tx.keeps_rule(
    "a newcomer's two links start at their admission",
    admission_starts_two_clocks(before.ring, after.ring, tx.now),
  )
  proved require kept

  kept = tx.keeps_rule(
    "a link that closes up counts the whole wait",
    heir_inherits_wait(before.ring, after.ring),
  )
  proved require kept

  kept = tx.keeps_rule(
    "a returner's clock leaves out their break",
    returner_resumes_wait(before.ring, after.ring, tx.now),
  )
  proved require kept

  kept = tx.keeps_rule(
    "only a link's watcher checks in on it",
    only_check_in_moves_clock(before, after, tx.user_id, tx.now),
  )
  proved require kept

  kept = tx.keeps_rule(
    "only a check-in ends someone's wait",
    only_check_in_ends_wait(before, after, tx.user_id, tx.now),
  )
  proved require kept

  kept = tx.keeps_rule(
    "a watcher's note or mark restarts their clock",
    every_change(before, after, tx, it => it.counts_as_check_in(after.ring)),
  )
  proved require kept
}

// ## What comings and goings do

fn admission_starts_two_clocks(before: Ring, after: Ring, now: Moment) -> Bool {
  after.seats.all(seat => {
    if not before.has(seat.member) {
      return seat.quiet_since == now and seat.waiting_since() == now
    }

    seat.quiet_since == now or not is_watched_by_newcomer(before, after, seat.member)
  })
}

fn heir_inherits_wait(before: Ring, after: Ring) -> Bool {
  after.seats.all(seat => {
    seat.quiet_since == seat.waiting_since() or not has_lost_watcher(before, after, seat.member)
  })
}

fn returner_resumes_wait(before: Ring, after: Ring, now: Moment) -> Bool {
  before.seats.all(seat => {
    away = seat.away else return true
    if not after.is_present(seat.member) { return true }
    resumed = seat.waiting_since() + (now - away.since)
    after.quiet_since(seat.member) == resumed and after.waiting_since(seat.member) == resumed
  })
}

// ## What's left to a check-in

// Otherwise a member could choose where the next newcomer goes, by making some links look fresh or
// stale.
fn only_check_in_moves_clock(before: State, after: State, user_id: Str, now: Moment) -> Bool {
  after.ring.seats.all(seat => {
    was = before.ring.quiet_since(seat.member) else return true
    if seat.quiet_since == was or has_new_link(before.ring, after.ring, seat.member) { return true }
    seat.quiet_since == now
      and after.ring.watcher_of(seat.member) == user_id
      and has_check_in(before, after, seat.member)
  })
}

// Otherwise comings and goings could hide how long someone has been neglected.
fn only_check_in_ends_wait(before: State, after: State, user_id: Str, now: Moment) -> Bool {
  after.ring.seats.all(seat => {
    was = before.ring.waiting_since(seat.member) else return true
    if seat.waiting_since() == was or has_returned(before.ring, after.ring, seat.member) {
      return true
    }

    seat.waiting_since() == now
      and before.ring.watcher_of(seat.member) == user_id
      and has_check_in(before, after, seat.member)
  })
}

// ## The events

// Each of these has its own rule, above.
fn has_new_link(before: Ring, after: Ring, member: Str) -> Bool {
  is_watched_by_newcomer(before, after, member)
    or has_lost_watcher(before, after, member)
    or has_returned(before, after, member)
}

fn is_watched_by_newcomer(before: Ring, after: Ring, member: Str) -> Bool {
  after.watcher_of(member) is some(watcher) and not before.has(watcher)
}

fn has_lost_watcher(before: Ring, after: Ring, member: Str) -> Bool {
  before.watcher_of(member) is some(watcher) and not after.is_present(watcher)
}

fn has_returned(before: Ring, after: Ring, member: Str) -> Bool {
  before.break_of(member) is not none and after.is_present(member)
}
