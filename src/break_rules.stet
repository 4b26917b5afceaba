// Who may start or end a break, and when. These are part of `State.rules`.
import time { Date }
import server/saved_state { Tx }
import ./ring { Ring }
import ./weeks

pub fn check(before: Ring, after: Ring, zone: Str, edit tx: Tx) {
  this_monday = weeks.containing(tx.now, zone).monday

  var kept = tx.keeps_rule(
    "only you start your break or choose its date",
    only_member_plans_break(before, after, tx.user_id),
  )
  proved require kept

  kept = tx.keeps_rule(
    "a break runs from now to one of eight Mondays",
    breaks_have_right_dates(before, after, tx.now, this_monday),
  )
  proved require kept

  kept = tx.keeps_rule(
    "only you bring yourself back early",
    only_member_returns_early(before, after, tx.user_id, this_monday),
  )
  proved require kept
}

// Whoever could send others away could make themselves anyone's watcher.
fn only_member_plans_break(before: Ring, after: Ring, user_id: Str) -> Bool {
  after.seats.all(seat => {
    seat.away is none or seat.member == user_id or seat.away == before.break_of(seat.member)
  })
}

fn breaks_have_right_dates(before: Ring, after: Ring, now: Moment, this_monday: Date) -> Bool {
  after.seats.all(seat => {
    away = seat.away else return true
    was = before.break_of(seat.member)
    days = away.back_on.day_number() - this_monday.day_number()
    away == was or (away.since == (was?.since else now) and days % 7 == 0 and 1 <= days / 7 <= 8)
  })
}

fn only_member_returns_early(before: Ring, after: Ring, user_id: Str, this_monday: Date) -> Bool {
  before.seats.all(seat => {
    away = seat.away else return true
    not after.is_present(seat.member) or seat.member == user_id or away.back_on <= this_monday
  })
}
