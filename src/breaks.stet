// Taking a break, and coming back. No export here names a member, so nobody can act for another.
import calls { Edit }
import time { Date }
import server/backend { Now, Tx, User }
import ./access
import ./state { State }
import ./weeks

export query choices(_: User, db: State, now: Now) -> List<Date> { return_dates(now, db.time_zone) }

fn return_dates(now: Moment, zone: Str) -> List<Date> {
  spec first_day = weeks.containing(now, zone).monday.day_number()
  claim result.size == 8
  claim every i in 0..8 { result[i].day_number() == first_day + 7 * (i + 1) }

  this_monday = weeks.containing(now, zone).monday
  List.filled_by(8, i => weeks.monday_after(this_monday, i + 1))
}

spec fn is_among_next_eight_mondays(date: Date, now: Moment, zone: Str) -> Bool {
  days = date.day_number() - weeks.containing(now, zone).monday.day_number()
  days % 7 == 0 and 7 <= days <= 56
}

fn check_return_date(date: Date, now: Moment, zone: Str) {
  claim succeeds == is_among_next_eight_mondays(date, now, zone)

  offered = return_dates(now, zone)
  prove if is_among_next_eight_mondays(date, now, zone) {
    offered[(date.day_number() - offered[0].day_number()) / 7] == date
  }

  if not offered.has(date) { fail calls.invalid("Choose one of the next eight Mondays.") }
}

export mutation start(edit db: State, edit tx: Tx, back_on: Date) {
  spec is_valid_date = is_among_next_eight_mondays(back_on, old tx.now, old db.time_zone)
  claim succeeds == ((old db).ring.is_present(tx.user_id) and is_valid_date)
  claim if succeeds { db.ring.break_of(tx.user_id)?.back_on == back_on }

  access.check_may(db, tx.user_id, :start_break)
  check_return_date(back_on, tx.now, db.time_zone)
  db.ring.start_break(tx.user_id, back_on, tx.now)
}

// This is apart from `start`, so that a new date that arrives late can't send someone away again.
export mutation change_date(edit db: State, edit tx: Tx, change: Edit<Date>) -> Date {
  claim if (old db).ring.break_of(tx.user_id) is some(was) {
    if change.over(was.back_on) returns chosen
        and is_among_next_eight_mondays(chosen, tx.now, db.time_zone) {
      succeeds and result == chosen
    }
  } else {
    fails
  }

  claim if succeeds { db.ring.break_of(tx.user_id)?.back_on == result }

  access.check_may(db, tx.user_id, :change_break)
  away = db.ring.break_of(tx.user_id) else never
  back_on = change.over(away.back_on)
  check_return_date(back_on, tx.now, db.time_zone)
  db.ring.change_return_date(tx.user_id, back_on)
  back_on
}

export mutation come_back(edit db: State, edit tx: Tx) {
  claim succeeds == ((old db).ring.break_of(tx.user_id) is not none)
  claim if succeeds { db.ring.is_present(tx.user_id) }

  access.check_may(db, tx.user_id, :change_break)
  db.ring.bring_back(tx.now, (member, _) => member == tx.user_id)
}

pub fn end_those_due(edit db: State, now: Moment) {
  spec latest_monday = weeks.containing(now, old db.time_zone).monday
  claim every member: Text {
    if (old db).ring.break_of(member) is some(away) {
      db.ring.is_present(member) == (away.back_on <= latest_monday)
    }
  }

  this_monday = weeks.containing(now, db.time_zone).monday
  db.ring.bring_back(now, (_, away) => away.back_on <= this_monday)
}
