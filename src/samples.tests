// Plain values for the tests that need no server. Scenes have helpers.tests.
import time { Date }
import ./promise { Mark, Note, Outcome, Promise }
import ./ring { Break, Ring, Seat }
import ./weeks { Week }

pub fn on_day(day: Int) -> Moment { Moment.epoch() + 24h * day }

// Day 0 is the Thursday of this week.
pub const week: Week = weeks.containing(on_day(0), "UTC")
pub const next_monday: Date = Date { year: 1970, month: 1, day: 5 }

// In "ann:3 bo -cy", Ann was last checked in on on day 3, and the others on day 0. Cy is away from
// day 0 until `next_monday`.
pub fn ring_of(members: Str) -> Ring {
  Ring { seats: members.split(' ').list().map(member => seat_of(member)) }
}

fn seat_of(description: Str) -> Seat {
  (name, day) = description.cut(':')
  Seat {
    member: name.strip_prefix("-") else name,
    quiet_since: on_day((day else "0").to_int() else panic("that isn't a day")),
    away: if name.starts_with("-") {
      Break { since: on_day(0), back_on: next_monday }
    } else {
      none
    },
  }
}

pub const fresh: Promise = Promise { week, words: "Run twice" }

pub fn noted_by(writer: Str, count: Int = 1) -> Promise {
  Promise { ..fresh, notes: List.filled(count, Note { writer, text: "Hi", at: week.starts }) }
}

pub fn marked_by(watcher: Str, outcome: Outcome = :kept) -> Promise {
  Promise { ..fresh, mark: Mark { outcome, watcher, at: week.starts } }
}
