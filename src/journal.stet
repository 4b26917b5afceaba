// Someone's own past promises, which stay theirs even if they leave the ring.
import time { Date }
import server/backend { Now, User }
import ./attendance
import ./cards { Card }
import ./record { Entry, Record }
import ./state { State }
import ./weeks

// `record` and `entries` cover every promise, and `promises` has one page of them, newest first.
pub data Journal {
  first_monday: Date,
  this_monday: Date,
  record: Record,
  entries: List<Entry>,
  weeks_away: List<Date>,
  promises: List<Card>,
  has_older: Bool,
}

const page_size = 12

export query mine(user: User, db: State, now: Now, before: Date?) -> Journal {
  this_monday = weeks.containing(now, db.time_zone).monday
  own = cards.by_author(db, user, user.id, now)
  entries = own.map(card => Entry { monday: card.subject.monday, outcome: card.mark?.outcome })
  weeks_away = attendance.weeks_away(db, user.id, now)
  var promises = own.reversed()
  if before is some(monday) { promises.retain(card => card.subject.monday < monday) }
  has_older = promises.size > page_size
  promises.truncate(page_size)
  Journal {
    first_monday: first_week(db, user.id, entries.map(entry => entry.monday) + weeks_away, now),
    this_monday,
    record: record.sum_up(entries, weeks_away, this_monday),
    entries,
    weeks_away,
    promises,
    has_older,
  }
}

// Their first admission may not have been saved, but it came before any promise or week away.
pub fn first_week(db: State, member: Str, known_weeks: [Date], now: Moment) -> Date {
  admitted = min(db.first_admitted.get(member) else now, now)
  monday = weeks.containing(admitted, db.time_zone).monday
  min(known_weeks.min() else monday, monday)
}
