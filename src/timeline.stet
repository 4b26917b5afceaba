// One person's weeks, as far as a reader may know them. Their own journal and their watcher's row
// of recent weeks are both made from this.
import time { Date }
import server/backend { User }
import ./access
import ./attendance
import ./promise { Promise }
import ./record { Entry, Record }
import ./state { State }
import ./weeks

// The lists are oldest first. Only `of` can make one, and it takes just the promises that the
// reader may read. So not even a streak can give away a mark that another watcher made.
pub type Timeline {
  pub readonly promises: List<Promise>,
  pub readonly weeks_away: List<Date>,
  entries: List<Entry>,
  first_monday: Date,
  this_monday: Date,
}

// `entry` is none if there was no promise, and also if the reader may not read it.
pub data PastWeek { monday: Date, entry: Entry?, is_away: Bool }

pub fn of(db: State, reader: User, author: Str, now: Moment) -> Timeline {
  promises = access.promises_of(db, reader, author)
  entries = promises.map(saved => Entry { monday: saved.week.monday, outcome: saved.mark?.outcome })
  weeks_away = attendance.weeks_away(db, author, now)
  first_monday = first_week(db, author, entries.map(entry => entry.monday) + weeks_away, now)
  this_monday = weeks.containing(now, db.time_zone).monday
  Timeline { promises, weeks_away, entries, first_monday, this_monday }
}

// Their first admission may not have been saved, but it came before any promise or week away.
fn first_week(db: State, member: Str, known_weeks: [Date], now: Moment) -> Date {
  admitted = min(db.first_admitted.get(member) else now, now)
  monday = weeks.containing(admitted, db.time_zone).monday
  min(known_weeks.min() else monday, monday)
}

pub fn Timeline.sum_up(self) -> Record { record.sum_up(@entries, @weeks_away, @this_monday) }

// Both of these return at most `limit` weeks, oldest first, and none from before the first.
pub fn Timeline.through_last_week(self, limit: Int) -> List<PastWeek> {
  @weeks_before(@this_monday, limit)
}

pub fn Timeline.through_this_week(self, limit: Int) -> List<PastWeek> {
  @weeks_before(weeks.monday_after(@this_monday, 1), limit)
}

fn Timeline.weeks_before(self, end: Date, limit: Int) -> List<PastWeek> {
  count = min(weeks.count_from(@first_monday, end), limit)
  List.filled_by(count, i => weeks.monday_after(end, i - count)).map(monday => PastWeek {
    monday,
    entry: @entries.first_where(entry => entry.monday == monday),
    is_away: @weeks_away.has(monday),
  })
}

// Returns the Monday of each open promise whose week counts as away, however old it is.
pub fn Timeline.open_while_away(self) -> List<Date> {
  @weeks_away.filter(monday => @entries.has(Entry { monday, outcome: none }))
}
