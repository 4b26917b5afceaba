// How someone has been doing lately, as far as their watcher may know.
import time { Date }
import server/backend { User }
import ./access
import ./attendance
import ./journal
import ./record { Entry }
import ./state { State }
import ./weeks

// `entry` is none if there was no promise, and also if someone else marked it.
pub data PastWeek { monday: Date, entry: Entry?, is_away: Bool }

// The weeks are oldest first. The streak can reach back past them, and include this week.
// `open_while_away` has the Monday of each open promise whose week counts as away, however old it
// is.
pub data RecentWeeks { weeks: List<PastWeek>, streak: Int, open_while_away: List<Date> }

const most_weeks_shown = 6

// The author's own journal would give away other watchers' marks, if only through its streak. So
// this sums up just the promises that the user may read.
pub fn of(db: State, user: User, author: Str, now: Moment) -> RecentWeeks {
  spec this_day = weeks.containing(now, db.time_zone).monday.day_number()
  claim result.weeks.size <= 6
  claim every i in 0..result.weeks.size {
    result.weeks[i].monday.day_number() == this_day - 7 * (result.weeks.size - i)
  }

  claim every week in result.weeks {
    visible = access.visible_promise(db, user.id, (author, week.monday))
    if db.is_valid() {
      (week.entry is none) == (visible is none) and week.entry?.outcome == visible?.mark?.outcome
    }
  }

  // Whoever becomes your watcher, the row doesn't tell them how someone else marked you.
  claim every week in result.weeks {
    if db.is_valid() and user.id != author and week.entry?.outcome is not none {
      db.promise_at((author, week.monday))?.mark?.watcher == user.id
    }
  }

  this_monday = weeks.containing(now, db.time_zone).monday
  entries = access.promises_of(db, user, author)
    .map(saved => Entry { monday: saved.week.monday, outcome: saved.mark?.outcome })
  weeks_away = attendance.weeks_away(db, author, now)
  first_monday =
    journal.first_week(db, author, entries.map(entry => entry.monday) + weeks_away, now)
  RecentWeeks {
    weeks: last_mondays(first_monday, this_monday).map(monday => PastWeek {
      monday,
      entry: entries.first_where(entry => entry.monday == monday),
      is_away: weeks_away.has(monday),
    }),
    streak: record.sum_up(entries, weeks_away, this_monday).streak,
    open_while_away: weeks_away.filter(monday => entries.has(Entry { monday, outcome: none })),
  }
}

fn last_mondays(first_monday: Date, this_monday: Date) -> List<Date> {
  weeks_over = (this_monday.day_number() - first_monday.day_number()) / 7
  count = min(weeks_over, most_weeks_shown)
  List.filled_by(
    count,
    i => this_monday.plus_days(7 * (i - count)) else panic("it's before they joined"),
  )
}
