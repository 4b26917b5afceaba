// The figures that sum up how someone's promises have gone.
import time { Date }
import ./promise { Outcome }
import ./weeks

// A week in which they made a promise. Its outcome is none until it's marked.
pub data Entry { monday: Date, outcome: Outcome? }

pub data Record { kept: Int, missed: Int, streak: Int, best_streak: Int }

// A streak counts kept promises, and ends at a missed one or a past week that had none. A promise
// that's still waiting for its mark neither adds to it nor ends it, since that's the watcher's
// doing. Nor does a week away that has no promise. The entries have to be oldest first.
pub fn sum_up(entries: [Entry], weeks_away: [Date], this_monday: Date) -> Record {
  var streak = 0, best_streak = 0
  for i, entry in entries {
    if entry.monday > this_monday { break }
    if entry.outcome == :missed
        or (i > 0 and skips_a_week(entries[i - 1].monday, entry.monday, weeks_away)) {
      streak = 0
    }

    if entry.outcome == :kept { streak += 1 }
    best_streak = max(best_streak, streak)
  }

  latest = entries.last_where(entry => entry.monday <= this_monday)
  has_lapsed = latest is some(entry) and skips_a_week(entry.monday, this_monday, weeks_away)
  Record {
    kept: entries.count(entry => entry.outcome == :kept),
    missed: entries.count(entry => entry.outcome == :missed),
    streak: if has_lapsed { 0 } else { streak },
    best_streak,
  }
}

fn skips_a_week(earlier: Date, later: Date, weeks_away: [Date]) -> Bool {
  weeks_between = weeks.count_from(earlier, later) - 1
  weeks_between > weeks_away.count(monday => earlier < monday < later)
}
