// How someone has been doing lately, as far as their watcher may know. `home.watched_person` has
// the claims about it.
import ./timeline { PastWeek, Timeline }

// The weeks are oldest first. The streak can reach back past them, and include this week.
pub data RecentWeeks { weeks: List<PastWeek>, streak: Int }

const most_weeks_shown = 6

pub fn of(past: Timeline) -> RecentWeeks {
  RecentWeeks { weeks: past.through_last_week(most_weeks_shown), streak: past.sum_up().streak }
}
