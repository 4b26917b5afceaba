// Someone's own past promises, which stay theirs even if they leave the ring.
import time { Date }
import server/backend { Now, User }
import ./cards { Card }
import ./record { Record }
import ./state { State }
import ./timeline { PastWeek }

// `record` and `weeks_away` cover all of their weeks, and `weeks` has the latest, oldest first.
// `promises` is one page, newest first.
pub data Journal {
  has_promised: Bool,
  record: Record,
  weeks_away: List<Date>,
  weeks: List<PastWeek>,
  promises: List<Card>,
  has_older: Bool,
}

const most_weeks_shown = 12
const page_size = 12

export query mine(user: User, db: State, now: Now, before: Date?) -> Journal {
  past = timeline.of(db, user, user.id, now)
  var promises = cards.for_promises(db, user, user.id, past.promises, now).reversed()
  if before is some(monday) { promises.retain(card => card.subject.monday < monday) }
  has_older = promises.size > page_size
  promises.truncate(page_size)
  Journal {
    has_promised: not past.promises.is_empty(),
    record: past.sum_up(),
    weeks_away: past.weeks_away,
    weeks: past.through_this_week(most_weeks_shown),
    promises,
    has_older,
  }
}
