// What a member needs this week: their own promises, and those of the person that they watch.
import time { Date }
import server/backend { Now, User }
import ./access
import ./account { name_of }
import ./cards { Card }
import ./promise { Promise }
import ./recent_weeks { RecentWeeks }
import ./state { Goal, State }
import ./timeline
import ./weeks { Timing }

// `open_while_away` has the Monday of each card that is open, and whose week counts as away.
pub data Watched {
  id: Text,
  name: Text,
  goal: Text,
  promises: List<Card>,
  open_while_away: List<Date>,
  recent: RecentWeeks,
}

// A week that the user could still make a promise for.
pub data FreeWeek { monday: Date, timing: Timing }

pub data Overview {
  monday: Date,
  watcher: Text?,
  watched: Watched?,
  goal: Goal,
  promises: List<Card>,
  free_weeks: List<FreeWeek>,
}

export query overview(user: User, db: State, now: Now) -> Overview {
  // The recent weeks are about whoever the user looks after now, and otherwise there are none.
  claim if succeeds { result.watched?.id == db.ring.watched_by(user.id) }
  claim if succeeds and result.watched is some(watched) {
    identical(watched, watched_person(db, user, watched.id, now))
  }

  coming = weeks.this_and_next(now, db.time_zone)
  is_away = access.standing(db, user.id) is :away(_)
  Overview {
    monday: coming[0].monday,
    watcher: db.ring.watcher_of(user.id).map(id => name_of(db, id)),
    watched: db.ring.watched_by(user.id).map(id => watched_person(db, user, id, now)),
    goal: access.goal_of(db, user, user.id),
    promises: on_show(db, user, user.id, access.promises_of(db, user, user.id), now),
    free_weeks: coming
      .filter(week => not is_away and not db.promises.has((user.id, week.monday)))
      .map(week => FreeWeek { monday: week.monday, timing: week.timing(now) }),
  }
}

fn watched_person(db: State, user: User, author: Str, now: Moment) -> Watched {
  spec this_day = weeks.containing(now, db.time_zone).monday.day_number()
  claim result.recent.weeks.size <= 6
  claim every i in 0..result.recent.weeks.size {
    result.recent.weeks[i].monday.day_number() == this_day - 7 * (result.recent.weeks.size - i)
  }

  claim every week in result.recent.weeks {
    visible = access.visible_promise(db, user.id, (author, week.monday))
    if db.is_valid() {
      (week.entry is none) == (visible is none) and week.entry?.outcome == visible?.mark?.outcome
    }
  }

  // Whoever becomes your watcher, the row doesn't tell them how someone else marked you.
  claim every week in result.recent.weeks {
    if db.is_valid() and user.id != author and week.entry?.outcome is not none {
      db.promise_at((author, week.monday))?.mark?.watcher == user.id
    }
  }

  past = timeline.of(db, user, author, now)
  Watched {
    id: author,
    name: name_of(db, author),
    goal: access.goal_of(db, user, author),
    promises: on_show(db, user, author, past.promises, now),
    open_while_away: past.open_while_away(),
    recent: recent_weeks.of(past),
  }
}

// Most promises are marked just after their week, so a marked one stays for a few more days.
const time_on_show = 72h

fn on_show(db: State, user: User, author: Str, promises: [Promise], now: Moment) -> List<Card> {
  cards.for_promises(db, user, author, promises, now).filter(card => {
    mark = card.mark else return true
    card.timing is not :over or now < mark.at + time_on_show
  })
}
