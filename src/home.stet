// What a member needs this week: their own promises, and those of the person that they watch.
import time { Date }
import server/backend { Now, User }
import ./access
import ./account { name_of }
import ./cards { Card }
import ./recent_weeks { RecentWeeks }
import ./state { Goal, State }
import ./weeks { Timing }

pub data Watched { id: Text, name: Text, goal: Text, promises: List<Card>, recent: RecentWeeks }

// A week that the user could still make a promise for.
pub data FreeWeek { monday: Date, timing: Timing }

pub data Overview {
  monday: Date,
  watcher: Text?,
  watched: Watched?,
  goal: Goal,
  promises: List<Card>,
  free_weeks: List<FreeWeek>,
}

export query overview(user: User, db: State, now: Now) -> Overview {
  // The recent weeks are about whoever the user looks after now, and otherwise there are none.
  claim if succeeds { result.watched?.id == db.ring.watched_by(user.id) }
  claim if succeeds and result.watched is some(watched) {
    identical(watched.recent, recent_weeks.of(db, user, watched.id, now))
  }

  coming = weeks.this_and_next(now, db.time_zone)
  is_away = db.ring.break_of(user.id) is not none
  Overview {
    monday: coming[0].monday,
    watcher: db.ring.watcher_of(user.id).map(id => name_of(db, id)),
    watched: db.ring.watched_by(user.id).map(id => Watched {
      id,
      name: name_of(db, id),
      goal: access.goal_of(db, user, id),
      promises: current_promises(db, user, id, now),
      recent: recent_weeks.of(db, user, id, now),
    }),
    goal: access.goal_of(db, user, user.id),
    promises: current_promises(db, user, user.id, now),
    free_weeks: coming
      .filter(week => not is_away and not db.promises.has((user.id, week.monday)))
      .map(week => FreeWeek { monday: week.monday, timing: week.timing(now) }),
  }
}

// Most promises are marked just after their week, so a marked one stays for a few more days.
const time_on_show = 72h

fn current_promises(db: State, user: User, author: Str, now: Moment) -> List<Card> {
  cards.by_author(db, user, author, now).filter(card => {
    mark = card.mark else return true
    card.timing is not :over or now < mark.at + time_on_show
  })
}
