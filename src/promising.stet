// What someone does with their own promises. Each is named by its week's Monday, so a screen that
// was left open over the weekend can't change the wrong one.
import calls { Edit, Seen }
import time { Date }
import server/backend { Now, User }
import server/private_rows { Private }
import ./access
import ./cards { Subject }
import ./promise { Promise, Words }
import ./state { PromiseKey, State }
import ./weeks

pub type Outcome = promise.Outcome

export mutation make(user: User, edit db: State, now: Now, monday: Date, words: Words) {
  access.check_is_seated(db, user)
  week = weeks.this_and_next(now, db.time_zone)
      .first_where(it => it.monday == monday and now < it.ends)
    else fail calls.invalid("You can only make a promise for this week or the next.")

  key: PromiseKey = (user.id, monday)
  if db.promises.has(key) {
    fail calls.invalid("You've already made a promise for that week.")
  }

  db.promises.insert(key, Private(user.id, Promise { week, words }))
}

export mutation reword(
  user: User,
  edit db: State,
  now: Now,
  monday: Date,
  change: Edit<Words>,
) -> Words {
  key: PromiseKey = (user.id, monday)
  saved = access.promise_for(db, user, key, :change, now)
  words = change.over(saved.words)
  if words != saved.words {
    // A report was about the old words.
    db.promises.put(key, Private(user.id, Promise { ..saved, words, report: none }))
  }

  words
}

export mutation withdraw(user: User, edit db: State, now: Now, seen: Seen<Subject>) {
  key: PromiseKey = (user.id, seen.value.monday)
  saved = access.promise_for(db, user, key, :change, now)
  seen.check_unchanged(cards.subject_of(user.id, saved))
  db.promises.remove(key)
}

// Tells the watcher how it went. None takes that back.
export mutation report(user: User, edit db: State, now: Now, monday: Date, outcome: Outcome?) {
  key: PromiseKey = (user.id, monday)
  saved = access.promise_for(db, user, key, :report, now)
  db.promises.put(key, Private(user.id, Promise { ..saved, report: outcome }))
}
