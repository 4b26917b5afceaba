// What someone does with their own promises. Each is named by its week's Monday, so a screen that
// was left open over the weekend can't change the wrong one.
import calls { Edit, Seen }
import time { Date }
import server/backend { Now, User }
import server/private_rows { Private }
import ./access
import ./cards { Subject }
import ./promise { Promise, Words }
import ./state { PromiseKey, State }
import ./weeks { Week }

pub type Outcome = promise.Outcome

export mutation make(user: User, edit db: State, now: Now, monday: Date, words: Words) {
  spec open_week = week_to_promise_for(monday, now, old db.time_zone)
  spec is_free = (old db).promises.row((user.id, monday)) is none
  claim succeeds == (db.ring.is_present(user.id) and is_free and open_week is not none)
  claim if succeeds and open_week is some(chosen) {
    db.has_just_saved(old db, (user.id, monday), Promise { week: chosen, words })
  }

  access.check_may(db, user.id, :make_promise)
  week = week_to_promise_for(monday, now, db.time_zone)
    else fail calls.invalid("You can only make a promise for this week or the next.")

  key: PromiseKey = (user.id, monday)
  if db.promises.has(key) {
    fail calls.invalid("You've already made a promise for that week.")
  }

  db.promises.insert(key, Private(user.id, Promise { week, words }))

  // These steps keep the search short.
  prove identical(open_week, some(week))
  prove db.has_just_saved(old db, key, Promise { week, words })
}

fn week_to_promise_for(monday: Date, now: Moment, zone: Str) -> Week? {
  spec coming = weeks.this_and_next(now, zone)
  claim (result is not none) == coming.any(week => week.monday == monday and now < week.ends)
  claim if result is some(week) {
    coming.has(week) and week.monday == monday and now < week.ends
  }

  weeks.this_and_next(now, zone).first_where(week => week.monday == monday and now < week.ends)
}

export mutation reword(
  user: User,
  edit db: State,
  now: Now,
  monday: Date,
  change: Edit<Words>,
) -> Words {
  claim if (old db).is_valid() and (old db).promise_at((user.id, monday)) is some(was) {
    if may_change(was, user.id, now) and change.over(was.words) returns typed {
      succeeds and result == typed
    }
  }

  claim if succeeds and (old db).promise_at((user.id, monday)) is some(was) {
    if result == was.words {
      identical(db, old db)
    } else {
      db.has_just_saved(old db, (user.id, monday), Promise { ..was, words: result, report: none })
    }
  }

  key: PromiseKey = (user.id, monday)
  saved = access.promise_for(db, user, key, :change, now)
  words = change.over(saved.words)
  if words != saved.words {
    // A report was about the old words.
    db.promises.put(key, Private(user.id, Promise { ..saved, words, report: none }))
  }

  words
}

export mutation withdraw(user: User, edit db: State, now: Now, seen: Seen<Subject>) {
  claim if (old db).is_valid() and (old db).promise_at((user.id, seen.value.monday)) is some(was) {
    succeeds == (may_change(was, user.id, now) and seen.value == cards.subject_of(user.id, was))
  }

  claim if succeeds { db.promises.row((user.id, seen.value.monday)) is none }

  key: PromiseKey = (user.id, seen.value.monday)
  saved = access.promise_for(db, user, key, :change, now)
  seen.check_unchanged(cards.subject_of(user.id, saved))
  db.promises.remove(key)
}

spec fn may_change(saved: Promise, author: Str, now: Moment) -> Bool {
  saved.mark is none
    and now < saved.week.ends
    and every note in saved.notes { note.writer == author }
}

// Tells the watcher how it went. None takes that back.
export mutation report(
  user: User,
  edit db: State,
  now: Now,
  seen: Seen<Subject>,
  outcome: Outcome?,
) {
  spec named = (user.id, seen.value.monday)
  claim if (old db).is_valid() and (old db).promise_at(named) is some(was) {
    succeeds
      == (was.mark is none
        and was.week.timing(now) is not :ahead
        and seen.value == cards.subject_of(user.id, was))
  }

  claim if succeeds and (old db).promise_at(named) is some(was) {
    db.has_just_saved(old db, named, Promise { ..was, report: outcome })
  }

  // Nobody is said to have kept or missed words that they weren't looking at.
  claim if succeeds { db.promise_at(named)?.words == seen.value.words }

  key: PromiseKey = (user.id, seen.value.monday)
  saved = access.promise_for(db, user, key, :report, now)
  seen.check_unchanged(cards.subject_of(user.id, saved))
  db.promises.put(key, Private(user.id, Promise { ..saved, report: outcome }))
}
