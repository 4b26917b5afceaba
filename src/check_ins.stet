// Notes on a promise, and the mark that closes it. From a watcher, either one is a check-in.
import calls { Seen }
import server/backend { Now, User }
import server/private_rows { Private }
import ./access
import ./cards { Subject }
import ./promise { Action, Mark, Note, NoteText, Outcome, Promise }
import ./promise_rules
import ./state { PromiseKey, State }

export mutation write_note(
  user: User,
  edit db: State,
  now: Now,
  seen: Seen<Subject>,
  text: NoteText,
) {
  claim if (old db).is_valid() {
    succeeds == may_answer(old db, user.id, seen, :write_note, now)
  }

  claim if succeeds {
    (old db).promise_at(key_of(seen)) is some(was)
      and db.promise_at(key_of(seen)) is some(noted)
      and identical(noted, Promise { ..was, notes: noted.notes })
      and noted.notes == was.notes + [Note { writer: user.id, text, at: now }]
  }

  var saved = promise_as_seen(db, user, seen, :write_note, now)
  saved.notes.push(Note { writer: user.id, text, at: now })
  save(edit db, user, key_of(seen), saved, now)
  prove promise_rules.has_check_in(old db, db, seen.value.author)
}

export mutation mark(
  user: User,
  edit db: State,
  now: Now,
  seen: Seen<Subject>,
  outcome: Outcome,
  last_word: NoteText?,
) {
  spec asked = if outcome is :kept { Action.mark_kept } else { Action.mark_missed }
  spec has_room = last_word is none or may_answer(old db, user.id, seen, :write_note, now)
  claim if (old db).is_valid() {
    succeeds == (may_answer(old db, user.id, seen, asked, now) and has_room)
  }

  claim if succeeds {
    (old db).promise_at(key_of(seen)) is some(was)
      and db.promise_at(key_of(seen)) is some(marked)
      and identical(marked, Promise {
        ..was,
        notes: marked.notes,
        mark: Mark { outcome, watcher: user.id, at: now },
      })
      and if last_word is some(text) {
        marked.notes == was.notes + [Note { writer: user.id, text, at: now }]
      } else {
        marked.notes == was.notes
      }
  }

  var saved = promise_as_seen(db, user, seen, marking(outcome), now)
  if last_word is some(text) {
    if saved.note_refusal(user.id) is some(reason) { fail calls.forbidden(reason) }
    saved.notes.push(Note { writer: user.id, text, at: now })
  }

  saved.mark = Mark { outcome, watcher: user.id, at: now }
  save(edit db, user, key_of(seen), saved, now)
  prove promise_rules.has_check_in(old db, db, seen.value.author)
}

table marking(outcome: Outcome) -> Action {
  :kept   => :mark_kept
  :missed => :mark_missed
}

spec fn may_answer(
  db: State,
  user_id: Str,
  seen: Seen<Subject>,
  action: Action,
  now: Moment,
) -> Bool {
  saved = access.visible_promise(db, user_id, key_of(seen)) else return false
  saved.refusal(seen.value.author, user_id, action, now) is none
    and saved.words == seen.value.words
    and saved.report == seen.value.report
}

fn key_of(seen: Seen<Subject>) -> PromiseKey { (seen.value.author, seen.value.monday) }

// Access is checked before the words are compared, so that an outsider can't test a guess at them.
fn promise_as_seen(
  db: State,
  user: User,
  seen: Seen<Subject>,
  action: Action,
  now: Moment,
) -> Promise {
  saved = access.promise_for(db, user, key_of(seen), action, now)
  seen.check_unchanged(cards.subject_of(seen.value.author, saved))
  saved
}

fn save(edit db: State, user: User, key: PromiseKey, take changed: Promise, now: Moment) {
  author = key.0
  db.promises.put(key, Private(author, changed))
  if user.id != author { db.ring.check_in_on(author, now) }
}
