// Notes on a promise, and the mark that closes it. From a watcher, either one is a check-in.
import calls { Seen }
import server/backend { Now, User }
import server/private_rows { Private }
import ./access
import ./cards { Subject }
import ./promise { Action, Mark, Note, NoteText, Outcome, Promise }
import ./promise_rules
import ./state { PromiseKey, State }

export mutation write_note(
  user: User,
  edit db: State,
  now: Now,
  seen: Seen<Subject>,
  text: NoteText,
) {
  var saved = promise_as_seen(db, user, seen, :write_note, now)
  saved.notes.push(Note { writer: user.id, text, at: now })
  save(edit db, user, key_of(seen), saved, now)
  prove promise_rules.has_check_in(old db, db, seen.value.author)
}

export mutation mark(
  user: User,
  edit db: State,
  now: Now,
  seen: Seen<Subject>,
  outcome: Outcome,
  last_word: NoteText?,
) {
  var saved =
    promise_as_seen(db, user, seen, if outcome is :kept { :mark_kept } else { :mark_missed }, now)
  if last_word is some(text) {
    _ = access.promise_for(db, user, key_of(seen), :write_note, now)
    saved.notes.push(Note { writer: user.id, text, at: now })
  }

  saved.mark = Mark { outcome, watcher: user.id, at: now }
  save(edit db, user, key_of(seen), saved, now)
  prove promise_rules.has_check_in(old db, db, seen.value.author)
}

fn key_of(seen: Seen<Subject>) -> PromiseKey { (seen.value.author, seen.value.monday) }

// Access is checked before the words are compared, so that an outsider can't test a guess at them.
fn promise_as_seen(
  db: State,
  user: User,
  seen: Seen<Subject>,
  action: Action,
  now: Moment,
) -> Promise {
  saved = access.promise_for(db, user, key_of(seen), action, now)
  seen.check_unchanged(cards.subject_of(seen.value.author, saved))
  saved
}

fn save(edit db: State, user: User, key: PromiseKey, take changed: Promise, now: Moment) {
  author = key.0
  db.promises.put(key, Private(author, changed))
  if user.id != author { db.ring.check_in_on(author, now) }
}
