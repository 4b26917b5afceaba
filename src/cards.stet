// A promise as the page shows it.
import time { Date }
import server/backend { User }
import ./account { name_of }
import ./promise { Action, Outcome, Promise, Words }
import ./state { State }
import ./weeks { Timing }

// What someone saw when they answered a promise. Their answer is refused if it has changed since.
pub data Subject { author: Text, monday: Date, words: Words, report: Outcome? }

pub data Note { writer: Text, is_mine: Bool, text: Text, at: Moment }
pub data Mark { outcome: Outcome, watcher: Text, at: Moment }

pub data Card {
  subject: Subject,
  timing: Timing,
  ends: Moment,
  notes: List<Note>,
  mark: Mark?,
  allowed: List<Action>,
}

pub fn subject_of(author: Str, saved: Promise) -> Subject {
  Subject { author, monday: saved.week.monday, words: saved.words, report: saved.report }
}

// The promises are this author's, and come from `access.promises_of`.
pub fn for_promises(
  db: State,
  user: User,
  author: Str,
  promises: [Promise],
  now: Moment,
) -> List<Card> {
  promises.map(saved => Card {
    subject: subject_of(author, saved),
    timing: saved.week.timing(now),
    ends: saved.week.ends,
    notes: saved.notes.map(note => Note {
      writer: name_of(db, note.writer),
      is_mine: note.writer == user.id,
      text: note.text,
      at: note.at,
    }),
    mark: saved.mark.map(mark => Mark {
      outcome: mark.outcome,
      watcher: name_of(db, mark.watcher),
      at: mark.at,
    }),
    allowed: Action.all.filter(action => saved.refusal(author, user.id, action, now) is none),
  })
}
