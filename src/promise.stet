// A weekly promise, and what each of the two people who can read it may do to it.
import ./weeks { Timing, Week }

// A form shows the message that follows each `where`.
pub type Words = Text
  where not it.is_blank() and it.char_count() <= 280, "Write a promise of up to 280 characters."

pub type NoteText = Text
  where not it.is_blank() and it.char_count() <= 500, "Write a note of up to 500 characters."

pub type Outcome = kept | missed

pub data Note { writer: Text, text: NoteText, at: Moment }
pub data Mark { outcome: Outcome, watcher: Text, at: Moment }

// `report` is how its author says that it went. Only a `mark` closes it.
pub data Promise {
  week: Week,
  words: Words,
  notes: List<Note> = [],
  report: Outcome? = none,
  mark: Mark? = none,
}

// To `change` a promise is to reword or withdraw it.
pub type Action = change | report | write_note | mark_kept | mark_missed

// The limit is for each writer, so that neither can use up the other's.
const max_notes_each = 50

// Returns why `user_id`, who is its author or their watcher, may not do this, or none if they may.
// The page's buttons come from this too, so it offers only what the server would allow.
pub fn Promise.refusal(self, author: Str, user_id: Str, action: Action, now: Moment) -> Literal? {
  claim if result is none { @mark is none }
  claim if user_id == author and action is :mark_kept | :mark_missed { result is not none }
  claim if user_id != author and action is :change | :report { result is not none }

  // No promise is stuck open: once its week is over, the watcher can mark it either way.
  claim if user_id != author and @mark is none and now >= @week.ends {
    if action is :mark_kept | :mark_missed { result is none }
  }

  // Nor is anything else refused without a reason.
  claim if user_id != author and @mark is none and now >= @week.starts {
    if action is :mark_kept or (action is :mark_missed and @report == :missed) { result is none }
  }

  claim if action is :write_note and @mark is none {
    (result is none) == (@notes.count(note => note.writer == user_id) < 50)
  }

  if @mark is not none { return "That promise has already been marked." }
  (is_author, timing) = (user_id == author, @week.timing(now))
  match action {
    :change | :report if not is_author => "Only the person who made a promise can do that."
    :mark_kept | :mark_missed if is_author => "You can't mark your own promise. Your watcher does."
    :change => @change_refusal(author, timing)
    :write_note => @note_refusal(user_id)
    :report | :mark_kept | :mark_missed if timing is :ahead => "That week hasn't begun yet."
    :mark_missed if timing is :running and @report != :missed => "They still have time to keep it."
    else => none
  }
}

fn Promise.change_refusal(self, author: Str, timing: Timing) -> Literal? {
  if timing is :over { return "That week is over, so the promise stands as it is." }
  if @notes.any(note => note.writer != author) {
    return "Your watcher has checked in, so the promise stands as it is."
  }

  none
}

pub fn Promise.note_refusal(self, writer: Str) -> Literal? {
  if @notes.count(note => note.writer == writer) < max_notes_each { return none }
  "You've written as many notes as one promise can hold."
}
