// How a saved promise may change. These are part of `State.rules`. They're written apart from
// `Promise.refusal`, so that a slip in one is caught by the other.
import server/private_rows { Private }
import server/saved_state { Tx }
import ./promise { Note, Promise }
import ./ring { Ring }
import ./state { PromiseKey, State }

pub fn check(before: State, after: State, edit tx: Tx) {
  var kept = tx.keeps_rule(
    "a promise belongs to its author",
    after.promises.all_changes(
      before.promises,
      (key, _, row) => row is none or row?.owner == key.0,
    ),
  )
  proved require kept

  kept = tx.keeps_rule(
    "only a member who is present makes a promise",
    every_change(before, after, tx, it => it.is_made_by_member(before.ring)),
  )
  proved require kept

  kept = tx.keeps_rule(
    "no promise is made for a week that's over",
    every_change(before, after, tx, it => it.is_made_in_time()),
  )
  proved require kept

  kept = tx.keeps_rule(
    "only its author writes a promise",
    every_change(before, after, tx, it => it.only_author_writes()),
  )
  proved require kept

  kept = tx.keeps_rule(
    "a promise stands once it's witnessed or due",
    every_change(before, after, tx, it => it.stands_once_witnessed()),
  )
  proved require kept

  kept = tx.keeps_rule(
    "only the current watcher marks a promise",
    every_change(before, after, tx, it => it.only_watcher_marks()),
  )
  proved require kept

  kept = tx.keeps_rule(
    "a promise isn't marked early",
    every_change(before, after, tx, it => it.is_not_marked_early()),
  )
  proved require kept

  kept = tx.keeps_rule(
    "a marked promise never changes",
    every_change(before, after, tx, it => it.was_open()),
  )
  proved require kept

  kept = tx.keeps_rule(
    "a note is its writer's own, and stays",
    every_change(before, after, tx, it => it.only_adds_own_notes()),
  )
  proved require kept

  kept = tx.keeps_rule(
    "nobody adds more than fifty notes to a promise",
    every_change(before, after, tx, it => it.has_room_for_notes()),
  )
  proved require kept
}

// One promise's change. `before` is none if it's being made, and `after` if it's being withdrawn.
pub type Change {
  before: Promise?,
  after: Promise?,
  author: Text,
  watcher: Text?,
  user_id: Text,
  now: Moment,
}

pub fn every_change(before: State, after: State, tx: Tx, rule: fn(Change) -> Bool) -> Bool {
  after.promises.all_changes(before.promises, (key, old_row, new_row) => {
    rule(Change {
      before: contents(old_row),
      after: contents(new_row),
      author: key.0,
      watcher: before.ring.watcher_of(key.0),
      user_id: tx.user_id,
      now: tx.now,
    })
  })
}

// Returns whether one of this author's promises has just been given a note or a mark.
pub fn has_check_in(before: State, after: State, author: Str) -> Bool {
  claim every key: PromiseKey {
    if key.0 == author
        and gains_note_or_mark(
          contents(before.promises.row(key)),
          contents(after.promises.row(key)),
        ) {
      result
    }
  }

  after.promises.keys_in(:under(author)).any(key => {
    gains_note_or_mark(contents(before.promises.get(key)), contents(after.promises.get(key)))
  })
}

fn gains_note_or_mark(before: Promise?, after: Promise?) -> Bool {
  (some(was), some(changed)) = (before, after) else return false
  changed.notes.size > was.notes.size or (was.mark is none and changed.mark is not none)
}

fn contents(row: Private<Promise>?) -> Promise? {
  stored = try row
  try stored.read(private_rows.read_as(stored.owner))
}

// A table has one row for each key, so if this is true of every row, nobody has two for one week.
pub fn is_under_own_key(key: PromiseKey, row: Private<Promise>?) -> Bool {
  claim never panics

  stored = row else return true
  saved = contents(row) else return false
  stored.owner == key.0 and saved.week.monday == key.1
}

// `ring` is the ring as this change found it.
fn Change.is_made_by_member(self, ring: Ring) -> Bool {
  @before is not none or ring.is_present(@author)
}

fn Change.is_made_in_time(self) -> Bool {
  made = @after else return true
  @before is not none or @now < made.week.ends
}

fn Change.only_author_writes(self) -> Bool {
  @user_id == @author or (@before?.words == @after?.words and @before?.report == @after?.report)
}

fn Change.stands_once_witnessed(self) -> Bool {
  was = @before else return true
  if @after is some(changed) and changed.week != was.week { return false }
  @after?.words == was.words
    or (@now < was.week.ends and was.notes.all(note => note.writer == @author))
}

fn Change.only_watcher_marks(self) -> Bool {
  mark = @after?.mark else return true
  @watcher == @user_id and @author != @user_id and mark.watcher == @user_id
}

fn Change.is_not_marked_early(self) -> Bool {
  changed = @after else return true
  mark = changed.mark else return true
  @now >= changed.week.ends
    or (@now >= changed.week.starts and (mark.outcome is :kept or changed.report == :missed))
}

fn Change.was_open(self) -> Bool { @before?.mark is none }

fn Change.only_adds_own_notes(self) -> Bool {
  notes = @after?.notes else return true
  earlier = @before?.notes else List<Note>()
  is_reader = @user_id == @author or @watcher == @user_id
  notes.size >= earlier.size
    and notes[..earlier.size] == earlier
    and notes[earlier.size..].all(note => is_reader and note.writer == @user_id)
}

fn Change.has_room_for_notes(self) -> Bool {
  notes = @after?.notes else return true
  notes.size == (@before?.notes.size else 0) or notes.count(note => note.writer == @user_id) <= 50
}

// `ring` is the ring as this change leaves it.
pub fn Change.counts_as_check_in(self, ring: Ring) -> Bool {
  is_check_in = @watcher == @user_id and gains_note_or_mark(@before, @after)
  not is_check_in or (ring.quiet_since(@author) == @now and ring.waiting_since(@author) == @now)
}
