// One promise with its notes, as its author and their watcher both see it.
import calls
import icons { Icon }
import locale
import widgets/relative_time { RelativeTime }
import ../../src/cards { Card, Note, Subject }
import ../../src/check_ins
import ./week_names { date_range }

table Stage | label: Str           | tone: Literal {
  ahead     | "Next week"          | "muted"
  running   | "This week"          | "hue-1"
  due       | "Waiting for a mark" | "warning"
  kept      | "Kept"               | "success"
  missed    | "Missed"             | "danger"
}

fn stage_of(card: Card) -> Stage {
  match (card.mark?.outcome, card.timing) {
    (some(:kept), _) => :kept
    (some(:missed), _) => :missed
    (none, :ahead) => :ahead
    (none, :running) => :running
    (none, :over) => :due
  }
}

// `children` has the buttons, which differ between its author and their watcher.
pub view PromiseCard(card: Card, children: view()) {
  live stage = stage_of(card)
  live week = date_range(card.subject.monday)

  <article class="card stack promise" aria-label="Promise for {@week}" tabindex="-1">
    <div class="row">
      <span class="badge {@stage.tone}">{@stage.label}</span>
      <small class="muted week">{@week}</small>
      <small class="muted end">
        if card.mark is some(mark) {
          "Marked by {mark.watcher}"
        } else if card.timing is :running {
          "Due {deadline(card.ends)}"
        }
      </small>
    </div>
    <p class="words written">{card.subject.words}</p>
    children()
    if not card.notes.is_empty() {
      <ol class="notes" aria-label="Notes">
        for i, note in card.notes key i { <NoteBubble note={note}/> }
      </ol>
    }
    if card.allowed.has(:write_note) { <NoteForm subject={card.subject}/> }
  </article>
}

// This is the week's last minute on the reader's own clock, since "Monday 12:00 AM" misleads.
fn deadline(ends: Moment) -> Text {
  "{locale.moment_date(ends - 1m, :short_weekday)} {locale.moment_time(ends - 1m)}"
}

view NoteBubble(note: Note) {
  <li class.mine={note.is_mine}>
    <small class="muted">
      <b>
        if note.is_mine { "You" } else { {note.writer} }
      </b>
      " · "
      <RelativeTime at={note.at} is_past={true}/>
    </small>
    <p class="written">{note.text}</p>
  </li>
}

view NoteForm(subject: Subject) {
  live decision = calls.deciding_on(subject)

  <form
    class="row note-form"
    on.submit={
      await Server.check_ins.write_note(@decision.seen, form)
      form.reset()
    }
  >
    <div>
      <input name="text" aria-label="Note" placeholder="Write a note…" autocomplete="off" required/>
    </div>
    <button class="icon" aria-label="Send note" data-tip="Send">
      <Icon name={icons.send_horizontal}/>
    </button>
  </form>
}
