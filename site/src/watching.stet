// The person whom a member looks after, and the buttons that mark their promises.
import calls
import icons { Icon }
import widgets/dialog
import ../../src/cards { Card, Subject }
import ../../src/check_ins
import ../../src/home { Watched }
import ../../src/promising { Outcome }
import ./promise_card { PromiseCard }

// On a phone, these promises are below all of the member's own. The oldest that's open comes first.
pub view MarkReminder(watched: Watched) {
  due = watched.promises.count(card => card.mark is none and card.timing is :over)

  if due > 0 {
    <p class="alert warning written">
      <a href="#theirs">
        if due == 1 {
          "{watched.name}'s promise is waiting for your mark"
        } else {
          "{due} of {watched.name}'s promises are waiting for your mark"
        }
      </a>
    </p>
  }
}

pub view WatchedPromises(watched: Watched) {
  open_first = watched.promises.sorted_by(card => card.mark is not none)

  for card in open_first key card.subject.monday {
    <PromiseCard card={card}>
      if watched.open_while_away.has(card.subject.monday) {
        <p class="alert">"{watched.name} was away for most of that week."</p>
      }
      if card.mark is none { <WatcherButtons card={card} name={watched.name}/> }
    </PromiseCard>
  }
  if not watched.promises.any(card => card.timing is :running) {
    <p class="empty">"{watched.name} has no open promise for this week."</p>
  }
}

const read_receipt = "I've read it, and I'm with you."

view WatcherButtons(card: Card, name: Str) {
  live decision = calls.deciding_on(card.subject)
  var marking: Outcome? = none

  match card.subject.report {
    some(:kept) => <p class="alert success">"{name} says they did it."</p>
    some(:missed) => <p class="alert warning">"{name} says they missed it."</p>
    none => {}
  }

  is_unanswered = card.timing is not :over and not card.notes.any(note => note.is_mine)

  if is_unanswered or card.allowed.has(:mark_kept) {
    <div class="row">
      if is_unanswered {
        <button on.click={await Server.check_ins.write_note(@decision.seen, read_receipt)}>
          <Icon name={icons.eye}/>"I've read it"
        </button>
      }
      if card.allowed.has(:mark_kept) {
        <button on.click={@marking = :kept}><Icon name={icons.check}/>"Mark kept"</button>
      }
      if card.allowed.has(:mark_missed) {
        <button on.click={@marking = :missed}><Icon name={icons.x}/>"Mark missed"</button>
      }
    </div>
  }
  if card.allowed.has(:mark_kept) and not card.allowed.has(:mark_missed) {
    <small class="muted">
      "You can mark it missed once the week is over, or sooner if {name} says so."
    </small>
  }
  if @marking is some(outcome) {
    <MarkDialog subject={card.subject} name={name} outcome={outcome} on.close={@marking = none}/>
  }
}

view MarkDialog(subject: Subject, name: Str, outcome: Outcome, on.close) {
  live decision = calls.deciding_on(subject)

  <dialog.Dialog aria-label="Mark this promise" on.close={on.close()}>
    <form
      on.submit={
        await Server.check_ins.mark(@decision.seen, outcome, form)
        on.close()
      }
    >
      <h2>"{name} {outcome.name} this promise?"</h2>
      <blockquote class="written">{subject.words}</blockquote>
      <div>
        <label>
          "A last word"
          <textarea
            name="last_word"
            rows="2"
            placeholder={
              if outcome is :kept { "Optional. Say well done." } else { "Optional. Be kind." }
            }
          ></textarea>
        </label>
      </div>
      <small class="muted">"A mark closes the promise, and can't be changed."</small>
      <footer>
        <button type="button" on.click={on.close()}>"Cancel"</button>
        <button class="primary">"Yes, {outcome.name}"</button>
      </footer>
    </form>
  </dialog.Dialog>
}
