// A member's own promises, and what they can do to them.
import calls { Seen }
import editing { Draft }
import icons { Icon }
import widgets/dialog
import ../../src/cards { Card, Subject }
import ../../src/goals { Goal }
import ../../src/promising { Outcome }
import ./goal_line { OwnGoal }
import ./promise_card { PromiseCard }

// The goal and promises of someone who is away or outside the ring. `children` says who reads them.
pub view WhileAbsent(heading: Str, goal: Goal, promises: List<Card>, children: view()) {
  <h2>{heading}</h2>
  <p class="muted">children()</p>
  <OwnGoal goal={goal}/>
  for card in promises key card.subject.monday { <OwnPromise card={card} is_present={false}/> }
}

pub view OwnPromise(card: Card, is_present: Bool = true) {
  live decision = calls.deciding_on(card.subject)
  var is_rewording = false

  <PromiseCard card={card}>
    if @is_rewording {
      <RewordForm subject={card.subject} on.close={@is_rewording = false}/>
    } else if card.allowed.has(:report) or card.allowed.has(:change) {
      <div class="row">
        if card.allowed.has(:report) {
          <span class="muted wide-only">"How did it go?"</span>
          <div class="segmented" role="group" aria-label="Tell your watcher how it went">
            <ReportButton subject={card.subject} outcome={:kept}>"I did it"</ReportButton>
            <ReportButton subject={card.subject} outcome={:missed}>"I missed it"</ReportButton>
          </div>
        }
        if card.allowed.has(:change) {
          <button
            class="ghost icon end"
            aria-label="Reword"
            data-tip="Reword"
            on.click={@is_rewording = true}
          >
            <Icon name={icons.pencil}/>
          </button>
          <button
            class="ghost icon"
            aria-label="Withdraw"
            data-tip="Withdraw"
            on.click={await withdraw(@decision.seen, is_present)}
          >
            <Icon name={icons.trash}/>
          </button>
        }
      </div>
    }
  </PromiseCard>
}

// A second press takes the report back.
view ReportButton(subject: Subject, outcome: Outcome, children: view()) {
  live decision = calls.deciding_on(subject)
  live is_chosen = subject.report == outcome

  <button
    aria-pressed={@is_chosen}
    on.click={
      await Server.promising.report(@decision.seen, if @is_chosen { none } else { outcome })
    }
  >
    children()
  </button>
}

view RewordForm(subject: Subject, on.close) {
  var draft = Draft.of(subject.words)

  <form
    edits={edit @draft}
    key={subject.monday}
    on.submit={
      await Server.promising.reword(subject.monday, form)
      on.close()
    }
  >
    <div>
      <textarea aria-label="New words" rows="2" value={edit @draft} required autofocus></textarea>
    </div>
    <footer>
      <button type="button" on.click={on.close()}>"Cancel"</button>
      <button class="primary">"Save"</button>
    </footer>
  </form>
}

fn withdraw(seen: Seen<Subject>, is_present: Bool) {
  afterward = if is_present {
    "You can then make another for the same week."
  } else {
    "You can't make another until you're back."
  }

  detail = "It will be deleted, with its notes. {afterward}"
  if await dialog.confirm(
    "Withdraw this promise?",
    detail: detail,
    accept: "Withdraw it",
    is_destructive: true,
  ) {
    await Server.promising.withdraw(seen)
  }
}
