// Starting a break, and what someone sees until they're back.
import editing { Draft }
import icons { Icon }
import time { Date }
import widgets/dialog
import widgets/toasts
import ../../src/breaks
import ../../src/home { Overview }
import ./own_promises { WhileAbsent }
import ./week_names { date_range, monday_name }

// `children` has any other buttons that belong beside this one.
pub view BreakOffer(children: view()) {
  var is_choosing = false

  <section>
    <div class="row">
      <p class="muted">"Need a break? You'll keep your place."</p>
      <button class="end" on.click={@is_choosing = true}>
        <Icon name={icons.pause}/>"Take a break"
      </button>
      children()
    </div>
    if @is_choosing { <BreakDialog on.close={@is_choosing = false}/> }
  </section>
}

view BreakDialog(on.close) {
  live choices = Server.breaks.choices()
  live overview = Server.home.overview()
  live coming_due =
    (@overview?.promises else []).filter(card => card.mark is none and card.timing is not :over)

  <dialog.Dialog aria-label="Your break" on.close={on.close()}>
    <form on.submit={await Server.breaks.start(form)}>
      <h2>"Take a break?"</h2>
      <p>
        "It starts now. The ring closes around you until you're back. You can change the date, or come back sooner."
      </p>
      <p>"Your open promises keep their deadlines, and can still be marked missed."</p>
      for card in @coming_due key card.subject.monday {
        <p class="alert warning">
          <span>
            "You have an open promise for "
            <b class="week">{date_range(card.subject.monday)}</b> "."
          </span>
        </p>
      }
      <div>
        <label>
          "Back on"
          <select name="back_on" required><MondayOptions mondays={@choices else []}/></select>
        </label>
      </div>
      <small class="muted">
        "A week with no promise won't end your streak if you're away for more than half of it."
      </small>
      <footer>
        <button type="button" on.click={on.close()}>"Cancel"</button>
        <button class="primary">"Start my break"</button>
      </footer>
    </form>
  </dialog.Dialog>
}

view MondayOptions(mondays: List<Date>) {
  for monday in mondays { <option value="{monday}">{monday_name(monday)}</option> }
}

pub view OnBreak(back_on: Date, overview: Overview) {
  <title>"On a break"</title>
  <header>
    <hgroup>
      <h1>"You're on a break"</h1>
      <p>"Your place is kept, and you'll be back on {monday_name(back_on)}."</p>
    </hgroup>
    <button class="primary" on.click={await Server.breaks.come_back()}>"I'm back"</button>
  </header>
  <div class="columns halves">
    <div class="stack">
      <h2>"Change of plans?"</h2>
      <ReturnDateForm back_on={back_on}/>
    </div>
    <div class="stack" id="mine">
      <WhileAbsent heading="Your promises" goal={overview.goal} promises={overview.promises}>
        "While you're away, only you can read these and your goal."
      </WhileAbsent>
      if overview.promises.is_empty() { <p class="empty">"You have no open promises."</p> }
    </div>
  </div>
}

view ReturnDateForm(back_on: Date) {
  live choices = Server.breaks.choices()
  var draft = Draft.of(back_on)

  <form
    class="card"
    edits={edit @draft}
    key={1}
    on.submit={
      await Server.breaks.change_date(form)
      toasts.show("Your return date is saved.", kind: :success)
    }
  >
    <div>
      <label>
        "Back on"
        <select value={edit @draft}><MondayOptions mondays={@choices else [back_on]}/></select>
      </label>
    </div>
    <footer><button>"Change date"</button></footer>
  </form>
}
