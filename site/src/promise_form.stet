// Making a promise, for this week or the next.
import icons { Icon }
import time { Date }
import ../../src/home { FreeWeek }
import ../../src/promising
import ./week_names { date_range }

// The form is open while this week has no promise. After that, it waits behind a button. Once
// someone has begun, it stays, whatever happens to the free weeks.
pub view NewPromise(free_weeks: List<FreeWeek>, watcher: Text?) {
  var is_planning = false

  // The week that was chosen when they began typing, or that they've picked. Only they change it.
  // It's a day number, since Stet won't put typing back after a reload if a field changed a record.
  var meant: Int? = none

  chosen = @meant.map(day => Date.from_day_number(day)) else free_weeks.first()?.monday else return

  if @meant is not none or @is_planning or free_weeks.any(week => week.timing is :running) {
    <PromiseForm
      free_weeks={free_weeks}
      chosen={chosen}
      watcher={watcher}
      on.choose={@meant = value.day_number()}
      on.close={
        @is_planning = false
        @meant = none
      }
    />
  } else {
    <button class="ghost" on.click={@is_planning = true}>
      <Icon name={icons.plus}/>"Plan next week"
    </button>
  }
}

view PromiseForm(
  free_weeks: List<FreeWeek>,
  chosen: Date,
  watcher: Text?,
  on.choose: Date,
  on.close,
) {
  is_free = free_weeks.any(week => week.monday == chosen)

  // A chosen week that's no longer free stays in the form, hidden, and the server refuses it. If
  // its button went, a reload could put the words back with another week.
  mondays = (free_weeks.map(week => week.monday) + if is_free { [] } else { [chosen] }).sorted()

  // allow(unchecked-edit): This only adds a promise, and suggests a week for it.
  <form
    class="card new-promise"
    on.submit={
      await Server.promising.make(form)
      form.reset()
      on.close()
    }
  >
    <div>
      <label>
        "I promise to…"
        <textarea
          name="words"
          rows="3"
          required
          placeholder="One thing that's plainly done or not, such as “Run three times”"
          on.input={on.choose(chosen)}
        ></textarea>
      </label>
    </div>
    <fieldset aria-label="Which week">
      // Pressing the week that's already chosen picks it too, though that sends no change.
      for monday in mondays key monday {
        week = free_weeks.first_where(it => it.monday == monday)
        <label hidden={week is none}>
          <input
            type="radio"
            name="monday"
            value="{monday}"
            checked={monday == chosen}
            on.change={on.choose(monday)}
            on.click={if monday == chosen { on.choose(monday) }}
          />
          "{if week?.timing == :running { "This week" } else { "Next week" }}, {date_range(monday)}"
        </label>
      }
    </fieldset>
    if not is_free {
      <p class="alert warning" role="alert">
        "{date_range(chosen)} is over, or already has a promise. "
        if free_weeks.is_empty() { "No other week is free yet." } else { "Pick another week." }
      </p>
    }
    <small class="muted">
      if watcher is some(name) {
        "Only you and your watcher can read it. That's {name} now, and if it changes, your new watcher takes this over. You can reword it until they check in."
      } else {
        "Only you can read it, until you have a watcher."
      }
    </small>
    <footer>
      if free_weeks.all(week => week.timing is :ahead) {
        <button type="button" on.click={on.close()}>"Cancel"</button>
      }
      <button class="primary">"Make my promise"</button>
    </footer>
  </form>
}
