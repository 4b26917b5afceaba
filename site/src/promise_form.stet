// Making a promise, for this week or the next.
import icons { Icon }
import time { Date }
import ../../src/home { FreeWeek }
import ../../src/promising
import ./week_names { date_range }

type Stage = no_free_week | behind_button | open(Choice)

// The week that the form would send. It's lost if it has ended, or has been given a promise, since
// its author chose it.
data Choice { monday: Date, is_lost: Bool }

// Once its author has chosen a week, the form stays, whatever happens to the free weeks. Until then
// it offers the soonest, and waits behind a button if this week already has a promise.
fn stage_of(free_weeks: [FreeWeek], has_pressed_button: Bool, chosen_day: Int?) -> Stage {
  if chosen_day is some(day) {
    monday = Date.from_day_number(day)
    return :open(Choice { monday, is_lost: not free_weeks.any(week => week.monday == monday) })
  }

  soonest = free_weeks.first() else return :no_free_week
  if not has_pressed_button and not free_weeks.any(week => week.timing is :running) {
    return :behind_button
  }

  :open(Choice { monday: soonest.monday, is_lost: false })
}

pub view NewPromise(free_weeks: List<FreeWeek>, watcher: Text?) {
  // These are plain values, since Stet won't put typing back after a reload if a field changed a
  // record or a variant. The day is the Monday that they picked, or that was offered when they
  // began typing.
  var has_pressed_button = false
  var chosen_day: Int? = none

  match stage_of(free_weeks, @has_pressed_button, @chosen_day) {
    :no_free_week => {}
    :behind_button => <button class="ghost" on.click={@has_pressed_button = true}>
      <Icon name={icons.plus}/>"Plan next week"
    </button>
    :open(choice) => <PromiseForm
      free_weeks={free_weeks}
      choice={choice}
      watcher={watcher}
      on.choose={@chosen_day = value.day_number()}
      on.close={
        @has_pressed_button = false
        @chosen_day = none
      }
    />
  }
}

view PromiseForm(
  free_weeks: List<FreeWeek>,
  choice: Choice,
  watcher: Text?,
  on.choose: Date,
  on.close,
) {
  // allow(unchecked-edit): This only adds a promise, and suggests a week for it.
  <form
    class="card new-promise"
    on.submit={
      await Server.promising.make(form)
      form.reset()
      on.close()
    }
  >
    <div>
      <label>
        "I promise to…"
        <textarea
          name="words"
          rows="3"
          required
          placeholder="One thing that's plainly done or not, such as “Run three times”"
          on.input={on.choose(choice.monday)}
        ></textarea>
      </label>
    </div>
    <WeekPicker free_weeks={free_weeks} choice={choice} on.choose={on.choose(value)}/>
    <small class="muted">
      if watcher is some(name) {
        "Only you and your watcher can read it. That's {name} now, and if it changes, your new watcher takes this over. You can reword it until they check in."
      } else {
        "Only you can read it, until you have a watcher."
      }
    </small>
    <footer>
      if free_weeks.all(week => week.timing is :ahead) {
        <button type="button" on.click={on.close()}>"Cancel"</button>
      }
      <button class="primary">"Make my promise"</button>
    </footer>
  </form>
}

view WeekPicker(free_weeks: List<FreeWeek>, choice: Choice, on.choose: Date) {
  // A lost week stays in the form, hidden, and the server refuses it. If its button went, a reload
  // could put the words back with another week.
  mondays = (
    free_weeks.map(week => week.monday) + if choice.is_lost { [choice.monday] } else { [] }
  ).sorted()

  <fieldset aria-label="Which week">
    // Pressing the week that's already chosen picks it too, though that sends no change.
    for monday in mondays key monday {
      week = free_weeks.first_where(it => it.monday == monday)
      <label hidden={week is none}>
        <input
          type="radio"
          name="monday"
          value="{monday}"
          checked={monday == choice.monday}
          on.change={on.choose(monday)}
          on.click={if monday == choice.monday { on.choose(monday) }}
        />
        "{if week?.timing == :running { "This week" } else { "Next week" }}, {date_range(monday)}"
      </label>
    }
  </fieldset>
  if choice.is_lost {
    <p class="alert warning" role="alert">
      "{date_range(choice.monday)} is over, or already has a promise. "
      if free_weeks.is_empty() { "No other week is free yet." } else { "Pick another week." }
    </p>
  }
}
