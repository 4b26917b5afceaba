// Making a promise, for this week or the next.
import icons { Icon }
import ../../src/home { FreeWeek }
import ../../src/promising
import ./week_names { date_range }

// The form is open while this week has no promise. After that, it waits behind a button.
pub view NewPromise(free_weeks: List<FreeWeek>, watcher: Text?) {
  var is_planning = false

  soonest = free_weeks.first() else return

  if soonest.timing is :running or @is_planning {
    <PromiseForm free_weeks={free_weeks} watcher={watcher} on.close={@is_planning = false}/>
  } else {
    <button class="ghost" on.click={@is_planning = true}>
      <Icon name={icons.plus}/>"Plan next week"
    </button>
  }
}

view PromiseForm(free_weeks: List<FreeWeek>, watcher: Text?, on.close) {
  // allow(unchecked-edit): This only adds a promise, and suggests a week for it.
  <form
    class="card new-promise"
    on.submit={
      await Server.promising.make(form)
      form.reset()
      on.close()
    }
  >
    <div>
      <label>
        "I promise to…"
        <textarea
          name="words"
          rows="3"
          required
          placeholder="One thing that's plainly done or not, such as “Run three times”"
        ></textarea>
      </label>
    </div>
    <fieldset aria-label="Which week">
      for i, week in free_weeks key week.monday {
        <label>
          <input type="radio" name="monday" value="{week.monday}" checked={i == 0} required/>
          "{if week.timing is :running { "This week" } else { "Next week" }}, {date_range(week.monday)}"
        </label>
      }
    </fieldset>
    <small class="muted">
      if watcher is some(name) {
        "Only you and your watcher can read it. That's {name} now, and if it changes, your new watcher takes this over. You can reword it until they check in."
      } else {
        "Only you can read it, until you have a watcher."
      }
    </small>
    <footer>
      if free_weeks.all(week => week.timing is :ahead) {
        <button type="button" on.click={on.close()}>"Cancel"</button>
      }
      <button class="primary">"Make my promise"</button>
    </footer>
  </form>
}
