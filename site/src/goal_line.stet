// The goal that's shown above someone's promises.
import editing { Draft }
import icons { Icon }
import ../../src/goals { Goal }

pub view GoalLine(goal: Str, children: view()) {
  <div class="goal">
    <Icon name={icons.mountain}/>
    <span class="written" class.muted={goal.is_blank()}>
      if goal.is_blank() { "No goal set yet" } else { {goal} }
    </span>
    children()
  </div>
}

pub view OwnGoal(goal: Goal) {
  var is_editing = false

  if @is_editing {
    <GoalForm goal={goal} on.close={@is_editing = false}/>
  } else {
    <GoalLine goal={goal}>
      <button class="link end" on.click={@is_editing = true}>
        if goal.is_blank() { "Set a goal" } else { "Change goal" }
      </button>
    </GoalLine>
  }
}

view GoalForm(goal: Goal, on.close) {
  var draft = Draft.of(goal)

  <form
    class="card"
    edits={edit @draft}
    key={1}
    on.submit={
      await Server.goals.set(form)
      on.close()
    }
  >
    <div><label>"What are you working toward?" <input value={edit @draft} autofocus/></label></div>
    <small class="muted">"Only you and your watcher can read it."</small>
    <footer>
      <button type="button" on.click={on.close()}>"Cancel"</button>
      <button class="primary">"Save goal"</button>
    </footer>
  </form>
}
