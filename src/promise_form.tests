// Which week the form for a new promise has chosen.
import calls { Seen }
import random
import test_tabs { BrowserTab, css }
import server/scenarios { TestClient, wait }
import ./helpers {
  monday, seated, server_time, signed_in, this_week, trio, trio_with_promise, wait_until,
  week_names, week_number,
}
import ./journal
import ./main { play }
import ./promising

with scenarios, test_tabs

const words = "I promise to…"
const request_to_pick = "Pick another week"

// Returns each of their promises with the number of its week, oldest first.
fn saved(member: TestClient) -> List<(Int, Text)> {
  member.send(Server.journal.mine(none)).promises
    .reversed()
    .map(card => { (week_number(card.subject.monday), Text(card.subject.words)) })
}

fn chosen(tab: BrowserTab) -> Text? {
  tab.texts(css(".new-promise fieldset label"))
    .first_where(label => tab.is_checked(label))
    .map(label => Text(label))
}

test "withdrawing this week's promise doesn't move the one that's being typed for next week" {
  play(() => {
    (_, bo, _) = trio_with_promise()
    tab = bo.open_tab("/")
    tab.click("Plan next week")
    tab.type(words, "Swim")
    tab.click("Withdraw")
    tab.click("Withdraw it")
    tab.click("Make my promise")
    expect saved(bo) == [(1, "Swim")]
  })
}

test "if the chosen week ends, the words stay, and nothing is saved until another is picked" {
  play(() => {
    _ = trio()
    wait_until(monday(1).start_of_day() - 2m)
    (ann, bo, cy) = (signed_in("Ann"), signed_in("Bo"), signed_in("Cy"))
    (planner, late, untouched) = (ann.open_tab("/"), bo.open_tab("/"), cy.open_tab("/"))
    late.type(words, "Swim")
    planner.type(words, "Read")
    planner.click("Next week, Mar 8 – Mar 14")
    expect chosen(late) == "This week, Mar 1 – Mar 7"
    wait(5m)

    late.click("Make my promise")
    expect saved(bo).is_empty() and late.value(words) == "Swim"
    expect late.screen().contains(request_to_pick) and chosen(late) is none
    late.click("This week, Mar 8 – Mar 14")
    expect not late.screen().contains(request_to_pick)
    late.click("Make my promise")
    expect saved(bo) == [(1, "Swim")]

    planner.click("Make my promise")
    expect saved(ann) == [(1, "Read")]
    expect chosen(untouched) == "This week, Mar 8 – Mar 14"
  })
}

test "a reload, or a look at another screen, keeps the words and their week" {
  (picks, reloads) = (each(false, true), each(false, true))
  play(() => {
    tab = seated("Bo").open_tab("/")
    tab.type(words, "Swim")
    if picks { tab.click("Next week, Mar 8 – Mar 14") }
    was_chosen = chosen(tab)
    if reloads {
      tab.reload()
    } else {
      tab.click("Journal")
      tab.back()
    }

    expect tab.value(words) == "Swim" and chosen(tab) == was_chosen
  })
}

// ## Drawn histories

// The moves after `send` don't happen in the form. `switch` makes or withdraws a promise on
// another device.
type Move = write | erase | pick | cancel | send | switch | midnight | reload | go_and_come_back

const moves: List<Move> = Move.all + [Move.write, :write, :send, :switch, :switch, :switch]

// `meant` is the week that was chosen when they began, or that they've picked since. `quoted` has
// the words that Stet couldn't put back after a reload, each with the week that it was meant for.
data Model {
  promises: List<(Int, Text)> = [],
  typed: Text = "",
  meant: Int? = none,
  quoted: Map<Text, Int?> = Map(),
}

fn Model.start_afresh(edit self) {
  @typed = ""
  @meant = none
}

fn Model.free_weeks(self) -> List<Int> {
  [this_week(), this_week() + 1].filter(week => not @promises.any(it => it.0 == week))
}

fn Model.chosen(self) -> Int? {
  try @free_weeks().first_where(week => @meant is none or @meant == week)
}

fn label(week: Int) -> Text {
  "{if week == this_week() { "This" } else { "Next" }} week, {week_names[week]}"
}

test "a promise is saved only for the week that its author meant, whatever happens meanwhile" (
  seed: u64,
) {
  set_time_limit(2m)
  var rng = random.new(seed)
  play_moves(List.filled_by(20, _ => (moves[rng.below(moves.size)], rng.below(2))))
}

// Each of these ends with a week chosen that a fresh form wouldn't have. A + means next week.
test "words that are put back after a reload never get another week" {
  history = each(
    "pick+ switch+ switch+ write",
    "write pick+ switch+ switch+",
    "switch write switch erase write",
    "switch pick+ switch write",
    "switch write switch pick pick+",
    "write switch pick+ erase switch write",
    "write midnight",
    "write midnight erase write",
  )

  steps = "{history} {each("reload", "go_and_come_back")}".split(' ').list()
  play_moves(steps.map(step => (Move.from_name(step.cut('+').0) else never, step.count("+"))))
}

// Each step says whether it's about this week, which is 0, or the next.
fn play_moves(steps: [(Move, Int)]) {
  play(() => {
    _ = seated("Bo")
    wait_until(monday(1).start_of_day() - 5m)
    bo = signed_in("Bo")
    var model = Model {}
    tab = bo.open_tab("/")
    for (move, ahead) in steps {
      make_move(move, this_week() + ahead, bo, tab, edit model)
      wait(3s)
      expect saved(bo) == model.promises.sorted()

      // Stet puts quoted words back after all, if the screen comes to look as it did.
      if tab.is_visible(words) and model.quoted.swap_remove(tab.value(words)) is some(meant) {
        model.typed = tab.value(words)
        model.meant = meant
      }

      if model.meant is not none { expect tab.is_visible(words) }
      if tab.is_visible(words) {
        expect tab.value(words) == model.typed
          and chosen(tab) == model.chosen().map(it => label(it))
      }
    }
  })
}

fn make_move(move: Move, week: Int, bo: TestClient, tab: BrowserTab, edit model: Model) {
  if move is :write | :pick and tab.is_visible("Plan next week") { tab.click("Plan next week") }
  match move {
    :write => if tab.is_visible(words) {
      model.meant = model.meant else model.chosen()
      model.typed += "Go {server_time().ms()}."
      tab.type(words, model.typed)
    }
    :erase => if model.typed != "" {
      model.typed = ""
      tab.type(words, "")
    }
    :pick => if model.free_weeks().has(week) {
      tab.click(label(week))
      model.meant = week
    }
    :cancel => if tab.is_visible("Cancel") {
      tab.click("Cancel")
      model.start_afresh()
    }
    :send => if model.typed != "" {
      tab.click("Make my promise")
      if model.chosen() is some(free) {
        model.promises.push((free, model.typed))
        model.start_afresh()
      }
    }
    :switch => switch_promise(bo, week, edit model)
    :midnight => if this_week() == 0 { wait_until(monday(1).start_of_day() + 1s) }
    :reload | :go_and_come_back => if model.typed != "" {
      if move is :reload {
        tab.reload()
      } else {
        tab.click("Journal")
        tab.back()
      }

      // Stet puts the words back if it can, and otherwise quotes them beside a fresh form.
      wait(3s)
      if not tab.is_visible(words) or tab.value(words) == "" {
        expect tab.screen().contains(model.typed)
        model.quoted[model.typed] = model.meant
        model.start_afresh()
      }
    }
  }
}

fn switch_promise(bo: TestClient, week: Int, edit model: Model) {
  made = bo.send(Server.journal.mine(none)).promises
  if made.first_where(card => card.subject.monday == monday(week)) is some(card) {
    bo.send(Server.promising.withdraw(Seen.of(card.subject)))
    model.promises.retain(it => it.0 != week)
  } else {
    bo.send(Server.promising.make(monday(week), "Rest"))
    model.promises.push((week, "Rest"))
  }
}
