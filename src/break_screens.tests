import random
import test_tabs { css }
import server/scenarios { becomes_true, wait }
import ./breaks
import ./check_ins
import ./helpers {
  links, monday, newest_promise, play_weeks, quartet, signed_in, trio, trio_with_promise,
  wait_until, week_names,
}
import ./journal
import ./main { play }
import ./promising

with scenarios, test_tabs

test "a member takes a break from either screen, changes its date, and comes back" {
  address = each("/", "/ring")
  play(() => {
    tab = trio_with_promise().1.open_tab(address)
    tab.click("Take a break")
    choices = tab.texts(css("option"))
    expect choices.size == 8 and choices[0] == "Monday, Mar 8" and choices[7] == "Monday, Apr 26"
    tab.type("Back on", "Monday, Mar 15")
    tab.click("Start my break")
    expect links() == "Ann>Cy Cy>Ann" and not tab.is_visible("Take a break")

    tab.click("This week")
    expect tab.has_text(css("hgroup"), "you'll be back on Monday, Mar 15.")
    expect tab.value("Back on") == "2027-03-15" and tab.is_visible("The ring")
    expect tab.texts(css(".words")) == ["Run twice"] and tab.is_visible("I did it")
    expect not tab.is_visible("Plan next week") and tab.count(css(".neighbor")) == 0

    tab.type("Back on", "Monday, Apr 5")
    tab.click("Change date")
    expect tab.has_text(css("hgroup"), "you'll be back on Monday, Apr 5.")
    tab.click("I'm back")
    expect tab.is_visible("Looking after Cy") and not tab.is_visible("Start my break")
  })
}

test "someone who is away isn't told that they can replace a promise at once" {
  play(() => {
    (_, bo, _) = trio_with_promise()
    bo.send(Server.breaks.start(monday(1)))
    tab = bo.open_tab("/")
    tab.click("Withdraw")
    expect tab.screen().contains("You can't make another until you're back.")
    tab.click("Withdraw it")
    expect tab.is_visible("You have no open promises.") and not tab.is_visible("Make my promise")
  })
}

test "a screen that's left open changes when the break ends" {
  play(() => {
    (_, bo, _) = trio()
    bo.send(Server.breaks.start(monday(1)))
    wait_until(monday(1).start_of_day() - 1m)
    tab = bo.open_tab("/")
    expect tab.is_visible("I'm back")
    expect becomes_true(2m, () => tab.is_visible("Looking after Cy"))
  })
}

// Bo has kept two weeks, and at noon on the second one's Monday he promises for the third.
fn promise_after_two_kept_weeks() {
  _ = quartet()
  play_weeks("Bo", "kk")
  signed_in("Bo").send(Server.promising.make(monday(2), "Swim"))
}

test "the dialog for a break says that a promise keeps its deadline, and names its week" {
  address = each("/", "/ring")
  play(() => {
    promise_after_two_kept_weeks()
    tab = signed_in("Bo").open_tab(address)
    tab.click("Take a break")
    said = tab.texts(css("dialog")).join(" ")
    expect not said.contains("wait for you")
    expect said.contains("open promises keep their deadlines, and can still be marked missed")
    expect tab.texts(css("dialog .week")) == ["Mar 15 – Mar 21"]
      and said.split_text(" – ").list().size == 2
  })
}

test "a watcher is told that a promise's week was spent away, and can mark it either way" {
  (is_back_early, outcome) = (each(false, true), each("kept", "missed"))
  play(() => {
    promise_after_two_kept_weeks()
    signed_in("Bo").send(Server.breaks.start(monday(3)))
    if is_back_early {
      wait_until(monday(2).start_of_day() + 36h)
      signed_in("Bo").send(Server.breaks.come_back())
    }

    wait_until(monday(3).start_of_day() + 36h)
    (tab, bo) = (signed_in("Ann").open_tab("/"), signed_in("Bo"))
    expect tab.has_text(css("#theirs .promise"), "Bo was away for most of that week.")
      == not is_back_early
    expect tab.has_text(css("#theirs .promise"), "away") == not is_back_early
    expect bo.send(Server.journal.mine(none)).record.streak == 2
    tab.click("Mark {outcome}")
    tab.click("Yes, {outcome}")
    expect bo.send(Server.journal.mine(none)).record.streak == if outcome == "kept" { 3 } else { 0 }
  })
}

type Promised = never_made | week_before | on_monday | and_marked

// The break starts at 10:00 on Monday, and lasts for six hours more than this many half days.
data Plan { promised: Promised, time_away: Int }

// Nine weeks reach back past the watcher's row of six. The last isn't over at the end.
test "each break's dialog and the watcher's cards tell the truth about nine drawn weeks" {
  set_time_limit(2m)
  var rng = random.new(u64(each(1..=16)))
  plans =
    List.filled_by(9, _ => Plan { promised: Promised.all[rng.below(4)], time_away: rng.below(13) })
  play(() => {
    _ = trio()
    var open = List<Int>()
    for week, plan in plans {
      wait_until(monday(week).start_of_day() + 10h)
      bo = signed_in("Bo")
      if plan.promised is not :never_made and not open.has(week) {
        bo.send(Server.promising.make(monday(week), "Run"))
        if plan.promised is :and_marked {
          signed_in("Ann").send(Server.check_ins.mark(newest_promise(bo), :kept, none))
        } else {
          open.push(week)
        }
      }

      if plans.get(week + 1)?.promised == :week_before {
        bo.send(Server.promising.make(monday(week + 1), "Swim"))
        open.push(week + 1)
      }

      tab = bo.open_tab("/")
      tab.click("Take a break")
      expect tab.texts(css("dialog .week"))
        == open.filter(it => it >= week).map(it => week_names[it])
      tab.click("Start my break")
      tab.close()
      wait(12h * plan.time_away + 6h)
      bo.send(Server.breaks.come_back())
    }

    tab = signed_in("Ann").open_tab("/")
    for week, plan in plans {
      is_told =
        tab.count(css("#theirs .promise", showing: week_names[week]), showing: "was away") > 0
      expect is_told == (open.has(week) and week < 8 and plan.time_away >= 7)
    }
  })
}
