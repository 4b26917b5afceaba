// The first screen of someone who is outside the ring, or waiting for a place.
import calls { Edit }
import test_tabs { BrowserTab, css, in_row }
import server/scenarios { TestClient, wait }
import ./check_ins
import ./goals
import ./helpers {
  Exit, depart, enable, id_of, joined, links, monday, newest_promise, quartet, seated, signed_in,
  watched_promise,
}
import ./main { play }
import ./promising
import ./waiting
import ./circle

with scenarios, test_tabs

const warning = "your next watcher will read your goal and open promises"

fn written(tab: BrowserTab, column: Str) -> List<Text> {
  tab.texts(css("#{column} .goal .written, #{column} .words"))
}

test "someone who has left takes back what they can before their next watcher reads it" {
  play(() => {
    ((ann, bo, _, di), admin) = (quartet(), signed_in("admin"))
    _ = bo.send(Server.goals.set(Edit.of("", "Stay sober")))
    bo.send(Server.promising.make(monday(0), "Run twice"))
    bo.send(Server.promising.make(monday(1), "Swim"))
    ann.send(Server.check_ins.write_note(watched_promise(ann), "Good luck!"))

    tab = bo.open_tab("/ring")
    tab.click("Leave the ring")
    dialog_text = tab.texts(css("dialog")).join(" ")
    tab.click("Leave")
    expect written(tab, "mine") == ["Stay sober", "Run twice", "Swim"]
    expect dialog_text.contains(warning) and tab.has_text(css("#mine"), warning)
    tab.click("Ask for a place")
    expect tab.is_visible("You're on the list") and tab.has_text(css("#mine"), warning)
    expect written(tab, "mine") == ["Stay sober", "Run twice", "Swim"]

    expect tab.count("Withdraw") == 1
    tab.click(in_row("Swim", "Withdraw"))
    expect tab.screen().contains("You can't make another until you're back.")
    tab.click("Withdraw it")
    tab.click("Change goal")
    tab.type("What are you working toward?", "")
    tab.click("Save goal")

    _ = admin.send(Server.waiting.admit(id_of(admin, "Bo")))
    expect links() == "Ann>Cy Bo>Ann Cy>Di Di>Bo"
    expect written(di.open_tab("/"), "theirs") == ["No goal set yet", "Run twice"]
  })
}

test "someone with no goal and no open promise sees only the way in" {
  play(() => {
    (ann, bo, _, _) = quartet()
    bo.send(Server.promising.make(monday(0), "Run twice"))
    ann.send(Server.check_ins.mark(watched_promise(ann), :kept, none))
    bo.send(Server.circle.leave())
    for tab in [bo.open_tab("/"), joined("Ed").open_tab("/")] {
      expect tab.texts(css("main")) == tab.texts(css(".doorstep"))
      tab.click("Ask for a place")
      expect tab.texts(css("main")) == tab.texts(css(".doorstep"))
    }
  })
}

test "asking for a place keeps what someone is typing about their goal" {
  play(() => {
    bo = seated("Bo")
    _ = bo.send(Server.goals.set(Edit.of("", "Stay sober")))
    bo.send(Server.circle.leave())
    tab = bo.open_tab("/")
    tab.click("Change goal")
    tab.type("What are you working toward?", "Stay well")
    tab.click("Ask for a place")
    expect tab.is_visible("You're on the list")
    expect tab.value("What are you working toward?") == "Stay well"
  })
}

// ## Wherever someone stands

// What Bo has for a week.
type Pledge = nothing | unread | read | marked

fn pledge(author: TestClient, watcher: TestClient, week: Int, kind: Pledge) {
  if kind is :nothing { return }
  author.send(Server.promising.make(monday(week), "Week {week}"))
  seen = newest_promise(author)
  if kind is :read { watcher.send(Server.check_ins.write_note(seen, "Hi")) }
  if kind is :marked { watcher.send(Server.check_ins.mark(seen, :kept, none)) }
}

test "whatever someone's next watcher will read is on their own first screen, for them to use" (
  exit: Exit,
  has_goal: Bool,
  last_week: Pledge,
  this_week: Pledge,
  has_next_week: Bool,
  is_waiting: Bool,
) {
  set_time_limit(2m)
  play(() => {
    (ann, bo, _, _) = quartet()
    if has_goal { _ = bo.send(Server.goals.set(Edit.of("", "Stay sober"))) }
    pledge(bo, ann, 0, last_week)
    wait(24h * 7)
    pledge(bo, ann, 1, this_week)
    pledge(bo, ann, 2, if has_next_week { :unread } else { :nothing })
    depart("Bo", exit)
    if exit is :is_disabled { enable("Bo") }
    (author, is_out) = (signed_in("Bo"), exit is not :stays | :takes_break)
    if is_out and is_waiting { author.send(Server.waiting.ask("")) }

    tab = author.open_tab("/")
    is_open = [last_week is :unread | :read, this_week is :unread | :read, has_next_week]
    may_change = [false, this_week is :unread, has_next_week]
    for week in 0..3 {
      card = "Week {week}"
      if is_open[week] or is_out { expect tab.is_visible(card) == is_open[week] }
      if not is_open[week] { continue }
      for button in ["Reword", "Withdraw"] {
        expect tab.is_visible(in_row(card, button)) == may_change[week]
      }

      expect tab.is_visible(in_row(card, "I did it")) == (week < 2)
      expect tab.is_visible(in_row(card, "Send note"))
    }

    expect tab.is_visible("Stay sober") == has_goal and tab.is_visible("Change goal") == has_goal
    expect tab.screen().contains(warning) == (is_out and (has_goal or is_open.has(true)))
    if is_out {
      expect not tab.is_visible("Make my promise") and not tab.is_visible("Plan next week")
    }
  })
}
