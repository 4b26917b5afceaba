// The first screen of someone who is outside the ring, or waiting for a place.
import calls { Edit }
import test_tabs { BrowserTab, css, in_row }
import server/scenarios
import ./account { joined, signed_in }
import ./check_ins
import ./goals
import ./helpers { links, monday, quartet, watched_promise }
import ./main { play }
import ./people { id_of }
import ./promising
import ./waiting
import ./circle

with scenarios, test_tabs

const warning = "your next watcher will read your goal and open promises"

fn written(tab: BrowserTab, column: Str) -> List<Text> {
  tab.texts(css("#{column} .goal .written, #{column} .words"))
}

test "someone who has left takes back what they can before their next watcher reads it" {
  play(() => {
    ((ann, bo, _, di), admin) = (quartet(), signed_in("admin"))
    _ = bo.send(Server.goals.set(Edit.of("", "Stay sober")))
    bo.send(Server.promising.make(monday(0), "Run twice"))
    bo.send(Server.promising.make(monday(1), "Swim"))
    ann.send(Server.check_ins.write_note(watched_promise(ann), "Good luck!"))

    tab = bo.open_tab("/ring")
    tab.click("Leave the ring")
    dialog_text = tab.texts(css("dialog")).join(" ")
    tab.click("Leave")
    expect written(tab, "mine") == ["Stay sober", "Run twice", "Swim"]
    expect dialog_text.contains(warning) and tab.has_text(css("#mine"), warning)
    tab.click("Ask for a place")
    expect tab.is_visible("You're on the list") and tab.has_text(css("#mine"), warning)
    expect written(tab, "mine") == ["Stay sober", "Run twice", "Swim"]

    expect tab.count("Withdraw") == 1
    tab.click(in_row("Swim", "Withdraw"))
    expect tab.screen().contains("You can't make another until you're back.")
    tab.click("Withdraw it")
    tab.click("Change goal")
    tab.type("What are you working toward?", "")
    tab.click("Save goal")

    _ = admin.send(Server.waiting.admit(id_of(admin, "Bo")))
    expect links() == "Ann>Cy Bo>Ann Cy>Di Di>Bo"
    expect written(di.open_tab("/"), "theirs") == ["No goal set yet", "Run twice"]
  })
}

test "someone with no goal and no open promise sees only the way in" {
  play(() => {
    (ann, bo, _, _) = quartet()
    bo.send(Server.promising.make(monday(0), "Run twice"))
    ann.send(Server.check_ins.mark(watched_promise(ann), :kept, none))
    bo.send(Server.circle.leave())
    for tab in [bo.open_tab("/"), joined("Ed").open_tab("/")] {
      expect tab.texts(css("main")) == tab.texts(css(".doorstep"))
      tab.click("Ask for a place")
      expect tab.texts(css("main")) == tab.texts(css(".doorstep"))
    }
  })
}
