import test_tabs { BrowserTab, css }
import server/scenarios { becomes_true, wait }
import ./breaks
import ./check_ins
import ./circle
import ./helpers {
  links, monday, play_weeks, quartet, seated, signed_in, wait_until, watched_promise,
}
import ./main { play }
import ./promising

with scenarios, test_tabs

// Returns what a screen reader calls each sign in the row.
fn signs(tab: BrowserTab) -> List<Text> {
  List.filled_by(tab.count(css(".recent li")), i => {
    tab.name_of(css(".recent li:nth-child({i + 1}) [role=img]"))
  })
}

fn dates(tab: BrowserTab) -> Text { tab.texts(css(".recent li small")).join(", ") }

fn figures(tab: BrowserTab) -> List<Text> { tab.texts(css(".recent .figure")) }

fn has_row(tab: BrowserTab) -> Bool { tab.count(css(".recent")) > 0 }

const blank = "nothing to show"
const waiting = "waiting for a mark"

test "the row shows a slip among kept weeks, and looking at it is no check-in" {
  play(() => {
    _ = quartet()
    play_weeks("Bo", "kkmk")
    wait_until(monday(4).start_of_day() + 108h)
    ann = signed_in("Ann")
    clocks = ann.send(Server.circle.members()).map(member => member.quiet_since)
    tab = ann.open_tab("/")
    expect signs(tab) == ["kept", "kept", "missed", "kept"]
    expect dates(tab) == "Mar 1, Mar 8, Mar 15, Mar 22"
    expect tab.name_of(css("#theirs .recent ol")) == "Bo's recent weeks"
    expect figures(tab) == ["Kept 3 of 4", "Streak: 1 week"]
    expect ann.send(Server.circle.members()).map(member => member.quiet_since) == clocks
  })
}

// This runs in Chromium, since it needs a layout.
test "six weeks fit a phone, and the streak reaches back past them and into this week" {
  set_time_limit(2m)
  play(() => {
    _ = quartet()
    play_weeks("Bo", "kkkkkkkko")
    tab = signed_in("Ann").open_tab("/")
    tab.resize(390, 700)
    expect dates(tab) == "Mar 15, Mar 22, Mar 29, Apr 5, Apr 12, Apr 19"
    expect signs(tab).count(sign => sign == "kept") == 6
    expect figures(tab) == ["Kept 6 of 6", "Streak: 8 weeks"]
    boxes = tab.bounding_boxes(css(".recent li"))
    expect boxes.all(box => box.y == boxes[0].y and box.x >= 0.0 and box.x + box.width <= 390.0)
    expect boxes[0].y > tab.bounding_box("Mark kept").y
      and not tab.overflows_horizontally(css("html"))

    tab.click("Mark kept")
    tab.click("Yes, kept")
    expect becomes_true(5s, () => figures(tab) == ["Kept 6 of 6", "Streak: 9 weeks"])
    expect dates(tab) == "Mar 15, Mar 22, Mar 29, Apr 5, Apr 12, Apr 19"
    expect signs(tab).count(sign => sign == "kept") == 6
  })
}

test "the row follows a mark without a reload" {
  play(() => {
    _ = quartet()
    play_weeks("Bo", "k-o-")
    tab = signed_in("Ann").open_tab("/")
    expect signs(tab) == ["kept", blank, waiting] and figures(tab) == ["Kept 1 of 1"]
    tab.click("Mark kept")
    tab.click("Yes, kept")
    expect signs(tab) == ["kept", blank, "kept"]
    expect figures(tab) == ["Kept 2 of 2", "Streak: 1 week"]
  })
}

test "a miss that's marked in another tab is counted, though nothing was kept" {
  play(() => {
    _ = quartet()
    play_weeks("Bo", "o-")
    ann = signed_in("Ann")
    tab = ann.open_tab("/")
    expect figures(tab).is_empty()
    ann.send(Server.check_ins.mark(watched_promise(ann), :missed, none))
    expect becomes_true(5s, () => signs(tab) == ["missed"]) and figures(tab) == ["Kept 0 of 1"]
  })
}

test "weeks away show in the row, and the streak lasts through them" {
  play(() => {
    _ = quartet()
    play_weeks("Bo", "kk-")
    signed_in("Bo").send(Server.breaks.start(monday(4)))
    wait_until(monday(4).start_of_day() + 36h)
    tab = signed_in("Ann").open_tab("/")
    expect signs(tab) == ["kept", "kept", "away", "away"]
    expect figures(tab) == ["Kept 2 of 2", "Streak: 2 weeks"]
  })
}

test "the row has no weeks from before someone joined" {
  play(() => {
    first = quartet().0.open_tab("/")
    expect first.is_visible("Looking after Bo") and not has_row(first)
    first.close()
    wait(24h * 14)
    third = signed_in("Ann").open_tab("/")
    expect signs(third) == [blank, blank] and figures(third).is_empty()
    third.close()

    wait(24h * 7)
    _ = seated("Eve")
    expect links() == "Ann>Bo Bo>Cy Cy>Di Di>Eve Eve>Ann"
    wait(24h * 14)
    expect dates(signed_in("Di").open_tab("/")) == "Mar 22, Mar 29"
  })
}

test "with no row, there's no streak either" {
  play(() => {
    _ = quartet()
    play_weeks("Bo", "k")
    tab = signed_in("Ann").open_tab("/")
    expect tab.texts(css("#theirs .badge")) == ["Kept"] and not has_row(tab)
  })
}

test "the row is about whoever you look after now, and goes if that's nobody" {
  play(() => {
    _ = quartet()
    play_weeks("Bo", "kkmk")
    signed_in("Cy").send(Server.promising.make(monday(3), "Swim"))
    wait_until(monday(4).start_of_day() + 108h)
    (ann, bo, cy) = (signed_in("Ann"), signed_in("Bo"), signed_in("Cy"))
    (tab, leaver, last) = (ann.open_tab("/"), bo.open_tab("/"), signed_in("Di").open_tab("/"))
    expect has_row(leaver) and has_row(last) and figures(tab) == ["Kept 3 of 4", "Streak: 1 week"]

    bo.send(Server.circle.leave())
    expect becomes_true(5s, () => tab.is_visible("Looking after Cy"))
    expect signs(tab) == [blank, blank, blank, waiting] and figures(tab).is_empty()
    expect becomes_true(5s, () => not has_row(leaver))
    ann.send(Server.breaks.start(monday(6)))
    expect becomes_true(5s, () => tab.is_visible("You're on a break")) and not has_row(tab)
    cy.send(Server.circle.leave())
    expect becomes_true(5s, () => last.is_visible("Nobody to look after yet")) and not has_row(last)
  })
}

test "a new watcher's row leaves out the earlier watcher's marks, and says so" {
  play(() => {
    _ = quartet()
    play_weeks("Bo", "mkko-")
    signed_in("Ann").send(Server.circle.leave())
    tab = signed_in("Di").open_tab("/")
    expect signs(tab) == [blank, blank, blank, waiting] and figures(tab).is_empty()
    expect tab.is_visible("Only the marks that you made yourself show or count here.")
  })
}
