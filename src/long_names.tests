// These run in Chromium, since they need a layout.
import calls { Edit }
import test_tabs { BrowserTab, css }
import server/scenarios { TestClient }
import ./account
import ./breaks
import ./check_ins
import ./helpers {
  asking, id_of, invited, monday, newest_promise, own_promise, quartet, signed_in, wait_until,
  watched_promise,
}
import ./main { play }
import ./people
import ./promising

with scenarios, test_tabs

fn rename(member: TestClient, name: Str) {
  was = member.send(Server.account.me()).name
  _ = member.send(Server.account.rename(Edit.of(was, account.UserName.of(name) else never)))
}

// Nothing may be wider than one of these that it's in. A name that's cut short with an ellipsis is
// in a box of its own, which isn't listed. The table's own box has empty margins that reach past
// its column, so that box is measured and the column isn't.
const boxes: List<Text> = [
  "html", "header", "main", "section", "hgroup", "article", "dialog", "form",
  ".stack:not(:has(table))", ".row", ".columns:not(:has(table))", "h1", "h2", "p", "li", "li > div",
  "td", "small", "strong", "button", "div:has(> table)", "[data-kind]",
]

fn expect_fit(tab: BrowserTab, widths: [Int]) {
  for width in widths {
    tab.resize(width, 800)
    shown = boxes.filter(box => tab.is_visible(css(box)))
    expect (width, shown.filter(box => tab.overflows_horizontally(css(box)))) == (width, [])

    // A drawing doesn't grow or scroll, but cuts off what's outside it.
    if tab.count(css(".seat .name")) == 0 { continue }
    frame = tab.bounding_box(css("svg:has(.seat)"))
    expect tab.bounding_boxes(css(".seat .name"))
      .all(box => box.x >= frame.x and box.x + box.width <= frame.x + frame.width)
  }
}

test "a long name fits a phone, on the screens of both neighbors and of the organizers" {
  set_time_limit(3m)
  name = each("W".repeat(100), "alexandra.konstantinopoulou@example.com")
  play(() => {
    ((ann, bo, cy, _), admin) = (quartet(), signed_in("admin"))
    bo.send(Server.promising.make(monday(0), "Run twice"))
    bo.send(Server.check_ins.write_note(own_promise(bo), "My knee hurts"))
    cy.send(Server.promising.make(monday(0), "Swim"))
    bo.send(Server.check_ins.mark(watched_promise(bo), :kept, none))
    rename(bo, name)

    tab = ann.open_tab("/")
    expect tab.is_visible("Looking after {name}")
    expect_fit(tab, [320, 390])
    tab.click("Mark kept")
    expect_fit(tab, [320, 390])
    for (reader, addresses) in [(cy, "/ /journal /ring"), (admin, "/ring /organize /people")] {
      for address in addresses.split(' ') { expect_fit(reader.open_tab(address), [320, 390]) }
    }
  })
}

// Everyone has the name here, so this needn't know where names are drawn. Ten letters are the most
// that the ring's picture doesn't shorten.
test "any name fits every screen and dialog, from 320 pixels up" {
  set_time_limit(10m)
  name = each("W".repeat(100), "W".repeat(10), "Wide name ".repeat(10).trim() + "s")
  play(() => {
    everyone = crowd(name)
    widths = [320, 390, 700, 880, 1280]
    for (person, address, buttons) in tour {
      tab = (everyone.get(person) else never).open_tab(address)
      expect_fit(tab, widths)
      for button in buttons {
        tab.click(button.replace("NAME", name))
        expect_fit(tab, widths)
      }

      tab.close()
    }
  })
}

// Who looks, where, and what they then press.
const tour: List<(Text, Text, List<Text>)> = [
  ("Ann", "/", ["Mark missed"]),
  ("Ann", "/account", ["Account menu"]),
  ("Bo", "/", ["Take a break"]),
  ("Bo", "/ring", []),
  ("Bo", "/journal", []),
  ("Cy", "/", []),
  ("admin", "/ring", [css("tbody tr:first-child button")]),
  ("Di", "/ring", ["Leave the ring", "Leave"]),
  ("admin", "/organize", ["Decline NAME", "Cancel", "Admit NAME"]),
  ("admin", "/people", ["Manage eve@example.com", "Disable", "Disable them"]),
]

// Ann watches Bo, who has a promise at each stage. Cy is away, and Ed is waiting.
fn crowd(name: Str) -> Map<Text, TestClient> {
  (ann, bo, cy, di) = quartet()
  for (author, watcher) in [(copy bo, copy ann), (copy cy, copy bo), (copy di, copy cy)] {
    author.send(Server.promising.make(monday(0), "Run twice"))
    author.send(Server.check_ins.write_note(own_promise(author), "My knee hurts"))
    watcher.send(Server.check_ins.write_note(watched_promise(watcher), "Rest it"))
  }

  bo.send(Server.promising.report(own_promise(bo), :missed))
  bo.send(Server.breaks.start(monday(1)))
  wait_until(monday(1).start_of_day() + 12h)
  bo.send(Server.promising.make(monday(1), "Swim"))
  ann.send(Server.check_ins.mark(newest_promise(bo), :kept, "Well done"))
  bo.send(Server.promising.make(monday(2), "Swim"))
  cy.send(Server.breaks.start(monday(3)))

  (eve, _) = invited("eve", :admin)
  eve.send(
    Server.people.invite(
      account.UserName.of(name) else never,
      "{"w".repeat(60)}@example.com",
      :organizer,
    )
  )
  _ = eve.send(Server.people.set_disabled(id_of(eve, "w".repeat(60)), true))
  _ = asking("Ed")
  everyone =
    Map.of(["Ann", "Bo", "Cy", "Di", "Ed", "eve", "admin"], it => (Text(it), signed_in(it)))
  for _, person in everyone { rename(person, name) }
  everyone
}
