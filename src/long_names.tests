// These run in Chromium, since they need a layout.
import calls { Edit }
import test_tabs { BrowserTab, css }
import server/scenarios { TestClient }
import ./account { signed_in }
import ./check_ins
import ./helpers { monday, own_promise, quartet, watched_promise }
import ./main { play }
import ./promising

with scenarios, test_tabs

fn rename(member: TestClient, name: Str) {
  was = member.send(Server.account.me()).name
  _ = member.send(Server.account.rename(Edit.of(was, account.UserName.of(name) else never)))
}

// Nothing may be wider than one of these that it's in. A name that's cut short with an ellipsis is
// in a box of its own, which isn't listed.
const boxes: List<Text> = [
  "html", "header", "main", "section", "hgroup", "article", "dialog", "form", ".stack", ".row",
  ".columns", "h1", "h2", "p", "li", "li > div", "td", "small", "strong", "button",
  "div:has(> table)", "[data-kind]",
]

fn expect_fit(tab: BrowserTab, widths: [Int]) {
  for width in widths {
    tab.resize(width, 800)
    shown = boxes.filter(box => tab.is_visible(css(box)))
    expect (width, shown.filter(box => tab.overflows_horizontally(css(box)))) == (width, [])

    // A drawing doesn't grow or scroll, but cuts off what's outside it.
    if tab.count(css(".seat .name")) == 0 { continue }
    frame = tab.bounding_box(css("svg:has(.seat)"))
    expect tab.bounding_boxes(css(".seat .name"))
      .all(box => box.x >= frame.x and box.x + box.width <= frame.x + frame.width)
  }
}

test "a long name fits a phone, on the screens of both neighbors and of the organizers" {
  set_time_limit(3m)
  name = each("W".repeat(100), "alexandra.konstantinopoulou@example.com")
  play(() => {
    ((ann, bo, cy, _), admin) = (quartet(), signed_in("admin"))
    bo.send(Server.promising.make(monday(0), "Run twice"))
    bo.send(Server.check_ins.write_note(own_promise(bo), "My knee hurts"))
    cy.send(Server.promising.make(monday(0), "Swim"))
    bo.send(Server.check_ins.mark(watched_promise(bo), :kept, none))
    rename(bo, name)

    tab = ann.open_tab("/")
    expect tab.is_visible("Looking after {name}")
    expect_fit(tab, [320, 390])
    tab.click("Mark kept")
    expect_fit(tab, [320, 390])
    for (reader, addresses) in [(cy, "/ /journal /ring"), (admin, "/ring /organize /people")] {
      for address in addresses.split(' ') { expect_fit(reader.open_tab(address), [320, 390]) }
    }
  })
}
