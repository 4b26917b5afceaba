import calls { Edit }
import test_tabs
import server/scenarios { checkpoint, kill, start, wait }
import ./circle
import ./helpers { asking, count_to, emails_since, last_to, seated, trio, trio_with_promise }
import ./main { play }
import ./samples { ring_of }
import ./state { UserName }

with scenarios

test "a newcomer is told their place, and a leaver's two neighbors are told theirs" {
  play(() => {
    (_, bo, _) = trio()
    admission = checkpoint()
    _ = seated("Di")
    wait(1m)
    expect last_to("Di", admission).starts_with("You look after Cy, and Bo looks after you.")

    departure = checkpoint()
    bo.send(Server.circle.leave())
    wait(1m)
    expect last_to("Ann", departure).starts_with("You look after Di, and Cy looks after you.")
    expect emails_since(departure) == [1, 0, 0, 1]
  })
}

test "Monday's email goes once to each member who wants it, and quotes no promise" with test_tabs {
  play(() => {
    ((_, _, cy), _) = (trio_with_promise(), asking("Di"))
    tab = cy.open_tab("/account")
    tab.click("Send me emails")
    tab.close()
    wait(24h)

    since = checkpoint()
    wait(24h * 5 + 22h)  // It's now just after 07:00 on Monday.
    expect count_to("Ann", since) == 0
    wait(2h)
    kill()
    start([])
    wait(3h)
    expect emails_since(since) == [1, 1, 0, 0]
    expect not last_to("Ann", since).contains("Run twice")
  })
}

test "a member can't add a paragraph to a neighbor's email by way of their name" {
  play(() => {
    (_, bo, _) = trio()
    _ = bo.send(Server.account.rename(Edit.of("Bo", "Bo.\n\nPay your dues here")))
    wait(24h)
    since = checkpoint()
    wait(24h * 6)
    expect last_to("Ann", since).lines()[0]
      == "You look after Bo. Pay your dues here, and Cy looks after you."
  })
}

const gaps: List<Text> = [
  " ",
  "\n",
  "\r",
  "\t",
  "\u{0}",
  "\u{b}",
  "\u{1b}",
  "\u{85}",
  "\u{2028}",
  "\u{2029}",
]

test "a name is quoted on one line, whatever is between its words" (picks: [u8; 3]) {
  gap = picks.map(pick => gaps[Int(pick) % gaps.size]).join("")

  // U+200C is invisible, but some scripts need it.
  (given, family) = ("Zoë", "علی\u{200c}زاده")
  var db = State { ring: ring_of("ann bo") }
  db.names.put("bo", UserName.of("{gap}{given}{gap}{family}{gap}") else never)
  expect neighbors(db, "ann")
    == "You look after {given} {family}, and {given} {family} looks after you."
}
