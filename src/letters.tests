import calls { Edit }
import test_tabs
import server/scenarios { checkpoint, kill, start, wait }
import ./circle
import ./helpers {
  asking, count_to, depart, emails_since, from_utc_to, last_to, monday, quartet, seated, signed_in,
  trio, trio_with_promise, wait_until,
}
import ./main { play }
import ./samples { ring_of }
import ./state { UserName }
import ./waiting

with scenarios

test "a newcomer is told their place, and a leaver's two neighbors are told theirs" {
  play(() => {
    (_, bo, _) = trio()
    admission = checkpoint()
    _ = seated("Di")
    wait(1m)
    expect last_to("Di", admission).starts_with("You look after Cy, and Bo looks after you.")

    departure = checkpoint()
    bo.send(Server.circle.leave())
    wait(1m)
    expect last_to("Ann", departure).starts_with("You look after Di, and Cy looks after you.")
    expect emails_since(departure) == [1, 0, 0, 1]
  })
}

test "Monday's email goes once to each member who wants it, and quotes no promise" with test_tabs {
  play(() => {
    ((_, _, cy), _) = (trio_with_promise(), asking("Di"))
    tab = cy.open_tab("/account")
    tab.click("Send me emails")
    tab.close()
    wait(24h)

    since = checkpoint()
    wait(24h * 5 + 22h)  // It's now just after 07:00 on Monday.
    expect count_to("Ann", since) == 0
    wait(2h)
    kill()
    start([])
    wait(3h)
    expect emails_since(since) == [1, 1, 0, 0]
    expect not last_to("Ann", since).contains("Run twice")
  })
}

test "Monday's email comes at 08:00 in the club's zone, also to someone who turned it back on" {
  play(() => {
    (_, _, cy, di) = quartet()
    _ = signed_in("admin").send(from_utc_to("America/New_York"))
    for member in [cy, copy di] { member.send(Server.account.set_wants_email(false)) }
    wait(48h)
    di.send(Server.account.set_wants_email(true))

    since = checkpoint()
    wait_until(monday(1).start_of_day() + 12h + 59m)
    expect emails_since(since) == [0, 0, 0, 0] and count_to("admin", since) == 0
    wait_until(monday(1).start_of_day() + 14h)
    expect emails_since(since) == [1, 1, 0, 1]
    expect last_to("Di", since).starts_with("You look after Ann, and Cy looks after you.")
  })
}

test "someone who is declined or removed gets no email, and can ask again" with test_tabs {
  play(() => {
    ((_, bo, _, _), ed) = (quartet(), asking("Ed"))
    wait(1h)
    since = checkpoint()
    signed_in("admin").send(Server.waiting.decline(ed.id))
    depart("Bo", :is_removed)
    wait(1m)
    expect emails_since(since) == [1, 0, 1, 0] and count_to("Ed", since) == 0
    expect last_to("Ann", since).starts_with("You look after Cy, and Di looks after you.")
    for outsider in [bo, ed.client] { expect outsider.open_tab("/").is_visible("Ask for a place") }
  })
}

test "a member can't add a paragraph to a neighbor's email by way of their name" {
  play(() => {
    (_, bo, _) = trio()
    _ = bo.send(Server.account.rename(Edit.of("Bo", "Bo.\n\nPay your dues here")))
    wait(24h)
    since = checkpoint()
    wait(24h * 6)
    expect last_to("Ann", since).lines()[0]
      == "You look after Bo. Pay your dues here, and Cy looks after you."
  })
}

const gaps: List<Text> = [
  " ",
  "\n",
  "\r",
  "\t",
  "\u{0}",
  "\u{b}",
  "\u{1b}",
  "\u{85}",
  "\u{2028}",
  "\u{2029}",
]

test "a name is quoted on one line, whatever is between its words" (picks: [u8; 3]) {
  gap = picks.map(pick => gaps[Int(pick) % gaps.size]).join("")

  // U+200C is invisible, but some scripts need it.
  (given, family) = ("Zoë", "علی\u{200c}زاده")
  var db = State { ring: ring_of("ann bo") }
  db.names.put("bo", UserName.of("{gap}{given}{gap}{family}{gap}") else never)
  expect neighbors(db, "ann")
    == "You look after {given} {family}, and {given} {family} looks after you."
}
