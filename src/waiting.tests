import test_tabs { open_tab }
import server/scenarios { anonymous }
import ./account { join_by_form }
import ./main { play }

test "someone creates an account, and asks for a place" with scenarios, test_tabs {
  play(() => {
    tab = open_tab("/")
    join_by_form(tab, "Ann")
    tab.type("A word for the organizer", "x".repeat(301))
    tab.click("Ask for a place")
    expect tab.is_visible("Keep it to 300 characters.")
    tab.type("A word for the organizer", "Bo sent me.")
    tab.click("Ask for a place")
    expect tab.is_visible("You're on the list")
  })
}

test "a visitor can't ask for a place" with scenarios {
  play(() => {
    expect anonymous().send(Server.waiting.ask("")) fails e and e.kind is :signed_out
  })
}
