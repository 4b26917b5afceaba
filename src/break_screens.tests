import test_tabs { css }
import server/scenarios { becomes_true }
import ./breaks
import ./helpers { links, monday, trio, trio_with_promise, wait_until }
import ./main { play }

with scenarios, test_tabs

test "a member takes a break from either screen, changes its date, and comes back" {
  address = each("/", "/ring")
  play(() => {
    tab = trio_with_promise().1.open_tab(address)
    tab.click("Take a break")
    choices = tab.texts(css("option"))
    expect choices.size == 8 and choices[0] == "Monday, Mar 8" and choices[7] == "Monday, Apr 26"
    tab.type("Back on", "Monday, Mar 15")
    tab.click("Start my break")
    expect links() == "Ann>Cy Cy>Ann" and not tab.is_visible("Take a break")

    tab.click("This week")
    expect tab.has_text(css("hgroup"), "you'll be back on Monday, Mar 15.")
    expect tab.value("Back on") == "2027-03-15" and tab.is_visible("The ring")
    expect tab.texts(css(".words")) == ["Run twice"] and tab.is_visible("I did it")
    expect not tab.is_visible("Plan next week") and tab.count(css(".neighbor")) == 0

    tab.type("Back on", "Monday, Apr 5")
    tab.click("Change date")
    expect tab.has_text(css("hgroup"), "you'll be back on Monday, Apr 5.")
    tab.click("I'm back")
    expect tab.is_visible("Looking after Cy") and not tab.is_visible("Start my break")
  })
}

test "someone who is away isn't told that they can replace a promise at once" {
  play(() => {
    (_, bo, _) = trio_with_promise()
    bo.send(Server.breaks.start(monday(1)))
    tab = bo.open_tab("/")
    tab.click("Withdraw")
    expect tab.screen().contains("You can't make another until you're back.")
    tab.click("Withdraw it")
    expect tab.is_visible("You have no open promises.") and not tab.is_visible("Make my promise")
  })
}

test "a screen that's left open changes when the break ends" {
  play(() => {
    (_, bo, _) = trio()
    bo.send(Server.breaks.start(monday(1)))
    wait_until(monday(1).start_of_day() - 1m)
    tab = bo.open_tab("/")
    expect tab.is_visible("I'm back")
    expect becomes_true(2m, () => tab.is_visible("Looking after Cy"))
  })
}
