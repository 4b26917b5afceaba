// Which week the form for a new promise has chosen. The ticket's week 1 is `monday(0)`.
import test_tabs { BrowserTab, css }
import server/scenarios { TestClient, wait }
import ./account { signed_in }
import ./helpers { monday, trio, trio_with_promise, wait_until }
import ./journal
import ./main { play }

with scenarios, test_tabs

const words = "I promise to…"
const request_to_pick = "Pick another week"

// Returns each of their promises with the number of its week, oldest first.
fn saved(member: TestClient) -> List<(Int, Text)> {
  member.send(Server.journal.mine(none)).promises.reversed().map(card => {
    ((card.subject.monday.day_number() - monday(0).day_number()) / 7, Text(card.subject.words))
  })
}

fn chosen(tab: BrowserTab) -> Text? {
  tab.texts(css(".new-promise fieldset label"))
    .first_where(label => tab.is_checked(label))
    .map(label => Text(label))
}

test "withdrawing this week's promise doesn't move the one that's being typed for next week" {
  play(() => {
    (_, bo, _) = trio_with_promise()
    tab = bo.open_tab("/")
    tab.click("Plan next week")
    tab.type(words, "Swim")
    tab.click("Withdraw")
    tab.click("Withdraw it")
    tab.click("Make my promise")
    expect saved(bo) == [(1, "Swim")]
  })
}

test "if the chosen week ends, the words stay, and nothing is saved until another is picked" {
  play(() => {
    _ = trio()
    wait_until(monday(1).start_of_day() - 2m)
    (ann, bo, cy) = (signed_in("Ann"), signed_in("Bo"), signed_in("Cy"))
    (planner, late, untouched) = (ann.open_tab("/"), bo.open_tab("/"), cy.open_tab("/"))
    late.type(words, "Swim")
    planner.type(words, "Read")
    planner.click("Next week, Mar 8 – Mar 14")
    expect chosen(late) == "This week, Mar 1 – Mar 7"
    wait(5m)

    late.click("Make my promise")
    expect saved(bo).is_empty() and late.value(words) == "Swim"
    expect late.screen().contains(request_to_pick) and chosen(late) is none
    late.click("This week, Mar 8 – Mar 14")
    expect not late.screen().contains(request_to_pick)
    late.click("Make my promise")
    expect saved(bo) == [(1, "Swim")]

    planner.click("Make my promise")
    expect saved(ann) == [(1, "Read")]
    expect chosen(untouched) == "This week, Mar 8 – Mar 14"
  })
}
