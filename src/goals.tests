import test_tabs { css }
import server/scenarios
import ./helpers { trio }
import ./main { play }

test "a member's goal is shown to them and to their watcher" with scenarios, test_tabs {
  play(() => {
    (ann, bo, cy) = trio()
    tab = bo.open_tab("/")
    tab.click("Set a goal")
    tab.type("What are you working toward?", "A marathon")
    tab.click("Save goal")
    goals_shown = css(".goal .written")
    expect tab.texts(goals_shown) == ["A marathon", "No goal set yet"]
    expect ann.open_tab("/").texts(goals_shown) == ["No goal set yet", "A marathon"]
    expect cy.open_tab("/").texts(goals_shown) == ["No goal set yet", "No goal set yet"]
  })
}
