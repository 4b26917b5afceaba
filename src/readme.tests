// Follows README.md's example, step by step. If one changes, change the other.
import test_tabs { css, open_tab }
import server/scenarios { becomes_true }
import ./helpers { join_by_form, sign_in_by_form }
import ./main { play }

test "an empty club comes to its first kept promise" with scenarios, test_tabs {
  play(() => {
    first = open_tab("/")
    sign_in_by_form(first, "admin", "a-password")
    for button in ["Ask for a place", "Admit yourself", "Admit Admin"] { first.click(button) }

    bos = open_tab("/", browser: "private")
    join_by_form(bos, "Bo")
    bos.click("Ask for a place")

    expect becomes_true(5s, () => first.is_visible("Admit Bo"))
    first.click("Admit Bo")
    expect first.is_visible("Admin now watches Bo, who watches Admin.")

    expect becomes_true(5s, () => bos.is_visible("I promise to…"))
    bos.type("I promise to…", "Run twice")
    bos.click("Make my promise")

    first.click("This week")
    expect first.is_visible("Looking after Bo")
    first.click("Mark kept")
    first.click("Yes, kept")

    expect becomes_true(5s, () => bos.is_visible("Marked by Admin"))
    expect bos.texts(css("#mine .badge, #mine .words")) == ["Kept", "Run twice"]
    bos.click("Journal")
    expect bos.texts(css(".stats dd")) == ["1 of 1", "100%", "1 week", "1 week"]
  })
}
