import test_tabs { css }
import server/scenarios { becomes_true, wait }
import ./account { signed_in }
import ./helpers { asking, seated, trio }
import ./main { play }

with scenarios, test_tabs

test "an organizer sees who has waited longest and where they'll go, and admits them" {
  play(() => {
    _ = trio()
    wait(24h * 3)
    (ed, _) = (asking("Ed"), asking("Di"))
    (tab, eds_tab) = (signed_in("admin").open_tab("/organize"), ed.client.open_tab("/"))
    expect tab.texts(css(".newcomers strong")) == ["Ed", "Di"] and tab.is_visible("I'm Ed.")
    expect tab.texts(css("nav .badge")) == ["2"]
    expect tab.is_visible("The next newcomer goes between Bo and Cy, the quietest link (3 days).")

    tab.click("Admit Ed")
    expect tab.is_visible("Bo now watches Ed, who watches Cy.")
    expect tab.texts(css(".newcomers strong")) == ["Di"]
    expect becomes_true(5s, () => eds_tab.is_visible("The ring"))
    expect not eds_tab.has_text(css("nav"), "Organize")
  })
}

test "an organizer begins the ring by admitting themselves" {
  play(() => {
    tab = signed_in("admin").open_tab("/")
    tab.click("Ask for a place")
    tab.click("Admit yourself")
    expect tab.is_visible("The first person you admit will begin the ring.")
    tab.click("Admit Admin")
    expect tab.is_visible("The next newcomer will pair up with Admin.")
  })
}

test "one request is declined, and another is taken back" {
  play(() => {
    (di, _) = (asking("Di"), asking("Ed"))
    di.client.open_tab("/").click("Take back my request")
    tab = signed_in("admin").open_tab("/organize")
    tab.click("Decline Ed")
    tab.click("Decline them")
    expect tab.has_text(css("main"), "Nobody is waiting.") and tab.count(css("nav .badge")) == 0
  })
}

test "a member who types the organizers' address isn't shown who is waiting" {
  play(() => {
    (ann, _) = (seated("Ann"), asking("Di"))
    expect not ann.open_tab("/organize").screen().contains("Di")
  })
}
