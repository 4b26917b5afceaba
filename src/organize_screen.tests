import test_tabs { css }
import server/scenarios { becomes_true, wait }
import ./breaks
import ./helpers { asking, monday, seated, signed_in, trio }
import ./main { play }

with scenarios, test_tabs

test "an organizer sees who has waited longest and where they'll go, and admits them" {
  play(() => {
    _ = trio()
    wait(24h * 3)
    (ed, _) = (asking("Ed"), asking("Di"))
    (tab, eds_tab) = (signed_in("admin").open_tab("/organize"), ed.client.open_tab("/"))
    expect tab.texts(css(".newcomers strong")) == ["Ed", "Di"] and tab.is_visible("I'm Ed.")
    expect tab.texts(css("nav .badge")) == ["2"]
    expect tab.is_visible("The next newcomer goes between Bo and Cy, the quietest link (3 days).")

    tab.click("Admit Ed")
    expect tab.is_visible("Bo now watches Ed, who watches Cy.")
    expect tab.texts(css(".newcomers strong")) == ["Di"]
    expect becomes_true(5s, () => eds_tab.is_visible("The ring"))
    expect not eds_tab.has_text(css("nav"), "Organize")
  })
}

test "an organizer begins the ring by admitting themselves" {
  play(() => {
    tab = signed_in("admin").open_tab("/")
    tab.click("Ask for a place")
    tab.click("Admit yourself")
    expect tab.is_visible("The first person you admit will begin the ring.")
    tab.click("Admit Admin")
    expect tab.is_visible("The next newcomer will pair up with Admin.")
  })
}

test "one request is declined, and another is taken back" {
  play(() => {
    (di, _) = (asking("Di"), asking("Ed"))
    di.client.open_tab("/").click("Take back my request")
    tab = signed_in("admin").open_tab("/organize")
    tab.click("Decline Ed")
    tab.click("Decline them")
    expect tab.has_text(css("main"), "Nobody is waiting.") and tab.count(css("nav .badge")) == 0
  })
}

test "a member who types the organizers' address isn't shown who is waiting" {
  play(() => {
    (ann, _) = (seated("Ann"), asking("Di"))
    expect not ann.open_tab("/organize").screen().contains("Di")
  })
}

test "an organizer sees who is away, and admits someone while everyone is" {
  play(() => {
    ((ann, bo, cy), _) = (trio(), asking("Di"))
    tab = signed_in("admin").open_tab("/organize")
    expect not tab.is_visible("On a break")
    cy.send(Server.breaks.start(monday(2)))
    ann.send(Server.breaks.start(monday(1)))
    expect becomes_true(5s, () => tab.texts(css(".on-break strong")) == ["Ann", "Cy"])
    expect tab.texts(css(".on-break small"))
      == ["Away until Monday, Mar 8", "Away until Monday, Mar 15"]
    expect tab.is_visible("The next newcomer will pair up with Bo.")

    bo.send(Server.breaks.start(monday(1)))
    expect becomes_true(5s, () => tab.has_text(css("main"), "Everyone is away"))
    tab.click("Admit Di")
    expect tab.is_visible("Di is in the ring, and has no watcher yet.")
  })
}
