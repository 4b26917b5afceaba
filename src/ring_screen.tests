import test_tabs { css }
import server/scenarios { becomes_true, wait }
import ./breaks
import ./helpers { links, listing, monday, quartet, seated, signed_in, trio }
import ./main { play }

with scenarios, test_tabs

test "the table and the picture show each link, and how long it has been quiet" {
  play(() => {
    (_, bo) = (seated("Cy"), seated("Bo"))
    wait(24h * 7)
    _ = seated("Ann")
    wait(24h * 8)

    tab = bo.open_tab("/ring")
    expect tab.texts(css("td")).join("|") == "Cy|Bo|15 days|Ann|Cy|8 days|Bo (you)|Ann|8 days"
    expect tab.texts(css("svg .count")) == ["3"]
    expect tab.count(css(".arrow.cooling")) == 2
    expect tab.count(css(".arrow.next")) == 1 and tab.count(css(".arrow.cold.next")) == 1

    // Bo is at the top, and Cy, whom Bo watches, is a third of a turn clockwise.
    expect tab.texts(css(".seat .name.right")) == ["Cy"]
    expect tab.texts(css(".seat .name.left")) == ["Ann"]
    expect tab.attribute(css(".seat.me circle"), "cy") == "-140"
    expect tab.attribute(css(".next .shaft"), "d") is some(path) and path.starts_with("M 28.")
  })
}

test "a member leaves after being asked, and the others see the ring close" {
  play(() => {
    (ann, bo, _) = trio()
    (staying, leaving) = (ann.open_tab("/ring"), bo.open_tab("/ring"))
    leaving.click("Leave the ring")
    leaving.click("Cancel")
    expect links() == "Ann>Bo Bo>Cy Cy>Ann"
    leaving.click("Leave the ring")
    leaving.click("Leave")
    expect leaving.is_visible("Ask for a place")
    expect becomes_true(5s, () => staying.count(css(".seat")) == 2)
    expect not staying.is_visible("Remove Cy")
  })
}

test "an organizer removes the only member" {
  play(() => {
    _ = seated("Ann")
    tab = signed_in("admin").open_tab("/ring")
    expect tab.is_visible("Nobody yet") and tab.count(css(".arrow")) == 0
    expect not tab.is_visible("Leave the ring")
    tab.click("Remove Ann")
    tab.click("Remove them")
    expect tab.has_text(css("main"), "Nobody is in the ring yet.")
  })
}

test "the table says who is away and until when, and the picture's links pass them by" {
  play(() => {
    (_, bo, cy, _) = quartet()
    bo.send(Server.breaks.start(monday(2)))
    cy.send(Server.breaks.start(monday(1)))
    wait(24h * 2)

    tab = bo.open_tab("/ring")
    expect tab.texts(css("td")).chunks(3).map(row => row.join("|")) == [
      "Di|Ann|2 days",
      "Ann|Di|2 days",
      "Bo (you)|Away until Monday, Mar 15|",
      "Cy|Away until Monday, Mar 8|",
    ]

    expect tab.texts(css(".seat.away .name")) == ["You", "Cy"] and tab.count(css(".arrow")) == 2

    // Ann is on the left, and her arrow goes the long way round to Di, who is at the bottom.
    path = tab.attribute(css(".next .shaft"), "d") else panic("there's no arrow")
    expect path.starts_with("M -137.") and path.contains(" 0 1 1 36.")

    tab.click("Leave the ring")
    expect tab.screen().contains("Your break will end, and you'll lose your place.")
    tab.click("Leave")
    expect listing() == "Ann Cy Di"
  })
}

test "a growing ring gets a search box, then zoom buttons, and then pages" {
  set_time_limit(2m)
  play(() => {
    for size in 1..=26 {
      _ = seated("P{size}")
      if size is not 10 | 11 | 16 | 17 | 25 | 26 { continue }
      tab = signed_in("P1").open_tab("/ring")
      expect tab.is_visible(css("input[type=search]")) == (size >= 11)
      expect [tab.is_visible("Zoom in"), tab.is_visible("Zoom out")] == [size >= 17, size >= 17]
      expect tab.count(css("tbody tr")) == min(size, 25) and tab.count(css(".seat")) == size
      expect tab.screen().contains("1–25 of {size}") == (size == 26)
      tab.close()
    }
  })
}
