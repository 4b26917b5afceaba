import test_tabs
import server/scenarios
import ./account { joined, signed_in }
import ./main { play }

test "an organizer chooses the club's time zone" with scenarios, test_tabs {
  play(() => {
    admin = signed_in("admin")
    tab = admin.open_tab("/organize")
    expect tab.value("Time zone") == "UTC"
    tab.type("Time zone", "new york")
    tab.click("America/New York")
    tab.click("Set time zone")
    expect admin.send(Server.time_zone.setting()).chosen == "America/New_York"
  })
}

test "a zone has to exist, and a member can't choose it" with scenarios {
  play(() => {
    expect signed_in("admin").send(Server.time_zone.choose("Mars")) fails e and e.kind is :invalid
    expect joined("Ann").send(Server.time_zone.choose("UTC")) fails e and e.kind is :forbidden
  })
}
