import calls { ExportCall }
import test_tabs
import server/scenarios
import ./account { joined, signed_in }
import ./main { play }

pub fn from_utc_to(zone: Str) -> ExportCall<Text?> {
  Server.time_zone.choose(Edit.of(some(Text("UTC")), some(Text(zone))))
}

test "an organizer chooses the club's time zone" with scenarios, test_tabs {
  play(() => {
    admin = signed_in("admin")
    tab = admin.open_tab("/organize")
    expect tab.value("Time zone") == "UTC"
    tab.type("Time zone", "new york")
    tab.click("America/New York")
    tab.click("Set time zone")
    expect admin.send(Server.time_zone.setting()).chosen == "America/New_York"
    expect admin.send(from_utc_to("Asia/Tokyo")) fails e and e.code == "changed_elsewhere"
  })
}

test "a zone has to exist, and a member can't choose it" with scenarios {
  play(() => {
    expect signed_in("admin").send(from_utc_to("Mars")) fails e and e.kind is :invalid
    expect joined("Ann").send(from_utc_to("Asia/Tokyo")) fails e and e.kind is :forbidden
  })
}
