import test_tabs { css }
import server/scenarios { wait }
import ./check_ins
import ./helpers {
  from_utc_to, joined, monday, quartet, seated, signed_in, wait_until, watched_promise,
}
import ./main { play }
import ./promising

test "an organizer chooses the club's time zone" with scenarios, test_tabs {
  play(() => {
    admin = signed_in("admin")
    tab = admin.open_tab("/organize")
    expect tab.value("Time zone") == "UTC"
    tab.type("Time zone", "new york")
    tab.click("America/New York")
    tab.click("Set time zone")
    expect admin.send(Server.time_zone.setting()).chosen == "America/New_York"
    expect admin.send(from_utc_to("Asia/Tokyo")) fails e and e.code == "changed_elsewhere"
  })
}

test "a zone has to exist, and a member can't choose it" with scenarios {
  play(() => {
    expect signed_in("admin").send(from_utc_to("Mars")) fails e and e.kind is :invalid
    expect joined("Ann").send(from_utc_to("Asia/Tokyo")) fails e and e.kind is :forbidden
  })
}

test "on Sunday evening in UTC, a club in Tokyo is in its next week" with scenarios, test_tabs {
  play(() => {
    ann = seated("Ann")
    _ = signed_in("admin").send(from_utc_to("Asia/Tokyo"))
    wait(24h * 6 + 9h)
    tab = ann.open_tab("/")
    expect tab.texts(css("hgroup p")) == ["Mar 8 – Mar 14"]
    tab.type("I promise to…", "Run twice")
    tab.click("Make my promise")

    // The reader's own device is in UTC.
    expect tab.has_text(css(".promise"), "Due Sun 2:59")
    tab.click("Journal")
    expect tab.texts(css("li:last-child .bead.open + small")) == ["Mar 8"]
  })
}

test "a promise keeps its deadline when the club's week has moved on" with scenarios, test_tabs {
  play(() => {
    quartet().1.send(Server.promising.make(monday(0), "Run twice"))
    _ = signed_in("admin").send(from_utc_to("Asia/Tokyo"))
    wait_until(monday(1).start_of_day() - 4h)
    (ann, bo) = (signed_in("Ann"), signed_in("Bo"))
    tab = ann.open_tab("/")
    expect tab.texts(css("hgroup p")) == ["Mar 8 – Mar 14"]
    tab.close()
    expect ann.send(Server.check_ins.mark(watched_promise(ann), :missed, none)) fails e
      and e.message == "They still have time to keep it."
    _ = bo.send(Server.promising.reword(monday(0), Edit.of("Run twice", "Run once")))

    wait_until(monday(1).start_of_day() + 1m)
    expect bo.send(Server.promising.reword(monday(0), Edit.of("Run once", "Rest"))) fails e
      and e.message == "That week is over, so the promise stands as it is."
    ann.send(Server.check_ins.mark(watched_promise(ann), :missed, none))
    expect bo.open_tab("/").texts(css("#mine .badge, #mine .words")) == ["Missed", "Run once"]
  })
}
