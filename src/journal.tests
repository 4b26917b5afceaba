import test_tabs { css }
import server/scenarios { wait }
import ./breaks
import ./check_ins
import ./circle
import ./helpers {
  Exit, depart, enable, id_of, monday, play_weeks, seated, signed_in, trio, wait_until,
  watched_promise,
}
import ./main { play }
import ./promising
import ./waiting

with scenarios, test_tabs

test "a journal sums up fourteen weeks, in two pages, even after its owner has left" {
  set_time_limit(2m)
  play(() => {
    _ = trio()

    // Bo skips week 3 and misses week 9, and week 13 isn't marked.
    for week in 0..14 {
      (ann, bo) = (signed_in("Ann"), signed_in("Bo"))
      if week != 3 { bo.send(Server.promising.make(monday(week), "Run {week}")) }
      wait(24h * 7)
      if week == 3 or week == 13 { continue }
      ann.send(
        Server.check_ins.mark(watched_promise(ann), if week == 9 { :missed } else { :kept }, none)
      )
    }

    signed_in("Bo").send(Server.circle.leave())
    tab = signed_in("Bo").open_tab("/journal")
    expect tab.texts(css(".stats dd")) == ["11 of 12", "92%", "3 weeks", "5 weeks"]
    expect tab.texts(css(".bead.blank + small")) == ["Mar 22", "Jun 7"]
    expect tab.texts(css(".bead.missed + small")) == ["May 3"]
    expect tab.texts(css(".bead.open + small")) == ["May 31"] and tab.count(css(".bead.kept")) == 8

    words = tab.texts(css(".words"))
    expect words.size == 12 and words[0] == "Run 13" and words[11] == "Run 1"
    tab.click("Older promises")
    expect tab.texts(css(".words")) == ["Run 0"] and not tab.is_visible("Older promises")
  })
}

test "a journal with no promises, and then with none marked" {
  play(() => {
    ann = seated("Ann")
    expect ann.open_tab("/journal").is_visible("Your journal begins with your first promise.")
    ann.send(Server.promising.make(monday(0), "Run"))
    tab = ann.open_tab("/journal")
    expect tab.texts(css(".stats dd")) == ["–", "–", "0 weeks", "0 weeks"]
    expect tab.texts(css(".bead + small")) == ["Mar 1"]
  })
}

test "a journal's weeks begin at its owner's first admission, even if they promise later" {
  play(() => {
    (ann, admin) = (seated("Ann"), signed_in("admin"))
    wait(24h * 14)
    ann.send(Server.circle.leave())
    ann.send(Server.waiting.ask(""))
    _ = admin.send(Server.waiting.admit(id_of(admin, "Ann")))
    ann.send(Server.promising.make(monday(3), "Run"))
    expect ann.open_tab("/journal").texts(css(".bead + small")) == ["Mar 1", "Mar 8", "Mar 15"]
  })
}

test "a streak lasts through the weeks that were mostly a break" {
  (hour, away, streaks) = each<(Int, Str, Str)>(
    (60, "Mar 22, Mar 29", "4 weeks, 4 weeks"),  // noon on Wednesday
    (108, "Mar 29", "1 week, 3 weeks"),          // noon on Friday
  )

  play(() => {
    _ = trio()
    play_weeks("Bo", "kkk")
    wait_until(monday(3).start_of_day() + 1h * hour)
    signed_in("Bo").send(Server.breaks.start(monday(5)))
    play_weeks("Bo", "k", from: 5)
    tab = signed_in("Bo").open_tab("/journal")
    expect tab.texts(css(".bead.away + small")).join(", ") == away
    expect tab.texts(css(".stats dd"))[2..].join(", ") == streaks
  })
}

test "a break counts while it lasts, and stops counting when its member loses their place" {
  how = each(Exit.leaves, :is_removed, :is_disabled)
  play(() => {
    bo = seated("Bo")
    bo.send(Server.breaks.start(monday(8)))
    wait(24h * 8)
    expect bo.send(Server.journal.mine(none)).weeks_away == [monday(0)]
    depart("Bo", how)
    wait(24h * 14)
    if how is :is_disabled { enable("Bo") }
    expect signed_in("Bo").open_tab("/journal").texts(css(".bead.away + small")) == ["Mar 1"]
  })
}
