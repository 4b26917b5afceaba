import test_tabs { css }
import server/scenarios { wait }
import ./account { signed_in }
import ./check_ins
import ./circle
import ./helpers { monday, seated, trio, watched_promise }
import ./main { play }
import ./promising

with scenarios, test_tabs

test "a journal sums up fourteen weeks, in two pages, even after its owner has left" {
  set_time_limit(2m)
  play(() => {
    _ = trio()

    // Bo skips week 3 and misses week 9, and week 13 isn't marked.
    for week in 0..14 {
      (ann, bo) = (signed_in("Ann"), signed_in("Bo"))
      if week != 3 { bo.send(Server.promising.make(monday(week), "Run {week}")) }
      wait(24h * 7)
      if week == 3 or week == 13 { continue }
      ann.send(
        Server.check_ins.mark(watched_promise(ann), if week == 9 { :missed } else { :kept }, none)
      )
    }

    signed_in("Bo").send(Server.circle.leave())
    tab = signed_in("Bo").open_tab("/journal")
    expect tab.texts(css(".stats dd")) == ["11 of 12", "92%", "3 weeks", "5 weeks"]
    expect tab.texts(css(".bead.blank + small")) == ["Mar 22", "Jun 7"]
    expect tab.texts(css(".bead.missed + small")) == ["May 3"]
    expect tab.texts(css(".bead.open + small")) == ["May 31"] and tab.count(css(".bead.kept")) == 8

    words = tab.texts(css(".words"))
    expect words.size == 12 and words[0] == "Run 13" and words[11] == "Run 1"
    tab.click("Older promises")
    expect tab.texts(css(".words")) == ["Run 0"] and not tab.is_visible("Older promises")
  })
}

test "a journal with no promises, and then with none marked" {
  play(() => {
    ann = seated("Ann")
    expect ann.open_tab("/journal").is_visible("Your journal begins with your first promise.")
    ann.send(Server.promising.make(monday(0), "Run"))
    expect ann.open_tab("/journal").texts(css(".stats dd")) == ["0 of 0", "–", "0 weeks", "0 weeks"]
  })
}
