import server/scenarios { wait }
import ./breaks
import ./circle
import ./club_model { Sign }
import ./helpers {
  from_utc_to, id_of, monday, play_weeks, quartet, seated, sign_of, signed_in, trio, wait_until,
}
import ./home
import ./main { play }
import ./waiting

with scenarios

table letter_for(sign: Sign) -> Str {
  :kept    => "k"
  :missed  => "m"
  :waiting => "o"
  :away    => "a"
  :blank   => "-"
}

// Returns a watcher's row and its streak.
fn row_for(watcher: Str) -> (Text, Int) {
  watched = signed_in(watcher).send(Server.home.overview()).watched else panic("they watch nobody")
  (
    watched.recent.weeks.map(week => Text(letter_for(sign_of(week)))).join(""),
    watched.recent.streak,
  )
}

test "a watcher is sent the last six weeks that are over, and the whole streak" {
  play(() => {
    _ = trio()
    play_weeks("Bo", "m-kkkokkk")
    expect row_for("Ann") == ("kkkokk", 6)
    expect row_for("Cy") == ("------", 0)
  })
}

test "the weeks go back to a first admission, through time outside the ring" {
  play(() => {
    _ = (seated("Bo"), seated("Ann"))
    play_weeks("Bo", "k")
    signed_in("Bo").send(Server.circle.leave())
    wait(24h * 14)
    signed_in("Bo").send(Server.waiting.ask(""))
    admin = signed_in("admin")
    _ = admin.send(Server.waiting.admit(id_of(admin, "Bo")))
    expect row_for("Ann") == ("k-", 0)
  })
}

test "a week is over when it's Monday in the club's time zone" {
  play(() => {
    _ = trio()
    play_weeks("Bo", "k")
    wait_until(monday(1).start_of_day() - 2h)
    expect row_for("Ann") == ("", 1)
    _ = signed_in("admin").send(from_utc_to("Asia/Tokyo"))
    expect row_for("Ann") == ("k", 1)
  })
}

test "each watcher gets their own marks and the open promises, and not the other's marks" {
  play(() => {
    _ = quartet()
    play_weeks("Bo", "kk")
    signed_in("Ann").send(Server.breaks.start(monday(8)))
    expect row_for("Di") == ("-", 0)
    play_weeks("Bo", "mko", marked_by: "Di", from: 2)
    wait_until(monday(5).start_of_day() + 12h)
    expect row_for("Di") == ("--mko", 1)
    signed_in("Ann").send(Server.breaks.come_back())
    expect row_for("Ann") == ("kk--o", 0)
    expect row_for("Di") == ("-aaaa", 0)
  })
}

test "a week away that someone else marked looks like any other week away" {
  play(() => {
    _ = quartet()
    play_weeks("Bo", "m")
    signed_in("Bo").send(Server.breaks.start(monday(1)))
    wait_until(monday(1).start_of_day() + 12h)
    expect row_for("Ann") == ("m", 0)
    signed_in("Ann").send(Server.circle.leave())
    expect row_for("Di") == ("a", 0)
  })
}
