// What the scenes share.
import calls { Edit, Seen }
import time { Date }
import server/scenarios { TestClient, checkpoint, wait }
import ./account { joined, signed_in }
import ./breaks
import ./cards { Subject }
import ./check_ins
import ./circle
import ./goals
import ./home
import ./people { id_of, invited }
import ./promise { Outcome }
import ./promising
import ./time_zone { from_utc_to }
import ./waiting

pub data Player { client: TestClient, id: Text }

// Creates someone's account, and has them ask for a place.
pub fn asking(name: Str) -> Player {
  client = joined(name)
  client.send(Server.waiting.ask("I'm {name}."))
  Player { client, id: id_of(signed_in("admin"), name) }
}

// Returns a new member of the ring. It waits, so that no two admissions are at the same moment.
pub fn seated(name: Str) -> TestClient {
  newcomer = asking(name)
  _ = signed_in("admin").send(Server.waiting.admit(newcomer.id))
  wait(1s)
  newcomer.client
}

// Returns Ann, Bo and Cy. Ann watches Bo, who watches Cy, who watches Ann.
pub fn trio() -> (TestClient, TestClient, TestClient) {
  (cy, bo, ann) = (seated("Cy"), seated("Bo"), seated("Ann"))
  (ann, bo, cy)
}

// Returns Ann, Bo, Cy and Di, who are listed in that order.
pub fn quartet() -> (TestClient, TestClient, TestClient, TestClient) {
  (di, bo, ann, cy) = (seated("Di"), seated("Bo"), seated("Ann"), seated("Cy"))
  (ann, bo, cy, di)
}

// Returns every member in the ring's order, whether or not they're away.
pub fn listing() -> Text {
  signed_in("admin").send(Server.circle.members()).map(member => member.name).join(" ")
}

// Returns who watches whom in alphabetical order, as in "Ann>Bo Bo>Ann". Someone who is away is
// left out, so long as they have no watcher.
pub fn links() -> Text {
  var members = signed_in("admin").send(Server.circle.members())
  members.retain(member => member.back_on is none or member.watcher is not none)
  members.map(member => "{member.watcher else "nobody"}>{member.name}").sorted().join(" ")
}

// Counts weeks from the one in which a scene starts.
pub fn monday(week: Int) -> Date {
  Date { year: 2027, month: 3, day: 1 }.plus_days(7 * week) else panic("that's too far off")
}

pub fn server_time() -> Moment { Moment.checked_from_ms(checkpoint().at) else never }

pub fn wait_until(moment: Moment) { wait(moment - server_time()) }

pub fn own_words(member: TestClient) -> List<Text> {
  member.send(Server.home.overview()).promises.map(card => Text(card.subject.words))
}

pub fn watched_words(watcher: TestClient) -> List<Text> {
  watched = watcher.send(Server.home.overview()).watched else return []
  watched.promises.map(card => Text(card.subject.words))
}

// Both of these return the oldest promise on show, as this person now sees it.
pub fn own_promise(member: TestClient) -> Seen<Subject> {
  Seen.of(member.send(Server.home.overview()).promises[0].subject)
}

pub fn watched_promise(watcher: TestClient) -> Seen<Subject> {
  watched = watcher.send(Server.home.overview()).watched else panic("they watch nobody")
  Seen.of(watched.promises[0].subject)
}

// The same three as `trio`, once Bo has promised to "Run twice" this week.
pub fn trio_with_promise() -> (TestClient, TestClient, TestClient) {
  (ann, bo, cy) = trio()
  bo.send(Server.promising.make(monday(0), "Run twice"))
  (ann, bo, cy)
}

// Each letter is a week, at whose Monday noon the author promises and their watcher marks it: k is
// kept, m is missed, o is left open, and - has no promise. This stops at the last of those Mondays.
pub fn play_weeks(author: Str, history: Str, marked_by: Str = "Ann", from: Int = 0) {
  for i, letter in history.bytes {
    wait_until(monday(from + i).start_of_day() + 12h)
    if letter == '-' { continue }
    member = signed_in(author)
    member.send(Server.promising.make(monday(from + i), "Run"))
    if letter == 'o' { continue }
    outcome: Outcome = if letter == 'k' { :kept } else { :missed }
    member.send(Server.promising.report(newest_promise(member), outcome))
    signed_in(marked_by).send(Server.check_ins.mark(newest_promise(member), outcome, none))
  }
}

pub fn newest_promise(member: TestClient) -> Seen<Subject> {
  Seen.of(member.send(Server.home.overview()).promises.last()?.subject else never)
}

// `two_worlds` makes up an outsider's writes from those that worked in the scene. So this has a
// passer-by use the ones that it can't guess, while the ring is still empty.
pub fn demonstrate_writes() {
  (admin, (gus, id)) = (signed_in("admin"), invited("gus"))
  _ = admin.send(from_utc_to("UTC"))
  _ = gus.send(Server.account.rename(Edit.of("gus", "gus")))
  _ = gus.send(Server.goals.set(Edit.of("", "")))
  gus.send(Server.waiting.ask(""))
  gus.send(Server.waiting.take_back())
  gus.send(Server.waiting.ask(""))
  admin.send(Server.waiting.decline(id))

  gus.send(Server.waiting.ask(""))
  _ = admin.send(Server.waiting.admit(id))
  gus.send(Server.promising.make(monday(0), "Rest"))
  _ = gus.send(Server.promising.reword(monday(0), Edit.of("Rest", "Rest")))
  gus.send(Server.breaks.start(monday(1)))
  _ = gus.send(Server.breaks.change_date(Edit.of(monday(1), monday(2))))
  gus.send(Server.breaks.come_back())
  gus.send(Server.circle.leave())

  gus.send(Server.waiting.ask(""))
  _ = admin.send(Server.waiting.admit(id))
  admin.send(Server.circle.remove(id))
}
