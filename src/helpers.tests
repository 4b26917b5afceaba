// What the scenes share. They start the server with `play`, from main.tests.
import calls { Edit, ExportCall, Seen }
import test_tabs { BrowserTab }
import time { Date }
import server/scenarios {
  Checkpoint, Reply, TestClient, anonymous, as_user, becomes_true, checkpoint, last_as_reply, wait,
}
import ../share/joining { anyone_may_join }
import ./account
import ./breaks
import ./cards { Subject }
import ./check_ins
import ./circle
import ./club_model { Sign }
import ./goals
import ./home
import ./people
import ./promise { Outcome }
import ./promising
import ./reset
import ./roles { Role }
import ./time_zone
import ./timeline { PastWeek }
import ./waiting

// ## Accounts

// `Server.FILE.NAME(…)` makes the call that the page would. A client's `send` sends it and returns
// the result, or fails as it would on the page. `post_call` returns the whole reply.
pub fn joined(name: Str) -> TestClient {
  if not anyone_may_join { return invited(name).0 }
  since = checkpoint()
  _ = post_join(name, none)
  as_user(name).with_login(post_join(name, mailed_code(name, since)))
}

pub fn post_join(name: Str, code: Text?) -> Reply {
  anonymous().post_call(Server.account.join(name, "{name}@example.com", "a-password", code))
}

// Returns the code in the newest mail to them, which starts with that or with a link that ends in
// it.
pub fn mailed_code(name: Str, since: Checkpoint) -> Text {
  to_them: Text = "MAIL {name.lower_ascii()}@example.com"
  expect becomes_true(20s, () => not since.outgoing_calls(to_them).is_empty())
  line = copy last_as_reply(since.outgoing_calls(to_them)).body.lines()[0]
  Text(line.cut('#').1 else line)
}

// The settings in `play` add an admin, who is `signed_in("admin")`.
pub fn signed_in(name: Str) -> TestClient {
  signing_in = Server.account.sign_in("{name}@example.com", "a-password")
  as_user(name).with_login(anonymous().post_call(signing_in))
}

pub fn join_by_form(tab: BrowserTab, name: Str) {
  if not anyone_may_join {
    _ = invited(name)
    return sign_in_by_form(tab, name, "a-password")
  }

  tab.click("Create an account")
  tab.type("Email", "{name}@example.com")
  tab.type("Name", name)
  tab.type("Password", "a-password")
  since = checkpoint()
  tab.click("Join")
  tab.type("Code", mailed_code(name, since))
  tab.click("Join")
}

pub fn sign_in_by_form(tab: BrowserTab, name: Str, password: Str) {
  tab.type("Email", "{name}@example.com")
  tab.type("Password", password)
  tab.click("Sign in")
}

// Returns someone whom the admin has invited, and their account's id.
pub fn invited(name: Str, role: Role = :member) -> (TestClient, Text) {
  (admin, since) = (signed_in("admin"), checkpoint())
  admin.send(Server.people.invite(name, "{name}@example.com", role))
  anonymous().send(Server.reset.set_password(mailed_code(name, since), "a-password"))
  (signed_in(name), id_of(admin, name))
}

pub fn id_of(staff: TestClient, name: Str) -> Text {
  everyone = staff.send(Server.people.list())
  copy (everyone.first_where(it => it.email.equals_no_case_ascii("{name}@example.com"))
    else panic("not listed")).id
}

// ## The ring

pub data Player { client: TestClient, id: Text }

// Creates someone's account, and has them ask for a place.
pub fn asking(name: Str) -> Player {
  client = joined(name)
  client.send(Server.waiting.ask("I'm {name}."))
  Player { client, id: id_of(signed_in("admin"), name) }
}

// Returns a new member of the ring. It waits, so that no two admissions are at the same moment.
pub fn seated(name: Str) -> TestClient {
  newcomer = asking(name)
  _ = signed_in("admin").send(Server.waiting.admit(newcomer.id))
  wait(1s)
  newcomer.client
}

// Returns Ann, Bo and Cy. Ann watches Bo, who watches Cy, who watches Ann.
pub fn trio() -> (TestClient, TestClient, TestClient) {
  (cy, bo, ann) = (seated("Cy"), seated("Bo"), seated("Ann"))
  (ann, bo, cy)
}

// Returns Ann, Bo, Cy and Di, who are listed in that order.
pub fn quartet() -> (TestClient, TestClient, TestClient, TestClient) {
  (di, bo, ann, cy) = (seated("Di"), seated("Bo"), seated("Ann"), seated("Cy"))
  (ann, bo, cy, di)
}

// Returns every member in the ring's order, whether or not they're away.
pub fn listing() -> Text {
  signed_in("admin").send(Server.circle.members()).map(member => member.name).join(" ")
}

// Returns who watches whom in alphabetical order, as in "Ann>Bo Bo>Ann". Someone who is away is
// left out, so long as they have no watcher.
pub fn links() -> Text {
  var members = signed_in("admin").send(Server.circle.members())
  members.retain(member => member.back_on is none or member.watcher is not none)
  members.map(member => "{member.watcher else "nobody"}>{member.name}").sorted().join(" ")
}

// What becomes of a member's place.
pub type Exit = stays | takes_break | leaves | leaves_while_away | is_removed | is_disabled

// A break is until the Monday after next.
pub fn depart(name: Str, how: Exit) {
  (member, admin) = (signed_in(name), signed_in("admin"))
  if how is :takes_break | :leaves_while_away {
    member.send(Server.breaks.start(monday(this_week() + 2)))
  }

  match how {
    :stays | :takes_break => {}
    :leaves | :leaves_while_away => member.send(Server.circle.leave())
    :is_removed => admin.send(Server.circle.remove(id_of(admin, name)))
    :is_disabled => _ = admin.send(Server.people.set_disabled(id_of(admin, name), true))
  }
}

pub fn enable(name: Str) {
  admin = signed_in("admin")
  _ = admin.send(Server.people.set_disabled(id_of(admin, name), false))
}

// ## Time

// Weeks are numbered from 0, which is the one in which a scene starts.
pub fn monday(week: Int) -> Date {
  Date { year: 2027, month: 3, day: 1 }.plus_days(7 * week) else panic("that's too far off")
}

pub fn week_number(date: Date) -> Int { (date.day_number() - monday(0).day_number()) / 7 }

pub fn this_week() -> Int { (server_time() - monday(0).start_of_day()).ms() / 168h.ms() }

// What the page calls each week, by its number.
pub const week_names: List<Text> = [
  "Mar 1 – Mar 7", "Mar 8 – Mar 14", "Mar 15 – Mar 21", "Mar 22 – Mar 28", "Mar 29 – Apr 4",
  "Apr 5 – Apr 11", "Apr 12 – Apr 18", "Apr 19 – Apr 25", "Apr 26 – May 2",
]

pub fn server_time() -> Moment { Moment.checked_from_ms(checkpoint().at) else never }

pub fn wait_until(moment: Moment) { wait(moment - server_time()) }

pub fn from_utc_to(zone: Str) -> ExportCall<Text?> {
  Server.time_zone.choose(Edit.of(some(Text("UTC")), some(Text(zone))))
}

// ## Emails

pub fn count_to(name: Str, since: Checkpoint) -> Int {
  since.outgoing_calls("MAIL {name}@example.com").size
}

pub fn last_to(name: Str, since: Checkpoint) -> Text {
  last_as_reply(since.outgoing_calls("MAIL {name}@example.com")).body
}

// Counts the emails to each of Ann, Bo, Cy and Di.
pub fn emails_since(since: Checkpoint) -> List<Int> {
  ["Ann", "Bo", "Cy", "Di"].map(name => count_to(name, since))
}

// ## Promises

pub fn own_words(member: TestClient) -> List<Text> {
  member.send(Server.home.overview()).promises.map(card => Text(card.subject.words))
}

pub fn watched_words(watcher: TestClient) -> List<Text> {
  watched = watcher.send(Server.home.overview()).watched else return []
  watched.promises.map(card => Text(card.subject.words))
}

// Both of these return the oldest promise on show, as this person now sees it.
pub fn own_promise(member: TestClient) -> Seen<Subject> {
  Seen.of(member.send(Server.home.overview()).promises[0].subject)
}

pub fn watched_promise(watcher: TestClient) -> Seen<Subject> {
  watched = watcher.send(Server.home.overview()).watched else panic("they watch nobody")
  Seen.of(watched.promises[0].subject)
}

pub fn newest_promise(member: TestClient) -> Seen<Subject> {
  Seen.of(member.send(Server.home.overview()).promises.last()?.subject else never)
}

// The same three as `trio`, once Bo has promised to "Run twice" this week.
pub fn trio_with_promise() -> (TestClient, TestClient, TestClient) {
  (ann, bo, cy) = trio()
  bo.send(Server.promising.make(monday(0), "Run twice"))
  (ann, bo, cy)
}

// Each letter is a week, at whose Monday noon the author promises and their watcher marks it: k is
// kept, m is missed, o is left open, and - has no promise. This stops at the last of those Mondays.
pub fn play_weeks(author: Str, history: Str, marked_by: Str = "Ann", from: Int = 0) {
  for i, letter in history.bytes {
    wait_until(monday(from + i).start_of_day() + 12h)
    if letter == '-' { continue }
    member = signed_in(author)
    member.send(Server.promising.make(monday(from + i), "Run"))
    if letter == 'o' { continue }
    outcome: Outcome = if letter == 'k' { :kept } else { :missed }
    member.send(Server.promising.report(newest_promise(member), outcome))
    signed_in(marked_by).send(Server.check_ins.mark(newest_promise(member), outcome, none))
  }
}

// What a week that the server sent stands for, in the model's terms.
pub fn sign_of(week: PastWeek) -> Sign {
  entry = week.entry else return if week.is_away { :away } else { :blank }
  match entry.outcome {
    some(:kept) => :kept
    some(:missed) => :missed
    none => :waiting
  }
}

// ## Secrets

// `two_worlds` makes up an outsider's writes from those that worked in the scene. So this has a
// passer-by use the ones that it can't guess, while the ring is still empty.
pub fn demonstrate_writes() {
  (admin, (gus, id)) = (signed_in("admin"), invited("gus"))
  _ = admin.send(from_utc_to("UTC"))
  _ = gus.send(Server.account.rename(Edit.of("gus", "gus")))
  _ = gus.send(Server.goals.set(Edit.of("", "")))
  gus.send(Server.waiting.ask(""))
  gus.send(Server.waiting.take_back())
  gus.send(Server.waiting.ask(""))
  admin.send(Server.waiting.decline(id))

  gus.send(Server.waiting.ask(""))
  _ = admin.send(Server.waiting.admit(id))
  gus.send(Server.promising.make(monday(0), "Rest"))
  _ = gus.send(Server.promising.reword(monday(0), Edit.of("Rest", "Rest")))
  gus.send(Server.breaks.start(monday(1)))
  _ = gus.send(Server.breaks.change_date(Edit.of(monday(1), monday(2))))
  gus.send(Server.breaks.come_back())
  gus.send(Server.circle.leave())

  gus.send(Server.waiting.ask(""))
  _ = admin.send(Server.waiting.admit(id))
  admin.send(Server.circle.remove(id))
}
