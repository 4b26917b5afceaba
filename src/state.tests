// These tests break each rule in `State.rules` on purpose. The mutations never do, so nothing else
// would notice if a rule were weakened or removed.
import ./promise { Mark, Note }
import ./ring { Seat }
import ./weeks

const organizer = Role.organizer.rank()
const request = Request { greeting: "", asked_at: Moment.epoch() }

pub fn ring_of(members: Str) -> Ring {
  Ring {
    seats: members.split(' ').list().map(member => Seat { member, quiet_since: Moment.epoch() }),
  }
}

// Returns whether the rules let `user_id` make this edit, starting from a State in which Ann, Bo
// and Cy are in the ring, each with an open promise, and Di is waiting.
fn is_allowed(
  user_id: Str,
  role: Int = 0,
  now: Moment = Moment.epoch(),
  make_edit: fn(edit State),
) -> Bool {
  var before = State { ring: ring_of("ann bo cy") }
  before.requests.insert("di", request)
  for author in ["ann", "bo", "cy"] { put_promise(edit before, author, open_promise) }
  var after = copy before, tx = saved_state.fake_tx(user_id, now, role)
  make_edit(edit after)
  saved_state.run_rules(before, after, edit tx)
  tx.broken_rule is none  // It's an Error, whose text() is the rule's message, or else its name.
}

test "only an organizer can set someone else's name" {
  expect is_allowed("ann", current => current.names.put("ann", "Ann"))
  expect not is_allowed("bo", current => current.names.put("ann", "Ann"))
  expect is_allowed("bo", organizer, current => current.names.put("ann", "Ann"))
}

test "only an organizer sets the time zone" {
  expect is_allowed("bo", organizer, current => { current.time_zone = "Asia/Tokyo" })
  expect not is_allowed("bo", current => { current.time_zone = "Asia/Tokyo" })
}

test "only you can set your goal" {
  goal: Goal = "A marathon"
  expect is_allowed("bo", current => current.goals.put("bo", Private("bo", goal)))
  expect not is_allowed("ann", current => current.goals.put("bo", Private("bo", goal)))
  expect not is_allowed("bo", current => current.goals.put("bo", Private("cy", goal)))
}

test "only you can turn your emails on or off" {
  now = Moment.epoch()
  expect is_allowed("bo", current => current.unsubscribed.put("bo", now))
  expect not is_allowed("ann", each(0, organizer), current => current.unsubscribed.put("bo", now))
}

test "nobody asks for a place in another's name" {
  expect is_allowed("ed", current => current.requests.put("ed", request))
  expect not is_allowed("bo", each(0, organizer), current => current.requests.put("ed", request))
  expect not is_allowed("bo", current => current.requests.remove("di"))
  expect is_allowed("bo", organizer, current => current.requests.remove("di"))
}

fn may_seat(user_id: Str, role: Int, members: Str) -> Bool {
  is_allowed(user_id, role, current => { current.ring = ring_of(members) })
}

test "a newcomer has asked, and an organizer agreed" {
  expect may_seat("olive", organizer, "di ann bo cy")
  expect not may_seat(each("ann", "di"), 0, "di ann bo cy")
  expect not may_seat("olive", organizer, "ed ann bo cy")
}

test "a newcomer goes into the quietest link" {
  expect not may_seat("olive", organizer, "ann di bo cy")
}

test "only an organizer can remove someone else" {
  expect may_seat("bo", 0, "ann cy") and may_seat("olive", organizer, "ann cy")
  expect not may_seat("ann", 0, "ann cy")
}

test "a watcher changes only as people come and go" {
  expect not may_seat("ann", organizer, "ann cy bo")
}

const week = weeks.containing(Moment.epoch(), "UTC")
const open_promise = Promise { week, words: "Run twice" }
const later = Moment.epoch() + 1h

fn put_promise(edit current: State, author: Str, saved: Promise) {
  current.promises.put((author, week.monday), Private(author, saved))
}

fn with_note(writer: Str) -> Promise {
  Promise { ..open_promise, notes: [Note { writer, text: "Hi", at: later }] }
}

// Returns whether, at `later`, this user may save a promise and leave Bo's clock at `clock`.
fn may_check_in(user_id: Str, saved: Promise, clock: Moment, author: Str = "bo") -> Bool {
  is_allowed(user_id, organizer, later, current => {
    put_promise(edit current, author, saved)
    current.ring.check_in_on("bo", clock)
  })
}

test "only a link's watcher checks in on it" {
  expect may_check_in("ann", with_note("ann"), later)
  other = each("bo", "cy")
  expect not may_check_in(other, each(open_promise, with_note(other)), later)
}

test "a check-in takes a note or a mark, on the promise of the person who is watched" {
  marked = Promise { ..open_promise, mark: Mark { outcome: :kept, watcher: "ann", at: later } }
  expect may_check_in("ann", marked, later) and not may_check_in("ann", marked, Moment.epoch())
  expect not may_check_in("ann", open_promise, later)
  expect not may_check_in("ann", with_note("ann"), later, author: "ann")
}

test "a check-in sets the clock to the present moment" {
  wrong = each(Moment.epoch() - 1h, Moment.epoch(), later - 1ms, later + 1ms)
  expect not may_check_in("ann", with_note("ann"), wrong)
}

test "an admission starts the newcomer's two clocks, and no other" {
  expect is_allowed("olive", organizer, later, current => admit_di(edit current))
  (member, wrong) = each(("di", later + 1h), ("ann", Moment.epoch()), ("bo", later))
  expect not is_allowed("olive", organizer, later, current => {
    admit_di(edit current)
    current.ring.check_in_on(member, wrong)
  })
}

fn admit_di(edit current: State) {
  if not current.ring.has("di") { current.ring.admit("di", later) }
}

test "inheriting someone doesn't restart their clock" {
  expect not is_allowed("ann", organizer, later, current => {
    current.ring.remove("bo")
    current.ring.check_in_on("cy", later)
  })
}

test "nobody gets a second promise for a week by saving it under another date" {
  tuesday = week.monday.plus_days(1) else never
  expect not is_allowed("bo", current => {
    current.promises.put(("bo", tuesday), Private("bo", open_promise))
  })
}
