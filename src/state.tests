// These tests break each rule in `State.rules` on purpose. The mutations never do, so nothing else
// would notice if a rule were weakened or removed.
import ./ring { Seat }

const organizer = Role.organizer.rank()
const request = Request { greeting: "", asked_at: Moment.epoch() }

pub fn ring_of(members: Str) -> Ring {
  Ring {
    seats: members.split(' ').list().map(member => Seat { member, quiet_since: Moment.epoch() }),
  }
}

// Returns whether the rules let `user_id` make this edit, starting from a State in which Ann, Bo
// and Cy are in the ring, and Di is waiting.
fn is_allowed(user_id: Str, role: Int = 0, make_edit: fn(edit State)) -> Bool {
  var before = State { ring: ring_of("ann bo cy") }
  before.requests.insert("di", request)
  var after = copy before, tx = saved_state.fake_tx(user_id, Moment.epoch(), role)
  make_edit(edit after)
  saved_state.run_rules(before, after, edit tx)
  tx.broken_rule is none  // It's an Error, whose text() is the rule's message, or else its name.
}

test "only an organizer can set someone else's name" {
  expect is_allowed("ann", current => current.names.put("ann", "Ann"))
  expect not is_allowed("bo", current => current.names.put("ann", "Ann"))
  expect is_allowed("bo", organizer, current => current.names.put("ann", "Ann"))
}

test "only an organizer sets the time zone" {
  expect is_allowed("bo", organizer, current => { current.time_zone = "Asia/Tokyo" })
  expect not is_allowed("bo", current => { current.time_zone = "Asia/Tokyo" })
}

test "only you can set your goal" {
  goal: Goal = "A marathon"
  expect is_allowed("bo", current => current.goals.put("bo", Private("bo", goal)))
  expect not is_allowed("ann", current => current.goals.put("bo", Private("bo", goal)))
  expect not is_allowed("bo", current => current.goals.put("bo", Private("cy", goal)))
}

test "only you can turn your emails on or off" {
  now = Moment.epoch()
  expect is_allowed("bo", current => current.unsubscribed.put("bo", now))
  expect not is_allowed("ann", each(0, organizer), current => current.unsubscribed.put("bo", now))
}

test "nobody asks for a place in another's name" {
  expect is_allowed("ed", current => current.requests.put("ed", request))
  expect not is_allowed("bo", each(0, organizer), current => current.requests.put("ed", request))
  expect not is_allowed("bo", current => current.requests.remove("di"))
  expect is_allowed("bo", organizer, current => current.requests.remove("di"))
}

fn may_seat(user_id: Str, role: Int, members: Str) -> Bool {
  is_allowed(user_id, role, current => { current.ring = ring_of(members) })
}

test "a newcomer has asked, and an organizer agreed" {
  expect may_seat("olive", organizer, "di ann bo cy")
  expect not may_seat(each("ann", "di"), 0, "di ann bo cy")
  expect not may_seat("olive", organizer, "ed ann bo cy")
}

test "a newcomer goes into the quietest link" {
  expect not may_seat("olive", organizer, "ann di bo cy")
}

test "only an organizer can remove someone else" {
  expect may_seat("bo", 0, "ann cy") and may_seat("olive", organizer, "ann cy")
  expect not may_seat("ann", 0, "ann cy")
}

test "a watcher changes only as people come and go" {
  expect not may_seat("ann", organizer, "ann cy bo")
}

test "only a link's watcher checks in on it" {
  later = Moment.epoch() + 1h
  expect is_allowed("ann", current => current.ring.check_in_on("bo", later))
  expect not is_allowed(
    each("bo", "cy"),
    organizer,
    current => current.ring.check_in_on("bo", later),
  )
}
