// These tests break each rule in `State.rules` on purpose. The mutations never do, so nothing else
// would notice if a rule were weakened or removed.
import ./ring { Seat }
import ./samples { fresh, marked_by, next_monday, noted_by, ring_of, week }

const organizer = Role.organizer.rank()
const request = Request { greeting: "", asked_at: Moment.epoch() }

// Returns the first rule that `user_id` breaks by this edit. A test names the one that it expects,
// or another rule could hide its loss. At the start, Ann, Bo and Cy are in the ring, each with an
// open promise, and Di is waiting.
fn rule_broken_by(
  user_id: Str,
  role: Int = 0,
  now: Moment = Moment.epoch(),
  members: Str = "ann bo cy",
  make_edit: fn(edit State),
) -> Text? {
  var before = State { ring: ring_of(members) }
  before.requests.insert("di", request)
  for author in ["ann", "bo", "cy"] { put_promise(edit before, author, fresh) }
  var after = copy before, tx = saved_state.fake_tx(user_id, now, role)
  make_edit(edit after)
  saved_state.run_rules(before, after, edit tx)
  tx.broken_rule.map(broken => Text(broken.text()))
}

test "only an organizer can set someone else's name" {
  rule = "only an organizer can set someone else's name"
  expect rule_broken_by("ann", current => current.names.put("ann", "Ann")) is none
  expect rule_broken_by("bo", current => current.names.put("ann", "Ann")) == rule
  expect rule_broken_by("bo", organizer, current => current.names.put("ann", "Ann")) is none
}

test "only an organizer sets the time zone" {
  rule = "only an organizer sets the time zone"
  expect rule_broken_by("bo", organizer, current => { current.time_zone = "Asia/Tokyo" }) is none
  expect rule_broken_by("bo", current => { current.time_zone = "Asia/Tokyo" }) == rule
}

test "only you can set your goal" {
  rule = "only you can set your goal"
  goal: Goal = "A marathon"
  expect rule_broken_by("bo", current => current.goals.put("bo", Private("bo", goal))) is none
  expect rule_broken_by("ann", current => current.goals.put("bo", Private("bo", goal))) == rule
  expect rule_broken_by("bo", current => current.goals.put("bo", Private("cy", goal))) == rule
}

test "only you can turn your emails on or off" {
  rule = "only you can turn your emails on or off"
  now = Moment.epoch()
  expect rule_broken_by("bo", current => current.unsubscribed.put("bo", now)) is none
  expect rule_broken_by("ann", each(0, organizer), current => current.unsubscribed.put("bo", now))
    == rule
}

test "nobody asks for a place in another's name" {
  rule = "nobody asks for a place in another's name"
  expect rule_broken_by("ed", current => current.requests.put("ed", request)) is none
  expect rule_broken_by("bo", each(0, organizer), current => current.requests.put("ed", request))
    == rule
  expect rule_broken_by("bo", current => current.requests.remove("di")) == rule
  expect rule_broken_by("bo", organizer, current => current.requests.remove("di")) is none
}

fn rule_broken_by_seating(user_id: Str, role: Int, members: Str) -> Text? {
  rule_broken_by(user_id, role, current => { current.ring = ring_of(members) })
}

test "a newcomer has asked, and an organizer agreed" {
  rule = "a newcomer has asked, and an organizer agreed"
  expect rule_broken_by_seating("olive", organizer, "di ann bo cy") is none
  expect rule_broken_by_seating(each("ann", "di"), 0, "di ann bo cy") == rule
  expect rule_broken_by_seating("olive", organizer, "ed ann bo cy") == rule
}

test "a newcomer goes into the quietest link" {
  rule = "a newcomer goes into the quietest link"
  expect rule_broken_by_seating("olive", organizer, "ann di bo cy") == rule
}

test "only an organizer can remove someone else" {
  rule = "only an organizer can remove someone else"
  expect rule_broken_by_seating("bo", 0, "ann cy") is none
  expect rule_broken_by_seating("olive", organizer, "ann cy") is none
  expect rule_broken_by_seating("ann", 0, "ann cy") == rule
}

test "a watcher changes only as people come and go" {
  expect rule_broken_by_seating("ann", organizer, "ann cy bo") == "those who stay keep their order"
}

test "those who stay keep their order" {
  rule = "those who stay keep their order"
  expect rule_broken_by_seating("bo", 0, "bo cy ann") == rule

  // Here everyone who stays loses their watcher, so no other rule says who inherits them.
  (stayers, expected) = each(("ann cy ed", none), ("ann ed cy", some(rule)))
  before = State { ring: ring_of("ann bo cy di ed flo") }
  var after = copy before, tx = saved_state.fake_tx("olive", Moment.epoch(), organizer)
  after.ring = ring_of(stayers)
  saved_state.run_rules(before, after, edit tx)
  expect tx.broken_rule.map(broken => Text(broken.text())) == expected
}

const later = Moment.epoch() + 1h

fn put_promise(edit current: State, author: Str, saved: Promise) {
  current.promises.put((author, week.monday), Private(author, saved))
}

// At `later`, this user saves a promise and leaves Bo's clock at `clock`.
fn rule_broken_by_check_in(
  user_id: Str,
  saved: Promise,
  clock: Moment,
  author: Str = "bo",
) -> Text? {
  rule_broken_by(user_id, organizer, later, current => {
    put_promise(edit current, author, saved)
    current.ring.check_in_on("bo", clock)
  })
}

test "only a link's watcher checks in on it" {
  rule = "only a link's watcher checks in on it"
  expect rule_broken_by_check_in("ann", noted_by("ann"), later) is none
  other = each("bo", "cy")
  expect rule_broken_by_check_in(other, each(fresh, noted_by(other)), later) == rule
}

test "a check-in takes a note or a mark, on the promise of the person who is watched" {
  rule = "only a link's watcher checks in on it"
  expect rule_broken_by_check_in("ann", fresh, later) == rule
  expect rule_broken_by_check_in("ann", noted_by("ann"), later, author: "ann") == rule
}

test "a watcher's note or mark restarts their clock" {
  rule = "a watcher's note or mark restarts their clock"
  answered = each(marked_by("ann"), noted_by("ann"))
  expect rule_broken_by_check_in("ann", answered, later) is none
  expect rule_broken_by_check_in("ann", answered, Moment.epoch()) == rule
}

test "a check-in sets the clock to the present moment" {
  rule = "only a link's watcher checks in on it"
  wrong = each(Moment.epoch() - 1h, later - 1ms, later + 1ms)
  expect rule_broken_by_check_in("ann", noted_by("ann"), wrong) == rule
}

test "an admission starts the newcomer's two clocks, and no other" {
  expect rule_broken_by("olive", organizer, later, current => admit_di(edit current)) is none
  (member, wrong, rule) = each(
    ("di", later + 1h, "a newcomer's two links start at their admission"),
    ("ann", Moment.epoch(), "a newcomer's two links start at their admission"),
    ("bo", later, "only a link's watcher checks in on it"),
  )

  broken = rule_broken_by("olive", organizer, later, current => {
    admit_di(edit current)
    current.ring.check_in_on(member, wrong)
  })

  expect broken == rule
}

fn admit_di(edit current: State) {
  if not current.ring.has("di") { current.ring.admit("di", later) }
}

test "inheriting someone doesn't restart their clock" {
  rule = "only a check-in ends someone's wait"
  expect rule_broken_by("ann", organizer, later, current => {
    current.ring.remove("bo")
    current.ring.check_in_on("cy", later)
  }) == rule
}

test "getting a newcomer for a watcher doesn't end someone's wait" {
  expect rule_broken_by("olive", organizer, later, current => {
    admit_di(edit current)
    current.ring.check_in_on("ann", later)
  }) == "only a check-in ends someone's wait"
}

test "a link that closes up counts the whole wait" {
  rule = "a link that closes up counts the whole wait"
  (clock, expected) = each<(Moment, Str?)>(
    (Moment.epoch(), none),
    (later, some(rule)),
    (Moment.epoch() - 1h, some(rule)),
  )
  cy = Seat { member: "cy", quiet_since: clock, set_aside: Moment.epoch() }
  expect rule_broken_by("bo", 0, later, current => {
    current.ring = Ring { seats: [current.ring.seats[0], cy] }
  }) == expected
}

test "nobody gets a second promise for a week by saving it under another date" {
  rule = "a promise is saved under its author and its week"
  tuesday = week.monday.plus_days(1) else never
  expect rule_broken_by("bo", current => {
    current.promises.put(("bo", tuesday), Private("bo", fresh))
  }) == rule
}

test "a newcomer goes directly before the person they'll watch, or first if all are away" {
  (members, right, wrong) = each(
    ("-bo cy ann", "-bo di cy ann", "di -bo cy ann"),
    ("-ann -bo", "di -ann -bo", "-ann -bo di"),
  )
  broken = [right, wrong].map(seating => {
    rule_broken_by("olive", organizer, members: members, current => {
      current.ring = ring_of(seating)
    })
  })

  expect broken[0] is none and broken[1] == "a newcomer goes into the quietest link"
}

// At `later`, this user starts Bo's break, or changes its date if `members` has him away.
fn rule_broken_by_break(user_id: Str, members: Str, days: Int = 7, since: Moment = later) -> Text? {
  rule_broken_by(user_id, organizer, later, members, current => {
    back_on = next_monday.plus_days(days) else never
    if current.ring.is_present("bo") {
      current.ring.start_break("bo", back_on, since)
    } else if current.ring.has("bo") {
      current.ring.change_return_date("bo", back_on)
    }
  })
}

test "only you start your break or choose its date" {
  members = each("ann bo cy", "ann -bo cy")
  expect rule_broken_by_break("bo", members) is none
  expect rule_broken_by_break(each("ann", ""), members)
    == "only you start your break or choose its date"
}

test "a break runs from now to one of eight Mondays" {
  rule = "a break runs from now to one of eight Mondays"
  members = each("ann bo cy", "ann -bo cy")
  expect rule_broken_by_break("bo", members, days: each(0, 49)) is none
  expect rule_broken_by_break("bo", members, days: each(-7, 9, 56)) == rule
  expect rule_broken_by_break("bo", "ann bo cy", since: later - 1ms) == rule
}

fn rule_broken_by_return(user_id: Str, now: Moment, clock_error: Duration = 0s) -> Text? {
  rule_broken_by(user_id, organizer, now, "ann -bo cy", current => {
    current.ring.bring_back(now + clock_error, (_, _) => true)
  })
}

test "only you bring yourself back early" {
  (other, midnight) = (each("ann", ""), next_monday.start_of_day())
  expect rule_broken_by_return("bo", later) is none
  expect rule_broken_by_return(other, midnight - 1ms) == "only you bring yourself back early"
  expect rule_broken_by_return(other, midnight) is none
}

test "a returner's clock leaves out their break, and no more" {
  expect rule_broken_by_return("bo", later, clock_error: each(-1h, 1ms))
    == "a returner's clock leaves out their break"
}

test "a return moves no other clock, and nobody's place" {
  expect rule_broken_by("bo", 0, later, "ann -bo cy", current => {
    current.ring.bring_back(later, (_, _) => true)
    current.ring.check_in_on("cy", later)
  }) == "only a link's watcher checks in on it"

  expect rule_broken_by("bo", members: "ann -bo cy", current => {
    current.ring = ring_of("ann cy bo")
  }) == "those who stay keep their order"
}
