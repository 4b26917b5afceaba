import ./samples { next_monday, on_day, ring_of }

test "the first member has no watcher, and the second makes a pair" {
  var ring = Ring {}
  ring.admit("ann", on_day(1))
  expect ring.watcher_of("ann") is none and ring.watched_by("ann") is none
  ring.admit("bo", on_day(5))
  expect ring.watcher_of("ann") == "bo" and ring.watched_by("ann") == "bo"
  expect ring.quiet_since("ann") == on_day(5)
}

test "a newcomer splits the quietest link, and both halves start afresh" {
  var ring = ring_of("ann:3 bo:1 cy:2")
  ring.admit("di", on_day(9))
  var expected = ring_of("ann:3 di:9 bo:9 cy:2").seats
  expected[2].set_aside = on_day(1)
  expect ring.seats == expected
}

test "of links that are equally quiet, the first is split" {
  expect ring_of("ann:3 bo:1 cy:1").most_overlooked() == "bo"
}

test "a check-in freshens just one link" {
  var ring = ring_of("ann:3 bo:1 cy:2")
  ring.check_in_on("bo", on_day(4))
  expect ring == ring_of("ann:3 bo:4 cy:2")
}

test "someone whose watcher leaves keeps the time that they've waited" {
  var ring = ring_of("ann:3 bo:8 cy:2")
  ring.remove("bo")
  expect ring.watcher_of("cy") == "ann" and ring.quiet_since("cy") == on_day(2)
}

test "a wait outlasts any number of newcomers, and ends at a check-in" {
  var ring = ring_of("ann:1")
  ring.admit("bo", on_day(5))
  ring.check_in_on("bo", on_day(6))
  ring.admit("cy", on_day(7))
  expect ring.watcher_of("ann") == "cy" and ring.quiet_since("ann") == on_day(7)

  is_checked = each(false, true)
  if is_checked { ring.check_in_on("ann", on_day(8)) }
  ring.remove("cy")
  expect ring == ring_of(if is_checked { "bo:6 ann:8" } else { "bo:6 ann:1" })
}

test "neighbors can leave in either order" {
  var ring = ring_of("ann:1 bo:2 cy:3 di:4")
  (first, second) = each(("di", "ann"), ("ann", "di"))
  ring.remove(first)
  ring.remove(second)
  expect ring.watcher_of("bo") == "cy" and ring.watcher_of("cy") == "bo"
}

fn order(ring: Ring) -> Text { ring.seats.map(seat => seat.member).join(" ") }

test "the links pass over those who are away, at either end of the list" {
  var ring = ring_of("ann:1 bo:2 cy:3 di:4")
  for member in ["di", "ann"] { ring.start_break(member, next_monday, on_day(5)) }
  expect ring.watcher_of("bo") == "cy" and ring.watched_by("cy") == "bo"
  expect ring.watcher_of("ann") is none and ring.watched_by("ann") is none
  ring.start_break("bo", next_monday, on_day(5))
  expect ring.watcher_of("cy") is none and ring.watched_by("cy") is none
  expect order(ring) == "ann bo cy di"
}

test "a break closes up a link as leaving does, and a return moves only the returner's clock" {
  var ring = ring_of("ann:3 cy:1")
  ring.admit("bo", on_day(5))
  ring.start_break("bo", next_monday, on_day(6))
  expect ring.quiet_since("cy") == on_day(1)
  ring.bring_back(on_day(16), (member, _) => member == "bo")
  expect ring == ring_of("ann:3 bo:15 cy:1")
}

test "a returner's clock counts from their last check-in, and never counts their breaks" {
  var ring = ring_of("ann:30 cy:1")
  ring.admit("bo", on_day(3))
  ring.start_break("cy", next_monday, on_day(4))
  ring.change_return_date("cy", next_monday)  // Choosing again doesn't restart the break.
  ring.bring_back(on_day(9), (_, _) => true)
  expect ring.quiet_since("cy") == on_day(6)

  ring.start_break("cy", next_monday, on_day(10))
  ring.bring_back(on_day(12), (_, _) => true)
  ring.remove("bo")
  ring.admit("di", on_day(31))
  ring.remove("di")
  expect ring == ring_of("ann:30 cy:8")
}

test "a newcomer goes after anyone who is away in the quietest link, or first if all are away" {
  var ring = ring_of("ann:3 bo:1 cy:2")
  ring.start_break("bo", next_monday, on_day(4))
  ring.admit("di", on_day(5))
  expect order(ring) == "ann bo di cy"
  for member in ["ann", "di", "cy"] { ring.start_break(member, next_monday, on_day(6)) }
  ring.admit("ed", on_day(7))
  expect order(ring) == "ed ann bo di cy" and ring.watcher_of("ed") is none
}
