// The ring, as a plain value that knows nothing of accounts or promises.
//
// It's one list of seats, in which each member watches the next, and the last watches the first,
// passing over anyone who is away. There are no links to keep in step, and nobody has two seats, so
// there's no way to write down two rings or a loose end.
import time { Date }

pub data Break { since: Moment, back_on: Date }

// A seat tells two times apart:
// - `quiet_since` is the *clock* of the link that leads to this member. The page shows it, and the
//   next newcomer goes where it's oldest.
// - `waiting_since()` is the member's own *wait*, since their last check-in or else their
//   admission. Each break that has ended since then has moved it later by its own length.
//
// They're the same until a newcomer becomes this member's watcher. That restarts the clock but is
// no check-in, so `set_aside` holds the wait meanwhile. It's none again once there is a check-in,
// or the clock goes back to showing the whole wait, as it does if the newcomer leaves.
pub data Seat { member: Text, quiet_since: Moment, set_aside: Moment? = none, away: Break? = none }

pub fn Seat.waiting_since(self) -> Moment { @set_aside else @quiet_since }

pub data Ring { seats: List<Seat> = [] } where has_no_repeats(@seats)

fn has_no_repeats(seats: [Seat]) -> Bool {
  claim result == every j in 0..seats.size {
    every i in 0..j { seats[i].member != seats[j].member }
  }

  for j in 0..seats.size {
    for i in 0..j {
      if seats[i].member == seats[j].member { return false }
    }
  }

  true
}

// ## Who watches whom

pub fn Ring.position(self, member: Str) -> Int? {
  claim if result is some(at) { 0 <= at < @seats.size and @seats[at].member == member }
  claim every at in 0..@seats.size {
    if @seats[at].member == member { result == at }
  }

  @seats.find_where(seat => seat.member == member)
}

pub fn Ring.has(self, member: Str) -> Bool { @position(member) is not none }

pub fn Ring.break_of(self, member: Str) -> Break? { @seats[try @position(member)].away }

pub fn Ring.is_present(self, member: Str) -> Bool {
  @position(member) is some(at) and @seats[at].away is none
}

// Both of these are none for someone who is away, is the only one present, or isn't in the ring.
pub fn Ring.watched_by(self, member: Str) -> Text? {
  @seats[try @link_from(try @position(member))].member
}

pub fn Ring.watcher_of(self, member: Str) -> Text? {
  @seats[try @link_to(try @position(member))].member
}

// Whether two seats' members are both present, and all those on the way from one to the other are
// away.
spec fn Ring.is_link(self, from: Int, to: Int) -> Bool {
  0 <= from < @seats.size
    and 0 <= to < @seats.size
    and from != to
    and @seats[from].away is none
    and @seats[to].away is none
    and every at in 0..@seats.size {
      if from < at < to or to < from < at or at < to < from { @seats[at].away is not none }
    }
}

spec fn Ring.has_no_link(self, at: Int) -> Bool {
  @seats[at].away is not none
    or every other in 0..@seats.size { other == at or @seats[other].away is not none }
}

// These two return the seat at the link's other end.
fn Ring.link_from(self, at: Int) -> Int? {
  proved require 0 <= at < @seats.size
  claim if result is some(to) { @is_link(at, to) } else { @has_no_link(at) }

  if @seats[at].away is not none { return none }
  for next in at + 1..@seats.size {
    if @seats[next].away is none { return next }
  }

  @seats[..at].find_where(seat => seat.away is none)
}

fn Ring.link_to(self, at: Int) -> Int? {
  proved require 0 <= at < @seats.size
  claim if result is some(from) { @is_link(from, at) } else { @has_no_link(at) }

  if @seats[at].away is not none { return none }
  if @seats[..at].find_last_where(seat => seat.away is none) is some(earlier) { return earlier }
  last = try @seats.find_last_where(seat => seat.away is none)
  if last == at { none } else { last }
}

pub fn Ring.quiet_since(self, member: Str) -> Moment? { @seats[try @position(member)].quiet_since }

pub fn Ring.waiting_since(self, member: Str) -> Moment? {
  @seats[try @position(member)].waiting_since()
}

// Returns the member whose link has been quiet for longest. In a tie, that's the first of them.
pub fn Ring.most_overlooked(self) -> Text? {
  claim (result is none) == every seat in @seats { seat.away is not none }
  claim if result is some(member) {
    @is_present(member)
      and @quiet_since(member) is some(since)
      and every seat in @seats { seat.away is not none or since <= seat.quiet_since }
  }

  claim if result is some(member) and @position(member) is some(at) {
    every earlier in 0..at {
      @seats[earlier].away is not none or @seats[at].quiet_since < @seats[earlier].quiet_since
    }
  }

  quietest = try @seats.min_by(seat => (seat.away is not none, seat.quiet_since))
  if quietest.away is none { quietest.member } else { none }
}

// ## Changes

// Whether those who are in both rings are listed in the same order.
pub spec fn Ring.is_in_same_order(self, other: Ring) -> Bool {
  every j in 0..@seats.size {
    every i in 0..j {
      if other.position(@seats[i].member) is some(a)
          and other.position(@seats[j].member) is some(b) {
        a <= b
      }
    }
  }
}

pub spec fn Ring.has_same_places(self, other: Ring) -> Bool {
  @seats.size == other.seats.size
    and every at in 0..@seats.size { @seats[at].member == other.seats[at].member }
    and every member: Text { @position(member) == other.position(member) }
}

pub fn Ring.admit(edit self, newcomer: Str, now: Moment) {
  proved require not @has(newcomer)

  claim never panics
  claim @is_in_same_order(old self)
  claim every member: Text {
    @has(member) == (member == newcomer or (old self).has(member))
  }

  // The newcomer splits the quietest link, or pairs up with the only one present. Everyone else
  // keeps their watcher.
  claim if (old self).most_overlooked() is some(overlooked) {
    @watcher_of(overlooked) == newcomer
      and @watcher_of(newcomer) == ((old self).watcher_of(overlooked) else overlooked)
  }

  claim every member: Text {
    if member != newcomer and (old self).most_overlooked() != member {
      @watcher_of(member) == (old self).watcher_of(member)
    }
  }

  // Both halves of the link that was split start afresh, and no other link's clock moves.
  claim every member: Text {
    if member == newcomer or (old self).most_overlooked() == member {
      @quiet_since(member) == now
    } else {
      @quiet_since(member) == (old self).quiet_since(member)
    }
  }

  claim @waiting_since(newcomer) == now
  claim every member: Text {
    if member != newcomer { @waiting_since(member) == (old self).waiting_since(member) }
  }

  var seats = @seats, at = 0
  if @most_overlooked() is some(overlooked) {
    at = @position(overlooked) else never
    seats[at].set_aside = seats[at].waiting_since()
    seats[at].quiet_since = now
  }

  seats.insert(at, Seat { member: newcomer, quiet_since: now })
  @seats = seats
}

pub fn Ring.remove(edit self, leaver: Str) {
  claim never panics
  claim @is_in_same_order(old self)
  claim every member: Text {
    @has(member) == (member != leaver and (old self).has(member))
  }

  // The leaver's watcher inherits the person that they watched, and nobody else's watcher changes.
  claim every member: Text {
    if @watcher_of(member) is not none {
      if (old self).watcher_of(member) == leaver {
        @watcher_of(member) == (old self).watcher_of(leaver)
      } else {
        @watcher_of(member) == (old self).watcher_of(member)
      }
    }
  }

  // Everyone who stays keeps the time that they've waited. The link that closes the gap counts all
  // of that time, and no other link's clock moves.
  claim every member: Text {
    if member != leaver { @waiting_since(member) == (old self).waiting_since(member) }
  }

  claim every member: Text {
    if (old self).watcher_of(member) == leaver {
      @quiet_since(member) == (old self).waiting_since(member)
    } else if member != leaver {
      @quiet_since(member) == (old self).quiet_since(member)
    }
  }

  at = @position(leaver) else return
  var seats = @seats
  if @link_from(at) is some(watched) { seats[watched].count_whole_wait() }
  _ = seats.remove(at)
  @seats = seats
}

fn Seat.count_whole_wait(edit self) {
  @quiet_since = @waiting_since()
  @set_aside = none
}

pub fn Ring.start_break(edit self, member: Str, back_on: Date, now: Moment) {
  proved require @is_present(member)

  claim never panics
  claim @has_same_places(old self)
  claim @break_of(member) == Break { since: now, back_on }
  claim every other: Text {
    if other != member { @break_of(other) == (old self).break_of(other) }
  }

  // The links and their clocks change just as they do in `remove`.
  claim every other: Text {
    if @watcher_of(other) is not none {
      if (old self).watcher_of(other) == member {
        @watcher_of(other) == (old self).watcher_of(member)
      } else {
        @watcher_of(other) == (old self).watcher_of(other)
      }
    }
  }

  claim every other: Text { @waiting_since(other) == (old self).waiting_since(other) }
  claim every other: Text {
    if (old self).watcher_of(other) == member {
      @quiet_since(other) == (old self).waiting_since(other)
    } else {
      @quiet_since(other) == (old self).quiet_since(other)
    }
  }

  at = @position(member) else never
  var seats = @seats
  if @link_from(at) is some(watched) { seats[watched].count_whole_wait() }
  seats[at].away = Break { since: now, back_on }
  @seats = seats
}

pub fn Ring.change_return_date(edit self, member: Str, back_on: Date) {
  proved require @break_of(member) is not none

  claim never panics
  claim @has_same_places(old self)
  claim (old self).break_of(member) is some(was) and @break_of(member) == Break { ..was, back_on }
  claim every other: Text {
    if other != member { @break_of(other) == (old self).break_of(other) }
  }

  // No link or clock changes.
  claim every other: Text {
    @watcher_of(other) == (old self).watcher_of(other)
      and @quiet_since(other) == (old self).quiet_since(other)
      and @waiting_since(other) == (old self).waiting_since(other)
  }

  at = @position(member) else never
  var seats = @seats
  seats[at].away = Break { since: seats[at].away?.since else never, back_on }
  @seats = seats
}

// Ends the break of each member who is chosen.
pub fn Ring.bring_back(edit self, now: Moment, is_chosen: fn(Str, Break) -> Bool) {
  claim @has_same_places(old self)

  @seats = @seats.map(seat => {
    if seat.away is some(away) and is_chosen(seat.member, away) {
      Seat {
        member: seat.member,
        quiet_since: seat.waiting_since() + (now - away.since),
        away: none,
      }
    } else {
      seat
    }
  })
}

// Records that this member's watcher has just checked in on them.
pub fn Ring.check_in_on(edit self, member: Str, now: Moment) {
  claim never panics
  claim @is_in_same_order(old self)
  claim if @has(member) {
    @quiet_since(member) == now and @waiting_since(member) == now
  }

  claim every other: Text {
    if other != member { @waiting_since(other) == (old self).waiting_since(other) }
  }

  claim every other: Text {
    if other != member { @quiet_since(other) == (old self).quiet_since(other) }
  }

  claim every other: Text {
    @has(other) == (old self).has(other) and @watcher_of(other) == (old self).watcher_of(other)
  }

  at = @position(member) else return
  var seats = @seats
  seats[at].quiet_since = now
  seats[at].set_aside = none
  @seats = seats
}

// ## What's true of every ring

pub proof fn nobody_watches_themselves(ring: Ring, member: Text) {
  claim ring.watched_by(member) != member and ring.watcher_of(member) != member
}

pub proof fn everyone_watches_and_is_watched(ring: Ring, member: Text, other: Text) {
  require ring.is_present(member) and ring.is_present(other) and member != other

  claim ring.watched_by(member) is some(watched) and ring.watcher_of(watched) == member
  claim ring.watcher_of(member) is some(watcher) and ring.watched_by(watcher) == member
}

// Otherwise someone could join and leave until they had watched everyone, and read every promise.
// Nothing calls this, since it's only here for its claim.
pub fn passing_through_is_no_check_in(
  edit ring: Ring,
  member: Text,
  checked_at: Moment,
  newcomer: Text,
  now: Moment,
) {
  proved require ring.has(member) and not ring.has(newcomer)
  claim ring.quiet_since(member) == checked_at

  ring.check_in_on(member, checked_at)
  ring.admit(newcomer, now)
  ring.remove(newcomer)
}

// Otherwise someone could take a break to get a different watcher, or someone else to read. This
// too is only here for its claim.
pub fn a_break_leaves_every_link_as_it_was(
  edit ring: Ring,
  member: Text,
  away: Break,
  now: Moment,
) {
  proved require ring.is_present(member)
  claim every other: Text { ring.watcher_of(other) == (old ring).watcher_of(other) }

  ring.start_break(member, away.back_on, away.since)
  ring.bring_back(now, (returner, _) => returner == member)
}

// Following the links from any present member leads to any other, so there's no second ring.
pub proof fn there_is_one_ring(ring: Ring, start: Text, goal: Text, steps: Int) {
  require ring.is_present(start) and ring.is_present(goal) and steps >= distance(ring, start, goal)
  claim leads_to(ring, start, goal, steps)
  decreases distance(ring, start, goal)

  if start != goal and ring.watched_by(start) is some(next) {
    there_is_one_ring(ring, next, goal, steps - 1)
  }
}

spec fn leads_to(ring: Ring, start: Str, goal: Str, steps: Int) -> Bool {
  if start == goal or steps <= 0 { return start == goal }
  ring.watched_by(start) is some(next) and leads_to(ring, next, goal, steps - 1)
}

spec fn distance(ring: Ring, start: Str, goal: Str) -> Int {
  gap = (ring.position(goal) else 0) - (ring.position(start) else 0)
  if gap < 0 { gap + ring.seats.size } else { gap }
}
