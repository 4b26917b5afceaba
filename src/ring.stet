// The ring, as a plain value that knows nothing of accounts or promises.
//
// It's one list of seats, in which each member watches the next, and the last watches the first.
// There are no links to keep in step, and nobody has two seats, so there's no way to write down two
// rings or a loose end.

// `quiet_since` belongs to the link that leads to this member. It's when their watcher last checked
// in, or when an admission made that link. An admission is no check-in, so `set_aside` keeps the
// clock that it replaced until there is one.
pub data Seat { member: Text, quiet_since: Moment, set_aside: Moment? = none }

// When anyone last checked in on this member, or else when they were admitted.
pub fn Seat.waiting_since(self) -> Moment { @set_aside else @quiet_since }

pub data Ring { seats: List<Seat> = [] } where has_no_repeats(@seats)

fn has_no_repeats(seats: [Seat]) -> Bool {
  claim result == every j in 0..seats.size {
    every i in 0..j { seats[i].member != seats[j].member }
  }

  for j in 0..seats.size {
    for i in 0..j {
      if seats[i].member == seats[j].member { return false }
    }
  }

  true
}

// ## Who watches whom

pub fn Ring.position(self, member: Str) -> Int? {
  claim if result is some(at) { 0 <= at < @seats.size and @seats[at].member == member }
  claim every at in 0..@seats.size {
    if @seats[at].member == member { result == at }
  }

  @seats.find_where(seat => seat.member == member)
}

pub fn Ring.has(self, member: Str) -> Bool { @position(member) is not none }

// Both of these are none for someone who is alone in the ring, or isn't in it.
pub fn Ring.watched_by(self, member: Str) -> Text? {
  at = try @position(member)
  if @seats.size < 2 { return none }
  @seats[if at == @seats.size - 1 { 0 } else { at + 1 }].member
}

pub fn Ring.watcher_of(self, member: Str) -> Text? {
  at = try @position(member)
  if @seats.size < 2 { return none }
  @seats[if at == 0 { @seats.size - 1 } else { at - 1 }].member
}

pub fn Ring.quiet_since(self, member: Str) -> Moment? { @seats[try @position(member)].quiet_since }

pub fn Ring.waiting_since(self, member: Str) -> Moment? {
  @seats[try @position(member)].waiting_since()
}

// Returns the member whose link has been quiet for longest. In a tie, that's the first of them.
pub fn Ring.most_overlooked(self) -> Text? {
  claim (result is none) == @seats.is_empty()
  claim if result is some(member) {
    @quiet_since(member) is some(since) and every seat in @seats { since <= seat.quiet_since }
  }

  claim if result is some(member) and @position(member) is some(at) {
    every earlier in 0..at { @seats[at].quiet_since < @seats[earlier].quiet_since }
  }

  @seats.min_by(seat => seat.quiet_since)?.member
}

// ## Changes

// Whether those who are in both rings are listed in the same order.
pub spec fn Ring.is_in_same_order(self, other: Ring) -> Bool {
  every j in 0..@seats.size {
    every i in 0..j {
      if other.position(@seats[i].member) is some(a)
          and other.position(@seats[j].member) is some(b) {
        a <= b
      }
    }
  }
}

pub fn Ring.admit(edit self, newcomer: Str, now: Moment) {
  proved require not @has(newcomer)

  claim never panics
  claim @is_in_same_order(old self)
  claim every member: Text {
    @has(member) == (member == newcomer or (old self).has(member))
  }

  // The newcomer splits the quietest link, or pairs up with someone who was alone. Everyone else
  // keeps their watcher.
  claim if (old self).most_overlooked() is some(overlooked) {
    @watcher_of(overlooked) == newcomer
      and @watcher_of(newcomer) == ((old self).watcher_of(overlooked) else overlooked)
  }

  claim every member: Text {
    if member != newcomer and (old self).most_overlooked() != member {
      @watcher_of(member) == (old self).watcher_of(member)
    }
  }

  // Both halves of the link that was split start afresh, and no other link's clock moves.
  claim every member: Text {
    if member == newcomer or (old self).most_overlooked() == member {
      @quiet_since(member) == now
    } else {
      @quiet_since(member) == (old self).quiet_since(member)
    }
  }

  claim @waiting_since(newcomer) == now
  claim every member: Text {
    if member != newcomer { @waiting_since(member) == (old self).waiting_since(member) }
  }

  var seats = @seats, at = 0
  if @most_overlooked() is some(overlooked) {
    at = @position(overlooked) else never
    seats[at].set_aside = seats[at].waiting_since()
    seats[at].quiet_since = now
  }

  seats.insert(at, Seat { member: newcomer, quiet_since: now })
  @seats = seats
}

pub fn Ring.remove(edit self, leaver: Str) {
  claim never panics
  claim @is_in_same_order(old self)
  claim every member: Text {
    @has(member) == (member != leaver and (old self).has(member))
  }

  // The leaver's watcher inherits the person that they watched, and nobody else's watcher changes.
  claim every member: Text {
    if @has(member) and @seats.size >= 2 {
      if (old self).watcher_of(member) == leaver {
        @watcher_of(member) == (old self).watcher_of(leaver)
      } else {
        @watcher_of(member) == (old self).watcher_of(member)
      }
    }
  }

  // Everyone who stays keeps the time that they've waited. The link that closes the gap counts all
  // of that time, and no other link's clock moves.
  claim every member: Text {
    if member != leaver { @waiting_since(member) == (old self).waiting_since(member) }
  }

  claim every member: Text {
    if (old self).watcher_of(member) == leaver {
      @quiet_since(member) == (old self).waiting_since(member)
    } else if member != leaver {
      @quiet_since(member) == (old self).quiet_since(member)
    }
  }

  at = @position(leaver) else return
  var seats = @seats
  next = if at == seats.size - 1 { 0 } else { at + 1 }
  seats[next].quiet_since = seats[next].waiting_since()
  seats[next].set_aside = none
  _ = seats.remove(at)
  @seats = seats
}

// Records that this member's watcher has just checked in on them.
pub fn Ring.check_in_on(edit self, member: Str, now: Moment) {
  claim never panics
  claim @is_in_same_order(old self)
  claim if @has(member) {
    @quiet_since(member) == now and @waiting_since(member) == now
  }

  claim every other: Text {
    if other != member { @waiting_since(other) == (old self).waiting_since(other) }
  }

  claim every other: Text {
    if other != member { @quiet_since(other) == (old self).quiet_since(other) }
  }

  claim every other: Text {
    @has(other) == (old self).has(other) and @watcher_of(other) == (old self).watcher_of(other)
  }

  at = @position(member) else return
  var seats = @seats
  seats[at].quiet_since = now
  seats[at].set_aside = none
  @seats = seats
}

// ## What's true of every ring

pub proof fn nobody_watches_themselves(ring: Ring, member: Text) {
  claim ring.watched_by(member) != member and ring.watcher_of(member) != member
}

pub proof fn everyone_watches_and_is_watched(ring: Ring, member: Text) {
  require ring.seats.size >= 2 and ring.has(member)

  claim ring.watched_by(member) is some(watched) and ring.watcher_of(watched) == member
  claim ring.watcher_of(member) is some(watcher) and ring.watched_by(watcher) == member
}

// Otherwise someone could join and leave until they had watched everyone, and read every promise.
// Nothing calls this, since it's only here for its claim.
pub fn passing_through_is_no_check_in(
  edit ring: Ring,
  member: Text,
  checked_at: Moment,
  newcomer: Text,
  now: Moment,
) {
  proved require ring.has(member) and not ring.has(newcomer)
  claim ring.quiet_since(member) == checked_at

  ring.check_in_on(member, checked_at)
  ring.admit(newcomer, now)
  ring.remove(newcomer)
}

// Following the links from any member leads to any other, so there's no second ring.
pub proof fn there_is_one_ring(ring: Ring, start: Text, goal: Text) {
  require ring.has(start) and ring.has(goal)
  claim leads_to(ring, start, goal, distance(ring, start, goal))
  decreases distance(ring, start, goal)

  if start != goal and ring.watched_by(start) is some(next) { there_is_one_ring(ring, next, goal) }
}

spec fn leads_to(ring: Ring, start: Str, goal: Str, steps: Int) -> Bool {
  if steps <= 0 { return start == goal }
  ring.watched_by(start) is some(next) and leads_to(ring, next, goal, steps - 1)
}

spec fn distance(ring: Ring, start: Str, goal: Str) -> Int {
  gap = (ring.position(goal) else 0) - (ring.position(start) else 0)
  if gap < 0 { gap + ring.seats.size } else { gap }
}
