// The ring as its members see it, and the ways out of it.
import calls
import fields
import time { Date }
import server/backend { Now, Staff, Tx, User }
import ./access
import ./account { name_of }
import ./state { State }

// One member, and the link that leads to them from their watcher. Someone who is away has a
// `back_on` and no link, and their `quiet_days` stand still.
pub data Member {
  key id: Text,
  name: Text,
  is_me: Bool,
  back_on: Date?,
  watcher: Text?,
  quiet_since: Moment?,
  quiet_days: Int,
  is_most_overlooked: Bool,
}

pub Member is fields.Fields

// Of those who are present, each watches the next, and the last watches the first.
export query members(user: User, db: State, now: Now) -> List<Member> {
  ring = access.whole_ring(db, user)
  overlooked = ring.most_overlooked()
  ring.seats.map(seat => Member {
    id: seat.member,
    name: name_of(db, seat.member),
    is_me: seat.member == user.id,
    back_on: seat.away?.back_on,
    watcher: ring.watcher_of(seat.member).map(id => name_of(db, id)),
    quiet_since: if seat.away is none { seat.quiet_since } else { none },
    quiet_days: ((seat.away?.since else now) - seat.quiet_since).ms() / 24h.ms(),
    is_most_overlooked: overlooked == seat.member,
  })
}

// This names no neighbors. They're found as it's saved, so it doesn't matter who else has just
// left.
export mutation leave(edit db: State, edit tx: Tx) {
  claim succeeds == (old db).ring.has(tx.user_id)
  claim every member: Text {
    db.ring.has(member) == (member != tx.user_id and (old db).ring.has(member))
  }

  access.check_may(db, tx.user_id, :leave)
  db.ring.remove(tx.user_id)
}

export mutation remove(_: Staff, edit db: State, id: Text) {
  claim succeeds == (old db).ring.has(id)
  claim every member: Text {
    db.ring.has(member) == (member != id and (old db).ring.has(member))
  }

  if not db.ring.has(id) { fail calls.invalid("They've already left the ring.") }
  db.ring.remove(id)
}
