// Asking for a place in the ring, and an organizer's answer.
import calls
import server/backend { Staff, Tx }
import ./access
import ./account { name_of }
import ./state { database, Request, State }

pub type Greeting = state.Greeting

// Asking again changes the greeting, and keeps the person's place in the line.
export mutation ask(edit db: State, edit tx: Tx, greeting: Greeting) {
  claim succeeds == not db.ring.has(tx.user_id)
  claim if succeeds { db.requests.has(tx.user_id) }

  access.check_may(db, tx.user_id, :ask)
  asked_at = db.requests.get(tx.user_id)?.asked_at else tx.now
  db.requests.put(tx.user_id, Request { greeting, asked_at })
}

export mutation take_back(edit db: State, edit tx: Tx) {
  access.check_may(db, tx.user_id, :take_back)
  db.requests.remove(tx.user_id)
}

// Anyone can type any name, so an organizer also gets the address, which has been confirmed.
pub data Newcomer { key id: Text, name: Text, email: Text, greeting: Text, asked_at: Moment }

// Whoever has waited longest comes first.
export query list(_: Staff) -> List<Newcomer> {
  (db, accounts) = (database.state(), database.members())
  newcomers = db.requests.all().to_list().map(((id, request)) => Newcomer {
    id,
    name: name_of(db, id),
    email: accounts.get(id)?.name else "",
    greeting: request.greeting,
    asked_at: request.asked_at,
  })

  newcomers.sorted_by(newcomer => newcomer.asked_at)
}

// The names of a newcomer's neighbors.
pub data Placement { watcher: Text, watched: Text }

// The place is chosen here, since a check-in may have come after the organizer's screen was drawn.
// Returns none for the ring's first member.
export mutation admit(_: Staff, edit db: State, edit tx: Tx, id: Text) -> Placement? {
  claim succeeds == ((old db).requests.has(id) and not (old db).ring.has(id))
  claim if succeeds { db.ring.has(id) and not db.requests.has(id) }
  claim every member: Text {
    if member != id { db.ring.has(member) == (old db).ring.has(member) }
  }

  close_request(edit db, id)
  db.ring.admit(id, tx.now)
  if not db.first_admitted.has(id) { db.first_admitted.insert(id, tx.now) }
  Placement {
    watcher: name_of(db, try db.ring.watcher_of(id)),
    watched: name_of(db, try db.ring.watched_by(id)),
  }
}

export mutation decline(_: Staff, edit db: State, id: Text) { close_request(edit db, id) }

fn close_request(edit db: State, id: Str) {
  if db.ring.has(id) { fail calls.invalid("They've already been admitted.") }
  if not db.requests.has(id) { fail calls.invalid("They're no longer waiting for a place.") }
  db.requests.remove(id)
}
