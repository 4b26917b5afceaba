// Asking for a place in the ring.
import server/backend { Tx }
import ./state { Request, State }

pub type Greeting = state.Greeting

// Asking again changes the greeting, and keeps the person's place in the line.
export mutation ask(edit db: State, edit tx: Tx, greeting: Greeting) {
  asked_at = db.requests.get(tx.user_id)?.asked_at else tx.now
  db.requests.put(tx.user_id, Request { greeting, asked_at })
}
