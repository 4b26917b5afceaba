// Who may come into the ring or go from it, and where they sit. These are part of `State.rules`.
import server/saved_state { Tx }
import ./ring { Ring }
import ./state { State }

pub fn check(before: State, after: State, is_organizer: Bool, edit tx: Tx) {
  var kept = tx.keeps_rule(
    "a newcomer has asked, and an organizer agreed",
    every_newcomer(before.ring, after.ring, id => is_organizer and before.requests.has(id)),
  )
  proved require kept

  kept = tx.keeps_rule(
    "a newcomer goes into the quietest link",
    splits_quietest_link(before.ring, after.ring),
  )
  proved require kept

  kept = tx.keeps_rule(
    "only an organizer can remove someone else",
    every_leaver(before.ring, after.ring, id => id == tx.user_id or is_organizer),
  )
  proved require kept

  kept =
    tx.keeps_rule("those who stay keep their order", keeps_seating_order(before.ring, after.ring))
  proved require kept
}

fn every_newcomer(before: Ring, after: Ring, rule: fn(Str) -> Bool) -> Bool {
  after.seats.all(seat => before.has(seat.member) or rule(seat.member))
}

fn every_leaver(before: Ring, after: Ring, rule: fn(Str) -> Bool) -> Bool {
  before.seats.all(seat => after.has(seat.member) or rule(seat.member))
}

fn splits_quietest_link(before: Ring, after: Ring) -> Bool {
  every_newcomer(before, after, newcomer => {
    at = after.position(newcomer) else return false
    overlooked = before.most_overlooked() else return at == 0
    after.watcher_of(overlooked) == newcomer and after.position(overlooked) == at + 1
  })
}

// Whoever could reorder the ring could make themselves anyone's watcher, and read their promises.
// The order also settles who inherits if several leave in one change, and which link wins a tie.
fn keeps_seating_order(before: Ring, after: Ring) -> Bool {
  claim result == after.is_in_same_order(before)

  were_at = after.seats.map(seat => before.position(seat.member))
  for later, later_was in were_at {
    for earlier in 0..later {
      if were_at[earlier] is some(a) and later_was is some(b) and a > b { return false }
    }
  }

  true
}

// This needs no rule of its own, since it follows from the order.
pub proof fn a_watcher_changes_only_as_people_come_and_go(before: Ring, after: Ring, member: Text) {
  require keeps_seating_order(before, after)

  claim if before.watcher_of(member) is some(was) and after.watcher_of(member) is some(watcher) {
    watcher == was or not after.is_present(was) or not before.is_present(watcher)
  }
}
