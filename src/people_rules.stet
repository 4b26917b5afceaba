// Who may change a person's own rows, and the club's time zone. These are part of `State.rules`.
import server/saved_state { Tx }
import ./state { State }

pub fn check(before: State, after: State, is_organizer: Bool, edit tx: Tx) {
  var kept = tx.keeps_rule(
    "only an organizer can set someone else's name",
    is_organizer or after.names.all_changes(before.names, (id, _, _) => id == tx.user_id),
  )
  proved require kept

  kept = tx.keeps_rule(
    "only an organizer sets the time zone",
    is_organizer or after.time_zone == before.time_zone,
  )
  proved require kept

  kept = tx.keeps_rule(
    "only you can set your goal",
    after.goals.all_changes(before.goals, (id, _, row) => {
      id == tx.user_id and (row is none or row?.owner == id)
    }),
  )
  proved require kept

  kept = tx.keeps_rule(
    "only you can turn your emails on or off",
    after.unsubscribed.all_changes(before.unsubscribed, (id, _, _) => id == tx.user_id),
  )
  proved require kept

  kept = tx.keeps_rule(
    "nobody asks for a place in another's name",
    after.requests.all_changes(before.requests, (id, _, request) => {
      id == tx.user_id or (is_organizer and request is none)
    }),
  )
  proved require kept
}
