// The organizers' setting for when the club's weeks turn.
import calls
import tzdata
import server/backend { Staff }
import ./state { State }

pub data Setting { chosen: Text, choices: List<Text> }

export query setting(_: Staff, db: State) -> Setting {
  Setting { chosen: db.time_zone, choices: tzdata.names() }
}

export mutation choose(_: Staff, edit db: State, zone: Text) {
  if not tzdata.names().has(zone) {
    fail calls.invalid("Choose a zone from the list.", field: "zone")
  }

  db.time_zone = zone
}
