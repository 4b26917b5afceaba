// The organizers' setting for when the club's weeks turn.
import calls { Edit }
import tzdata
import server/backend { Now, Staff }
import ./breaks
import ./state { State }

pub data Setting { chosen: Text, choices: List<Text> }

export query setting(_: Staff, db: State) -> Setting {
  Setting { chosen: db.time_zone, choices: tzdata.names() }
}

// The zone is optional because the form's field can be left empty.
export mutation choose(_: Staff, edit db: State, now: Now, change: Edit<Text?>) -> Text? {
  zone = change.over(db.time_zone) else ""
  if not tzdata.names().has(zone) { fail calls.invalid("Choose a zone from the list.") }
  db.time_zone = zone
  breaks.end_those_due(edit db, now)  // Monday's first hour may be nearly over there.
  zone
}
