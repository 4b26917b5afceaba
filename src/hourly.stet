// What happens with nobody asking: breaks end, and Monday's email goes out. It's checked every
// hour, since the club's time zone can change while the server is running.
import server/backend { Tx }
import server/jobs
import ./breaks
import ./letters
import ./state { database, State }

// The time of the last run is saved under this name, so it has to stay. With another, the first
// start of that release wouldn't make up for the hours that the server was stopped.
const saved_name = "greet the new week"

pub fn run() { jobs.every(database, saved_name, 1h, end_breaks_and_greet) }

// People come back first, so that they get Monday's email even if the server starts late that day.
fn end_breaks_and_greet(edit db: State, edit tx: Tx) {
  breaks.end_those_due(edit db, tx.now)
  letters.greet_new_week(edit db, edit tx)
}
