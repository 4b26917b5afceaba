// When each person has been away, which their journal needs even after they've left.
import time { Date }
import ./ring { Ring }
import ./state { State }
import ./weeks { Week }

// This runs after every change, so it sees each way in which a break can end.
pub fn record_ended_breaks(before: Ring, edit db: State, now: Moment) {
  if db.ring == before { return }
  for seat in before.seats {
    if seat.away is some(away) and db.ring.break_of(seat.member) is none {
      db.past_breaks.put((seat.member, away.since), now)
    }
  }
}

data Span { starts: Moment, ends: Moment }

// Returns the Monday of each past week of which they spent more than half on breaks, oldest first.
pub fn weeks_away(db: State, member: Str, now: Moment) -> List<Date> {
  var spans =
    db.past_breaks.all().under(member).map(row => Span { starts: row.key().1, ends: row.value() })
  if db.ring.break_of(member) is some(away) { spans.push(Span { starts: away.since, ends: now }) }
  weeks_mostly_within(spans.sorted_by(span => span.starts), now, db.time_zone)
}

fn weeks_mostly_within(spans: [Span], now: Moment, zone: Str) -> List<Date> {
  first = spans.first() else return []
  weeks.over_since(first.starts, now, zone)
    .filter(week => time_within(spans, week) * 2 > week.ends - week.starts)
    .map(week => week.monday)
}

// Spans overlap if the server's time was set back, and that time counts only once.
fn time_within(spans: [Span], week: Week) -> Duration {
  var total = 0s, counted_to = week.starts
  for span in spans {
    (from, to) = (max(span.starts, counted_to), min(span.ends, week.ends))
    if from < to {
      total += to - from
      counted_to = to
    }
  }

  total
}
