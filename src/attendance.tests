import ./helpers { monday }

fn at_hour(hour: Int) -> Moment { monday(0).start_of_day() + 1h * hour }

fn weeks_for(hours: [(Int, Int)], now: Int = 999, zone: Str = "UTC") -> List<Date> {
  spans = hours.map(((from, to)) => Span { starts: at_hour(from), ends: at_hour(to) })
  weeks_mostly_within(spans, at_hour(now), zone)
}

test "exactly half of a week isn't enough, and several breaks add up" {
  expect weeks_for([(84, 252)]).is_empty()
  expect weeks_for([(83, 253)]) == [monday(0), monday(1)]
  expect weeks_for([(0, 40), (100, 145)]) == [monday(0)]
}

test "a week isn't away until it's over" {
  expect weeks_for([(0, 160)], now: 167).is_empty()
  expect weeks_for([(0, 160)], now: 168) == [monday(0)]
}

test "84 hours are more than half of a week in which the clocks go forward" {
  expect weeks_for([(173, 257)], zone: "America/New_York") == [monday(1)]
}

test "the weeks away agree with a count of their hours" (drawn: List<(u8, i8)>) {
  hours = drawn.map(((from, length)) => (Int(from) * 2, Int(from) * 2 + length)).sorted()
  away = [0, 1, 2, 3].filter(week => {
    all_hours = List.filled_by(168, i => week * 168 + i)
    all_hours.count(hour => hours.any(((from, to)) => from <= hour < to)) > 84
  })

  expect weeks_for(hours) == away.map(week => monday(week))
}
