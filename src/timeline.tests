import ./helpers { monday, week_number }

test "if an earlier release admitted its owner, a journal begins with what's known of them" {
  now = monday(5).start_of_day()
  expect first_week(State {}, "ann", [monday(3), monday(2)], now) == monday(2)
  expect first_week(State {}, "ann", [monday(6)], now) == monday(5)
}

test "a row has no week from before the first, and no more than its limit" {
  (first, limit, over, begun) = each<(Int, Int, List<Int>, List<Int>)>(
    (5, 6, [], [5]),
    (3, 6, [3, 4], [3, 4, 5]),
    (0, 2, [3, 4], [4, 5]),
  )

  past = Timeline {
    promises: [],
    weeks_away: [],
    entries: [],
    first_monday: monday(first),
    this_monday: monday(5),
  }

  expect past.through_last_week(limit).map(week => week_number(week.monday)) == over
  expect past.through_this_week(limit).map(week => week_number(week.monday)) == begun
}
