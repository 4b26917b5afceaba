fn moment(text: Str) -> Moment { time.parse(text) else panic("that isn't a time") }

test "a week turns at midnight in the club's zone" {
  (last_second, midnight) = (moment("2027-03-08T04:59:59Z"), moment("2027-03-08T05:00:00Z"))
  week = containing(last_second, "America/New_York")
  expect week.monday.text() == "2027-03-01"
  expect week.timing(last_second) is :running and week.timing(midnight) is :over
  expect containing(last_second, "UTC").monday.text() == "2027-03-08"
}

test "the week in which the clocks go forward is an hour short" {
  week = containing(moment("2027-03-10T12:00:00Z"), "America/New_York")
  expect week.ends - week.starts == 167h
}

test "this week is running, and the next begins as it ends" (hours: u16) {
  now = moment("2027-01-01T00:00:00Z") + 1h * Int(hours)
  [this_week, next_week] = this_and_next(now, each("UTC", "Pacific/Kiritimati", "America/Santiago"))
    else panic("there are two")
  expect this_week.timing(now) is :running and next_week.timing(now) is :ahead
  expect next_week.starts == this_week.ends
}

// The proofs take these weeks as given. The dates are near changes of the clocks, and New Year.
test "in every zone that can be chosen, a week runs from one Monday to the next" {
  date = each("2027-03-14", "2027-03-28", "2027-04-04", "2027-09-05", "2027-10-31", "2028-01-01")
  noon = moment("{date}T12:00:00Z")
  for name in tzdata.names() {
    (zone, week) = (tzdata.load(name) else never, containing(noon, name))
    expect week.starts <= noon < week.ends and 166h <= week.ends - week.starts <= 170h
    expect zone.to_local(week.starts).date == week.monday
    for turn in [week.starts, week.ends] {
      expect zone.to_local(turn).date.weekday() == 1
      expect zone.to_local(turn - 1ms).date.weekday() == 7
    }
  }
}
