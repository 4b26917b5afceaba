import ./helpers { monday }

// Each letter is a week: k was kept, m was missed, o is open, and - had no promise.
fn streaks(history: Str, this_week: Int, away: [Int] = []) -> (Int, Int) {
  var entries = List<Entry>()
  for week, letter in history.bytes {
    outcome: Outcome? = match letter {
      'k' => :kept
      'm' => :missed
      else => none
    }

    if letter != '-' { entries.push(Entry { monday: monday(week), outcome }) }
  }

  figures = sum_up(entries, away.map(week => monday(week)), monday(this_week))
  (figures.streak, figures.best_streak)
}

test "a miss or a skipped week ends a streak" {
  expect streaks("", 0) == (0, 0)
  expect streaks("kkkmk", 4) == (1, 3)
  expect streaks("kk-k", 3) == (1, 2)
  expect streaks("kk", 3) == (0, 2)
}

test "a streak lasts through a week that isn't over, and a mark that's late" {
  expect streaks("kk", 2) == (2, 2)
  expect streaks("koko", 3) == (2, 2)
}

test "a promise for next week neither ends a streak nor revives one" {
  expect streaks("kk-o", 2) == (2, 2)
  expect streaks("kk--o", 3) == (0, 2)
}

test "a week away neither ends a streak nor adds to it, and excuses no other week" {
  expect streaks("kk--k", 4, away: [2, 3]) == (3, 3)
  expect streaks("kk", 4, away: [2, 3]) == (2, 2)
  expect streaks("kk--k", 5, away: [1, 3, 4]) == (1, 2)
  expect streaks("kk", 4, away: [1, 2]) == (0, 2)
}

test "a week away that has a promise counts as any other" {
  expect streaks("kkk", 3, away: [1]) == (3, 3)
  expect streaks("kmk", 3, away: [1]) == (1, 1)
}
