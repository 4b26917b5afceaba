import ./samples { fresh, noted_by, week }

// Returns what this person may do to a promise of Ann's.
fn allowed(saved: Promise, user_id: Str, now: Moment) -> List<Action> {
  Action.all.filter(action => saved.refusal("ann", user_id, action, now) is none)
}

test "what an author may do before, during and after the week" {
  expect allowed(fresh, "ann", week.starts - 1ms) == [:change, :write_note]
  expect allowed(fresh, "ann", each(week.starts, week.ends - 1ms))
    == [:change, :report, :write_note]
  expect allowed(fresh, "ann", week.ends) == [:report, :write_note]
}

test "what a watcher may do before, during and after the week" {
  expect allowed(fresh, "bo", week.starts - 1ms) == [:write_note]
  expect allowed(fresh, "bo", each(week.starts, week.ends - 1ms)) == [:write_note, :mark_kept]
  expect allowed(fresh, "bo", week.ends) == [:write_note, :mark_kept, :mark_missed]
}

test "a promise can be marked missed early only if its author says that they missed it" {
  expect allowed(Promise { ..fresh, report: :missed }, "bo", week.starts).has(:mark_missed)
  expect not allowed(Promise { ..fresh, report: :kept }, "bo", week.starts).has(:mark_missed)
}

test "a watcher's note fixes the words, and the author's own doesn't" {
  expect not allowed(noted_by("bo", 1), "ann", week.starts).has(:change)
  expect allowed(noted_by("ann", 1), "ann", week.starts).has(:change)
}

test "each person may write fifty notes" {
  expect allowed(noted_by("ann", 49), "ann", week.starts).has(:write_note)
  expect not allowed(noted_by("ann", 50), "ann", week.starts).has(:write_note)
  expect allowed(noted_by("ann", 50), "bo", week.starts).has(:write_note)
}
