// These tests break each rule about promises on purpose. Ann watches Bo, whose promise it is.
import ./samples { fresh, marked_by, noted_by, ring_of, week }
import ./state { PromiseKey }
import ./weeks

const reworded = Promise { week, words: "Run once" }

fn rule_broken_by(
  user_id: Str,
  old_promise: Promise?,
  new_promise: Promise?,
  now: Moment = week.starts,
  owner: Str = "bo",
  members: Str = "ann bo cy",
) -> Text? {
  key: PromiseKey = ("bo", week.monday)
  var before = State { ring: ring_of(members) }
  if old_promise is some(saved) { before.promises.put(key, Private("bo", saved)) }
  var after = copy before, tx = saved_state.fake_tx(user_id, now)
  after.promises.remove(key)
  if new_promise is some(saved) { after.promises.put(key, Private(owner, saved)) }
  if user_id == "ann" and gains_note_or_mark(old_promise, new_promise) {
    after.ring.check_in_on("bo", now)
  }

  saved_state.run_rules(before, after, edit tx)
  tx.broken_rule.map(broken => Text(broken.text()))
}

test "a promise belongs to its author" {
  rule = "a promise belongs to its author"
  expect rule_broken_by("bo", none, fresh, owner: "cy") == rule
}

test "a promise is saved under its own week" {
  rule = "a promise is saved under its author and its week"
  expect rule_broken_by("bo", none, Promise { ..fresh, week: weeks.containing(week.ends, "UTC") })
    == rule
}

test "someone who has left or is away makes no promise, but keeps theirs" {
  rule = "only a member who is present makes a promise"
  members = each("ann cy", "ann -bo cy")
  expect rule_broken_by("bo", none, fresh, members: members) == rule
  expect rule_broken_by("bo", fresh, reworded, members: members) is none
}

test "no promise is made for a week that's over" {
  rule = "no promise is made for a week that's over"
  expect rule_broken_by("bo", none, fresh, now: week.ends - 1ms) is none
  expect rule_broken_by("bo", none, fresh, now: week.ends) == rule
}

test "only its author writes a promise" {
  rule = "only its author writes a promise"
  expect rule_broken_by("bo", none, fresh) is none
  expect rule_broken_by("bo", fresh, reworded) is none
  expect rule_broken_by("ann", none, fresh) == rule
  expect rule_broken_by("ann", fresh, reworded) == rule
  expect rule_broken_by("ann", fresh, none) == rule
  expect rule_broken_by("ann", fresh, Promise { ..fresh, report: :missed }) == rule
}

test "a promise stands once it's witnessed or due" {
  rule = "a promise stands once it's witnessed or due"
  expect rule_broken_by("bo", noted_by("bo"), none) is none
  expect rule_broken_by("bo", noted_by("ann"), none) == rule
  expect rule_broken_by("bo", fresh, reworded, now: week.ends) == rule
  expect rule_broken_by("bo", fresh, Promise { ..fresh, week: weeks.containing(week.ends, "UTC") })
    == rule
}

test "only the current watcher marks a promise" {
  rule = "only the current watcher marks a promise"
  expect rule_broken_by("ann", fresh, marked_by("ann")) is none
  other = each("bo", "cy")
  expect rule_broken_by(other, fresh, marked_by(other)) == rule
  expect rule_broken_by("ann", fresh, marked_by(other)) == rule
}

test "a promise isn't marked early" {
  rule = "a promise isn't marked early"
  expect rule_broken_by("ann", fresh, marked_by("ann", :missed), now: week.ends) is none
  expect rule_broken_by("ann", fresh, marked_by("ann", :missed), now: week.ends - 1ms) == rule
  expect rule_broken_by("ann", fresh, marked_by("ann"), now: week.starts - 1ms) == rule
}

test "a marked promise never changes" {
  rule = "a marked promise never changes"
  expect rule_broken_by("ann", marked_by("ann", :missed), marked_by("ann")) == rule
  expect rule_broken_by("bo", marked_by("ann", :missed), none) == rule
}

test "a note is its writer's own, and stays" {
  rule = "a note is its writer's own, and stays"
  expect rule_broken_by("ann", fresh, noted_by("ann")) is none
  expect rule_broken_by("bo", fresh, noted_by("ann")) == rule
  expect rule_broken_by("cy", fresh, noted_by("cy")) == rule
  expect rule_broken_by("bo", noted_by("ann"), each(fresh, noted_by("bo"))) == rule
}

test "nobody adds more than fifty notes to a promise" {
  rule = "nobody adds more than fifty notes to a promise"
  writer = each("ann", "bo")
  expect rule_broken_by(writer, noted_by(writer, 49), noted_by(writer, 50)) is none
  expect rule_broken_by(writer, noted_by(writer, 50), noted_by(writer, 51)) == rule
}
