// These tests break each rule about promises on purpose. Ann watches Bo, whose promise it is.
import ./promise { Mark, Outcome }
import ./state { PromiseKey, ring_of }
import ./weeks

const week = weeks.containing(Moment.epoch() + 24h * 30, "UTC")
const fresh = Promise { week, words: "Run twice" }
const reworded = Promise { week, words: "Run once" }

fn is_allowed(
  user_id: Str,
  old_promise: Promise?,
  new_promise: Promise?,
  now: Moment = week.starts,
  owner: Str = "bo",
  members: Str = "ann bo cy",
) -> Bool {
  key: PromiseKey = ("bo", week.monday)
  var before = State { ring: ring_of(members) }
  if old_promise is some(saved) { before.promises.put(key, Private("bo", saved)) }
  var after = copy before, tx = saved_state.fake_tx(user_id, now)
  after.promises.remove(key)
  if new_promise is some(saved) { after.promises.put(key, Private(owner, saved)) }
  if user_id == "ann" and gains_note_or_mark(old_promise, new_promise) {
    after.ring.check_in_on("bo", now)
  }

  saved_state.run_rules(before, after, edit tx)
  tx.broken_rule is none
}

fn marked_by(watcher: Str, outcome: Outcome = :kept) -> Promise {
  Promise { ..fresh, mark: Mark { outcome, watcher, at: week.starts } }
}

fn noted_by(writer: Str, count: Int = 1) -> Promise {
  Promise { ..fresh, notes: List.filled(count, Note { writer, text: "Hi", at: week.starts }) }
}

test "a promise belongs to its author" { expect not is_allowed("bo", none, fresh, owner: "cy") }

test "a promise is saved under its own week" {
  expect not is_allowed("bo", none, Promise { ..fresh, week: weeks.containing(week.ends, "UTC") })
}

test "only a member of the ring makes a promise, though a leaver keeps theirs" {
  expect not is_allowed("bo", none, fresh, members: "ann cy")
  expect is_allowed("bo", fresh, reworded, members: "ann cy")
}

test "no promise is made for a week that's over" {
  expect is_allowed("bo", none, fresh, now: week.ends - 1ms)
  expect not is_allowed("bo", none, fresh, now: week.ends)
}

test "only its author writes a promise" {
  expect is_allowed("bo", none, fresh) and is_allowed("bo", fresh, reworded)
  expect not is_allowed("ann", none, fresh) and not is_allowed("ann", fresh, reworded)
  expect not is_allowed("ann", fresh, none)
  expect not is_allowed("ann", fresh, Promise { ..fresh, report: :missed })
}

test "a promise stands once it's witnessed or due" {
  expect is_allowed("bo", noted_by("bo"), none) and not is_allowed("bo", noted_by("ann"), none)
  expect not is_allowed("bo", fresh, reworded, now: week.ends)
  expect not is_allowed("bo", fresh, Promise { ..fresh, week: weeks.containing(week.ends, "UTC") })
}

test "only the current watcher marks a promise" {
  expect is_allowed("ann", fresh, marked_by("ann"))
  other = each("bo", "cy")
  expect not is_allowed(other, fresh, marked_by(other))
    and not is_allowed("ann", fresh, marked_by(other))
}

test "a promise isn't marked early" {
  expect is_allowed("ann", fresh, marked_by("ann", :missed), now: week.ends)
  expect not is_allowed("ann", fresh, marked_by("ann", :missed), now: week.ends - 1ms)
  expect not is_allowed("ann", fresh, marked_by("ann"), now: week.starts - 1ms)
}

test "a marked promise never changes" {
  expect not is_allowed("ann", marked_by("ann", :missed), marked_by("ann"))
  expect not is_allowed("bo", marked_by("ann", :missed), none)
}

test "a note is its writer's own, and stays" {
  expect is_allowed("ann", fresh, noted_by("ann"))
  expect not is_allowed("bo", fresh, noted_by("ann"))
    and not is_allowed("cy", fresh, noted_by("cy"))
  expect not is_allowed("bo", noted_by("ann"), each(fresh, noted_by("bo")))
}

test "nobody adds more than fifty notes to a promise" {
  writer = each("ann", "bo")
  expect is_allowed(writer, noted_by(writer, 49), noted_by(writer, 50))
  expect not is_allowed(writer, noted_by(writer, 50), noted_by(writer, 51))
}
