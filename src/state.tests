// These tests break each rule in `State.rules` on purpose. The mutations never do, so nothing else
// would notice if a rule were weakened or removed.

const organizer = Role.organizer.rank()
const request = Request { greeting: "", asked_at: Moment.epoch() }

// Returns whether the rules let `user_id` make this edit, starting from a State in which Di is
// waiting.
fn is_allowed(user_id: Str, role: Int = 0, make_edit: fn(edit State)) -> Bool {
  var before = State {}
  before.requests.insert("di", request)
  var after = copy before, tx = saved_state.fake_tx(user_id, Moment.epoch(), role)
  make_edit(edit after)
  saved_state.run_rules(before, after, edit tx)
  tx.broken_rule is none  // It's an Error, whose text() is the rule's message, or else its name.
}

test "only an organizer can set someone else's name" {
  expect is_allowed("ann", current => current.names.put("ann", "Ann"))
  expect not is_allowed("bo", current => current.names.put("ann", "Ann"))
  expect is_allowed("bo", organizer, current => current.names.put("ann", "Ann"))
}

test "nobody asks for a place in another's name" {
  expect is_allowed("ed", current => current.requests.put("ed", request))
  expect not is_allowed("bo", each(0, organizer), current => current.requests.put("ed", request))
  expect not is_allowed("bo", current => current.requests.remove("di"))
  expect is_allowed("bo", organizer, current => current.requests.remove("di"))
}
