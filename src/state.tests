// These tests break each rule on purpose. The mutations never do, so nothing else would notice if
// a rule were weakened or removed.

fn buses() -> Topic {
  Topic { title: "Bus routes", summary: "", opened_at: Moment.epoch() }
}

fn sample_state() -> State {
  var sample = State {}
  sample.topics.insert("buses", buses())
  sample
}

// Returns whether the rules let `user_id` make this edit. "clerk" is the clerk.
fn is_allowed(user_id: Str, make_edit: fn(edit State)) -> Bool {
  before = sample_state()
  role: Role = if user_id == "clerk" { :clerk } else { :member }
  var after = copy before, tx = saved_state.fake_tx(user_id, Moment.epoch(), role.rank())
  make_edit(edit after)
  saved_state.run_rules(before, after, edit tx)
  tx.broken_rule is none
}

test "only the clerk can set someone else's name" {
  expect is_allowed(each("ann", "clerk"), current => current.names.put("ann", "Ann"))
  expect not is_allowed("bo", current => current.names.put("ann", "Ann"))
}

test "only the clerk adds or edits a topic" {
  (id, topic) = (each("buses", "lunch"), Topic { ..buses(), title: "Lunch" })
  expect is_allowed("clerk", current => current.topics.put(id, topic))
  expect not is_allowed("ann", current => current.topics.put(id, topic))
}
