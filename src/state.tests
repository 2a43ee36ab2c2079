// These tests break each rule in `State.rules` on purpose. The routes never do, so nothing else
// would notice if a rule were weakened or removed.

// Ann manages the lab "north".
fn example() -> State {
  var state = State {}
  state.labs.put("north", Lab { name: "North" })
  state.managers.put(("north", "ann"), Manager {})
  state
}

// Returns the name of the rule that this edit of the example breaks, if `user_id` makes it.
fn broken_rule(user_id: Str, make_edit: fn(edit State)) -> Text? {
  before = example()
  role = if user_id == "staff" { staff_role } else { 0 }
  var after = copy before, tx = saved_state.fake_tx(user_id, Moment.epoch(), role: role)
  make_edit(edit after)
  saved_state.run_rules(before, after, edit tx)
  tx.broken_rule.map(broken => "{broken.text()}")
}

test "only staff register labs and choose their managers" {
  rule = "only staff register labs and choose their managers"
  expect broken_rule("staff", state => state.managers.put(("north", "bo"), Manager {})) is none
  expect broken_rule("bo", state => state.managers.put(("north", "bo"), Manager {})) == rule
  expect broken_rule("ann", state => state.labs.put("south", Lab { name: "South" })) == rule
}
