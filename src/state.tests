// These tests break each rule in `State.rules` on purpose. The routes never do, so nothing else
// would notice if a rule were weakened or removed.

import ./number { Number }

fn amount(text: Str) -> Number { Number.read(text) else panic("it's a number") }

fn certify(edit state: State, standard: Str, edition: Int, uncertainty: Str) {
  state.standards.put(standard, Standard { name: standard, unit: "V" })
  state.certificates.put((standard, edition), Certificate {
    number: "C-{edition}",
    calibrated_on: time.date(Moment.epoch()),
    uncertainty: amount(uncertainty),
    freedom: :infinite,
  })
}

// Ann manages the lab "north".
fn example() -> State {
  var state = State {}
  state.labs.put("north", Lab { name: "North" })
  state.managers.put(("north", "ann"), Manager {})
  for standard in ["zener", "shunt"] { certify(edit state, standard, 1, "1") }
  state
}

// Returns the name of the rule that this edit of the example breaks, if `user_id` makes it.
fn broken_rule(user_id: Str, make_edit: fn(edit State)) -> Text? {
  before = example()
  role = if user_id == "staff" { staff_role } else { 0 }
  var after = copy before, tx = saved_state.fake_tx(user_id, Moment.epoch(), role: role)
  make_edit(edit after)
  saved_state.run_rules(before, after, edit tx)
  tx.broken_rule.map(broken => "{broken.text()}")
}

test "only staff register labs and choose their managers" {
  rule = "only staff register labs and choose their managers"
  expect broken_rule("staff", state => state.managers.put(("north", "bo"), Manager {})) is none
  expect broken_rule("bo", state => state.managers.put(("north", "bo"), Manager {})) == rule
  expect broken_rule("ann", state => state.labs.put("south", Lab { name: "South" })) == rule
}

test "only staff add to the register, and nobody alters it" {
  rule = "only staff add to the register, and nobody alters it"
  expect broken_rule("staff", state => certify(edit state, "shunt", 2, "2")) is none
  expect broken_rule("ann", state => certify(edit state, "shunt", 2, "2")) == rule
  expect broken_rule("staff", state => certify(edit state, "shunt", 1, "2")) == rule
  expect broken_rule("staff", state => state.standards.remove("shunt")) == rule
}
