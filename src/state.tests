// These tests break each rule in `State.rules` on purpose. The routes never do, so nothing else
// would notice if a rule were weakened or removed.

import server/members
import ./fixtures { amount, assess, certify, line_citing, save_line }
import ./inputs
import ./renames

// Its expanded uncertainty is 2.0.
fn add_finding(edit state: State, id: Str, accredited: Str) {
  line = line_citing(["zener"], accredited: accredited)
  outcome = inputs.of_line(state, line).assess().outcome
  finding = Finding {
    quantity: "DC",
    range: "10 V",
    unit: "V",
    accredited: line.accredited,
    certificate: "C-1",
    previous: outcome,
    outcome,
  }

  state.findings.put(("north", "first", id), Private("north", finding))
}

fn set_counts(edit state: State, recomputed: Int, flagged: Int, unsupported: Int = 0) {
  recheck = Recheck {
    standard: "zener",
    certificate: "C-1",
    started_at: Moment.epoch(),
    recomputed,
    flagged,
    unsupported,
  }

  state.rechecks.put(("north", "first"), Private("north", recheck))
}

fn finish(edit state: State, standard: Str, edition: Int) {
  (certificate, now) = ("C-{edition}", Moment.epoch())
  recheck = Recheck { standard, certificate, started_at: now, finished_at: now }
  state.rechecks.put(("north", "second"), Private("north", recheck))
}

// Ann manages the lab "north", whose line "volts" cites the zener.
fn example() -> State {
  var state = State {}
  state.labs.put("north", Lab { name: "North" })
  state.managers.put(("north", "ann"), Manager {})
  for standard in ["zener", "shunt"] { certify(edit state, standard, "1") }
  save_line(edit state, "volts", line_citing(["zener"]))

  add_finding(edit state, "volts", "3")
  set_counts(edit state, 1, 0)
  state
}

// Returns the name of the rule that this edit of the example breaks, if `user_id` makes it.
fn broken_rule(user_id: Str, make_edit: fn(edit State)) -> Text? {
  before = example()
  role = if user_id == "staff" { staff_role } else { 0 }
  var after = copy before, tx = saved_state.fake_tx(user_id, Moment.epoch(), role: role)
  make_edit(edit after)
  saved_state.run_rules(before, after, edit tx)
  tx.broken_rule.map(broken => "{broken.text()}")
}

test "only staff register labs and choose their managers" {
  rule = "only staff register labs and choose their managers"
  expect broken_rule("staff", state => state.managers.put(("north", "bo"), Manager {})) is none
  expect broken_rule("bo", state => state.managers.put(("north", "bo"), Manager {})) == rule
  expect broken_rule("ann", state => state.labs.put("south", Lab { name: "South" })) == rule
}

// An earlier build may have appointed one, who can still be dismissed.
test "staff aren't appointed as managers" {
  role = each(0, staff_role, staff_role + 1)
  var tx = saved_state.fake_tx("staff", Moment.epoch(), role: staff_role)
  id = members.add_account(edit tx, "bo@example.com", members.no_password(), database).id
  members.set_role(edit tx, id, role, members.allowed_by_app(), database)
  var seated = example()
  seated.managers.put(("north", id), Manager {})

  saved_state.run_rules(seated, example(), edit tx)
  expect tx.broken_rule is none
  saved_state.run_rules(example(), seated, edit tx)
  expect tx.broken_rule.map(broken => "{broken.text()}")
    == if role == 0 { none } else { some("staff aren't appointed as managers") }
}

test "only staff add to the register, and nobody alters it" {
  rule = "only staff add to the register, and nobody alters it"
  expect broken_rule("staff", state => certify(edit state, "shunt", "2")) is none
  expect broken_rule("ann", state => certify(edit state, "shunt", "2")) == rule
  expect broken_rule("staff", state => certify(edit state, "shunt", "2", edition: 1)) == rule
  expect broken_rule("staff", state => state.standards.remove("shunt")) == rule
}

test "a new certificate becomes its standard's current one" {
  expect broken_rule("staff", state => certify(edit state, "shunt", "2", edition: each(0, 3)))
    == "a new certificate becomes its standard's current one"
}

test "only a lab's managers change its lines" {
  line = line_citing(["shunt"])
  expect broken_rule("ann", state => save_line(edit state, "volts", line)) is none
  expect broken_rule(each("bo", "staff", ""), state => save_line(edit state, "volts", line))
    == "only a lab's managers change its lines"
}

test "a line is saved with a result from the current certificates" {
  rule = "a line is saved with a result from the current certificates"
  key: LineKey = ("north", "volts")
  line = line_citing(["shunt"])
  expect broken_rule("ann", state => state.lines.put(key, Private("north", line))) == rule
  expect broken_rule("ann", state => state.lines.put(key, Private("south", line_citing(["zener"]))))
    == rule
  expect broken_rule("ann", state => state.assessments.remove(key)) == rule
  expect broken_rule("", state => assess(edit state, "volts", line)) == rule
}

test "a line keeps an older result only in a rename that changes nothing else" {
  key: LineKey = ("north", "dcv")
  line = line_citing(["zener"])
  stricter = Line { ..line, accredited: amount("1") }
  var before = example(), tx = saved_state.fake_tx("ann", Moment.epoch())
  before.managers.put(("south", "ann"), Manager {})
  save_line(edit before, "amps", line)
  older = before.assessments.get(("north", "volts")) else panic("it's in the example")
  var other = example()
  assess(edit other, "volts", stricter)
  altered = other.assessments.get(("north", "volts")) else panic("it was just put")
  certify(edit before, "zener", "2")

  var after = copy before
  renames.move_line(edit after, "north", "volts", "dcv")
  slip = each(0..=7)
  match slip {
    0 => {}
    1 => after.lines.put(key, Private("north", stricter))
    2 => after.assessments.put(key, altered)
    3 => after.assessments.put(("north", "volts"), older)
    4 => after.assessments.put(("north", "amps"), altered)
    5 => after.lines.put(("north", "volts"), Private("north", line))
    6 => renames.move_line(edit after, "north", "amps", "dci")
    else => {
      after.lines.remove(key)
      after.assessments.remove(key)
      after.lines.put(("south", "dcv"), Private("north", line))
      after.assessments.put(("south", "dcv"), older)
    }
  }

  saved_state.run_rules(before, after, edit tx)
  expect tx.broken_rule.map(broken => "{broken.text()}")
    == if slip == 0 {
      none
    } else {
      some("a line is saved with a result from the current certificates")
    }
}

test "a result changes only with its line or a certificate that it cites" {
  stricter = line_citing(["zener"], accredited: "1")
  expect broken_rule("", state => assess(edit state, "volts", stricter))
    == "a result changes only with its line or a certificate that it cites"
  expect broken_rule("ann", state => save_line(edit state, "volts", stricter)) is none
  after_upload = broken_rule("staff", state => {
    certify(edit state, "zener", "2")
    assess(edit state, "volts", line_citing(["zener"]))
  })

  expect after_upload is none
}

test "rechecks and their findings are kept" {
  rule = "rechecks and their findings are kept"
  expect broken_rule("", state => state.rechecks.remove(("north", "first"))) == rule
  expect broken_rule("", state => state.findings.remove(("north", "first", "volts"))) == rule
}

test "a recheck's counts are those of its findings" {
  rule = "a recheck's counts are those of its findings"
  expect broken_rule("", state => set_counts(edit state, 2, 0)) == rule
  expect broken_rule("", state => set_counts(edit state, 1, 1)) == rule
  expect broken_rule("", state => set_counts(edit state, 1, 0, unsupported: 1)) == rule
  expect broken_rule("", state => add_finding(edit state, "amps", "1")) == rule
  for flagged in 0..=2 {
    broken = broken_rule("", state => {
      add_finding(edit state, "amps", "1")
      set_counts(edit state, 2, flagged)
    })

    expect broken == if flagged == 1 { none } else { some(rule) }
  }
}

test "a finished recheck leaves no line on an older certificate" {
  rule = "a finished recheck leaves no line on an older certificate"
  (standard, edition, is_recomputed, broken) = each<(Str, Int, Bool, Str?)>(
    ("zener", 2, false, some(rule)),
    ("zener", 2, true, none),
    ("zener", 1, false, none),  // The newer certificate has a recheck of its own.
    ("zener", 1, true, none),
    ("zener", 3, true, some(rule)),
    ("shunt", 1, false, none),
  )

  expect broken == broken_rule("staff", state => {
    certify(edit state, "zener", "2")
    if is_recomputed { assess(edit state, "volts", line_citing(["zener"])) }
    finish(edit state, standard, edition)
  })
}

test "a lab has at most 10,000 lines" {
  set_time_limit(120s)
  line = line_citing(["zener"])
  expect broken_rule("ann", state => for i in 1..10_000 { save_line(edit state, "{i}", line) })
    is none
  expect broken_rule("ann", state => for i in 1..10_001 { save_line(edit state, "{i}", line) })
    == "A lab may have up to 10,000 lines."
}

test "a certificate that an older build saved has one standard uncertainty" {
  (calibrated_on, freedom) = (time.date(Moment.epoch()), StatedFreedom.finite(amount("7")))
  saved = CertificateV1 {
    number: "C-1a",
    calibrated_on,
    uncertainty: amount("2"),
    freedom,
    replaces: "C-1",
  }

  expect Certificate.upgrade(saved) == Certificate {
    number: "C-1a",
    calibrated_on,
    values: :single(Value { uncertainty: :standard(amount("2")), freedom }),
    replaces: "C-1",
  }
}
