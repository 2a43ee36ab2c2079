// These tests run the batches by hand, to put other changes between a worker's start and its save.
import time
import ./number { Number }
import ./scope { Contribution, Line }
import ./state { Certificate, Lab }

fn amount(whole: Int) -> Number { Number.read("{whole}") else panic("it's a number") }

fn certify(edit state: State, standard: Str, uncertainty: Int) {
  edition = state.edition(standard) + 1
  state.certificates.insert((standard, edition), Certificate {
    number: "C-{edition}",
    calibrated_on: time.date(Moment.epoch()),
    uncertainty: amount(uncertainty),
    freedom: :infinite,
  })
}

fn save_line(edit state: State, id: Str, standard: Str, sensitivity: Int) {
  contribution = Contribution {
    name: "Reference",
    sensitivity: amount(sensitivity),
    source: :cited(standard),
  }

  line = Line {
    quantity: "DC",
    range: "10 V",
    unit: "V",
    accredited: amount(10),
    contributions: [contribution],
  }

  state.assessments.put(("north", id), Private("north", inputs.of_line(state, line).assess()))
  state.lines.put(("north", id), Private("north", line))
}

// Returns each line's expanded uncertainty after a recheck of the zener, whose worker is overtaken
// by `meanwhile`.
fn overtaken_by(meanwhile: fn(edit State)) -> List<Text> {
  var state = State {}, tx = saved_state.fake_tx("", Moment.epoch())
  state.labs.insert("north", Lab { name: "North" })
  for standard in ["zener", "shunt"] { certify(edit state, standard, 1) }
  for id in ["a", "b"] { save_line(edit state, id, "zener", 1) }
  certify(edit state, "zener", 2)
  expect start(edit state, edit tx, "zener") == 1

  job = NextBatch { lab: "north", recheck: state.rechecks.all().keys()[0].1 }
  computed = compute(inputs_of_next_batch(state, job))
  meanwhile(edit state)
  save_batch(edit state, edit tx, job, computed)

  viewer = access.viewer_for_recheck("north")
  expect recheck_of(state, viewer, job).finished_at is not none
  state.assessments.all().values().map(stored => viewer.open(stored).outcome.expanded_text())
}

test "a worker's answer never replaces a newer one" {
  expect overtaken_by(_ => {}) == ["4.0", "4.0"]
  expect overtaken_by(state => certify(edit state, "zener", 3)) == ["6.0", "6.0"]
  expect overtaken_by(state => save_line(edit state, "a", "zener", 2)) == ["8.0", "4.0"]
  expect overtaken_by(state => save_line(edit state, "a", "shunt", 1)) == ["2.0", "4.0"]
}

test "a line that's removed meanwhile doesn't come back" {
  left = overtaken_by(state => {
    state.lines.remove(("north", "a"))
    state.assessments.remove(("north", "a"))
  })

  expect left == ["4.0"]
}
