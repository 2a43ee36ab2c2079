// These tests run the batches by hand, to put other changes between a worker's start and its save.
import time
import server/saved_state
import ./budget { Outcome }
import ./certified { Point, Value }
import ./fixtures { amount, certify, line_citing, save_line }
import ./renames
import ./state { Certificate, Lab, Manager }

fn expanded(outcome: Outcome?) -> Text { (outcome else panic("no point is cited")).expanded_text() }

// Starts a recheck of lines that cite the zener, whose uncertainty has gone from 1 to 2. Each
// line's quantity is its id.
fn start_with(edit state: State, edit tx: Tx, ids: [Text]) -> NextBatch {
  state.labs.insert("north", Lab { name: "North" })
  for standard in ["zener", "shunt"] { certify(edit state, standard, "1") }
  for id in ids {
    save_line(edit state, id, line_citing(["zener"], quantity: id))
  }

  certify(edit state, "zener", "2")
  expect start(edit state, edit tx, "zener") == 1
  NextBatch { lab: "north", recheck: state.rechecks.all().keys()[0].1 }
}

// Returns each line's expanded uncertainty after a recheck of the zener, whose worker is overtaken
// by `meanwhile`.
fn overtaken_by(meanwhile: fn(edit State)) -> List<Text> {
  var state = State {}, tx = saved_state.fake_tx("", Moment.epoch())
  job = start_with(edit state, edit tx, ["a", "b"])
  computed = compute(inputs_of_next_batch(state, job))
  meanwhile(edit state)
  save_batch(edit state, edit tx, job, computed)

  viewer = access.viewer_for_recheck("north")
  expect recheck_of(state, viewer, job).finished_at is not none
  state.assessments.all().values().map(stored => expanded(viewer.open(stored).outcome))
}

fn finish(edit state: State, edit tx: Tx, job: NextBatch) {
  while recheck_of(state, access.viewer_for_recheck("north"), job).finished_at is none {
    save_batch(edit state, edit tx, job, compute(inputs_of_next_batch(state, job)))
  }
}

fn remove_line(edit state: State, id: Str) {
  state.lines.remove(("north", id))
  state.assessments.remove(("north", id))
  walk.forget_line(edit state, "north", id)
}

fn findings_in(state: State) -> List<Finding> {
  state.findings.all().values().map(stored => access.viewer_for_recheck("north").open(stored))
}

fn places_found(state: State) -> List<Text> {
  state.findings.all().keys().map(((_, _, place)) => place)
}

test "a worker's answer never replaces a newer one" {
  expect overtaken_by(_ => {}) == ["4.0", "4.0"]
  expect overtaken_by(state => certify(edit state, "zener", "3")) == ["6.0", "6.0"]
  expect overtaken_by(state => save_line(edit state, "a", line_citing(["zener"], sensitivity: "2")))
    == ["8.0", "4.0"]
  expect overtaken_by(state => save_line(edit state, "a", line_citing(["shunt"]))) == ["2.0", "4.0"]
}

test "a line that's removed meanwhile doesn't come back" {
  left = overtaken_by(state => {
    state.lines.remove(("north", "a"))
    state.assessments.remove(("north", "a"))
  })

  expect left == ["4.0"]
}

test "a finding names the certificate that was used, which may be newer than its recheck's" {
  var state = State {}, tx = saved_state.fake_tx("", Moment.epoch())
  job = start_with(edit state, edit tx, ["a"])
  certify(edit state, "zener", "3")
  save_batch(edit state, edit tx, job, [])
  expect findings_in(state).map(finding => finding.certificate) == ["C-3"]
}

// No route saves such a line now.
test "an older line that cites a standard twice is rechecked once, with independent rows" {
  var state = State {}, tx = saved_state.fake_tx("", Moment.epoch())
  certify(edit state, "zener", "1")
  save_line(edit state, "twice", line_citing(["zener", "zener"]))
  job = start_with(edit state, edit tx, [])
  save_batch(edit state, edit tx, job, [])
  expect findings_in(state) is [found]
    and (expanded(found.previous), expanded(found.outcome)) == ("2.9", "5.7")
    and found.changed_standards == ["zener"]
}

test "an older line that cites a standard twice names it once, when it gains points" {
  var state = State {}, tx = saved_state.fake_tx("", Moment.epoch())
  certify(edit state, "zener", "1")
  save_line(edit state, "twice", line_citing(["zener", "zener"]))
  job = start_with(edit state, edit tx, [])
  value = Value { uncertainty: :standard(amount("1")), freedom: :infinite }
  state.certificates.insert(("zener", state.edition("zener") + 1), Certificate {
    number: "With points",
    calibrated_on: time.date(Moment.epoch()),
    values: :points(Frozen.of([Point { id: "10V", value }])),
  })

  save_batch(edit state, edit tx, job, [])
  expect findings_in(state) is [found]
    and found.outcome is none
    and found.missing_points == ["zener"]
}

test "an older line that cites a standard twice can still be renamed" {
  var before = State {}, tx = saved_state.fake_tx("ann", Moment.epoch())
  before.managers.put(("north", "ann"), Manager {})
  certify(edit before, "zener", "1")
  save_line(edit before, "twice", line_citing(["zener", "zener"]))
  var after = copy before
  renames.move_line(edit after, "north", "twice", "again")
  saved_state.run_rules(before, after, edit tx)
  expect tx.broken_rule is none
}

type Slot = Int where 0 <= it <= 79
type Edit = cite_zener(Slot) | cite_shunt(Slot) | remove(Slot) | upload
type Edits = List<Edit> where it.size <= 6

// No proof follows the walk from one batch to the next. Some ids begin with others, as 1 and 10 do.
test "a recheck finds each citing line once, whatever is edited between its batches" (
  gaps: [Edits; 3],
) {
  var state = State {}, tx = saved_state.fake_tx("", Moment.epoch())
  var untouched = List.filled_by(each(50, 51, 76), i => "{i}")
  job = start_with(edit state, edit tx, untouched)
  viewer = access.viewer_for_recheck("north")

  var batches = 0
  while recheck_of(state, viewer, job).finished_at is none {
    computed = compute(inputs_of_next_batch(state, job))
    for change in gaps.get(batches) else [] {
      match change {
        :cite_zener(slot) =>
          save_line(edit state, "{slot}", line_citing(["zener"], sensitivity: "2"))
        :cite_shunt(slot) => save_line(edit state, "{slot}", line_citing(["shunt"]))
        :remove(slot) => {
          state.lines.remove(("north", "{slot}"))
          state.assessments.remove(("north", "{slot}"))
        }
        :upload => certify(edit state, "zener", "2")
      }

      if change is :cite_zener(slot) | :cite_shunt(slot) | :remove(slot) {
        untouched.retain(id => id != "{slot}")
      }
    }

    save_batch(edit state, edit tx, job, computed)
    batches += 1
    expect batches <= 4
  }

  for id in untouched {
    finding = state.findings.get(("north", job.recheck, id)).map(stored => viewer.open(stored))
    expect finding is some(found)
      and (expanded(found.previous), expanded(found.outcome)) == ("2.0", "4.0")
  }

  expect findings_in(state).all(finding => expanded(finding.outcome) != "2.0")
}

// Lines 00 to 24 have been done when these are renamed.
test "a recheck has each line once, by its old id, wherever renames move it" {
  moves: List<(Text, Text)> = each(
    [("29", "0")],
    [("00", "z")],
    [("29", "z")],
    [("00", "z"), ("29", "00"), ("z", "29")],
    [("29", "0"), ("0", "29")],
    List.filled_by(30, i => (i.zero_pad(2), "{i}a")),
  )

  var state = State {}, tx = saved_state.fake_tx("", Moment.epoch())
  ids = List.filled_by(30, i => i.zero_pad(2))
  job = start_with(edit state, edit tx, ids)
  save_batch(edit state, edit tx, job, [])
  for (from, to) in moves { renames.move_line(edit state, "north", from, to) }
  finish(edit state, edit tx, job)

  expect places_found(state) == ids
  expect findings_in(state)
    .all(found => (expanded(found.previous), expanded(found.outcome)) == ("2.0", "4.0"))
  viewer = access.viewer_for_recheck("north")
  expect state.assessments.all().values().map(stored => expanded(viewer.open(stored).outcome))
    == List.filled(30, "4.0")
  expect state.renames.size() == 0
}

// These slots are on both sides of the end of a batch, and the first and the last start out empty.
const slots: List<Text> = ["0", "00", "24", "25", "49", "50", "z"]

type SlotAt = Int where 0 <= it <= 6
type Move = rename(SlotAt, SlotAt) | add(SlotAt) | remove(SlotAt) | cite_shunt(SlotAt)
type Moves = List<Move> where it.size <= 10

// Each line has a quantity of its own, by which its finding is known. The first lines' is their id.
test "however lines are renamed, added and removed, a recheck misses none and repeats none" (
  gaps: [Moves; 3],
) {
  var state = State {}, tx = saved_state.fake_tx("", Moment.epoch())
  var due = List.filled_by(51, i => i.zero_pad(2))
  job = start_with(edit state, edit tx, due)
  viewer = access.viewer_for_recheck("north")

  var added = 0
  for moves in gaps {
    if recheck_of(state, viewer, job).finished_at is not none { break }
    computed = compute(inputs_of_next_batch(state, job))
    for change in moves {
      match change {
        :rename(from, to) => {
          if state.lines.has(("north", slots[from])) and not state.lines.has(("north", slots[to])) {
            renames.move_line(edit state, "north", slots[from], slots[to])
          }
        }
        :add(at) => if not state.lines.has(("north", slots[at])) {
          added += 1
          save_line(edit state, slots[at], line_citing(["zener"], quantity: "new {added}"))
        }
        :remove(at) | :cite_shunt(at) => {
          (line, _) = viewer.line(state, slots[at]) else continue
          due.retain(id => id != line.quantity)
          if change is :remove(_) {
            remove_line(edit state, slots[at])
          } else {
            save_line(edit state, slots[at], line_citing(["shunt"], quantity: line.quantity))
          }
        }
      }
    }

    save_batch(edit state, edit tx, job, computed)
  }

  finish(edit state, edit tx, job)
  var seen = Set<Text>()
  for row in state.findings.all() {
    found = viewer.open(row.value())
    expect not seen.has(found.quantity) and expanded(found.outcome) == "4.0"
    seen.add(found.quantity)
    if found.quantity.starts_with("new") {
      expect expanded(found.previous) == "4.0"
    } else {
      (_, _, place) = row.key()
      expect place == found.quantity and expanded(found.previous) == "2.0"
    }
  }

  expect due.all(id => seen.has(id))
  for (_, id) in state.lines.all_with_key(it => it.cites, ("zener", "north")).keys() {
    expect viewer.line(state, id) is some((_, now)) and expanded(now.outcome) == "4.0"
  }
}

test "a line that's saved under the new id of a removed one doesn't take that one's place" {
  var state = State {}, tx = saved_state.fake_tx("", Moment.epoch())
  job = start_with(edit state, edit tx, ["a"])
  renames.move_line(edit state, "north", "a", "b")
  remove_line(edit state, "b")
  save_line(edit state, "b", line_citing(["zener"]))
  finish(edit state, edit tx, job)
  expect places_found(state) == ["b"]
}
