// Values and rows for the tests that run no server. Lines are saved in the lab "north".
import time
import server/private_rows { Private }
import ./certified { Value }
import ./inputs
import ./number { Number }
import ./scope { Contribution, Line }
import ./state { Certificate, Standard, State }

pub fn amount(text: Str) -> Number { Number.read(text) else panic("it's a number") }

// Gives the standard its next certificate, or the one of that `edition`.
pub fn certify(edit state: State, standard: Str, uncertainty: Str, edition: Int? = none) {
  chosen = edition else (state.edition(standard) + 1)
  state.standards.put(standard, Standard { name: standard, unit: "V" })
  state.certificates.put((standard, chosen), Certificate {
    number: "C-{chosen}",
    calibrated_on: time.date(Moment.epoch()),
    values: :single(Value { uncertainty: :standard(amount(uncertainty)), freedom: :infinite }),
  })
}

pub fn line_citing(
  standards: [Text],
  sensitivity: Str = "1",
  accredited: Str = "10",
  quantity: Str = "DC",
) -> Line {
  contributions = standards.map(standard => Contribution {
    name: "Reference",
    sensitivity: amount(sensitivity),
    source: :cited(standard, none),
  })

  Line { quantity, range: "10 V", unit: "V", accredited: amount(accredited), contributions }
}

pub fn save_line(edit state: State, id: Str, line: Line) {
  state.lines.put(("north", id), Private("north", line))
  assess(edit state, id, line)
}

// Saves the line's result from the current certificates, and not the line itself.
pub fn assess(edit state: State, id: Str, line: Line) {
  assessment = inputs.of_line(state, line).assess()
  state.assessments.put(("north", id), Private("north", assessment))
}
