// What's proved of every change that a route or a job can make. None of this runs.
import server/private_rows { Private }
import ./inputs
import ./scope { Assessment, Line }
import ./state { Certificates, State }

// A line that's saved or recomputed has the result that the current certificates give it.
pub spec fn saves_current_results(before: State, after: State) -> Bool {
  every key: (Text, Text) {
    (line, assessment) = (after.lines.row(key), after.assessments.row(key))
    is_untouched = line == before.lines.row(key) and assessment == before.assessments.row(key)
    is_untouched or is_current(line, assessment, after.certificates)
  }
}

pub spec fn is_current(
  line: Private<Line>?,
  assessment: Private<Assessment>?,
  certificates: Certificates,
) -> Bool {
  saved = opened(line) else return true
  opened(assessment) is some(found) and inputs.is_current(found.outcome, certificates, saved)
}

pub spec fn opened<T: Copy>(stored: Private<T>?) -> T? {
  row = try stored
  row.read(private_rows.read_as(row.owner))
}
