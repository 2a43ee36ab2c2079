// Reading replies and downloads as text that a scene can compare.
import csv
import server/scenarios { Reply }

pub fn refusal(reply: Reply) -> Text { "{reply.status()} {reply.text_at("error")}" }

// A result's two uncertainties, degrees of freedom, coverage factor and flag, in the reply's order.
pub fn result_of(line: Reply) -> Text {
  names = [
    "combined_uncertainty",
    "effective_degrees_of_freedom",
    "coverage_factor",
    "expanded_uncertainty",
    "flagged",
  ]

  names.map(name => line.json_at("result.{name}").replace("\"", "")).join(" ")
}

pub fn rows_of(sheet: Reply) -> List<Text> {
  csv.rows(sheet.body.trim_prefix("\u{feff}"), ',').map(row => row.join("|"))
}

// Returns a download's rows, from the column after the certificate's.
pub fn results_in(sheet: Reply) -> List<Text> {
  rows_of(sheet)[1..].map(row => row.split('|').list()[5..].join("|"))
}

// Returns the ids of a download's lines.
pub fn listed_in(sheet: Reply) -> List<Text> { rows_of(sheet)[1..].map(row => "{row.cut('|').0}") }
