// Reading replies and downloads as text that a scene can compare.
import csv
import server/scenarios { Reply }

pub fn refusal(reply: Reply) -> Text { "{reply.status()} {reply.text_at("error")}" }

// A result's two uncertainties, degrees of freedom, coverage factor and flag, in the reply's order.
pub fn result_of(line: Reply) -> Text {
  names = [
    "combined_uncertainty",
    "effective_degrees_of_freedom",
    "coverage_factor",
    "expanded_uncertainty",
    "flagged",
  ]

  names.map(name => line.json_at("result.{name}").replace("\"", "")).join(" ")
}

fn table_of(sheet: Reply) -> List<List<Text>> { csv.rows(sheet.body.trim_prefix("\u{feff}"), ',') }

// Returns a download's header and rows, each with bars between its cells.
pub fn rows_of(sheet: Reply) -> List<Text> { table_of(sheet).map(row => row.join("|")) }

// Returns a download's rows, each with its cells under their columns' names.
pub fn cells_by_column(sheet: Reply) -> List<Map<Text, Text>> {
  rows = table_of(sheet)
  rows[1..].map(row => Map.of_pairs(List.filled_by(row.size, at => (rows[0][at], row[at]))))
}

// Returns a download's rows, from the column after the certificate's.
pub fn results_in(sheet: Reply) -> List<Text> {
  rows = table_of(sheet)
  certificate = rows[0].find("certificate") else panic("the download has that column")
  rows[1..].map(row => row[certificate + 1..].join("|"))
}

// Returns the ids of a download's lines.
pub fn listed_in(sheet: Reply) -> List<Text> { cells_by_column(sheet).map(cells => cells["line"]) }
