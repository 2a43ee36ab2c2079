// The JSON of certificates, lines and budgets' rows, for scenes to send. Members are in the order
// that the server writes them, so a reply can be compared with what was sent.

import json

// `values` comes from `plain`, `expanded` or `at_points`.
pub fn certificate(
  number: Str,
  values: Str,
  date: Str = "2027-02-01",
  replaces: Str? = none,
) -> Text {
  correction = replaces.map(mistaken => ",\"replaces\":\"{mistaken}\"") else ""
  "\{\"number\":\"{number}\",\"calibrated_on\":\"{date}\",{values}{correction}}"
}

pub fn at_points(points: [Text]) -> Text { "\"points\":[{points.join(",")}]" }

pub fn point(id: Str, form: Str) -> Text { "\{\"point\":\"{id}\",{form}}" }

// Each of these three returns a form: the members for an uncertainty and its degrees of freedom.
pub fn plain(uncertainty: Str, freedom: Str = "infinite") -> Text {
  "\"standard_uncertainty\":\"{uncertainty}\",\"degrees_of_freedom\":\"{freedom}\""
}

pub fn expanded(uncertainty: Str, factor: Str, freedom: Str = "infinite") -> Text {
  "\"expanded_uncertainty\":\"{uncertainty}\",\"coverage_factor\":\"{factor}\","
    + "\"degrees_of_freedom\":\"{freedom}\""
}

pub fn half_width(amount: Str, distribution: Str) -> Text {
  "\"half_width\":\"{amount}\",\"distribution\":\"{distribution}\","
    + "\"degrees_of_freedom\":\"infinite\""
}

pub fn line_body(
  accredited: Str,
  budget: [Text],
  quantity: Str = "DC voltage",
  range: Str = "1 V to 10 V",
) -> Text {
  "\{\"quantity\":{json.quote(quantity)},\"range\":{json.quote(range)},\"unit\":\"µV\","
    + "\"accredited_claim\":{accredited},\"budget\":[{budget.join(",")}]}"
}

pub fn cites(standard: Str, sensitivity: Str = "1") -> Text {
  row("Reference", sensitivity, "\"standard\":\"{standard}\"")
}

pub fn cites_point(standard: Str, id: Str, sensitivity: Str = "1") -> Text {
  row("Reference", sensitivity, "\"standard\":\"{standard}\",\"point\":\"{id}\"")
}

pub fn states(form: Str, sensitivity: Str = "1") -> Text { row("Stated", sensitivity, form) }

// A row for scenes that just need one which cites no standard.
pub const repeatability = states(plain("1", "3"), "-1")

fn row(name: Str, sensitivity: Str, source: Str) -> Text {
  "\{\"name\":\"{name}\",\"sensitivity\":\"{sensitivity}\",{source}}"
}

// Adds spaces after the JSON, to make it this many bytes.
pub fn spaced_to(size: Int, body: Str) -> Text { body + " ".repeat(size - body.size) }
