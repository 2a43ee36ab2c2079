// The JSON of certificates and of budgets' rows, for scenes to send.
import json

pub fn certificate(
  number: Str,
  uncertainty: Str,
  freedom: Str = "infinite",
  date: Str = "2027-02-01",
  replaces: Str? = none,
) -> Text {
  fields = json.object()
    .put("number", number)
    .put("calibrated_on", date)
    .put("standard_uncertainty", uncertainty)
    .put("degrees_of_freedom", freedom)
  if replaces is some(mistaken) {
    fields.put("replaces", mistaken).finish()
  } else {
    fields.finish()
  }
}

// These three return the members that give an uncertainty and its degrees of freedom.
pub fn plain(uncertainty: Str, freedom: Str = "infinite") -> Text {
  "\"standard_uncertainty\":\"{uncertainty}\",\"degrees_of_freedom\":\"{freedom}\""
}

pub fn expanded(uncertainty: Str, factor: Str, freedom: Str = "infinite") -> Text {
  "\"expanded_uncertainty\":\"{uncertainty}\",\"coverage_factor\":\"{factor}\","
    + "\"degrees_of_freedom\":\"{freedom}\""
}

pub fn half_width(amount: Str, distribution: Str) -> Text {
  "\"half_width\":\"{amount}\",\"distribution\":\"{distribution}\",\"degrees_of_freedom\":\"infinite\""
}

pub fn certificate_with(number: Str, members: Str, date: Str = "2027-02-01") -> Text {
  "\{\"number\":\"{number}\",\"calibrated_on\":\"{date}\",{members}}"
}

pub fn point(id: Str, members: Str) -> Text { "\{\"point\":\"{id}\",{members}}" }

pub fn with_points(number: Str, points: [Text], replaces: Str? = none) -> Text {
  correction = replaces.map(mistaken => ",\"replaces\":\"{mistaken}\"") else ""
  certificate_with(number, "\"points\":[{points.join(",")}]{correction}")
}

pub fn row_with(members: Str) -> Text { "\{\"name\":\"Row\",\"sensitivity\":\"1\",{members}}" }

pub fn cites(standard: Str, sensitivity: Str = "1") -> Text {
  json.object()
    .put("name", "Reference")
    .put("sensitivity", sensitivity)
    .put("standard", standard)
    .finish()
}

pub fn cites_point(standard: Str, id: Str, sensitivity: Str = "1") -> Text {
  json.object()
    .put("name", "Reference")
    .put("sensitivity", sensitivity)
    .put("standard", standard)
    .put("point", id)
    .finish()
}

pub fn states(uncertainty: Str, freedom: Str) -> Text {
  json.object()
    .put("name", "Repeatability")
    .put("sensitivity", "-1")
    .put("standard_uncertainty", uncertainty)
    .put("degrees_of_freedom", freedom)
    .finish()
}
