// Labs, standards and certificates that scenes on several subjects use.
import server/scenarios { TestClient }
import ./bodies { at_points, certificate, cites, expanded, plain, point }
import ./steps { Manager, add_standard, add_standard_with, appoint, register_lab }

// Registers the standard z, and North Lab, whose only manager is Ann. Its line x cites just z, and
// gives 2.0 against a claim of 3.
pub fn north_lab(staff: TestClient) -> Manager {
  _ = add_standard(staff, "z")
  ann = appoint(staff, register_lab(staff, "North Lab"), "ann")
  expect ann.save("x", "3", [cites("z")]).text_at("result.expanded_uncertainty") == "2.0"
  ann
}

// Registers the standards "set", which has two points, and "cell", which has none.
pub fn add_set_and_cell(staff: TestClient) {
  weights =
    certificate("C-1", at_points([point("100g", plain("1", "10")), point("200g", plain("2"))]))
  expect add_standard_with(staff, "set", weights).status() == 201
  printed = certificate("C-1", expanded("4.5", "2.13", "20"))
  expect add_standard_with(staff, "cell", printed).status() == 201
}

// The calibrator's certificate, with expanded uncertainties at 1V and 10V, and maybe a standard one
// at 100V.
pub fn calibrator(number: Str, at_1v: Str, at_100v: Str?, replaces: Str? = none) -> Text {
  var points: List<Text> = [point("1V", expanded(at_1v, "2")), point("10V", expanded("4", "2"))]
  if at_100v is some(uncertainty) { points.push(point("100V", plain(uncertainty))) }
  certificate(number, at_points(points), replaces: replaces)
}

// What a certificate says at a point, and so what becomes of a line that claims 3 and cites only
// it.
pub type Standing = within | over | missing

pub fn certifying(number: Str, standings: [Standing]) -> Text {
  var points: List<Text> = [point("spare", plain("1"))]
  for at, standing in standings {
    if standing is :missing { continue }
    points.push(point("p{at}", plain(if standing is :over { "2" } else { "1" })))
  }

  certificate(number, at_points(points))
}
