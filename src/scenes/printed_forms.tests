// The forms in which a certificate or a row may give its uncertainty.
import server/scenarios
import ./helpers/bodies { certificate, cites, expanded, half_width, plain, repeatability, states }
import ./helpers/replies { result_of }
import ./helpers/steps {
  add_standard, add_standard_with, crash_and_restart, log_in, new_lab, upload, with_server,
}

with scenarios

test "a printed form is divided without rounding, and is shown as it was sent" {
  with_server(() => {
    staff = log_in("staff")
    ann = new_lab(staff, "ann")
    printed = certificate("C-1", expanded("4.5", "2.13", "20"))
    expect add_standard_with(staff, "cell", printed).json_at("certificate") == printed
    expect result_of(ann.save("a", "4.5", [cites("cell")])) == "2.11267 20 2.13 4.5 false"

    boxes = List.filled(3, states(half_width("1", "rectangular")))
    expect result_of(ann.save("b", "2", boxes)) == "1.00000 infinite 2.00 2.0 false"
    mixed: List<Text> = [
      states(half_width("6", "triangular")),
      states(half_width("2", "u_shaped")),
      states(expanded("3", "3")),
    ]
    expect result_of(ann.save("c", "6", mixed)) == "3.00000 infinite 2.00 6.0 false"

    next = certificate("C-2", expanded("3", "1"))
    expect upload(staff, "cell", next).json_at("certificate") == next
    ann.wait_for_rechecks()
    crash_and_restart()
    expect result_of(ann.line("a")) == "3.00000 infinite 2.00 6.0 true"
    expect ann.line("c").json_at("line.budget") == "[{mixed.join(",")}]"
    expect staff.get("/standards/cell/certificates").json_at("items") == "[{next},{printed}]"
  })
}

const form_members: List<Text> = [
  `"standard_uncertainty":1`,
  `"expanded_uncertainty":2`,
  `"coverage_factor":2`,
  `"half_width":1`,
  `"distribution":"rectangular"`,
  `"degrees_of_freedom":3`,
]

// Each bit of `chosen` stands for one of the members, from the lowest.
test "of all mixtures of members, only one whole form with its degrees of freedom is taken" {
  with_server(() => {
    staff = log_in("staff")
    ann = new_lab(staff, "ann")
    _ = add_standard(staff, "cell")
    for chosen in 1..64 {
      members = List
        .filled_by(6, bit => bit)
        .filter(bit => ((chosen >> bit) & 1) == 1)
        .map(bit => form_members[bit])
        .join(",")
      for_certificate = if chosen is 0b100001 | 0b100110 { 201 } else { 400 }
      for_row = if chosen == 0b111000 { 201 } else { for_certificate }
      sent = certificate("D-{chosen}", members)
      expect upload(staff, "cell", sent).status() == for_certificate
      expect add_standard_with(staff, "{chosen}", sent).status() == for_certificate
      expect ann.save("{chosen}", "1", [states(members)]).status() == for_row
      expect ann.save("cited", "1", [states(`"standard":"cell",` + members)]).status() == 400
    }
  })
}

test "a form that's impossible or lacks a member is refused, and the member is named" {
  with_server(() => {
    staff = log_in("staff")
    ann = new_lab(staff, "ann")
    wrong: List<(Text, Text)> = [
      (expanded("1", "0.5"), "coverage_factor"),
      (expanded("0", "2"), "expanded_uncertainty"),
      (half_width("1", "normal"), "distribution"),
      (half_width("-1", "u_shaped"), "half_width"),
      (`"standard_uncertainty":1`, "degrees_of_freedom"),
      (`"degrees_of_freedom":1`, "standard_uncertainty"),
      (plain("1") + `,"coverage":2`, "coverage"),
    ]

    for (members, name) in wrong {
      row = ann.save("volts", "1", [repeatability, states(members)])
      expect row.status() == 400 and row.text_at("field") == "budget[1].{name}"
      first = add_standard_with(staff, "cell", certificate("C-1", members))
      expect first.status() == 400 and first.text_at("field") == "certificate.{name}"
    }
  })
}
