// Lines that cite what the current certificate doesn't give.
import tasks
import server/scenarios { checkpoint, wait }
import ./helpers/bodies { at_points, certificate, cites, cites_point, plain, point }
import ./helpers/inbox { all_mail, entry, mail_after_upload }
import ./helpers/replies { result_of, results_in }
import ./helpers/samples { Standing, calibrator, certifying, north_lab }
import ./helpers/steps {
  add_standard, add_standard_with, crash_and_restart, log_in, new_lab, upload, with_server,
}

with scenarios

test "a certificate's points are rechecked together, and a line whose point goes is unsupported" {
  (restored, result, subject, verdict) = each(
    ("20", "20.0000|infinite|2.00|40|50|false", "back within", "  40 µV is within 50"),
    ("30", "30.0000|infinite|2.00|60|50|true", "over", "  60 µV exceeds 50"),
  )

  with_server(() => {
    staff = log_in("staff")
    ann = new_lab(staff, "ann")
    first = calibrator("C-1", "1", "20")
    _ = add_standard_with(staff, "cal", first)
    expect ann.client.get("/standards").json_at("items.0.certificate") == first
    for (id, cited, accredited, expected) in [
      ("a", "1V", "1.2", "1.0"),
      ("b", "10V", "5", "4.0"),
      ("c", "100V", "50", "40"),
    ] {
      saved = ann.save(id, accredited, [cites_point("cal", cited)])
      expect saved.text_at("result.expanded_uncertainty") == expected
      expect saved.json_at("result.missing_points") == "[]"
    }

    expect mail_after_upload(staff, "cal", calibrator("C-2", "1.5", "30")).subject
      == "ann's lab: 2 lines over the accredited claim"
    expect ann.rechecks().int_at("items.size") == 1
    before = ann.download()
    expect results_in(before) == [
      "0.750000|infinite|2.00|1.5|1.2|true|1.0|false|cal|",
      "2.00000|infinite|2.00|4.0|5|false|4.0|false|cal|",
      "30.0000|infinite|2.00|60|50|true|40|false|cal|",
    ]

    dropped = mail_after_upload(staff, "cal", calibrator("C-3", "1", none))
    expect dropped.subject == "ann's lab: 1 line without a certified point"
    expect dropped.listing == [
      "Without a certified point:",
      "- c: DC voltage, 1 V to 10 V",
      "  Missing: cal/100V",
      "",
      "Back within their claim:",
      "- a: DC voltage, 1 V to 10 V",
      "  1.0 µV is within 1.2",
    ]

    expect ann.newest_counts() == [3, 0, 1]
    expect results_in(ann.download())[2] == "||||50||60|true|cal|cal/100V"
    again = ann.save("c", "50", [cites_point("cal", "100V")])
    expect again.status() == 400 and again.text_at("field") == "budget[0].point"
    crash_and_restart()
    expect result_of(ann.line("c")) == "null null null null null"
    expect ann.line("c").json_at("result.missing_points") == `["cal/100V"]`
    expect ann.download(back: 1).body == before.body

    mail = mail_after_upload(staff, "cal", calibrator("C-3a", "1", restored, replaces: "C-3"))
    expect mail.subject == "ann's lab: 1 line {subject} the accredited claim"
    expect mail.listing.last() == verdict
    expect results_in(ann.download())[2] == "{result}|||cal|"
    expect ann.line("c").json_at("result.missing_points") == "[]"
  })
}

test "a line stays unsupported through other rechecks, until it's saved without the points" {
  with_server(() => {
    staff = log_in("staff")
    ann = new_lab(staff, "ann")
    both = certificate("C-1", at_points([point("10V", plain("1")), point("100V", plain("1"))]))
    _ = add_standard_with(staff, "cal", both)
    _ = add_standard(staff, "zener")
    saved =
      ann.save("z", "5", [cites_point("cal", "10V"), cites("zener"), cites_point("cal", "100V")])
    expect saved.text_at("result.expanded_uncertainty") == "4.5"

    mail = mail_after_upload(staff, "cal", certificate("C-2", at_points([point("1V", plain("1"))])))
    expect mail.listing.last() == "  Missing: cal/100V cal/10V"
    expect ann.line("z").json_at("result.missing_points") == `["cal/100V","cal/10V"]`

    again = mail_after_upload(staff, "zener", certificate("C-2", plain("1")))
    expect again.subject == mail.subject and again.listing == mail.listing
    expect ann.newest_counts() == [1, 0, 1]
    expect results_in(ann.download()) == ["||||5||||zener|cal/100V cal/10V"]

    since = checkpoint()
    mended = ann.save("z", "5", [cites("zener")])
    expect result_of(mended) == "1.00000 infinite 2.00 2.0 false"
    expect mended.json_at("result.missing_points") == "[]"
    wait(1h)
    expect since.outgoing_calls("MAIL").is_empty()
  })
}

test "a line that names no point is unsupported once its standard has points" {
  with_server(() => {
    staff = log_in("staff")
    ann = north_lab(staff)
    since = checkpoint()
    uploaded = upload(staff, "z", certificate("C-2", at_points([point("10V", plain("5"))])))
    expect uploaded.status() == 201 and uploaded.int_at("labs_to_recheck") == 1
    wait(1m)
    expect ann.newest_counts() == [1, 0, 1]
    expect results_in(ann.download()) == ["||||3||2.0|false|z|z"]
    expect all_mail(since) is [mail]
      and mail.subject == "North Lab: 1 line without a certified point"
      and mail.entries == [entry("x", "Missing: z")]

    for _ in 0..2 {
      expect result_of(ann.line("x")) == "null null null null null"
      expect ann.line("x").json_at("result.missing_points") == `["z"]`
      crash_and_restart()
    }

    again = ann.save("x", "3", [cites("z")])
    expect again.status() == 400 and again.text_at("field") == "budget[0].point"
    expect result_of(ann.save("x", "3", [cites_point("z", "10V")]))
      == "5.00000 infinite 2.00 10 true"
  })
}

test "a line that names points is unsupported while its standard has none" {
  with_server(() => {
    staff = log_in("staff")
    ann = north_lab(staff)
    x = ann.line("x").body
    both: List<Text> = [point("1V", plain("1")), point("10V", plain("1"))]
    _ = add_standard_with(staff, "cal", certificate("K-1", at_points(both)))
    c = ann.save("c", "5", [cites_point("cal", "1V"), cites_point("cal", "10V")])
    expect c.text_at("result.expanded_uncertainty") == "4.0"

    expect mail_after_upload(staff, "cal", certificate("K-2", plain("1"))).listing.last()
      == "  Missing: cal/10V cal/1V"
    expect ann.line("c").json_at("result.missing_points") == `["cal/10V","cal/1V"]`
    expect ann.save("p", "3", [cites("cal")]).text_at("result.expanded_uncertainty") == "2.0"
    expect ann.line("x").body == x

    corrected =
      mail_after_upload(staff, "cal", certificate("K-2a", at_points(both), replaces: "K-2"))
    expect corrected.subject == "North Lab: 1 line without a certified point"
    expect corrected.listing == [
      "Without a certified point:",
      "- p: DC voltage, 1 V to 10 V",
      "  Missing: cal",
      "",
      "Back within their claim:",
      "- c: DC voltage, 1 V to 10 V",
      "  4.0 µV is within 5",
    ]

    expect ann.line("x").body == x
  })
}

table Layout | points: List<Text> {
  single     | []
  low        | ["1V"]
  high       | ["10V"]
  both       | ["1V", "10V"]
}

data Recalibration { layout: Layout, is_correction: Bool }
type Recalibrations = List<Recalibration> where it.size <= 5

// Each certificate has an uncertainty of its own, and a line is saved for whatever it gives.
test "whatever kinds of certificate follow each other, a line has only the current uncertainty" (
  history: Recalibrations,
) {
  set_time_limit(5m)
  with_server(() => {
    staff = log_in("staff")
    ann = north_lab(staff)
    _ = ann.save("x", "30", [cites("z")])
    var saved: List<Text> = ["x"]
    for at, next in history {
      (number, uncertainty) = ("C-{at + 2}", "{at + 5}")
      replaces: Text? = if next.is_correction { "C-{at + 1}" } else { none }
      points = next.layout.points.map(id => point(id, plain(uncertainty)))
      values = if points.is_empty() { plain(uncertainty) } else { at_points(points) }
      expect upload(staff, "z", certificate(number, values, replaces: replaces)).status() == 201
      ann.wait_for_rechecks()
      for (id, row, is_given, missing) in [
        ("x", cites("z"), points.is_empty(), `["z"]`),
        ("1V", cites_point("z", "1V"), next.layout.points.has("1V"), `["z/1V"]`),
        ("10V", cites_point("z", "10V"), next.layout.points.has("10V"), `["z/10V"]`),
      ] {
        if saved.has(id) {
          line = ann.line(id)
          expect line.json_at("result.missing_points") == if is_given { "[]" } else { missing }
          expect result_of(line)
            == if is_given {
              "{uncertainty}.00000 infinite 2.00 {2 * (at + 5)} false"
            } else {
              "null null null null null"
            }
        }

        status = if not is_given { 400 } else if saved.has(id) { 200 } else { 201 }
        expect ann.save(id, "30", [row]).status() == status
        if is_given { saved.push_unique(id) }
      }
    }
  })
}

// That's far longer than a line of a mail may be on its way.
test "a mail has all of a line's 100 missing points" {
  ids = List.filled_by(100, i => i.zero_pad(64))
  with_server(() => {
    staff = log_in("staff")
    ann = new_lab(staff, "ann")
    points = ids.map(id => point(id, plain("1")))
    _ = add_standard_with(staff, "cal", certificate("C-1", at_points(points)))
    saved = ann.save("a", "200", ids.reversed().map(id => cites_point("cal", id)))
    expect result_of(saved) == "100.000 infinite 2.00 200 false"
    expect mail_after_upload(staff, "cal", calibrator("C-2", "1", none)).listing.last()
      == "  Missing: {ids.map(id => "cal/{id}").join(" ")}"
  })
}

type Certifications = List<[Standing; 4]> where it.size <= 4

test "whatever points come and go, the mail lists just the flagged, unsupported and cleared lines" (
  history: Certifications,
) {
  set_time_limit(5m)
  with_server(() => {
    staff = log_in("staff")
    ann = new_lab(staff, "ann")
    var was = [Standing.within; 4]
    _ = add_standard_with(staff, "cal", certifying("C-1", was))
    for at in 0..4 { _ = ann.save("{at}", "3", [cites_point("cal", "p{at}")]) }

    for edition, now in history {
      var over = List<Text>(), missing = List<Text>(), cleared = List<Text>()
      for at, standing in now {
        heading = "- {at}: DC voltage, 1 V to 10 V\n"
        remark = if was[at] is :over { " (already flagged)" } else { "" }
        match standing {
          :over => over.push("{heading}  4.0 µV exceeds 3{remark}")
          :missing => missing.push("{heading}  Missing: cal/p{at}")
          :within => if was[at] is not :within { cleared.push("{heading}  2.0 µV is within 3") }
        }
      }

      sections: List<(Text, List<Text>, Text)> = [
        ("", over, "over the accredited claim"),
        ("Without a certified point:\n", missing, "without a certified point"),
        ("Back within their claim:\n", cleared, "back within the accredited claim"),
      ]

      listed = sections.filter(section => not section.1.is_empty())
      sent = certifying("D-{edition}", now)
      if listed.first() is some((_, first, verdict)) {
        mail = mail_after_upload(staff, "cal", sent)
        expect mail.subject == "ann's lab: {first.size.with_noun("line", "lines")} {verdict}"
        expect mail.listing.join("\n")
          == listed.map(section => section.0 + section.1.join("\n")).join("\n\n")
      } else {
        since = checkpoint()
        _ = upload(staff, "cal", sent)
        wait(1m)
        expect since.outgoing_calls("MAIL").is_empty()
      }

      expect ann.newest_counts() == [4, over.size, missing.size]
      for at, standing in now {
        flag = match standing {
          :within => "false"
          :over => "true"
          :missing => "null"
        }

        expect ann.line("{at}").json_at("result.flagged") == flag
      }

      was = now
    }
  })
}

test "a line that's saved as its point is dropped is refused, or else comes to be unsupported" {
  set_time_limit(5m)
  with_server(() => {
    staff = log_in("staff")
    ann = new_lab(staff, "ann")
    _ = add_standard_with(staff, "cal", calibrator("C-1", "1", "20"))
    since = checkpoint()
    statuses = simulate(only: [], () => tasks.map_index(2, i => match i {
      0 => upload(staff, "cal", calibrator("C-2", "1", none)).status()
      else => ann.save("c", "50", [cites_point("cal", "100V")]).status()
    }))

    wait(1m)
    if statuses == [201, 201] {
      expect result_of(ann.line("c")) == "null null null null null"
      expect since.outgoing_calls("MAIL").size == 1
    } else {
      expect statuses == [201, 400] and ann.line("c").status() == 404
    }
  })
}
