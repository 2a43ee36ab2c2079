// Certificates that come before an earlier recheck has reached a line.
import server/scenarios { Reply, TestClient, checkpoint, wait }
import ./helpers/bodies { certificate, cites, cites_point, plain }
import ./helpers/inbox { entry, mail_about }
import ./helpers/replies { cells_by_column, rows_of }
import ./helpers/samples { Standing, calibrator, certifying, north_lab }
import ./helpers/steps {
  Manager, add_standard, add_standard_with, log_in, new_lab, upload, with_server,
}

with scenarios

const padding = 75

// Saves three batches of lines, which a recheck has to go through before any whose id is a word.
fn pad(lab: Manager, accredited: Str, budget: [Text]) {
  for i in 0..padding { _ = lab.save("{i}", accredited, budget) }
}

fn row_after_padding(sheet: Reply) -> Text { rows_of(sheet)[1 + padding] }

// Each upload is a standard and its certificate. The disk is slow, so all are saved before any
// recheck has got through the padding.
fn upload_together(staff: TestClient, uploads: [(Text, Text)]) {
  scenarios.set_disk_fault(:slow(100ms))
  for (standard, sent) in uploads { expect upload(staff, standard, sent).status() == 201 }
  scenarios.set_disk_fault(:ok)
  wait(1m)
}

test "a recheck names the other standard whose new certificate took a line over" {
  with_server(() => {
    staff = log_in("staff")
    ann = new_lab(staff, "ann")
    for standard in ["a", "b"] { _ = add_standard(staff, standard) }
    budget = [cites("b"), cites("a")]
    pad(ann, "3", budget)
    _ = ann.save("z", "3", budget)

    since = checkpoint()
    upload_together(staff, [
      ("a", certificate("C-2", plain("0.9"))),
      ("b", certificate("C-3", plain("2"))),
    ])
    expect mail_about("a", "C-2", since) is [first]
      and first.entries.last() == entry("z", "4.4 µV exceeds 3", ["New certificates: a b"])
    expect mail_about("b", "C-3", since) is [second]
      and second.entries.last() == entry("z", "4.4 µV exceeds 3 (already flagged)")
    expect row_after_padding(ann.download(back: 1)).ends_with("|4.4|3|true|2.9|false|a b|")
    expect row_after_padding(ann.download()).ends_with("|4.4|3|true|4.4|true||")
  })
}

// They're in byte order, which isn't that of the alphabet or of the budget.
const cited_ids: List<Text> = ["Z", "a", "a-1"]

type CitedAt = Int where 0 <= it <= 2
type Together = List<CitedAt> where 1 <= it.size <= 3

// The lines are always flagged, so every recheck has a mail.
test "of certificates that come together, the first recheck names them all, and the rest none" (
  together: Together,
) {
  set_time_limit(5m)
  uploaded = together.map(at => cited_ids[at])
  with_server(() => {
    staff = log_in("staff")
    ann = new_lab(staff, "ann")
    for standard in cited_ids { _ = add_standard(staff, standard) }
    budget = cited_ids.reversed().map(standard => cites(standard))
    pad(ann, "1", budget)
    _ = ann.save("z", "1", budget)

    since = checkpoint()
    upload_together(
      staff,
      List.filled_by(uploaded.size, at => (uploaded[at], certificate("C-{at + 2}", plain("1")))),
    )
    for at, standard in uploaded {
      changed = cited_ids.filter(id => at == 0 and uploaded.has(id)).join(" ")
      expect row_after_padding(ann.download(back: uploaded.size - 1 - at))
        .ends_with("|true|{changed}|")

      var remarks = List<Text>()
      if changed != "" and changed != standard { remarks.push("New certificates: {changed}") }
      if uploaded.find_last_where(id => id == standard) is some(newest) and newest != at {
        remarks.push("Certificate used: C-{newest + 2}")
      }

      expect mail_about(standard, "C-{at + 2}", since) is [mail]
        and mail.entries.last() == entry("z", "3.5 µV exceeds 1 (already flagged)", remarks)
    }
  })
}

test "an unsupported line's entry names the certificates that came together" {
  with_server(() => {
    staff = log_in("staff")
    ann = new_lab(staff, "ann")
    _ = add_standard(staff, "a")
    _ = add_standard_with(staff, "cal", calibrator("C-1", "1", "20"))
    budget = [cites("a"), cites_point("cal", "100V")]
    pad(ann, "50", budget)
    _ = ann.save("z", "50", budget)

    since = checkpoint()
    upload_together(staff, [
      ("a", certificate("C-2", plain("1"))),
      ("cal", calibrator("C-3", "1", none)),
    ])
    expect mail_about("a", "C-2", since) is [first]
      and first.entries.last() == entry("z", "Missing: cal/100V", ["New certificates: a cal"])
    expect mail_about("cal", "C-3", since) is [second]
      and second.entries.last() == entry("z", "Missing: cal/100V")
  })
}

test "a mail names the later certificate that its result came from" {
  with_server(() => {
    staff = log_in("staff")
    ann = north_lab(staff)
    pad(ann, "30", [cites("z")])
    since = checkpoint()
    upload_together(staff, [
      ("z", certificate("C-2", plain("1.1"))),
      ("z", certificate("C-3", plain("2"))),
    ])
    for back in 0..2 {
      expect row_after_padding(ann.download(back))
        .contains("|C-3|2.00000|infinite|2.00|4.0|3|true|")
    }

    expect mail_about("z", "C-2", since) is [first]
      and first.entries == [entry("x", "4.0 µV exceeds 3", ["Certificate used: C-3"])]
    expect mail_about("z", "C-3", since) is [second]
      and second.entries == [entry("x", "4.0 µV exceeds 3 (already flagged)")]
  })
}

// An upload is of the standard cal, or else of z.
type Burst = List<[Standing; 2]?> where 1 <= it.size <= 3

// The lines start out flagged, so that each kind of entry can come.
test "whatever comes together, each entry in a mail owns up to the certificates in its row" (
  burst: Burst,
) {
  set_time_limit(5m)
  with_server(() => {
    staff = log_in("staff")
    ann = north_lab(staff)
    _ = add_standard_with(staff, "cal", certifying("C-1", [Standing.over; 2]))
    pad(ann, "30", [cites("z"), cites_point("cal", "spare")])
    for id in ["p0", "p1"] { _ = ann.save(id, "3", [cites("z"), cites_point("cal", id)]) }

    uploads: List<(Text, Text)> = List.filled_by(burst.size, at => match burst[at] {
      some(standings) => ("cal", certifying("D-{at}", standings))
      none => ("z", certificate("D-{at}", plain("1")))
    })

    since = checkpoint()
    upload_together(staff, uploads)
    for at, (standard, _) in uploads {
      var expected = List<(Text, List<Text>)>()
      for cells in cells_by_column(ann.download(back: burst.size - 1 - at)) {
        (id, used, changed) = (cells["line"], cells["certificate"], cells["changed_standards"])
        if cells["flagged"] == "false" and cells["previously_flagged"] == "false" { continue }
        var remarks = List<Text>()
        if changed != "" and changed != standard { remarks.push("New certificates: {changed}") }
        if used != "D-{at}" { remarks.push("Certificate used: {used}") }
        expected.push(("- {id}: DC voltage, 1 V to 10 V", remarks))
      }

      mailed = mail_about(standard, "D-{at}", since).flat_map(mail => mail.entries)
      expect mailed.map(listed => (listed.heading, listed.remarks)).sorted() == expected.sorted()
    }
  })
}
