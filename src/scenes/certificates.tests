// The register: which certificates and corrections are taken, and who reads them.
import tasks
import server/scenarios { checkpoint, wait }
import ./helpers/bodies {
  at_points, certificate, cites, expanded, half_width, plain, point, spaced_to,
}
import ./helpers/inbox { all_mail, entry }
import ./helpers/replies { refusal, result_of, rows_of }
import ./helpers/samples { add_set_and_cell }
import ./helpers/steps {
  add_standard, add_standard_with, crash_and_restart, log_in, new_lab, upload, with_server,
}

with scenarios

test "staff upload certificates, and every current manager reads them" {
  with_server(() => {
    staff = log_in("staff")
    ann = new_lab(staff, "ann")
    expect add_standard(staff, "zener").status() == 201
    expect upload(staff, "zener", certificate("C-2", plain("1.5e-1", "12.5"))).status() == 201
    expect upload(ann.client, "zener", certificate("C-3", plain("1"))).status() == 403

    current = ann.client.get("/standards").json_at("items.0.certificate")
    expect current == certificate("C-2", plain("0.15", "12.5"))
    history = ann.client.get("/standards/zener/certificates?limit=1")
    expect history.json_at("items.0") == current
    older = ann.client.get("/standards/zener/certificates?from={history.text_at("next")}")
    expect older.text_at("items.0.number") == "C-1"

    expect staff.delete(ann.seat).status() == 204
    expect ann.client.get("/standards").status() == 403
    expect ann.client.get("/standards/zener/certificates").status() == 403
  })
}

test "a certificate that's repeated, out of date or impossible is refused" {
  with_server(() => {
    staff = log_in("staff")
    expect add_standard(staff, "zener").status() == 201
    expect add_standard(staff, "zener").status() == 409
    expect add_standard(staff, "..").status() == 400
    expect upload(staff, "shunt", certificate("C-2", plain("1"))).status() == 404
    expect upload(staff, "zener", certificate("C-1", plain("2"))).status() == 409
    expect upload(staff, "zener", certificate("C-2", plain("2"), date: "2027-01-31")).status()
      == 409
    expect upload(staff, "zener", certificate("C-2", plain("2"), date: "2027-03-02")).status()
      == 400
    expect upload(staff, "zener", certificate("C-2", plain("0"))).status() == 400
    expect upload(staff, "zener", certificate("C-2", plain("2", "0.5"))).status() == 400
    expect staff.get("/standards/zener/certificates").int_at("items.size") == 1
    expect upload(staff, "zener", certificate("C-2", plain("2"), date: "2027-03-01")).status()
      == 201
  })
}

test "a certificate whose `replaces` is null isn't a correction" {
  with_server(() => {
    staff = log_in("staff")
    _ = add_standard_with(staff, "z", certificate("C-1", plain("1"), date: "2026-01-01"))
    members = plain("2") + `,"replaces":null`
    expect refusal(upload(staff, "z", certificate("C-2", members, date: "2025-12-31")))
      == "409 superseded"
    expect upload(staff, "z", certificate("C-2", members, date: "2026-01-01")).status() == 201
  })
}

test "a certificate with too late a date is put right by one that replaces it" {
  with_server(() => {
    staff = log_in("staff")
    ann = new_lab(staff, "ann")
    first = certificate("C-1", plain("1"), date: "2025-11-03")
    _ = add_standard_with(staff, "cell", first)
    expect ann.save("volts", "3", [cites("cell")]).text_at("result.expanded_uncertainty") == "2.0"

    mistaken = certificate("C-2", plain("20"), date: "2026-11-02")
    _ = upload(staff, "cell", mistaken)
    wait(1h)
    expect ann.line("volts").json_at("result.flagged") == "true"
    before = ann.download()
    expect rows_of(before)[1].contains("|C-2|20.0000|infinite|2.00|40|3|true|")

    expect refusal(upload(staff, "cell", certificate("C-2a", plain("1.2"), date: "2026-02-11")))
      == "409 superseded"
    for other in ["C-1", "c-2", "C-2a", ""] {
      wrong = certificate("C-2a", plain("1.2"), date: "2026-02-11", replaces: other)
      expect refusal(upload(staff, "cell", wrong)) == "409 not_current"
    }

    expect ann.rechecks().int_at("items.size") == 1

    correction = certificate("C-2a", plain("1.2"), date: "2026-02-11", replaces: "C-2")
    corrected = checkpoint()
    uploaded = upload(staff, "cell", correction)
    expect uploaded.status() == 201 and uploaded.json_at("certificate") == correction
    wait(1h)
    expect ann.line("volts").text_at("result.expanded_uncertainty") == "2.4"
    expect ann.client.get("/standards").json_at("items.0.certificate") == correction
    expect ann.client.get("/standards/cell/certificates").json_at("items")
      == "[{correction},{mistaken},{first}]"
    expect ann.download(back: 1).body == before.body
    expect all_mail(corrected) is [mail]
      and mail.subject == "ann's lab: 1 line back within the accredited claim"
      and mail.entries == [entry("volts", "2.4 µV is within 3")]

    // The mistaken date no longer shuts out the next certificate.
    since = checkpoint()
    expect upload(staff, "cell", certificate("C-3", plain("1.3"), date: "2026-06-01")).status()
      == 201
    wait(1h)
    expect ann.line("volts").text_at("result.expanded_uncertainty") == "2.6"
    expect since.outgoing_calls("MAIL").is_empty()

    future = certificate("C-4", plain("1"), date: "2099-01-01", replaces: "C-3")
    expect upload(staff, "cell", future).status() == 400
    expect refusal(upload(staff, "cell", certificate("C-2", plain("1"), replaces: "C-3")))
      == "409 taken"
  })
}

test "a misdated correction doesn't let an old calibration become current" {
  with_server(() => {
    staff = log_in("staff")
    ann = new_lab(staff, "ann")
    _ = add_standard_with(staff, "cell", certificate("C-21", plain("2"), date: "2021-03-01"))
    expect result_of(ann.save("y", "3", [cites("cell")])) == "2.00000 infinite 2.00 4.0 true"
    _ = upload(staff, "cell", certificate("C-22", plain("2.5"), date: "2022-03-01"))
    correction = certificate("C-22a", plain("2.2"), date: "2012-03-01", replaces: "C-22")
    expect upload(staff, "cell", correction).status() == 201
    wait(1m)

    refused = upload(staff, "cell", certificate("C-15", plain("1"), date: "2015-03-01"))
    expect refused.status() == 409 and refused.text_at("error") == "superseded"
    wait(1m)
    expect ann.rechecks().int_at("items.size") == 2
    expect result_of(ann.line("y")) == "2.20000 infinite 2.00 4.4 true"

    // C-22 is later still, but was replaced.
    expect upload(staff, "cell", certificate("C-15", plain("1"), date: "2021-03-01")).status()
      == 201
    wait(1m)
    expect result_of(ann.line("y")) == "1.00000 infinite 2.00 2.0 false"
  })
}

type Month = Int where 1 <= it <= 4
type Replacing = nothing | current | previous | unknown
data Attempt { month: Month, replacing: Replacing, reuses_a_number: Bool }
type Attempts = List<Attempt> where it.size <= 6

// It's 1 March, so only April is in the future. Each history ends with a correction to January.
test "whatever was uploaded, the current certificate can be replaced, and no other" (
  history: Attempts,
) {
  set_time_limit(5m)
  with_server(() => {
    staff = log_in("staff")
    ann = new_lab(staff, "ann")
    _ = add_standard(staff, "cell")
    _ = ann.save("volts", "3", [cites("cell")])

    // The newest is first in each list.
    var numbers: List<Text> = ["C-1"], listed: List<Text> = [certificate("C-1", plain("1"))]
    var sheets = List<Text>(), standing_months: List<Int> = [2]
    last = Attempt { month: 1, replacing: :current, reuses_a_number: false }
    for at, attempt in history + [last] {
      replaces: Text? = match attempt.replacing {
        :nothing => none
        :current => numbers[0]
        :previous => numbers.get(1) else "C-0"
        :unknown => "C-99"
      }

      (number, uncertainty) = (if attempt.reuses_a_number { "C-1" } else { "D-{at}" }, 5 + at)
      date = "2027-0{attempt.month}-01"
      sent = certificate(number, plain("{uncertainty}"), date: date, replaces: replaces)
      reply = upload(staff, "cell", sent)
      ann.wait_for_rechecks()
      if attempt.replacing is :previous | :unknown {
        expect refusal(reply) == "409 not_current"
      } else if attempt.replacing is :nothing
          and standing_months.any(month => month > attempt.month) {
        expect refusal(reply) == "409 superseded"
      } else if attempt.month == 4 {
        expect reply.status() == 400
      } else if attempt.reuses_a_number {
        expect refusal(reply) == "409 taken"
      } else {
        expect reply.status() == 201
        expect ann.line("volts").text_at("result.expanded_uncertainty") == "{2 * uncertainty}"
        numbers.insert(0, number)
        listed.insert(0, sent)
        sheets.insert(0, ann.download().body)
        if attempt.replacing is :current { _ = standing_months.remove(0) }
        standing_months.insert(0, attempt.month)
      }
    }

    expect staff.get("/standards/cell/certificates").json_at("items") == "[{listed.join(",")}]"
    expect ann.rechecks().int_at("items.size") == sheets.size
    for at, sheet in sheets { expect ann.download(at).body == sheet }
  })
}

test "of two corrections to one certificate at once, only one is taken" {
  set_time_limit(5m)
  with_server(() => {
    staff = log_in("staff")
    _ = add_standard(staff, "cell")
    simulate(only: [], () => {
      statuses = tasks.map_index(2, i => {
        upload(staff, "cell", certificate("C-1{i}", plain("2"), replaces: "C-1")).status()
      })

      expect statuses.sorted() == [201, 409]
    })

    expect staff.get("/standards/cell/certificates").int_at("items.size") == 2
  })
}

test "a standard's first certificate replaces nothing" {
  with_server(() => {
    staff = log_in("staff")
    refused = add_standard_with(staff, "cell", certificate("C-1", plain("1"), replaces: "C-0"))
    expect refused.status() == 400 and refused.text_at("field") == "certificate.replaces"
    expect staff.get("/standards").int_at("items.size") == 0
  })
}

test "an upload with wrong points is refused and starts nothing" {
  with_server(() => {
    staff = log_in("staff")
    ann = new_lab(staff, "ann")
    add_set_and_cell(staff)
    _ = ann.save("volts", "5", [cites("cell")])
    register = staff.get("/standards").body

    one = point("100g", plain("1"))
    wrong: List<(Text, Text)> = [
      (certificate("C-2", at_points([])), "points"),
      (certificate("C-2", at_points(List.filled_by(201, i => point("{i}", plain("1"))))), "points"),
      (certificate("C-2", at_points([one, point("100G", plain("1")), one])), "points[2].point"),
      (certificate("C-2", at_points([point("1/2", plain("1"))])), "points[0].point"),
      (
        certificate("C-2", at_points([point("100g", half_width("1", "u_shaped"))])),
        "points[0].half_width",
      ),
      (
        certificate("C-2", at_points([point("100g", `"standard_uncertainty":1`)])),
        "points[0].degrees_of_freedom",
      ),
      (certificate("C-2", "\"points\":[{one}],{plain("1")}"), "points"),
      (certificate("C-2", "\"points\":[{one}],\"degrees_of_freedom\":3"), "points"),
    ]

    for (sent, field) in wrong {
      reply = upload(staff, "set", sent)
      expect reply.status() == 400 and reply.text_at("field") == field
      expect add_standard_with(staff, "new", sent).text_at("field") == "certificate.{field}"
    }

    // One of the other kind is refused for the same reasons as any other.
    expect refusal(upload(staff, "set", certificate("C-2", plain("1"), replaces: "C-0")))
      == "409 not_current"
    expect refusal(upload(staff, "set", certificate("C-2", plain("1"), date: "2020-01-01")))
      == "409 superseded"
    expect upload(staff, "set", certificate("C-2", plain("1"), date: "2099-01-01")).status() == 400
    expect refusal(upload(staff, "set", certificate("C-1", plain("1")))) == "409 taken"

    expect staff.get("/standards").body == register
    expect ann.rechecks().int_at("items.size") == 0
  })
}

test "a certificate may have 200 of the longest points, and shows them as they were sent" {
  longest = "{"9".repeat(40)}.{"9".repeat(40)}"
  points =
    List.filled_by(200, i => point((199 - i).zero_pad(64), expanded(longest, longest, longest)))
  (first, second) =
    (certificate("C-1", at_points(points)), certificate("C-2", at_points(points.reversed())))
  with_server(() => {
    staff = log_in("staff")
    expect add_standard_with(staff, "cal", first).json_at("certificate") == first
    expect upload(staff, "cal", second).json_at("certificate") == second
    crash_and_restart()
    expect staff.get("/standards").json_at("items.0.certificate") == second
    expect staff.get("/standards/cal/certificates").json_at("items") == "[{second},{first}]"
  })
}

test "an upload's request has up to 128 KiB" {
  with_server(() => {
    staff = log_in("staff")
    _ = add_standard(staff, "z")
    valid = certificate("C-2", plain("2"))
    expect refusal(upload(staff, "z", spaced_to(131_073, valid))) == "413 too_large"
    expect upload(staff, "z", spaced_to(131_072, valid)).status() == 201
  })
}
