// Giving a line a new id, before, during and after rechecks.
import tasks
import server/scenarios { anonymous, checkpoint, wait }
import ./helpers/bodies { at_points, certificate, cites, cites_point, plain, point, repeatability }
import ./helpers/inbox { all_mail, mail_after_upload }
import ./helpers/replies { listed_in, refusal, result_of, results_in }
import ./helpers/steps {
  Manager, add_standard, add_standard_with, appoint, crash_and_restart, log_in, new_lab, upload,
  with_server,
}

with scenarios

fn ids_in(lab: Manager) -> List<Text> {
  listed = lab.lines()
  List.filled_by(listed.int_at("items.size"), at => listed.text_at("items.{at}.id"))
}

test "a renamed line has only a new id, and its old one is free" {
  with_server(() => {
    staff = log_in("staff")
    ann = new_lab(staff, "ann")
    _ = add_standard(staff, "z")
    saved = ann.save("a", "3", [cites("z")])
    expect saved.text_at("result.expanded_uncertainty") == "2.0"

    since = checkpoint()
    renamed = ann.rename("a", "dcv-10")
    expect renamed.status() == 200 and renamed.text_at("id") == "dcv-10"
    for part in ["line", "result"] { expect renamed.json_at(part) == saved.json_at(part) }
    for _ in 0..2 {
      wait(1h)
      expect ann.line("dcv-10").body == renamed.body
      expect ann.line("a").status() == 404 and ids_in(ann) == ["dcv-10"]
      expect ann.rechecks().int_at("items.size") == 0 and since.outgoing_calls("MAIL").is_empty()
      crash_and_restart()
    }

    expect ann.save("a", "3", [cites("z")]).status() == 201
  })
}

test "earlier rechecks keep a line's old id, and later ones have the new" {
  with_server(() => {
    staff = log_in("staff")
    ann = new_lab(staff, "ann")
    _ = add_standard(staff, "z")
    for (id, accredited) in [("a", "3"), ("m", "5")] { _ = ann.save(id, accredited, [cites("z")]) }
    earlier = mail_after_upload(staff, "z", certificate("C-2", plain("2"), date: "2027-02-02"))
    expect earlier.listing == ["- a: DC voltage, 1 V to 10 V", "  4.0 µV exceeds 3"]
    before = ann.download()
    expect listed_in(before) == ["a", "m"]

    expect ann.rename("a", "x").json_at("result.flagged") == "true"
    expect ids_in(ann) == ["m", "x"] and ann.download().body == before.body

    later = mail_after_upload(staff, "z", certificate("C-3", plain("2.5"), date: "2027-02-03"))
    expect later.listing == ["- x: DC voltage, 1 V to 10 V", "  5.0 µV exceeds 3 (already flagged)"]
    expect listed_in(ann.download()) == ["m", "x"]
    expect results_in(ann.download()) == [
      "2.50000|infinite|2.00|5.0|5|false|4.0|false|z|",
      "2.50000|infinite|2.00|5.0|3|true|4.0|true|z|",
    ]

    expect ann.download(back: 1).body == before.body
  })
}

test "an unsupported line can be renamed, and is cleared under its new id" {
  with_server(() => {
    staff = log_in("staff")
    ann = new_lab(staff, "ann")
    both: List<Text> = [point("10V", plain("20")), point("100V", plain("20"))]
    _ = add_standard_with(staff, "cal", certificate("C-1", at_points(both)))
    _ = ann.save("c", "50", [cites_point("cal", "100V")])
    expect mail_after_upload(staff, "cal", certificate("C-2", at_points(both[..1]))).listing.last()
      == "  Missing: cal/100V"

    renamed = ann.rename("c", "d")
    expect renamed.status() == 200 and result_of(renamed) == "null null null null null"
    expect renamed.json_at("result.missing_points") == `["cal/100V"]`
    restored = mail_after_upload(staff, "cal", certificate("C-3", at_points(both)))
    expect restored.subject == "ann's lab: 1 line back within the accredited claim"
    expect restored.listing
      == ["Back within their claim:", "- d: DC voltage, 1 V to 10 V", "  40 µV is within 50"]
  })
}

test "a rename that's refused, or is to the same id, changes nothing" {
  with_server(() => {
    ann = new_lab(log_in("staff"), "ann")
    for (id, accredited) in [("a", "3"), ("b", "5")] {
      _ = ann.save(id, accredited, [repeatability])
    }

    before = ann.lines().body

    expect refusal(ann.rename("a", "b")) == "409 taken"
    for id in ["b", "q", "r"] { expect ann.rename("q", id).status() == 404 }
    same = ann.rename("a", "a")
    expect same.status() == 200 and same.body == ann.line("a").body
    for id in ["", "a b", ".a", "x".repeat(65)] {
      reply = ann.rename("a", id)
      expect reply.status() == 400 and reply.text_at("field") == "id"
    }

    for body in [`{}`, `{"id":null}`, `{"id":1}`] {
      reply = ann.client.post("{ann.path}/lines/a/rename", body)
      expect reply.status() == 400 and reply.text_at("field") == "id"
    }

    expect ann.lines().body == before
    expect ann.rename("a", "B").status() == 200 and ids_in(ann) == ["B", "b"]
  })
}

test "only a lab's managers rename its lines, and another lab's ids don't matter" {
  with_server(() => {
    staff = log_in("staff")
    (ann, bo) = (new_lab(staff, "ann"), new_lab(staff, "bo"))
    cy = appoint(staff, ann.path, "cy")
    expect staff.delete(cy.seat).status() == 204
    _ = ann.save("a", "3", [repeatability])
    south = bo.save("x", "5", [repeatability])
    for id in ["x", "a", "a b"] {
      for client in [bo.client, cy.client, staff] {
        expect Manager { ..ann, client }.rename("a", id).status() == 404
      }

      expect Manager { ..ann, client: anonymous() }.rename("a", id).status() == 401
    }

    expect ann.rename("a", "x").status() == 200
    expect bo.line("x").body == south.body
  })
}

test "of two renames to one id at once, only one is taken, and no line is lost" {
  set_time_limit(5m)
  with_server(() => {
    ann = new_lab(log_in("staff"), "ann")
    for id in ["1", "2"] { _ = ann.save(id, id, [repeatability]) }
    statuses =
      simulate(only: [], () => tasks.map_index(2, i => ann.rename("{i + 1}", "x").status()))
    expect statuses.sorted() == [200, 409]
    (won, lost) = if statuses[0] == 200 { ("1", "2") } else { ("2", "1") }
    expect ids_in(ann) == [lost, "x"] and ann.line("x").text_at("line.accredited_claim") == won
  })
}

// The disk is slow, so both rechecks are between line n000 and line n299 throughout the renames.
test "rechecks that are under way list renamed lines once, by their old ids, even after a crash" {
  set_time_limit(120s)
  with_server(() => {
    staff = log_in("staff")
    ann = new_lab(staff, "ann")
    for standard in ["a", "b"] { _ = add_standard(staff, standard) }
    ids = List.filled_by(300, i => "n{i.zero_pad(3)}")
    for id in ids {
      _ = ann.save(id, if id is "n000" | "n299" { "3" } else { "30" }, [cites("a"), cites("b")])
    }

    since = checkpoint()
    scenarios.set_disk_fault(:slow(100ms))
    _ = upload(staff, "a", certificate("C-2", plain("2")))
    expect scenarios.becomes_true(1m, () => ann.newest_counts()[0] > 0)
    _ = upload(staff, "b", certificate("C-2", plain("1")))
    waiting = ann.line("n299").json_at("result")
    expect ann.rename("n000", "z").status() == 200
    expect ann.rename("n299", "n000").json_at("result") == waiting
    expect ann.line("n000").json_at("result.awaits_recheck") == "true"

    scenarios.power_loss()
    scenarios.set_disk_fault(:ok)
    scenarios.start([])
    wait(1m)
    for back in 0..2 { expect listed_in(ann.download(back)) == ids }
    for id in ["n000", "z"] {
      expect result_of(ann.line(id)) == "2.23606 infinite 2.00 4.5 true"
    }

    sent = all_mail(since)
    expect sent.size == 2
    for mail in sent {
      expect mail.entries.map(listed => listed.heading)
        == ["- n000: DC voltage, 1 V to 10 V", "- n299: DC voltage, 1 V to 10 V"]
    }
  })
}

// The recheck takes two batches, and the last line moves in front of the first.
test "whatever fails, a line that's renamed as a certificate comes is rechecked once" {
  set_time_limit(5m)
  with_server(() => {
    staff = log_in("staff")
    ann = new_lab(staff, "ann")
    _ = add_standard(staff, "zener")
    for id in List.filled_by(29, i => "line-{i}") + ["z"] {
      _ = ann.save(id, "3", [cites("zener")])
    }

    uploader = staff.with_header("idempotency-key", "upload")
    renamer = Manager { ..ann, client: ann.client.with_header("idempotency-key", "rename") }
    _ = simulate(() => tasks.map_index(2, i => match i {
      0 => upload(uploader, "zener", certificate("C-2", plain("2")))
      else => renamer.rename("z", "a")
    }))

    expect upload(uploader, "zener", certificate("C-2", plain("2"))).status() == 201
    expect renamer.rename("z", "a").status() == 200
    wait(1h)
    expect ann.newest_counts() == [30, 30, 0]
    expect listed_in(ann.download()).count(id => id is "a" | "z") == 1
    expect result_of(ann.line("a")) == "2.00000 infinite 2.00 4.0 true"
    expect ann.line("z").status() == 404
  })
}
