// Which lines a recheck recomputes, how labs take turns, and the download.
import tasks
import server/scenarios { checkpoint, wait }
import ../recheck_jobs
import ./helpers/bodies { certificate, cites, line_body, plain, repeatability }
import ./helpers/inbox { mail_after_upload, mail_to }
import ./helpers/replies { cells_by_column, rows_of }
import ./helpers/steps {
  Manager, add_standard, crash_and_restart, log_in, new_lab, upload, with_server,
}

with scenarios

fn progress_of(labs: [Manager]) -> List<Int> {
  labs.map(lab => lab.rechecks().int_at("items.0.recomputed"))
}

test "a new certificate recomputes the lines that cite it in every lab, and no others" {
  with_server(() => {
    staff = log_in("staff")
    (ann, bo, cy) = (new_lab(staff, "ann"), new_lab(staff, "bo"), new_lab(staff, "cy"))
    for standard in ["zener", "shunt"] { _ = add_standard(staff, standard) }
    _ = ann.save("tight", "3", [cites("zener")])
    _ = ann.save("loose", "30", [cites("zener"), cites("shunt")])
    _ = bo.save("volts", "4.6", [cites("zener")])

    // These two cited the zener once, but no longer do.
    for lab in [ann, cy] {
      _ = lab.save("amps", "3", [cites("zener")])
      _ = lab.save("amps", "3", [cites("shunt")])
    }

    before = ann.line("amps").body
    expect upload(staff, "zener", certificate("C-2", plain("2", "10"))).int_at("labs_to_recheck")
      == 2
    for lab in [ann, bo] { lab.wait_for_rechecks() }

    // 2.28 × 2 = 4.56.
    for (line, flagged) in [(ann.line("tight"), "true"), (bo.line("volts"), "false")] {
      expect line.text_at("result.expanded_uncertainty") == "4.6"
      expect line.json_at("result.flagged") == flagged
      expect line.json_at("result.awaits_recheck") == "false"
    }

    expect ann.line("amps").body == before
    expect cy.rechecks().int_at("items.size") == 0
    recheck = ann.client.get("{ann.path}/rechecks/{ann.rechecks().text_at("items.0.id")}")
    expect recheck.text_at("certificate") == "C-2"
    expect recheck.int_at("recomputed") == 2 and recheck.int_at("flagged") == 1
  })
}

// The disk is slow, so that each batch takes time. Ann's lab is the older, so her jobs come first.
test "a small lab's recheck doesn't wait for a large lab's" {
  set_time_limit(120s)
  with_server(() => {
    staff = log_in("staff")
    (ann, bo) = (new_lab(staff, "ann"), new_lab(staff, "bo"))
    for standard in ["zener", "shunt"] { _ = add_standard(staff, standard) }
    for i in 0..1000 { _ = ann.save("line-{i}", "3", [cites("zener")]) }
    _ = bo.save("amps", "3", [cites("shunt")])

    scenarios.set_disk_fault(:slow(100ms))
    for number in ["C-2", "C-3"] { _ = upload(staff, "zener", certificate(number, plain("2"))) }
    _ = upload(staff, "shunt", certificate("C-2", plain("2")))
    bo.wait_for_rechecks()
    so_far = ann.rechecks()
    expect so_far.int_at("items.0.recomputed") + so_far.int_at("items.1.recomputed") <= 250
    expect ann.line("line-999").json_at("result.awaits_recheck") == "true"
    expect ann.download().status() == 409

    ann.wait_for_rechecks()
    for at in 0..2 { expect ann.rechecks().int_at("items.{at}.flagged") == 1000 }
    expect ann.line("line-999").json_at("result.awaits_recheck") == "false"
  })
}

// Each large lab has six batches. Bo's lab is the newest, and its certificate comes last.
test "labs take turns when more are large than may run at once" {
  set_time_limit(120s)
  with_server(() => {
    staff = log_in("staff")
    ann = new_lab(staff, "ann")
    for standard in ["zener", "shunt"] { _ = add_standard(staff, standard) }
    large = List.filled_by(recheck_jobs.max_labs_at_once + 4, _ => ann.join_new_lab(staff, "ann"))
    for lab in large {
      for i in 0..150 { _ = lab.save("line-{i}", "4", [cites("zener")]) }
    }

    bo = new_lab(staff, "bo")
    _ = bo.save("amps", "4", [cites("shunt")])

    scenarios.set_disk_fault(:slow(1s))
    for standard in ["zener", "shunt"] {
      _ = upload(staff, standard, certificate("C-2", plain("2")))
    }

    bo.wait_for_rechecks()
    expect progress_of(large).all(done => done <= 100)

    // Those that didn't fit at first don't wait for another to finish, either.
    expect scenarios.becomes_true(10m, () => progress_of(large).has(150))
    expect progress_of(large).all(done => done >= 50)

    for lab in large { lab.wait_for_rechecks() }
    expect progress_of(large).all(done => done == 150)
  })
}

test "the download has each recomputed line as the recheck found it" {
  with_server(() => {
    staff = log_in("staff")
    ann = new_lab(staff, "ann")
    _ = add_standard(staff, "zener")
    _ = ann.save_body(
      "loose",
      line_body("30", [cites("zener"), repeatability], quantity: "=SUM(1,2)"),
    )
    _ = ann.save("other", "1", [repeatability])
    _ = ann.save("tight", "3", [cites("zener")])
    _ = upload(staff, "zener", certificate("C-2", plain("2")))
    ann.wait_for_rechecks()
    expect ann.client.delete("{ann.path}/lines/tight").status() == 204

    sheet = ann.download()
    expect sheet.header("content-type") == "text/csv; charset=utf-8"
    expect rows_of(sheet) == [
      "line|quantity|range|unit|certificate|combined_uncertainty|effective_degrees_of_freedom|"
        + "coverage_factor|expanded_uncertainty|accredited_claim|flagged|"
        + "previous_expanded_uncertainty|previously_flagged|changed_standards|missing_points",
      "loose|'=SUM(1,2)|1 V to 10 V|µV|C-2|2.23606|75|2.03|4.6|30|false|3.2|false|zener|",
      "tight|DC voltage|1 V to 10 V|µV|C-2|2.00000|infinite|2.00|4.0|3|true|2.0|false|zener|",
    ]
  })
}

test "the download marks text that a spreadsheet would change, and the mail doesn't" {
  with_server(() => {
    staff = log_in("staff")
    ann = new_lab(staff, "ann")
    _ = add_standard(staff, "z")
    _ = ann.save_body("1.1", line_body("3", [cites("z")], range: "-10 V to 10 V"))
    expect mail_after_upload(staff, "z", certificate("0042", plain("2"))).entries is [listed]
      and listed.heading == "- 1.1: DC voltage, -10 V to 10 V"

    [cells] = cells_by_column(ann.download()) else panic("the lab has one line")
    expect cells["line"] == "'1.1"
    expect cells["range"] == "'-10 V to 10 V"
    expect cells["certificate"] == "'0042"
    expect cells["expanded_uncertainty"] == "4.0"
  })
}

// The recheck takes two batches, so some faults fall between them.
test "whatever fails, a certificate leads to one whole recheck and its mail" {
  set_time_limit(5m)
  with_server(() => {
    staff = log_in("staff")
    ann = new_lab(staff, "ann")
    _ = add_standard(staff, "zener")
    for i in 0..30 { _ = ann.save("line-{i}", "3", [cites("zener")]) }

    since = checkpoint()
    uploader = staff.with_header("idempotency-key", "upload")
    first = simulate(() => {
      reply = upload(uploader, "zener", certificate("C-2", plain("2")))
      wait(1s)
      reply
    })

    if first.end is not :status(201) {
      expect upload(uploader, "zener", certificate("C-2", plain("2"))).status() == 201
    }

    wait(1h)
    rechecks = ann.rechecks()
    expect rechecks.int_at("items.size") == 1 and rechecks.int_at("items.0.flagged") == 30
    expect rows_of(ann.download()).count(row => row.ends_with("|4.0|3|true|2.0|false|zener|")) == 30

    // A second copy has the first one's id.
    expect Set.of(mail_to("ann", since).map(mail => mail.message_id)).size == 1
  })
}

test "when uploads and an edit race, the line ends with the latest of all three" {
  set_time_limit(5m)
  with_server(() => {
    staff = log_in("staff")
    ann = new_lab(staff, "ann")
    for standard in ["zener", "shunt"] { _ = add_standard(staff, standard) }
    _ = ann.save("volts", "30", [cites("zener")])

    simulate(only: [], () => {
      statuses = tasks.map_index(3, i => match i {
        0 => upload(staff, "zener", certificate("C-2", plain("3"))).status()
        1 => upload(staff, "shunt", certificate("C-2", plain("4"))).status()
        else => ann.save("volts", "9", [cites("zener"), cites("shunt")]).status()
      })

      expect statuses == [201, 201, 200]
      wait(1s)
    })

    ann.wait_for_rechecks()
    line = ann.line("volts")
    expect line.text_at("result.expanded_uncertainty") == "10"
    expect line.json_at("result.flagged") == "true"
  })
}

type Reference = zener | shunt
type Slot = Int where 0 <= it <= 2
type Uncertainty = Int where 5 <= it <= 49

type Step =
  | save(Slot, Reference)
  | remove(Slot)
  | rename(Slot, Slot)
  | upload(Reference, Uncertainty)
  | crash
  | pause

type Steps = List<Step> where it.size <= 12

// Each line cites one standard, so its expanded uncertainty is twice the certificate's.
test "after any steps, every line comes to match the current certificates" (planned: Steps) {
  set_time_limit(5m)
  with_server(() => {
    staff = log_in("staff")
    ann = new_lab(staff, "ann")
    var cited = Map<Slot, Reference>(), certified = Map<Text, Int>()
    for reference in Reference.all {
      _ = add_standard(staff, reference.name)
      _ = upload(staff, reference.name, certificate("first", plain("5")))
      certified[reference.name] = 5
    }

    for at, step in planned {
      match step {
        :save(slot, reference) => {
          _ = ann.save("{slot}", "50", [cites(reference.name)])
          cited[slot] = reference
        }
        :remove(slot) => {
          _ = ann.client.delete("{ann.path}/lines/{slot}")
          _ = cited.swap_remove(slot)
        }
        :rename(from, to) => {
          status = ann.rename("{from}", "{to}").status()
          if cited.has(from) and from != to and cited.has(to) {
            expect status == 409
          } else if cited.swap_remove(from) is some(reference) {
            expect status == 200
            cited[to] = reference
          } else {
            expect status == 404
          }
        }
        :upload(reference, uncertainty) => {
          _ = upload(staff, reference.name, certificate("step {at}", plain("{uncertainty}")))
          certified[reference.name] = uncertainty
        }
        :crash => crash_and_restart()
        :pause => wait(1s)
      }
    }

    ann.wait_for_rechecks()
    expect ann.client.get("{ann.path}/lines").int_at("items.size") == cited.size
    for slot, reference in cited {
      doubled = 2 * (certified.get(reference.name) else panic("both are certified"))
      line = ann.line("{slot}")
      expect line.text_at("result.expanded_uncertainty") == "{doubled}"
      expect line.json_at("result.flagged") == "{doubled > 50}"
    }
  })
}
