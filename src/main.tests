// These tests run the real server on a simulated network, disk and clock.
import csv
import json
import server/scenarios { anonymous, checkpoint, set_peer, wait }
import ./steps { add_standard, certificate, cites, log_in, new_lab, states, upload }

with scenarios

fn with_server(scene: fn()) { steps.run(main, scene) }

test "the accreditation body registers a lab" {
  with_server(() => {
    staff = log_in("staff")
    expect staff.post("/labs", `{"name":"North"}`).text_at("name") == "North"
    expect staff.post("/labs", `{"name":"Two\nlines"}`).status() == 400
    expect anonymous().post("/labs", `{"name":"South"}`).status() == 401
  })
}

test "a manager is invited by mail, and lists their labs until they're dismissed" {
  with_server(() => {
    staff = log_in("staff")
    (ann, bo) = (new_lab(staff, "ann"), new_lab(staff, "bo"))
    expect staff.get("/labs").int_at("items.size") == 2
    expect ann.client.get("/labs").int_at("items.size") == 1
    expect ann.client.post("{bo.path}/managers", `{"email":"ann@example.com"}`).status() == 403

    // She keeps her account and her password at a second lab.
    expect staff.post("{bo.path}/managers", `{"email":"Ann@example.com"}`).status() == 201
    expect staff.get("{bo.path}/managers").int_at("items.size") == 2
    expect staff.delete(ann.seat).status() == 204
    expect staff.delete(ann.seat).status() == 404
    labs = ann.client.get("/labs")
    expect labs.int_at("items.size") == 1 and labs.text_at("items.0.name") == "bo's lab"

    expect staff.post("{bo.path}/managers", `{"email":"no address"}`).status() == 400
    expect staff.post("/labs/none/managers", `{"email":"cy@example.com"}`).status() == 404
  })
}

test "a manager who forgets their password is mailed a code" {
  with_server(() => {
    ann = new_lab(log_in("staff"), "ann")
    steps.choose_password("ann", () => {
      expect anonymous().post("/forgot", `{"name":"ann@example.com"}`).status() == 202
    })

    expect ann.client.get("/labs").status() == 401
    expect log_in("ann").get("/labs").status() == 200
  })
}

test "staff upload certificates, and every current manager reads them" {
  with_server(() => {
    staff = log_in("staff")
    ann = new_lab(staff, "ann")
    expect add_standard(staff, "zener").status() == 201
    expect upload(staff, "zener", certificate("C-2", "1.5e-1", "12.5")).status() == 201
    expect upload(ann.client, "zener", certificate("C-3", "1")).status() == 403

    current = ann.client.get("/standards").json_at("items.0.certificate")
    expect current == certificate("C-2", "0.15", "12.5")
    history = ann.client.get("/standards/zener/certificates?limit=1")
    expect history.json_at("items.0") == current
    older = ann.client.get("/standards/zener/certificates?from={history.text_at("next")}")
    expect older.text_at("items.0.number") == "C-1"

    expect staff.delete(ann.seat).status() == 204
    expect ann.client.get("/standards").status() == 403
    expect ann.client.get("/standards/zener/certificates").status() == 403
  })
}

test "a certificate that's repeated, out of date or impossible is refused" {
  with_server(() => {
    staff = log_in("staff")
    expect add_standard(staff, "zener").status() == 201
    expect add_standard(staff, "zener").status() == 409
    expect add_standard(staff, "..").status() == 400
    expect upload(staff, "shunt", certificate("C-2", "1")).status() == 404
    expect upload(staff, "zener", certificate("C-1", "2")).status() == 409
    expect upload(staff, "zener", certificate("C-2", "2", date: "2027-01-31")).status() == 409
    expect upload(staff, "zener", certificate("C-2", "2", date: "2027-03-02")).status() == 400
    expect upload(staff, "zener", certificate("C-2", "0")).status() == 400
    expect upload(staff, "zener", certificate("C-2", "2", "0.5")).status() == 400
    expect staff.get("/standards/zener/certificates").int_at("items.size") == 1
    expect upload(staff, "zener", certificate("C-2", "2", date: "2027-03-01")).status() == 201
  })
}

// u = √(1² + 1²), the degrees of freedom are 2² / (1 / 3) = 12, and 2.23 × 1.414 = 3.154.
test "a line is computed as it's saved" {
  with_server(() => {
    staff = log_in("staff")
    ann = new_lab(staff, "ann")
    _ = add_standard(staff, "zener")
    budget = [cites("zener"), states("1", "3")]
    saved = ann.save("volts", "3.2", budget)
    expect saved.status() == 201
    expect saved.json_at("line.budget") == "[{budget.join(",")}]"
    expect saved.json_at("result")
      == json.object()
        .put("combined_uncertainty", "1.41421")
        .put("effective_degrees_of_freedom", "12")
        .put("coverage_factor", "2.23")
        .put("expanded_uncertainty", "3.2")
        .put("flagged", false)
        .put("awaits_recheck", false)
        .finish()

    expect ann.save("volts", "3.19", budget).status() == 200
    expect ann.client.get("{ann.path}/lines").json_at("items.0.result.flagged") == "true"
    expect ann.client.delete("{ann.path}/lines/volts").status() == 204
    expect ann.line("volts").status() == 404
  })
}

test "a budget that can't be computed is refused" {
  with_server(() => {
    staff = log_in("staff")
    ann = new_lab(staff, "ann")
    _ = add_standard(staff, "zener")
    bad = [
      "",
      cites("shunt"),
      states("0", "3"),
      states("-1", "3"),
      states("1", "0"),
      `{"name":"Nothing","sensitivity":0,"standard":"zener"}`,
      `{"name":"Both","sensitivity":1,"standard":"zener","degrees_of_freedom":3}`,
      `{"name":"Half","sensitivity":1,"standard_uncertainty":1}`,
      List.filled(101, cites("zener")).join(","),
    ]

    for budget in bad { expect ann.save("volts", "1", [budget]).status() == 400 }
    expect ann.save("volts", "0", [cites("zener")]).status() == 400
    expect ann.line("volts").status() == 404
  })
}

test "a lab's lines are only for its current managers" {
  with_server(() => {
    staff = log_in("staff")
    (ann, bo) = (new_lab(staff, "ann"), new_lab(staff, "bo"))
    expect ann.save("volts", "3", [states("1", "3")]).status() == 201
    expect staff.delete(ann.seat).status() == 204
    for client in [ann.client, bo.client, staff] {
      outsider = steps.Manager { ..ann, client }
      expect outsider.line("volts").status() == 404
      expect outsider.save("volts", "3", [states("1", "3")]).status() == 404
      expect client.get("{ann.path}/lines").status() == 404
      expect client.delete("{ann.path}/lines/volts").status() == 404
    }
  })
}

test "a new certificate recomputes the lines that cite it in every lab, and no others" {
  with_server(() => {
    staff = log_in("staff")
    (ann, bo, cy) = (new_lab(staff, "ann"), new_lab(staff, "bo"), new_lab(staff, "cy"))
    for standard in ["zener", "shunt"] { _ = add_standard(staff, standard) }
    _ = ann.save("tight", "3", [cites("zener")])
    _ = ann.save("loose", "30", [cites("zener"), cites("zener"), cites("shunt")])
    _ = bo.save("volts", "4.6", [cites("zener")])

    // These two cited the zener once, but no longer do.
    for lab in [ann, cy] {
      _ = lab.save("amps", "3", [cites("zener")])
      _ = lab.save("amps", "3", [cites("shunt")])
    }

    before = ann.line("amps").body
    expect upload(staff, "zener", certificate("C-2", "2", "10")).int_at("labs_to_recheck") == 2
    for lab in [ann, bo] { lab.wait_for_rechecks() }

    // 2.28 × 2 = 4.56.
    for (line, flagged) in [(ann.line("tight"), "true"), (bo.line("volts"), "false")] {
      expect line.text_at("result.expanded_uncertainty") == "4.6"
      expect line.json_at("result.flagged") == flagged
      expect line.json_at("result.awaits_recheck") == "false"
    }

    expect ann.line("amps").body == before
    expect cy.rechecks().int_at("items.size") == 0
    recheck = ann.client.get("{ann.path}/rechecks/{ann.rechecks().text_at("items.0.id")}")
    expect recheck.text_at("certificate") == "C-2"
    expect recheck.int_at("recomputed") == 2 and recheck.int_at("flagged") == 1
  })
}

// The disk is slow, so that each batch takes time. Ann's lab is the older, so her jobs come first.
test "a small lab's recheck doesn't wait for a large lab's" {
  set_time_limit(120s)
  with_server(() => {
    staff = log_in("staff")
    (ann, bo) = (new_lab(staff, "ann"), new_lab(staff, "bo"))
    for standard in ["zener", "shunt"] { _ = add_standard(staff, standard) }
    for i in 0..1000 { _ = ann.save("line-{i}", "3", [cites("zener")]) }
    _ = bo.save("amps", "3", [cites("shunt")])

    scenarios.set_disk_fault(:slow(100ms))
    for number in ["C-2", "C-3"] { _ = upload(staff, "zener", certificate(number, "2")) }
    _ = upload(staff, "shunt", certificate("C-2", "2"))
    bo.wait_for_rechecks()
    so_far = ann.rechecks()
    expect so_far.int_at("items.0.recomputed") + so_far.int_at("items.1.recomputed") <= 250
    expect ann.line("line-999").json_at("result.awaits_recheck") == "true"
    expect ann.download().status() == 409

    ann.wait_for_rechecks()
    for at in 0..2 { expect ann.rechecks().int_at("items.{at}.flagged") == 1000 }
    expect ann.line("line-999").json_at("result.awaits_recheck") == "false"
  })
}

fn rows_of(sheet: scenarios.Reply) -> List<Text> {
  csv.rows(sheet.body.trim_prefix("\u{feff}"), ',').map(row => row.join("|"))
}

test "the download has each recomputed line as the recheck found it" {
  with_server(() => {
    staff = log_in("staff")
    ann = new_lab(staff, "ann")
    _ = add_standard(staff, "zener")
    _ = ann.save("loose", "30", [cites("zener"), states("1", "3")], quantity: "=SUM(1,2)")
    _ = ann.save("other", "1", [states("1", "3")])
    _ = ann.save("tight", "3", [cites("zener")])
    _ = upload(staff, "zener", certificate("C-2", "2"))
    ann.wait_for_rechecks()
    expect ann.client.delete("{ann.path}/lines/tight").status() == 204

    sheet = ann.download()
    expect sheet.header("content-type") == "text/csv; charset=utf-8"
    expect rows_of(sheet) == [
      "line|quantity|range|unit|certificate|combined_uncertainty|effective_degrees_of_freedom|"
        + "coverage_factor|expanded_uncertainty|accredited_claim|flagged|"
        + "previous_expanded_uncertainty|previously_flagged",
      "loose|'=SUM(1,2)|1 V to 10 V|µV|C-2|2.23606|75|2.03|4.6|30|false|3.2|false",
      "tight|DC voltage|1 V to 10 V|µV|C-2|2.00000|infinite|2.00|4.0|3|true|2.0|false",
    ]
  })
}

test "each manager is mailed their own lab's lines that exceed their claim" {
  with_server(() => {
    staff = log_in("staff")
    (ann, bo) = (new_lab(staff, "ann"), new_lab(staff, "bo"))
    _ = steps.appoint(staff, ann.path, "cy")
    _ = add_standard(staff, "zener")
    for (id, accredited) in [("loose", "4"), ("never", "1"), ("tight", "3.9")] {
      _ = ann.save(id, accredited, [cites("zener")])
    }

    _ = ann.save("unrelated", "1", [states("1", "3")])
    _ = bo.save("volts", "4", [cites("zener")])
    since = checkpoint()
    _ = upload(staff, "zener", certificate("C-2", "2"))
    wait(1h)

    expect since.outgoing_calls("MAIL").size == 2
    for name in ["ann", "cy"] {
      sent = since.outgoing_calls("MAIL {name}@example.com")[0]
      expect sent.header("subject") == "ann's lab: 2 lines over the accredited claim"
      expect sent.body.lines() == [
        "Standard zener has a new certificate, C-2.",
        "Lines recomputed: 3",
        "Lines over their claim: 2",
        "",
        "- never: DC voltage, 1 V to 10 V",
        "  4.0 µV exceeds 1 (already flagged)",
        "- tight: DC voltage, 1 V to 10 V",
        "  4.0 µV exceeds 3.9",
        "",
        "The full recheck: GET {ann.path}/rechecks/{ann.rechecks().text_at("items.0.id")}/lines.csv",
      ]
    }
  })
}

test "mail outlasts an outage of the relay, but not its manager's dismissal" {
  with_server(() => {
    staff = log_in("staff")
    ann = new_lab(staff, "ann")
    cy = steps.appoint(staff, ann.path, "cy")
    _ = add_standard(staff, "zener")
    _ = ann.save("volts", "3", [cites("zener")])

    set_peer("smtp", :down)
    _ = upload(staff, "zener", certificate("C-2", "2"))
    wait(3h)
    expect staff.delete(cy.seat).status() == 204
    scenarios.power_loss()
    scenarios.start([])

    since = checkpoint()
    set_peer("smtp", :ok)
    wait(1h)
    expect since.outgoing_calls("MAIL ann@example.com").size == 1
    expect since.outgoing_calls("MAIL").size == 1
  })
}
