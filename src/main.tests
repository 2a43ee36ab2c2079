// These tests run the real server on a simulated network, disk and clock.
import tasks
import server/access_test { Customer }
import server/request_search
import server/scenarios { anonymous, checkpoint, set_peer, wait }
import server/two_worlds
import ./scenes/helpers/bodies {
  at_points, certificate, cites, cites_point, expanded, half_width, plain, point, repeatability,
  states,
}
import ./scenes/helpers/inbox { all_mail, mail_after_upload, mail_to }
import ./scenes/helpers/replies { listed_in, refusal, result_of, results_in }
import ./scenes/helpers/samples { north_lab }
import ./scenes/helpers/steps {
  Manager, add_standard, add_standard_with, appoint, crash_and_restart, log_in, new_lab,
  register_lab, seat_for, upload, use_newest_code, with_server,
}

with scenarios

fn ids_in(lab: Manager) -> List<Text> {
  listed = lab.lines()
  List.filled_by(listed.int_at("items.size"), at => listed.text_at("items.{at}.id"))
}

test "a renamed line has only a new id, and its old one is free" {
  with_server(() => {
    staff = log_in("staff")
    ann = new_lab(staff, "ann")
    _ = add_standard(staff, "z")
    saved = ann.save("a", "3", [cites("z")])
    expect saved.text_at("result.expanded_uncertainty") == "2.0"

    since = checkpoint()
    renamed = ann.rename("a", "dcv-10")
    expect renamed.status() == 200 and renamed.text_at("id") == "dcv-10"
    for part in ["line", "result"] { expect renamed.json_at(part) == saved.json_at(part) }
    for _ in 0..2 {
      wait(1h)
      expect ann.line("dcv-10").body == renamed.body
      expect ann.line("a").status() == 404 and ids_in(ann) == ["dcv-10"]
      expect ann.rechecks().int_at("items.size") == 0 and since.outgoing_calls("MAIL").is_empty()
      crash_and_restart()
    }

    expect ann.save("a", "3", [cites("z")]).status() == 201
  })
}

test "earlier rechecks keep a line's old id, and later ones have the new" {
  with_server(() => {
    staff = log_in("staff")
    ann = new_lab(staff, "ann")
    _ = add_standard(staff, "z")
    for (id, accredited) in [("a", "3"), ("m", "5")] { _ = ann.save(id, accredited, [cites("z")]) }
    earlier = mail_after_upload(staff, "z", certificate("C-2", plain("2"), date: "2027-02-02"))
    expect earlier.listing == ["- a: DC voltage, 1 V to 10 V", "  4.0 µV exceeds 3"]
    before = ann.download()
    expect listed_in(before) == ["a", "m"]

    expect ann.rename("a", "x").json_at("result.flagged") == "true"
    expect ids_in(ann) == ["m", "x"] and ann.download().body == before.body

    later = mail_after_upload(staff, "z", certificate("C-3", plain("2.5"), date: "2027-02-03"))
    expect later.listing == ["- x: DC voltage, 1 V to 10 V", "  5.0 µV exceeds 3 (already flagged)"]
    expect listed_in(ann.download()) == ["m", "x"]
    expect results_in(ann.download()) == [
      "2.50000|infinite|2.00|5.0|5|false|4.0|false|z|",
      "2.50000|infinite|2.00|5.0|3|true|4.0|true|z|",
    ]

    expect ann.download(back: 1).body == before.body
  })
}

test "an unsupported line can be renamed, and is cleared under its new id" {
  with_server(() => {
    staff = log_in("staff")
    ann = new_lab(staff, "ann")
    both: List<Text> = [point("10V", plain("20")), point("100V", plain("20"))]
    _ = add_standard_with(staff, "cal", certificate("C-1", at_points(both)))
    _ = ann.save("c", "50", [cites_point("cal", "100V")])
    expect mail_after_upload(staff, "cal", certificate("C-2", at_points(both[..1]))).listing.last()
      == "  Missing: cal/100V"

    renamed = ann.rename("c", "d")
    expect renamed.status() == 200 and result_of(renamed) == "null null null null null"
    expect renamed.json_at("result.missing_points") == `["cal/100V"]`
    restored = mail_after_upload(staff, "cal", certificate("C-3", at_points(both)))
    expect restored.subject == "ann's lab: 1 line back within the accredited claim"
    expect restored.listing
      == ["Back within their claim:", "- d: DC voltage, 1 V to 10 V", "  40 µV is within 50"]
  })
}

test "a rename that's refused, or is to the same id, changes nothing" {
  with_server(() => {
    ann = new_lab(log_in("staff"), "ann")
    for (id, accredited) in [("a", "3"), ("b", "5")] {
      _ = ann.save(id, accredited, [repeatability])
    }

    before = ann.lines().body

    expect refusal(ann.rename("a", "b")) == "409 taken"
    for id in ["b", "q", "r"] { expect ann.rename("q", id).status() == 404 }
    same = ann.rename("a", "a")
    expect same.status() == 200 and same.body == ann.line("a").body
    for id in ["", "a b", ".a", "x".repeat(65)] {
      reply = ann.rename("a", id)
      expect reply.status() == 400 and reply.text_at("field") == "id"
    }

    for body in [`{}`, `{"id":null}`, `{"id":1}`] {
      reply = ann.client.post("{ann.path}/lines/a/rename", body)
      expect reply.status() == 400 and reply.text_at("field") == "id"
    }

    expect ann.lines().body == before
    expect ann.rename("a", "B").status() == 200 and ids_in(ann) == ["B", "b"]
  })
}

test "only a lab's managers rename its lines, and another lab's ids don't matter" {
  with_server(() => {
    staff = log_in("staff")
    (ann, bo) = (new_lab(staff, "ann"), new_lab(staff, "bo"))
    cy = appoint(staff, ann.path, "cy")
    expect staff.delete(cy.seat).status() == 204
    _ = ann.save("a", "3", [repeatability])
    south = bo.save("x", "5", [repeatability])
    for id in ["x", "a", "a b"] {
      for client in [bo.client, cy.client, staff] {
        expect Manager { ..ann, client }.rename("a", id).status() == 404
      }

      expect Manager { ..ann, client: anonymous() }.rename("a", id).status() == 401
    }

    expect ann.rename("a", "x").status() == 200
    expect bo.line("x").body == south.body
  })
}

test "of two renames to one id at once, only one is taken, and no line is lost" {
  set_time_limit(5m)
  with_server(() => {
    ann = new_lab(log_in("staff"), "ann")
    for id in ["1", "2"] { _ = ann.save(id, id, [repeatability]) }
    statuses =
      simulate(only: [], () => tasks.map_index(2, i => ann.rename("{i + 1}", "x").status()))
    expect statuses.sorted() == [200, 409]
    (won, lost) = if statuses[0] == 200 { ("1", "2") } else { ("2", "1") }
    expect ids_in(ann) == [lost, "x"] and ann.line("x").text_at("line.accredited_claim") == won
  })
}

// The disk is slow, so both rechecks are between line n000 and line n299 throughout the renames.
test "rechecks that are under way list renamed lines once, by their old ids, even after a crash" {
  set_time_limit(120s)
  with_server(() => {
    staff = log_in("staff")
    ann = new_lab(staff, "ann")
    for standard in ["a", "b"] { _ = add_standard(staff, standard) }
    ids = List.filled_by(300, i => "n{i.zero_pad(3)}")
    for id in ids {
      _ = ann.save(id, if id is "n000" | "n299" { "3" } else { "30" }, [cites("a"), cites("b")])
    }

    since = checkpoint()
    scenarios.set_disk_fault(:slow(100ms))
    _ = upload(staff, "a", certificate("C-2", plain("2")))
    expect scenarios.becomes_true(1m, () => ann.newest_counts()[0] > 0)
    _ = upload(staff, "b", certificate("C-2", plain("1")))
    waiting = ann.line("n299").json_at("result")
    expect ann.rename("n000", "z").status() == 200
    expect ann.rename("n299", "n000").json_at("result") == waiting
    expect ann.line("n000").json_at("result.awaits_recheck") == "true"

    scenarios.power_loss()
    scenarios.set_disk_fault(:ok)
    scenarios.start([])
    wait(1m)
    for back in 0..2 { expect listed_in(ann.download(back)) == ids }
    for id in ["n000", "z"] {
      expect result_of(ann.line(id)) == "2.23606 infinite 2.00 4.5 true"
    }

    sent = all_mail(since)
    expect sent.size == 2
    for mail in sent {
      expect mail.entries.map(listed => listed.heading)
        == ["- n000: DC voltage, 1 V to 10 V", "- n299: DC voltage, 1 V to 10 V"]
    }
  })
}

// The recheck takes two batches, and the last line moves in front of the first.
test "whatever fails, a line that's renamed as a certificate comes is rechecked once" {
  set_time_limit(5m)
  with_server(() => {
    staff = log_in("staff")
    ann = new_lab(staff, "ann")
    _ = add_standard(staff, "zener")
    for id in List.filled_by(29, i => "line-{i}") + ["z"] {
      _ = ann.save(id, "3", [cites("zener")])
    }

    uploader = staff.with_header("idempotency-key", "upload")
    renamer = Manager { ..ann, client: ann.client.with_header("idempotency-key", "rename") }
    _ = simulate(() => tasks.map_index(2, i => match i {
      0 => upload(uploader, "zener", certificate("C-2", plain("2")))
      else => renamer.rename("z", "a")
    }))

    expect upload(uploader, "zener", certificate("C-2", plain("2"))).status() == 201
    expect renamer.rename("z", "a").status() == 200
    wait(1h)
    expect ann.newest_counts() == [30, 30, 0]
    expect listed_in(ann.download()).count(id => id is "a" | "z") == 1
    expect result_of(ann.line("a")) == "2.00000 infinite 2.00 4.0 true"
    expect ann.line("z").status() == 404
  })
}

test "mail outlasts an outage of the relay, but not its manager's dismissal" {
  with_server(() => {
    staff = log_in("staff")
    ann = new_lab(staff, "ann")
    cy = appoint(staff, ann.path, "cy")
    _ = add_standard(staff, "zener")
    _ = ann.save("volts", "3", [cites("zener")])

    set_peer("smtp", :down)
    _ = upload(staff, "zener", certificate("C-2", plain("2")))
    wait(3h)
    expect staff.delete(cy.seat).status() == 204
    crash_and_restart()

    since = checkpoint()
    set_peer("smtp", :ok)
    wait(1h)
    expect since.outgoing_calls("MAIL ann@example.com").size == 1
    expect since.outgoing_calls("MAIL").size == 1
  })
}

// The relay gives this reply to someone's address from now on.
fn answer_for(name: Str, response: scenarios.PeerResponse) {
  behavior = scenarios.Behavior { response, path: "{name}@example.com" }
  scenarios.set_peer_behavior("smtp", behavior, optional: true)
}

test "a warning that the relay refuses for two days comes afterwards, and says when it's from" {
  set_time_limit(120s)
  code = each(552, 550)
  with_server(() => {
    staff = log_in("staff")
    ann = north_lab(staff)
    _ = new_lab(staff, "sue").save("x", "3", [cites("z")])

    since = checkpoint()
    answer_for("ann", :status(code))
    _ = upload(staff, "z", certificate("C-2", plain("2")))
    wait(1s)
    expect mail_to("sue", since).size == 1
    wait(36h)
    scenarios.start([])
    wait(12h)
    expect mail_to("ann", since).is_empty()

    answer_for("ann", :ok)
    finished = "Finished at: {ann.rechecks().text_at("items.0.finished_at")}"
    for time in [2h, 24h] {
      wait(time)
      expect mail_to("ann", since) is [mail]
        and mail.subject == "North Lab: 1 line over the accredited claim"
        and mail.counts == ["Lines recomputed: 1", "Lines over their claim: 1"]
        and mail.finished == finished
    }
  })
}

// Each manager is named after the reply that the relay gives them.
test "no reply from the relay ends a warning's tries" {
  set_time_limit(5m)
  first = each(400, 450, 500, 550)
  codes = List.filled_by(50, i => first + i)
  with_server(() => {
    staff = log_in("staff")
    ann = north_lab(staff)
    for code in codes { _ = seat_for(staff, ann.path, "{code}") }
    wait(1m)

    since = checkpoint()
    for code in codes { answer_for("{code}", :status(code)) }
    _ = upload(staff, "z", certificate("C-2", plain("2")))
    wait(2h)
    for code in codes {
      expect not since.outgoing_calls("RCPT {code}@example.com").is_empty()
      answer_for("{code}", :ok)
    }

    wait(2h)
    expect codes.filter(code => mail_to("{code}", since).size != 1) == []
  })
}

test "a refused warning is tried about once an hour, for 30 days" {
  set_time_limit(5m)
  with_server(() => {
    staff = log_in("staff")
    _ = north_lab(staff)
    answer_for("ann", :status(550))
    _ = upload(staff, "z", certificate("C-2", plain("2")))
    for (skipped, least, most) in [(0h, 10, 14), (29 * 24h - 12h, 10, 14), (14h, 0, 0)] {
      wait(skipped)
      since = checkpoint()
      wait(12h)
      expect least <= since.outgoing_calls("RCPT ann@example.com").size <= most
    }
  })
}

test "a deferred warning isn't made to wait for an hour" {
  with_server(() => {
    staff = log_in("staff")
    _ = north_lab(staff)
    since = checkpoint()
    answer_for("ann", :status(451))
    _ = upload(staff, "z", certificate("C-2", plain("2")))
    wait(each(190m, 220m))
    answer_for("ann", :ok)
    wait(11m)
    expect mail_to("ann", since).size == 1
  })
}

// The later uploads come as the refused mails are being tried again.
test "refused warnings hold up no other mail, even of their own lab" {
  set_time_limit(5m)
  with_server(() => {
    staff = log_in("staff")
    ann = north_lab(staff)
    answer_for("ann", :status(552))
    for i in 0..100 { _ = upload(staff, "z", certificate("D-{i}", plain("2"))) }
    wait(1m)
    _ = seat_for(staff, ann.path, "cy")
    _ = new_lab(staff, "sue").save("x", "3", [cites("z")])

    for i, time in [1m, 58m, 1m, 1h] {
      wait(time)
      since = checkpoint()
      _ = upload(staff, "z", certificate("E-{i}", plain("2")))
      wait(2s)
      for name in ["cy", "sue"] { expect mail_to(name, since).size == 1 }
    }
  })
}

test "a lab's next manager gets the warnings from when it had none" {
  set_time_limit(120s)
  with_server(() => {
    ann = north_lab(log_in("staff"))
    south = register_lab(log_in("staff"), "South Lab")
    expect log_in("staff").delete(ann.seat).status() == 204
    since = checkpoint()
    for (number, uncertainty) in [("C-2", "2"), ("C-3", "2.5")] {
      _ = upload(log_in("staff"), "z", certificate(number, plain(uncertainty)))
      wait(1m)
    }

    _ = seat_for(log_in("staff"), south, "sue")
    wait(40 * 24h)
    scenarios.start([])
    staff = log_in("staff")
    for name in ["bob", "bob", "cy"] {
      _ = seat_for(staff, ann.path, name)
      wait(1h)
      expect mail_to("bob", since).map(mail => mail.entries[0].result).sorted()
        == ["4.0 µV exceeds 3", "5.0 µV exceeds 3 (already flagged)"]
    }

    for name in ["ann", "sue", "cy"] { expect mail_to(name, since).is_empty() }
    expect use_newest_code(since, "cy").status() == 204
  })
}

test "a new manager gets a warning only if the relay has taken it for no other" {
  (is_refused, is_dismissed) = (each(true, false), each(true, false))
  with_server(() => {
    staff = log_in("staff")
    ann = north_lab(staff)
    since = checkpoint()
    if is_refused { answer_for("ann", :status(550)) }
    _ = upload(staff, "z", certificate("C-2", plain("2")))
    wait(24h)
    if is_dismissed { expect staff.delete(ann.seat).status() == 204 }
    _ = seat_for(staff, ann.path, "bob")
    wait(1m)
    expect mail_to("bob", since).size == if is_refused { 1 } else { 0 }
    expect since.outgoing_calls("MAIL bob@example.com").count(sent => sent.contains("Code: ")) == 1
  })
}

test "a manager's 30 days begin again only if they had been dismissed" {
  set_time_limit(120s)
  (is_dismissed, more_days) = (each(true, false), each(1, 20))
  with_server(() => {
    ann = north_lab(log_in("staff"))
    since = checkpoint()
    answer_for("ann", :status(550))
    _ = upload(log_in("staff"), "z", certificate("C-2", plain("2")))
    wait(20 * 24h)
    if is_dismissed { expect log_in("staff").delete(ann.seat).status() == 204 }
    _ = seat_for(log_in("staff"), ann.path, "ann")
    wait(more_days * 24h)
    answer_for("ann", :ok)
    wait(2h)
    expect mail_to("ann", since).size == if is_dismissed or more_days == 1 { 1 } else { 0 }
  })
}

test "whatever fails, a manager who's appointed as a recheck finishes gets its warning" {
  set_time_limit(5m)
  with_server(() => {
    staff = log_in("staff")
    ann = north_lab(staff)
    expect staff.delete(ann.seat).status() == 204

    since = checkpoint()
    uploader = staff.with_header("idempotency-key", "upload")
    _ = simulate(() => {
      replies = tasks.map_index(2, i => match i {
        0 => upload(uploader, "z", certificate("C-2", plain("2")))
        else => staff.post("{ann.path}/managers", `{"email":"ann@example.com"}`)
      })

      wait(1s)
      replies
    })

    expect upload(uploader, "z", certificate("C-2", plain("2"))).status() == 201
    _ = seat_for(staff, ann.path, "ann")
    wait(1h)
    expect Set.of(mail_to("ann", since).map(mail => mail.message_id)).size == 1
  })
}

type Person = ann | bob | cy

// `reseated` is a dismissal and an appointment, with no try of a mail between them.
type LabEvent =
  | appointed(Person)
  | dismissed(Person)
  | reseated(Person)
  | refused(Person)
  | accepted(Person)
  | flagged
  | sixteen_days_pass
  | crash

type LabHistory = List<LabEvent> where it.size <= 8

// A warning that someone is due, and for how many days they have been.
data Owed { person: Person, certificate: Text, days: Int = 0 }

// Each history starts with a warning that Ann can't get, and ends with a manager who can.
test "whoever comes and goes, a warning reaches a manager, and goes just to those who are due it" (
  history: LabHistory,
) {
  set_time_limit(5m)
  opening: List<LabEvent> = [:refused(:ann), :flagged]
  closing: List<LabEvent> = [:accepted(:cy), :reseated(:cy), :accepted(:ann), :accepted(:bob)]
  with_server(() => {
    lab = north_lab(log_in("staff"))
    var seats = Map.of_pairs([(Person.ann, lab.seat)]), refused = Set<Person>()
    var untold = List<Text>(), owed = List<Owed>()
    for at, event in opening + history + closing {
      (staff, since) = (log_in("staff"), checkpoint())
      if event is :dismissed(person) | :reseated(person)
          and seats.swap_remove(person) is some(seat) {
        expect staff.delete(seat).status() == 204
      }

      match event {
        :appointed(person) | :reseated(person) => {
          if not seats.has(person) {
            owed.retain(due => due.person != person or not untold.has(due.certificate))
            owed += untold.map(number => Owed { person, certificate: number })
          }

          seats[person] = seat_for(staff, lab.path, person.name)
        }
        :dismissed(person) => owed.retain(due => due.person != person)
        :refused(person) => {
          answer_for(person.name, :status(550))
          refused.add(person)
        }
        :accepted(person) => {
          answer_for(person.name, :ok)
          _ = refused.swap_remove(person)
        }
        :flagged => {
          expect upload(staff, "z", certificate("D-{at}", plain("2"))).status() == 201
          untold.push("D-{at}")
          owed += seats.keys().map(person => Owed { person, certificate: "D-{at}" })
        }
        :sixteen_days_pass => {
          wait(16 * 24h)
          for edit due in owed { due.days += 16 }
          owed.retain(due => due.days < 30)
        }
        :crash => crash_and_restart()
      }

      wait(2h)
      for person in Person.all {
        arriving = owed.filter(due => due.person == person and not refused.has(person))
        expect mail_to(person.name, since).map(mail => mail.opening).sorted()
          == arriving.map(due => "Standard z has a new certificate, {due.certificate}.").sorted()
        untold.retain(number => not arriving.any(due => due.certificate == number))
      }

      owed.retain(due => refused.has(due.person))
    }

    expect untold.is_empty()
  })
}

// A customer is a lab with finished rechecks. The next two tests find each route by themselves.
fn set_up_customer(name: Str) -> Customer {
  staff = log_in("staff")
  (manager, standard) = (new_lab(staff, name), "standard-{staff.get("/labs").int_at("items.size")}")
  spare = appoint(staff, manager.path, "{name}-spare")
  _ = add_standard(staff, standard)
  _ = manager.save(
    "{name}-volts",
    "3",
    [
      cites(standard),
      repeatability,
      states(expanded("1", "2")),
      states(half_width("1", "u_shaped")),
    ],
    quantity: "{name}'s volts",
  )
  _ = upload(staff, standard, certificate("C-2", expanded("4", "2")))
  _ = upload(staff, standard, certificate("C-2a", plain("3"), replaces: "C-2"))

  set = "{standard}-set"
  _ = add_standard_with(staff, set, certificate("C-1", at_points([point("1V", plain("1"))])))
  _ = manager.save("{name}-point", "3", [cites_point(set, "1V")])
  _ = upload(staff, set, certificate("C-2", at_points([
    point("2V", plain("1")),
    point("10V", expanded("1", "2")),
  ])))
  manager.wait_for_rechecks()
  Customer {
    people: [manager.client],
    staff: [staff],
    staff_only: ["POST /labs", "/labs/:lab/managers/*", "POST /standards/*"],
    leavers: [(spare.client, staff.new_request("DELETE", spare.seat, ""))],
  }
}

test "each route keeps labs apart" {
  set_time_limit(5m)

  // Every lab may read the register, and cite any standard in it.
  access_test.run(with_server, set_up_customer, [
    :shared("GET /standards/*"),
    :shared_input("PUT /labs/:lab/lines/:line", "standard"),
  ])
}

test "no sequence of requests breaks a rule" (seed: request_search.Seed) {
  set_time_limit(5m)
  request_search.run(with_server, seed, set_up_customer)
}

test "no other lab can tell that Ann has a line" {
  two_worlds.run(with_server, worlds => {
    staff = log_in("staff")
    (ann, bo) = (new_lab(staff, "ann"), new_lab(staff, "bo"))
    _ = add_standard(staff, "zener")
    _ = worlds.secretly(
      owner: ann.client,
      outsiders: [bo.client, anonymous()],
      () => ann.save("volts", "1", [cites("zener")]),
    )
  })
}

test "no other lab can tell that Ann was rechecked too" {
  set_time_limit(5m)
  two_worlds.run(with_server, worlds => {
    staff = log_in("staff")
    (ann, bo) = (new_lab(staff, "ann"), new_lab(staff, "bo"))
    _ = add_standard(staff, "zener")
    _ = bo.save("volts", "3", [cites("zener")])
    _ = worlds.secretly(
      owner: ann.client,
      outsiders: [bo.client, anonymous()],
      () => ann.save("volts", "1", [cites("zener")]),
    )

    _ = upload(staff, "zener", certificate("C-2", plain("2")))
    wait(1h)
  })
}

// The body is told how many labs cite a standard, so here Ann cites it in both worlds.
test "neither the body nor another lab can tell what Ann's recheck found" {
  set_time_limit(5m)
  two_worlds.run(with_server, worlds => {
    staff = log_in("staff")
    (ann, bo) = (new_lab(staff, "ann"), new_lab(staff, "bo"))
    _ = add_standard(staff, "zener")
    _ = bo.save("volts", "3", [cites("zener")])
    _ = worlds.secretly_either(
      owner: ann.client,
      outsiders: [staff, bo.client, anonymous()],
      () => ann.save("volts", "3", [cites("zener")]),
      () => ann.save("amps", "30", [cites("zener"), repeatability]),
    )

    _ = upload(staff, "zener", certificate("C-2", plain("2")))
    wait(1h)
  })
}
