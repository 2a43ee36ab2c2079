// Getting a recheck's mail to a manager, through outages, refusals and changes of manager.
import tasks
import server/scenarios { checkpoint, set_peer, wait }
import ./helpers/bodies { certificate, cites, plain }
import ./helpers/inbox { entry, mail_to }
import ./helpers/samples { north_lab }
import ./helpers/steps {
  add_standard, appoint, crash_and_restart, log_in, new_lab, register_lab, seat_for, upload,
  use_newest_code, with_server,
}

with scenarios

// The relay gives this reply to someone's address from now on.
fn answer_for(name: Str, response: scenarios.PeerResponse) {
  behavior = scenarios.Behavior { response, path: "{name}@example.com" }
  scenarios.set_peer_behavior("smtp", behavior, optional: true)
}

test "mail outlasts an outage of the relay, but not its manager's dismissal" {
  with_server(() => {
    staff = log_in("staff")
    ann = new_lab(staff, "ann")
    cy = appoint(staff, ann.path, "cy")
    _ = add_standard(staff, "zener")
    _ = ann.save("volts", "3", [cites("zener")])

    set_peer("smtp", :down)
    _ = upload(staff, "zener", certificate("C-2", plain("2")))
    wait(3h)
    expect staff.delete(cy.seat).status() == 204
    crash_and_restart()

    since = checkpoint()
    set_peer("smtp", :ok)
    wait(1h)
    expect since.outgoing_calls("MAIL ann@example.com").size == 1
    expect since.outgoing_calls("MAIL").size == 1
  })
}

test "a warning that the relay refuses for two days comes afterwards, and says when it's from" {
  set_time_limit(120s)
  code = each(552, 550)
  with_server(() => {
    staff = log_in("staff")
    ann = north_lab(staff)
    _ = new_lab(staff, "sue").save("x", "3", [cites("z")])

    since = checkpoint()
    answer_for("ann", :status(code))
    _ = upload(staff, "z", certificate("C-2", plain("2")))
    wait(1s)
    expect mail_to("sue", since).size == 1
    wait(36h)
    scenarios.start([])
    wait(12h)
    expect mail_to("ann", since).is_empty()

    answer_for("ann", :ok)
    finished = "Finished at: {ann.rechecks().text_at("items.0.finished_at")}"
    for time in [2h, 24h] {
      wait(time)
      expect mail_to("ann", since) is [mail]
        and mail.subject == "North Lab: 1 line over the accredited claim"
        and mail.counts == ["Lines recomputed: 1", "Lines over their claim: 1"]
        and mail.finished == finished
    }
  })
}

// Each manager is named after the reply that the relay gives them.
test "no reply from the relay ends a warning's tries" {
  set_time_limit(5m)
  first = each(400, 450, 500, 550)
  codes = List.filled_by(50, i => first + i)
  with_server(() => {
    staff = log_in("staff")
    ann = north_lab(staff)
    for code in codes { _ = seat_for(staff, ann.path, "{code}") }
    wait(1m)

    since = checkpoint()
    for code in codes { answer_for("{code}", :status(code)) }
    _ = upload(staff, "z", certificate("C-2", plain("2")))
    wait(2h)
    for code in codes {
      expect not since.outgoing_calls("RCPT {code}@example.com").is_empty()
      answer_for("{code}", :ok)
    }

    wait(2h)
    expect codes.filter(code => mail_to("{code}", since).size != 1) == []
  })
}

test "a refused warning is tried about once an hour, for 30 days" {
  set_time_limit(5m)
  with_server(() => {
    staff = log_in("staff")
    _ = north_lab(staff)
    answer_for("ann", :status(550))
    _ = upload(staff, "z", certificate("C-2", plain("2")))
    for (skipped, least, most) in [(0h, 10, 14), (29 * 24h - 12h, 10, 14), (14h, 0, 0)] {
      wait(skipped)
      since = checkpoint()
      wait(12h)
      expect least <= since.outgoing_calls("RCPT ann@example.com").size <= most
    }
  })
}

test "a deferred warning isn't made to wait for an hour" {
  with_server(() => {
    staff = log_in("staff")
    _ = north_lab(staff)
    since = checkpoint()
    answer_for("ann", :status(451))
    _ = upload(staff, "z", certificate("C-2", plain("2")))
    wait(each(190m, 220m))
    answer_for("ann", :ok)
    wait(11m)
    expect mail_to("ann", since).size == 1
  })
}

// The later uploads come as the refused mails are being tried again.
test "refused warnings hold up no other mail, even of their own lab" {
  set_time_limit(5m)
  with_server(() => {
    staff = log_in("staff")
    ann = north_lab(staff)
    answer_for("ann", :status(552))
    for i in 0..100 { _ = upload(staff, "z", certificate("D-{i}", plain("2"))) }
    wait(1m)
    _ = seat_for(staff, ann.path, "cy")
    _ = new_lab(staff, "sue").save("x", "3", [cites("z")])

    for i, time in [1m, 58m, 1m, 1h] {
      wait(time)
      since = checkpoint()
      _ = upload(staff, "z", certificate("E-{i}", plain("2")))
      wait(2s)
      for name in ["cy", "sue"] { expect mail_to(name, since).size == 1 }
    }
  })
}

test "a lab's next manager gets the warnings from when it had none" {
  set_time_limit(120s)
  with_server(() => {
    ann = north_lab(log_in("staff"))
    south = register_lab(log_in("staff"), "South Lab")
    expect log_in("staff").delete(ann.seat).status() == 204
    since = checkpoint()
    for (number, uncertainty) in [("C-2", "2"), ("C-3", "2.5")] {
      _ = upload(log_in("staff"), "z", certificate(number, plain(uncertainty)))
      wait(1m)
    }

    _ = seat_for(log_in("staff"), south, "sue")
    wait(40 * 24h)
    scenarios.start([])
    staff = log_in("staff")
    for name in ["bob", "bob", "cy"] {
      _ = seat_for(staff, ann.path, name)
      wait(1h)
      expect mail_to("bob", since).map(mail => mail.entries[0].result).sorted()
        == ["4.0 µV exceeds 3", "5.0 µV exceeds 3 (already flagged)"]
    }

    for name in ["ann", "sue", "cy"] { expect mail_to(name, since).is_empty() }
    expect use_newest_code(since, "cy").status() == 204
  })
}

test "a lab's next manager also gets a mail that only clears a line" {
  with_server(() => {
    staff = log_in("staff")
    ann = north_lab(staff)
    expect ann.save("x", "1.5", [cites("z")]).json_at("result.flagged") == "true"
    expect staff.delete(ann.seat).status() == 204
    since = checkpoint()
    _ = upload(staff, "z", certificate("C-2", plain("0.5")))
    wait(1m)

    _ = seat_for(staff, ann.path, "bob")
    wait(1h)
    expect mail_to("bob", since) is [mail]
      and mail.subject == "North Lab: 1 line back within the accredited claim"
      and mail.entries == [entry("x", "1.0 µV is within 1.5")]
    expect since.outgoing_calls("MAIL bob@example.com").size == 2  // The other is his code.
    expect mail_to("ann", since).is_empty()
  })
}

test "a new manager gets a warning only if the relay has taken it for no other" {
  (is_refused, is_dismissed) = (each(true, false), each(true, false))
  with_server(() => {
    staff = log_in("staff")
    ann = north_lab(staff)
    since = checkpoint()
    if is_refused { answer_for("ann", :status(550)) }
    _ = upload(staff, "z", certificate("C-2", plain("2")))
    wait(24h)
    if is_dismissed { expect staff.delete(ann.seat).status() == 204 }
    _ = seat_for(staff, ann.path, "bob")
    wait(1m)
    expect mail_to("bob", since).size == if is_refused { 1 } else { 0 }
    expect since.outgoing_calls("MAIL bob@example.com").count(sent => sent.contains("Code: ")) == 1
  })
}

test "a manager's 30 days begin again only if they had been dismissed" {
  set_time_limit(120s)
  (is_dismissed, more_days) = (each(true, false), each(1, 20))
  with_server(() => {
    ann = north_lab(log_in("staff"))
    since = checkpoint()
    answer_for("ann", :status(550))
    _ = upload(log_in("staff"), "z", certificate("C-2", plain("2")))
    wait(20 * 24h)
    if is_dismissed { expect log_in("staff").delete(ann.seat).status() == 204 }
    _ = seat_for(log_in("staff"), ann.path, "ann")
    wait(more_days * 24h)
    answer_for("ann", :ok)
    wait(2h)
    expect mail_to("ann", since).size == if is_dismissed or more_days == 1 { 1 } else { 0 }
  })
}

test "whatever fails, a manager who's appointed as a recheck finishes gets its warning" {
  set_time_limit(5m)
  with_server(() => {
    staff = log_in("staff")
    ann = north_lab(staff)
    expect staff.delete(ann.seat).status() == 204

    since = checkpoint()
    uploader = staff.with_header("idempotency-key", "upload")
    _ = simulate(() => {
      replies = tasks.map_index(2, i => match i {
        0 => upload(uploader, "z", certificate("C-2", plain("2")))
        else => staff.post("{ann.path}/managers", `{"email":"ann@example.com"}`)
      })

      wait(1s)
      replies
    })

    expect upload(uploader, "z", certificate("C-2", plain("2"))).status() == 201
    _ = seat_for(staff, ann.path, "ann")
    wait(1h)
    expect Set.of(mail_to("ann", since).map(mail => mail.message_id)).size == 1
  })
}

type Person = ann | bob | cy

// `reseated` is a dismissal and an appointment, with no try of a mail between them.
type LabEvent =
  | appointed(Person)
  | dismissed(Person)
  | reseated(Person)
  | refused(Person)
  | accepted(Person)
  | flagged
  | sixteen_days_pass
  | crash

type LabHistory = List<LabEvent> where it.size <= 8

// A warning that someone is due, and for how many days they have been.
data Owed { person: Person, certificate: Text, days: Int = 0 }

// Each history starts with a warning that Ann can't get, and ends with a manager who can.
test "whoever comes and goes, a warning reaches a manager, and goes just to those who are due it" (
  history: LabHistory,
) {
  set_time_limit(5m)
  opening: List<LabEvent> = [:refused(:ann), :flagged]
  closing: List<LabEvent> = [:accepted(:cy), :reseated(:cy), :accepted(:ann), :accepted(:bob)]
  with_server(() => {
    lab = north_lab(log_in("staff"))
    var seats = Map.of_pairs([(Person.ann, lab.seat)]), refused = Set<Person>()
    var untold = List<Text>(), owed = List<Owed>()
    for at, event in opening + history + closing {
      (staff, since) = (log_in("staff"), checkpoint())
      if event is :dismissed(person) | :reseated(person)
          and seats.swap_remove(person) is some(seat) {
        expect staff.delete(seat).status() == 204
      }

      match event {
        :appointed(person) | :reseated(person) => {
          if not seats.has(person) {
            owed.retain(due => due.person != person or not untold.has(due.certificate))
            owed += untold.map(number => Owed { person, certificate: number })
          }

          seats[person] = seat_for(staff, lab.path, person.name)
        }
        :dismissed(person) => owed.retain(due => due.person != person)
        :refused(person) => {
          answer_for(person.name, :status(550))
          refused.add(person)
        }
        :accepted(person) => {
          answer_for(person.name, :ok)
          _ = refused.swap_remove(person)
        }
        :flagged => {
          expect upload(staff, "z", certificate("D-{at}", plain("2"))).status() == 201
          untold.push("D-{at}")
          owed += seats.keys().map(person => Owed { person, certificate: "D-{at}" })
        }
        :sixteen_days_pass => {
          wait(16 * 24h)
          for edit due in owed { due.days += 16 }
          owed.retain(due => due.days < 30)
        }
        :crash => crash_and_restart()
      }

      wait(2h)
      for person in Person.all {
        arriving = owed.filter(due => due.person == person and not refused.has(person))
        expect mail_to(person.name, since).map(mail => mail.opening).sorted()
          == arriving.map(due => "Standard z has a new certificate, {due.certificate}.").sorted()
        untold.retain(number => not arriving.any(due => due.certificate == number))
      }

      owed.retain(due => refused.has(due.person))
    }

    expect untold.is_empty()
  })
}
