// What a recheck's mail says of flagged and cleared lines.
import server/scenarios { checkpoint, wait }
import ./helpers/bodies { certificate, cites, plain, repeatability, states }
import ./helpers/inbox { all_mail, mail_to }
import ./helpers/replies { rows_of }
import ./helpers/steps {
  add_standard, add_standard_with, appoint, log_in, new_lab, upload, with_server,
}

with scenarios

// The bridge's new certificate takes a line that cites only it from 4.6 to 3.2, and one that also
// states 3 from 6.4 to 6.8. `verdict` is what the mail should say of it.
table Fate     | accredited: Str | states_three: Bool | verdict: Str {
  stays_within | "5"             | false              | ""
  flagged      | "6.5"           | true               | "6.8 µV exceeds 6.5"
  stays_over   | "3"             | false              | "3.2 µV exceeds 3 (already flagged)"
  cleared      | "3.2"           | false              | "3.2 µV is within 3.2"
}

// The two lines of text that the mail should have for each line with a wanted fate.
fn listing_of(fates: [Fate], wanted: [Fate]) -> List<Text> {
  var text = List<Text>()
  for at, fate in fates {
    if wanted.has(fate) {
      text += ["- {at.zero_pad(2)}: DC voltage, 1 V to 10 V", "  {fate.verdict}"]
    }
  }

  text
}

test "each manager is mailed their own lab's lines that exceed their claim" {
  with_server(() => {
    staff = log_in("staff")
    (ann, bo) = (new_lab(staff, "ann"), new_lab(staff, "bo"))
    _ = appoint(staff, ann.path, "cy")
    _ = add_standard(staff, "zener")
    for (id, accredited) in [("loose", "4"), ("never", "1"), ("tight", "3.9")] {
      _ = ann.save(id, accredited, [cites("zener")])
    }

    _ = ann.save("unrelated", "1", [repeatability])
    _ = bo.save("volts", "4", [cites("zener")])
    since = checkpoint()
    _ = upload(staff, "zener", certificate("C-2", plain("2")))
    wait(1h)

    expect since.outgoing_calls("MAIL").size == 2
    for name in ["ann", "cy"] {
      mail = mail_to(name, since)[0]
      expect mail.subject == "ann's lab: 2 lines over the accredited claim"
      expect mail.lines == [
        "Standard zener has a new certificate, C-2.",
        "Lines recomputed: 3",
        "Lines over their claim: 2",
        "Finished at: {ann.rechecks().text_at("items.0.finished_at")}",
        "",
        "- never: DC voltage, 1 V to 10 V",
        "  4.0 µV exceeds 1 (already flagged)",
        "- tight: DC voltage, 1 V to 10 V",
        "  4.0 µV exceeds 3.9",
        "",
        "The full recheck: GET {ann.path}/rechecks/{ann.rechecks().text_at("items.0.id")}/lines.csv",
      ]
    }
  })
}

// More degrees of freedom outweigh the larger uncertainty in p, but not in q.
test "the mail lists cleared lines after the flagged ones" {
  with_server(() => {
    staff = log_in("staff")
    ann = new_lab(staff, "ann")
    _ = add_standard_with(staff, "bridge", certificate("C-1", plain("1", "2")))
    p = ann.save("p", "4", [cites("bridge")])
    q = ann.save("q", "6.5", [cites("bridge"), states(plain("3"), "-1")])
    expect p.text_at("result.expanded_uncertainty") == "4.6"
    expect q.text_at("result.expanded_uncertainty") == "6.4"

    since = checkpoint()
    _ = upload(staff, "bridge", certificate("C-2", plain("1.6")))
    wait(1h)
    expect rows_of(ann.download()).count(row => row.ends_with("|bridge|")) == 2
    [mail] = all_mail(since) else panic("the recheck has one mail")
    expect mail.subject == "ann's lab: 1 line over the accredited claim"
    expect mail.lines == [
      "Standard bridge has a new certificate, C-2.",
      "Lines recomputed: 2",
      "Lines over their claim: 1",
      "Finished at: {ann.rechecks().text_at("items.0.finished_at")}",
      "",
      "- q: DC voltage, 1 V to 10 V",
      "  6.8 µV exceeds 6.5",
      "",
      "Back within their claim:",
      "- p: DC voltage, 1 V to 10 V",
      "  3.2 µV is within 4",
      "",
      "The full recheck: GET {ann.path}/rechecks/{ann.rechecks().text_at("items.0.id")}/lines.csv",
    ]
  })
}

// A batch has 25 lines, so these are at the ends of batches, and the last batch may flag none.
test "the mail has the flagged lines of every batch, and there's none if all stay within" {
  set_time_limit(120s)
  size = each(50, 51)
  over: List<Int> = each([], [0], [size - 1], [0, 24, 25, 49])
  with_server(() => {
    staff = log_in("staff")
    ann = new_lab(staff, "ann")
    _ = add_standard(staff, "zener")
    for i in 0..size {
      _ = ann.save(i.zero_pad(2), if over.has(i) { "3.{i.zero_pad(2)}5" } else { "4" }, [
        cites("zener"),
      ])
    }

    since = checkpoint()
    _ = upload(staff, "zener", certificate("C-2", plain("2")))
    wait(1h)
    expect rows_of(ann.download()).size == 1 + size

    sent = all_mail(since)
    expect sent.size == min(over.size, 1)
    for mail in sent {
      expect mail.counts == ["Lines recomputed: {size}", "Lines over their claim: {over.size}"]
      expect mail.listing.join("\n")
        == over
          .map(i => {
            "- {i.zero_pad(2)}: DC voltage, 1 V to 10 V\n  4.0 µV exceeds 3.{i.zero_pad(2)}5"
          })
          .join("\n")
    }
  })
}

type Fates = List<Fate> where it.size <= 4

// The lines in between put `early` and `late` in different batches.
test "the mail lists every line that was flagged or cleared, and no other" (
  early: Fates,
  late: Fates,
) {
  set_time_limit(5m)
  fates = early + List.filled(25, Fate.stays_within) + late
  with_server(() => {
    staff = log_in("staff")
    ann = new_lab(staff, "ann")
    _ = add_standard_with(staff, "bridge", certificate("C-1", plain("1", "2")))
    for at, fate in fates {
      var budget: List<Text> = [cites("bridge")]
      if fate.states_three { budget.push(states(plain("3"), "-1")) }
      _ = ann.save(at.zero_pad(2), fate.accredited, budget)
    }

    since = checkpoint()
    _ = upload(staff, "bridge", certificate("C-2", plain("1.6")))
    wait(1m)
    (over, cleared) = (listing_of(fates, [:flagged, :stays_over]), listing_of(fates, [:cleared]))
    sent = all_mail(since)
    expect sent.size == min(over.size + cleared.size, 1)
    for mail in sent {
      expect mail.subject
        == if over.is_empty() {
          "ann's lab: {(cleared.size / 2).with_noun("line", "lines")} back within the accredited claim"
        } else {
          "ann's lab: {(over.size / 2).with_noun("line", "lines")} over the accredited claim"
        }

      var expected = copy over
      if not cleared.is_empty() { expected += ["Back within their claim:"] + cleared }
      expect mail.listing.filter(line => line != "") == expected
    }
  })
}
