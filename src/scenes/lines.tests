// Saving lines, and which budgets are refused.
import json
import server/scenarios { checkpoint }
import ./helpers/bodies { cites, cites_point, line_body, plain, repeatability, spaced_to, states }
import ./helpers/replies { refusal, result_of }
import ./helpers/samples { add_set_and_cell }
import ./helpers/steps { Manager, add_standard, log_in, new_lab, with_server }

with scenarios

// u = √(1² + 1²), the degrees of freedom are 2² / (1 / 3) = 12, and 2.23 × 1.414 = 3.154.
test "a line is computed as it's saved" {
  with_server(() => {
    staff = log_in("staff")
    ann = new_lab(staff, "ann")
    _ = add_standard(staff, "zener")
    budget = [cites("zener"), repeatability]
    saved = ann.save("volts", "3.2", budget)
    expect saved.status() == 201
    expect saved.json_at("line.budget") == "[{budget.join(",")}]"
    expect saved.json_at("result")
      == json.object()
        .put("combined_uncertainty", "1.41421")
        .put("effective_degrees_of_freedom", "12")
        .put("coverage_factor", "2.23")
        .put("expanded_uncertainty", "3.2")
        .put("flagged", false)
        .put("awaits_recheck", false)
        .put("missing_points", List<Text>())
        .finish()

    expect ann.save("volts", "3.19", budget).status() == 200
    expect ann.client.get("{ann.path}/lines").json_at("items.0.result.flagged") == "true"
    expect ann.client.delete("{ann.path}/lines/volts").status() == 204
    expect ann.line("volts").status() == 404
  })
}

test "the coverage factor is that of the degrees of freedom once they're rounded down" {
  (freedom, result) =
    each(("501.9", "1.00000 501 2.01 2.1 true"), ("502", "1.00000 502 2.00 2.0 false"))
  with_server(() => {
    ann = new_lab(log_in("staff"), "ann")
    expect result_of(ann.save("volts", "2", [states(plain("1", freedom))])) == result
  })
}

test "a line's id has up to 64 letters and no dot first, and its quantity up to 120 bytes" {
  with_server(() => {
    ann = new_lab(log_in("staff"), "ann")
    for id in [".a", "a".repeat(65)] {
      reply = ann.save(id, "3", [repeatability])
      expect reply.status() == 404 and reply.text_at("field") == "line"
    }

    expect ann.save("a".repeat(64), "3", [repeatability]).status() == 201

    longest = "µ".repeat(60)
    expect ann.save_body("b", line_body("3", [repeatability], quantity: longest)).status() == 201
    for quantity in ["{longest}a", " "] {
      reply = ann.save_body("c", line_body("3", [repeatability], quantity: quantity))
      expect reply.status() == 400 and reply.text_at("field") == "quantity"
    }
  })
}

test "a line's request has up to 64 KiB" {
  with_server(() => {
    ann = new_lab(log_in("staff"), "ann")
    valid = line_body("3", [repeatability])
    expect refusal(ann.save_body("volts", spaced_to(65_537, valid))) == "413 too_large"
    expect ann.save_body("volts", spaced_to(65_536, valid)).status() == 201
  })
}

test "a page has 50 lines, unless 1 to 200 are asked for" {
  with_server(() => {
    ann = new_lab(log_in("staff"), "ann")
    for i in 0..=50 { _ = ann.save("n{i.zero_pad(2)}", "3", [repeatability]) }
    first = ann.lines()
    expect first.int_at("items.size") == 50
    last = ann.client.get("{ann.path}/lines?from={first.text_at("next")}")
    expect last.int_at("items.size") == 1 and last.text_at("items.0.id") == "n50"
    expect last.json_at("next") == "null"

    expect ann.client.get("{ann.path}/lines?limit=200").int_at("items.size") == 51
    for limit in [0, 201] {
      reply = ann.client.get("{ann.path}/lines?limit={limit}")
      expect reply.status() == 400 and reply.text_at("field") == "limit"
    }
  })
}

test "a budget that can't be computed is refused" {
  with_server(() => {
    staff = log_in("staff")
    ann = new_lab(staff, "ann")
    _ = add_standard(staff, "zener")
    bad = [
      "",
      cites("shunt"),
      states(plain("0", "3"), "-1"),
      states(plain("-1", "3"), "-1"),
      states(plain("1", "0"), "-1"),
      `{"name":"Nothing","sensitivity":0,"standard":"zener"}`,
      `{"name":"Both","sensitivity":1,"standard":"zener","degrees_of_freedom":3}`,
      `{"name":"Half","sensitivity":1,"standard_uncertainty":1}`,
      List.filled(101, repeatability).join(","),
    ]

    for budget in bad { expect ann.save("volts", "1", [budget]).status() == 400 }
    expect ann.save("volts", "0", [cites("zener")]).status() == 400
    expect ann.line("volts").status() == 404
  })
}

test "rows that cite points of one standard count as one contribution" {
  with_server(() => {
    staff = log_in("staff")
    ann = new_lab(staff, "ann")
    add_set_and_cell(staff)
    budget = [cites_point("set", "100g"), states(plain("4")), cites_point("set", "200g", "-1")]
    saved = ann.save("mass", "11", budget)
    expect result_of(saved) == "5.00000 77 2.03 11 false"
    expect saved.json_at("line.budget") == "[{budget.join(",")}]"
  })
}

test "a row that repeats a point, or doesn't name one that's certified, is refused" {
  with_server(() => {
    staff = log_in("staff")
    ann = new_lab(staff, "ann")
    add_set_and_cell(staff)
    wrong: List<(List<Text>, Text)> = [
      ([cites_point("set", "100g"), cites_point("set", "100g", "2")], "budget[1].standard"),
      ([cites_point("shunt", "100g")], "budget[0].standard"),
      ([cites("set")], "budget[0].point"),
      ([cites_point("set", "100G")], "budget[0].point"),
      ([cites_point("cell", "100g")], "budget[0].point"),
      ([cites_point("set", "100g"), cites("cell"), cites("set")], "budget[2].point"),
      ([states(`"point":"100g",` + plain("1"))], "budget[0].point"),
    ]

    since = checkpoint()
    for (budget, field) in wrong {
      reply = ann.save("mass", "11", budget)
      expect reply.status() == 400 and reply.text_at("field") == field
    }

    expect ann.line("mass").status() == 404

    // What a lab cites is private.
    expect not since.was_logged("100g") and not since.was_logged("100G")
  })
}

test "a budget that cites a standard twice is refused, and the line stays as it was" {
  with_server(() => {
    staff = log_in("staff")
    ann = new_lab(staff, "ann")
    _ = add_standard(staff, "zener")
    saved = ann.save("volts", "3", [cites("zener", "2")])
    expect saved.text_at("result.expanded_uncertainty") == "4.0"
    expect saved.json_at("result.flagged") == "true"

    refused =
      ann.save("volts", "3", [cites("zener"), states(plain("1"), "-1"), cites("zener", "-1")])
    expect refused.status() == 400 and refused.text_at("field") == "budget[2].standard"
    expect refused.text_at("message").contains("zener")
    expect refused.text_at("message").contains("combine")
    expect ann.line("volts").body == saved.body
  })
}

test "a standard that isn't in the register is named, with its row" {
  with_server(() => {
    ann = new_lab(log_in("staff"), "ann")
    since = checkpoint()
    refused = ann.save("volts", "3", [cites("shunt")])
    expect refused.status() == 400 and refused.text_at("field") == "budget[0].standard"
    expect refused.text_at("message").contains("shunt")
    expect not since.was_logged("shunt")  // What a lab cites is private.
  })
}

type Row = stated | zener | shunt | unregistered
type Rows = List<Row> where 1 <= it.size <= 6

test "a budget is refused at its first row with a repeated or unknown standard, or else saved" (
  rows: Rows,
) {
  set_time_limit(120s)
  with_server(() => {
    staff = log_in("staff")
    ann = new_lab(staff, "ann")
    for standard in ["zener", "shunt"] { _ = add_standard(staff, standard) }
    budget = rows.map(row => if row is :stated { repeatability } else { cites(row.name) })
    reply = ann.save("volts", "3", budget)
    for at, row in rows {
      if row is :unregistered or row is not :stated and rows.find(row) != at {
        expect reply.status() == 400 and reply.text_at("field") == "budget[{at}].standard"
        expect reply.text_at("message").contains(row.name)
        expect ann.line("volts").status() == 404
        return
      }
    }

    expect reply.status() == 201 and reply.json_at("line.budget") == "[{budget.join(",")}]"
  })
}

test "a lab's lines are only for its current managers" {
  with_server(() => {
    staff = log_in("staff")
    (ann, bo) = (new_lab(staff, "ann"), new_lab(staff, "bo"))
    expect ann.save("volts", "3", [repeatability]).status() == 201
    expect staff.delete(ann.seat).status() == 204
    for client in [ann.client, bo.client, staff] {
      outsider = Manager { ..ann, client }
      expect outsider.line("volts").status() == 404
      expect outsider.save("volts", "3", [repeatability]).status() == 404
      expect client.get("{ann.path}/lines").status() == 404
      expect client.delete("{ann.path}/lines/volts").status() == 404
    }
  })
}
