// Scenes that try every route by themselves, to find a leak between labs or a broken rule. Those on
// one subject are in scenes/.
import server/access_test { Customer }
import server/request_search
import server/scenarios { anonymous, wait }
import server/two_worlds
import ./scenes/helpers/bodies {
  at_points, certificate, cites, cites_point, expanded, half_width, line_body, plain, point,
  repeatability, states,
}
import ./scenes/helpers/steps {
  add_standard, add_standard_with, appoint, log_in, new_lab, upload, with_server,
}

with scenarios

// A customer is a lab with finished rechecks.
fn set_up_customer(name: Str) -> Customer {
  staff = log_in("staff")
  (manager, standard) = (new_lab(staff, name), "standard-{staff.get("/labs").int_at("items.size")}")
  spare = appoint(staff, manager.path, "{name}-spare")
  _ = add_standard(staff, standard)
  budget: List<Text> = [
    cites(standard),
    repeatability,
    states(expanded("1", "2")),
    states(half_width("1", "u_shaped")),
  ]
  _ = manager.save_body("{name}-volts", line_body("3", budget, quantity: "{name}'s volts"))
  _ = upload(staff, standard, certificate("C-2", expanded("4", "2")))
  _ = upload(staff, standard, certificate("C-2a", plain("3"), replaces: "C-2"))

  set = "{standard}-set"
  _ = add_standard_with(staff, set, certificate("C-1", at_points([point("1V", plain("1"))])))
  _ = manager.save("{name}-point", "3", [cites_point(set, "1V")])
  _ = upload(staff, set, certificate("C-2", at_points([
    point("2V", plain("1")),
    point("10V", expanded("1", "2")),
  ])))
  manager.wait_for_rechecks()
  Customer {
    people: [manager.client],
    staff: [staff],
    staff_only: ["POST /labs", "/labs/:lab/managers/*", "POST /standards/*"],
    leavers: [(spare.client, staff.new_request("DELETE", spare.seat, ""))],
  }
}

test "each route keeps labs apart" {
  set_time_limit(5m)

  // Every lab may read the register, and cite any standard in it.
  access_test.run(with_server, set_up_customer, [
    :shared("GET /standards/*"),
    :shared_input("PUT /labs/:lab/lines/:line", "standard"),
  ])
}

test "no sequence of requests breaks a rule" (seed: request_search.Seed) {
  set_time_limit(5m)
  request_search.run(with_server, seed, set_up_customer)
}

test "no other lab can tell that Ann has a line" {
  two_worlds.run(with_server, worlds => {
    staff = log_in("staff")
    (ann, bo) = (new_lab(staff, "ann"), new_lab(staff, "bo"))
    _ = add_standard(staff, "zener")
    _ = worlds.secretly(
      owner: ann.client,
      outsiders: [bo.client, anonymous()],
      () => ann.save("volts", "1", [cites("zener")]),
    )
  })
}

test "no other lab can tell that Ann was rechecked too" {
  set_time_limit(5m)
  two_worlds.run(with_server, worlds => {
    staff = log_in("staff")
    (ann, bo) = (new_lab(staff, "ann"), new_lab(staff, "bo"))
    _ = add_standard(staff, "zener")
    _ = bo.save("volts", "3", [cites("zener")])
    _ = worlds.secretly(
      owner: ann.client,
      outsiders: [bo.client, anonymous()],
      () => ann.save("volts", "1", [cites("zener")]),
    )

    _ = upload(staff, "zener", certificate("C-2", plain("2")))
    wait(1h)
  })
}

// The body is told how many labs cite a standard, so here Ann cites it in both worlds.
test "neither the body nor another lab can tell what Ann's recheck found" {
  set_time_limit(5m)
  two_worlds.run(with_server, worlds => {
    staff = log_in("staff")
    (ann, bo) = (new_lab(staff, "ann"), new_lab(staff, "bo"))
    _ = add_standard(staff, "zener")
    _ = bo.save("volts", "3", [cites("zener")])
    _ = worlds.secretly_either(
      owner: ann.client,
      outsiders: [staff, bo.client, anonymous()],
      () => ann.save("volts", "3", [cites("zener")]),
      () => ann.save("amps", "30", [cites("zener"), repeatability]),
    )

    _ = upload(staff, "zener", certificate("C-2", plain("2")))
    wait(1h)
  })
}
