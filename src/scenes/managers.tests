// Labs, and how their managers are appointed and get in.
import server/scenarios { anonymous, checkpoint, wait }
import ./helpers/steps {
  appoint, choose_password, crash_and_restart, log_in, new_lab, register_lab, seat_for,
  use_newest_code, with_server,
}

with scenarios

test "the accreditation body registers a lab" {
  with_server(() => {
    staff = log_in("staff")
    expect staff.post("/labs", `{"name":"North"}`).text_at("name") == "North"
    expect staff.post("/labs", `{"name":"Two\nlines"}`).status() == 400
    expect anonymous().post("/labs", `{"name":"South"}`).status() == 401
  })
}

test "a manager is invited by mail, and lists their labs until they're dismissed" {
  with_server(() => {
    staff = log_in("staff")
    (ann, bo) = (new_lab(staff, "ann"), new_lab(staff, "bo"))
    expect staff.get("/labs").int_at("items.size") == 2
    expect ann.client.get("/labs").int_at("items.size") == 1
    expect ann.client.post("{bo.path}/managers", `{"email":"ann@example.com"}`).status() == 403

    // She keeps her account and her password at a second lab.
    expect staff.post("{bo.path}/managers", `{"email":"Ann@example.com"}`).status() == 201
    expect staff.get("{bo.path}/managers").int_at("items.size") == 2
    expect staff.delete(ann.seat).status() == 204
    expect staff.delete(ann.seat).status() == 404
    labs = ann.client.get("/labs")
    expect labs.int_at("items.size") == 1 and labs.text_at("items.0.name") == "bo's lab"

    expect staff.post("{bo.path}/managers", `{"email":"no address"}`).status() == 400
    expect staff.post("/labs/none/managers", `{"email":"cy@example.com"}`).status() == 404
  })
}

// An invitation lasts for seven days.
test "a manager whose invitation has expired gets in once they're appointed again" {
  with_server(() => {
    staff = log_in("staff")
    path = register_lab(staff, "North")
    _ = seat_for(staff, path, "ann")
    wait(8 * 24h)

    ann = appoint(staff, path, "ann")
    expect ann.client.get("{path}/lines").status() == 200
    expect staff.get("{path}/managers").int_at("items.size") == 1
  })
}

type Days = Int where 1 <= it <= 10
type AccountEvent = appointed(Bool) | dismissed | forgot | used_code | days_pass(Days) | crash
type AccountHistory = List<AccountEvent> where it.size <= 8

// Ann starts out invited. `appointed` says whether that's to the same lab, or to a new one.
test "whatever came before, a manager who's appointed can get in" (history: AccountHistory) {
  set_time_limit(5m)
  with_server(() => {
    since = checkpoint()
    var path = register_lab(log_in("staff"), "North")
    var seat = seat_for(log_in("staff"), path, "ann")
    var has_password = false
    for event in history + [:appointed(true)] {
      wait(1m)  // Any code has been mailed by then.
      staff = log_in("staff")
      match event {
        :appointed(is_same_lab) => {
          if not is_same_lab { path = register_lab(staff, "Another") }
          seat = seat_for(staff, path, "ann")
        }
        :dismissed => _ = staff.delete(seat)
        :forgot => _ = anonymous().post("/forgot", `{"name":"ann@example.com"}`)
        :used_code => if use_newest_code(since, "ann").status() == 204 { has_password = true }
        :days_pass(days) => wait(days * 24h)
        :crash => crash_and_restart()
      }
    }

    wait(1m)
    if not has_password { expect use_newest_code(since, "ann").status() == 204 }
    expect log_in("ann").get("{path}/lines").status() == 200
  })
}

test "a manager who forgets their password is mailed a code" {
  with_server(() => {
    ann = new_lab(log_in("staff"), "ann")
    choose_password("ann", () => {
      expect anonymous().post("/forgot", `{"name":"ann@example.com"}`).status() == 202
    })

    expect ann.client.get("/labs").status() == 401
    expect log_in("ann").get("/labs").status() == 200
  })
}

test "logging out ends that session and no other, even after a restart" {
  with_server(() => {
    (first, second) = (new_lab(log_in("staff"), "ann").client, log_in("ann"))
    expect first.post("/logout", "").status() == 204
    for _ in 0..2 {
      expect first.get("/labs").status() == 401
      expect second.get("/labs").status() == 200
      scenarios.start([])
    }
  })
}
