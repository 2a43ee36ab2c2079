// The accreditation body's own accounts, and shutting out former ones.
import json
import server/members
import server/rules
import server/saved_state
import server/scenarios { anonymous, checkpoint, wait }
import ../main
import ../state { database, staff_role }
import ./helpers/bodies { certificate, cites, plain, repeatability }
import ./helpers/inbox { mail_to }
import ./helpers/steps {
  add_standard, appoint, log_in, new_lab, refused_start, restart_with_admin, seat_for, try_log_in,
  upload, use_newest_code, with_program, with_server,
}

with scenarios

// An earlier build let the body appoint its own account. No route does now, so this program makes
// a manager one of the body's.
fn promote_cy() {
  options = saved_state.Options { members: members.Options { names: :emails } }
  with saved_state.Store = database.open(options) {
    database.change(rules.no_caller(), (_, tx) => {
      cy = tx.members.by_name("cy@example.com") else panic("Cy has been appointed")
      members.set_role(edit tx, cy.id, staff_role, members.allowed_by_app(), database)
    })
  }
}

fn main_or_promote() -> u8 {
  if Env.get("PROMOTE") is none { return main.main() }
  promote_cy() catch _ { return 1 }
  0
}

test "the body can't appoint its own account, and so open a lab's lines" {
  with_server(() => {
    staff = log_in("staff")
    ann = new_lab(staff, "ann")
    _ = ann.save("volts", "3", [repeatability])
    for address in ["staff@example.com", "Staff@Example.com"] {
      reply = staff.post("{ann.path}/managers", json.object().put("email", address).finish())
      expect staff.get("{ann.path}/lines/volts").status() == 404
      expect reply.status() == 409
    }
  })
}

test "a former admin is shut out, and stays out when the setting is dropped" {
  with_server(() => {
    former = log_in("staff")
    ann = new_lab(former, "ann")

    // This code is still in time after the restart.
    before = checkpoint()
    _ = anonymous().post("/forgot", `{"name":"staff@example.com"}`)
    wait(1m)

    since = checkpoint()
    for setting in ["staff@example.com", "staff@example.com", ""] {
      restart_with_admin("kim", former: setting)
      expect former.get("/labs").status() == 401
      expect try_log_in("staff").status() == 403
      expect use_newest_code(before, "staff").status() == 403

      wait(15m)
      expect anonymous().post("/forgot", `{"name":"staff@example.com"}`).status() == 202
      wait(1m)
      expect since.outgoing_calls("MAIL staff@").is_empty()

      expect log_in("kim").post("/labs", `{"name":"South"}`).status() == 201
      expect ann.client.get("{ann.path}/lines").status() == 200
    }

    // Nor does the body let them back in by appointing them.
    expect log_in("kim").post("{ann.path}/managers", `{"email":"staff@example.com"}`).status()
      == 409
  })
}

test "a wrong address among the former admins stops the server, and shuts nobody out" {
  wrong = each("ann@example.com", "nobody@example.com", "nonsense", "KIM@example.com")
  with_server(() => {
    former = log_in("staff")
    _ = new_lab(former, "ann")
    restart_with_admin("kim")
    expect refused_start("kim@example.com", "staff@example.com,{wrong}").contains(wrong)

    restart_with_admin("kim")
    expect former.get("/labs").status() == 200
    for name in ["staff", "kim", "ann"] { expect log_in(name).get("/labs").status() == 200 }
  })
}

test "a former admin who has a manager's seat is mailed nothing" {
  with_program(main_or_promote, () => {
    staff = log_in("staff")
    ann = new_lab(staff, "ann")
    _ = appoint(staff, ann.path, "cy")
    _ = add_standard(staff, "zener")
    _ = ann.save("volts", "3", [cites("zener")])
    scenarios.send_sigterm()
    expect scenarios.run_command("DATA=data PROMOTE=yes").exit_code == 0

    restart_with_admin("staff", former: "cy@example.com")
    since = checkpoint()
    _ = upload(staff, "zener", certificate("C-2", plain("2")))
    wait(1h)
    expect since.outgoing_calls("MAIL ann@example.com").size == 1
    expect since.outgoing_calls("MAIL").size == 1

    // With only that seat left, a warning is kept for the next manager.
    expect staff.delete(ann.seat).status() == 204
    _ = upload(staff, "zener", certificate("C-3", plain("2")))
    wait(1h)
    _ = seat_for(staff, ann.path, "bob")
    wait(1m)
    expect mail_to("bob", since).size == 1 and mail_to("cy", since).is_empty()
  })
}

type Admin = staff | kim | lee
type Leavers = List<Admin> where it.size <= 2
data Restart { admin: Admin, former: Leavers }
type Restarts = List<Restart> where it.size <= 5

const public_paths: List<Text> = ["/login", "/forgot", "/password", "/healthz"]

// Each history ends with a start that names nobody. The routes come from the server, so one that's
// added later is tried too.
test "after any restarts, a former admin can do nothing, and every other keeps their rights" (
  history: Restarts,
) {
  set_time_limit(5m)
  with_server(() => {
    var clients = Map.of_pairs([(Admin.staff, log_in("staff"))]), shut_out = Set<Admin>()
    for restart in history + [Restart { admin: :staff, former: [] }] {
      Restart { admin, former } = restart
      setting = former.map(one => "{one.name.upper_ascii()}@example.com").join(",")
      if former.first_where(one => one == admin or not clients.has(one)) is some(wrong) {
        logged = refused_start("{admin.name}@example.com", setting)
        expect logged.contains("{wrong.name.upper_ascii()}@example.com")
        restart_with_admin("staff")
      } else {
        restart_with_admin(admin.name, former: setting)
        shut_out.extend(former)
        if not clients.has(admin) { clients[admin] = log_in(admin.name) }
      }

      scenarios.power_loss()
      restart_with_admin("staff")
    }

    for admin, client in clients {
      if shut_out.has(admin) {
        expect try_log_in(admin.name).status() == 403
        for (method, pattern) in scenarios.served_routes() {
          if public_paths.has(pattern) { continue }
          expect client.call(method, scenarios.fill_in_path(pattern, ["x"])[0], "").status() == 401
        }
      } else {
        expect client.post("/labs", `{"name":"North"}`).status() == 201
        expect try_log_in(admin.name).status() == 200
      }
    }
  })
}
