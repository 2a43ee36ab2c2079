// The steps that the scenes share.
import json
import server/scenarios {
  Reply, TestClient, anonymous, as_user, checkpoint, last_as_reply, wait_for,
}
import ../../main
import ./bodies { certificate, line_body, plain }

// Runs the real server on a simulated network, disk and clock.
pub fn with_server(scene: fn()) { with_program(main.main, scene) }

pub fn with_program(program: concurrent fn() -> u8, scene: fn()) {
  settings: List<Str> = [
    "ADMIN_EMAIL=staff@example.com",
    "ADMIN_PASSWORD=staff password",
    "MAIL_FROM=rechecks@example.com",
    "SMTP={scenarios.mail_relay_address("smtp")}",
  ]

  scenarios.run(program, settings: settings, scene)
}

pub fn crash_and_restart() {
  scenarios.power_loss()
  scenarios.start([])
}

pub fn try_log_in(name: Str) -> Reply {
  anonymous().post("/login", "name={name}@example.com&password={name}+password", :form)
}

pub fn log_in(name: Str) -> TestClient { as_user(name).with_login(try_log_in(name)) }

// `former` is FORMER_ADMINS.
pub fn restart_with_admin(name: Str, former: Str = "") {
  scenarios.start([
    "ADMIN_EMAIL={name}@example.com",
    "ADMIN_PASSWORD={name} password",
    "FORMER_ADMINS={former}",
  ])
}

// Stops the server, and starts one that should refuse these settings. Returns what it logged.
pub fn refused_start(admin: Str, former: Str) -> Text {
  scenarios.send_sigterm()
  server = scenarios.start_command("ADMIN_EMAIL={admin} FORMER_ADMINS={former}")
  expect server.wait_for_exit(1m) == 2
  server.stderr()
}

// Chooses someone's password with the last code that they were mailed.
pub fn use_newest_code(since: scenarios.Checkpoint, name: Str) -> Reply {
  mail = last_as_reply(since.outgoing_calls("MAIL {name}@")).body
  code = (mail.cut_text("Code: ").1 else panic("the mail has a code")).trim()
  anonymous().post("/password", "code={code}&password={name}+password", :form)
}

// Waits for the code that `ask` has mailed to someone, and chooses their password with it.
pub fn choose_password(name: Str, ask: fn()) {
  since = checkpoint()
  ask()
  wait_for(20s, () => not since.outgoing_calls("MAIL {name}@").is_empty())
  expect use_newest_code(since, name).status() == 204
}

// `path` is the lab's, and `seat` is the path at which staff can dismiss this manager.
pub data Manager { client: TestClient, path: Text, seat: Text }

// Returns the lab's path.
pub fn register_lab(staff: TestClient, name: Str) -> Text {
  "/labs/{staff.post("/labs", json.object().put("name", name).finish()).text_at("id")}"
}

// Appoints someone, who does nothing about it.
pub fn seat_for(staff: TestClient, path: Str, name: Str) -> Text {
  id = staff.post("{path}/managers", "\{\"email\":\"{name}@example.com\"}").text_at("id")
  "{path}/managers/{id}"
}

pub fn appoint(staff: TestClient, path: Str, name: Str) -> Manager {
  var seat = ""
  choose_password(name, () => { seat = seat_for(staff, path, name) })
  Manager { client: log_in(name), path, seat }
}

// Registers a lab, and returns its first quality manager.
pub fn new_lab(staff: TestClient, name: Str) -> Manager {
  appoint(staff, register_lab(staff, "{name}'s lab"), name)
}

// Registers another lab for a manager who already has an account.
pub fn Manager.join_new_lab(self, staff: TestClient, name: Str) -> Manager {
  path = register_lab(staff, "Another")
  Manager { client: @client, path, seat: seat_for(staff, path, name) }
}

// Registers a standard whose first certificate, C-1, has an uncertainty of 1.
pub fn add_standard(staff: TestClient, id: Str) -> Reply {
  add_standard_with(staff, id, certificate("C-1", plain("1")))
}

pub fn add_standard_with(staff: TestClient, id: Str, first: Str) -> Reply {
  staff.post(
    "/standards",
    "\{\"id\":\"{id}\",\"name\":\"Reference\",\"unit\":\"µV\",\"certificate\":{first}}",
  )
}

pub fn upload(staff: TestClient, standard: Str, body: Str) -> Reply {
  staff.post("/standards/{standard}/certificates", body)
}

pub fn Manager.save(self, id: Str, accredited: Str, budget: [Text]) -> Reply {
  @save_body(id, line_body(accredited, budget))
}

pub fn Manager.save_body(self, id: Str, body: Str) -> Reply {
  @client.put("{@path}/lines/{id}", body)
}

pub fn Manager.line(self, id: Str) -> Reply { @client.get("{@path}/lines/{id}") }

pub fn Manager.lines(self) -> Reply { @client.get("{@path}/lines") }

pub fn Manager.rename(self, from: Str, to: Str) -> Reply {
  @client.post("{@path}/lines/{from}/rename", json.object().put("id", to).finish())
}

pub fn Manager.rechecks(self) -> Reply { @client.get("{@path}/rechecks") }

pub fn Manager.newest_counts(self) -> List<Int> {
  rechecks = @rechecks()
  ["recomputed", "flagged", "unsupported"].map(name => rechecks.int_at("items.0.{name}"))
}

pub fn Manager.wait_for_rechecks(self) {
  expect scenarios.becomes_true(10m, () => not @rechecks().body.contains(`"finished_at":null`))
}

// The CSV of a recheck, counting back from the newest.
pub fn Manager.download(self, back: Int = 0) -> Reply {
  @client.get("{@path}/rechecks/{@rechecks().text_at("items.{back}.id")}/lines.csv")
}
