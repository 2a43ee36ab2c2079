// These tests run the real server on a simulated network, disk and clock.
import server/scenarios { anonymous }
import ./steps { log_in }

with scenarios

fn with_server(scene: fn()) { scenarios.run(main, settings: steps.settings(), scene) }

test "the accreditation body registers a lab" {
  with_server(() => {
    staff = log_in("staff")
    expect staff.post("/labs", `{"name":"North"}`).text_at("name") == "North"
    expect staff.post("/labs", `{"name":"Two\nlines"}`).status() == 400
    expect anonymous().post("/labs", `{"name":"South"}`).status() == 401
  })
}
