// The steps that the scenes share.
import server/scenarios { TestClient, anonymous, as_user }

pub fn settings() -> List<Str> {
  ["ADMIN_EMAIL=staff@example.com", "ADMIN_PASSWORD=staff password"]
}

pub fn log_in(name: Str) -> TestClient {
  form = "name={name}@example.com&password={name}+password"
  as_user(name).with_login(anonymous().post("/login", form, :form))
}
