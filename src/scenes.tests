// Helpers for the tests that run the real server on a simulated network, disk and clock.
import json
import server/scenarios { TestClient, anonymous, as_user }
import ./main

pub fn with_server(scene: fn()) {
  scenarios.run(main.main, settings: ["ADMIN_NAME=admin", "ADMIN_PASSWORD=admin password"], scene)
}

pub fn log_in(name: Str) -> TestClient {
  as_user(name)
    .with_login(anonymous().post("/login", "name={name}&password={name}+password", :form))
}

// Gives someone an account, and logs them in.
pub fn hire(name: Str, role: Str) -> TestClient {
  account = json.object().put("name", name).put("password", "{name} password").put("role", role)
  expect log_in("admin").post("/staff", account.finish()).status() == 201
  log_in(name)
}
