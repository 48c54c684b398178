// Helpers for the tests that run the real server on a simulated network, disk and clock.
import json
import server/scenarios { Reply, TestClient, anonymous, as_user }
import ./main

pub fn with_server(scene: fn()) {
  scenarios.run(main.main, settings: ["ADMIN_NAME=root", "ADMIN_PASSWORD=root password"], scene)
}

pub fn log_in(name: Str) -> TestClient {
  as_user(name)
    .with_login(anonymous().post("/login", "name={name}&password={name}+password", :form))
}

pub fn add_plate(client: TestClient, name: Str, rows: Int = 8, columns: Int = 12) -> Reply {
  plate = json.object().put("name", name).put("rows", rows).put("columns", columns)
  client.post("/plates", plate.finish())
}
