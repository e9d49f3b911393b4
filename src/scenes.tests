// Helpers for the tests that run the real server on a simulated network, disk and clock.
import server/scenarios { TestClient, anonymous, as_user }
import ./main

pub fn with_server(scene: fn()) {
  scenarios.run(
    main.main,
    settings: ["OPERATOR_NAME=operator", "OPERATOR_PASSWORD=operator password"],
    scene,
  )
}

pub data Account { id: Text, client: TestClient }

pub fn sign_up(name: Str) -> Account {
  joined = anonymous().post("/join", "name={name}&password={name}+password", :form)
  Account { id: joined.text_at("id"), client: as_user(name).with_login(joined) }
}

pub fn log_in(name: Str) -> TestClient {
  as_user(name)
    .with_login(anonymous().post("/login", "name={name}&password={name}+password", :form))
}
