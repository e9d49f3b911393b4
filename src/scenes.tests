// Helpers for the tests that run the real server on a simulated network, disk and clock.
import json
import server/scenarios { Reply, TestClient, anonymous, as_user }
import ./action { Action }
import ./main

pub fn with_server(scene: fn()) {
  scenarios.run(
    main.main,
    settings: ["OPERATOR_NAME=operator", "OPERATOR_PASSWORD=operator password"],
    scene,
  )
}

pub data Account { id: Text, client: TestClient }

pub fn sign_up(name: Str) -> Account {
  joined = anonymous().post("/join", "name={name}&password={name}+password", :form)
  Account { id: joined.text_at("id"), client: as_user(name).with_login(joined) }
}

pub fn log_in(name: Str) -> TestClient {
  as_user(name)
    .with_login(anonymous().post("/login", "name={name}&password={name}+password", :form))
}

pub data TestVillage { path: Text, supervisor: Account, adviser: Account, farmer: Account }

// Makes a village with one person in each role, in a district of the same name.
pub fn new_village(name: Str) -> TestVillage {
  supervisor = sign_up("{name}-supervisor")
  expect log_in("operator").put("/districts/{name}/supervisors/{supervisor.id}", "").status() == 204
  body = json.object().put("name", name).finish()
  path = "/villages/{supervisor.client.post("/districts/{name}/villages", body).text_at("id")}"
  adviser = enrolled(supervisor, path, "{name}-adviser", "adviser")
  farmer = enrolled(adviser, path, "{name}-farmer", "farmer")
  TestVillage { path, supervisor, adviser, farmer }
}

pub fn TestVillage.enroll(self, name: Str, role: Str) -> Account {
  enrolled(@supervisor, @path, name, role)
}

fn enrolled(sponsor: Account, path: Str, name: Str, role: Str) -> Account {
  (account, body) = (sign_up(name), json.object().put("role", role).finish())
  expect sponsor.client.put("{path}/people/{account.id}", body).status() == 204
  account
}

data Sent is json.Json { id: Text, action: Action }

// The edits' ids are the prefix and a number, as in trip-0.
pub fn batch(prefix: Str, steps: [Action]) -> Text {
  edits = List.filled_by(steps.size, at => Sent { id: "{prefix}-{at}", action: steps[at] })
  json.object().put("edits", edits).finish()
}

// Sends a batch as the village's adviser.
pub fn TestVillage.send(self, prefix: Str, steps: [Action]) -> Reply {
  @adviser.client.post("{@path}/edits", batch(prefix, steps))
}

// One value from each item of a list in a reply, with spaces between them.
pub fn column(reply: Reply, list: Str, name: Str) -> Text {
  values = List.filled_by(reply.int_at("{list}.size"), at => reply.json_at("{list}.{at}.{name}"))
  values.join(" ").replace(`"`, "")
}

pub fn statuses(reply: Reply) -> Text { column(reply, "edits", "status") }

pub const accept = `{"verdict":"accept"}`
pub const reject = `{"verdict":"reject"}`

pub fn accept_instead(steps: [Action]) -> Text {
  json.object().put("verdict", "accept").put("instead", copy steps).finish()
}

// Sends a ruling as the village's supervisor.
pub fn TestVillage.decide(self, id: Str, ruling: Str) -> Reply {
  @supervisor.client.post("{@path}/edits/{id}/decision", ruling)
}

pub fn TestVillage.map(self) -> Reply { @adviser.client.get("{@path}/fields") }

pub fn TestVillage.close(self, season: Str) -> Reply { @post_season("close", season) }
pub fn TestVillage.reopen(self, season: Str) -> Reply { @post_season("reopen", season) }

fn TestVillage.post_season(self, verb: Str, season: Str) -> Reply {
  @supervisor.client.post("{@path}/seasons/{verb}", json.object().put("season", season).finish())
}

// Sends one edit, whose id is the prefix and "-0". Returns its status, or why it's held.
pub fn TestVillage.outcome(self, prefix: Str, step: Action) -> Text {
  (before, sent) = (@map().body, @send(prefix, [step]))
  status = sent.text_at("edits.0.status")
  if status != "held" { return status }
  expect @map().body == before
  about = sent.json_at("edits.0.conflict.about").replace(`"`, "")
  "{sent.text_at("edits.0.conflict.reason")} {about}"
}

// Why a supervisor can't accept an edit.
pub fn TestVillage.refusal(self, id: Str, ruling: Str = accept) -> Text {
  refused = @decide(id, ruling)
  expect refused.status() == 409
  "{refused.text_at("error")} {refused.json_at("about").replace(`"`, "")}"
}
