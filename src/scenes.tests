// Helpers for the tests that run the real server on a simulated network, disk and clock.
import json
import server/scenarios { Reply, TestClient, anonymous, as_user }
import ./action { Action }
import ./actions { two_fields }
import ./main
import ./names { Id }

pub fn with_server(scene: fn()) {
  scenarios.run(
    main.main,
    settings: ["OPERATOR_NAME=operator", "OPERATOR_PASSWORD=operator password"],
    scene,
  )
}

pub data Account { id: Id, client: TestClient }

pub fn sign_up(name: Str) -> Account {
  joined = anonymous().post("/join", "name={name}&password={name}+password", :form)
  Account { id: joined.text_at("id"), client: as_user(name).with_login(joined) }
}

pub fn log_in(name: Str) -> TestClient {
  as_user(name)
    .with_login(anonymous().post("/login", "name={name}&password={name}+password", :form))
}

pub data TestVillage {
  path: Text,
  supervisor: Account,
  adviser: Account,
  farmer: Account,
  neighbor: Account,  // Another farmer.
}

// Makes a village with no fields, in a district of the same name.
pub fn new_village(name: Str) -> TestVillage {
  supervisor = sign_up("{name}-supervisor")
  expect log_in("operator").put("/districts/{name}/supervisors/{supervisor.id}", "").status() == 204
  body = json.object().put("name", name).finish()
  path = "/villages/{supervisor.client.post("/districts/{name}/villages", body).text_at("id")}"
  adviser = enrolled(supervisor, path, "{name}-adviser", "adviser")
  farmer = enrolled(adviser, path, "{name}-farmer", "farmer")
  neighbor = enrolled(supervisor, path, "{name}-neighbor", "farmer")
  TestVillage { path, supervisor, adviser, farmer, neighbor }
}

// The farmer has west, and the neighbor has east. The batches are "survey" and "sowing".
pub fn surveyed_village(plantings: [Action] = [], name: Str = "khed") -> TestVillage {
  village = new_village(name)
  village.apply("survey", two_fields(village.farmer.id, village.neighbor.id))
  if not plantings.is_empty() { village.apply("sowing", plantings) }
  village
}

pub fn TestVillage.enroll(self, name: Str, role: Str) -> Account {
  enrolled(@supervisor, @path, name, role)
}

// Enrolls an account that exists already, as the village's adviser.
pub fn TestVillage.enroll_farmer(self, account: Account) {
  give_role(@adviser, @path, account, "farmer")
}

fn enrolled(sponsor: Account, path: Str, name: Str, role: Str) -> Account {
  account = sign_up(name)
  give_role(sponsor, path, account, role)
  account
}

fn give_role(sponsor: Account, path: Str, account: Account, role: Str) {
  body = json.object().put("role", role).finish()
  expect sponsor.client.put("{path}/people/{account.id}", body).status() == 204
}

// The edits' ids are the prefix and a number, as in trip-0.
fn batch_of_json(prefix: Str, steps: [Text]) -> Text {
  edits =
    List.filled_by(steps.size, at => `{"id":"` + "{prefix}-{at}" + `","action":` + steps[at] + "}")
  `{"edits":[` + edits.join(",") + "]}"
}

pub fn batch(prefix: Str, steps: [Action]) -> Text {
  batch_of_json(prefix, steps.map(step => json.encode(step)))
}

// Sends a batch as the village's adviser.
pub fn TestVillage.send(self, prefix: Str, steps: [Action]) -> Reply {
  @adviser.client.post("{@path}/edits", batch(prefix, steps))
}

// The same, for actions that are written out by hand.
pub fn TestVillage.send_json(self, prefix: Str, steps: [Text]) -> Reply {
  @adviser.client.post("{@path}/edits", batch_of_json(prefix, steps))
}

// One value from each item of a list in a reply, with spaces between them.
pub fn column(reply: Reply, list: Str, name: Str) -> Text {
  values = List.filled_by(reply.int_at("{list}.size"), at => reply.json_at("{list}.{at}.{name}"))
  values.join(" ").replace(`"`, "")
}

pub fn statuses(reply: Reply) -> Text { column(reply, "edits", "status") }

pub const accept = `{"verdict":"accept"}`
pub const reject = `{"verdict":"reject"}`

pub fn accept_instead(steps: [Action]) -> Text {
  json.object().put("verdict", "accept").put("instead", copy steps).finish()
}

// Sends a ruling as the village's supervisor.
pub fn TestVillage.decide(self, id: Str, ruling: Str) -> Reply {
  @supervisor.client.post("{@path}/edits/{id}/decision", ruling)
}

pub fn TestVillage.map(self) -> Reply { @adviser.client.get("{@path}/fields") }

pub fn TestVillage.close(self, season: Str) -> Reply { @post_season("close", season) }
pub fn TestVillage.reopen(self, season: Str) -> Reply { @post_season("reopen", season) }

fn TestVillage.post_season(self, verb: Str, season: Str) -> Reply {
  @supervisor.client.post("{@path}/seasons/{verb}", json.object().put("season", season).finish())
}

// Sends one edit, whose id is the prefix and "-0". Returns its status, or why it's held.
pub fn TestVillage.outcome(self, prefix: Str, step: Action) -> Text {
  (before, sent) = (@map().body, @send(prefix, [step]))
  status = sent.text_at("edits.0.status")
  if status != "held" { return status }
  expect @map().body == before
  about = sent.json_at("edits.0.conflict.about").replace(`"`, "")
  "{sent.text_at("edits.0.conflict.reason")} {about}"
}

// Why a supervisor can't accept an edit.
pub fn TestVillage.refusal(self, id: Str, ruling: Str = accept) -> Text {
  refused = @decide(id, ruling)
  expect refused.status() == 409
  "{refused.text_at("error")} {refused.json_at("about").replace(`"`, "")}"
}

pub fn TestVillage.apply(self, prefix: Str, steps: [Action]) {
  expect statuses(@send(prefix, steps)).words().all(status => status == "applied")
}

pub fn TestVillage.get(self, path: Str, reader: Account? = none) -> Reply {
  (reader else @adviser).client.get("{@path}/{path.replace(" ", "%20")}")
}

// Some members of each item of a list. It has to be the same when it's read one item to a page.
fn TestVillage.listed(self, path: Str, reader: Account?, list: Str, members: [Str]) -> Text {
  whole = @get(path, reader)
  expect whole.status() == 200
  var items = List<Text>(), next: Text? = ""
  for at in 0..whole.int_at("{list}.size") {
    page = @get("{path}&limit=1&from={next else panic("a page is missing")}", reader)
    expect page.json_at(list) == "[{whole.json_at("{list}.{at}")}]"
    next = json.parse(page.body).at("next").opt_text()
    items.push(members.map(member => shown(page.json_at("{list}.0.{member}"))).join(" "))
  }

  expect items.is_empty() or next is none
  items.join(", ")
}

fn shown(value: Str) -> Text {
  if value.starts_with(`"`) { value.replace(`"`, "") } else { value.without_trailing_zeros() }
}

pub fn TestVillage.lines(self, season: Str, reader: Account? = none) -> Text {
  @listed("seasons/lines?season={season}", reader, "lines", ["field", "planting", "seed_kg"])
}

pub fn TestVillage.totals(self, season: Str, reader: Account? = none) -> Text {
  @listed("seasons/totals?season={season}", reader, "crops", ["crop", "area_m2", "seed_kg"])
}

pub fn TestVillage.seasons(self, reader: Account? = none, query: Str = "") -> Text {
  @listed("seasons?{query}", reader, "seasons", ["season", "is_closed"])
    .replace(" false", "")
    .replace(" true", " closed")
}

pub fn TestVillage.revision(self) -> Int { @map().int_at("revision") }

// Each field in a list, with the ids of its plantings.
pub fn TestVillage.crops(self, path: Str, reader: Account? = none) -> Text {
  reply = @get(path, reader)
  fields = List.filled_by(reply.int_at("fields.size"), at => {
    "{reply.text_at("fields.{at}.id")} [{column(reply, "fields.{at}.crops", "planting")}]"
  })

  fields.join(", ")
}

pub fn TestVillage.refusal_to_close(self, season: Str) -> Text {
  refused = @close(season)
  expect refused.status() == 409
  "{refused.text_at("error")} {refused.json_at("about").replace(`"`, "")}"
}
