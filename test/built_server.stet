// Helpers for the scripts that run the built server.
import exec
import json { Json }
import settings
import web

const password = "a long password"

data Session is Json { id: Text, token: Text }
data Village is Json { id: Text }
data Receipt { status: Text }
data Receipts is Json { edits: List<Receipt> }

// Starts the server, and waits until it says that it's ready.
pub fn start() -> exec.Child {
  program = settings.program("PROGRAM") else panic("PROGRAM isn't set")
  options = exec.Start {
    output: :pipe,
    error: :inherit,
    env: [
      exec.Variable { name: "OPERATOR_NAME", value: "operator" },
      exec.Variable { name: "OPERATOR_PASSWORD", value: password },
    ],
    overrides: exec.any_environment(),
  }

  :started(server) = exec.start(program, options) else panic("the server didn't start")
  if Exec.stream(server, :output)?.next() is none { panic("the server didn't start") }
  server
}

// Returns the operator's client and id, once they're a supervisor too.
pub fn log_in() -> (web.Client, Text) {
  url = settings.url("URL") else panic("URL isn't set")
  var api = web.Client { site: web.site(url) }
  login = json.object().put("name", "operator").put("password", password).finish()
  session = api.post_json<Session>("/login", login)
  api.auth = web.bearer_from_secret(copy session.token, url)
  _ = api.request("/districts/pune/supervisors/{session.id}", web.Request { method: "PUT" })
  (api, session.id)
}

pub fn new_village(api: web.Client, name: Str) -> Text {
  api.post_json<Village>("/districts/pune/villages", json.object().put("name", name).finish()).id
}

pub fn send(
  api: web.Client,
  village: Str,
  name: Str,
  actions: [Text],
  status: Str = "applied",
  batch_size: Int = 500,
) {
  edits = List.filled_by(
    actions.size,
    at => `{"id":"` + "{name}-{at}" + `","action":` + actions[at] + "}",
  )
  for batch in edits.chunks(batch_size) {
    body = json.parse(`{"edits":[` + batch.join(",") + "]}").root().json()
    receipts = api.post_json<Receipts>("/villages/{village}/edits", body)
    if receipts.edits.count(receipt => receipt.status == status) != batch.size {
      panic("an edit has the wrong status")
    }
  }
}
