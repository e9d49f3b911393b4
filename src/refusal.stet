// A 409 that has the ids that it's `about`, beside the usual `error` and `message`.
import json { Json }
import server/http { Response }

data Refusal is Json { error: Text, message: Text, about: List<Text> }

pub fn refuse(code: Str, message: Str, take about: List<Text>) -> Response {
  http.json(409, json.encode(Refusal { error: code, message, about }))
}
