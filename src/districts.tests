import server/scenarios
import ./scenes { log_in, sign_up, with_server }

test "only the operator appoints a supervisor, who has to have an account" with scenarios {
  with_server(() => {
    (operator, sita) = (log_in("operator"), sign_up("sita"))
    path = "/districts/pune/supervisors/{sita.id}"
    expect sita.client.put(path, "").status() == 403
    expect operator.put(path, "").status() == 204
    expect operator.put("/districts/pune/supervisors/nobody", "").status() == 404
  })
}
