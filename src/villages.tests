import server/scenarios
import ./scenes { log_in, new_village, sign_up, with_server }

test "each person sees their own villages, with their role" with scenarios {
  with_server(() => {
    (ours, _) = (new_village("khed"), new_village("wai"))
    for (account, role) in [
      (ours.supervisor, "supervisor"),
      (ours.adviser, "adviser"),
      (ours.farmer, "farmer"),
    ] {
      listed = account.client.get("/villages")
      expect listed.int_at("villages.size") == 1 and listed.text_at("villages.0.name") == "khed"
      expect listed.text_at("villages.0.role") == role
    }

    expect ours.supervisor.client.post("/districts/wai/villages", `{"name":"x"}`).status() == 403
    expect ours.get("people").int_at("people.size") == 3
    expect ours.get("people", ours.farmer).status() == 403
  })
}

test "an adviser enrolls and dismisses farmers, but not advisers" with scenarios {
  with_server(() => {
    village = new_village("khed")
    (adviser, ravi) = (village.adviser.client, "{village.path}/people/{sign_up("ravi").id}")
    expect adviser.put(ravi, `{"role":"adviser"}`).status() == 403
    expect adviser.put(ravi, `{"role":"farmer"}`).status() == 204
    expect adviser.delete(ravi).status() == 204

    expect village.supervisor.client.put(ravi, `{"role":"adviser"}`).status() == 204
    expect adviser.put(ravi, `{"role":"farmer"}`).status() == 403
    expect adviser.delete(ravi).status() == 403
  })
}

test "a dismissed supervisor loses the district's villages" with scenarios {
  with_server(() => {
    village = new_village("khed")
    path = "/districts/khed/supervisors/{village.supervisor.id}"
    expect log_in("operator").delete(path).status() == 204
    expect village.get("people", village.supervisor).status() == 404
  })
}
