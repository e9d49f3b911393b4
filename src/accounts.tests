import server/scenarios { anonymous, becomes_true, day, start, wait }
import ./actions { divide, plant, rabi }
import ./scenes { sign_up, surveyed_village, with_server }

test "an old session needs the password to delete the account" with scenarios {
  with_server(() => {
    ann = sign_up("ann").client
    wait(day)
    expect ann.delete("/me").status() == 403
    expect ann.call("DELETE", "/me", `{"password":"ann password"}`).status() == 204
  })
}

test "a farmer who removes their account keeps their land, but can't be named" with scenarios {
  with_server(() => {
    village = surveyed_village([plant("p1", "west", "wheat")])
    gone = village.farmer.id
    expect village.farmer.client.delete("/me").status() == 204
    expect becomes_true(1m, () => not village.get("people").contains(gone))

    cut = divide("west", "a", "c", "left", "right")
    var naming = copy cut
    if edit naming is :divide_field(dividing) { dividing.left.farmer = gone }
    expect village.outcome("x1", naming) == "unknown_farmer [{gone}]"
    expect village.outcome("x2", cut) == "applied"
    for id in ["left", "right"] { expect village.get("fields/{id}").text_at("farmer") == gone }
    expect village.totals("{rabi}&farmer={gone}") == "wheat 10000 100"
  })
}

test "an operator who removes their account is replaced by starting with a new name"
    with scenarios {
  with_server(() => {
    village = surveyed_village([plant("p1", "west", "wheat")])
    expect scenes.log_in("operator").delete("/me").status() == 204
    start([])
    login = "name=operator&password=operator+password"
    expect anonymous().post("/login", login, :form).status() == 401

    start(["OPERATOR_NAME=successor", "OPERATOR_PASSWORD=successor password"])
    path = "/districts/pune/supervisors/{sign_up("sita").id}"
    expect scenes.log_in("successor").put(path, "").status() == 204
    expect village.totals(rabi, village.supervisor) == "wheat 10000 100"
  })
}
