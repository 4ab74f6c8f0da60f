import keys
import server/scenarios
import ./scene { set_up_team, with_server }

with scenarios
with Keys, keys.KeyChecks = scene.test_keys()

test "the coordinator adds agencies and institutes, each under a name of its own" {
  with_server(() => {
    team = set_up_team()
    expect team.board.post("/agencies", `{"name":"DOE"}`).status() == 403
    expect team.coordinator.post("/agencies", `{"name":"INFN"}`).text_at("code") == "name_taken"
    for pledge in ["-1", "0.001", "100000000000.01"] {
      body = "\{\"name\":\"DOE\",\"cash_pledge\":{pledge}}"
      expect team.coordinator.post("/agencies", body).status() == 400
    }

    expect team.coordinator.post("/institutes", `{"name":"Pisa","agency_id":2}`).status() == 409
    expect team.coordinator.post("/institutes", `{"name":"Lund","agency_id":9}`).status() == 400
    expect team.pisa.get("/agencies").int_at("items.size") == 2
    expect team.pisa.get("/institutes").json_at("items.0") == `{"id":0,"name":"Host laboratory"}`
  })
}
