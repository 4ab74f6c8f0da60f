import keys
import server/scenarios
import ./scene { add_modules, set_up_team, with_server }

with scenarios
with Keys, keys.KeyChecks = scene.test_keys()

test "a component's value is split into stages, which institutes may share" {
  with_server(() => {
    team = set_up_team()
    id = add_modules(team, scene.shared_by_both)
    shown = team.bonn.get("/components/{id}")
    expect ["0", "1", "2"].map(at => shown.json_at("stages.{at}.unit_value"))
      == ["30.00", "50.00", "20.00"]
    expect shown.json_at("stages.1.shares.1")
      == `{"institute_id":2,"promised":6,"in_cash":0,"good":0,"credited":0}`
    expect team.bonn.get("/components?assembly_id=1").int_at("items.size") == 1
    expect team.bonn.get("/components?assembly_id=2").int_at("items.size") == 0
    expect team.bonn.get("/components/9").status() == 404

    later = `{"due_on":"2028-01-01"}`
    expect team.bonn.put("/components/{id}/due-date", later).status() == 403
    expect team.coordinator.put("/components/{id}/due-date", later).text_at("due_on")
      == "2028-01-01"
  })
}

test "a component that doesn't add up is refused whole" {
  with_server(() => {
    team = set_up_team()
    _ = team.coordinator.post("/assemblies", `{"name":"Tracker"}`)
    good = scene.modules_body(scene.all_by_pisa)
    for (right, wrong) in [
      (`"installation":10}`, `"installation":9}`),
      (`"testing":10`, `"testing":11`),
      (`"testing":50`, `"testing":49`),
      (`"institute_id":1`, `"institute_id":0`),
      (`"institute_id":1`, `"institute_id":9`),
      (`"assembly_id":1`, `"assembly_id":9`),
      (`"unit_value":100`, `"unit_value":10000000000.01`),
      (`"quantity":10`, `"quantity":0`),
      ("2027-03-10", "2027-02-30"),
      ("2027-03-10", "0000-01-01"),
    ] {
      expect team.coordinator.post("/components", good.replace(right, wrong)).status() == 400
    }

    expect team.board.get("/components").int_at("items.size") == 0
    expect team.coordinator.post("/components", good).status() == 201
    expect team.coordinator.post("/components", good).text_at("code") == "name_taken"
  })
}
