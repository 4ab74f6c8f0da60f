import keys
import server/scenarios
import ./scene {
  add_modules, agree, created, judge, pisa, proposal, set_up_team, ship, with_server,
}

with scenarios
with Keys, keys.KeyChecks = scene.test_keys()

test "each credit names the acceptance or the amendment that granted it" {
  with_server(() => {
    team = set_up_team()
    _ = add_modules(team)
    batch = ship(team, pisa, "P1", 14)
    first = created(judge(team, batch, "delivery", pisa, 11))
    _ = created(judge(team, batch, "delivery", pisa, 3))
    spares = agree(team, proposal("spares", pisa, [2, 2, 0]))

    listed = team.pisa.get("/credits?institute_id=1&component_id=1")
    expect listed.int_at("items.size") == 2
    expect listed.json_at("items.0.amount") == "300.00"
      and listed.int_at("items.0.acceptance_id") == first
    expect listed.json_at("items.1.amount") == "60.00"
      and listed.int_at("items.1.amendment_id") == spares
    expect team.pisa.get("/credits?institute_id=2").int_at("items.size") == 0
  })
}
