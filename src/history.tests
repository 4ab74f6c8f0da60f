import keys
import server/scenarios
import ./scene { add_modules, created, decide, judge, pisa, proposal, set_up_team, ship }

with scenarios
with Keys, keys.KeyChecks = scene.test_keys()

test "a history has the reports and the approvals in the order that they were saved" {
  scene.with_server(() => {
    team = set_up_team()
    _ = add_modules(team)
    for units in 1..=4 {
      _ = created(team.pisa.post("/amendments", proposal("spares", pisa, [units, 0, 0])))
    }

    batches = ["P1", "P2"].map(reference => ship(team, pisa, reference, 9))
    expect decide(team, 3, "approve").status() == 200
    _ = created(judge(team, batches[1], "delivery", pisa, 1))
    expect decide(team, 2, "reject").status() == 200

    // The order doesn't depend on the clock.
    scenarios.move_clock(-1h)
    expect decide(team, 1, "approve").status() == 200
    _ = created(judge(team, batches[0], "delivery", pisa, 1))
    expect scene.order_of_events() == ["amendment 3", "report 1", "amendment 1", "report 2"]
  })
}
