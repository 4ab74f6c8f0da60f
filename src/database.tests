import keys
import sql
import server/scenarios
import ./scene {
  add_modules, created, decide, judge, pisa, proposal, set_up_team, ship, with_server,
}

with scenarios
with Keys, keys.KeyChecks = scene.test_keys()

fn is_refused(statement: Sql) -> Bool {
  scene.send_sql(statement) catch _ { return true }
  false
}

test "the database refuses a write that breaks a rule, whoever sends it" {
  with_server(() => {
    team = set_up_team()
    _ = add_modules(team)
    _ = judge(team, ship(team, pisa, "P1", 12), "delivery", pisa, 12)
    _ = decide(
      team,
      created(team.pisa.post("/amendments", proposal("spares", pisa, [1, 0, 0]))),
      "reject",
    )

    expect not is_refused("update share set good = 11 where stage = 'delivery'")
    expect is_refused("update share set credited = 11 where stage = 'delivery'")
    expect is_refused("update share set credited = 9, good = 9 where stage = 'delivery'")
    expect is_refused("update share set credited = 1 where stage = 'testing'")
    expect is_refused("update share set promised = 9 where stage = 'testing'")
    expect is_refused("""
      with raised as (update work set agreed = 11 where stage = 'testing')
      update share set promised = 11 where stage = 'testing'
      """)
    expect is_refused("update component set unit_value = 101")
    expect is_refused("update work set unit_value = 80 - unit_value where stage <> 'installation'")
    expect is_refused("update batch set installed = 1")
    expect is_refused("update acceptance set passed = 1")
    expect is_refused("update amendment set status = 'withdrawn'")
    expect is_refused("update credit set amount = 0")
    expect is_refused("delete from credit")
  })
}
