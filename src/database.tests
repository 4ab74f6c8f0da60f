// Sends the database writes that no route would. Each names the rule that has to refuse it, so that
// a typing error or another rule can't stand in for that one.
import keys
import sql
import server/scenarios
import ./scene {
  Team, add_modules, bonn, created, decide, judge, pisa, proposal, set_up_team, ship, with_server,
}

with scenarios
with Keys, keys.KeyChecks = scene.test_keys()

// Returns the name of the rule or constraint that refused the write, or none if it was saved.
fn refusal(statement: Sql) -> Text? {
  scene.send_sql(statement) catch e {
    detail = "{e.detail()}"
    return detail.cut_last(' ').1?.trim_suffix(")") else detail
  }

  none
}

test "the database refuses a write that breaks a rule, whoever sends it" {
  with_server(() => {
    team = set_up_team()
    _ = add_modules(team)
    _ = judge(team, ship(team, pisa, "P1", 12), "delivery", pisa, 12)
    _ = decide(
      team,
      created(team.pisa.post("/amendments", proposal("spares", pisa, [1, 0, 0]))),
      "reject",
    )

    expect refusal("update share set good = 11 where stage = 'delivery'") is none
    expect refusal("update share set credited = 11 where stage = 'delivery'") == "credit_is_settled"
    expect refusal("update share set credited = 9, good = 9 where stage = 'delivery'")
      == "credit_never_falls"
    expect refusal("update share set credited = 1 where stage = 'testing'")
      == "credit_is_on_the_statement"
    expect refusal("update share set promised = 9 where stage = 'testing'") == "shares_add_up"
    expect refusal("""
      with raised as (update work set agreed = 11 where stage = 'testing')
      update share set promised = 11 where stage = 'testing'
      """)
      == "spares_are_approved"
    expect refusal("update component set unit_value = 101") == "stages_add_up"
    expect refusal("update work set unit_value = 80 - unit_value where stage <> 'installation'")
      == "value_is_final"
    expect refusal("update batch set installed = 1") == "every_unit_is_somewhere"
    expect refusal("update acceptance set passed = 1") == "acceptance_is_final"
    expect refusal("update amendment set status = 'withdrawn'") == "decision_is_final"
    expect refusal("update credit set amount = 0") == "credit_is_final"
    expect refusal("delete from credit") == "credit_is_on_the_statement"
  })
}

// Adds acceptance 99, by the scene's inspector.
fn report(batch: Int, stage: Str, institute_id: Int, passed: Int, rejected: Int = 0) -> Sql {
  """
    insert into acceptance
      (id, batch_id, stage, institute_id, reference, passed, rejected, inspector_id)
    values (99, {batch}, {stage}, {institute_id}, 'by hand', {passed}, {rejected}, 3)
    """
}

test "a batch's stock is what its shipment and its acceptances say" {
  with_server(() => {
    team = set_up_team()
    _ = add_modules(team)
    batch = ship(team, pisa, "P1", 12)
    _ = created(judge(team, batch, "delivery", pisa, 8, rejected: 1))
    _ = created(judge(team, batch, "testing", pisa, 4, rejected: 1))
    _ = created(judge(team, batch, "installation", pisa, 1, rejected: 1))
    empty = ship(team, pisa, "P2", 1)

    unreported: List<Sql> = [
      "update batch set in_transit = in_transit + 1, rejected = rejected - 1 where id = 1",
      "update batch set awaiting_test = awaiting_test + 1, rejected = rejected - 1 where id = 1",
      "update batch set awaiting_installation = 3, rejected = rejected - 1 where id = 1",
      "update batch set installed = installed + 1, rejected = rejected - 1 where id = 1",
      """
        insert into batch (component_id, institute_id, reference, units, in_transit, installed)
        values (1, 1, 'P3', 1, 0, 1)
        """,
      report(empty, "delivery", pisa, 0, rejected: 1),
      report(empty, "testing", pisa, 1),
    ]
    for statement in unreported { expect refusal(statement) == "stock_follows_acceptances" }

    expect refusal(report(empty, "polishing", pisa, 1)) == "acceptance_has_a_stage"
    expect refusal("""
      with reported as ({report(empty, "delivery", bonn, 0, rejected: 1)})
      update batch set in_transit = 0, rejected = 1 where id = {empty}
      """)
      == "delivery_is_the_shippers"
    expect refusal("update batch set units = 2, in_transit = 2 where id = 2") == "shipment_is_final"
    expect refusal("update batch set institute_id = 2") == "shipment_is_final"
    expect refusal("update batch set reference = 'P9' where id = 2") == "shipment_is_final"
    expect refusal("delete from batch where id = 2") == "shipment_is_kept"
  })
}
