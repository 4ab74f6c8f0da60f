import keys
import server/db { Db }
import server/scenarios
import server/test_db
import ./scene { add_modules, created, decide, judge, pisa, proposal, set_up_team, ship }

with scenarios
with Keys, keys.KeyChecks = scene.test_keys()

fn order_of_events() -> List<Text> {
  with db.Pool = db.new_pool(), Db = test_db.of_scene() {
    db.snapshot(tx => events(edit tx, 1)).map(event => match event {
      :report(report) => "report {report.id}"
      :approval(approval) => "amendment {approval.amendment_id}"
    })
  }
}

test "a history has the reports and the approvals in the order that they were saved" {
  scene.with_server(() => {
    team = set_up_team()
    _ = add_modules(team)
    for units in 1..=4 {
      _ = created(team.pisa.post("/amendments", proposal("spares", pisa, [units, 0, 0])))
    }

    batches = ["P1", "P2"].map(reference => ship(team, pisa, reference, 9))
    expect decide(team, 3, "approve").status() == 200
    _ = created(judge(team, batches[1], "delivery", pisa, 1))
    expect decide(team, 2, "reject").status() == 200

    // The order doesn't depend on the clock.
    scenarios.move_clock(-1h)
    expect decide(team, 1, "approve").status() == 200
    _ = created(judge(team, batches[0], "delivery", pisa, 1))
    expect order_of_events() == ["amendment 3", "report 1", "amendment 1", "report 2"]
  })
}

// The clock went back between batch 1's two reports.
const timed_rows: Sql = """
  do $$ begin
  insert into account (name, role) values ('Bo', 'board');
  insert into agency (name, cash_pledge) values ('INFN', 0);
  insert into institute (name, agency_id) values ('Pisa', 1);
  insert into assembly (name) values ('Tracker');
  insert into component (assembly_id, name, unit_value, quantity, due_on)
    values (1, 'Module', 100, 10, '2028-01-01');
  insert into work values (1, 'delivery', 30, 13), (1, 'testing', 50, 10), (1, 'installation', 20, 10);
  insert into share select 1, stage, 1, agreed, 0, 0, 0, 10 from work;
  insert into batch (component_id, institute_id, reference, units, in_transit, rejected)
    values (1, 1, 'P1', 5, 3, 2), (1, 1, 'P2', 5, 4, 1);
  insert into acceptance
    (batch_id, stage, institute_id, reference, passed, rejected, inspector_id, recorded_at)
    values (1, 'delivery', 1, '1', 0, 1, 1, '2030-01-04'), (1, 'delivery', 1, '2', 0, 1, 1, '2030-01-01'),
      (2, 'delivery', 1, '3', 0, 1, 1, '2030-01-02');
  insert into amendment (component_id, kind, institute_id, delivery, testing, installation, value,
    reason, proposed_by)
    values (1, 'spares', 1, 1, 0, 0, 30, 'A', 1), (1, 'spares', 1, 2, 0, 0, 60, 'B', 1);
  update amendment set status = 'approved', closed_by = 2,
    closed_at = case id when 1 then timestamptz '2030-01-04' else '2030-01-03' end;
  end $$
  """

test "what an earlier build stored goes by its times, and comes before all that's new" {
  scene.with_upgrade(scene.third_release, [timed_rows], () => {
    verdict = `{"stage":"delivery","institute_id":1,"reference":"4","passed":1}`
    _ = created(scene.sign_up("inspector", "inspector").post("/batches/2/acceptances", verdict))
    expect order_of_events()
      == ["report 3", "amendment 2", "report 1", "report 2", "amendment 1", "report 4"]
  })
}
