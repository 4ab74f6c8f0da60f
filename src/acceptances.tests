import json
import keys
import tasks
import server/scenarios
import ./scene {
  add_modules, bonn, created, deliver, credited, judge, pisa, set_up_team, ship, with_server,
}

with scenarios
with Keys, keys.KeyChecks = scene.test_keys()

test "units earn credit stage by stage, for whoever did each" {
  with_server(() => {
    team = set_up_team()
    _ = add_modules(team, scene.shared_by_both)
    batch = ship(team, pisa, "P1", 10)
    expect credited(team, pisa) == [0, 0, 0]
    expect judge(team, batch, "testing", pisa, 1).text_at("code") == "too_few_units"
    expect judge(team, batch, "delivery", bonn, 10).text_at("code") == "not_the_shipper"
    expect judge(team, batch, "delivery", pisa, 10).status() == 201
    expect judge(team, batch, "testing", pisa, 4).status() == 201
    expect judge(team, batch, "installation", bonn, 5).text_at("code") == "too_few_units"
    expect judge(team, batch, "testing", bonn, 7).text_at("code") == "too_few_units"
    expect judge(team, batch, "testing", bonn, 6).status() == 201
    expect judge(team, batch, "installation", pisa, 10).text_at("code") == "no_pledge"
    expect judge(team, batch, "installation", bonn, 0).status() == 400
    expect judge(team, batch, "installation", bonn, 10).status() == 201
    expect credited(team, pisa) == [10, 4, 0] and credited(team, bonn) == [0, 6, 10]
    expect team.pisa.get("/batches/{batch}/acceptances").int_at("items.size") == 4
  })
}

test "a report is refused for its institute, then for its reference, and then for its units" {
  with_server(() => {
    team = scene.set_up_split_work()
    path = "/batches/{ship(team, pisa, "P1", 10)}/acceptances"
    first = `{"stage":"delivery","institute_id":1,"reference":"R1","passed":3}`
    _ = created(team.inspector.post(path, first))

    refused = [("r1", bonn), ("r1", pisa), ("R2", pisa)].map(((reference, institute_id)) => {
      body = json.object().put("stage", "delivery").put("institute_id", institute_id)
      team.inspector.post(path, body.put("reference", reference).put("passed", 11).finish())
    })

    expect refused.map(reply => scene.conflict(reply))
      == ["not_the_shipper", "reference_taken", "too_few_units"]
    expect refused[2].text_at("error") == "Only 7 of the batch's units await delivery."
    expect scene.standing(team, scene.infn) == ["90.00", "210.00", "0.00"]
  })
}

test "a replacement earns only the stages that its rejected unit hadn't" {
  with_server(() => {
    team = set_up_team()
    _ = add_modules(team)
    first = ship(team, pisa, "P1", 6)
    _ = judge(team, first, "delivery", pisa, 5, rejected: 1)
    _ = judge(team, first, "testing", pisa, 3, rejected: 2)
    _ = judge(team, first, "installation", pisa, 2, rejected: 1)
    expect credited(team, pisa) == [5, 3, 2]
    expect team.pisa.get("/batches/{first}").int_at("stock.rejected") == 4

    second = ship(team, pisa, "P2", 3)
    for stage in ["delivery", "testing", "installation"] { _ = judge(team, second, stage, pisa, 3) }
    expect credited(team, pisa) == [5, 5, 5]
  })
}

test "units that are rejected at installation are traced to their testers in order" {
  with_server(() => {
    team = set_up_team()
    _ = add_modules(team, scene.shared_by_both)
    batch = deliver(team, pisa, "P1", 10).batch
    _ = judge(team, batch, "testing", pisa, 4)
    _ = judge(team, batch, "testing", bonn, 6)
    _ = judge(team, batch, "installation", bonn, 1)
    _ = judge(team, batch, "installation", bonn, 2, rejected: 3)
    shown = team.board.get("/components/1")
    expect shown.int_at("stages.0.shares.0.good") == 7
    expect shown.int_at("stages.1.shares.0.good") == 3
    expect shown.int_at("stages.1.shares.1.good") == 4
  })
}

test "a report counts once, even if a reply is lost and it's sent again" {
  set_time_limit(120s)
  with_server(() => {
    team = set_up_team()
    _ = add_modules(team)
    batch = ship(team, pisa, "P1", 10)
    _ = simulate(only: [:lost_reply], () => judge(team, batch, "delivery", pisa, 3))
    _ = judge(team, batch, "delivery", pisa, 3)
    expect judge(team, batch, "delivery", pisa, 3).text_at("code") == "reference_taken"
    expect credited(team, pisa) == [3, 0, 0]
  })
}

test "inspectors who work at once can't accept a unit twice, or credit more than was promised" {
  with_server(() => {
    team = set_up_team()
    _ = add_modules(team)
    ids = [ship(team, pisa, "P1", 8), ship(team, pisa, "P2", 8)]
    statuses = tasks.map_index(4, i => {
      judge(team, ids[i % 2], "delivery", pisa, 6, rejected: i / 2).status()
    })

    expect statuses.sorted() == [201, 201, 409, 409]
    expect credited(team, pisa) == [10, 0, 0]
    expect team.board.get("/components/1").int_at("stages.0.shares.0.good") == 12
  })
}

test "a tester loses its units from each of its reports that a rejection reaches" {
  with_server(() => {
    team = set_up_team()
    _ = add_modules(team, scene.shared_by_both)
    batch = deliver(team, pisa, "P1", 10).batch
    for (tester, units) in [(pisa, 2), (bonn, 1), (pisa, 3)] {
      _ = created(judge(team, batch, "testing", tester, units))
    }

    _ = created(judge(team, batch, "installation", bonn, 1, rejected: 4))
    shown = team.board.get("/components/1")
    expect shown.int_at("stages.1.shares.0.good") == 2
    expect shown.int_at("stages.1.shares.1.good") == 0
  })
}

test "inspectors who reject units at different stages at once don't deadlock" {
  with_server(() => {
    team = set_up_team()
    _ = add_modules(team)
    ids = ["P1", "P2"].map(reference => ship(team, pisa, reference, 2))
    for batch in ids { _ = created(judge(team, batch, "delivery", pisa, 2)) }
    _ = created(judge(team, ids[0], "testing", pisa, 2))

    since = scenarios.checkpoint()
    statuses = tasks.map_index(2, i => {
      judge(team, ids[i], ["installation", "testing"][i], pisa, 1, rejected: 1).status()
    })

    expect statuses == [201, 201]
    expect not since.was_logged("deadlock")
    shown = team.board.get("/components/1")
    expect [0, 1, 2].map(stage => shown.int_at("stages.{stage}.shares.0.good")) == [2, 2, 1]
  })
}
