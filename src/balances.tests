import keys
import server/scenarios
import server/two_worlds
import ./scene {
  Team, add_modules, agree, bonn, created, deliver, judge, pisa, proposal, send_payment,
  set_up_team, ship, with_server,
}

with scenarios
with Keys, keys.KeyChecks = scene.test_keys()

// What each of the two agencies owes, and then the project's total.
fn owed_and_total(team: Team) -> List<Text> {
  balances = team.board.get("/balances")
  total = team.board.get("/balances/total").json_at("committed")
  [balances.json_at("items.0.owed"), balances.json_at("items.1.owed"), total]
}

test "what's owed follows credit, amendments and payments, and only spares change the total" {
  with_server(() => {
    team = set_up_team()
    _ = add_modules(team)
    expect owed_and_total(team) == ["1500.00", "0.00", "1500.00"]

    _ = deliver(team, pisa, "P1", 4)
    expect owed_and_total(team) == ["1380.00", "0.00", "1500.00"]

    for body in [
      proposal("transfer", pisa, [4, 4, 4], to: bonn),
      proposal("cash", pisa, [2, 2, 2]),
    ] {
      _ = agree(team, body)
      expect owed_and_total(team) == ["980.00", "400.00", "1500.00"]
    }

    _ = deliver(team, 0, "L1", 2)
    expect send_payment(team, "1", 650.5).status() == 201
    expect owed_and_total(team) == ["329.50", "400.00", "1500.00"]
    balances = team.board.get("/balances")
    expect balances.json_at("items.0.in_kind")
      == `{"promised":400.00,"credited":120.00,"owed":280.00,"replacements":0.00}`
    expect balances.json_at("items.0.cash")
      == `{"pledged":500.00,"replacing_work":200.00,"paid":650.50,"owed":49.50}`

    _ = agree(team, proposal("spares", bonn, [1, 1, 0]))
    expect owed_and_total(team) == ["329.50", "480.00", "1580.00"]
    expect team.board.get("/balances/total").json_at("owed") == "809.50"
  })
}

// An in-kind figure for each of the two agencies, and then for the project.
fn in_kind(team: Team, field: Str) -> List<Text> {
  balances = team.board.get("/balances")
  total = team.board.get("/balances/total").json_at("in_kind.{field}")
  [balances.json_at("items.0.in_kind.{field}"), balances.json_at("items.1.in_kind.{field}"), total]
}

// Pisa delivers ten, and Bonn tests them.
fn deliver_and_test(passed: Int) -> Team {
  team = scene.set_up_split_work()
  batch = deliver(team, pisa, "P1", 10).batch
  _ = created(judge(team, batch, "testing", bonn, passed, rejected: 10 - passed))
  team
}

test "an agency that owes nothing is shown with its replacements, until they pass delivery" {
  with_server(() => {
    team = deliver_and_test(passed: 0)
    expect in_kind(team, "credited") == ["300.00", "0.00", "300.00"]
    expect in_kind(team, "replacements") == ["300.00", "0.00", "300.00"]
    expect owed_and_total(team) == ["0.00", "700.00", "1000.00"]
    expect team.board.get("/balances/total").json_at("owed") == "700.00"
    expect team.pisa.get("/balances").json_at("items.0.in_kind.replacements") == "300.00"

    before = team.board.get("/balances").body
    batch = ship(team, pisa, "P2", 4)
    expect team.board.get("/balances").body == before
    _ = created(judge(team, batch, "delivery", pisa, 4))
    expect in_kind(team, "replacements") == ["180.00", "0.00", "180.00"]
    expect in_kind(team, "credited") == ["300.00", "0.00", "300.00"]
  })
}

test "a rejection at installation leaves each earlier stage to be done again" {
  with_server(() => {
    team = deliver_and_test(passed: 10)
    _ = created(judge(team, 1, "installation", bonn, 8, rejected: 2))
    expect owed_and_total(team) == ["0.00", "40.00", "1000.00"]
    expect in_kind(team, "replacements") == ["60.00", "100.00", "160.00"]
  })
}

test "replacements count only as far as units are missing" {
  with_server(() => {
    team = deliver_and_test(passed: 0)
    _ = agree(team, proposal("spares", bonn, [10, 0, 0]))
    batch = ship(team, bonn, "B1", 10)
    _ = created(judge(team, batch, "delivery", bonn, 9))
    hold_ups = team.board.get("/assemblies/1/hold-ups")
    expect hold_ups.int_at("items.0.shortfalls.0.missing") == 1
    expect hold_ups.json_at("items.0.shortfalls.0.awaited_from.0")
      == `{"institute_id":1,"unfinished":0,"replacements":10}`
    expect in_kind(team, "replacements") == ["30.00", "0.00", "30.00"]
    expect team.pisa.get("/balances").json_at("items.0.in_kind.replacements") == "30.00"

    _ = created(judge(team, batch, "delivery", bonn, 1))
    expect in_kind(team, "replacements") == ["0.00", "0.00", "0.00"]
    expect in_kind(team, "credited") == ["300.00", "300.00", "600.00"]
    expect team.board.get("/balances/total").json_at("committed") == "1300.00"

    // One more than the assembly needs doesn't make them negative.
    _ = deliver(team, bonn, "B2", 1)
    expect in_kind(team, "replacements") == ["0.00", "0.00", "0.00"]
  })
}

test "each of an agency's institutes counts up to what's missing, which the laboratory can lower" {
  with_server(() => {
    team = set_up_team()
    bari = created(team.coordinator.post("/institutes", `{"name":"Bari","agency_id":1}`))
    _ = add_modules(team, scene.delivered_by_pisa)
    _ = agree(team, proposal("transfer", pisa, [5, 0, 0], to: bari))
    for shipper in [pisa, bari] {
      batch = deliver(team, shipper, "1", 5).batch
      _ = created(judge(team, batch, "testing", bonn, 0, rejected: 5))
    }

    expect in_kind(team, "replacements") == ["300.00", "0.00", "300.00"]
    _ = deliver(team, 0, "L1", 8)
    expect in_kind(team, "replacements") == ["120.00", "0.00", "120.00"]
  })
}

test "an institute sees only its own agency's money" {
  with_server(() => {
    team = set_up_team()
    _ = send_payment(team, "1", 100)
    balances = team.bonn.get("/balances")
    expect balances.int_at("items.size") == 1 and balances.text_at("items.0.name") == "BMBF"
    expect team.bonn.get("/balances/total").status() == 403
    expect team.bonn.get("/agencies/1/payments").status() == 404
    expect team.bonn.get("/agencies/2/payments").int_at("items.size") == 0
    expect team.pisa.get("/agencies/1/payments").int_at("items.size") == 1
    expect team.inspector.get("/balances").status() == 403
  })
}

// Writes by the outsiders that two_worlds can't make up.
fn work_as_outsiders(team: Team) {
  _ = created(scene.send_batch(team.bonn, bonn, "B1", 2))
  _ = deliver(team, pisa, "P1", 2)
  _ = created(team.bonn.post("/amendments", proposal("transfer", pisa, [1, 1, 0], to: bonn)))
  expect team.bonn.post("/amendments", proposal("cash", pisa, [1, 1, 0])).status() == 403

  spares = created(team.bonn.post("/amendments", proposal("spares", bonn, [1, 1, 0])))
  for outsider in [team.bonn, team.inspector] {
    expect outsider.post("/amendments/{spares}/reject", "").status() == 403
    expect outsider.post("/corrections", scene.correction("payment", 1)).status() == 403
  }

  expect team.bonn.post("/amendments/{spares}/withdraw", "").status() == 200
}

test "nobody outside an agency, the board and the coordinator can tell what it has paid" {
  set_time_limit(5m)
  two_worlds.run(with_server, worlds => {
    team = set_up_team()
    _ = add_modules(team, scene.shared_by_both)
    _ = worlds.secretly(
      owner: team.pisa,
      outsiders: [team.bonn, team.inspector, scenarios.anonymous()],
      () => send_payment(team, "invoice 7", 500),
    )
    work_as_outsiders(team)
    worlds.also_get(["/balances?limit=1", "/agencies/1/payments?limit=1"])
  })
}

test "nobody outside an agency, the board and the coordinator can tell what a payment became" {
  set_time_limit(5m)
  two_worlds.run(with_server, worlds => {
    team = set_up_team()
    _ = add_modules(team, scene.shared_by_both)
    payment = created(send_payment(team, "invoice 7", 400))
    _ = worlds.secretly(
      owner: team.pisa,
      outsiders: [team.bonn, team.inspector, scenarios.anonymous()],
      () => scene.put_right(team, "payment", payment, `{"amount":40}`),
    )
    work_as_outsiders(team)
    worlds.also_get(["/corrections?limit=1", "/corrections?status=approved"])
  })
}

test "nobody outside an agency, the board and the coordinator can tell what cash it pledged" {
  set_time_limit(5m)
  two_worlds.run(with_server, worlds => {
    team = set_up_team()
    _ = add_modules(team, scene.shared_by_both)
    _ = worlds.secretly_either(
      owner: team.board,
      outsiders: [team.bonn, team.inspector, scenarios.anonymous()],
      () => team.coordinator.post("/agencies", `{"name":"CNRS","cash_pledge":0}`),
      () => team.coordinator.post("/agencies", `{"name":"CNRS","cash_pledge":900}`),
    )
    work_as_outsiders(team)
    worlds.also_get(["/balances?limit=1"])
  })
}
