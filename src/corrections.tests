import keys
import tasks
import server/scenarios { Reply }
import ./scene {
  Team, approve_correction, bonn, correction, created, decide, judge, pisa, proposal, ship,
  propose_correction, put_right, send_payment, set_up_team, with_server,
}

with scenarios
with Keys, keys.KeyChecks = scene.test_keys()

test "a correction shows the figures before and after, and changes nothing while it's open" {
  with_server(() => {
    team = set_up_team()
    payment = created(send_payment(team, "INV-1", 400))
    shown = team.coordinator.post("/corrections", correction("payment", payment, `{"amount":40}`))
    expect shown.status() == 201 and shown.body == team.board.get("/corrections/1").body
    expect shown.text_at("kind") == "payment" and shown.int_at("entry_id") == payment
    expect shown.text_at("reason") == "It was mistyped." and shown.json_at("void") == "false"
    expect shown.text_at("status") == "proposed" and shown.int_at("proposed_by") == 2
    expect shown.json_at("before") == `{"amount":400.00,"paid_on":"2027-03-01"}`
    expect shown.json_at("after") == `{"amount":40.00,"paid_on":"2027-03-01"}`
    expect team.board.get("/balances").json_at("items.0.cash.paid") == "400.00"
  })
}

test "an entry has one open correction, and can have another once that's rejected or withdrawn" {
  (verb, status) = each(("reject", "rejected"), ("withdraw", "withdrawn"))
  with_server(() => {
    team = set_up_team()
    closer = if verb == "reject" { team.board } else { team.coordinator }
    void = correction("payment", created(send_payment(team, "INV-1", 400)))
    first = team.coordinator.post("/corrections", void)
    expect first.json_at("void") == "true" and first.json_at("after") == "null"
    expect team.coordinator.post("/corrections", void).text_at("code") == "already_proposed"

    closed = closer.post("/corrections/1/{verb}", "")
    expect closed.text_at("status") == status and closed.contains("closed_at")
    expect closed.int_at("closed_by") == if verb == "reject" { 4 } else { 2 }
    expect closer.post("/corrections/1/{verb}", "").text_at("code") == "already_closed"
    expect closer.post("/corrections/9/{verb}", "").status() == 404
    expect team.board.get("/balances").json_at("items.0.cash.paid") == "400.00"

    second = created(team.coordinator.post("/corrections", void))
    expect team.board.get("/corrections").int_at("items.size") == 2
    open = team.board.get("/corrections?status=proposed")
    expect open.int_at("items.size") == 1 and open.int_at("items.0.id") == second
  })
}

test "a correction needs a known entry, a reason, and either a void or figures that change it" {
  with_server(() => {
    team = set_up_team()
    _ = created(send_payment(team, "INV-1", 400))
    for body in [
      correction("payment", 2),
      correction("pledge", 1),
      correction("payment", 1).replace("It was mistyped.", ""),
      correction("payment", 1).replace("true", "false"),
      correction("payment", 1).replace("true", `true,"to":{"amount":1}`),
      correction("payment", 1, "null"),
      correction("payment", 1, `{"amount":0}`),
      correction("payment", 1, `{"amount":0.001}`),
      correction("payment", 1, `{"amount":100000000000.01}`),
      correction("payment", 1, `{"amount":null}`),
      correction("payment", 1, `{"paid_on":"2027-02-30"}`),
      correction("payment", 1, `{"paid_on":"0000-01-01"}`),
      correction("payment", 1, `{"reference":"INV-2"}`),
      correction("payment", 1, `{"units":1}`),
    ] {
      expect (body, team.coordinator.post("/corrections", body).status()) == (body, 400)
    }

    for (to, code) in [
      (`{}`, "nothing_to_correct"),
      (`{"amount":400,"paid_on":"2027-03-01"}`, "nothing_to_correct"),
      (`{"amount":500.01}`, "does_not_fit"),
    ] {
      refused = team.coordinator.post("/corrections", correction("payment", 1, to))
      expect refused.status() == 409 and refused.text_at("code") == code
    }

    _ = created(team.coordinator.post("/corrections", correction("payment", 1, `{"amount":500}`)))
  })
}

test "a payment's corrections are shown only to those who may see the payment" {
  with_server(() => {
    team = set_up_team()
    payment = created(send_payment(team, "INV-1", 400))
    id = created(team.coordinator.post("/corrections", correction("payment", payment)))
    for insider in [team.pisa, team.coordinator, team.board] {
      expect insider.get("/corrections/{id}").status() == 200
      expect insider.get("/corrections").int_at("items.size") == 1
    }

    for outsider in [team.bonn, team.inspector, scene.admin()] {
      expect outsider.get("/corrections/{id}").status() == 404
      expect outsider.get("/corrections").int_at("items.size") == 0
      expect outsider.get("/corrections?status=proposed").int_at("items.size") == 0
    }

    for other in [team.pisa, team.bonn, team.inspector, team.board, scene.admin()] {
      for entry in [payment, 99] {
        expect other.post("/corrections", correction("payment", entry)).status() == 403
      }
    }

    withdrawals = [team.pisa, team.board, team.bonn, team.inspector].map(other => {
      other.post("/corrections/{id}/withdraw", "").status()
    })

    expect withdrawals == [403, 403, 404, 404]
  })
}

fn conflict(reply: Reply) -> Text {
  expect reply.status() == 409
  reply.text_at("code")
}

test "a corrected payment counts at its new amount, and a void one frees its reference" {
  with_server(() => {
    team = set_up_team()
    first = created(send_payment(team, "INV-1", 400))
    second = created(send_payment(team, "INV-2", 100))
    expect conflict(propose_correction(team, "payment", first, `{"amount":400.01}`))
      == "does_not_fit"

    approved = put_right(team, "payment", first, `{"amount":40}`)
    expect approved.text_at("status") == "approved" and approved.int_at("closed_by") == 4
    expect team.pisa.get("/corrections/1").body == approved.body
    expect team.board.get("/balances").json_at("items.0.cash")
      == `{"pledged":500.00,"replacing_work":0.00,"paid":140.00,"owed":360.00}`
    expect conflict(approve_correction(team, 1)) == "already_closed"

    _ = put_right(team, "payment", second)
    expect team.board.get("/balances").json_at("items.0.cash.paid") == "40.00"
    expect conflict(propose_correction(team, "payment", second, `{"amount":1}`))
      == "nothing_to_correct"
    for reference in ["inv-2", "INV-2"] {
      again = created(send_payment(team, reference, 460))
      expect conflict(send_payment(team, "Inv-2", 1)) == "reference_taken"
      _ = put_right(team, "payment", again)
    }

    _ = put_right(team, "payment", first, `{"paid_on":"0001-01-01"}`)
    listed = team.pisa.get("/agencies/1/payments")
    expect listed.json_at("items.0")
      == `{"id":1,"agency_id":1,"reference":"INV-1","amount":40.00,"paid_on":"0001-01-01","recorded_by":2,"is_void":false}`
    expect listed.json_at("items.1.amount") == "100.00"
    expect listed.json_at("items.1.is_void") == "true"
  })
}

test "a payment's correction is checked again at approval, against the cash that's owed by then" {
  with_server(() => {
    team = set_up_team()
    _ = scene.add_modules(team)
    payment = created(send_payment(team, "1", 100))
    id = created(propose_correction(team, "payment", payment, `{"amount":500}`))
    _ = created(send_payment(team, "2", 30))
    expect conflict(approve_correction(team, id)) == "does_not_fit"
    expect team.board.get("/corrections/{id}").text_at("status") == "proposed"

    cash = created(team.pisa.post("/amendments", proposal("cash", pisa, [1, 0, 0])))
    expect decide(team, cash, "approve").status() == 200
    expect approve_correction(team, id).status() == 200
    expect team.board.get("/balances").json_at("items.0.cash.owed") == "0.00"
  })
}

// Pisa has pledged the ten deliveries, and Bonn the tests and the installations.
fn set_up() -> Team {
  team = set_up_team(infn_cash: 0)
  _ = scene.add_modules(team, scene.delivered_by_pisa)
  team
}

fn expect_misfit(reply: Reply, named: Str) {
  expect conflict(reply) == "does_not_fit" and reply.contains(" {named} would have been refused")
}

test "a void shipment stays listed, has no stock and frees its reference" {
  with_server(() => {
    team = set_up()
    batch = created(scene.send_batch(team.pisa, pisa, "P1", 10))
    void = correction("shipment", batch)
    for other in [team.bonn, team.inspector] {
      expect other.post("/corrections", void).status() == 403
    }

    for body in [
      correction("shipment", batch, `{"units":0}`),
      correction("shipment", batch, `{"units":100000001}`),
      correction("shipment", batch, `{"amount":5}`),
      correction("shipment", batch + 1),
      void.replace("true", `true,"to":{"units":5}`),
    ] {
      expect (body, team.pisa.post("/corrections", body).status()) == (body, 400)
    }

    id = created(team.pisa.post("/corrections", void))
    expect team.coordinator.post("/corrections/{id}/approve", "").status() == 403
    expect tasks.map_index(2, _ => approve_correction(team, id).status()).sorted() == [200, 409]

    expect team.board.get("/assemblies/1/hold-ups").int_at("items.0.stock.in_transit") == 0
    listed = team.bonn.get("/batches")
    expect listed.json_at("items.0.is_void") == "true" and listed.int_at("items.0.units") == 10
    expect listed.int_at("items.0.stock.in_transit") == 0
    expect conflict(judge(team, batch, "delivery", pisa, 1)) == "batch_is_void"
    expect conflict(team.pisa.post("/corrections", correction("shipment", batch, `{"units":5}`)))
      == "nothing_to_correct"
    _ = put_right(team, "shipment", created(scene.send_batch(team.pisa, pisa, "p1", 10)))
    expect scene.send_batch(team.pisa, pisa, "P1", 10).json_at("is_void") == "false"
  })
}

test "a shipment can't be corrected to fewer units than its reports have judged" {
  with_server(() => {
    team = set_up()
    batch = ship(team, pisa, "P1", 10)
    report = created(judge(team, batch, "delivery", pisa, 6))
    cash = created(team.pisa.post("/amendments", proposal("cash", pisa, [4, 0, 0])))
    expect decide(team, cash, "approve").status() == 200

    expect_misfit(propose_correction(team, "shipment", batch), "report {report}")
    expect_misfit(propose_correction(team, "shipment", batch, `{"units":5}`), "report {report}")
    before = team.board.get("/balances").body
    approved = put_right(team, "shipment", batch, `{"units":6}`)
    expect approved.json_at("before") == `{"units":10}`
      and approved.json_at("after") == `{"units":6}`
    shown = team.board.get("/batches/{batch}")
    expect shown.int_at("units") == 6 and shown.int_at("stock.in_transit") == 0
    expect shown.int_at("stock.awaiting_test") == 6
    expect team.board.get("/balances").body == before
  })
}

test "only its proposer or the coordinator withdraws a correction" {
  with_server(() => {
    team = set_up()
    void = correction("shipment", ship(team, pisa, "P1", 10))
    colleague = scene.sign_up("colleague", "institute", pisa)
    for closer in [team.pisa, team.coordinator] {
      path = "/corrections/{created(team.pisa.post("/corrections", void))}/withdraw"
      for other in [colleague, team.bonn, team.inspector, team.board] {
        expect other.post(path, "").status() == 403
      }

      expect closer.post(path, "").text_at("status") == "withdrawn"
    }
  })
}
