import keys
import server/scenarios
import ./scene { correction, created, send_payment, set_up_team, with_server }

with scenarios
with Keys, keys.KeyChecks = scene.test_keys()

test "a correction shows the figures before and after, and changes nothing while it's open" {
  with_server(() => {
    team = set_up_team()
    payment = created(send_payment(team, "INV-1", 400))
    shown = team.coordinator.post("/corrections", correction("payment", payment, `{"amount":40}`))
    expect shown.status() == 201 and shown.body == team.board.get("/corrections/1").body
    expect shown.text_at("kind") == "payment" and shown.int_at("entry_id") == payment
    expect shown.text_at("reason") == "It was mistyped." and shown.json_at("void") == "false"
    expect shown.text_at("status") == "proposed" and shown.int_at("proposed_by") == 2
    expect shown.json_at("before") == `{"amount":400.00,"paid_on":"2027-03-01"}`
    expect shown.json_at("after") == `{"amount":40.00,"paid_on":"2027-03-01"}`
    expect team.board.get("/balances").json_at("items.0.cash.paid") == "400.00"
  })
}

test "an entry has one open correction, and can have another once that's rejected or withdrawn" {
  (verb, status) = each(("reject", "rejected"), ("withdraw", "withdrawn"))
  with_server(() => {
    team = set_up_team()
    closer = if verb == "reject" { team.board } else { team.coordinator }
    void = correction("payment", created(send_payment(team, "INV-1", 400)))
    first = team.coordinator.post("/corrections", void)
    expect first.json_at("void") == "true" and first.json_at("after") == "null"
    expect team.coordinator.post("/corrections", void).text_at("code") == "already_proposed"

    closed = closer.post("/corrections/1/{verb}", "")
    expect closed.text_at("status") == status and closed.contains("closed_at")
    expect closed.int_at("closed_by") == if verb == "reject" { 4 } else { 2 }
    expect closer.post("/corrections/1/{verb}", "").text_at("code") == "already_closed"
    expect closer.post("/corrections/9/{verb}", "").status() == 404
    expect team.board.get("/balances").json_at("items.0.cash.paid") == "400.00"

    second = created(team.coordinator.post("/corrections", void))
    expect team.board.get("/corrections").int_at("items.size") == 2
    open = team.board.get("/corrections?status=proposed")
    expect open.int_at("items.size") == 1 and open.int_at("items.0.id") == second
  })
}

test "a correction needs a known entry, a reason, and either a void or figures that change it" {
  with_server(() => {
    team = set_up_team()
    _ = created(send_payment(team, "INV-1", 400))
    for body in [
      correction("payment", 2),
      correction("pledge", 1),
      correction("payment", 1).replace("It was mistyped.", ""),
      correction("payment", 1).replace("true", "false"),
      correction("payment", 1).replace("true", `true,"to":{"amount":1}`),
      correction("payment", 1, "null"),
      correction("payment", 1, `{"amount":0}`),
      correction("payment", 1, `{"amount":0.001}`),
      correction("payment", 1, `{"amount":100000000000.01}`),
      correction("payment", 1, `{"amount":null}`),
      correction("payment", 1, `{"paid_on":"2027-02-30"}`),
      correction("payment", 1, `{"paid_on":"0000-01-01"}`),
      correction("payment", 1, `{"reference":"INV-2"}`),
      correction("payment", 1, `{"units":1}`),
    ] {
      expect (body, team.coordinator.post("/corrections", body).status()) == (body, 400)
    }

    for (to, code) in [
      (`{}`, "nothing_to_correct"),
      (`{"amount":400,"paid_on":"2027-03-01"}`, "nothing_to_correct"),
      (`{"amount":500.01}`, "does_not_fit"),
    ] {
      refused = team.coordinator.post("/corrections", correction("payment", 1, to))
      expect refused.status() == 409 and refused.text_at("code") == code
    }

    _ = created(team.coordinator.post("/corrections", correction("payment", 1, `{"amount":500}`)))
  })
}

test "a payment's corrections are shown only to those who may see the payment" {
  with_server(() => {
    team = set_up_team()
    payment = created(send_payment(team, "INV-1", 400))
    id = created(team.coordinator.post("/corrections", correction("payment", payment)))
    for insider in [team.pisa, team.coordinator, team.board] {
      expect insider.get("/corrections/{id}").status() == 200
      expect insider.get("/corrections").int_at("items.size") == 1
    }

    for outsider in [team.bonn, team.inspector, scene.admin()] {
      expect outsider.get("/corrections/{id}").status() == 404
      expect outsider.get("/corrections").int_at("items.size") == 0
      expect outsider.get("/corrections?status=proposed").int_at("items.size") == 0
    }

    for other in [team.pisa, team.bonn, team.inspector, team.board, scene.admin()] {
      for entry in [payment, 99] {
        expect other.post("/corrections", correction("payment", entry)).status() == 403
      }
    }

    withdrawals = [team.pisa, team.board, team.bonn, team.inspector].map(other => {
      other.post("/corrections/{id}/withdraw", "").status()
    })

    expect withdrawals == [403, 403, 404, 404]
  })
}
