import keys
import tasks
import server/scenarios { Reply }
import ./scene {
  Team, agree, approve_correction, bmbf, bonn, conflict, correction, created, credit_changes,
  decide, deliver, infn, judge, lags, pisa, proposal, propose_correction, put_right, race,
  send_payment, set_up_split_work, set_up_team, ship, standing, with_server,
}

with scenarios
with Keys, keys.KeyChecks = scene.test_keys()

test "a correction shows the figures before and after, and changes nothing while it's open" {
  with_server(() => {
    team = set_up_team()
    payment = created(send_payment(team, "INV-1", 400))
    shown = team.coordinator.post("/corrections", correction("payment", payment, `{"amount":40}`))
    expect shown.status() == 201 and shown.body == team.board.get("/corrections/1").body
    expect shown.text_at("kind") == "payment" and shown.int_at("entry_id") == payment
    expect shown.text_at("reason") == "It was mistyped." and shown.json_at("void") == "false"
    expect shown.text_at("status") == "proposed" and shown.int_at("proposed_by") == 2
    expect shown.json_at("before") == `{"amount":400.00,"paid_on":"2027-03-01"}`
    expect shown.json_at("after") == `{"amount":40.00,"paid_on":"2027-03-01"}`
    expect team.board.get("/balances").json_at("items.0.cash.paid") == "400.00"
  })
}

test "an entry has one open correction, and can have another once that's rejected or withdrawn" {
  (verb, status) = each(("reject", "rejected"), ("withdraw", "withdrawn"))
  with_server(() => {
    team = set_up_team()
    closer = if verb == "reject" { team.board } else { team.coordinator }
    void = correction("payment", created(send_payment(team, "INV-1", 400)))
    first = team.coordinator.post("/corrections", void)
    expect first.json_at("void") == "true" and first.json_at("after") == "null"
    expect team.coordinator.post("/corrections", void).text_at("code") == "already_proposed"

    closed = closer.post("/corrections/1/{verb}", "")
    expect closed.text_at("status") == status and closed.contains("closed_at")
    expect closed.int_at("closed_by") == if verb == "reject" { 4 } else { 2 }
    expect closer.post("/corrections/1/{verb}", "").text_at("code") == "already_closed"
    expect closer.post("/corrections/9/{verb}", "").status() == 404
    expect team.board.get("/balances").json_at("items.0.cash.paid") == "400.00"

    second = created(team.coordinator.post("/corrections", void))
    expect team.board.get("/corrections").int_at("items.size") == 2
    open = team.board.get("/corrections?status=proposed")
    expect open.int_at("items.size") == 1 and open.int_at("items.0.id") == second
  })
}

test "a correction needs a known entry, a reason, and either a void or figures that change it" {
  with_server(() => {
    team = set_up_team()
    _ = created(send_payment(team, "INV-1", 400))
    for body in [
      correction("payment", 2),
      correction("pledge", 1),
      correction("payment", 1).replace("It was mistyped.", ""),
      correction("payment", 1).replace("true", "false"),
      correction("payment", 1).replace("true", `true,"to":{"amount":1}`),
      correction("payment", 1, "null"),
      correction("payment", 1, `{"amount":0}`),
      correction("payment", 1, `{"amount":0.001}`),
      correction("payment", 1, `{"amount":100000000000.01}`),
      correction("payment", 1, `{"amount":null}`),
      correction("payment", 1, `{"paid_on":"2027-02-30"}`),
      correction("payment", 1, `{"paid_on":"0000-01-01"}`),
      correction("payment", 1, `{"reference":"INV-2"}`),
      correction("payment", 1, `{"units":1}`),
    ] {
      expect (body, team.coordinator.post("/corrections", body).status()) == (body, 400)
    }

    for (to, code) in [
      (`{}`, "nothing_to_correct"),
      (`{"amount":400,"paid_on":"2027-03-01"}`, "nothing_to_correct"),
      (`{"amount":500.01}`, "does_not_fit"),
    ] {
      expect conflict(propose_correction(team, "payment", 1, to)) == code
    }

    _ = created(team.coordinator.post("/corrections", correction("payment", 1, `{"amount":500}`)))
  })
}

test "a payment's corrections are shown only to those who may see the payment" {
  with_server(() => {
    team = set_up_team()
    payment = created(send_payment(team, "INV-1", 400))
    id = created(team.coordinator.post("/corrections", correction("payment", payment)))
    for insider in [team.pisa, team.coordinator, team.board] {
      expect insider.get("/corrections/{id}").status() == 200
      expect insider.get("/corrections").int_at("items.size") == 1
    }

    for outsider in [team.bonn, team.inspector, scene.admin()] {
      expect outsider.get("/corrections/{id}").status() == 404
      expect outsider.get("/corrections").int_at("items.size") == 0
      expect outsider.get("/corrections?status=proposed").int_at("items.size") == 0
    }

    for other in [team.pisa, team.bonn, team.inspector, team.board, scene.admin()] {
      for entry in [payment, 99] {
        expect other.post("/corrections", correction("payment", entry)).status() == 403
      }
    }

    withdrawals = [team.pisa, team.board, team.bonn, team.inspector].map(other => {
      other.post("/corrections/{id}/withdraw", "").status()
    })

    expect withdrawals == [403, 403, 404, 404]
  })
}

test "a corrected payment counts at its new amount, and a void one frees its reference" {
  with_server(() => {
    team = set_up_team()
    first = created(send_payment(team, "INV-1", 400))
    second = created(send_payment(team, "INV-2", 100))
    expect conflict(propose_correction(team, "payment", first, `{"amount":400.01}`))
      == "does_not_fit"

    approved = put_right(team, "payment", first, `{"amount":40}`)
    expect approved.text_at("status") == "approved" and approved.int_at("closed_by") == 4
    expect team.pisa.get("/corrections/1").body == approved.body
    expect team.board.get("/balances").json_at("items.0.cash")
      == `{"pledged":500.00,"replacing_work":0.00,"paid":140.00,"owed":360.00}`
    expect conflict(approve_correction(team, 1)) == "already_closed"

    _ = put_right(team, "payment", second)
    expect team.board.get("/balances").json_at("items.0.cash.paid") == "40.00"
    expect conflict(propose_correction(team, "payment", second, `{"amount":1}`))
      == "nothing_to_correct"
    for reference in ["inv-2", "INV-2"] {
      again = created(send_payment(team, reference, 460))
      expect conflict(send_payment(team, "Inv-2", 1)) == "reference_taken"
      _ = put_right(team, "payment", again)
    }

    _ = put_right(team, "payment", first, `{"paid_on":"0001-01-01"}`)
    listed = team.pisa.get("/agencies/1/payments")
    expect listed.json_at("items.0")
      == `{"id":1,"agency_id":1,"reference":"INV-1","amount":40.00,"paid_on":"0001-01-01","recorded_by":2,"is_void":false}`
    expect listed.json_at("items.1.amount") == "100.00"
    expect listed.json_at("items.1.is_void") == "true"
  })
}

test "a payment's correction is checked again at approval, against the cash that's owed by then" {
  with_server(() => {
    team = set_up_team()
    _ = scene.add_modules(team)
    payment = created(send_payment(team, "1", 100))
    id = created(propose_correction(team, "payment", payment, `{"amount":500}`))
    _ = created(send_payment(team, "2", 30))
    expect conflict(approve_correction(team, id)) == "does_not_fit"
    expect team.board.get("/corrections/{id}").text_at("status") == "proposed"

    _ = agree(team, proposal("cash", pisa, [1, 0, 0]))
    expect approve_correction(team, id).status() == 200
    expect team.board.get("/balances").json_at("items.0.cash.owed") == "0.00"
  })
}

fn expect_misfit(reply: Reply, named: Str) {
  expect conflict(reply) == "does_not_fit" and reply.contains(" {named} would have been refused")
}

test "a void shipment stays listed, has no stock and frees its reference" {
  with_server(() => {
    team = set_up_split_work()
    batch = created(scene.send_batch(team.pisa, pisa, "P1", 10))
    void = correction("shipment", batch)
    for other in [team.bonn, team.inspector] {
      expect other.post("/corrections", void).status() == 403
    }

    for body in [
      correction("shipment", batch, `{"units":0}`),
      correction("shipment", batch, `{"units":100000001}`),
      correction("shipment", batch, `{"amount":5}`),
      correction("shipment", batch + 1),
      void.replace("true", `true,"to":{"units":5}`),
    ] {
      expect (body, team.pisa.post("/corrections", body).status()) == (body, 400)
    }

    id = created(team.pisa.post("/corrections", void))
    expect team.coordinator.post("/corrections/{id}/approve", "").status() == 403
    expect tasks.map_index(2, _ => approve_correction(team, id).status()).sorted() == [200, 409]

    expect team.board.get("/assemblies/1/hold-ups").int_at("items.0.stock.in_transit") == 0
    listed = team.bonn.get("/batches")
    expect listed.json_at("items.0.is_void") == "true" and listed.int_at("items.0.units") == 10
    expect listed.int_at("items.0.stock.in_transit") == 0
    expect conflict(judge(team, batch, "delivery", pisa, 1)) == "batch_is_void"
    expect conflict(team.pisa.post("/corrections", correction("shipment", batch, `{"units":5}`)))
      == "nothing_to_correct"
    _ = put_right(team, "shipment", created(scene.send_batch(team.pisa, pisa, "p1", 10)))
    expect scene.send_batch(team.pisa, pisa, "P1", 10).json_at("is_void") == "false"
  })
}

test "a shipment can't be corrected to fewer units than its reports have judged" {
  with_server(() => {
    team = set_up_split_work()
    _ = agree(team, proposal("cash", pisa, [4, 0, 0]))
    batch = ship(team, pisa, "P1", 10)
    report = created(judge(team, batch, "delivery", pisa, 6))

    expect_misfit(propose_correction(team, "shipment", batch), "report {report}")
    expect_misfit(propose_correction(team, "shipment", batch, `{"units":5}`), "report {report}")
    before = team.board.get("/balances").body
    approved = put_right(team, "shipment", batch, `{"units":6}`)
    expect approved.json_at("before") == `{"units":10}`
      and approved.json_at("after") == `{"units":6}`
    expect approved.json_at("credit_changes") == "[]"
    shown = team.board.get("/batches/{batch}")
    expect shown.int_at("units") == 6 and shown.int_at("stock.in_transit") == 0
    expect shown.int_at("stock.awaiting_test") == 6
    expect team.board.get("/balances").body == before
  })
}

test "only its proposer or the coordinator withdraws a correction" {
  with_server(() => {
    team = set_up_split_work()
    void = correction("shipment", ship(team, pisa, "P1", 10))
    colleague = scene.sign_up("colleague", "institute", pisa)
    for closer in [team.pisa, team.coordinator] {
      path = "/corrections/{created(team.pisa.post("/corrections", void))}/withdraw"
      for other in [colleague, team.bonn, team.inspector, team.board] {
        expect other.post(path, "").status() == 403
      }

      expect closer.post(path, "").text_at("status") == "withdrawn"
    }
  })
}

fn statement(team: Team, institute_id: Int) -> List<Text> {
  lines = team.board.get("/credits?institute_id={institute_id}")
  List.filled_by(lines.int_at("items.size"), at => lines.json_at("items.{at}.amount"))
}

test "a report of too many units loses their credit, once the board approves its correction" {
  with_server(() => {
    team = set_up_split_work()
    batch = deliver(team, pisa, "P1", 10).batch
    report = created(judge(team, batch, "testing", bonn, 10))
    _ = created(judge(team, batch, "installation", bonn, 1))
    old_lines = team.board.get("/credits")

    proposed = propose_correction(team, "report", report, `{"passed":1}`)
    id = created(proposed)
    expect proposed.json_at("before") == `{"passed":10,"rejected":0,"institute_id":2}`
    expect proposed.json_at("after") == `{"passed":1,"rejected":0,"institute_id":2}`
    expect proposed.json_at("credit_changes")
      == `[{"institute_id":2,"stage":"testing","units":-9,"amount":-450.00}]`
    expect standing(team, bmbf) == ["520.00", "180.00", "0.00"]
    expect conflict(propose_correction(team, "report", report)) == "already_proposed"

    expect approve_correction(team, id).status() == 200
    expect standing(team, bmbf) == ["70.00", "630.00", "0.00"]
    expect team.board.get("/batches/{batch}").json_at("stock")
      == `{"in_transit":0,"awaiting_test":9,"awaiting_installation":0,"installed":1,"rejected":0}`
    expect team.board.get("/batches/{batch}/acceptances").int_at("items.1.passed") == 1
    expect statement(team, bonn) == ["500.00", "20.00", "-450.00"]
    lines = team.board.get("/credits")
    for at in 0..3 {
      expect lines.json_at("items.{at}") == old_lines.json_at("items.{at}")
    }

    expect lines.int_at("items.3.correction_id") == id and lines.int_at("items.3.units") == -9
    expect team.board.get("/balances/total").json_at("committed") == "1000.00"

    expect conflict(approve_correction(team, id)) == "already_closed"
    expect conflict(propose_correction(team, "report", report, `{"passed":1}`))
      == "nothing_to_correct"
  })
}

test "a corrected report keeps its place among the others" {
  is_delivered_first = each(false, true)
  with_server(() => {
    team = set_up_split_work()
    batch = deliver(team, pisa, "P1", 6).batch
    if is_delivered_first { _ = deliver(team, pisa, "P2", 4) }
    report = created(judge(team, batch, "testing", bonn, 6))
    if not is_delivered_first { _ = deliver(team, pisa, "P2", 4) }

    approved = put_right(team, "report", report, `{"passed":4,"rejected":2}`)
    if is_delivered_first {
      expect credit_changes(approved) == ["2 testing -2 -100.00"]
      expect standing(team, infn) == ["300.00", "0.00", "60.00"]
    } else {
      expect credit_changes(approved) == ["1 delivery -2 -60.00", "2 testing -2 -100.00"]
      expect standing(team, infn) == ["240.00", "60.00", "0.00"]
    }
  })
}

test "a report that's voided and entered again goes to the end, which can lower credit" {
  with_server(() => {
    team = set_up_split_work()
    six = deliver(team, pisa, "P1", 6)
    four = deliver(team, pisa, "P2", 4)
    _ = created(judge(team, six.batch, "testing", bonn, 0, rejected: 2))
    expect standing(team, infn) == ["300.00", "0.00", "60.00"]

    _ = put_right(team, "report", four.report)
    _ = created(judge(team, four.batch, "delivery", pisa, 4))
    expect statement(team, pisa) == ["180.00", "120.00", "-120.00", "60.00"]
    expect standing(team, infn) == ["240.00", "60.00", "0.00"]
  })
}

test "a correction takes back credit that an amendment granted" {
  with_server(() => {
    team = set_up_split_work()
    four = deliver(team, bonn, "B1", 4)
    expect statement(team, bonn) == []
    transfer = agree(team, proposal("transfer", pisa, [3, 0, 0], to: bonn))
    expect statement(team, bonn) == ["90.00"]
    expect team.board.get("/credits?institute_id=2").int_at("items.0.amendment_id") == transfer

    proposed = propose_correction(team, "report", four.report, `{"passed":2}`)
    expect credit_changes(proposed) == ["2 delivery -1 -30.00"]
    expect standing(team, bmbf)[0] == "90.00"
    expect approve_correction(team, created(proposed)).status() == 200
    expect standing(team, bmbf)[0] == "60.00"
    expect team.board.get("/batches/{four.batch}").int_at("stock.in_transit") == 2
  })
}

test "an installation costs the same testers their units, whether it's new or corrected" {
  with_server(() => {
    team = set_up_split_work()
    _ = agree(team, proposal("transfer", bonn, [0, 4, 0], to: pisa))
    batch = deliver(team, pisa, "P1", 10).batch
    _ = created(judge(team, batch, "testing", bonn, 3))
    _ = created(judge(team, batch, "testing", pisa, 4))
    again = `{"stage":"testing","institute_id":2,"reference":"again","passed":3}`
    _ = created(team.inspector.post("/batches/{batch}/acceptances", again))
    report = created(judge(team, batch, "installation", bonn, 2, rejected: 6))
    expect [infn, bmbf].map(agency => standing(team, agency)[2]) == ["380.00", "100.00"]

    _ = put_right(team, "report", report, `{"passed":4,"rejected":2}`)
    expect [infn, bmbf].map(agency => standing(team, agency)[2]) == ["160.00", "0.00"]
    _ = put_right(team, "report", report, `{"passed":2,"rejected":6}`)
    expect [infn, bmbf].map(agency => standing(team, agency)[2]) == ["380.00", "100.00"]
  })
}

test "a test that's put down to the right institute takes its later rejections along" {
  with_server(() => {
    team = set_up_split_work()
    _ = agree(team, proposal("transfer", bonn, [0, 4, 0], to: pisa))
    batch = deliver(team, pisa, "P1", 10).batch
    report = created(judge(team, batch, "testing", bonn, 4))
    _ = created(judge(team, batch, "installation", bonn, 3, rejected: 1))

    approved = put_right(team, "report", report, `{"institute_id":1}`)
    expect credit_changes(approved) == ["1 testing 4 200.00", "2 testing -4 -200.00"]
    expect standing(team, infn) == ["500.00", "0.00", "80.00"]
    expect standing(team, bmbf) == ["60.00", "440.00", "0.00"]
  })
}

test "a void test loses no units to a later rejection" {
  with_server(() => {
    team = set_up_split_work()
    batch = deliver(team, pisa, "P1", 10).batch
    _ = created(judge(team, batch, "testing", bonn, 2))
    _ = put_right(team, "report", created(judge(team, batch, "testing", 0, 3)))
    _ = created(judge(team, batch, "installation", bonn, 0, rejected: 2))
    expect standing(team, bmbf) == ["100.00", "600.00", "100.00"]
  })
}

test "a correction that doesn't fit leaves the proposal open, until what's in the way is void" {
  with_server(() => {
    team = set_up_split_work()
    batch = ship(team, pisa, "P1", 10)
    verdict = `{"stage":"delivery","institute_id":1,"reference":"R1","passed":10}`
    delivery = created(team.inspector.post("/batches/{batch}/acceptances", verdict))
    id = created(propose_correction(team, "report", delivery))
    tested = created(judge(team, batch, "testing", bonn, 3))
    expect_misfit(approve_correction(team, id), "report {tested}")
    expect team.board.get("/corrections/{id}").text_at("status") == "proposed"
    expect statement(team, pisa) == ["300.00"]

    _ = put_right(team, "report", tested)
    expect approve_correction(team, id).status() == 200
    expect team.board.get("/balances/total").json_at("in_kind.credited") == "0.00"
    expect team.board.get("/batches/{batch}").int_at("stock.in_transit") == 10
    listed = team.board.get("/batches/{batch}/acceptances")
    expect [0, 1].map(at => listed.json_at("items.{at}.is_void")) == ["true", "true"]
    expect [0, 1].map(at => listed.int_at("items.{at}.passed")) == [10, 3]

    _ = created(team.inspector.post("/batches/{batch}/acceptances", verdict))
    expect statement(team, pisa) == ["300.00", "-300.00", "300.00"]
  })
}

test "a report's correction has to fit a new report's limits, and the amendments that followed" {
  with_server(() => {
    team = set_up_split_work()
    batch = ship(team, pisa, "P1", 6)
    report = created(judge(team, batch, "delivery", pisa, 6))
    cash = agree(team, proposal("cash", pisa, [4, 0, 0]))
    _ = put_right(team, "shipment", batch, `{"units":10}`)

    expect_misfit(propose_correction(team, "report", report, `{"passed":7}`), "amendment {cash}")
    for to in [`{"rejected":5}`, `{"institute_id":2}`, `{"institute_id":99}`] {
      expect_misfit(propose_correction(team, "report", report, to), "report {report}")
    }

    for to in [`{"passed":0}`, `{"passed":-1}`, `{"rejected":100000001}`, `{"units":6}`] {
      expect propose_correction(team, "report", report, to).status() == 400
    }

    void = correction("report", report)
    for other in [team.pisa, team.coordinator, team.board] {
      expect other.post("/corrections", void).status() == 403
    }

    id = created(team.inspector.post("/corrections", void))
    expect team.inspector.post("/corrections/{id}/withdraw", "").status() == 200
  })
}

test "credit changes are worked out afresh at approval" {
  with_server(() => {
    team = set_up_split_work()
    report = deliver(team, pisa, "P1", 10).report
    proposed = propose_correction(team, "report", report, `{"passed":4}`)
    expect credit_changes(proposed) == ["1 delivery -6 -180.00"]
    _ = deliver(team, pisa, "P2", 5)
    expect credit_changes(approve_correction(team, created(proposed))) == ["1 delivery -1 -30.00"]
    expect credit_changes(team.bonn.get("/corrections/1")) == ["1 delivery -1 -30.00"]
  })
}

test "a delivery that arrives during an approval earns what it would after the right report" {
  lag = each(lags)
  with_server(() => {
    team = set_up_split_work()
    report = created(judge(team, deliver(team, pisa, "P1", 6).batch, "testing", bonn, 6))
    second = ship(team, pisa, "P2", 4)
    id = created(propose_correction(team, "report", report, `{"passed":4,"rejected":2}`))
    replies =
      race(lag, () => approve_correction(team, id), () => judge(team, second, "delivery", pisa, 4))

    expect replies.map(reply => reply.status()) == [200, 201]
    expect standing(team, infn) == ["240.00", "60.00", "0.00"]
    expect standing(team, bmbf) == ["200.00", "500.00", "0.00"]
  })
}

type Rival = report_on_shipment | report_on_report | amendment | payment

test "of an approval and a write that can't both stand, just one is saved" {
  lag = each(lags)
  rival = each(Rival.all)
  with_server(() => {
    team = set_up_split_work(infn_cash: 500)
    batch = ship(team, pisa, "P1", 10)
    report = created(judge(team, batch, "delivery", pisa, 6, rejected: 1))
    cash = created(team.pisa.post("/amendments", proposal("cash", pisa, [1, 0, 0])))
    payment = created(send_payment(team, "1", 100))
    id = created(match rival {
      :report_on_shipment => propose_correction(team, "shipment", batch, `{"units":7}`)
      :report_on_report => propose_correction(team, "report", report)
      :amendment => propose_correction(team, "report", report, `{"passed":10,"rejected":0}`)
      :payment => propose_correction(team, "payment", payment, `{"amount":500}`)
    })

    statuses = race(
      lag,
      () => approve_correction(team, id),
      () => match rival {
        :report_on_shipment => judge(team, batch, "delivery", pisa, 1)
        :report_on_report => judge(team, batch, "testing", bonn, 1)
        :amendment => decide(team, cash, "approve")
        :payment => send_payment(team, "2", 1)
      },
    ).map(reply => reply.status())

    expect statuses == [200, 409] or statuses == [409, if rival == :amendment { 200 } else { 201 }]
  })
}
