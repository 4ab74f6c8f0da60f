import keys
import tasks
import server/scenarios { Reply }
import ./scene {
  Team, add_modules, agree, bmbf, bonn, conflict, created, credited, decide, deliver, infn, judge,
  lags, pisa, proposal, propose_amendment, race, set_up_split_work, set_up_team, ship, standing,
  with_server,
}

with scenarios
with Keys, keys.KeyChecks = scene.test_keys()

test "an institute takes over another's tests, and each keeps the credit for its own work" {
  with_server(() => {
    team = set_up_team()
    _ = add_modules(team)
    batch = deliver(team, pisa, "P1", 10).batch
    _ = judge(team, batch, "testing", pisa, 4)

    too_many = team.bonn.post("/amendments", proposal("transfer", pisa, [0, 7, 0], to: bonn))
    expect too_many.text_at("code") == "not_unfinished"
    id = created(team.bonn.post("/amendments", proposal("transfer", pisa, [0, 6, 10], to: bonn)))
    expect judge(team, batch, "testing", bonn, 6).text_at("code") == "no_pledge"
    expect decide(team, id, "approve").json_at("value") == "500.00"
    expect decide(team, id, "approve").text_at("code") == "already_closed"

    _ = judge(team, batch, "testing", bonn, 6)
    _ = judge(team, batch, "installation", bonn, 10)
    expect credited(team, pisa) == [10, 4, 0] and credited(team, bonn) == [0, 6, 10]
  })
}

test "spares earn credit only once the board approves them" {
  with_server(() => {
    team = set_up_team()
    _ = add_modules(team)
    batch = ship(team, pisa, "P1", 13)
    for stage in ["delivery", "testing"] { _ = judge(team, batch, stage, pisa, 13) }
    ids = [3, 1, 2].map(units => {
      created(team.pisa.post("/amendments", proposal("spares", pisa, [units, units, 0])))
    })

    expect decide(team, ids[0], "reject").text_at("status") == "rejected"
    expect team.bonn.post("/amendments/{ids[1]}/withdraw", "").status() == 403
    expect team.pisa.post("/amendments/{ids[1]}/withdraw", "").text_at("status") == "withdrawn"
    for id in ids[..2] { expect decide(team, id, "approve").status() == 409 }
    for client in [team.pisa, team.coordinator, team.inspector, scene.admin()] {
      expect client.post("/amendments/{ids[2]}/approve", "").status() == 403
    }

    expect credited(team, pisa) == [10, 10, 0]
    expect team.board.get("/amendments?status=proposed").int_at("items.size") == 1

    expect decide(team, ids[2], "approve").status() == 200
    expect credited(team, pisa) == [12, 12, 0]
  })
}

test "an amendment that the work has overtaken changes nothing" {
  with_server(() => {
    team = set_up_team()
    _ = add_modules(team)
    id = created(team.pisa.post("/amendments", proposal("cash", pisa, [1, 10, 10])))
    batch = ship(team, pisa, "P1", 1)
    for stage in ["delivery", "testing"] { _ = judge(team, batch, stage, pisa, 1) }
    before = team.board.get("/components/1").body
    expect decide(team, id, "approve").text_at("code") == "not_unfinished"
    expect team.board.get("/components/1").body == before
    expect team.board.get("/amendments/{id}").text_at("status") == "proposed"
  })
}

test "a proposal has to make sense, and come from one of its parties" {
  with_server(() => {
    team = set_up_team()
    _ = add_modules(team)
    for body in [
      proposal("transfer", pisa, [1, 1, 1]),
      proposal("transfer", pisa, [1, 1, 1], to: pisa),
      proposal("transfer", pisa, [1, 1, 1], to: 0),
      proposal("cash", pisa, [1, 1, 1], to: bonn),
      proposal("cash", pisa, [0, 0, 0]),
      proposal("cash", pisa, [-1, 1, 1]),
      proposal("spares", 9, [1, 1, 1]),
    ] {
      expect propose_amendment(team, body).status() == 400
    }

    expect team.bonn.post("/amendments", proposal("cash", pisa, [1, 1, 1])).status() == 403
    expect team.board.post("/amendments", proposal("cash", pisa, [1, 1, 1])).status() == 403
  })
}

test "spares can't take a component past the limit on units, even in two amendments" {
  with_server(() => {
    team = set_up_team()
    _ = add_modules(team)
    most = [0, 1, 2].map(tests => proposal("spares", pisa, [stages.max_units - 10, tests, 0]))
    ids = most[..2].map(body => created(team.pisa.post("/amendments", body)))
    expect decide(team, ids[0], "approve").status() == 200
    expect decide(team, ids[1], "approve").text_at("code") == "too_large"
    expect team.pisa.post("/amendments", most[2]).text_at("code") == "too_large"
  })
}

test "of two approvals and an acceptance that want the same units at once, only one gets them" {
  with_server(() => {
    team = set_up_team()
    _ = add_modules(team)
    batch = deliver(team, pisa, "P1", 10).batch
    _ = created(team.pisa.post("/amendments", proposal("transfer", pisa, [0, 9, 0], to: bonn)))
    _ = created(team.pisa.post("/amendments", proposal("cash", pisa, [0, 9, 0])))
    statuses = tasks.map_index(4, i => match i {
      0 => judge(team, batch, "testing", pisa, 10).status()
      1 | 2 => decide(team, 1, "approve").status()
      else => decide(team, 2, "approve").status()
    })

    expect statuses[0] == 201 and statuses[1..].all(status => status is 200 | 409)
    expect statuses.count(status => status == 200) * 9 + credited(team, pisa)[1] == 10
  })
}

fn expect_repeat_of(id: Int, reply: Reply) {
  expect conflict(reply) == "already_proposed"
  expect reply.contains("amendment {id}.")
}

test "a proposal that's sent again is refused, unless the first was rejected or withdrawn" {
  with_server(() => {
    team = set_up_team()
    _ = add_modules(team)
    body = proposal("spares", pisa, [2, 2, 0])
    first = created(team.pisa.post("/amendments", body))
    expect team.pisa.post("/amendments", body).text_at("code") == "already_proposed"
    expect propose_amendment(team, body).text_at("code") == "already_proposed"

    expect decide(team, first, "reject").status() == 200
    second = created(team.pisa.post("/amendments", body))
    expect team.pisa.post("/amendments/{second}/withdraw", "").status() == 200
    third = created(team.pisa.post("/amendments", body))
    expect decide(team, third, "approve").status() == 200
    late = team.pisa.post("/amendments", body)
    expect late.text_at("code") == "already_proposed" and late.contains("amendment {third}.")
    expect team.board.get("/balances/total").json_at("committed") == "1660.00"
  })
}

test "a proposal that differs in any one of its terms is a new amendment" {
  with_server(() => {
    team = set_up_team()
    _ = add_modules(team, scene.shared_by_both)
    _ = created(team.coordinator.post("/institutes", `{"name":"Bari","agency_id":1}`))
    cables = scene.modules_body(scene.shared_by_both).replace("Module", "Cable")
    _ = created(team.coordinator.post("/components", cables))
    for body in [
      proposal("spares", pisa, [0, 1, 0]),
      proposal("spares", pisa, [0, 1, 0]).replace(`"component_id":1`, `"component_id":2`),
      proposal("spares", bonn, [0, 1, 0]),
      proposal("spares", pisa, [1, 1, 0]),
      proposal("spares", pisa, [0, 2, 0]),
      proposal("spares", pisa, [0, 1, 1]),
      proposal("cash", pisa, [0, 1, 0]),
      proposal("transfer", pisa, [0, 1, 0], to: bonn),
      proposal("transfer", pisa, [0, 1, 0], to: 3),
    ] {
      id = agree(team, body)
      expect propose_amendment(team, body).text_at("code") == "already_proposed"
      expect_repeat_of(id, propose_amendment(team, body.replace("closed", "shut")))
    }
  })
}

test "a proposal that several people send at once becomes one amendment" {
  with_server(() => {
    team = set_up_team()
    _ = add_modules(team)
    body = proposal("transfer", pisa, [2, 2, 0], to: bonn)
    statuses = tasks.map([team.pisa, team.pisa, team.bonn, team.coordinator], sender => {
      sender.post("/amendments", body).status()
    })

    expect statuses.sorted() == [201, 409, 409, 409]
    expect team.board.get("/amendments").int_at("items.size") == 1
  })
}

// How many tests Pisa and Bonn have to do.
fn tests_promised() -> List<Text> {
  scene.column("select promised from share where stage = 'testing' order by institute_id")
}

test "a transfer moves the work once, even if both institutes propose it in their own words" {
  with_server(() => {
    team = set_up_split_work()
    _ = team.bonn.post("/amendments", proposal("transfer", bonn, [0, 4, 0], pisa, "We're late."))
    _ = team.pisa.post("/amendments", proposal("transfer", bonn, [0, 4, 0], pisa, "We can help."))
    for id in [1, 2] { _ = decide(team, id, "approve") }
    expect tests_promised() == ["4", "6"]
  })
}

fn four_tests(reason: Str, in_addition_to: Int? = none) -> Text {
  proposal("transfer", bonn, [0, 4, 0], pisa, reason, in_addition_to)
}

test "a second lot has to name the latest approved amendment with its terms" {
  with_server(() => {
    team = set_up_split_work()
    first = created(team.bonn.post("/amendments", four_tests("We're late.")))
    expect_repeat_of(first, team.pisa.post("/amendments", four_tests("We can help.")))
    expect_repeat_of(first, team.pisa.post("/amendments", four_tests("We can help.", first)))

    expect decide(team, first, "approve").json_at("in_addition_to") == "null"
    unsaid = team.pisa.post("/amendments", four_tests("We can help."))
    expect_repeat_of(first, unsaid)
    expect unsaid.contains("set in_addition_to to {first}.")
    expect_repeat_of(first, team.pisa.post("/amendments", four_tests("We can help.", 99)))

    more = four_tests("We can help.", first)
    proposed = team.pisa.post("/amendments", more)
    second = created(proposed)
    expect proposed.int_at("in_addition_to") == first
    expect_repeat_of(second, team.pisa.post("/amendments", more))
    expect decide(team, second, "approve").int_at("in_addition_to") == first
    expect tests_promised() == ["8", "2"]
    expect_repeat_of(second, team.pisa.post("/amendments", more))

    listed = team.board.get("/amendments")
    expect listed.json_at("items.0.in_addition_to") == "null"
    expect listed.int_at("items.1.in_addition_to") == first
  })
}

test "nothing is in addition to a withdrawn amendment, and of two wordings at once, one is saved" {
  with_server(() => {
    team = set_up_split_work()
    first = created(team.bonn.post("/amendments", four_tests("We're late.")))
    expect team.bonn.post("/amendments/{first}/withdraw", "").status() == 200
    expect team.bonn.post("/amendments", four_tests("We're late.", first)).status() == 400

    replies = tasks
      .map_index(2, i => {
        [team.bonn, team.pisa][i].post("/amendments", four_tests("Wording {i}"))
      })
      .sorted_by(reply => reply.status())
    expect replies[0].json_at("in_addition_to") == "null"
    expect_repeat_of(created(replies[0]), replies[1])
    _ = created(team.bonn.post("/amendments", proposal("transfer", bonn, [0, 3, 0], to: pisa)))
  })
}

test "of the second lots that arrive at once, and with the first one's approval, one is saved" {
  lag = each(0ms, 5ms, 10ms, 20ms, 1s)
  with_server(() => {
    team = set_up_split_work()
    first = created(team.bonn.post("/amendments", four_tests("We're late.")))
    statuses = tasks.map_index(4, i => {
      if i == 0 { return decide(team, first, "approve").status() }
      _ = tasks.sleep(lag)
      team.pisa.post("/amendments", four_tests("Wording {i}", if i > 1 { first } else { none }))
        .status()
    })

    // If both came before the approval, there's still room for one.
    last = team.pisa.post("/amendments", four_tests("Once more", first)).status()
    expect statuses[..2] == [200, 409]
    expect [statuses[2], statuses[3], last].sorted() == [201, 409, 409]
  })
}

// ## Cancelling spares

fn spares(deliveries: Int) -> Text { proposal("spares", pisa, [deliveries, 0, 0]) }

fn cancellation(deliveries: Int, in_addition_to: Int? = none) -> Text {
  proposal("cancel_spares", pisa, [deliveries, 0, 0], in_addition_to: in_addition_to)
}

// What INFN, BMBF and the whole project have committed.
fn committed(team: Team) -> List<Text> {
  balances = team.board.get("/balances")
  total = team.board.get("/balances/total").json_at("committed")
  [balances.json_at("items.0.committed"), balances.json_at("items.1.committed"), total]
}

fn awaited_deliveries(team: Team) -> Text {
  team.board.get("/assemblies/1/hold-ups").json_at("items.0.shortfalls.0.awaited_from")
}

test "cancelled spares leave the total and the hold-ups, once the board approves" {
  with_server(() => {
    team = set_up_split_work()
    added = team.board.get("/amendments/{agree(team, spares(2))}").body
    proposed = team.pisa.post("/amendments", cancellation(2))
    expect proposed.text_at("kind") == "cancel_spares" and proposed.json_at("value") == "60.00"
    expect committed(team) == ["360.00", "700.00", "1060.00"]
    expect awaited_deliveries(team) == `[{"institute_id":1,"unfinished":12,"replacements":0}]`

    expect decide(team, created(proposed), "approve").json_at("value") == "60.00"
    expect committed(team) == ["300.00", "700.00", "1000.00"]
    expect standing(team, infn) == ["0.00", "300.00", "0.00"]
    expect awaited_deliveries(team) == `[{"institute_id":1,"unfinished":10,"replacements":0}]`
    listed = team.board.get("/amendments?status=approved")
    expect listed.int_at("items.size") == 2 and listed.json_at("items.0") == added
  })
}

test "cancelled spares are no longer owed, and earn nothing if they still arrive" {
  with_server(() => {
    team = set_up_split_work()
    _ = deliver(team, pisa, "P1", 10)
    _ = agree(team, spares(3))
    expect standing(team, infn) == ["300.00", "90.00", "0.00"]
    _ = agree(team, cancellation(3))
    expect standing(team, infn) == ["300.00", "0.00", "0.00"]
    _ = deliver(team, pisa, "P2", 3)
    expect standing(team, infn) == ["300.00", "0.00", "0.00"]
  })
}

test "each stage has its own spares to cancel" {
  with_server(() => {
    team = set_up_split_work()
    one_test = proposal("cancel_spares", bonn, [0, 1, 0])
    expect conflict(team.bonn.post("/amendments", one_test)) == "too_few_spares"

    _ = agree(team, proposal("spares", bonn, [3, 3, 3]))
    proposed = team.bonn.post("/amendments", proposal("cancel_spares", bonn, [1, 1, 2]))
    expect proposed.json_at("value") == "120.00"
    expect decide(team, created(proposed), "approve").status() == 200
    expect committed(team) == ["300.00", "880.00", "1180.00"]
    too_many = proposal("cancel_spares", bonn, [1, 3, 0])
    expect conflict(team.bonn.post("/amendments", too_many)) == "too_few_spares"
  })
}

test "cancelling only a spare's delivery leaves its later stages owed, until they're cancelled too" {
  with_server(() => {
    team = set_up_split_work()
    _ = agree(team, spares(2))
    _ = agree(team, proposal("spares", bonn, [0, 2, 2]))
    _ = agree(team, cancellation(2))
    batch = deliver(team, pisa, "P1", 10).batch
    for stage in ["testing", "installation"] { _ = created(judge(team, batch, stage, bonn, 10)) }
    expect standing(team, infn) == ["300.00", "0.00", "0.00"]
    expect standing(team, bmbf) == ["700.00", "140.00", "0.00"]
    expect team.board.get("/assemblies/1/hold-ups").int_at("items.size") == 0

    _ = agree(team, proposal("cancel_spares", bonn, [0, 2, 2]))
    expect standing(team, bmbf) == ["700.00", "0.00", "0.00"]
  })
}

test "an outsider is refused first, and spares that cash has replaced can't be cancelled" {
  with_server(() => {
    team = set_up_split_work()
    expect team.bonn.post("/amendments", cash(0)).status() == 403
    expect team.pisa.post("/amendments", cash(0)).status() == 400

    _ = agree(team, spares(2))
    _ = agree(team, cash(2))
    _ = deliver(team, pisa, "P1", 10)
    expect conflict(propose_amendment(team, cancellation(2))) == "not_unfinished"
    expect conflict(propose_amendment(team, cancellation(3))) == "too_few_spares"
    expect team.board.get("/balances").json_at("items.0.cash.owed") == "60.00"
  })
}

test "a cancellation is checked again at its approval, and stays proposed if it's refused" {
  with_server(() => {
    team = set_up_split_work()
    _ = agree(team, spares(3))
    ids = [2, 3].map(units => created(team.pisa.post("/amendments", cancellation(units))))
    expect decide(team, ids[0], "approve").status() == 200
    expect conflict(decide(team, ids[1], "approve")) == "too_few_spares"
    expect team.board.get("/amendments/{ids[1]}").text_at("status") == "proposed"
    expect committed(team) == ["330.00", "700.00", "1030.00"]
  })
}

test "spares that have changed hands are cancelled by whoever promises them now" {
  with_server(() => {
    team = set_up_split_work()
    _ = agree(team, spares(2))
    body = proposal("cancel_spares", bonn, [2, 0, 0])
    expect conflict(team.bonn.post("/amendments", body)) == "not_unfinished"

    // Too few spares come first, even at a later stage.
    with_a_test = proposal("cancel_spares", bonn, [2, 1, 0])
    expect conflict(team.bonn.post("/amendments", with_a_test)) == "too_few_spares"

    _ = agree(team, proposal("transfer", pisa, [2, 0, 0], to: bonn))
    expect decide(team, created(team.bonn.post("/amendments", body)), "approve").status() == 200
    expect committed(team) == ["300.00", "700.00", "1000.00"]
  })
}

test "a cancellation is proposed, closed and repeated as any other amendment is" {
  with_server(() => {
    team = set_up_split_work()
    _ = agree(team, spares(4))
    expect team.bonn.post("/amendments", cancellation(2)).status() == 403
    for body in [proposal("cancel_spares", pisa, [2, 0, 0], to: bonn), cancellation(0)] {
      expect team.pisa.post("/amendments", body).status() == 400
    }

    rejected = created(team.pisa.post("/amendments", cancellation(2)))
    expect decide(team, rejected, "reject").text_at("status") == "rejected"
    withdrawn = created(team.pisa.post("/amendments", cancellation(2)))
    expect team.pisa.post("/amendments/{withdrawn}/withdraw", "").text_at("status") == "withdrawn"

    first = agree(team, cancellation(2))
    expect_repeat_of(first, team.pisa.post("/amendments", cancellation(2)))
    second = agree(team, cancellation(2, in_addition_to: first))
    expect committed(team) == ["300.00", "700.00", "1000.00"]
    expect_repeat_of(second, team.pisa.post("/amendments", cancellation(2)))
    expect_repeat_of(1, team.pisa.post("/amendments", spares(4)))
  })
}

test "spares that have earned credit can't be cancelled, even if they were rejected later" {
  with_server(() => {
    team = set_up_split_work()
    _ = agree(team, spares(3))
    overtaken = created(team.pisa.post("/amendments", cancellation(3)))
    _ = deliver(team, pisa, "P1", 11)
    _ = created(judge(team, 1, "testing", bonn, 0, rejected: 4))
    expect conflict(decide(team, overtaken, "approve")) == "not_unfinished"
    expect standing(team, infn) == ["330.00", "60.00", "90.00"]

    _ = agree(team, cancellation(2))
    expect conflict(team.pisa.post("/amendments", cancellation(1))) == "not_unfinished"
    expect standing(team, infn) == ["330.00", "0.00", "90.00"]
    expect awaited_deliveries(team) == `[{"institute_id":1,"unfinished":0,"replacements":4}]`
  })
}

test "a correction counts a cancellation, and is refused if those spares would have had credit" {
  with_server(() => {
    team = set_up_split_work()
    report = deliver(team, pisa, "P1", 10).report
    _ = agree(team, spares(2))
    id = agree(team, cancellation(2))
    _ = scene.put_right(team, "report", report, `{"passed":8}`)
    expect standing(team, infn) == ["240.00", "60.00", "0.00"]
    expect committed(team) == ["300.00", "700.00", "1000.00"]

    _ = scene.put_right(team, "shipment", 1, `{"units":11}`)
    blocked = scene.propose_correction(team, "report", report, `{"passed":11}`)
    expect conflict(blocked) == "does_not_fit" and blocked.contains("amendment {id} ")
  })
}

test "of two cancellations that want the same spares at once, only one is approved" {
  lag = each(lags)
  rival = each(pisa, bonn)
  with_server(() => {
    team = set_up_split_work()
    _ = agree(team, proposal("spares", rival, [3, 0, 0]))
    two = created(team.pisa.post("/amendments", cancellation(2)))
    body = proposal("cancel_spares", rival, [3, 0, 0])
    three = created(propose_amendment(team, body))
    replies = race(lag, () => decide(team, two, "approve"), () => decide(team, three, "approve"))
    expect committed(team)[2] == if replies[0].status() == 200 { "1030.00" } else { "1000.00" }

    by_status = replies.sorted_by(reply => reply.status())
    expect by_status[0].status() == 200 and conflict(by_status[1]) == "too_few_spares"
    expect team.board.get("/amendments?status=proposed").int_at("items.size") == 1
  })
}

test "spares that are delivered during their cancellation are credited or cancelled, not both" {
  lag = each(lags)
  is_correction = each(false, true)
  with_server(() => {
    team = set_up_split_work()
    _ = agree(team, spares(2))
    batch = ship(team, pisa, "P1", 12)
    report = created(judge(team, batch, "delivery", pisa, 10, rejected: 2))
    _ = created(scene.propose_correction(team, "report", report, `{"passed":12,"rejected":0}`))
    id = created(team.pisa.post("/amendments", cancellation(2)))
    statuses = race(
      lag,
      () => decide(team, id, "approve"),
      () => {
        if is_correction { return scene.approve_correction(team, 1) }
        judge(team, ship(team, pisa, "P2", 2), "delivery", pisa, 2)
      },
    ).map(reply => reply.status())

    if statuses[0] == 200 {
      expect statuses[1] == if is_correction { 409 } else { 201 }
      expect standing(team, infn) == ["300.00", "0.00", "0.00"]
    } else {
      expect statuses == [409, if is_correction { 200 } else { 201 }]
      expect standing(team, infn) == ["360.00", "0.00", "0.00"]
    }
  })
}

// ## Deliveries that are on their way

fn cash(deliveries: Int) -> Text { proposal("cash", pisa, [deliveries, 0, 0]) }

test "shipped units can't be replaced with cash or transferred, until they're rejected" {
  with_server(() => {
    team = set_up_split_work()
    batch = ship(team, pisa, "P1", 10)
    for body in [cash(10), cash(1), proposal("transfer", pisa, [1, 0, 0], to: bonn)] {
      refused = team.pisa.post("/amendments", body)
      expect conflict(refused) == "units_in_transit" and refused.contains("10 in transit")
    }

    _ = created(team.pisa.post("/amendments", four_tests("We can help.")))
    _ = created(judge(team, batch, "delivery", pisa, 7, rejected: 3))
    _ = agree(team, cash(3))
    expect standing(team, infn) == ["210.00", "90.00", "0.00"]
  })
}

test "only an institute's own shipments count, and they're looked at again at the approval" {
  with_server(() => {
    team = set_up_split_work()
    _ = ship(team, bonn, "B1", 10)
    all_ten = created(team.pisa.post("/amendments", cash(10)))
    batch = ship(team, pisa, "P1", 4)
    before = team.board.get("/components/1").body
    refused = decide(team, all_ten, "approve")
    expect conflict(refused) == "units_in_transit" and refused.contains("4 in transit")
    expect team.board.get("/amendments/{all_ten}").text_at("status") == "proposed"
    expect team.board.get("/components/1").body == before

    expect conflict(propose_amendment(team, cash(11))) == "not_unfinished"
    expect conflict(propose_amendment(team, cash(7))) == "units_in_transit"
    _ = agree(team, cash(6))

    // That amendment stands, although it wouldn't have been approved with five on their way.
    _ = scene.put_right(team, "shipment", batch, `{"units":5}`)
    _ = created(judge(team, batch, "delivery", pisa, 5))
    expect standing(team, infn) == ["120.00", "180.00", "0.00"]
  })
}

test "replacements that are on their way hold back no amendment" {
  with_server(() => {
    team = set_up_split_work()
    _ = deliver(team, pisa, "P1", 6)
    _ = created(judge(team, 1, "testing", bonn, 0, rejected: 2))
    batch = ship(team, pisa, "P2", 3)
    expect conflict(propose_amendment(team, cash(4))) == "units_in_transit"
    _ = agree(team, cash(3))
    _ = created(judge(team, batch, "delivery", pisa, 3))
    expect standing(team, infn) == ["210.00", "90.00", "0.00"]
  })
}

test "spares that are on their way can't be cancelled" {
  with_server(() => {
    team = set_up_split_work()
    _ = agree(team, spares(2))
    batch = ship(team, pisa, "P1", 11)
    expect conflict(propose_amendment(team, cancellation(3))) == "too_few_spares"
    expect conflict(propose_amendment(team, cancellation(2))) == "units_in_transit"
    _ = agree(team, cancellation(1))
    _ = created(judge(team, batch, "delivery", pisa, 11))
    expect standing(team, infn) == ["330.00", "0.00", "0.00"]
  })
}

test "every other refusal comes before one for units in transit" {
  with_server(() => {
    team = set_up_split_work()
    _ = agree(team, proposal("transfer", bonn, [0, 1, 0], to: pisa))
    with_a_test = proposal("cash", pisa, [1, 1, 0])
    open = created(team.pisa.post("/amendments", with_a_test))

    // Only an earlier build could leave a repeat open.
    first = created(team.pisa.post("/amendments", cash(1)))
    scene.send_sql("""
      insert into amendment (component_id, kind, institute_id, delivery, testing, installation,
        value, reason, proposed_by) values (1, 'cash', 1, 1, 0, 0, 30, 'Again.', 2)
      """)
    expect decide(team, first, "approve").status() == 200
    as_a_repeat = decide(team, first + 1, "approve")
    expect as_a_repeat.status() == 409

    batch = ship(team, pisa, "P1", 10)
    _ = created(judge(team, batch, "delivery", pisa, 1))
    _ = created(judge(team, batch, "testing", pisa, 1))
    expect conflict(propose_amendment(team, with_a_test)) == "already_proposed"
    expect conflict(propose_amendment(team, proposal("cash", pisa, [1, 0, 1]))) == "not_unfinished"
    expect conflict(propose_amendment(team, cancellation(1))) == "too_few_spares"
    expect conflict(decide(team, open, "approve")) == "not_unfinished"
    expect decide(team, first + 1, "approve").body == as_a_repeat.body
  })
}

test "void shipments and other components' don't count, and nor do tests or installations" {
  with_server(() => {
    team = set_up_split_work()
    cables = scene.modules_body(scene.delivered_by_pisa).replace("Module", "Cable")
    _ = created(team.coordinator.post("/components", cables))
    shipment = `{"component_id":2,"institute_id":1,"reference":"C1","units":10}`
    _ = created(team.pisa.post("/batches", shipment))
    _ = scene.put_right(team, "shipment", ship(team, pisa, "P1", 10))
    _ = agree(team, cash(10))

    _ = ship(team, bonn, "B1", 10)
    _ = agree(team, proposal("cash", bonn, [0, 10, 10]))
  })
}
