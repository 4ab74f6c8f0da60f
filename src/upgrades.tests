// What earlier releases stored still opens, counts and can be worked on.
import json
import keys
import sql
import tasks
import server/db { Schema }
import server/scenarios
import server/test_db
import ./database
import ./main
import ./scene {
  add_modules, bonn, column, conflict, correction, created, credit_changes, decide, infn, judge,
  order_of_events, pisa, proposal, put_right, send_sql, set_up_split_work, set_up_team, ship,
  sign_up, standing, with_server,
}

with scenarios
with Keys, keys.KeyChecks = scene.test_keys()

// How many of the migrations' steps each release had. The third was the last without corrections.
const first_release = 22
const second_release = 59
const third_release = 69

// Starts the server on rows that an earlier release stored, when it had that many steps. On the
// simulated network, the rest take longer than the ten seconds that `run` would wait for.
fn with_upgrade(release: Int, inserts: [Sql], scene: fn()) {
  steps = database.Migrations.steps[..release]
  test_db.run(main.main, steps, autostart: false, inserts: inserts, () => {
    scenarios.start([])
    scenarios.wait_for(1m, () => scenarios.anonymous().get("/healthz").end is :status(200))
    scene()
  })
}

// ## The first release

// Pisa pledged everything, and amendments changed that. It delivered ten units and tested two, then
// Bonn tested four, and then Pisa three. The first of those was installed, and the next six were
// rejected. The stages are worth nothing, to keep the rows short.
const first_release_rows: Sql = """
  do $$ begin
  insert into agency (name, cash_pledge) values ('INFN', 0);
  insert into institute (name, agency_id) values ('Pisa', 1), ('Bonn', 1);
  insert into assembly (name) values ('Tracker');
  insert into component (assembly_id, name, unit_value, quantity, due_on)
    values (1, 'Module', 0, 10, '2028-01-01');
  insert into work values (1, 'delivery', 0, 12), (1, 'testing', 0, 10), (1, 'installation', 0, 10);
  insert into amendment (component_id, kind, institute_id, to_institute_id, delivery, testing,
    installation, value, reason, status, proposed_by, closed_by)
    values (1, 'transfer', 1, 2, 0, 5, 10, 0, 'A', 'approved', 1, 1),
      (1, 'spares', 1, null, 1, 0, 0, 0, 'B', 'approved', 1, 1),
      (1, 'spares', 1, null, 1, 0, 0, 0, 'B', 'approved', 1, 1),
      (1, 'cash', 2, null, 0, 0, 3, 0, 'C', 'approved', 1, 1),
      (1, 'cash', 2, null, 0, 0, 1, 0, 'D', 'rejected', 1, 1);
  insert into batch (component_id, institute_id, reference, units, in_transit, awaiting_installation,
    installed, rejected) values (1, 1, 'P1', 11, 0, 2, 1, 8);
  insert into acceptance (batch_id, stage, institute_id, reference, passed, rejected, inspector_id)
    values (1, 'delivery', 1, '1', 10, 1, 1), (1, 'testing', 1, '2', 2, 0, 1),
      (1, 'testing', 2, '3', 4, 1, 1), (1, 'testing', 1, '4', 3, 0, 1),
      (1, 'installation', 2, '5', 1, 2, 1), (1, 'installation', 2, '6', 0, 4, 1);
  insert into share (component_id, stage, institute_id, promised, in_cash, good, credited)
    values (1, 'delivery', 1, 12, 0, 3, 10), (1, 'testing', 1, 5, 0, 3, 5),
      (1, 'testing', 2, 5, 0, 0, 4), (1, 'installation', 1, 0, 0, 0, 0),
      (1, 'installation', 2, 7, 3, 1, 1);
  insert into credit (component_id, stage, institute_id, units, amount, acceptance_id)
    values (1, 'delivery', 1, 10, 0, 1), (1, 'testing', 1, 2, 0, 2), (1, 'testing', 2, 4, 0, 3),
      (1, 'testing', 1, 3, 0, 4), (1, 'installation', 2, 1, 0, 5);
  end $$
  """

test "the first release's rows are brought up to date, and work goes on from them" {
  with_upgrade(first_release, [first_release_rows], () => {
    expect column("""
      select concat_ws(' ', acceptance_id, stage, institute_id, units) from movement
      where units < 0 order by acceptance_id, stage, institute_id
      """)
      == [
        "3 delivery 1 -1",
        "5 delivery 1 -2",
        "5 testing 1 -1",
        "5 testing 2 -1",
        "6 delivery 1 -4",
        "6 testing 1 -1",
        "6 testing 2 -3",
      ]

    expect column("""
      select concat_ws(' ', stage, institute_id, pledged) from share where pledged > 0 order by stage
      """)
      == ["delivery 1 10", "installation 1 10", "testing 1 10"]

    verdict = `{"stage":"installation","institute_id":2,"reference":"7","passed":1,"rejected":1}`
    _ = created(sign_up("inspector", "inspector").post("/batches/1/acceptances", verdict))

    // Both lots of spares stand, and a third has to follow the later one.
    pisa_member = sign_up("pisa", "institute", pisa)
    third = [2, 3].map(id => {
      pisa_member.post("/amendments", proposal("spares", pisa, [1, 0, 0], in_addition_to: id))
    })

    expect third[0].status() == 409 and third[0].contains("amendment 3.")
    board = sign_up("board", "board")
    expect board.post("/amendments/{created(third[1])}/approve", "").status() == 200
    expect column("select agreed from work where stage = 'delivery'") == ["13"]
  })
}

// ## The second release

// Bonn has pledged the tests, and both institutes have proposed that Pisa take over four. A
// payment, a shipment and a report are each stored in two cases.
const second_release_rows: Sql = """
  do $$ begin
  insert into agency (name, cash_pledge) values ('INFN', 500), ('BMBF', 0);
  insert into institute (name, agency_id) values ('Pisa', 1), ('Bonn', 2);
  insert into assembly (name) values ('Tracker');
  insert into component (assembly_id, name, unit_value, quantity, due_on)
    values (1, 'Module', 100, 10, '2028-01-01');
  insert into work values (1, 'delivery', 30, 10), (1, 'testing', 50, 10), (1, 'installation', 20, 10);
  insert into share values (1, 'delivery', 1, 10, 0, 0, 0, 10), (1, 'testing', 2, 10, 0, 0, 0, 10),
    (1, 'installation', 2, 10, 0, 0, 0, 10);
  insert into amendment (component_id, kind, institute_id, to_institute_id, delivery, testing,
    installation, value, reason, proposed_by)
    values (1, 'transfer', 2, 1, 0, 4, 0, 200, 'Bonn is late.', 1),
      (1, 'transfer', 2, 1, 0, 4, 0, 200, 'Pisa can help.', 1);
  insert into payment (agency_id, reference, amount, paid_on, recorded_by)
    values (1, 'INV-1', 100, '2027-01-01', 1), (1, 'inv-1', 100, '2027-01-01', 1);
  insert into batch (component_id, institute_id, reference, units, in_transit, rejected)
    values (1, 1, 'PI-1', 5, 3, 2), (1, 1, 'pi-1', 5, 5, 0);
  insert into acceptance (batch_id, stage, institute_id, reference, passed, rejected, inspector_id)
    values (1, 'delivery', 1, 'REP', 0, 1, 1), (1, 'delivery', 1, 'rep', 0, 1, 1);
  end $$
  """

test "of two wordings that the second release stored, the board can approve either, but only one" {
  (chosen, other) = each((1, 2), (2, 1))
  with_upgrade(second_release, [second_release_rows], () => {
    board = sign_up("board", "board")
    expect board.post("/amendments/{chosen}/approve", "").status() == 200
    expect board.post("/amendments/{other}/approve", "").status() == 409
    expect board.get("/amendments/{other}").text_at("status") == "proposed"
    expect column("select promised from share where stage = 'testing' order by institute_id")
      == ["4", "6"]

    // The one that's left open holds up a second lot until it's closed.
    pisa_member = sign_up("pisa", "institute", pisa)
    more = proposal("transfer", bonn, [0, 4, 0], to: pisa, in_addition_to: chosen)
    expect pisa_member.post("/amendments", more).contains("repeats amendment {other}.")
    expect board.post("/amendments/{other}/reject", "").status() == 200
    _ = created(pisa_member.post("/amendments", more))
  })
}

test "references that the second release stored in two cases both count, and a third is refused" {
  with_upgrade(second_release, [second_release_rows], () => {
    coordinator = sign_up("coordinator", "coordinator")
    inspector = sign_up("inspector", "inspector")
    verdict = `{"stage":"delivery","institute_id":1,"reference":"Rep","passed":3}`
    for reply in [
      coordinator.post(
        "/agencies/1/payments",
        `{"reference":"Inv-1","amount":100,"paid_on":"2027-03-01"}`,
      ),
      scene.send_batch(coordinator, pisa, "Pi-1", 5),
      inspector.post("/batches/1/acceptances", verdict),
    ] {
      expect conflict(reply) == "reference_taken"
    }

    for batch in [1, 2] {
      _ = created(inspector.post("/batches/{batch}/acceptances", verdict.replace("Rep", "New")))
    }

    balances = coordinator.get("/balances")
    expect balances.json_at("items.0.cash.paid") == "200.00"
    expect balances.json_at("items.0.in_kind.credited") == "180.00"
  })
}

// ## The third release

// Pisa delivered twelve.
const stored_delivery: Sql = """
  do $$ begin
  insert into account (name, role) values ('Bo', 'board');
  insert into agency (name, cash_pledge) values ('INFN', 0), ('BMBF', 0);
  insert into institute (name, agency_id) values ('Pisa', 1), ('Bonn', 2);
  insert into assembly (name) values ('Tracker');
  insert into component (assembly_id, name, unit_value, quantity, due_on)
    values (1, 'Module', 100, 10, '2028-01-01');
  insert into work values (1, 'delivery', 30, 10), (1, 'testing', 50, 10), (1, 'installation', 20, 10);
  insert into share values (1, 'delivery', 1, 10, 0, 0, 0, 10), (1, 'testing', 2, 10, 0, 0, 0, 10),
    (1, 'installation', 2, 10, 0, 0, 0, 10);
  insert into batch (component_id, institute_id, reference, units, in_transit, awaiting_test)
    values (1, 1, 'P1', 12, 0, 12);
  insert into acceptance
    (batch_id, stage, institute_id, reference, passed, rejected, inspector_id, recorded_at)
    values (1, 'delivery', 1, '1', 12, 0, 1, '2027-01-02');
  insert into movement values (1, 1, 1, 'delivery', 1, 12);
  update share set good = 12, credited = 10 where stage = 'delivery';
  insert into credit (component_id, stage, institute_id, units, amount, acceptance_id)
    values (1, 'delivery', 1, 10, 300, 1);
  end $$
  """

// Bonn's test rejected four, and then the board approved two spares that had been proposed earlier.
const stored_spares: Sql = """
  do $$ begin
  insert into acceptance
    (batch_id, stage, institute_id, reference, passed, rejected, inspector_id, recorded_at)
    values (1, 'testing', 2, '2', 0, 4, 1, '2027-01-03');
  update batch set awaiting_test = 8, rejected = 4;
  insert into movement values (2, 1, 1, 'delivery', 1, -4);
  insert into amendment (component_id, kind, institute_id, delivery, testing, installation, value,
    reason, proposed_by, proposed_at) values (1, 'spares', 1, 2, 0, 0, 60, 'A', 1, '2027-01-01');
  update amendment set status = 'approved', closed_by = 2, closed_at = '2027-01-04';
  update work set agreed = 12 where stage = 'delivery';
  update share set good = 8, promised = 12 where stage = 'delivery';
  end $$
  """

test "a report that an earlier build stored keeps its place before an approval" {
  with_upgrade(third_release, [stored_delivery, stored_spares], () => {
    board = sign_up("board", "board")
    expect board.get("/balances").json_at("items.0.in_kind.credited") == "300.00"

    inspector = sign_up("inspector", "inspector")
    id = created(inspector.post("/corrections", correction("report", 2, `{"rejected":1}`)))
    expect credit_changes(board.post("/corrections/{id}/approve", "")) == ["1 delivery 1 30.00"]
    balances = board.get("/balances")
    expect balances.json_at("items.0.in_kind.credited") == "330.00"
    expect balances.json_at("items.0.owed") == "30.00"
    expect board.get("/balances/total").json_at("committed") == "1060.00"
  })
}

// The clock went back between batch 1's two reports.
const timed_rows: Sql = """
  do $$ begin
  insert into account (name, role) values ('Bo', 'board');
  insert into agency (name, cash_pledge) values ('INFN', 0);
  insert into institute (name, agency_id) values ('Pisa', 1);
  insert into assembly (name) values ('Tracker');
  insert into component (assembly_id, name, unit_value, quantity, due_on)
    values (1, 'Module', 100, 10, '2028-01-01');
  insert into work values (1, 'delivery', 30, 13), (1, 'testing', 50, 10), (1, 'installation', 20, 10);
  insert into share select 1, stage, 1, agreed, 0, 0, 0, 10 from work;
  insert into batch (component_id, institute_id, reference, units, in_transit, rejected)
    values (1, 1, 'P1', 5, 3, 2), (1, 1, 'P2', 5, 4, 1);
  insert into acceptance
    (batch_id, stage, institute_id, reference, passed, rejected, inspector_id, recorded_at)
    values (1, 'delivery', 1, '1', 0, 1, 1, '2030-01-04'), (1, 'delivery', 1, '2', 0, 1, 1, '2030-01-01'),
      (2, 'delivery', 1, '3', 0, 1, 1, '2030-01-02');
  insert into amendment (component_id, kind, institute_id, delivery, testing, installation, value,
    reason, proposed_by)
    values (1, 'spares', 1, 1, 0, 0, 30, 'A', 1), (1, 'spares', 1, 2, 0, 0, 60, 'B', 1);
  update amendment set status = 'approved', closed_by = 2,
    closed_at = case id when 1 then timestamptz '2030-01-04' else '2030-01-03' end;
  end $$
  """

test "what an earlier build stored goes by its times, and comes before all that's new" {
  with_upgrade(third_release, [timed_rows], () => {
    verdict = `{"stage":"delivery","institute_id":1,"reference":"4","passed":1}`
    _ = created(sign_up("inspector", "inspector").post("/batches/2/acceptances", verdict))
    expect order_of_events()
      == ["report 3", "amendment 2", "report 1", "report 2", "amendment 1", "report 4"]
  })
}

// ## Rows that fit today's tables, but that no request could store any more

test "of the repeats that an earlier build stored, the board can approve only one" {
  with_server(() => {
    team = set_up_team()
    _ = add_modules(team)
    _ = created(team.pisa.post("/amendments", proposal("spares", pisa, [2, 2, 0])))
    send_sql("""
      insert into amendment (component_id, kind, institute_id, delivery, testing, installation,
        value, reason, proposed_by)
      select component_id, kind, institute_id, delivery, testing, installation,
        value, reason, proposed_by from amendment
      """)
    expect tasks.map([1, 2], id => decide(team, id, "approve").status()).sorted() == [200, 409]
    expect team.board.get("/balances/total").json_at("committed") == "1660.00"
  })
}

test "approving a stored repeat is refused as one, unless it's impossible anyway" {
  (kind, units, code): (Str, Int, Str?) = each(
    ("spares", 1, none),
    ("cancel_spares", 2, "too_few_spares"),
    ("cash", 7, "not_unfinished"),
    ("spares", 60_000_000, "too_large"),
  )
  with_server(() => {
    team = set_up_split_work()
    _ = scene.agree(team, proposal("spares", pisa, [3, 0, 0]))
    first = scene.agree(team, proposal(kind, pisa, [units, 0, 0]))
    send_sql("""
      insert into amendment (component_id, kind, institute_id, delivery, testing, installation,
        value, reason, proposed_by)
      select component_id, kind, institute_id, delivery, testing, installation,
        value, reason, proposed_by from amendment where id = {first}
      """)
    refused = decide(team, first + 1, "approve")
    expect refused.status() == 409 and json.parse(refused.body).at("code").opt_text() == code
    if code is none {
      expect refused.text_at("error") == "That repeats an amendment that's already approved."
    }
  })
}

// Payments 1 and 2, the second with a hidden character and a date in the future.
const unchecked_payments: Sql = """
  insert into payment (agency_id, reference, amount, paid_on, recorded_by)
  values (1, 'INV-1', 100, '2027-01-01', 2), (1, 'INV-1' || chr(29), 100, '2072-01-01', 2)
  """

test "what only an earlier build would have stored still counts, and can be corrected" {
  with_server(() => {
    team = set_up_split_work(infn_cash: 500)
    send_sql(unchecked_payments)
    _ = created(team.pisa.post("/amendments", proposal("cash", pisa, [10, 0, 0])))
    batch = ship(team, pisa, "P1", 10)
    send_sql("""
      with closed as (update amendment set status = 'approved', closed_by = 4, closed_at = now(),
        turn = nextval('turns'))
      update share set promised = 0, in_cash = 10 where stage = 'delivery'
      """)
    report = created(judge(team, batch, "delivery", pisa, 10))

    listed = team.board.get("/agencies/1/payments")
    expect [0, 1].map(at => listed.text_at("items.{at}.reference")) == ["INV-1", "INV-1\u{1d}"]
    expect [0, 1].map(at => listed.text_at("items.{at}.paid_on")) == ["2027-01-01", "2072-01-01"]
    expect standing(team, infn) == ["0.00", "600.00", "0.00"]
    expect team.board.get("/balances").json_at("items.0.cash.paid") == "200.00"

    _ = put_right(team, "report", report, `{"passed":9}`)
    _ = put_right(team, "payment", 2, `{"amount":50}`)
    expect standing(team, infn) == ["0.00", "650.00", "0.00"]
    expect team.board.get("/balances").json_at("items.0.cash.paid") == "150.00"
    _ = put_right(team, "payment", 2)
    expect standing(team, infn) == ["0.00", "700.00", "0.00"]
    expect team.board.get("/balances").json_at("items.0.cash.paid") == "100.00"
  })
}

test "a correction to a future date that an earlier build left open can still be approved" {
  with_server(() => {
    team = set_up_team()
    send_sql(unchecked_payments)
    send_sql("""
      insert into correction (kind, entry_id, reason, void, before, after, proposed_by)
      values ('payment', 1, 'by hand', false, jsonb_build_object('amount', 100, 'paid_on', '2027-01-01'),
        jsonb_build_object('amount', 100, 'paid_on', '2072-01-01'), 2)
      """)
    expect scene.approve_correction(team, 1).status() == 200
    expect team.board.get("/agencies/1/payments").text_at("items.0.paid_on") == "2072-01-01"
  })
}
