// Sends the database writes that no route would. Each names the rule that has to refuse it, so that
// a typing error or another rule can't stand in for that one.
import keys
import sql
import server/scenarios
import server/test_db
import ./main
import ./money { Money }
import ./scene {
  Team, add_modules, agree, bonn, correction, created, decide, deliver, judge, pisa, proposal,
  put_right, set_up_team, ship, with_server,
}

with scenarios
with Keys, keys.KeyChecks = scene.test_keys()

// Returns the name of the rule or constraint that refused the write, or none if it was saved.
fn refusal(statement: Sql) -> Text? {
  scene.send_sql(statement) catch e {
    detail = "{e.detail()}"
    return detail.cut_last(' ').1?.trim_suffix(")") else detail
  }

  none
}

test "the database refuses a write that breaks a rule, whoever sends it" {
  with_server(() => {
    team = set_up_team()
    _ = add_modules(team)
    _ = deliver(team, pisa, "P1", 12)
    _ = decide(
      team,
      created(team.pisa.post("/amendments", proposal("spares", pisa, [1, 0, 0]))),
      "reject",
    )

    expect refusal("update component set name = 'Stave'") is none
    expect refusal("update share set good = 11 where stage = 'delivery'")
      == "good_follows_movements"
    expect refusal("update share set credited = 11 where stage = 'delivery'") == "credit_is_settled"
    expect refusal("update share set credited = 9, good = 9 where stage = 'delivery'")
      == "credit_is_on_the_statement"
    expect refusal("update share set credited = 1 where stage = 'testing'")
      == "credit_is_on_the_statement"
    expect refusal("update share set promised = 9 where stage = 'testing'") == "shares_add_up"
    expect refusal("""
      with raised as (update work set agreed = 11 where stage = 'testing')
      update share set promised = 11 where stage = 'testing'
      """)
      == "promise_follows_amendments"
    expect refusal("update component set unit_value = 101") == "stages_add_up"
    expect refusal("update work set unit_value = 80 - unit_value where stage <> 'installation'")
      == "value_is_final"
    expect refusal("update batch set installed = 1") == "every_unit_is_somewhere"
    expect refusal("""
      with counted as (update batch set in_transit = 11, awaiting_test = 1)
      update acceptance set passed = 1
      """)
      == "report_changes_as_corrected"
    expect refusal("update amendment set status = 'withdrawn'") == "decision_is_final"
    expect refusal("update credit set amount = 0") == "credit_is_final"
    expect refusal("delete from credit") == "credit_is_on_the_statement"

    // Bonn has no share yet, so only the agreed number shows that this wasn't carried out.
    spares = created(team.bonn.post("/amendments", proposal("spares", bonn, [0, 1, 0])))
    expect refusal("update amendment set {approved_by(4)} where id = {spares}")
      == "agreed_follows_amendments"
  })
}

// Adds acceptance 99, by the scene's inspector.
fn report_by_hand(
  batch: Int,
  stage: Str,
  institute_id: Int,
  passed: Int,
  rejected: Int = 0,
) -> Sql {
  """
    insert into acceptance
      (id, batch_id, stage, institute_id, reference, passed, rejected, inspector_id)
    values (99, {batch}, {stage}, {institute_id}, 'by hand', {passed}, {rejected}, 3)
    """
}

test "a batch's stock is what its shipment and its acceptances say" {
  with_server(() => {
    team = set_up_team()
    _ = add_modules(team)
    batch = ship(team, pisa, "P1", 12)
    _ = created(judge(team, batch, "delivery", pisa, 8, rejected: 1))
    _ = created(judge(team, batch, "testing", pisa, 4, rejected: 1))
    _ = created(judge(team, batch, "installation", pisa, 1, rejected: 1))
    empty = ship(team, pisa, "P2", 1)

    unreported: List<Sql> = [
      "update batch set in_transit = in_transit + 1, rejected = rejected - 1 where id = 1",
      "update batch set awaiting_test = awaiting_test + 1, rejected = rejected - 1 where id = 1",
      "update batch set awaiting_installation = 3, rejected = rejected - 1 where id = 1",
      "update batch set installed = installed + 1, rejected = rejected - 1 where id = 1",
      """
        insert into batch (component_id, institute_id, reference, units, in_transit, installed)
        values (1, 1, 'P3', 1, 0, 1)
        """,
      report_by_hand(empty, "delivery", pisa, 0, rejected: 1),
      """
        with reported as ({report_by_hand(empty, "testing", pisa, 1)}),
          moved as (insert into movement values (99, {empty}, 1, 'testing', 1, 1))
        update share set good = good + 1 where stage = 'testing'
        """,
    ]
    for statement in unreported { expect refusal(statement) == "stock_follows_reports" }

    expect refusal(report_by_hand(empty, "polishing", pisa, 1)) == "acceptance_has_a_stage"
    expect refusal("update batch set units = 2, in_transit = 2 where id = 2")
      == "shipment_changes_as_corrected"
    expect refusal("update batch set institute_id = 2") == "shipment_changes_as_corrected"
    expect refusal("update batch set reference = 'P9' where id = 2")
      == "shipment_changes_as_corrected"
    expect refusal("delete from batch where id = 2") == "shipment_is_kept"
  })
}

// Installs one unit of batch 1 and rejects three, with these movements, each of which is a stage,
// an institute and its units. The batch and the shares are made to agree with them.
fn installation_with(movements: [(Str, Int, Int)]) -> Sql {
  """
    with reported as ({report_by_hand(1, "installation", bonn, 1, rejected: 3)}),
      counted as (
        update batch set awaiting_installation = awaiting_installation - 4,
          installed = installed + 1, rejected = rejected + 3
        where id = 1),
      moved as (
        insert into movement (acceptance_id, batch_id, component_id, stage, institute_id, units)
        select 99, 1, 1, * from unnest({movements.map(each => each.0)}::text[],
          {movements.map(each => each.1)}::int8[], {movements.map(each => each.2)}::int8[])
        returning *)
    update share set good = good + moved.units from moved
    where share.stage = moved.stage and share.institute_id = moved.institute_id
    """
}

fn test_in_turns() -> Team {
  team = set_up_team()
  _ = add_modules(team, scene.shared_by_both)
  batch = deliver(team, pisa, "P1", 10).batch
  _ = created(judge(team, batch, "testing", pisa, 3))
  _ = created(judge(team, batch, "testing", bonn, 6))
  _ = created(judge(team, batch, "installation", bonn, 1))

  // After this batch, Bonn has a share in every stage, and no credit left to earn.
  spares = ship(team, bonn, "B1", 10)
  for stage in ["delivery", "testing", "installation"] {
    _ = created(judge(team, spares, stage, bonn, 10))
  }

  team
}

// The movements for installation_with, after test_in_turns.
const right: List<(Str, Int, Int)> = [
  ("installation", bonn, 1),
  ("delivery", pisa, -3),
  ("testing", pisa, -1),
  ("testing", bonn, -2),
]

// The rule on their total would refuse these first, so it's left out.
test "a movement can't be larger than its acceptance says" {
  steps = Migrations.steps + [db_rules.drop("acceptance_has_its_movements")]
  test_db.run(main.main, steps, () => {
    _ = test_in_turns()
    for at, movement in right {
      var wrong = copy right
      wrong[at] = (movement.0, movement.1, movement.2 * 2)
      expect refusal(installation_with(wrong)) == "movement_follows_its_cause"
    }
  })
}

test "a share's good units move only as an acceptance says" {
  with_server(() => {
    team = test_in_turns()
    for at in 0..right.size {
      var wrong = copy right
      wrong.remove(at)
      expect refusal(installation_with(wrong)) == "acceptance_has_its_movements"
    }

    misplaced: List<List<(Str, Int, Int)>> = [
      [right[0], ("delivery", bonn, -3), right[2], right[3]],
      [right[0], right[1], ("testing", pisa, -2), ("testing", bonn, -1)],
      [right[0], right[1], ("testing", bonn, -3)],
    ]
    for wrong in misplaced {
      expect refusal(installation_with(wrong)) == "movement_follows_its_cause"
    }

    expect refusal(installation_with(right)) is none
    expect refusal("update movement set units = units") == "movement_is_final"
    expect refusal("delete from movement where acceptance_id = 99") == "movement_is_kept"

    // Pisa's delivery, put down to Bonn.
    other = ship(team, pisa, "P2", 1)
    expect refusal("""
      with reported as (
          insert into acceptance
            (id, batch_id, stage, institute_id, reference, passed, rejected, inspector_id)
          values (100, {other}, 'delivery', 2, 'by hand', 1, 0, 3)),
        counted as (update batch set in_transit = 0, awaiting_test = 1 where id = {other}),
        moved as (insert into movement values (100, {other}, 1, 'delivery', 2, 1))
      update share set good = good + 1 where stage = 'delivery' and institute_id = 2
      """)
      == "movement_follows_its_cause"
  })
}

fn approved_by(account: Int) -> Sql {
  "status = 'approved', closed_by = {account}, turn = nextval('turns')"
}

test "a promise or a sum in cash moves only by an amendment that the board approved" {
  with_server(() => {
    team = set_up_team()
    _ = add_modules(team, scene.shared_by_both)
    _ = created(team.pisa.post("/amendments", proposal("transfer", pisa, [0, 1, 0], to: bonn)))
    _ = created(team.pisa.post("/amendments", proposal("cash", pisa, [1, 0, 0])))
    _ = created(team.pisa.post("/amendments", proposal("cash", pisa, [2, 0, 0])))
    expect decide(team, 3, "reject").status() == 200

    move_one: Sql = """
      update share set promised = promised + case institute_id when 1 then -1 else 1 end
      where stage = 'testing'
      """
    unapproved: List<Sql> = [
      move_one,
      "update share set promised = 9, in_cash = 1 where stage = 'delivery'",
      "update share set promised = 8, in_cash = 2 where stage = 'delivery'",
      // An approval that isn't carried out, and one that's carried out as another kind.
      "update amendment set {approved_by(4)} where id = 1",
      """
        with closed as (update amendment set {approved_by(4)} where id = 2),
          taken as (insert into share values (1, 'delivery', 2, 1, 0, 0, 0))
        update share set promised = 9 where stage = 'delivery'
        """,
    ]
    for statement in unapproved { expect refusal(statement) == "promise_follows_amendments" }

    expect refusal("""
      update share set promised = 5, pledged = 5 where stage = 'testing'
      """)
      == "pledge_is_final"
    expect refusal("""
      with gone as (delete from share where stage = 'delivery')
      insert into share values (1, 'delivery', 2, 10, 0, 0, 0, 10)
      """)
      == "share_is_kept"
    expect refusal("insert into share values (1, 'delivery', 2, 0, 0, 0, 0, 1)") == "pledges_add_up"

    expect refusal("update amendment set testing = 2 where id = 1") == "terms_are_final"
    expect refusal("update amendment set in_addition_to = 2 where id = 1") == "addition_is_final"
    expect refusal("update amendment set status = 'agreed', closed_by = 4 where id = 1")
      == "amendment_makes_sense"
    expect refusal("delete from amendment where id = 3") == "amendment_is_kept"
    expect refusal("""
      with closed as (
        insert into amendment (component_id, kind, institute_id, to_institute_id, delivery,
          testing, installation, value, reason, status, proposed_by, closed_by)
        values (1, 'transfer', 1, 2, 0, 1, 0, 50, 'by hand', 'approved', 2, 4))
      {move_one}
      """)
      == "amendment_starts_proposed"

    expect refusal("""
      with closed as (update amendment set status = 'approved', closed_by = 4 where id = 1)
      {move_one}
      """)
      == "approval_has_its_turn"

    // Account 2 is the coordinator, and account 4 is on the board.
    refusals = [2, 4].map(account => refusal("""
      with closed as (update amendment set {approved_by(account)} where id = 1)
      {move_one}
      """))
    expect refusals[0] == "only_the_board_decides" and refusals[1] is none
  })
}

// Approves amendment 4, which is for one spare delivery of Pisa's.
const approval_by_hand: Sql = """
  with closed as (
      update amendment set status = 'approved', closed_by = 4, turn = nextval('turns') where id = 4),
    raised as (update work set agreed = agreed + 1 where stage = 'delivery')
  update share set promised = promised + 1 where stage = 'delivery'
  """

test "the database approves a repeat only in addition to the latest amendment with its terms" {
  is_by_hand = each(true, false)  // The server has a check of its own, which has to agree.
  in_addition_to: Int? = each(none, 1, 2, 3)
  with_server(() => {
    team = set_up_team()
    _ = add_modules(team)
    for body in [
      proposal("spares", pisa, [1, 0, 0]),
      proposal("spares", pisa, [1, 0, 0], in_addition_to: 1),
      proposal("spares", pisa, [2, 0, 0]),
    ] {
      _ = agree(team, body)
    }

    scene.send_sql("""
      insert into amendment (component_id, kind, institute_id, delivery, testing, installation,
        value, reason, in_addition_to, proposed_by)
      values (1, 'spares', 1, 1, 0, 0, 30, 'by hand', {in_addition_to}, 2)
      """)

    is_allowed = in_addition_to == 2
    if not is_by_hand {
      expect decide(team, 4, "approve").status() == if is_allowed { 200 } else { 409 }
      return
    }

    // A rule that has a message is known by that, and not by its name.
    scene.send_sql(approval_by_hand) catch e {
      expect not is_allowed
      expect e.public_message() == "That repeats an amendment that's already approved."
      return
    }

    expect is_allowed
  })
}

// Accepts the one unit of batch 1 for Pisa, and grants credit for it, with the cause that's given.
fn delivery_with_credit(units: Int, amount: Int, acceptance: Int?, amendment: Int? = none) -> Sql {
  """
    with reported as ({report_by_hand(1, "delivery", pisa, 1)}),
      counted as (update batch set in_transit = 0, awaiting_test = 1 where id = 1),
      moved as (insert into movement values (99, 1, 1, 'delivery', 1, 1)),
      granted as (
        insert into credit (component_id, stage, institute_id, units, amount, acceptance_id, amendment_id)
        values (1, 'delivery', 1, {units}, {amount}::int8, {acceptance}, {amendment}))
    update share set good = good + 1, credited = credited + {units}
    where stage = 'delivery' and institute_id = 1
    """
}

test "a credit is for the units that were earned, at their stage's value, and names its cause" {
  with_server(() => {
    team = set_up_team()
    _ = add_modules(team)
    _ = ship(team, pisa, "P1", 1)
    by_laboratory = deliver(team, 0, "L1", 1).report
    open = created(team.pisa.post("/amendments", proposal("spares", pisa, [1, 0, 0])))
    approved = [
      proposal("cash", pisa, [1, 0, 0]),
      proposal("transfer", pisa, [1, 0, 0], to: bonn),
    ].map(body => agree(team, body))

    expect refusal(delivery_with_credit(1, 31, 99)) == "credit_has_its_stages_value"
    expect refusal(delivery_with_credit(1, 29, 99)) == "credit_has_its_stages_value"
    expect refusal(delivery_with_credit(1, 50, 99)) == "credit_has_its_stages_value"
    expect refusal(delivery_with_credit(2, 60, 99)) == "credit_is_earned"
    expect refusal(delivery_with_credit(1, 30, by_laboratory)) == "credit_names_its_acceptance"
    for id in approved + [open] {
      expect refusal(delivery_with_credit(1, 30, none, id)) == "credit_follows_its_amendment"
    }

    // Bonn gets a share of the tests by an amendment, and credit for them without any work.
    tests = created(team.pisa.post("/amendments", proposal("transfer", pisa, [0, 1, 0], to: bonn)))
    expect refusal("""
      with closed as (update amendment set {approved_by(4)} where id = {tests}),
        taken as (insert into share values (1, 'testing', 2, 1, 0, 0, 1)),
        granted as (insert into credit (component_id, stage, institute_id, units, amount, amendment_id)
          values (1, 'testing', 2, 1, 50, {tests}))
      update share set promised = 9 where stage = 'testing'
      """)
      == "credit_starts_as_earned"

    expect refusal(delivery_with_credit(1, 30, 99)) is none
  })
}

// Approves the amendment, and lowers the agreed deliveries and one institute's promise of them.
fn cancelled(amendment: Int, institute_id: Int, units: Int) -> Sql {
  """
    with closed as (update amendment set {approved_by(4)} where id = {amendment}),
      lowered as (update work set agreed = agreed - {units} where stage = 'delivery')
    update share set promised = promised - {units}
    where stage = 'delivery' and institute_id = {institute_id}
    """
}

test "a cancellation takes just its own units, only from the spares, and earns no credit" {
  with_server(() => {
    team = set_up_team()
    _ = add_modules(team)
    _ = ship(team, pisa, "P1", 1)
    _ = agree(team, proposal("spares", bonn, [2, 0, 0]))
    scene.send_sql("""
      insert into amendment (id, component_id, kind, institute_id, delivery, testing, installation,
        value, reason, proposed_by)
      values (2, 1, 'cancel_spares', 1, 2, 0, 0, 60, 'by hand', 2),
        (3, 1, 'cancel_spares', 1, 3, 0, 0, 90, 'by hand', 2),
        (4, 1, 'cancel_spares', 2, 0, 1, 0, 50, 'by hand', 2)
      """)

    expect refusal(cancelled(3, pisa, 3)) == "agreed_covers_quantity"
    expect refusal(cancelled(2, bonn, 2)) == "promise_follows_amendments"
    expect refusal(cancelled(2, pisa, 1)) == "promise_follows_amendments"
    expect refusal("update amendment set {approved_by(4)} where id = 4")
      == "agreed_follows_amendments"
    expect refusal(cancelled(2, pisa, 2)) is none
    expect refusal(delivery_with_credit(1, 30, none, 2)) == "credit_follows_its_amendment"
  })
}

test "good units that are gone again by the commit earn no credit" {
  with_server(() => {
    team = set_up_team()
    _ = add_modules(team)
    _ = agree(team, proposal("spares", pisa, [1, 0, 0]))
    expect refusal("""
      do $$ begin
      update share set good = 11, credited = 11 where stage = 'delivery';
      update share set good = 0 where stage = 'delivery';
      insert into credit (component_id, stage, institute_id, units, amount, amendment_id)
        values (1, 'delivery', 1, 11, 330, 1);
      end $$
      """)
      == "credit_is_earned"
  })
}

fn payment(agency_id: Int, amount: Money) -> Sql {
  """
    insert into payment (agency_id, reference, amount, paid_on, recorded_by)
    values ({agency_id}, {amount.text()}, {amount}, '2027-03-01', 2)
    """
}

test "what an agency committed to and has paid is final, and it can't overpay" {
  with_server(() => {
    team = set_up_team()
    _ = add_modules(team)
    _ = created(team.coordinator.post("/agencies", `{"name":"CNRS","cash_pledge":1}`))
    _ = agree(team, proposal("cash", pisa, [1, 0, 0]))

    expect refusal(payment(1, 500)) is none
    expect refusal(payment(1, 30.01)) == "new_payment_is_owed"
    expect refusal(payment(2, 0.01)) == "new_payment_is_owed"
    expect refusal(payment(1, 30)) is none
    expect refusal("update payment set amount = 1") == "payment_changes_as_corrected"
    expect refusal("delete from payment") == "payment_is_kept"
    expect refusal("update agency set cash_pledge = 0") == "cash_pledge_is_final"
    expect refusal("delete from agency where id = 3") == "agency_is_kept"
    expect refusal("update institute set agency_id = 2 where id = 1") == "funder_is_final"
    expect refusal("""
      with raised as (update work set agreed = 11),
        added as (insert into share select 1, stage, 2, 1, 0, 0, 0, 1 from work)
      update component set quantity = 11
      """)
      == "quantity_is_final"
  })
}

fn add_payment(agency_id: Int, reference: Str) -> Sql {
  """
    insert into payment (agency_id, reference, amount, paid_on, recorded_by)
    values ({agency_id}, {reference}, 1, '2027-03-01', 2)
    """
}

fn add_batch(component_id: Int, institute_id: Int, reference: Str) -> Sql {
  """
    insert into batch (component_id, institute_id, reference, units, in_transit)
    values ({component_id}, {institute_id}, {reference}, 9, 9)
    """
}

// Rejects one of the batch's units at delivery, which changes nobody's share.
fn add_report(batch: Int, reference: Str) -> Sql {
  """
    with counted as (
      update batch set in_transit = in_transit - 1, rejected = rejected + 1 where id = {batch})
    insert into acceptance (batch_id, stage, institute_id, reference, passed, rejected, inspector_id)
    values ({batch}, 'delivery', 1, {reference}, 0, 1, 3)
    """
}

test "the database refuses a retyped reference, unless it belongs to something else" {
  with_server(() => {
    team = set_up_team()
    _ = add_modules(team)
    _ = created(team.coordinator.post("/agencies", `{"name":"CNRS","cash_pledge":1}`))
    cables = scene.modules_body(scene.all_by_pisa).replace("Module", "Cable")
    _ = created(team.coordinator.post("/components", cables))

    distinct: List<Sql> = [
      add_payment(1, "Aé"),
      add_payment(1, "AÉ"),
      add_payment(3, "aé"),
      add_batch(1, pisa, "Aé"),
      add_batch(1, pisa, "AÉ"),
      add_batch(1, bonn, "aé"),
      add_batch(2, pisa, "aé"),
      add_report(1, "Aé"),
      add_report(1, "AÉ"),
      add_report(2, "aé"),
    ]
    for statement in distinct { expect refusal(statement) is none }

    expect refusal(add_payment(1, "aé")) == "payment_reference_is_free"
    expect refusal(add_batch(1, pisa, "aé")) == "shipment_reference_is_free"
    expect refusal(add_report(1, "aé")) == "report_reference_is_free"
  })
}

// Adds a correction by the scene's coordinator. `after` is none for a void.
fn add_correction(kind: Str, entry_id: Int, before: Str, after: Str?) -> Sql {
  """
    insert into correction (kind, entry_id, reason, void, before, after, proposed_by)
    values ({kind}, {entry_id}, 'by hand', {after is none}, {before}::text::jsonb,
      {after}::text::jsonb, 2)
    """
}

test "a correction is kept as it was proposed, and only the board decides on it" {
  with_server(() => {
    team = set_up_team()
    _ = created(scene.send_payment(team, "1", 100))
    void = add_correction("payment", 1, `{"amount":100,"paid_on":"2027-03-01"}`, none)
    expect refusal(void) is none
    expect refusal(void) == "one_open_correction"
    expect refusal("update correction set reason = 'Another.'") == "correction_is_final"
    expect refusal("update correction set void = false, after = before") == "correction_is_final"
    expect refusal("update correction set status = 'approved', closed_by = 2")
      == "only_the_board_corrects"
    expect refusal("update correction set status = 'rejected', closed_by = 4") is none
    expect refusal("update correction set status = 'approved'") == "correction_is_final"
    expect refusal("delete from correction") == "correction_is_kept"
    expect refusal("""
      insert into correction (kind, entry_id, reason, void, before, status, proposed_by, closed_by)
      select kind, entry_id, reason, void, before, 'approved', 2, 4 from correction
      """)
      == "correction_starts_proposed"
  })
}

// Approves the open correction as the scene's board member, along with a statement.
fn approved_with(statement: Sql) -> Sql {
  """
    with approved as (
      update correction set status = 'approved', closed_by = 4, closed_at = now()
      where status = 'proposed')
    {statement}
    """
}

test "a payment changes only as its latest approved correction says, and never overpays" {
  with_server(() => {
    team = set_up_team()
    _ = created(scene.send_payment(team, "1", 100))
    _ = created(team.coordinator.post("/corrections", correction("payment", 1, `{"amount":500}`)))
    raise: Sql = "update payment set amount = 500 where id = 1"
    unapproved: List<Sql> = [
      raise,
      approved_with("update payment set amount = 499"),
      approved_with("update payment set amount = 500, paid_on = '2027-03-02'"),
      approved_with("update payment set amount = 500, reference = '2'"),
      approved_with("update payment set amount = 500, is_void = true"),
    ]
    for statement in unapproved { expect refusal(statement) == "payment_changes_as_corrected" }

    other = created(scene.send_payment(team, "2", 0.01))
    expect refusal(approved_with(raise)) == "corrected_payment_is_owed"
    _ = put_right(team, "payment", other)
    expect refusal(approved_with(raise)) is none

    // A correction can't be used twice, and a void is for good.
    _ = put_right(team, "payment", 1, `{"amount":100}`)
    expect refusal(raise) == "payment_changes_as_corrected"
    expect refusal("update payment set is_void = false where id = {other}")
      == "payment_changes_as_corrected"
  })
}

test "a shipment changes only as its latest approved correction says" {
  with_server(() => {
    team = set_up_team()
    _ = add_modules(team)
    batch = ship(team, pisa, "P1", 10)
    _ = created(scene.propose_correction(team, "shipment", batch, `{"units":6}`))
    lower: Sql = "update batch set units = 6, in_transit = 6"
    unapproved: List<Sql> = [
      lower,
      approved_with("update batch set units = 7, in_transit = 7"),
      approved_with("update batch set units = 6, in_transit = 0, is_void = true"),
    ]
    for statement in unapproved { expect refusal(statement) == "shipment_changes_as_corrected" }
    expect refusal(approved_with(lower)) is none

    _ = put_right(team, "shipment", batch, `{"units":10}`)
    expect refusal(lower) == "shipment_changes_as_corrected"
    _ = put_right(team, "shipment", batch)
    expect refusal("update batch set in_transit = 10") == "every_unit_is_somewhere"
    expect refusal("update batch set in_transit = 10, is_void = false")
      == "shipment_changes_as_corrected"
    expect refusal(report_by_hand(batch, "delivery", pisa, 0, rejected: 1))
      == "stock_follows_reports"
  })
}

// Approves correction 1, and gives report 4 of test_in_turns these figures and these movements. The
// batch and the shares are made to agree with them.
fn corrected_installation(rejected: Int, movements: [(Str, Int, Int)]) -> Sql {
  """
    with approved as (
        update correction set status = 'approved', closed_by = 4, closed_at = now() where id = 1),
      corrected as (update acceptance set rejected = {rejected} where id = 4),
      counted as (
        update batch set awaiting_installation = awaiting_installation - {rejected},
          rejected = rejected + {rejected}
        where id = 1),
      moved as (
        insert into movement (correction_id, batch_id, component_id, stage, institute_id, units)
        select 1, 1, 1, * from unnest({movements.map(each => each.0)}::text[],
          {movements.map(each => each.1)}::int8[], {movements.map(each => each.2)}::int8[])
        returning *)
    update share set good = good + moved.units from moved
    where share.stage = moved.stage and share.institute_id = moved.institute_id
    """
}

test "a corrected report moves the good units to just what its batch's reports then say" {
  with_server(() => {
    team = test_in_turns()
    _ = created(scene.propose_correction(team, "report", 4, `{"rejected":3}`))
    lost = [("delivery", pisa, -3), ("testing", pisa, -2), ("testing", bonn, -1)]
    miscounted: List<List<(Str, Int, Int)>> = [
      [],
      [lost[1], lost[2]],
      [lost[0], lost[1]],
      [lost[0], ("testing", pisa, -3)],
      [lost[0], ("testing", pisa, -1), ("testing", bonn, -2)],
      [lost[0], lost[1], lost[2], ("installation", bonn, 1)],
    ]
    for wrong in miscounted {
      expect refusal(corrected_installation(3, wrong)) == "correction_has_its_movements"
    }

    expect refusal(corrected_installation(3, [("delivery", bonn, -3), lost[1], lost[2]]))
      == "movement_follows_its_cause"
    expect refusal(corrected_installation(2, [("delivery", pisa, -2), lost[1]]))
      == "report_changes_as_corrected"
    expect refusal(corrected_installation(3, lost)) is none

    // Neither the correction nor its report can be used again.
    causes: List<(Int?, Int?)> = [(1, none), (none, 4)]
    for (correction_id, acceptance_id) in causes {
      expect refusal("""
        with moved as (
          insert into movement
            (correction_id, acceptance_id, batch_id, component_id, stage, institute_id, units)
          values ({correction_id}, {acceptance_id}, 1, 1, 'delivery', 1, -3))
        update share set good = good - 3 where stage = 'delivery' and institute_id = 1
        """)
        == "movement_follows_its_cause"
    }
  })
}

// Takes credit for deliveries from Pisa, with a line that names one of these causes.
fn credit_taken(units: Int, correction_id: Int?, amendment_id: Int? = none) -> Sql {
  """
    with taken as (
      insert into credit (component_id, stage, institute_id, units, amount, correction_id, amendment_id)
      values (1, 'delivery', 1, {-units}, {-30 * units}::int8, {correction_id}, {amendment_id}))
    update share set credited = credited - {units} where stage = 'delivery'
    """
}

test "credit falls only as an approved correction lists, and only once" {
  with_server(() => {
    team = set_up_team()
    _ = add_modules(team)
    batch = ship(team, pisa, "P1", 10)
    delivery = created(judge(team, batch, "delivery", pisa, 10))
    _ = created(judge(team, batch, "testing", pisa, 0, rejected: 5))
    spares = agree(team, proposal("spares", pisa, [1, 0, 0]))
    unrelated = put_right(team, "shipment", batch, `{"units":11}`).int_at("id")
    id = created(scene.propose_correction(team, "report", delivery, `{"passed":9}`))

    expect refusal("update share set credited = 9 where stage = 'delivery'")
      == "credit_is_on_the_statement"
    expect refusal(credit_taken(1, none, spares)) == "only_a_correction_takes_credit"
    expect refusal(credit_taken(1, none)) == "has_one_cause"
    expect refusal(credit_taken(1, unrelated)) == "credit_names_its_correction"
    expect refusal(credit_taken(1, id)) == "credit_names_its_correction"
    expect scene.approve_correction(team, id).status() == 200
    expect refusal(credit_taken(1, id)) == "credit_is_corrected_once"
  })
}
