// Why an amendment is refused. A proposal has to pass `check_request` and then `check_terms`, and
// its approval has to pass `check_terms` again. Callers get the first refusal that applies, so the
// order of those two functions' lines is part of the API.
import error
import sql { Row }
import server/db { Tx }
import server/row
import ./access { Amendments, Contributor }
import ./amendments { Terms }
import ./collaboration
import ./components { Component }
import ./ledger { Change, LoadedStage }
import ./money
import ./stages { Stage, StageUnits, max_units }
import ./work { Share }

// Fails with 400 or 403, or returns the component that the terms name.
pub fn check_request(edit tx: Tx, proposer: Contributor, terms: Terms) -> Component {
  error.check(
    terms.as_change() is not none,
    "A transfer needs another institute as its to_institute_id, and no other kind may have one.",
  )
  is_party = proposer.acts_for(terms.institute_id)
    or (terms.to_institute_id is some(to) and proposer.acts_for(to))
  if not is_party {
    fail error.forbidden("Your institute has no part in that amendment.")
  }

  error.check(terms.units != StageUnits {}, "An amendment needs at least one unit.")
  component = components.named_in_body(edit tx, terms.component_id)
  collaboration.check_member(edit tx, terms.institute_id)
  if terms.to_institute_id is some(to) { collaboration.check_member(edit tx, to) }
  component
}

pub type Occasion = proposal | approval(amendment_id: Int)

// Fails unless the amendment could take effect now. Returns the stages that it was checked against,
// and saves nothing.
pub fn check_terms(
  edit tx: Tx,
  component: Component,
  terms: Terms,
  in_addition_to: Int?,
  occasion: Occasion,
) -> [LoadedStage; 3] {
  // A repeat is told that it's one, and not that its units have gone.
  if occasion is :proposal { check_is_no_repeat(twins_of(edit tx, terms), in_addition_to) }

  by_stage = ledger.load_all(edit tx, terms.component_id)
  change = terms.change()

  // Too few spares at any stage come before too few unfinished units at an earlier one.
  if terms.kind == :cancel_spares {
    for loaded in by_stage { check_enough_spares(loaded, terms.units.at(loaded.stage)) }
  }

  for loaded in by_stage {
    agreed = check_enough_unfinished(loaded, change, terms.units.at(loaded.stage))
    check_size(component, agreed)
  }

  if occasion is :approval(id) { check_no_twin_came_first(edit tx, id, terms, in_addition_to) }
  check_units_in_transit(edit tx, by_stage[Int(Stage.delivery)], change, terms.units.delivery)
  by_stage
}

// ## Repeats

fn with_terms(terms: Terms) -> sql.Rows<Amendments> {
  access.amendments().where("""
    component_id = {terms.component_id} and kind = {terms.kind}
      and institute_id = {terms.institute_id}
      and to_institute_id is not distinct from {terms.to_institute_id}
      and delivery = {terms.units.delivery} and testing = {terms.units.testing}
      and installation = {terms.units.installation}
    """)
}

// The open and the approved amendments with a proposal's terms. Only an earlier build could store
// several open ones.
data Twins is Row { first_open: Int?, latest_approved: Int? }

fn twins_of(edit tx: Tx, terms: Terms) -> Twins {
  row.required(tx.one<Twins>("""
    select min(id) filter (where status = 'proposed') as first_open,
      max(id) filter (where status = 'approved') as latest_approved
    from {with_terms(terms)}
    """))
}

fn check_is_no_repeat(twins: Twins, in_addition_to: Int?) {
  claim succeeds == (twins.first_open is none and in_addition_to == twins.latest_approved)

  if twins.first_open is some(id) {
    fail error.conflict(
      "That repeats amendment {id}. The board has yet to decide on it.",
      code: "already_proposed",
    )
  }

  if in_addition_to == twins.latest_approved { return }
  id = twins.latest_approved else fail error.bad_request(
    "No approved amendment has those terms, so leave out in_addition_to."
  )
  fail error.conflict(
    "That repeats amendment {id}. To ask for a second lot, set in_addition_to to {id}.",
    code: "already_proposed",
  )
}

// Of the repeats that an earlier build left open, only one can be approved. Unlike `twins_of`, this
// asks only for approved amendments, which have an index of their own.
fn check_no_twin_came_first(edit tx: Tx, id: Int, terms: Terms, in_addition_to: Int?) {
  latest_approved =
    tx.one<Int?>("select max(id) from {with_terms(terms)} where status = 'approved' and id <> {id}")
  if in_addition_to != row.required(latest_approved) {
    fail error.conflict("That repeats an amendment that's already approved.")
  }
}

// ## Numbers of units

fn check_enough_spares(loaded: LoadedStage, cancelled: Size) {
  if cancelled > loaded.work.spares() {
    fail error.conflict(
      "The component has fewer than {cancelled} spares at {loaded.stage}.",
      code: "too_few_spares",
    )
  }
}

// Returns the stage's agreed number after the change.
fn check_enough_unfinished(loaded: LoadedStage, change: Change, units: Size) -> Size {
  claim fails == (loaded.amended(change, units) is none)

  after = loaded.amended(change, units) else fail error.conflict(
    "The institute has fewer than {units} unfinished units at {loaded.stage}.",
    code: "not_unfinished",
  )
  after.agreed
}

// Spares can't take a component past the limits that it had when it was added.
fn check_size(component: Component, agreed: Size) {
  if agreed > max_units or not money.is_affordable(component.unit_value, agreed) {
    fail error.conflict("That many spares would make the component too large.", code: "too_large")
  }
}

// ## Units in transit

// This is no part of the ledger's rules, because a correction replays those, and an approved
// amendment has to stand whatever turns out to have been shipped.
fn check_units_in_transit(edit tx: Tx, deliveries: LoadedStage, change: Change, units: Size) {
  // Whoever gives up deliveries is checked, against its own shipments of this component.
  claim every id: Int {
    if succeeds and change.direction_for(id) * units < 0 {
      any units_in_transit(_, component_id, shipper) returned shipped {
        component_id == deliveries.component_id
          and shipper == id
          and any check_promise_covers_transit(share, given_up, in_transit) returned _ {
            share == deliveries.work.share_of(id) and given_up == units and in_transit == shipped
          }
      }
    }
  }

  (:transfer(giver, _) | :cash(giver) | :cancel_spares(giver)) = change else return
  if units == 0 { return }
  in_transit = units_in_transit(edit tx, deliveries.component_id, giver)
  check_promise_covers_transit(deliveries.work.share_of(giver), units, in_transit)
}

fn units_in_transit(edit tx: Tx, component_id: Int, institute_id: Int) -> Size {
  row.required(tx.one<Size>("""
    select coalesce(sum(in_transit), 0)::bigint from {access.batches()}
    where component_id = {component_id} and institute_id = {institute_id}
    """))
}

fn check_promise_covers_transit(share: Share, given_up: Size, in_transit: Size) {
  claim fails == (share.promised - given_up < share.good + in_transit)

  // However many of those in transit pass, they earn all that they would have.
  claim every passed in 0..=in_transit {
    if succeeds {
      Share { ..share, promised: share.promised - given_up }.credited_with(passed)
        == share.credited_with(passed)
    }
  }

  if in_transit > share.promised - given_up - share.good {
    fail error.conflict(
      "The institute has {in_transit} in transit, and not all would then earn credit.",
      code: "units_in_transit",
    )
  }
}
