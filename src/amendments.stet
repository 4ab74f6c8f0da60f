// Changes to who owes what. An amendment has no effect until the board approves it.
import error
import format
import json { Json }
import sql { Row }
import server/db { Page, Tx }
import server/http { Created, SignedIn }
import server/row
import server/row_ids { Id }
import server/verbs { Verbs }
import ./access { Amendments, Board, Contributor }
import ./collaboration
import ./components { Component }
import ./decisions { Decidable, Open, Progress, Reason, Status }
import ./fields { Paging }
import ./ledger { Change }
import ./money { Money }
import ./queries { ListRoute }
import ./stages { Stage, StageUnits, max_units }
import ./work { Share }

pub fn add_routes(edit router: http.Router<Text>) {
  router.query("GET /amendments", list_amendments)
  router.query("GET /amendments/:id", show_amendment)
  router.change("POST /amendments", propose)
  router.change("POST /amendments/:id/approve", approve)
  router.change("POST /amendments/:id/reject", reject)
  router.change("POST /amendments/:id/withdraw", withdraw)
}

pub const lists: List<ListRoute> = [queries.filtered_by<Filter>("/amendments")]

pub type Kind = transfer | cash | spares | cancel_spares
pub Kind is Json
pub Kind is Row

// `institute_id` is the one that gives up the units, or for new spares, their supplier.
// `in_addition_to` asks for a second lot, by naming the latest approved amendment with these terms.
data Proposal is Json {
  component_id: Int,
  kind: Kind,
  institute_id: Int,
  to_institute_id: Int? = none,
  units: StageUnits,
  reason: Reason,
  in_addition_to: Int? = none,
}

// This is apart so that it's shown as null, while an amendment's other empty fields are left out.
data Addition is Row { in_addition_to: Int? }
Addition is Json { writes_null = true }

// `value` is what the units are worth at their stages.
data Amendment is Json, Row {
  id: Id<Amendments>,
  component_id: Int,
  kind: Kind,
  institute_id: Int,
  to_institute_id: Int?,
  units: StageUnits,
  value: Money,
  reason: Text,
  addition: format.Flat<Addition>,
  progress: format.Flat<Progress>,
}

Amendment is Decidable {
  Table = Amendments
  noun = "amendment"
  noun_with_article = "an amendment"
  fn progress(self) -> Progress { @progress.value }
}

data Filter is http.Query { component_id: Int? = none, status: Status? = none }

fn list_amendments(
  _: SignedIn<Text>,
  edit tx: Tx,
  filter: Filter,
  paging: Paging,
) -> Page<Amendment> {
  var rows = access.amendments()
  if filter.component_id is some(id) { rows = rows.where("component_id = {id}") }
  if filter.status is some(status) { rows = rows.where("status = {status}") }
  tx.page<Amendment>(rows, "id", paging.page())
}

fn show_amendment(_: SignedIn<Text>, edit tx: Tx, id: Int) -> Amendment {
  error.found(tx.find<Amendment>(access.amendments(), id))
}

fn propose(proposer: Contributor, edit tx: Tx, new: Proposal) -> Created<Amendment> {
  change = change_of(new.kind, new.institute_id, new.to_institute_id)
  is_party = proposer.acts_for(new.institute_id)
    or (new.to_institute_id is some(to) and proposer.acts_for(to))
  if not is_party {
    fail error.forbidden("Your institute has no part in that amendment.")
  }

  error.check(new.units != StageUnits {}, "An amendment needs at least one unit.")
  component = components.named_in_body(edit tx, new.component_id)
  collaboration.check_member(edit tx, new.institute_id)
  if new.to_institute_id is some(to) { collaboration.check_member(edit tx, to) }

  // This comes first, so that a repeat is told that it's one, and not that its units have gone.
  check_is_no_repeat(twins_of(edit tx, new), new.in_addition_to)

  // Trying it out keeps an impossible amendment from reaching the board.
  if new.kind == :cancel_spares { check_spares(edit tx, new.component_id, new.units) }
  var value: Money = 0
  for stage in Stage.all {
    loaded = ledger.load(edit tx, new.component_id, stage)
    after = loaded.amended(change, new.units.at(stage))
    check_size(component, after.agreed)
    value += loaded.unit_value * new.units.at(stage)
  }

  deliveries = ledger.load(edit tx, new.component_id, :delivery)
  check_shipments(edit tx, deliveries, change, new.units.delivery)

  Created(row.required(tx.execute_one<Amendment>("""
    insert into {access.amendments_for(proposer)} (component_id, kind, institute_id,
      to_institute_id, delivery, testing, installation, value, reason, in_addition_to, proposed_by)
    values ({new.component_id}, {new.kind}, {new.institute_id}, {new.to_institute_id},
      {new.units.delivery}, {new.units.testing}, {new.units.installation}, {value}, {new.reason},
      {new.in_addition_to}, {proposer.person.id})
    returning *
    """)))
}

// The open and the approved amendments with a proposal's terms. Only an earlier build could store
// several open ones.
data Twins is Row { first_open: Int?, latest_approved: Int? }

// An amendment has no reference, so it's known by its terms, whoever sends it and for whatever
// reason.
fn twins_of(edit tx: Tx, new: Proposal) -> Twins {
  row.required(tx.one<Twins>("""
    select min(id) filter (where status = 'proposed') as first_open,
      max(id) filter (where status = 'approved') as latest_approved
    from {access.amendments()}
    where component_id = {new.component_id} and kind = {new.kind}
      and institute_id = {new.institute_id}
      and to_institute_id is not distinct from {new.to_institute_id}
      and delivery = {new.units.delivery} and testing = {new.units.testing}
      and installation = {new.units.installation}
    """))
}

fn check_is_no_repeat(twins: Twins, in_addition_to: Int?) {
  claim succeeds == (twins.first_open is none and in_addition_to == twins.latest_approved)

  if twins.first_open is some(id) {
    fail error.conflict(
      "That repeats amendment {id}. The board has yet to decide on it.",
      code: "already_proposed",
    )
  }

  if in_addition_to == twins.latest_approved { return }
  id = twins.latest_approved else fail error.bad_request(
    "No approved amendment has those terms, so leave out in_addition_to."
  )
  fail error.conflict(
    "That repeats amendment {id}. To ask for a second lot, set in_addition_to to {id}.",
    code: "already_proposed",
  )
}

pub fn change_of(kind: Kind, institute: Int, receiver: Int?) -> Change {
  match (kind, receiver) {
    (:transfer, some(to)) if to != institute => :transfer(institute, to)
    (:cash, none) => :cash(institute)
    (:spares, none) => :spares(institute)
    (:cancel_spares, none) => :cancel_spares(institute)
    else => fail error.bad_request(
      "A transfer needs another institute as its to_institute_id, and no other kind may have one."
    )
  }
}

spec fn Amendment.describes(self, change: Change) -> Bool {
  match change {
    :transfer(from, to) => @kind == :transfer and @institute_id == from and @to_institute_id == to
    :cash(giver) => @kind == :cash and @institute_id == giver
    :spares(supplier) => @kind == :spares and @institute_id == supplier
    :cancel_spares(giver) => @kind == :cancel_spares and @institute_id == giver
  }
}

// The ledger would refuse these too, but a stage at a time, and as too few unfinished units.
fn check_spares(edit tx: Tx, component_id: Int, cancelled: StageUnits) {
  for stage in Stage.all {
    spares = ledger.load(edit tx, component_id, stage).work.spares()
    if cancelled.at(stage) > spares {
      fail error.conflict(
        "The component has fewer than {cancelled.at(stage)} spares at {stage}.",
        code: "too_few_spares",
      )
    }
  }
}

// Spares can't take a component past the limits that it had when it was added.
fn check_size(component: Component, agreed: Size) {
  if agreed > max_units or not money.is_affordable(component.unit_value, agreed) {
    fail error.conflict("That many spares would make the component too large.", code: "too_large")
  }
}

// This is no part of the ledger's rules, because a correction replays those, and an approved
// amendment has to stand whatever turns out to have been shipped.
fn check_shipments(edit tx: Tx, deliveries: ledger.LoadedStage, change: Change, units: Size) {
  // Whoever gives up deliveries is checked, against its own shipments of this component.
  claim every id: Int {
    if succeeds and change.direction_for(id) * units < 0 {
      any units_in_transit(_, component_id, shipper) returned shipped {
        component_id == deliveries.component_id
          and shipper == id
          and any check_promise(share, given_up, in_transit) returned _ {
            share == deliveries.work.share_of(id) and given_up == units and in_transit == shipped
          }
      }
    }
  }

  (:transfer(giver, _) | :cash(giver) | :cancel_spares(giver)) = change else return
  if units == 0 { return }
  in_transit = units_in_transit(edit tx, deliveries.component_id, giver)
  check_promise(deliveries.work.share_of(giver), units, in_transit)
}

fn units_in_transit(edit tx: Tx, component_id: Int, institute_id: Int) -> Size {
  row.required(tx.one<Size>("""
    select coalesce(sum(in_transit), 0)::bigint from {access.batches()}
    where component_id = {component_id} and institute_id = {institute_id}
    """))
}

fn check_promise(share: Share, given_up: Size, in_transit: Size) {
  claim fails == (share.promised - given_up < share.good + in_transit)

  // However many of those in transit pass, they earn all that they would have.
  claim every passed in 0..=in_transit {
    if succeeds {
      Share { ..share, promised: share.promised - given_up }.credited_with(passed)
        == share.credited_with(passed)
    }
  }

  if in_transit > share.promised - given_up - share.good {
    fail error.conflict(
      "The institute has {in_transit} in transit, and not all would then earn credit.",
      code: "units_in_transit",
    )
  }
}

// The work may have gone on since the proposal, so this applies all of it or fails.
fn approve(member: Board, edit tx: Tx, id: Int) -> Amendment {
  // The ledger is only changed as the amendment says, and once this member has approved it.
  claim before ledger.amend(_, loaded, change, units, cause) {
    cause == id
      and any Open<Amendment>.close(closed, _, status, by, _) returned approved {
        closed.id == id
          and status == :approved
          and by == member.person.id
          and approved.describes(change)
          and loaded.component_id == approved.component_id
          and units == approved.units.at(loaded.stage)
      }
  }

  // No stage is left out, or changed twice.
  claim every stage: Stage {
    if succeeds {
      any ledger.amend(_, loaded, _, _, _) returned _ { loaded.stage == stage }
    }
  }

  claim ledger.amend.calls.size <= 3

  // No approval skips the check of what's in transit.
  claim if succeeds {
    any check_shipments(_, loaded, change, units) returned _ {
      loaded.component_id == result.component_id
        and loaded.stage == :delivery
        and result.describes(change)
        and units == result.units.delivery
    }
  }

  open = Open<Amendment>.find(edit tx, access.amendments_to_decide(member), id)
  amendment = open.close(edit tx, :approved, member.person.id, also: "turn = nextval('turns')")
  component = tx.find<Component>(access.components(), amendment.component_id)
    else panic("an amendment refers to its component")
  change = change_of(amendment.kind, amendment.institute_id, amendment.to_institute_id)
  if amendment.kind == :cancel_spares {
    check_spares(edit tx, amendment.component_id, amendment.units)
  }

  deliveries = ledger.load(edit tx, amendment.component_id, :delivery)
  for stage in Stage.all {
    loaded = ledger.load(edit tx, amendment.component_id, stage)
    after = ledger.amend(edit tx, loaded, change, amendment.units.at(stage), id)
    check_size(component, after.agreed)
  }

  // The database would only refuse an earlier build's repeat at the commit, and that comes first.
  tx.execute("set constraints all immediate")
  check_shipments(edit tx, deliveries, change, amendment.units.delivery)
  amendment
}

fn reject(member: Board, edit tx: Tx, id: Int) -> Amendment {
  open = Open<Amendment>.find(edit tx, access.amendments_to_decide(member), id)
  open.close(edit tx, :rejected, member.person.id)
}

fn withdraw(proposer: Contributor, edit tx: Tx, id: Int) -> Amendment {
  decisions.withdraw<Amendment>(edit tx, access.amendments_for(proposer), id, proposer.person)
}
