// Changes to who owes what. An amendment has no effect until the board approves it, and
// amendment_checks.stet says when one is refused.
import error
import format
import json { Json }
import sql { Row }
import server/db { Page, Tx }
import server/http { Created, SignedIn }
import server/row
import server/row_ids { Id }
import server/verbs { Verbs }
import ./access { Amendments, Board, Contributor }
import ./amendment_checks
import ./components { Component }
import ./decisions { Decidable, Open, Progress, Reason, Status }
import ./fields { Paging }
import ./ledger { Change }
import ./money { Money }
import ./queries { ListRoute }
import ./stages { Stage, StageUnits }

pub fn add_routes(edit router: http.Router<Text>) {
  router.query("GET /amendments", list_amendments)
  router.query("GET /amendments/:id", show_amendment)
  router.change("POST /amendments", propose)
  router.change("POST /amendments/:id/approve", approve)
  router.change("POST /amendments/:id/reject", reject)
  router.change("POST /amendments/:id/withdraw", withdraw)
}

pub const lists: List<ListRoute> = [queries.filtered_by<Filter>("/amendments")]

pub type Kind = transfer | cash | spares | cancel_spares
pub Kind is Json
pub Kind is Row

// An amendment has no reference, so it's known by these, whoever sends it and for whatever reason.
// `institute_id` is the one that gives up the units, or for new spares, their supplier.
pub data Terms is Json, Row {
  component_id: Int,
  kind: Kind,
  institute_id: Int,
  to_institute_id: Int?,
  units: StageUnits,
}

// Returns none if the kind doesn't go with those institutes.
pub fn Terms.as_change(self) -> Change? {
  match (@kind, @to_institute_id) {
    (:transfer, some(to)) if to != @institute_id => :transfer(@institute_id, to)
    (:cash, none) => :cash(@institute_id)
    (:spares, none) => :spares(@institute_id)
    (:cancel_spares, none) => :cancel_spares(@institute_id)
    else => none
  }
}

pub fn Terms.change(self) -> Change {
  @as_change() else panic("a proposal whose kind and institutes don't agree is refused")
}

spec fn Terms.describes(self, change: Change) -> Bool {
  match change {
    :transfer(from, to) => @kind == :transfer and @institute_id == from and @to_institute_id == to
    :cash(giver) => @kind == :cash and @institute_id == giver
    :spares(supplier) => @kind == :spares and @institute_id == supplier
    :cancel_spares(giver) => @kind == :cancel_spares and @institute_id == giver
  }
}

// `in_addition_to` asks for a second lot, by naming the latest approved amendment with these terms.
data Proposal is Json {
  component_id: Int,
  kind: Kind,
  institute_id: Int,
  to_institute_id: Int? = none,
  units: StageUnits,
  reason: Reason,
  in_addition_to: Int? = none,
}

// This is apart so that it's shown as null, while an amendment's other empty fields are left out.
data Addition is Row { in_addition_to: Int? }
Addition is Json { writes_null = true }

// `value` is what the units are worth at their stages.
data Amendment is Json, Row {
  id: Id<Amendments>,
  terms: format.Flat<Terms>,
  value: Money,
  reason: Text,
  addition: format.Flat<Addition>,
  progress: format.Flat<Progress>,
}

Amendment is Decidable {
  Table = Amendments
  noun = "amendment"
  noun_with_article = "an amendment"
  fn progress(self) -> Progress { @progress.value }
}

data Filter is http.Query { component_id: Int? = none, status: Status? = none }

fn list_amendments(
  _: SignedIn<Text>,
  edit tx: Tx,
  filter: Filter,
  paging: Paging,
) -> Page<Amendment> {
  var rows = access.amendments()
  if filter.component_id is some(id) { rows = rows.where("component_id = {id}") }
  if filter.status is some(status) { rows = rows.where("status = {status}") }
  tx.page<Amendment>(rows, "id", paging.page())
}

fn show_amendment(_: SignedIn<Text>, edit tx: Tx, id: Int) -> Amendment {
  error.found(tx.find<Amendment>(access.amendments(), id))
}

fn propose(proposer: Contributor, edit tx: Tx, new: Proposal) -> Created<Amendment> {
  Proposal { component_id, kind, institute_id, to_institute_id, units, .. } = new
  terms = Terms { component_id, kind, institute_id, to_institute_id, units }
  component = amendment_checks.check_request(edit tx, proposer, terms)
  by_stage = amendment_checks.check_terms(edit tx, component, terms, new.in_addition_to, :proposal)

  var value: Money = 0
  for loaded in by_stage { value += loaded.unit_value * units.at(loaded.stage) }

  Created(row.required(tx.execute_one<Amendment>("""
    insert into {access.amendments_for(proposer)} (component_id, kind, institute_id,
      to_institute_id, delivery, testing, installation, value, reason, in_addition_to, proposed_by)
    values ({component_id}, {kind}, {institute_id}, {to_institute_id},
      {units.delivery}, {units.testing}, {units.installation}, {value}, {new.reason},
      {new.in_addition_to}, {proposer.person.id})
    returning *
    """)))
}

// The work may have gone on since the proposal, so this applies all of it or fails.
fn approve(member: Board, edit tx: Tx, id: Int) -> Amendment {
  // The ledger is only changed as the amendment says, and once this member has approved it.
  claim before ledger.amend(_, loaded, change, units, cause) {
    cause == id
      and any Open<Amendment>.close(closed, _, status, by, _) returned approved {
        closed.id == id
          and status == :approved
          and by == member.person.id
          and approved.terms.value.describes(change)
          and loaded.component_id == approved.terms.value.component_id
          and units == approved.terms.value.units.at(loaded.stage)
      }
  }

  // No stage is left out, or changed twice.
  claim every stage: Stage {
    if succeeds {
      any ledger.amend(_, loaded, _, _, _) returned _ { loaded.stage == stage }
    }
  }

  claim ledger.amend.calls.size <= 3

  // No approval skips the check of what's in transit.
  claim if succeeds {
    any amendment_checks.check_units_in_transit(_, loaded, change, units) returned _ {
      loaded.component_id == result.terms.value.component_id
        and loaded.stage == :delivery
        and result.terms.value.describes(change)
        and units == result.terms.value.units.delivery
    }
  }

  open = Open<Amendment>.find(edit tx, access.amendments_to_decide(member), id)
  amendment = open.close(edit tx, :approved, member.person.id, also: "turn = nextval('turns')")
  terms = amendment.terms.value
  component = tx.find<Component>(access.components(), terms.component_id)
    else panic("an amendment refers to its component")
  in_addition_to = amendment.addition.value.in_addition_to
  by_stage = amendment_checks.check_terms(edit tx, component, terms, in_addition_to, :approval(id))
  for stage in Stage.all {
    ledger.amend(edit tx, by_stage[Int(stage)], terms.change(), terms.units.at(stage), id)
  }

  amendment
}

fn reject(member: Board, edit tx: Tx, id: Int) -> Amendment {
  open = Open<Amendment>.find(edit tx, access.amendments_to_decide(member), id)
  open.close(edit tx, :rejected, member.person.id)
}

fn withdraw(proposer: Contributor, edit tx: Tx, id: Int) -> Amendment {
  decisions.withdraw<Amendment>(edit tx, access.amendments_for(proposer), id, proposer.person)
}
