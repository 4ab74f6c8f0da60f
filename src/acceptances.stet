// The laboratory's verdicts on batches, which are what earns credit.
import error
import json { Json }
import sql { Row }
import server/db { Page, Tx }
import server/http { Created, SignedIn }
import server/row_ids { Id }
import server/verbs { Verbs }
import ./access { Acceptances, Inspector }
import ./batches { Batch }
import ./fields { Paging, Reference }
import ./inspection { BatchState, Lot, Tested }
import ./ledger
import ./queries { ListRoute }
import ./stages { Stage, Units }
import ./work { Work }

pub fn add_routes(edit router: http.Router<Text>) {
  router.query("GET /batches/:batch_id/acceptances", list_acceptances)
  router.change("POST /batches/:batch_id/acceptances", inspect)
}

pub const lists: List<ListRoute> = [queries.unfiltered("/batches/:batch_id/acceptances")]

// `institute_id` is who did the stage's work, and `reference` names the laboratory's report.
pub data Acceptance is Json, Row {
  id: Id<Acceptances>,
  batch_id: Int,
  stage: Stage,
  institute_id: Int,
  reference: Text,
  passed: Units,
  rejected: Units,
  inspector_id: Int,
  recorded_at: Moment,
  is_void: Bool,
}

fn list_acceptances(
  _: SignedIn<Text>,
  edit tx: Tx,
  batch_id: Int,
  paging: Paging,
) -> Page<Acceptance> {
  _ = error.found(tx.find<Batch>(access.batches(), batch_id))
  tx.page<Acceptance>(access.acceptances().where("batch_id = {batch_id}"), "id", paging.page())
}

// `institute_id` has no default, because the shipper may have handed the stage to someone else.
data Verdict is Json {
  stage: Stage,
  institute_id: Int,
  reference: Reference,
  passed: Units = 0,
  rejected: Units = 0,
} where passed + rejected > 0, "must pass or reject at least one unit"

fn inspect(
  inspector: Inspector,
  edit tx: Tx,
  batch_id: Int,
  verdict: Verdict,
) -> Created<Acceptance> {
  // The ledger only gets the units that the verdict passed, for the batch's component and the stage
  // and the institute that it names, and once that batch was found to have them waiting.
  claim before ledger.accept(_, loaded, institute_id, units, _) {
    loaded.stage == verdict.stage
      and institute_id == verdict.institute_id
      and units == verdict.passed
      and any Tx.find_for_update<Batch>(_, _, _) returned some(locked) {
        loaded.component_id == locked.component_id
          and units + verdict.rejected <= locked.stock.awaiting(verdict.stage)
      }
  }

  claim ledger.accept.calls.size <= 1
  claim if succeeds { ledger.accept returned _ }

  batch_rows = access.batches_to_inspect(inspector)
  batch = error.found(tx.find_for_update<Batch>(batch_rows, batch_id))
  if batch.is_void {
    fail error.conflict("That batch is void.", code: "batch_is_void")
  }

  loaded = ledger.load(edit tx, batch.component_id, verdict.stage)
  check_worker(loaded.work, batch, verdict)

  acceptance = tx.execute_one<Acceptance>("""
    insert into {access.acceptances_for(inspector)}
      (batch_id, stage, institute_id, reference, passed, rejected, inspector_id)
    select {batch_id}, {verdict.stage}, {verdict.institute_id}, {verdict.reference},
      {verdict.passed}, {verdict.rejected}, {inspector.person.id}
    where not exists (select 1 from {access.acceptances()}
      where batch_id = {batch_id} and stage = {verdict.stage} and not is_void
        and {fields.has_reference(verdict.reference)})
    on conflict (batch_id, stage, reference) where not is_void do nothing returning *
    """)
    else fail error.conflict("That report is already recorded.", code: "reference_taken")

  after = batch.stock.inspected(verdict.stage, verdict.passed, verdict.rejected)
    else fail error.conflict(
      "Only {batch.stock.awaiting(verdict.stage)} of the batch's units await {verdict.stage}.",
      code: "too_few_units",
    )
  inspected = Batch { ..copy batch, stock: after }
  tx.save(batch_rows, batch, inspected)

  ledger.accept(edit tx, loaded, verdict.institute_id, verdict.passed, acceptance.id.value)
  if verdict.rejected > 0 { write_off(edit tx, inspected, acceptance) }
  Created(acceptance)
}

// A batch's units can only pass a stage once, so naming the wrong institute would cost the right
// one its credit.
fn check_worker(work: Work, batch: Batch, verdict: Verdict) {
  if inspection.may_work(work, verdict.stage, batch.institute_id, verdict.institute_id) { return }
  if verdict.stage == :delivery {
    fail error.conflict("A delivery is the work of the batch's shipper.", code: "not_the_shipper")
  }

  fail error.conflict("That institute has no pledge for {verdict.stage}.", code: "no_pledge")
}

// Rejected units stop counting as good at the stages that they had passed. `batch` is as the report
// has left it.
fn write_off(edit tx: Tx, batch: Batch, report: Acceptance) {
  // Only a rejection at installation reaches the testers, so no other has to read them.
  lots = if report.stage == :installation { tested_lots(edit tx, report.batch_id) } else { [] }
  var state = BatchState {
    shipper_id: batch.institute_id,
    stock: batch.stock,
    tested: Tested.of(lots),
  }

  for loss in state.take_rejected(report.stage, report.rejected) {
    loaded = ledger.load(edit tx, batch.component_id, loss.stage)
    ledger.write_off(edit tx, loaded, loss.institute_id, loss.units, report.id.value)
  }
}

fn tested_lots(edit tx: Tx, batch_id: Int) -> List<Lot> {
  tx.all<Lot>("""
    select institute_id, passed as units from {access.acceptances()}
    where batch_id = {batch_id} and stage = {Stage.testing} and not is_void order by id
    """)
}
