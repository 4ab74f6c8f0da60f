// The batches that institutes ship to the laboratory.
import error
import json { Json }
import sql { Row }
import server/db { Page, Tx }
import server/http { Created, SignedIn }
import server/row_ids { Id }
import server/verbs { Verbs }
import ./access { Batches, Contributor }
import ./collaboration { laboratory_id }
import ./components
import ./fields { Paging, Reference }
import ./ledger
import ./queries { ListRoute }
import ./stages { Quantity, Stage }
import ./stock { Stock }

pub fn add_routes(edit router: http.Router<Text>) {
  router.query("GET /batches", list_batches)
  router.query("GET /batches/:id", show_batch)
  router.change("POST /batches", ship)
}

pub const lists: List<ListRoute> = [queries.filtered_by<Filter>("/batches")]

// `institute_id` is who shipped it, and `reference` is their own name for it. A void one has no
// stock.
pub data Batch is Json, Row {
  id: Id<Batches>,
  component_id: Int,
  institute_id: Int,
  reference: Text,
  units: Quantity,
  stock: Stock,
  recorded_at: Moment,
  is_void: Bool,
}

data Filter is http.Query { component_id: Int? = none, institute_id: Int? = none }

fn list_batches(_: SignedIn<Text>, edit tx: Tx, filter: Filter, paging: Paging) -> Page<Batch> {
  var rows = access.batches()
  if filter.component_id is some(id) { rows = rows.where("component_id = {id}") }
  if filter.institute_id is some(id) { rows = rows.where("institute_id = {id}") }
  tx.page<Batch>(rows, "id", paging.page())
}

fn show_batch(_: SignedIn<Text>, edit tx: Tx, id: Int) -> Batch {
  error.found(tx.find<Batch>(access.batches(), id))
}

data NewBatch is Json {
  component_id: Int,
  institute_id: Int,
  reference: Reference,
  units: Quantity,
}

fn ship(sender: Contributor, edit tx: Tx, new: NewBatch) -> Created<Batch> {
  if not sender.acts_for(new.institute_id) {
    fail error.forbidden("You may only record your own institute's shipments.")
  }

  _ = components.named_in_body(edit tx, new.component_id)

  // Any stage will do, since whoever takes over the tests of failed units has to replace them.
  takes_part = new.institute_id == laboratory_id or Stage.all.any(stage => {
    ledger.load(edit tx, new.component_id, stage).work.share_of(new.institute_id).promised > 0
  })

  if not takes_part {
    fail error.conflict("That institute has no pledge for this component.", code: "no_pledge")
  }

  batch = tx.execute_one<Batch>("""
    insert into {access.batches_for(sender)}
      (component_id, institute_id, reference, units, in_transit)
    select {new.component_id}, {new.institute_id}, {new.reference}, {new.units}, {new.units}
    where not exists (select 1 from {access.batches()}
      where component_id = {new.component_id} and institute_id = {new.institute_id}
        and not is_void and {fields.has_reference(new.reference)})
    on conflict (component_id, institute_id, reference) where not is_void do nothing returning *
    """)
    else fail error.conflict("That shipment is already recorded.", code: "reference_taken")
  Created(batch)
}
