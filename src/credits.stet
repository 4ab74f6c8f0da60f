// The statement of the credit that has been granted, which ledger.stet writes.
import json { Json }
import sql { Row }
import server/db { Page, Tx }
import server/http { SignedIn }
import server/verbs { Verbs }
import ./access
import ./fields { Paging }
import ./money { Money }
import ./queries { ListRoute }
import ./stages { Stage }

pub fn add_routes(edit router: http.Router<Text>) { router.query("GET /credits", list_credits) }

pub const lists: List<ListRoute> = [queries.filtered_by<Filter>("/credits")]

// It comes from an acceptance, an amendment that let accepted spares count, or a correction. Only a
// correction's can be negative.
data Credit is Json, Row {
  id: Int,
  institute_id: Int,
  component_id: Int,
  stage: Stage,
  units: Int,
  amount: Money,
  acceptance_id: Int?,
  amendment_id: Int?,
  correction_id: Int?,
  granted_at: Moment,
}

data Filter is http.Query { institute_id: Int? = none, component_id: Int? = none }

fn list_credits(_: SignedIn<Text>, edit tx: Tx, filter: Filter, paging: Paging) -> Page<Credit> {
  var rows = access.credits()
  if filter.institute_id is some(id) { rows = rows.where("institute_id = {id}") }
  if filter.component_id is some(id) { rows = rows.where("component_id = {id}") }
  tx.page<Credit>(rows, "id", paging.page())
}
