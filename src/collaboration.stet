// The funding agencies, and the institutes that they fund.
import error
import json { Json }
import sql { Row }
import server/db { Page, Tx }
import server/http { Created, SignedIn }
import server/row_ids { Id }
import server/verbs { Verbs }
import ./access { Agencies, Coordinator, Institutes }
import ./fields { Name, Paging }
import ./money { Amount }
import ./queries { ListRoute }

// The host laboratory is listed as an institute, so that it can ship and work on the units that
// cash pays for. It has no agency, promises nothing and earns nothing.
pub const laboratory_id = 0

pub fn add_routes(edit router: http.Router<Text>) {
  router.query("GET /agencies", list_agencies)
  router.change("POST /agencies", add_agency)
  router.query("GET /institutes", list_institutes)
  router.change("POST /institutes", add_institute)
}

pub const lists: List<ListRoute> = [
  queries.unfiltered("/agencies"),
  queries.unfiltered("/institutes"),
]

// `cash_pledge` is the part of the agency's share that it agreed to pay in cash from the start.
data NewAgency is Json { name: Name, cash_pledge: Amount = 0 }
data Agency is Json, Row { id: Id<Agencies>, name: Text }

fn list_agencies(_: SignedIn<Text>, edit tx: Tx, paging: Paging) -> Page<Agency> {
  tx.page<Agency>(access.agencies(), "id", paging.page())
}

fn add_agency(coordinator: Coordinator, edit tx: Tx, new: NewAgency) -> Created<Agency> {
  agency = tx.execute_one<Agency>("""
    insert into {access.agencies_for(coordinator)} (name, cash_pledge)
    values ({new.name}, {new.cash_pledge}) on conflict (name) do nothing returning id, name
    """)
    else fail error.conflict("Another agency has that name.", code: "name_taken")
  Created(agency)
}

data NewInstitute is Json { name: Name, agency_id: Int }
data Institute is Json, Row { id: Id<Institutes>, name: Text, agency_id: Int? }

fn list_institutes(_: SignedIn<Text>, edit tx: Tx, paging: Paging) -> Page<Institute> {
  tx.page<Institute>(access.institutes(), "id", paging.page())
}

fn add_institute(coordinator: Coordinator, edit tx: Tx, new: NewInstitute) -> Created<Institute> {
  _ = error.check_field(
    "agency_id",
    tx.find<Agency>(access.agencies(), new.agency_id),
    "isn't an agency's id",
  )

  institute = tx.execute_one<Institute>("""
    insert into {access.institutes_for(coordinator)} (name, agency_id)
    values ({new.name}, {new.agency_id}) on conflict (name) do nothing returning *
    """)
    else fail error.conflict("Another institute has that name.", code: "name_taken")
  Created(institute)
}

// Fails with 400 unless this is an institute that an agency funds.
pub fn check_member(edit tx: Tx, id: Int) {
  error.check(
    id != laboratory_id and tx.find<Institute>(access.institutes(), id) is not none,
    "No member institute has the id {id}.",
    code: "unknown_institute",
  )
}
