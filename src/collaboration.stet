// The funding agencies.
import error
import json { Json }
import sql { Row }
import server/db { Tx }
import server/http { Created, Staff }
import server/row_ids { Id }
import server/verbs { Verbs }
import ./access { Agencies }
import ./fields { Name }
import ./money { Amount }

pub fn add_routes(edit router: http.Router<Text>) { router.change("POST /agencies", add_agency) }

// `cash_pledge` is the part of the agency's share that it agreed to pay in cash from the start.
data NewAgency is Json { name: Name, cash_pledge: Amount = 0 }
data Agency is Json, Row { id: Id<Agencies>, name: Text, cash_pledge: Amount }

fn add_agency(staff: Staff<Text>, edit tx: Tx, new: NewAgency) -> Created<Agency> {
  agency = tx.execute_one<Agency>("""
    insert into {access.agencies_to_add(staff)} (name, cash_pledge)
    values ({new.name}, {new.cash_pledge}) on conflict (name) do nothing returning *
    """)
    else fail error.conflict("Another agency has that name.", code: "name_taken")
  Created(agency)
}
