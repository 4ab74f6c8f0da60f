// The cash that funding agencies pay.
import error
import json { Json }
import sql { Row }
import time { Date }
import server/db { Page, Tx }
import server/http { Created }
import server/row_ids { Id }
import server/verbs { Verbs }
import ./access { Coordinator, Payments, Stakeholder }
import ./balances
import ./fields { Paging, Reference }
import ./money { Amount }
import ./queries { ListRoute }

pub fn add_routes(edit router: http.Router<Text>) {
  router.query("GET /agencies/:agency_id/payments", list_payments)
  router.change("POST /agencies/:agency_id/payments", add_payment)
}

pub const lists: List<ListRoute> = [queries.unfiltered("/agencies/:agency_id/payments")]

pub type Paid = Amount where it > 0

// It may be tomorrow already where the payment was made. This isn't in a type, since a stored date
// has to stay readable.
pub fn check_has_happened(field: Str, paid_on: Date) {
  if paid_on > time.date(Clock.now() + 24h) {
    fail error.with_field(error.bad_request("can't be later than tomorrow, in UTC"), field)
  }
}

// `reference` is the bank's or the invoice's.
data NewPayment is Json { reference: Reference, amount: Paid, paid_on: Date }

pub data Payment is Json, Row {
  id: Id<Payments>,
  agency_id: Int,
  reference: Text,
  amount: Paid,
  paid_on: Date,
  recorded_by: Int,
  is_void: Bool,
}

fn list_payments(
  reader: Stakeholder,
  edit tx: Tx,
  agency_id: Int,
  paging: Paging,
) -> Page<Payment> {
  _ = error.found(
    tx.one<Int>("select id from {access.agencies_open_to(reader)} where id = {agency_id}")
  )
  rows = access.payments_open_to(reader).where("agency_id = {agency_id}")
  tx.page<Payment>(rows, "id", paging.page())
}

fn add_payment(
  coordinator: Coordinator,
  edit tx: Tx,
  agency_id: Int,
  new: NewPayment,
) -> Created<Payment> {
  check_has_happened("paid_on", new.paid_on)
  rows = access.payments_for(coordinator)
  owed = balances.cash_owed(edit tx, rows.read_only(), agency_id)

  // This comes first, so that a repeat is told that it's one, and not that it overpays.
  payment = tx.execute_one<Payment>("""
    insert into {rows} (agency_id, reference, amount, paid_on, recorded_by)
    select {agency_id}, {new.reference}, {new.amount}, {new.paid_on}::date,
      {coordinator.person.id}
    where not exists (select 1 from {rows.read_only()}
      where agency_id = {agency_id} and not is_void and {fields.has_reference(new.reference)})
    on conflict (agency_id, reference) where not is_void do nothing returning *
    """)
    else fail error.conflict("That payment is already recorded.", code: "reference_taken")
  if new.amount > owed {
    fail error.conflict("That's more than the agency owes in cash.", code: "overpaid")
  }

  Created(payment)
}
