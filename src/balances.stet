// What each funding agency still owes.
import error
import format
import json { Json }
import sql { Row }
import server/db { Page, Tx }
import server/http
import server/row
import server/verbs { Verbs }
import ./access { Payments, Stakeholder }
import ./fields { Paging }
import ./hold_ups
import ./money { Money }
import ./queries { ListRoute }

pub fn add_routes(edit router: http.Router<Text>) {
  router.query("GET /balances", list_balances)
  router.query("GET /balances/total", show_total)
}

pub const lists: List<ListRoute> = [queries.unfiltered("/balances")]

// `promised` and `credited` are in kind, and `in_cash` is the work that cash has replaced.
data Sums is Row {
  promised: Money,
  credited: Money,
  cash_pledge: Money,
  in_cash: Money,
  paid: Money,
}

data AgencySums is Row { id: Int, name: Text, sums: Sums }

// `replacements` is for work that was credited and then rejected, so it's no part of what's owed.
data InKind { promised: Money, credited: Money, owed: Money, replacements: Money }

data Cash { pledged: Money, replacing_work: Money, paid: Money, owed: Money }
data Balance is Json { committed: Money, owed: Money, in_kind: InKind, cash: Cash }

fn Sums.cash_owed(self) -> Money { @cash_pledge + @in_cash - @paid }

fn Sums.balance(self, replacements: Money) -> Balance {
  claim result.committed == @promised + @in_cash + @cash_pledge
  claim result.owed == result.committed - @credited - @paid
  claim result.owed == result.in_kind.owed + result.cash.owed
  claim result.in_kind.owed == @promised - @credited
  claim result.in_kind.promised == @promised and result.in_kind.credited == @credited
  claim result.cash.pledged == @cash_pledge and result.cash.replacing_work == @in_cash
  claim result.cash.paid == @paid
  claim result.in_kind.replacements == replacements

  in_kind = InKind {
    promised: @promised,
    credited: @credited,
    owed: @promised - @credited,
    replacements,
  }

  cash = Cash { pledged: @cash_pledge, replacing_work: @in_cash, paid: @paid, owed: @cash_owed() }

  Balance {
    committed: @promised + @cash_pledge + @in_cash,
    owed: in_kind.owed + cash.owed,
    in_kind,
    cash,
  }
}

fn sums_by_agency(
  agencies: sql.Rows<access.Agencies>,
  payments: sql.Rows<Payments>,
) -> sql.Rows<AgencySums> {
  """
    select agency.id, agency.name, agency.cash_pledge,
      coalesce(worth.promised, 0) as promised,
      coalesce(worth.credited, 0) as credited,
      coalesce(worth.in_cash, 0) as in_cash,
      (select coalesce(sum(amount), 0) from {payments}
        where payment.agency_id = agency.id and not payment.is_void) as paid
    from {agencies} cross join lateral (
      select sum(share.promised * work.unit_value) as promised,
        sum(share.credited * work.unit_value) as credited,
        sum(share.in_cash * work.unit_value) as in_cash
      from {access.institutes()}
      join {access.shares()} on share.institute_id = institute.id
      join {access.work()} on work.component_id = share.component_id and work.stage = share.stage
      where institute.agency_id = agency.id
    ) worth
    """
}

fn visible_sums(reader: Stakeholder) -> sql.Rows<AgencySums> {
  sums_by_agency(access.agencies_open_to(reader), access.payments_open_to(reader))
}

data AgencyBalance is Json { agency_id: Int, name: Text, balance: format.Flat<Balance> }

fn list_balances(reader: Stakeholder, edit tx: Tx, paging: Paging) -> Page<AgencyBalance> {
  page = tx.page<AgencySums>(visible_sums(reader), "id", paging.page())
  replacements = hold_ups.replacements_by_agency(edit tx, access.agencies_open_to(reader))
  items = page.items.map(agency => {
    AgencyBalance {
      agency_id: agency.id,
      name: agency.name,
      balance: format.Flat(agency.sums.balance(replacements.get(agency.id) else 0)),
    }
  })

  Page { items, next: page.next }
}

// Its `committed` is the project's total.
fn show_total(reader: Stakeholder, edit tx: Tx) -> Balance {
  if not reader.sees_every_agency() { fail error.forbidden("Your role may not do that.") }

  sums = row.required(tx.one<Sums>("""
    select coalesce(sum(promised), 0) as promised, coalesce(sum(credited), 0) as credited,
      coalesce(sum(cash_pledge), 0) as cash_pledge, coalesce(sum(in_cash), 0) as in_cash,
      coalesce(sum(paid), 0) as paid
    from {visible_sums(reader)} as sums
    """))
  replacements = hold_ups.replacements_by_agency(edit tx, access.agencies_open_to(reader))
  sums.balance(replacements.values().sum())
}

// Fails with 404 if there's no such agency.
pub fn cash_owed(edit tx: Tx, payments: sql.Rows<Payments>, agency_id: Int) -> Money {
  all_sums = sums_by_agency(access.agencies(), payments)
  error.found(tx.find<AgencySums>(all_sums, agency_id)).sums.cash_owed()
}
