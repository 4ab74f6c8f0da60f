// What an assembly is still waiting for, and from whom.
import error
import format
import json { Json }
import maps
import sql { Row }
import time
import server/db { Page, Tx }
import server/http { SignedIn }
import server/row
import server/verbs { Verbs }
import ./access
import ./collaboration { laboratory_id }
import ./components { Assembly, Component }
import ./fields { Paging }
import ./ledger
import ./stages { Stage }
import ./stock { Stock }
import ./work { Work }

pub fn add_routes(edit router: http.Router<Text>) {
  router.query("GET /assemblies/:id/hold-ups", list_hold_ups)
}

// `unfinished` units have still to earn the stage's value. `replacements` have earned it, and were
// rejected later.
data Awaited { institute_id: Int, unfinished: Int, replacements: Int }

// More may be awaited than is missing, if there are spares.
data Shortfall { stage: Stage, missing: Int, awaited_from: List<Awaited> }

data HoldUp is Json {
  component: format.Flat<Component>,
  is_overdue: Bool,
  stock: Stock,
  shortfalls: List<Shortfall>,
}

// Lists the components that have too few units past this stage.
data Filter is http.Query { stage: Stage = :installation }

fn list_hold_ups(
  _: SignedIn<Text>,
  edit tx: Tx,
  id: Int,
  filter: Filter,
  paging: Paging,
) -> Page<HoldUp> {
  _ = error.found(tx.find<Assembly>(access.assemblies(), id))
  short = access.components().where("""
    assembly_id = {id} and quantity > (
      select coalesce(sum({units_past(filter.stage)}), 0) from {access.batches()}
      where batch.component_id = component.id)
    """)
  page = tx.page<Component>(short, "due_on, id", paging.page())
  today = time.date(Clock.now())
  Page { items: page.items.map(component => hold_up(edit tx, component, today)), next: page.next }
}

// The same as Stock.past, for a row of the table `batch`.
fn units_past(stage: Stage) -> sql.Fragment<Stock> {
  match stage {
    :delivery => "batch.awaiting_test + batch.awaiting_installation + batch.installed"
    :testing => "batch.awaiting_installation + batch.installed"
    :installation => "batch.installed"
  }
}

fn hold_up(edit tx: Tx, component: Component, today: time.Date) -> HoldUp {
  all_batches = row.required(tx.one<Stock>("""
    select coalesce(sum(in_transit), 0)::bigint as in_transit,
      coalesce(sum(awaiting_test), 0)::bigint as awaiting_test,
      coalesce(sum(awaiting_installation), 0)::bigint as awaiting_installation,
      coalesce(sum(installed), 0)::bigint as installed,
      coalesce(sum(rejected), 0)::bigint as rejected
    from {access.batches()} where component_id = {component.id}
    """))

  var shortfalls = List<Shortfall>()
  for stage in Stage.all {
    missing = component.quantity - all_batches.past(stage)
    if missing <= 0 { continue }
    entry = ledger.load(edit tx, component.id.value, stage)
    shortfalls.push(Shortfall { stage, missing, awaited_from: awaited_from(entry.work) })
  }

  HoldUp {
    component: format.Flat(component),
    is_overdue: component.due_on < today and all_batches.past(:delivery) < component.quantity,
    stock: all_batches,
    shortfalls,
  }
}

fn awaited_from(stage_work: Work) -> List<Awaited> {
  // Nobody is blamed for more or less than they owe.
  claim every each in result { is_owed(stage_work, each) }

  // No member institute is listed twice.
  claim every id: Int {
    id == laboratory_id or result.count(each => each.institute_id == id) <= 1
  }

  // No institute that's behind is left out.
  claim every id, share in stage_work.shares {
    if share.good < share.promised { result.any(each => each.institute_id == id) }
  }

  // Somebody is answerable for every agreed unit that isn't there. The database refuses a promise
  // by the laboratory.
  claim if stage_work.share_of(laboratory_id).promised == 0 {
    result.sum(each => each.unfinished + each.replacements)
      >= stage_work.agreed - maps.sum(stage_work.shares, share => share.good)
  }

  var awaited = List<Awaited>()

  // The laboratory has to provide whatever cash has replaced.
  bought = Int(maps.sum(stage_work.shares, share => share.in_cash))
  unfinished = bought - stage_work.share_of(laboratory_id).good
  if unfinished > 0 {
    awaited.push(Awaited { institute_id: laboratory_id, unfinished, replacements: 0 })
  }

  for institute_id, share in stage_work.shares {
    invariant awaited.sum(each => each.unfinished + each.replacements)
        + _rest.entry_list().sum(each => each.value.promised - each.value.good)
      >= maps.sum(stage_work.shares, each => each.promised - each.good)
        + bought
        - if _rest.has(laboratory_id) or stage_work.share_of(laboratory_id).promised > 0 {
          stage_work.share_of(laboratory_id).good
        } else {
          0
        }

    invariant every id: Int {
      id == laboratory_id
        or awaited.count(each => each.institute_id == id) <= if _rest.has(id) { 0 } else { 1 }
    }

    if share.good >= share.promised { continue }
    replacements = share.credited - share.good
    awaited.push(Awaited { institute_id, unfinished: share.unfinished(), replacements })
  }

  awaited
}

spec fn is_owed(work: Work, awaited: Awaited) -> Bool {
  share = work.share_of(awaited.institute_id)
  is_bought = awaited.institute_id == laboratory_id
    and awaited.replacements == 0
    and awaited.unfinished == maps.sum(work.shares, each => each.in_cash) - share.good
  is_promised = awaited.unfinished == share.promised - share.credited
    and awaited.replacements == share.credited - share.good
  (is_bought or is_promised)
    and awaited.unfinished >= 0
    and awaited.replacements >= 0
    and awaited.unfinished + awaited.replacements > 0
}
