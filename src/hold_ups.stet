// What an assembly is still waiting for, and from whom.
import error
import format
import json { Json }
import maps
import sql { Row }
import time
import server/db { Page, Tx }
import server/http { SignedIn }
import server/row
import server/verbs { Verbs }
import ./access
import ./collaboration { laboratory_id }
import ./components { Assembly, Component }
import ./fields { Paging }
import ./ledger
import ./money { Money }
import ./queries { ListRoute }
import ./stages { Stage }
import ./stock { Stock }
import ./work { Work }

pub fn add_routes(edit router: http.Router<Text>) {
  router.query("GET /assemblies/:id/hold-ups", list_hold_ups)
}

pub const lists: List<ListRoute> = [queries.filtered_by<Filter>("/assemblies/:id/hold-ups")]

// `unfinished` units have still to earn the stage's value. `replacements` have earned it, and were
// rejected later.
data Awaited { institute_id: Int, unfinished: Int, replacements: Int }

// More may be awaited than is missing, if there are spares.
data Shortfall { stage: Stage, missing: Int, awaited_from: List<Awaited> }

data HoldUp is Json {
  component: format.Flat<Component>,
  is_overdue: Bool,
  stock: Stock,
  shortfalls: List<Shortfall>,
}

// Lists the components that have too few units past this stage.
data Filter is http.Query { stage: Stage = :installation }

fn list_hold_ups(
  _: SignedIn<Text>,
  edit tx: Tx,
  id: Int,
  filter: Filter,
  paging: Paging,
) -> Page<HoldUp> {
  _ = error.found(tx.find<Assembly>(access.assemblies(), id))
  short = access.components().where("""
    assembly_id = {id} and quantity > (
      select coalesce(sum({units_past(filter.stage)}), 0) from {access.batches()}
      where batch.component_id = component.id)
    """)
  page = tx.page<Component>(short, "due_on, id", paging.page())
  today = time.date(Clock.now())
  Page { items: page.items.map(component => hold_up(edit tx, component, today)), next: page.next }
}

// The same as Stock.past, for a row of the table `batch`.
fn units_past(stage: Stage) -> sql.Fragment<Stock> {
  match stage {
    :delivery => "batch.awaiting_test + batch.awaiting_installation + batch.installed"
    :testing => "batch.awaiting_installation + batch.installed"
    :installation => "batch.installed"
  }
}

fn hold_up(edit tx: Tx, component: Component, today: time.Date) -> HoldUp {
  all_batches = row.required(tx.one<Stock>("""
    select coalesce(sum(in_transit), 0)::bigint as in_transit,
      coalesce(sum(awaiting_test), 0)::bigint as awaiting_test,
      coalesce(sum(awaiting_installation), 0)::bigint as awaiting_installation,
      coalesce(sum(installed), 0)::bigint as installed,
      coalesce(sum(rejected), 0)::bigint as rejected
    from {access.batches()} where component_id = {component.id}
    """))

  var shortfalls = List<Shortfall>()
  for stage in Stage.all {
    missing = component.quantity - all_batches.past(stage)
    if missing <= 0 { continue }
    loaded = ledger.load(edit tx, component.id.value, stage)
    shortfalls.push(Shortfall { stage, missing, awaited_from: awaited_from(loaded.work) })
  }

  HoldUp {
    component: format.Flat(component),
    is_overdue: component.due_on < today and all_batches.past(:delivery) < component.quantity,
    stock: all_batches,
    shortfalls,
  }
}

fn awaited_from(stage_work: Work) -> List<Awaited> {
  // Nobody is blamed for more or less than they owe.
  claim every each in result { is_owed(stage_work, each) }

  // No member institute is listed twice.
  claim every id: Int {
    id == laboratory_id or result.count(each => each.institute_id == id) <= 1
  }

  // No institute that's behind is left out.
  claim every id, share in stage_work.shares {
    if share.good < share.promised { result.any(each => each.institute_id == id) }
  }

  // Somebody is answerable for every agreed unit that isn't there. The database refuses a promise
  // by the laboratory.
  claim if stage_work.share_of(laboratory_id).promised == 0 {
    result.sum(each => each.unfinished + each.replacements)
      >= stage_work.agreed - maps.sum(stage_work.shares, share => share.good)
  }

  var awaited = List<Awaited>()

  // The laboratory has to provide whatever cash has replaced.
  bought = Int(maps.sum(stage_work.shares, share => share.in_cash))
  unfinished = bought - stage_work.share_of(laboratory_id).good
  if unfinished > 0 {
    awaited.push(Awaited { institute_id: laboratory_id, unfinished, replacements: 0 })
  }

  for institute_id, share in stage_work.shares {
    invariant awaited.sum(each => each.unfinished + each.replacements)
        + _rest.entry_list().sum(each => each.value.promised - each.value.good)
      >= maps.sum(stage_work.shares, each => each.promised - each.good)
        + bought
        - if _rest.has(laboratory_id) or stage_work.share_of(laboratory_id).promised > 0 {
          stage_work.share_of(laboratory_id).good
        } else {
          0
        }

    invariant every id: Int {
      id == laboratory_id
        or awaited.count(each => each.institute_id == id) <= if _rest.has(id) { 0 } else { 1 }
    }

    if share.good >= share.promised { continue }
    replacements = share.credited - share.good
    awaited.push(Awaited { institute_id, unfinished: share.unfinished(), replacements })
  }

  awaited
}

spec fn is_owed(work: Work, awaited: Awaited) -> Bool {
  share = work.share_of(awaited.institute_id)
  is_bought = awaited.institute_id == laboratory_id
    and awaited.replacements == 0
    and awaited.unfinished == maps.sum(work.shares, each => each.in_cash) - share.good
  is_promised = awaited.unfinished == share.promised - share.credited
    and awaited.replacements == share.credited - share.good
  (is_bought or is_promised)
    and awaited.unfinished >= 0
    and awaited.replacements >= 0
    and awaited.unfinished + awaited.replacements > 0
}

data AgencyReplacements is Row { agency_id: Int, value: Money }

// The value of the rejected work that assemblies still await, by agency id. An agency with none is
// left out. Each institute's replacements at a stage count up to the number that's missing there.
pub fn replacements_by_agency(edit tx: Tx, agencies: sql.Rows<access.Agencies>) -> Map<Int, Money> {
  // A stage's good units are those that are past it. The window adds them up once for the stage,
  // where a subquery would do it again for each share.
  rows = tx.all<AgencyReplacements>("""
    select institute.agency_id,
      sum(least(part.replacements, component.quantity - part.past) * work.unit_value) as value
    from (
      select component_id, stage, institute_id, credited - good as replacements,
        sum(good) over (partition by component_id, stage) as past
      from {access.shares()}
      where (component_id, stage) in (
        select share.component_id, share.stage from {access.shares()}
        join {access.institutes()} on institute.id = share.institute_id
        where share.credited > share.good and institute.agency_id in (select agency.id from {agencies}))
    ) part
    join {access.components()} on component.id = part.component_id
    join {access.work()} on work.component_id = part.component_id and work.stage = part.stage
    join {access.institutes()} on institute.id = part.institute_id
    join {agencies} on agency.id = institute.agency_id
    where part.replacements > 0 and component.quantity > part.past
    group by institute.agency_id
    """)
  Map.of(rows, each => (each.agency_id, each.value))
}
