// The detector's assemblies, the components that go into them, and who has promised what.
import error
import format
import json { Json }
import maps
import sql { Row }
import time { Date }
import server/db { Page, Tx }
import server/http { Created, SignedIn }
import server/row_ids { Id }
import server/verbs { Verbs }
import ./access { Assemblies, Components, Coordinator }
import ./collaboration
import ./fields { Name, Paging }
import ./ledger
import ./money { Amount }
import ./queries { ListRoute }
import ./stages { Percentages, Quantity, Stage, StageUnits }
import ./work { Share, Work }

pub fn add_routes(edit router: http.Router<Text>) {
  router.query("GET /assemblies", list_assemblies)
  router.change("POST /assemblies", add_assembly)
  router.query("GET /components", list_components)
  router.query("GET /components/:id", show_component)
  router.change("POST /components", add_component)
  router.change("PUT /components/:id/due-date", reschedule)
}

pub const lists: List<ListRoute> = [
  queries.unfiltered("/assemblies"),
  queries.filtered_by<Filter>("/components"),
]

data NewAssembly is Json { name: Name }
pub data Assembly is Json, Row { id: Id<Assemblies>, name: Text }

fn list_assemblies(_: SignedIn<Text>, edit tx: Tx, paging: Paging) -> Page<Assembly> {
  tx.page<Assembly>(access.assemblies(), "id", paging.page())
}

fn add_assembly(coordinator: Coordinator, edit tx: Tx, new: NewAssembly) -> Created<Assembly> {
  assembly = tx.execute_one<Assembly>("""
    insert into {access.assemblies_for(coordinator)} (name) values ({new.name})
    on conflict (name) do nothing returning *
    """)
    else fail error.conflict("Another assembly has that name.", code: "name_taken")
  Created(assembly)
}

// `quantity` is how many units the assembly needs.
pub data Component is Json, Row {
  id: Id<Components>,
  assembly_id: Int,
  name: Text,
  unit_value: Amount,
  quantity: Quantity,
  due_on: Date,
}

// For an id in a request's body, so it fails with 400 and not 404.
pub fn named_in_body(edit tx: Tx, id: Int) -> Component {
  found = tx.find<Component>(access.components(), id)
  error.check_field("component_id", found, "isn't a component's id")
}

data Filter is http.Query { assembly_id: Int? = none }

fn list_components(
  _: SignedIn<Text>,
  edit tx: Tx,
  filter: Filter,
  paging: Paging,
) -> Page<Component> {
  var rows = access.components()
  if filter.assembly_id is some(id) { rows = rows.where("assembly_id = {id}") }
  tx.page<Component>(rows, "id", paging.page())
}

data ShareView { institute_id: Int, share: format.Flat<Share> }
data StageView { stage: Stage, unit_value: Amount, agreed: Size, shares: List<ShareView> }
data ComponentView is Json { component: format.Flat<Component>, stages: List<StageView> }

fn show_component(_: SignedIn<Text>, edit tx: Tx, id: Int) -> ComponentView {
  component = error.found(tx.find<Component>(access.components(), id))
  views = Stage.all.map(stage => {
    loaded = ledger.load(edit tx, id, stage)
    shares = loaded.work.shares.map((institute_id, share) => {
      ShareView { institute_id, share: format.Flat(share) }
    })

    StageView { stage, unit_value: loaded.unit_value, agreed: loaded.work.agreed, shares }
  })

  ComponentView { component: format.Flat(component), stages: views }
}

data Pledge { institute_id: Int, units: StageUnits }

data NewComponent is Json {
  assembly_id: Int,
  name: Name,
  unit_value: Amount,
  quantity: Quantity,
  due_on: Date,
  percentages: Percentages,
  pledges: List<Pledge>,
}

fn add_component(coordinator: Coordinator, edit tx: Tx, new: NewComponent) -> Created<Component> {
  assembly = tx.find<Assembly>(access.assemblies(), new.assembly_id)
  _ = error.check_field("assembly_id", assembly, "isn't an assembly's id")
  error.check(
    money.is_affordable(new.unit_value, new.quantity),
    "The units together are worth more than the largest amount.",
    code: "too_large",
  )
  for pledge in new.pledges { collaboration.check_member(edit tx, pledge.institute_id) }

  component = tx.execute_one<Component>("""
    insert into {access.components_for(coordinator)}
      (assembly_id, name, unit_value, quantity, due_on)
    values ({new.assembly_id}, {new.name}, {new.unit_value}, {new.quantity}, {new.due_on})
    on conflict (assembly_id, name) do nothing returning *
    """)
    else fail error.conflict("The assembly has a component of that name.", code: "name_taken")

  values = new.percentages.split(new.unit_value)
  for stage in Stage.all {
    ledger.open(edit tx, component.id.value, stage, values.at(stage), pledged_work(new, stage))
  }

  Created(component)
}

fn pledged_work(new: NewComponent, stage: Stage) -> Work {
  claim succeeds == (new.pledges.sum(pledge => pledge.units.at(stage)) == new.quantity)

  // Each institute starts with what it pledged, and with nothing else.
  claim every id: Int {
    if succeeds {
      result.share_of(id).promised == pledged_by(id, new.pledges, stage)
        and result.share_of(id).in_cash + result.share_of(id).good + result.share_of(id).credited
          == 0
    }
  }

  var shares = Map<Int, Share>()
  for at, pledge in new.pledges {
    invariant maps.sum(shares, share => share.promised)
      == new.pledges[..at].sum(each => each.units.at(stage))
    invariant maps.sum(shares, share => share.in_cash) == 0
    invariant every _, share in shares { share.in_cash + share.good + share.credited == 0 }
    invariant every id: Int {
      (shares.get(id) else Share {}).promised == pledged_by(id, new.pledges[..at], stage)
    }

    units = pledge.units.at(stage)
    if units > 0 {
      shares.get_or_insert(pledge.institute_id, Share {}).promised += units
    }
  }

  Work.of(new.quantity, new.quantity, shares) else fail error.bad_request(
    "The pledges for {stage} don't add up to the quantity.",
    code: "pledges_dont_add_up",
  )
}

spec fn pledged_by(id: Int, pledges: [Pledge], stage: Stage) -> Int {
  pledges.sum(pledge => if pledge.institute_id == id { pledge.units.at(stage) } else { 0 })
}

data DueDate is Json { due_on: Date }

// A date has no bearing on anyone's credit, so it needs no amendment.
fn reschedule(coordinator: Coordinator, edit tx: Tx, id: Int, new: DueDate) -> Component {
  error.found(tx.execute_one<Component>("""
    update {access.components_for(coordinator)} set due_on = {new.due_on} where id = {id}
    returning *
    """))
}
