// Keeps each stage's Work in the database, with a statement of the credit that it has granted and
// of each movement in its good units. No other module may write those tables.
import json { Json }
import sql { Row }
import server/db { Tx }
import ./access
import ./money { Amount, Money }
import ./stages { Stage }
import ./work { Share, Work }

// One stage of a component, as it was loaded. It's stale after a change, so load it again for the
// next. `unit_value` is what one unit earns at this stage.
pub type LoadedStage {
  pub readonly component_id: Int,
  pub readonly stage: Stage,
  pub readonly unit_value: Amount,
  pub readonly work: Work,
}

data WorkRow is Row { unit_value: Amount, quantity: Size, agreed: Size }

data ShareRow is Row { institute_id: Int, share: Share }

// Saves a new component's stage, in which there are only promises so far.
pub fn open(edit tx: Tx, component_id: Int, stage: Stage, unit_value: Amount, work: Work) {
  tx.execute("""
    insert into {access.work_for_ledger()} (component_id, stage, unit_value, agreed)
    values ({component_id}, {stage}, {unit_value}, {work.agreed})
    """)
  for institute_id, share in work.shares {
    tx.execute("""
      insert into {access.shares_for_ledger()}
        (component_id, stage, institute_id, pledged, promised, in_cash, good, credited)
      values ({component_id}, {stage}, {institute_id}, {share.promised}, {share.promised}, 0, 0, 0)
      """)
  }
}

// The component has to exist.
pub fn load(edit tx: Tx, component_id: Int, stage: Stage) -> LoadedStage {
  claim if succeeds {
    result.component_id == component_id and result.stage == stage
  }

  row = tx.one<WorkRow>("""
    select work.unit_value, quantity, agreed from {access.work()}
    join {access.components()} on component.id = work.component_id
    where component_id = {component_id} and stage = {stage}
    """)
    else panic("a component has every stage")
  shares = tx.all<ShareRow>("""
    select institute_id, promised, in_cash, good, credited from {access.shares()}
    where component_id = {component_id} and stage = {stage} order by institute_id
    """)
  by_institute = Map.of(shares, each => (each.institute_id, each.share))
  work = Work.of(row.quantity, row.agreed, by_institute)
    else panic("the database refuses shares that break Work's rules")
  LoadedStage { component_id, stage, unit_value: row.unit_value, work }
}

// By stage.
pub fn load_all(edit tx: Tx, component_id: Int) -> [LoadedStage; 3] {
  claim every stage: Stage {
    if succeeds {
      result[Int(stage)].component_id == component_id and result[Int(stage)].stage == stage
    }
  }

  [
    load(edit tx, component_id, :delivery),
    load(edit tx, component_id, :testing),
    load(edit tx, component_id, :installation),
  ]
}

data PledgeRow is Row { institute_id: Int, pledged: Size }

// The stage as it was opened. Whoever has got a share since then has an empty one.
pub fn as_pledged(edit tx: Tx, component_id: Int, stage: Stage) -> Work {
  pledges = tx.all<PledgeRow>("""
    select institute_id, pledged from {access.shares()}
    where component_id = {component_id} and stage = {stage} order by institute_id
    """)
  shares = Map.of(pledges, each => (each.institute_id, Share { promised: each.pledged }))
  quantity = pledges.sum(each => each.pledged)
  Work.of(quantity, quantity, shares) else panic("pledges keep Work's rules")
}

pub fn accept(
  edit tx: Tx,
  loaded: LoadedStage,
  institute_id: Int,
  units: Size,
  acceptance_id: Int,
) {
  claim before save(_, base, saved) {
    identical(base, loaded) and only_moves_good(loaded.work, saved, institute_id, units)
  }

  claim if succeeds { save returned _ }

  var after = copy loaded.work
  after.accept(institute_id, units)
  save(edit tx, loaded, after)
  record_movement(edit tx, loaded, institute_id, units, acceptance_id)
  record_credit(edit tx, loaded, after, acceptance_id: acceptance_id)
}

pub fn write_off(
  edit tx: Tx,
  loaded: LoadedStage,
  institute_id: Int,
  units: Size,
  acceptance_id: Int,
) {
  claim before save(_, base, saved) {
    identical(base, loaded) and only_moves_good(loaded.work, saved, institute_id, -units)
  }

  var after = copy loaded.work
  after.write_off(institute_id, units)
  save(edit tx, loaded, after)
  record_movement(edit tx, loaded, institute_id, -units, acceptance_id)
}

// One institute's good units move by that much, and credit only rises as far as they do. Nothing is
// amended.
spec fn only_moves_good(before: Work, after: Work, institute_id: Int, units: Int) -> Bool {
  after.agreed == before.agreed and every id: Int {
    was = before.share_of(id)
    now = after.share_of(id)
    now.good == was.good + (if id == institute_id { units } else { 0 })
      and was.credited <= now.credited <= max(was.credited, now.good)
      and now.promised == was.promised
      and now.in_cash == was.in_cash
  }
}

// What an amendment does. Each number is an institute's id.
pub type Change = transfer(from: Int, to: Int) | cash(Int) | spares(Int) | cancel_spares(Int)

// 1 if the institute takes the units on, and -1 if it gives them up.
pub spec fn Change.direction_for(self, id: Int) -> Int {
  match self {
    :transfer(from, to) => if id == from { -1 } else if id == to { 1 } else { 0 }
    :cash(giver) | :cancel_spares(giver) => if id == giver { -1 } else { 0 }
    :spares(supplier) => if id == supplier { 1 } else { 0 }
  }
}

// 1 if the units are added to the agreed number, and -1 if they come off it.
pub spec fn Change.direction_of_total(self) -> Int {
  match self {
    :spares(_) => 1
    :cancel_spares(_) => -1
    :transfer(_, _) | :cash(_) => 0
  }
}

// Returns false if that would take away finished units, or cancel more spares than there are.
pub fn Change.apply(self, edit work: Work, units: Size) -> Bool {
  claim if result {
    work.agreed == old work.agreed + @direction_of_total() * units
  }

  claim every id: Int {
    if result {
      work.share_of(id).promised == (old work).share_of(id).promised + @direction_for(id) * units
        and work.share_of(id).in_cash
          == (old work).share_of(id).in_cash + (if self == :cash(id) { units } else { 0 })
    }
  }

  match self {
    :transfer(from, to) => work.transfer(from, to, units)
    :cash(institute_id) => work.replace_with_cash(institute_id, units)
    :spares(institute_id) => {
      work.add_spares(institute_id, units)
      true
    }
    :cancel_spares(institute_id) => work.cancel_spares(institute_id, units)
  }
}

// Returns the work as the change would leave it, or none if it can't be made. It saves nothing.
pub fn LoadedStage.amended(self, change: Change, units: Size) -> Work? {
  // It's refused exactly when it would take away finished units, or ones that the assembly needs.
  claim (result is none) == match change {
    :transfer(giver, _) | :cash(giver) =>
      units > @work.share_of(giver).promised - @work.share_of(giver).credited
    :spares(_) => false
    :cancel_spares(giver) => units > @work.share_of(giver).promised - @work.share_of(giver).credited
      or units > @work.agreed - @work.quantity
  }

  // Only adding or cancelling spares changes the total.
  claim if result is some(after) {
    after.agreed == @work.agreed + change.direction_of_total() * units
  }

  // Each institute's promise and cash move by just what the change says, and nobody loses credit.
  claim every id: Int {
    if result is some(after) {
      after.share_of(id).promised == @work.share_of(id).promised + change.direction_for(id) * units
        and after.share_of(id).in_cash
          == @work.share_of(id).in_cash + (if change == :cash(id) { units } else { 0 })
        and after.share_of(id).good == @work.share_of(id).good
        and after.share_of(id).credited >= @work.share_of(id).credited
    }
  }

  var changed = copy @work
  if change.apply(edit changed, units) { changed } else { none }
}

// The change has to be one that can be made.
pub fn amend(edit tx: Tx, loaded: LoadedStage, change: Change, units: Size, amendment_id: Int) {
  claim before save(_, base, saved) {
    identical(base, loaded)
      and any LoadedStage.amended(from, made, count) returned some(work) {
        identical(from, loaded) and made == change and count == units and identical(work, saved)
      }
  }

  claim if succeeds { save returned _ }

  after = loaded.amended(change, units) else panic("an amendment is checked before it's made")
  save(edit tx, loaded, after)
  record_credit(edit tx, loaded, after, amendment_id: amendment_id)
}

pub data CreditChange { institute_id: Int, stage: Stage, units: Int, amount: Money }
pub CreditChange is Json { is_saved = true }

// Who would gain or lose credit if the work became `after`, by institute id.
pub fn LoadedStage.credit_changes(self, after: Work) -> List<CreditChange> {
  // Each line is a real change, at the stage's value.
  claim every change in result {
    change.stage == @stage and change.units != 0 and change.amount == @unit_value * change.units
  }

  // An institute's lines add up to just what it gains or loses.
  claim every id: Int {
    if after.shares.has(id) {
      result.sum(change => if change.institute_id == id { change.units } else { 0 })
        == after.share_of(id).credited - @work.share_of(id).credited
    }
  }

  var changes = List<CreditChange>()
  for institute_id, share in after.shares {
    units = share.credited - @work.share_of(institute_id).credited
    if units == 0 { continue }
    changes.push(CreditChange { institute_id, stage: @stage, units, amount: @unit_value * units })
  }

  changes.sorted_by(change => change.institute_id)
}

// Makes the stage what a replay found, after a correction to one of this batch's reports. It's the
// only way for credit to fall.
pub fn restate(edit tx: Tx, loaded: LoadedStage, after: Work, batch_id: Int, correction_id: Int) {
  claim before save(_, base, saved) { identical(base, loaded) and identical(saved, after) }
  claim if succeeds { save returned _ }

  // The replay can't have seen a report or an approval that overlaps this transaction. So change
  // the row that they wait for, and then one of the two has to run again.
  if loaded.stage == :delivery {
    tx.must_change("""
      update {access.work_for_ledger()} set agreed = agreed
      where component_id = {loaded.component_id} and stage = {loaded.stage}
      """)
  }

  save(edit tx, loaded, after)
  for institute_id, share in after.shares {
    units = share.good - loaded.work.share_of(institute_id).good
    if units == 0 { continue }
    tx.execute("""
      insert into {access.movements_for_ledger()}
        (correction_id, batch_id, component_id, stage, institute_id, units)
      values ({correction_id}, {batch_id}, {loaded.component_id}, {loaded.stage}, {institute_id}, {units})
      """)
  }

  record_credit(edit tx, loaded, after, correction_id: correction_id)
}

fn record_movement(
  edit tx: Tx,
  loaded: LoadedStage,
  institute_id: Int,
  units: Int,
  acceptance_id: Int,
) {
  if units == 0 { return }
  tx.execute("""
    insert into {access.movements_for_ledger()}
      (acceptance_id, batch_id, component_id, stage, institute_id, units)
    values ({acceptance_id}, (select batch_id from {access.acceptances()} where id = {acceptance_id}),
      {loaded.component_id}, {loaded.stage}, {institute_id}, {units})
    """)
}

fn record_credit(
  edit tx: Tx,
  loaded: LoadedStage,
  after: Work,
  acceptance_id: Int? = none,
  amendment_id: Int? = none,
  correction_id: Int? = none,
) {
  for change in loaded.credit_changes(after) {
    tx.execute("""
      insert into {access.credits_for_ledger()}
        (component_id, stage, institute_id, units, amount, acceptance_id, amendment_id, correction_id)
      values ({loaded.component_id}, {change.stage}, {change.institute_id}, {change.units},
        {change.amount}, {acceptance_id}, {amendment_id}, {correction_id})
      """)
  }
}

fn save(edit tx: Tx, loaded: LoadedStage, after: Work) {
  // A transaction may save several stages, in any order. So all of a component's writers first wait
  // for this one row, or two of them could deadlock.
  tx.execute("""
    select 1 from {access.work_for_ledger()}
    where component_id = {loaded.component_id} and stage = {Stage.delivery} for no key update
    """)

  if after.agreed != loaded.work.agreed {
    tx.must_change("""
      update {access.work_for_ledger()} set agreed = {after.agreed}
      where component_id = {loaded.component_id} and stage = {loaded.stage}
      """)
  }

  for institute_id, share in after.shares {
    if share != loaded.work.share_of(institute_id) {
      save_share(edit tx, loaded.component_id, loaded.stage, institute_id, share)
    }
  }
}

fn save_share(edit tx: Tx, component_id: Int, stage: Stage, institute_id: Int, share: Share) {
  tx.execute("""
    insert into {access.shares_for_ledger()}
      (component_id, stage, institute_id, promised, in_cash, good, credited)
    values ({component_id}, {stage}, {institute_id},
      {share.promised}, {share.in_cash}, {share.good}, {share.credited})
    on conflict (component_id, stage, institute_id) do update set
      promised = excluded.promised, in_cash = excluded.in_cash,
      good = excluded.good, credited = excluded.credited
    """)
}
