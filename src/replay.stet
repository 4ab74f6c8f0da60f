// Works out a component's credit and stock afresh from its history, and uses no database.
import sql { Row }
import ./collaboration { laboratory_id }
import ./ledger { Change }
import ./stages { Stage, StageUnits, Units }
import ./stock { Lot, Stock }
import ./work { Work }

pub data Report is Row {
  id: Int,
  batch_id: Int,
  stage: Stage,
  institute_id: Int,
  passed: Units,
  rejected: Units,
}

pub data Approval { amendment_id: Int, change: Change, units: StageUnits }

pub type Event = report(Report) | approval(Approval)

// `tested` has the units that await installation, in the order that they were tested.
pub data BatchState { shipper_id: Int, stock: Stock, tested: Deque<Lot> = Deque() }

// `works` is by stage, and `batches` is by batch id.
pub data Replay { works: [Work; 3], batches: Map<Int, BatchState> }

// What an event adds to a stage's agreed units, and to an institute's promise and sum in cash
// there.
spec fn Event.spares(self, stage: Stage) -> Int {
  if self is :approval(approval) {
    approval.change.direction_of_total() * approval.units.at(stage)
  } else {
    0
  }
}

spec fn Event.promised(self, stage: Stage, id: Int) -> Int {
  if self is :approval(approval) {
    approval.change.direction_for(id) * approval.units.at(stage)
  } else {
    0
  }
}

spec fn Event.in_cash(self, stage: Stage, id: Int) -> Int {
  if self is :approval(approval) and approval.change == :cash(id) {
    approval.units.at(stage)
  } else {
    0
  }
}

spec fn has_terms_after(before: Work, after: Work, stage: Stage, events: [Event]) -> Bool {
  after.agreed == before.agreed + events.sum(event => event.spares(stage)) and every id: Int {
    after.share_of(id).promised
        == before.share_of(id).promised + events.sum(event => event.promised(stage, id))
      and after.share_of(id).in_cash
        == before.share_of(id).in_cash + events.sum(event => event.in_cash(stage, id))
  }
}

// Returns the first event that would have been refused, and stops there.
pub fn Replay.run(edit self, events: [Event]) -> Event? {
  // Whatever the reports and shipments say, only the approvals change what's agreed and who owes
  // it.
  claim every stage: Stage {
    if result is none {
      has_terms_after((old self).works[Int(stage)], @works[Int(stage)], stage, events)
    }
  }

  for at, event in events {
    invariant every stage: Stage {
      has_terms_after((old self).works[Int(stage)], @works[Int(stage)], stage, events[..at])
    }

    fits = match event {
      :report(report) => @inspect(report)
      :approval(approval) => @amend(approval)
    }

    if not fits { return event }
  }

  none
}

fn Replay.inspect(edit self, report: Report) -> Bool {
  claim every each: Stage {
    has_terms_after((old self).works[Int(each)], @works[Int(each)], each, [])
  }

  Report { stage, institute_id, passed, rejected, .. } = report
  edit batch = @batches.get(report.batch_id) else panic("a report refers to its batch")
  if not may_work(@works[Int(stage)], stage, batch.shipper_id, institute_id) { return false }
  batch.stock = batch.stock.inspected(stage, passed, rejected) else return false

  @works[Int(stage)].accept(institute_id, passed)
  if stage != :delivery {
    @works[Int(Stage.delivery)].write_off(batch.shipper_id, rejected)
  }

  if stage == :testing { batch.tested.push_back(Lot { institute_id, units: passed }) }

  if stage == :installation {
    _ = take_first(edit batch.tested, passed)
    for lot in take_first(edit batch.tested, rejected) {
      @works[Int(Stage.testing)].write_off(lot.institute_id, lot.units)
    }
  }

  true
}

// A delivery is the shipper's work. Anything else is the laboratory's, or needs a pledge.
pub fn may_work(work: Work, stage: Stage, shipper_id: Int, institute_id: Int) -> Bool {
  if stage == :delivery { return institute_id == shipper_id }
  institute_id == laboratory_id or work.share_of(institute_id).promised > 0
}

// Unlike stock.lots_between, this doesn't read a batch's earlier lots again for each report.
fn take_first(edit lots: Deque<Lot>, units: Size) -> List<Lot> {
  var taken = List<Lot>(), left = units
  while left > 0 {
    lot = lots.pop_front() else panic("the lots hold every unit that awaits installation")
    part = min(lot.units, left)
    if part < lot.units { lots.push_front(Lot { ..lot, units: lot.units - part }) }
    taken.push(Lot { ..lot, units: part })
    left -= part
  }

  taken
}

fn Replay.amend(edit self, approval: Approval) -> Bool {
  claim every each: Stage {
    if result {
      has_terms_after((old self).works[Int(each)], @works[Int(each)], each, [:approval(approval)])
    }
  }

  for stage in Stage.all {
    if not approval.change.apply(edit @works[Int(stage)], approval.units.at(stage)) { return false }
  }

  true
}
