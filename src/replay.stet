// Works out a component's credit and stock afresh from its history, and uses no database.
import sql { Row }
import ./inspection { BatchState, Lot }
import ./ledger { Change }
import ./stages { Stage, StageUnits, Units }
import ./work { Work }

pub data Report is Row {
  id: Int,
  batch_id: Int,
  stage: Stage,
  institute_id: Int,
  passed: Units,
  rejected: Units,
}

pub data Approval { amendment_id: Int, change: Change, units: StageUnits }

pub type Event = report(Report) | approval(Approval)

// `works` is by stage, and `batches` is by batch id.
pub data Replay { works: [Work; 3], batches: Map<Int, BatchState> }

// What an event adds to a stage's agreed units, and to an institute's promise and sum in cash
// there.
spec fn Event.spares(self, stage: Stage) -> Int {
  if self is :approval(approval) {
    approval.change.direction_of_total() * approval.units.at(stage)
  } else {
    0
  }
}

spec fn Event.promised(self, stage: Stage, id: Int) -> Int {
  if self is :approval(approval) {
    approval.change.direction_for(id) * approval.units.at(stage)
  } else {
    0
  }
}

spec fn Event.in_cash(self, stage: Stage, id: Int) -> Int {
  if self is :approval(approval) and approval.change == :cash(id) {
    approval.units.at(stage)
  } else {
    0
  }
}

spec fn has_terms_after(before: Work, after: Work, stage: Stage, events: [Event]) -> Bool {
  after.agreed == before.agreed + events.sum(event => event.spares(stage)) and every id: Int {
    after.share_of(id).promised
        == before.share_of(id).promised + events.sum(event => event.promised(stage, id))
      and after.share_of(id).in_cash
        == before.share_of(id).in_cash + events.sum(event => event.in_cash(stage, id))
  }
}

// Returns the first event that would have been refused, and stops there.
pub fn Replay.run(edit self, events: [Event]) -> Event? {
  // Whatever the reports and shipments say, only the approvals change what's agreed and who owes
  // it.
  claim every stage: Stage {
    if result is none {
      has_terms_after((old self).works[Int(stage)], @works[Int(stage)], stage, events)
    }
  }

  for at, event in events {
    invariant every stage: Stage {
      has_terms_after((old self).works[Int(stage)], @works[Int(stage)], stage, events[..at])
    }

    fits = match event {
      :report(report) => @inspect(report)
      :approval(approval) => @amend(approval)
    }

    if not fits { return event }
  }

  none
}

fn Replay.inspect(edit self, report: Report) -> Bool {
  claim every each: Stage {
    has_terms_after((old self).works[Int(each)], @works[Int(each)], each, [])
  }

  Report { stage, institute_id, passed, rejected, .. } = report
  edit batch = @batches.get(report.batch_id) else panic("a report refers to its batch")
  if not inspection.may_work(@works[Int(stage)], stage, batch.shipper_id, institute_id) {
    return false
  }

  batch.stock = batch.stock.inspected(stage, passed, rejected) else return false

  @works[Int(stage)].accept(institute_id, passed)
  if stage == :testing { batch.tested.add(Lot { institute_id, units: passed }) }
  for loss in batch.take_rejected(stage, rejected) {
    @works[Int(loss.stage)].write_off(loss.institute_id, loss.units)
  }

  true
}

fn Replay.amend(edit self, approval: Approval) -> Bool {
  claim every each: Stage {
    if result {
      has_terms_after((old self).works[Int(each)], @works[Int(each)], each, [:approval(approval)])
    }
  }

  for stage in Stage.all {
    if not approval.change.apply(edit @works[Int(stage)], approval.units.at(stage)) { return false }
  }

  true
}
