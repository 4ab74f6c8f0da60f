// Loads a component's history, to be replayed. Void entries are no part of it.
import sql { Row }
import server/db { Tx }
import ./acceptances { Acceptance }
import ./access
import ./amendments { Terms }
import ./inspection { BatchState, Tested }
import ./ledger
import ./replay { Approval, Event, Replay, Report }
import ./stock { Stock }

// `start` is the component as it was pledged, with all of its batches in transit. `events` are its
// reports and approvals of amendments, in the order that they were saved.
pub data History { start: Replay, events: List<Event> }

pub fn load(edit tx: Tx, component_id: Int) -> History {
  History { start: load_start(edit tx, component_id), events: load_events(edit tx, component_id) }
}

// Makes it as if the batch had always had that many units.
pub fn History.set_shipped(edit self, batch_id: Int, units: Size) {
  @start.batches[batch_id].stock = Stock { in_transit: units }
}

// Makes it as if the report had always had these figures, or if it's void, had never been made.
pub fn History.set_report(edit self, right: Acceptance) {
  Acceptance { id, batch_id, stage, institute_id, passed, rejected, .. } = right
  at = @events.find_where(event => event is :report(report) and report.id == id.value)
    else panic("a void report is never corrected")
  if right.is_void {
    _ = @events.remove(at)
  } else {
    @events[at] = :report(Report { id: id.value, batch_id, stage, institute_id, passed, rejected })
  }
}

data BatchRow is Row { id: Int, institute_id: Int, in_transit: Size }

fn load_start(edit tx: Tx, component_id: Int) -> Replay {
  batches = tx.all<BatchRow>("""
    select id, institute_id, units as in_transit from {access.batches()}
    where component_id = {component_id}
    """)
  Replay {
    works: [
      ledger.as_pledged(edit tx, component_id, :delivery),
      ledger.as_pledged(edit tx, component_id, :testing),
      ledger.as_pledged(edit tx, component_id, :installation),
    ],
    batches: Map.of(batches, batch => {
      stock = Stock { in_transit: batch.in_transit }
      (batch.id, BatchState { shipper_id: batch.institute_id, stock, tested: Tested.of([]) })
    }),
  }
}

// `turn` is 0 for all that an earlier build stored, so those go by their times.
data Place is Row { turn: Int, at: Moment }

data ReportRow is Row { place: Place, report: Report }

data ApprovalRow is Row { place: Place, id: Int, terms: Terms }

fn load_events(edit tx: Tx, component_id: Int) -> List<Event> {
  // A batch's reports take turns, so their ids are in order even if the clock went back.
  reports = tx.all<ReportRow>("""
    select id, batch_id, stage, institute_id, passed, rejected, turn,
      max(recorded_at) over (partition by batch_id order by id) as at
    from {access.acceptances()}
    where batch_id in (select batch.id from {access.batches()} where component_id = {component_id})
      and not is_void
    order by id
    """)
  approvals = tx.all<ApprovalRow>("""
    select id, component_id, kind, institute_id, to_institute_id, delivery, testing, installation,
      turn, coalesce(closed_at, proposed_at) as at
    from {access.amendments()} where component_id = {component_id} and status = 'approved'
    order by id
    """)

  var placed = reports.map(row => (row.place, Event.report(row.report)))
  for row in approvals {
    approval = Approval { amendment_id: row.id, change: row.terms.change(), units: row.terms.units }
    placed.push((row.place, :approval(approval)))
  }

  placed.sort_by(((place, _)) => (place.turn, place.at))
  placed.map(((_, event)) => event)
}
