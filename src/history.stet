// Loads a component's history, to be replayed. Void entries are no part of it.
import sql { Row }
import server/db { Tx }
import ./access
import ./amendments { Terms }
import ./ledger
import ./replay { Approval, Event, Replay, Report, BatchState }
import ./stock { Stock }

data BatchRow is Row { id: Int, institute_id: Int, in_transit: Size }

// The component as it was pledged, with all of its batches in transit.
pub fn start(edit tx: Tx, component_id: Int) -> Replay {
  batches = tx.all<BatchRow>("""
    select id, institute_id, units as in_transit from {access.batches()}
    where component_id = {component_id}
    """)
  Replay {
    works: [
      ledger.as_pledged(edit tx, component_id, :delivery),
      ledger.as_pledged(edit tx, component_id, :testing),
      ledger.as_pledged(edit tx, component_id, :installation),
    ],
    batches: Map.of(batches, batch => {
      stock = Stock { in_transit: batch.in_transit }
      (batch.id, BatchState { shipper_id: batch.institute_id, stock })
    }),
  }
}

// `turn` is 0 for all that an earlier build stored, so those go by their times.
data Place is Row { turn: Int, at: Moment }

data ReportRow is Row { place: Place, report: Report }

data ApprovalRow is Row { place: Place, id: Int, terms: Terms }

// The component's reports and approvals of amendments, in the order that they were saved.
pub fn events(edit tx: Tx, component_id: Int) -> List<Event> {
  // A batch's reports take turns, so their ids are in order even if the clock went back.
  reports = tx.all<ReportRow>("""
    select id, batch_id, stage, institute_id, passed, rejected, turn,
      max(recorded_at) over (partition by batch_id order by id) as at
    from {access.acceptances()}
    where batch_id in (select batch.id from {access.batches()} where component_id = {component_id})
      and not is_void
    order by id
    """)
  approvals = tx.all<ApprovalRow>("""
    select id, component_id, kind, institute_id, to_institute_id, delivery, testing, installation,
      turn, coalesce(closed_at, proposed_at) as at
    from {access.amendments()} where component_id = {component_id} and status = 'approved'
    order by id
    """)

  var placed = reports.map(row => (row.place, Event.report(row.report)))
  for row in approvals {
    approval = Approval { amendment_id: row.id, change: row.terms.change(), units: row.terms.units }
    placed.push((row.place, :approval(approval)))
  }

  placed.sort_by(((place, _)) => (place.turn, place.at))
  placed.map(((_, event)) => event)
}
