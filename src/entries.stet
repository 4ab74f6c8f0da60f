// The entries that a correction can put right, and what correcting each kind does.
import error
import json { Json }
import sql { Row }
import time { Date }
import server/db { Tx }
import ./acceptances { Acceptance }
import ./access { Board }
import ./balances
import ./batches { Batch }
import ./history
import ./ledger { CreditChange }
import ./payments { Paid, Payment }
import ./replay { Event, Replay, Report }
import ./stages { Quantity, Stage, Units }
import ./stock { Stock }

pub type Kind = shipment | report | payment
pub Kind is Json
pub Kind is Row

// Postgres refuses a new payment that's dated in the year 0.
type PaidOn = Date where it.year > 0

// An entry has only the figures of its kind.
pub data Figures {
  units: Quantity? = none,
  passed: Units? = none,
  rejected: Units? = none,
  institute_id: Int? = none,
  amount: Paid? = none,
  paid_on: PaidOn? = none,
}

pub Figures is Json {
  null_is_none = false
  is_saved = true
}

// Figures that `to` leaves out stay as they are. Fails with 400 if no entry could have the result.
pub fn Figures.changed(self, to: Figures) -> Figures {
  after = Figures {
    units: changed(@units, to.units),
    passed: changed(@passed, to.passed),
    rejected: changed(@rejected, to.rejected),
    institute_id: changed(@institute_id, to.institute_id),
    amount: changed(@amount, to.amount),
    paid_on: changed(@paid_on, to.paid_on),
  }

  error.check(
    after.passed != 0 or after.rejected != 0,
    "A report must pass or reject at least one unit, or else be void.",
  )
  after
}

fn changed<T: Copy>(figure: T?, to: T?) -> T? {
  error.check(figure is not none or to is none, "That kind of entry doesn't have those figures.")
  to else figure
}

pub type Entry = shipment(Batch) | report(Acceptance) | payment(Payment)

pub fn find(edit tx: Tx, kind: Kind, id: Int) -> Entry? {
  match kind {
    :shipment => :shipment(try tx.find<Batch>(access.batches(), id))
    :report => :report(try tx.find<Acceptance>(access.acceptances(), id))
    :payment => :payment(try tx.find<Payment>(access.payments_for_entries(), id))
  }
}

pub fn Entry.figures(self) -> Figures {
  match self {
    :shipment(batch) => Figures { units: batch.units }
    :report(report) => Figures {
      passed: report.passed,
      rejected: report.rejected,
      institute_id: report.institute_id,
    }
    :payment(payment) => Figures { amount: payment.amount, paid_on: payment.paid_on }
  }
}

pub fn Entry.is_void(self) -> Bool {
  match self {
    :shipment(batch) => batch.is_void
    :report(report) => report.is_void
    :payment(payment) => payment.is_void
  }
}

// The batch that it's a report on.
pub fn Entry.reported_batch(self) -> Int? {
  if self is :report(report) { report.batch_id } else { none }
}

// Returns who would gain or lose credit if the entry had these figures, or with none, if it were
// void. Fails with 409 unless everything else would still fit. It saves nothing.
pub fn Entry.try_out(self, edit tx: Tx, after: Figures?) -> List<CreditChange> {
  var changes = List<CreditChange>()
  match self {
    :shipment(batch) => _ = corrected_shipment(edit tx, batch, after)
    :report(report) => {
      batch = tx.find<Batch>(access.batches(), report.batch_id) else panic("batches are kept")
      replay = replay_with(edit tx, batch.component_id, corrected_report(report, after))
      for stage in Stage.all {
        stored = ledger.load(edit tx, batch.component_id, stage)
        changes += stored.credit_changes(replay.works[Int(stage)])
      }
    }
    :payment(payment) => _ = corrected_payment(edit tx, payment, after)
  }

  changes
}

// Does what `try_out` tries, and returns or fails as that does.
pub fn Entry.correct(
  self,
  edit tx: Tx,
  member: Board,
  after: Figures?,
  correction_id: Int,
) -> List<CreditChange> {
  var changes = List<CreditChange>()
  match self {
    :shipment(batch) => {
      corrected = corrected_shipment(edit tx, batch, after)
      tx.save(access.batches_to_correct(member), batch, corrected)
    }
    :report(report) => {
      // A new report locks its batch before the ledger, so this has to as well.
      batches = access.batches_to_correct(member)
      batch = tx.find_for_update<Batch>(batches, report.batch_id) else panic("batches are kept")
      corrected = corrected_report(report, after)
      replay = replay_with(edit tx, batch.component_id, corrected)
      tx.save(access.acceptances_to_correct(member), report, corrected)
      tx.save(batches, batch, Batch { ..batch, stock: replay.batches[report.batch_id].stock })
      for stage in Stage.all {
        stored = ledger.load(edit tx, batch.component_id, stage)
        changes += stored.credit_changes(replay.works[Int(stage)])
        ledger.restate(edit tx, stored, replay.works[Int(stage)], report.batch_id, correction_id)
      }
    }
    :payment(payment) => {
      corrected = corrected_payment(edit tx, payment, after)
      tx.save(access.payments_to_correct(member), payment, corrected)
    }
  }

  changes
}

// A shipment earns nothing itself, so if its reports still fit, only its own stock changes.
fn corrected_shipment(edit tx: Tx, batch: Batch, after: Figures?) -> Batch {
  units = after?.units else batch.units
  var replay = history.start(edit tx, batch.component_id)
  replay.batches[batch.id.value].stock = Stock { in_transit: if after is none { 0 } else { units } }

  run(edit replay, history.events(edit tx, batch.component_id))
  Batch { ..copy batch, units, stock: replay.batches[batch.id.value].stock, is_void: after is none }
}

fn corrected_report(report: Acceptance, after: Figures?) -> Acceptance {
  Acceptance {
    ..copy report,
    passed: after?.passed else report.passed,
    rejected: after?.rejected else report.rejected,
    institute_id: after?.institute_id else report.institute_id,
    is_void: after is none,
  }
}

// The component as it would be if this report had been right from the start.
fn replay_with(edit tx: Tx, component_id: Int, right: Acceptance) -> Replay {
  Acceptance { id, batch_id, stage, institute_id, passed, rejected, .. } = right
  var events = history.events(edit tx, component_id)
  at = events.find_where(event => event is :report(report) and report.id == id.value)
    else panic("a void report is never corrected")
  events[at] = :report(Report { id: id.value, batch_id, stage, institute_id, passed, rejected })
  if right.is_void { _ = events.remove(at) }

  var replay = history.start(edit tx, component_id)
  run(edit replay, events)
  replay
}

fn run(edit replay: Replay, events: [Event]) {
  refused = replay.run(events) else return
  reason: error.Sentence = match refused {
    :report(report) => "With that correction, report {report.id} would have been refused."
    :approval(approval) =>
      "With that correction, amendment {approval.amendment_id} would have been refused."
  }

  fail error.conflict(reason, code: "does_not_fit")
}

fn corrected_payment(edit tx: Tx, payment: Payment, after: Figures?) -> Payment {
  amount = after?.amount else payment.amount
  owed = balances.cash_owed(edit tx, access.payments_for_entries(), payment.agency_id)
  if amount - payment.amount > owed {
    fail error.conflict("The agency would have paid more than it has to.", code: "does_not_fit")
  }

  paid_on = after?.paid_on else payment.paid_on
  Payment { ..copy payment, amount, paid_on, is_void: after is none }
}
