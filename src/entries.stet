// The entries that a correction can put right, and what correcting each kind does.
import error
import json { Json }
import sql { Row }
import time { Date }
import server/db { Tx }
import ./acceptances { Acceptance }
import ./access { Board }
import ./balances
import ./batches { Batch }
import ./history { History }
import ./ledger { CreditChange, LoadedStage }
import ./payments { Paid, Payment }
import ./replay { Replay }
import ./stages { Quantity, Units }
import ./work { Work }

pub type Kind = shipment | report | payment
pub Kind is Json
pub Kind is Row

// Postgres refuses a new payment that's dated in the year 0.
type PaidOn = Date where it.year > 0

// An entry has only the figures of its kind.
pub data Figures {
  units: Quantity? = none,
  passed: Units? = none,
  rejected: Units? = none,
  institute_id: Int? = none,
  amount: Paid? = none,
  paid_on: PaidOn? = none,
}

pub Figures is Json {
  null_is_none = false
  is_saved = true
}

// Figures that `to` leaves out stay as they are. Fails with 400 if no entry could have the result.
pub fn Figures.changed(self, to: Figures) -> Figures {
  after = Figures {
    units: changed(@units, to.units),
    passed: changed(@passed, to.passed),
    rejected: changed(@rejected, to.rejected),
    institute_id: changed(@institute_id, to.institute_id),
    amount: changed(@amount, to.amount),
    paid_on: changed(@paid_on, to.paid_on),
  }

  error.check(
    after.passed != 0 or after.rejected != 0,
    "A report must pass or reject at least one unit, or else be void.",
  )
  after
}

fn changed<T: Copy>(figure: T?, to: T?) -> T? {
  error.check(figure is not none or to is none, "That kind of entry doesn't have those figures.")
  to else figure
}

pub type Entry = shipment(Batch) | report(Acceptance) | payment(Payment)

pub fn find(edit tx: Tx, kind: Kind, id: Int) -> Entry? {
  match kind {
    :shipment => :shipment(try tx.find<Batch>(access.batches(), id))
    :report => :report(try tx.find<Acceptance>(access.acceptances(), id))
    :payment => :payment(try tx.find<Payment>(access.payments_for_entries(), id))
  }
}

pub fn Entry.figures(self) -> Figures {
  match self {
    :shipment(batch) => Figures { units: batch.units }
    :report(report) => Figures {
      passed: report.passed,
      rejected: report.rejected,
      institute_id: report.institute_id,
    }
    :payment(payment) => Figures { amount: payment.amount, paid_on: payment.paid_on }
  }
}

pub fn Entry.is_void(self) -> Bool {
  match self {
    :shipment(batch) => batch.is_void
    :report(report) => report.is_void
    :payment(payment) => payment.is_void
  }
}

// The batch that it's a report on.
pub fn Entry.reported_batch(self) -> Int? {
  if self is :report(report) { report.batch_id } else { none }
}

// A row as it's stored, and as a correction would leave it.
pub data Revised<T> { before: T, after: T }

// All that a correction would change. A report's has each stage, with the work that it would have.
pub type Outcome =
  | shipment(Revised<Batch>)
  | report(Revised<Acceptance>, Revised<Batch>, List<(LoadedStage, Work)>)
  | payment(Revised<Payment>)

// Works out what would change if the entry had these figures, or with none, if it were void. Fails
// with 409 unless everything else would still fit. It saves nothing.
pub fn Entry.try_out(self, edit tx: Tx, after: Figures?) -> Outcome {
  match self {
    :shipment(batch) => shipment_outcome(edit tx, batch, after)
    :report(report) => report_outcome(edit tx, report, after)
    :payment(payment) => payment_outcome(edit tx, payment, after)
  }
}

// Who would gain or lose credit.
pub fn Outcome.credit_changes(self) -> List<CreditChange> {
  :report(_, _, by_stage) = self else return []
  by_stage.flat_map(((loaded, work)) => loaded.credit_changes(work))
}

// Saves what `try_out` finds, and returns that.
pub fn Entry.correct(
  self,
  edit tx: Tx,
  member: Board,
  after: Figures?,
  correction_id: Int,
) -> Outcome {
  // A new report locks its batch before the ledger, so this has to as well.
  batches = access.batches_to_correct(member)
  if @reported_batch() is some(id) {
    tx.execute("select 1 from {batches} where id = {id} for no key update")
  }

  outcome = @try_out(edit tx, after)
  match outcome {
    :shipment(batch) => tx.save(batches, batch.before, batch.after)
    :report(report, batch, by_stage) => {
      tx.save(access.acceptances_to_correct(member), report.before, report.after)
      tx.save(batches, batch.before, batch.after)
      for (loaded, work) in by_stage {
        ledger.restate(edit tx, loaded, work, report.before.batch_id, correction_id)
      }
    }
    :payment(payment) => tx.save(access.payments_to_correct(member), payment.before, payment.after)
  }

  outcome
}

// A shipment earns nothing itself, so if its reports still fit, only its own stock changes.
fn shipment_outcome(edit tx: Tx, batch: Batch, after: Figures?) -> Outcome {
  units = after?.units else batch.units
  is_void = after is none
  var past = history.load(edit tx, batch.component_id)
  past.set_shipped(batch.id.value, if is_void { 0 } else { units })
  stock = replayed(past).batches[batch.id.value].stock
  :shipment(Revised { before: batch, after: Batch { ..copy batch, units, stock, is_void } })
}

fn report_outcome(edit tx: Tx, report: Acceptance, after: Figures?) -> Outcome {
  right = Acceptance {
    ..copy report,
    passed: after?.passed else report.passed,
    rejected: after?.rejected else report.rejected,
    institute_id: after?.institute_id else report.institute_id,
    is_void: after is none,
  }

  batch = tx.find<Batch>(access.batches(), report.batch_id) else panic("batches are kept")
  var past = history.load(edit tx, batch.component_id)
  past.set_report(right)
  replay = replayed(past)

  stock = replay.batches[report.batch_id].stock
  :report(
    Revised { before: report, after: right },
    Revised { before: batch, after: Batch { ..copy batch, stock } },
    ledger.load_all(edit tx, batch.component_id)
      .map(loaded => (loaded, replay.works[Int(loaded.stage)])),
  )
}

// The component as that history would have left it.
fn replayed(take past: History) -> Replay {
  var replay = take past.start
  refused = replay.run(past.events) else return replay
  reason: error.Sentence = match refused {
    :report(report) => "With that correction, report {report.id} would have been refused."
    :approval(approval) =>
      "With that correction, amendment {approval.amendment_id} would have been refused."
  }

  fail error.conflict(reason, code: "does_not_fit")
}

fn payment_outcome(edit tx: Tx, payment: Payment, after: Figures?) -> Outcome {
  amount = after?.amount else payment.amount
  owed = balances.cash_owed(edit tx, access.payments_for_entries(), payment.agency_id)
  if amount - payment.amount > owed {
    fail error.conflict("The agency would have paid more than it has to.", code: "does_not_fit")
  }

  paid_on = after?.paid_on else payment.paid_on
  right = Payment { ..copy payment, amount, paid_on, is_void: after is none }
  :payment(Revised { before: payment, after: right })
}
