// The entries that a correction can put right, and what correcting each kind does.
import error
import json { Json }
import sql { Row }
import time { Date }
import server/db { Tx }
import ./access { Board }
import ./balances { Paid, Payment }
import ./batches { Batch }
import ./history
import ./replay { Event, Replay }
import ./stages { Quantity }
import ./stock { Stock }

pub type Kind = shipment | payment
pub Kind is Json
pub Kind is Row

// Postgres refuses a new payment that's dated in the year 0.
type PaidOn = Date where it.year > 0

// An entry has only the figures of its kind.
pub data Figures { units: Quantity? = none, amount: Paid? = none, paid_on: PaidOn? = none }

pub Figures is Json {
  null_is_none = false
  is_saved = true
}

// Figures that `to` leaves out stay as they are.
pub fn Figures.changed(self, to: Figures) -> Figures {
  Figures {
    units: changed(@units, to.units),
    amount: changed(@amount, to.amount),
    paid_on: changed(@paid_on, to.paid_on),
  }
}

fn changed<T: Copy>(figure: T?, to: T?) -> T? {
  error.check(figure is not none or to is none, "That kind of entry doesn't have those figures.")
  to else figure
}

pub type Entry = shipment(Batch) | payment(Payment)

pub fn find(edit tx: Tx, kind: Kind, id: Int) -> Entry? {
  match kind {
    :shipment => :shipment(try tx.find<Batch>(access.batches(), id))
    :payment => :payment(try tx.find<Payment>(access.payments_for_entries(), id))
  }
}

pub fn Entry.figures(self) -> Figures {
  match self {
    :shipment(batch) => Figures { units: batch.units }
    :payment(payment) => Figures { amount: payment.amount, paid_on: payment.paid_on }
  }
}

pub fn Entry.is_void(self) -> Bool {
  match self {
    :shipment(batch) => batch.is_void
    :payment(payment) => payment.is_void
  }
}

// Fails with 409 unless everything else still fits once the entry has these figures, or with none,
// once it's void. It saves nothing.
pub fn Entry.try_out(self, edit tx: Tx, after: Figures?) {
  match self {
    :shipment(batch) => _ = corrected_shipment(edit tx, batch, after)
    :payment(payment) => _ = corrected_payment(edit tx, payment, after)
  }
}

// Gives the entry these figures, or with none, makes it void. It fails as `try_out` does.
pub fn Entry.correct(self, edit tx: Tx, member: Board, after: Figures?) {
  match self {
    :shipment(batch) => {
      corrected = corrected_shipment(edit tx, batch, after)
      tx.save(access.batches_to_correct(member), batch, corrected)
    }
    :payment(payment) => {
      corrected = corrected_payment(edit tx, payment, after)
      tx.save(access.payments_to_correct(member), payment, corrected)
    }
  }
}

// A shipment earns nothing itself, so if its reports still fit, only its own stock changes.
fn corrected_shipment(edit tx: Tx, batch: Batch, after: Figures?) -> Batch {
  units = after?.units else batch.units
  var replay = history.start(edit tx, batch.component_id)
  replay.shipments[batch.id.value].stock = Stock {
    in_transit: if after is none { 0 } else { units },
  }

  run(edit replay, history.events(edit tx, batch.component_id))
  Batch {
    ..copy batch,
    units,
    stock: replay.shipments[batch.id.value].stock,
    is_void: after is none,
  }
}

fn run(edit replay: Replay, events: [Event]) {
  refused = replay.run(events) else return
  reason: error.Sentence = match refused {
    :report(report) => "With that correction, report {report.id} would have been refused."
    :approval(approval) =>
      "With that correction, amendment {approval.amendment_id} would have been refused."
  }

  fail error.conflict(reason, code: "does_not_fit")
}

fn corrected_payment(edit tx: Tx, payment: Payment, after: Figures?) -> Payment {
  amount = after?.amount else payment.amount
  owed = balances.cash_owed(edit tx, access.payments_for_entries(), payment.agency_id)
  if amount - payment.amount > owed {
    fail error.conflict("The agency would have paid more than it has to.", code: "does_not_fit")
  }

  paid_on = after?.paid_on else payment.paid_on
  Payment { ..copy payment, amount, paid_on, is_void: after is none }
}
