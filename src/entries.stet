// The entries that a correction can put right, and what correcting each kind does.
import error
import json { Json }
import sql { Row }
import time { Date }
import server/db { Tx }
import ./access { Board }
import ./balances { Paid, Payment }

pub type Kind = payment
pub Kind is Json
pub Kind is Row

// Postgres refuses a new payment that's dated in the year 0.
type PaidOn = Date where it.year > 0

// An entry has only the figures of its kind.
pub data Figures { amount: Paid? = none, paid_on: PaidOn? = none }

pub Figures is Json {
  null_is_none = false
  is_saved = true
}

// Figures that `to` leaves out stay as they are.
pub fn Figures.changed(self, to: Figures) -> Figures {
  Figures { amount: changed(@amount, to.amount), paid_on: changed(@paid_on, to.paid_on) }
}

fn changed<T: Copy>(figure: T?, to: T?) -> T? {
  error.check(figure is not none or to is none, "That kind of entry doesn't have those figures.")
  to else figure
}

pub type Entry = payment(Payment)

pub fn find(edit tx: Tx, kind: Kind, id: Int) -> Entry? {
  match kind {
    :payment => :payment(try tx.find<Payment>(access.payments_for_entries(), id))
  }
}

pub fn Entry.figures(self) -> Figures {
  match self {
    :payment(payment) => Figures { amount: payment.amount, paid_on: payment.paid_on }
  }
}

pub fn Entry.is_void(self) -> Bool {
  match self {
    :payment(payment) => payment.is_void
  }
}

// Fails with 409 unless everything else still fits once the entry has these figures, or with none,
// once it's void. It saves nothing.
pub fn Entry.try_out(self, edit tx: Tx, after: Figures?) {
  match self {
    :payment(payment) => {
      owed = balances.cash_owed(edit tx, access.payments_for_entries(), payment.agency_id)
      if after?.amount is some(amount) and amount - payment.amount > owed {
        fail error.conflict("The agency would have paid more than it has to.", code: "does_not_fit")
      }
    }
  }
}

// Gives the entry these figures, or with none, makes it void. It fails as `try_out` does.
pub fn Entry.correct(self, edit tx: Tx, member: Board, after: Figures?) {
  @try_out(edit tx, after)
  match self {
    :payment(payment) => tx.save(access.payments_to_correct(member), payment, Payment {
      ..copy payment,
      amount: after?.amount else payment.amount,
      paid_on: after?.paid_on else payment.paid_on,
      is_void: after is none,
    })
  }
}
