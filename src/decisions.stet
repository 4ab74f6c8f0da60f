// What amendments and corrections share. Each is proposed, and is then closed once: the board
// approves or rejects it, or it's withdrawn.
import error
import json { Json }
import sql { Everyone, Row, Writable }
import server/db { Tx }
import server/row
import ./access { Person }

pub type Status = proposed | approved | rejected | withdrawn
pub Status is Json
pub Status is Row

pub type Reason = Text where 1 <= it.char_count() <= 2000

pub data Progress is Json, Row {
  status: Status,
  proposed_by: Int,
  proposed_at: Moment,
  closed_by: Int?,
  closed_at: Moment?,
}

// A row of `Table`, which has the columns of Progress. The nouns are for its refusals.
pub trait Decidable: Row + Owned {
  type Table: sql.Named
  const noun: Literal
  const noun_with_article: Literal
  progress(self) -> Progress
}

// A row that's still proposed, and is locked until the commit. No other row can be closed.
pub type Open<R: Decidable> {
  pub readonly id: Int,
  pub readonly row: R,
  rows: Writable<R.Table, Everyone>,
}
  claim @row.progress().status == :proposed

pub fn Open.find(edit tx: Tx, rows: Writable<R.Table, Everyone>, id: Int) -> Open<R> {
  claim if succeeds {
    result.id == id
      and any Tx.find_for_update<R>(_, _, _) returned some(locked) { identical(locked, result.row) }
  }

  found = error.found(tx.find_for_update<R>(rows, id))
  status = found.progress().status
  if status != :proposed {
    fail error.conflict("That {R.noun} is already {status}.", code: "already_closed")
  }

  Open { id, row: found, rows }
}

// A closed row never changes again, so `also` sets any other columns at the same time.
pub fn Open.close(
  self,
  edit tx: Tx,
  status: Status,
  account_id: Int,
  also: sql.Assign<R.Table, Everyone>? = none,
) -> R {
  var changes: sql.Assign<R.Table, Everyone> =
    "status = {status}, closed_by = {account_id}, closed_at = now()"
  if also is some(more) { changes.add(more) }
  row.required(tx.execute_one<R>("update {@rows} set {changes} where id = {@id} returning *"))
}

pub fn withdraw<R: Decidable>(
  edit tx: Tx,
  rows: Writable<R.Table, Everyone>,
  id: Int,
  person: Person,
) -> R {
  proposed_by = error.found(tx.find<R>(rows, id)).progress().proposed_by
  if not person.may_withdraw(proposed_by) {
    fail error.forbidden("Only its proposer or the coordinator may withdraw {R.noun_with_article}.")
  }

  Open<R>.find(edit tx, rows, id).close(edit tx, :withdrawn, person.id)
}
