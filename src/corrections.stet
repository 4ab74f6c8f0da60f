// Corrections of mistaken entries. A correction has no effect until the board approves it.
import error
import format
import json { Json }
import sql { Row }
import server/db { Page, Tx }
import server/http { Created }
import server/row
import server/row_ids { Id }
import server/verbs { Verbs }
import ./access { Board, Corrections, Reader, Recorder }
import ./decisions { Decidable, Open, Progress, Reason, Status }
import ./entries { Figures, Kind }
import ./fields { Paging }
import ./ledger { CreditChange }
import ./payments
import ./queries { ListRoute }

pub fn add_routes(edit router: http.Router<Text>) {
  router.query("GET /corrections", list_corrections)
  router.query("GET /corrections/:id", show_correction)
  router.change("POST /corrections", propose)
  router.change("POST /corrections/:id/approve", approve)
  router.change("POST /corrections/:id/reject", reject)
  router.change("POST /corrections/:id/withdraw", withdraw)
}

pub const lists: List<ListRoute> = [queries.filtered_by<Filter>("/corrections")]

data Proposal is Json {
  kind: Kind,
  entry_id: Int,
  reason: Reason,
  void: Bool = false,
  to: Figures? = none,
} where void == (to is none), "must either be void, or have new figures in to"

// This is apart so that a void's `after` is shown as null, while other empty fields are left out.
data Revision is Row { before: json.AsText<Figures>, after: json.AsText<Figures>? }
Revision is Json { writes_null = true }

// `credit_changes` is worked out at the proposal, and afresh at the approval.
data Correction is Json, Row {
  id: Id<Corrections>,
  kind: Kind,
  entry_id: Int,
  reason: Text,
  void: Bool,
  revision: format.Flat<Revision>,
  credit_changes: json.AsText<List<CreditChange>>,
  progress: format.Flat<Progress>,
}

Correction is Decidable {
  Table = Corrections
  noun = "correction"
  noun_with_article = "a correction"
  fn progress(self) -> Progress { @progress.value }
}

data Filter is http.Query { status: Status? = none }

fn list_corrections(
  reader: Reader,
  edit tx: Tx,
  filter: Filter,
  paging: Paging,
) -> Page<Correction> {
  var rows = access.corrections_open_to(reader)
  if filter.status is some(status) { rows = rows.where("status = {status}") }
  tx.page<Correction>(rows, "id", paging.page())
}

fn show_correction(reader: Reader, edit tx: Tx, id: Int) -> Correction {
  error.found(tx.find<Correction>(access.corrections_open_to(reader), id))
}

fn propose(proposer: Recorder, edit tx: Tx, new: Proposal) -> Created<Correction> {
  // This comes first, so that an outsider can't tell which payments there are.
  if not proposer.records(new.kind) { fail error.forbidden("Your role may not do that.") }

  found = entries.find(edit tx, new.kind, new.entry_id)
  entry = error.check_field("entry_id", found, "isn't the id of an entry of that kind")
  if entry is :shipment(batch) and not proposer.ships_for(batch.institute_id) {
    fail error.forbidden("You may only correct your own institute's shipments.")
  }

  before = entry.figures()
  after = new.to.map(to => before.changed(to))
  if new.to?.paid_on is some(date) { payments.check_has_happened("to.paid_on", date) }

  rows = access.corrections_for(proposer)
  open = tx.one<Int>("""
    select id from {rows}
    where kind = {new.kind} and entry_id = {new.entry_id} and status = 'proposed'
    """)
  if open is some(id) {
    fail error.conflict(
      "That entry has correction {id}. The board has yet to decide on it.",
      code: "already_proposed",
    )
  }

  if entry.is_void() or after == before {
    fail error.conflict("That entry is void, or has those figures.", code: "nothing_to_correct")
  }

  changes = entry.try_out(edit tx, after).credit_changes()
  Created(row.required(tx.execute_one<Correction>("""
    insert into {rows}
      (kind, entry_id, batch_id, reason, void, before, after, credit_changes, proposed_by)
    values ({new.kind}, {new.entry_id}, {entry.reported_batch()}, {new.reason}, {new.void},
      {json.AsText(before)}, {after.map(figures => json.AsText(figures))}, {json.AsText(changes)},
      {proposer.person.id})
    returning *
    """)))
}

// Other entries may have arrived since the proposal, so this applies all of it or fails.
fn approve(member: Board, edit tx: Tx, id: Int) -> Correction {
  // The entry that an open correction names gets that correction's figures, once.
  claim before entries.Entry.correct(entry, _, _, after, cause) {
    cause == id
      and any Open<Correction>.find(_, _, _) returned pending {
        pending.id == id
          and after == pending.row.revision.value.after?.value
          and any entries.find(_, kind, entry_id) returned some(named) {
            kind == pending.row.kind
              and entry_id == pending.row.entry_id
              and identical(named, entry)
          }
      }
  }

  claim entries.Entry.correct.calls.size <= 1

  // It only succeeds if the entry is corrected, and the correction is closed in this member's name.
  claim if succeeds {
    entries.Entry.correct returned _
      and any Open<Correction>.close(_, _, status, by, _) returned _ {
        status == :approved and by == member.person.id
      }
  }

  open = Open<Correction>.find(edit tx, access.corrections_to_decide(member), id)
  Correction { kind, entry_id, revision, .. } = open.row
  entry = entries.find(edit tx, kind, entry_id) else panic("entries are never deleted")
  changes = entry.correct(edit tx, member, revision.value.after?.value, id).credit_changes()
  open.close(edit tx, :approved, member.person.id, also: "credit_changes = {json.AsText(changes)}")
}

fn reject(member: Board, edit tx: Tx, id: Int) -> Correction {
  open = Open<Correction>.find(edit tx, access.corrections_to_decide(member), id)
  open.close(edit tx, :rejected, member.person.id)
}

fn withdraw(proposer: Recorder, edit tx: Tx, id: Int) -> Correction {
  decisions.withdraw<Correction>(edit tx, access.corrections_for(proposer), id, proposer.person)
}
