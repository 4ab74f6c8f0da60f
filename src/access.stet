// Who is calling, and which rows they may reach. A statement can only take a table from one of
// these functions, and each asks for a caller of the right kind.

import error
import json { Json }
import keys
import sql { Everyone, Row, Rows, Writable }
import server/auth
import server/db { Tx }
import server/http { SignedIn }
import server/row_ids
import server/tables
import server/verbs
import ./entries

// ## Callers

// No role includes another, so that nobody can both propose an amendment and approve it.
pub type Role = admin | coordinator | inspector | board | institute
pub Role is Json
pub Role is Row

// The first migration adds this account. Its token is the setting ADMIN_TOKEN.
pub const admin_id = 1

data TokenOwner is Row { id: Int }

// Every token but the admin's is stored, as its hash. Roles aren't ranked, so `admit` reads them.
pub fn sign_in(request: http.SignInRequest, admin_token: keys.Key) -> auth.SignIn<Text> {
  proof = auth.verify_key("ADMIN_TOKEN", request.bearer(), admin_token) catch e {
    return auth.key_unavailable(e)
  }

  if proof is not none {
    return auth.by_proof_lookup(proof, _ => :found("{admin_id}", 0))
  }

  auth.by_hash(request.bearer(), hash => {
    owner = Accounts.whole().find_by_token<TokenOwner>("token_hash", hash) else return :unknown
    :found("{owner.id}", 0)
  })
}

// An account has an `institute_id` exactly when its role is :institute.
pub data Person is Row { id: Int, role: Role, institute_id: Int? }

pub fn Person.may_withdraw(self, proposed_by: Int) -> Bool {
  @id == proposed_by or @role == :coordinator
}

fn admit_one_of(allowed: [Role], by: SignedIn<Text>, edit tx: Tx) -> Person {
  id = by.id.to_int() else panic("sign_in returns an account's id")
  person = tx.find<Person>(Accounts.rows(), id) else panic("accounts are never deleted")
  if not allowed.has(person.role) { fail error.forbidden("Your role may not do that.") }
  person
}

fn refused_roles(allowed: [Role]) -> List<Str> {
  Role.all.filter(role => not allowed.has(role)).map(role => role.name)
}

// Manages the accounts.
pub check Admin { person: Person }

pub Admin is verbs.Caller<Text> {
  checks = refused_roles([:admin])
  fn admit(take by: SignedIn<Text>, _given: (), edit tx: Tx) -> Admin {
    claim if succeeds { result.person.role == :admin }

    Admin { person: admit_one_of([:admin], by, edit tx) }
  }
}

// The resource coordinator, who enters what the collaboration has agreed.
pub check Coordinator { pub readonly person: Person }

pub Coordinator is verbs.Caller<Text> {
  checks = refused_roles([:coordinator])
  fn admit(take by: SignedIn<Text>, _given: (), edit tx: Tx) -> Coordinator {
    claim if succeeds { result.person.role == :coordinator }

    Coordinator { person: admit_one_of([:coordinator], by, edit tx) }
  }
}

// Someone at the laboratory, who accepts or rejects units.
pub check Inspector { pub readonly person: Person }

pub Inspector is verbs.Caller<Text> {
  checks = refused_roles([:inspector])
  fn admit(take by: SignedIn<Text>, _given: (), edit tx: Tx) -> Inspector {
    claim if succeeds { result.person.role == :inspector }

    Inspector { person: admit_one_of([:inspector], by, edit tx) }
  }
}

// A member of the resource board, who decides on amendments.
pub check Board { pub readonly person: Person }

pub Board is verbs.Caller<Text> {
  checks = refused_roles([:board])
  fn admit(take by: SignedIn<Text>, _given: (), edit tx: Tx) -> Board {
    claim if succeeds { result.person.role == :board }

    Board { person: admit_one_of([:board], by, edit tx) }
  }
}

// Someone from an institute, or the coordinator on its behalf.
pub check Contributor { pub readonly person: Person }

pub Contributor is verbs.Caller<Text> {
  checks = refused_roles([:coordinator, :institute])
  fn admit(take by: SignedIn<Text>, _given: (), edit tx: Tx) -> Contributor {
    claim if succeeds { result.person.role is :coordinator | :institute }

    Contributor { person: admit_one_of([:coordinator, :institute], by, edit tx) }
  }
}

pub fn Contributor.acts_for(self, institute_id: Int) -> Bool {
  @person.role == :coordinator or @person.institute_id == institute_id
}

// Someone who may see what an agency owes.
pub check Stakeholder { person: Person }

pub Stakeholder is verbs.Caller<Text> {
  checks = refused_roles([:coordinator, :board, :institute])
  fn admit(take by: SignedIn<Text>, _given: (), edit tx: Tx) -> Stakeholder {
    claim if succeeds { result.person.role is :coordinator | :board | :institute }

    Stakeholder { person: admit_one_of([:coordinator, :board, :institute], by, edit tx) }
  }
}

pub fn Stakeholder.sees_every_agency(self) -> Bool { @person.role is :coordinator | :board }

// Someone who records some kind of entry, and so may propose its correction.
pub check Recorder { pub readonly person: Person }

pub Recorder is verbs.Caller<Text> {
  checks = refused_roles([:coordinator, :inspector, :institute])
  fn admit(take by: SignedIn<Text>, _given: (), edit tx: Tx) -> Recorder {
    claim if succeeds { result.person.role is :coordinator | :inspector | :institute }

    Recorder { person: admit_one_of([:coordinator, :inspector, :institute], by, edit tx) }
  }
}

pub fn Recorder.records(self, kind: entries.Kind) -> Bool {
  match kind {
    :shipment => @person.role is :coordinator | :institute
    :report => @person.role == :inspector
    :payment => @person.role == :coordinator
  }
}

pub fn Recorder.ships_for(self, institute_id: Int) -> Bool {
  @records(:shipment) and Contributor { person: @person }.acts_for(institute_id)
}

// Anyone who's signed in, for a route that shows some roles more than others.
pub check Reader { person: Person }

pub Reader is verbs.Caller<Text> {
  checks = refused_roles(Role.all)
  fn admit(take by: SignedIn<Text>, _given: (), edit tx: Tx) -> Reader {
    Reader { person: admit_one_of(Role.all, by, edit tx) }
  }
}

// ## Tables

pub type Accounts {}
Accounts is tables.Shared { name = "account" }

pub Accounts is row_ids.Table {
  Key = Int
  fn column() -> row_ids.Column { Accounts.whole().ids_in("id") }
}

pub type Agencies {}
Agencies is tables.Shared { name = "agency" }

pub Agencies is row_ids.Table {
  Key = Int
  fn column() -> row_ids.Column { Agencies.whole().ids_in("id") }
}

pub type Institutes {}
Institutes is tables.Shared { name = "institute" }

pub Institutes is row_ids.Table {
  Key = Int
  fn column() -> row_ids.Column { Institutes.whole().ids_in("id") }
}

pub type Assemblies {}
Assemblies is tables.Shared { name = "assembly" }

pub Assemblies is row_ids.Table {
  Key = Int
  fn column() -> row_ids.Column { Assemblies.whole().ids_in("id") }
}

pub type Components {}
Components is tables.Shared { name = "component" }

pub Components is row_ids.Table {
  Key = Int
  fn column() -> row_ids.Column { Components.whole().ids_in("id") }
}

pub type Works {}
Works is tables.Shared { name = "work" }

pub type Shares {}
Shares is tables.Shared { name = "share" }

pub type Batches {}
Batches is tables.Shared { name = "batch" }

pub Batches is row_ids.Table {
  Key = Int
  fn column() -> row_ids.Column { Batches.whole().ids_in("id") }
}

pub type Acceptances {}
Acceptances is tables.Shared { name = "acceptance" }

pub Acceptances is row_ids.Table {
  Key = Int
  fn column() -> row_ids.Column { Acceptances.whole().ids_in("id") }
}

pub type Amendments {}
Amendments is tables.Shared { name = "amendment" }

pub Amendments is row_ids.Table {
  Key = Int
  fn column() -> row_ids.Column { Amendments.whole().ids_in("id") }
}

pub type Payments {}
Payments is tables.Shared { name = "payment" }

pub Payments is row_ids.Table {
  Key = Int
  fn column() -> row_ids.Column { Payments.whole().ids_in("id") }
}

pub type Corrections {}
Corrections is tables.Shared { name = "correction" }

pub Corrections is row_ids.Table {
  Key = Int
  fn column() -> row_ids.Column { Corrections.whole().ids_in("id") }
}

pub type Credits {}
Credits is tables.Shared { name = "credit" }

pub type Movements {}
Movements is tables.Shared { name = "movement" }

// ## Who may read
// The collaboration builds one detector, so everyone in it sees all of the work.

pub fn agencies() -> Rows<Agencies> { Agencies.rows().read_only() }

pub fn institutes() -> Rows<Institutes> { Institutes.rows().read_only() }

pub fn assemblies() -> Rows<Assemblies> { Assemblies.rows().read_only() }

pub fn components() -> Rows<Components> { Components.rows().read_only() }

pub fn work() -> Rows<Works> { Works.rows().read_only() }

pub fn shares() -> Rows<Shares> { Shares.rows().read_only() }

pub fn batches() -> Rows<Batches> { Batches.rows().read_only() }

pub fn acceptances() -> Rows<Acceptances> { Acceptances.rows().read_only() }

pub fn amendments() -> Rows<Amendments> { Amendments.rows().read_only() }

pub fn credits() -> Rows<Credits> { Credits.rows().read_only() }

// An agency's cash is shown only to the board, the coordinator and its own institutes.
pub fn agencies_open_to(reader: Stakeholder) -> Rows<Agencies> {
  if reader.sees_every_agency() { return agencies() }
  agencies().where("""
    id in (select institute.agency_id from {institutes()}
      where institute.id = {reader.person.institute_id})
    """)
}

pub fn payments_open_to(reader: Stakeholder) -> Rows<Payments> {
  Payments.rows()
    .read_only()
    .where("agency_id in (select agency.id from {agencies_open_to(reader)})")
}

pub fn corrections_open_to(reader: Reader) -> Rows<Corrections> {
  corrections_seen_by(reader.person).read_only()
}

// A payment's corrections are shown only to those who may see that payment.
fn corrections_seen_by(person: Person) -> Writable<Corrections, Everyone> {
  match person.role {
    :coordinator | :board => Corrections.rows()
    :admin | :inspector => Corrections.rows().where("kind <> 'payment'")
    :institute => Corrections.rows().where("""
      kind <> 'payment'
        or entry_id in (select payment.id from {payments_open_to(Stakeholder { person })})
      """)
  }
}

// package.stet lets only entries.stet call this.
pub fn payments_for_entries() -> Rows<Payments> { Payments.rows().read_only() }

// ## Who may write

pub fn accounts_for(_: Admin) -> Writable<Accounts, Everyone> { Accounts.rows() }

pub fn agencies_for(_: Coordinator) -> Writable<Agencies, Everyone> { Agencies.rows() }

pub fn institutes_for(_: Coordinator) -> Writable<Institutes, Everyone> { Institutes.rows() }

pub fn assemblies_for(_: Coordinator) -> Writable<Assemblies, Everyone> { Assemblies.rows() }

pub fn components_for(_: Coordinator) -> Writable<Components, Everyone> { Components.rows() }

// package.stet lets only ledger.stet call these.
pub fn work_for_ledger() -> Writable<Works, Everyone> { Works.rows() }

pub fn shares_for_ledger() -> Writable<Shares, Everyone> { Shares.rows() }

pub fn credits_for_ledger() -> Writable<Credits, Everyone> { Credits.rows() }

pub fn movements_for_ledger() -> Writable<Movements, Everyone> { Movements.rows() }

pub fn batches_for(_: Contributor) -> Writable<Batches, Everyone> { Batches.rows() }

pub fn batches_to_inspect(_: Inspector) -> Writable<Batches, Everyone> { Batches.rows() }

pub fn batches_to_correct(_: Board) -> Writable<Batches, Everyone> { Batches.rows() }

pub fn acceptances_for(_: Inspector) -> Writable<Acceptances, Everyone> { Acceptances.rows() }

pub fn acceptances_to_correct(_: Board) -> Writable<Acceptances, Everyone> { Acceptances.rows() }

pub fn amendments_for(_: Contributor) -> Writable<Amendments, Everyone> { Amendments.rows() }

pub fn amendments_to_decide(_: Board) -> Writable<Amendments, Everyone> { Amendments.rows() }

pub fn payments_for(_: Coordinator) -> Writable<Payments, Everyone> { Payments.rows() }

pub fn payments_to_correct(_: Board) -> Writable<Payments, Everyone> { Payments.rows() }

pub fn corrections_for(recorder: Recorder) -> Writable<Corrections, Everyone> {
  corrections_seen_by(recorder.person)
}

pub fn corrections_to_decide(_: Board) -> Writable<Corrections, Everyone> { Corrections.rows() }
