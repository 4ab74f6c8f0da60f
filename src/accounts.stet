// The admin adds accounts, and hands out their tokens.
import error
import json { Json }
import sql { Row }
import server/auth
import server/db { Page, Tx }
import server/http { Created }
import server/row
import server/row_ids { Id }
import server/verbs { Verbs }
import ./access { Accounts, Admin, Role }
import ./collaboration
import ./fields { Name, Paging }
import ./queries { ListRoute }

pub fn add_routes(edit router: http.Router<Text>) {
  router.query("GET /accounts", list_accounts)
  router.change("POST /accounts", add_account)

  // A token is never stored, so a retry can't be sent the same one. It gets a new one.
  router.change("POST /accounts/:id/token", replace_token, key: :ignored)
  router.change("DELETE /accounts/:id/token", revoke_token, key: :ignored)
}

pub const lists: List<ListRoute> = [queries.unfiltered("/accounts")]

data NewAccount is Json { name: Name, role: Role, institute_id: Int? = none }
data Account is Json, Row { id: Id<Accounts>, name: Text, role: Role, institute_id: Int? }

fn list_accounts(admin: Admin, edit tx: Tx, paging: Paging) -> Page<Account> {
  tx.page<Account>(access.accounts_for(admin), "id", paging.page())
}

fn add_account(admin: Admin, edit tx: Tx, new: NewAccount) -> Created<Account> {
  error.check(
    (new.role == :institute) == (new.institute_id is not none),
    "An institute's account needs an institute_id, and no other account may have one.",
  )
  if new.institute_id is some(id) { collaboration.check_member(edit tx, id) }

  Created(row.required(tx.execute_one<Account>("""
    insert into {access.accounts_for(admin)} (name, role, institute_id)
    values ({new.name}, {new.role}, {new.institute_id}) returning id, name, role, institute_id
    """)))
}

// The account's last token stops working.
fn replace_token(admin: Admin, edit tx: Tx, id: Int) -> http.Response {
  check_token_is_stored(id)
  token = auth.new_token()
  tx.must_change(
    "update {access.accounts_for(admin)} set token_hash = {token.hash} where id = {id}"
  )
  http.json_with_token(201, "token", token)
}

fn revoke_token(admin: Admin, edit tx: Tx, id: Int) {
  check_token_is_stored(id)
  tx.must_change("update {access.accounts_for(admin)} set token_hash = null where id = {id}")
}

fn check_token_is_stored(id: Int) {
  if id == access.admin_id {
    fail error.conflict("That account's token is the setting ADMIN_TOKEN.", code: "token_is_set")
  }
}
