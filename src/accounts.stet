// Admins keep the list of the collaboration's members.
import error
import json { Json }
import sql { Row }
import server/auth
import server/db { Page, Tx }
import server/http { Created }
import server/row
import server/verbs { Verbs }
import ./access { Admin, Role, Token }
import ./api { Added, Label, Paging }

pub fn add_routes(edit router: http.Router<Token>) {
  router.read("GET /accounts", list_accounts)
  router.change("POST /accounts", add_account)
  router.change("DELETE /accounts/:id", remove_account)

  // A token is never stored, so a retry can't be sent the same one. It gets a new one.
  router.change("POST /accounts/:id/token", replace_token, key: :ignored)
}

data NewAccount is Json { name: Label, role: Role }
data Account is Json, Row { id: Int, name: Text, role: Role }

fn list_accounts(admin: Admin, request: http.Request, paging: Paging) -> Page<Account> {
  db.page<Account>(access.accounts(admin), "id", paging.page(request))
}

fn add_account(admin: Admin, edit tx: Tx, new: NewAccount) -> Created<Added> {
  Created(row.required(tx.execute_one<Added>("""
    insert into {access.accounts(admin)} (name, role) values ({new.name}, {new.role}) returning id
    """)))
}

fn remove_account(admin: Admin, edit tx: Tx, id: Int) {
  refuse_first_admin(id)
  tx.must_change("delete from {access.accounts(admin)} where id = {id}")
}

// The account's last token stops working.
fn replace_token(admin: Admin, edit tx: Tx, id: Int) -> http.Response {
  refuse_first_admin(id)
  token = auth.new_token()
  tx.must_change("update {access.accounts(admin)} set token_hash = {token.hash} where id = {id}")
  http.json_with_token(201, "token", token)
}

// That account can't be removed, so a stored token for it would outlast a change of ADMIN_TOKEN.
fn refuse_first_admin(id: Int) {
  if id == access.first_admin_id {
    fail error.conflict("That account is set by ADMIN_TOKEN.", code: "first_admin")
  }
}
