// The owner adds an account for each of the staff, and hands out and withdraws their tokens.
import error
import json { Json }
import sql { Row }
import server/auth
import server/db { Page, Tx }
import server/http { Created }
import server/owned
import server/row
import server/verbs { Verbs }
import ./access { Owner, Role }
import ./names { Name }

pub fn add_routes(edit router: http.Router<access.Bearer>) {
  router.read("GET /accounts", list_accounts)
  router.change("POST /accounts", add_account)

  // A token is never stored, so a retry can't be sent the same one. It gets a new one.
  router.change("POST /accounts/:id/token", replace_token, key: :ignored)
  router.change("DELETE /accounts/:id/token", withdraw_token)
}

data Account is Json, Row { id: Int, name: Text, role: Role }

fn list_accounts(owner: Owner, paging: owned.Wanted<500>) -> Page<Account> {
  db.page<Account>(access.accounts(owner), "id", paging.page())
}

data NewAccount is Json { name: Name, role: Role }
data Added is Json, Row { id: Int }

fn add_account(owner: Owner, edit tx: Tx, new: NewAccount) -> Created<Added> {
  Created(row.required(tx.execute_one<Added>("""
    insert into {access.accounts(owner)} (name, role) values ({new.name}, {new.role}) returning *
    """)))
}

// The account's last token stops working.
fn replace_token(owner: Owner, edit tx: Tx, id: Int) -> http.Response {
  refuse_first_owner(id)
  token = auth.new_token()
  tx.must_change("update {access.accounts(owner)} set token_hash = {token.hash} where id = {id}")
  http.json_with_token(201, "token", token)
}

fn withdraw_token(owner: Owner, edit tx: Tx, id: Int) {
  refuse_first_owner(id)
  tx.must_change("update {access.accounts(owner)} set token_hash = null where id = {id}")
}

// No request can stop the token that's a setting, so none may answer as if it had.
fn refuse_first_owner(id: Int) {
  if id == access.first_owner_id {
    fail error.conflict(
      "this account's token is OWNER_TOKEN, so change that setting and restart",
      code: "token_is_a_setting",
    )
  }
}
