// The farmer adds accounts, and hands out and takes back their tokens.
import error
import json { Json }
import sql { Row }
import server/auth
import server/db { Page, Tx }
import server/http { Created }
import server/row
import server/row_ids { Id }
import server/verbs { Verbs }
import ./access { Accounts, Farmer, Role }
import ./fields { Name, Paging }

pub fn add_routes(edit router: http.Router<Text>) {
  router.read("GET /accounts", list_accounts)
  router.change("POST /accounts", add_account)

  // A token is never stored, so a retry can't be sent the same one. It gets a new one.
  router.change("POST /accounts/:id/token", replace_token, key: :ignored)
  router.change("DELETE /accounts/:id/token", revoke_token)
}

data Account is Json, Row { id: Id<Accounts>, name: Text, role: Role }
data NewAccount is Json { name: Name, role: Role }

fn list_accounts(farmer: Farmer, paging: Paging) -> Page<Account> {
  db.page<Account>(access.accounts(farmer), "id", paging.page())
}

fn add_account(farmer: Farmer, edit tx: Tx, new: NewAccount) -> Created<Account> {
  Created(row.required(tx.execute_one<Account>("""
    insert into {access.accounts(farmer)} (name, role) values ({new.name}, {new.role})
    returning id, name, role
    """)))
}

// The account's last token stops working.
fn replace_token(farmer: Farmer, edit tx: Tx, id: Int) -> http.Response {
  refuse_first_farmer(id)
  token = auth.new_token()
  tx.must_change("update {access.accounts(farmer)} set token_hash = {token.hash} where id = {id}")
  http.json_with_token(201, "token", token)
}

fn revoke_token(farmer: Farmer, edit tx: Tx, id: Int) {
  refuse_first_farmer(id)
  tx.must_change("update {access.accounts(farmer)} set token_hash = null where id = {id}")
}

fn refuse_first_farmer(id: Int) {
  if id == access.first_farmer_id {
    fail error.conflict(
      "this account's token is a setting, so change FARMER_TOKEN and restart the server",
      code: "token_is_a_setting",
    )
  }
}
