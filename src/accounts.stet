// The owner adds accounts, and hands out their tokens.
import error
import json { Json }
import sql { Row }
import server/auth
import server/db { Page, Tx }
import server/http { Created }
import server/row
import server/verbs { Verbs }
import ./access { Bearer, Owner, Role }
import ./api { Added, Name, Paging }

pub fn add_routes(edit router: http.Router<Bearer>) {
  router.read("GET /accounts", list_accounts)
  router.change("POST /accounts", add_account)

  // A token is never stored, so a retry can't be sent the same one. It gets a new one.
  router.change("POST /accounts/:id/token", replace_token, key: :ignored)
}

data Account is Json, Row { id: Int, name: Text, role: Role }

fn list_accounts(owner: Owner, paging: Paging) -> Page<Account> {
  db.page<Account>(access.accounts(owner), "id", paging.page())
}

data NewAccount is Json { name: Name, role: Role }

fn add_account(owner: Owner, edit tx: Tx, new: NewAccount) -> Created<Added> {
  Created(row.required(tx.execute_one<Added>("""
    insert into {access.accounts(owner)} (name, role) values ({new.name}, {new.role}) returning id
    """)))
}

// The account's last token stops working.
fn replace_token(owner: Owner, edit tx: Tx, id: Int) -> http.Response {
  if id == access.first_owner_id {
    fail error.conflict(
      "to replace this token, change OWNER_TOKEN and restart",
      code: "token_is_setting",
    )
  }

  token = auth.new_token()
  tx.must_change("update {access.accounts(owner)} set token_hash = {token.hash} where id = {id}")
  http.json_with_token(201, "token", token)
}
