// Staff add and remove accounts, and hand out their tokens.
import error
import json { Json }
import sql { Row }
import server/auth
import server/db { Page, Tx }
import server/http
import server/owned
import server/verbs { Verbs }
import ./access { Role, Staff, User }
import ./names { Code, Name }

pub fn add_routes(edit router: http.Router<User>) {
  router.change("POST /accounts", add_account)
  router.read("GET /accounts", list_accounts)
  router.change("POST /accounts/:id/token", replace_token)
  router.change("DELETE /accounts/:id", remove_account)
}

data NewAccount is Json { name: Name, role: Role, supplier: Code? = none }
data Account is Json, Row { id: Int, name: Text, role: Role, supplier: Text? }

// Only the token's hash is stored, so this reply is the one chance to see it.
fn add_account(staff: Staff, edit tx: Tx, new: NewAccount) -> http.Response {
  error.check(
    (new.role == :supplier) == (new.supplier is not none),
    "a supplier's account has to name its supplier, and no other account may",
  )

  token = auth.new_token()
  account = tx.execute_one<Account>("""
    insert into {access.accounts(staff)} (name, role, supplier, token_hash)
    values ({new.name}, {new.role}, {new.supplier}, {token.hash})
    on conflict (name) do nothing returning *
    """)
    else fail error.conflict("another account has that name", code: "name_taken")

  http.json(201, json.encode(account)).with_token("token", token)
}

fn list_accounts(staff: Staff, paging: owned.Wanted<100>) -> Page<Account> {
  db.page<Account>(access.accounts(staff), "id", paging.page())
}

// The account's last token stops working.
fn replace_token(staff: Staff, edit tx: Tx, id: Int) -> http.Response {
  token = auth.new_token()
  tx.must_change("update {access.accounts(staff)} set token_hash = {token.hash} where id = {id}")
  http.json_with_token(201, "token", token)
}

fn remove_account(staff: Staff, edit tx: Tx, id: Int) {
  tx.must_change("delete from {access.accounts(staff)} where id = {id}")
}
