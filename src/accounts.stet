// Staff add accounts, and hand out their tokens.
import error
import json { Json }
import sql { Row }
import server/auth
import server/db { Tx }
import server/http { Staff }
import server/verbs { Verbs }
import ./access { Role }
import ./names { Code, Name }

pub fn add_routes(edit router: http.Router<Text>) { router.change("POST /accounts", add_account) }

data NewAccount is Json { name: Name, role: Role, supplier: Code? = none }
data Account is Json, Row { id: Int, name: Text, role: Role, supplier: Text? }

// Only the token's hash is stored, so this reply is the one chance to see it.
fn add_account(staff: Staff<Text>, edit tx: Tx, new: NewAccount) -> http.Response {
  error.check(
    (new.role == :supplier) == (new.supplier is not none),
    "a supplier's account has to name its supplier, and no other account may",
  )

  token = auth.new_token()
  account = tx.execute_one<Account>("""
    insert into {access.accounts(staff)} (name, role, supplier, token_hash)
    values ({new.name}, {new.role}, {new.supplier}, {token.hash})
    on conflict (name) do nothing returning *
    """)
    else fail error.conflict("another account has that name", code: "name_taken")

  http.json(201, json.encode(account)).with_token("token", token)
}
