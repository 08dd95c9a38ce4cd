// Who is calling, and which rows they may reach. A statement takes each table from one of these
// functions, so a handler can't forget the rule.

import json { Json }
import keys
import sql { Row }
import server/auth
import server/http { Staff }
import server/tables

// ## Callers

// In order of rank, since the library knows a role by its number.
pub type Role = supplier | merchandiser | staff
pub Role is Json
pub Role is Row

data TokenOwner is Row { id: Int, role: Role }

// The admin is staff, and has a token from a setting in place of an account. Every other token is
// stored, as its hash.
pub fn sign_in(request: http.SignInRequest, admin_token: keys.Key) -> auth.SignIn<Text> {
  proof = auth.verify_key("ADMIN_TOKEN", request.bearer(), admin_token) catch e {
    return auth.key_unavailable(e)
  }

  if proof is not none {
    return auth.by_proof_lookup(proof, _ => :found("admin", Int(Role.staff)))
  }

  auth.by_hash(request.bearer(), hash => {
    owner = Accounts.whole().find_by_token<TokenOwner>("token_hash", hash) else return :unknown
    :found("{owner.id}", Int(owner.role))
  })
}

// ## Tables

pub type Accounts {}
Accounts is tables.Shared { name = "account" }

pub fn accounts(_: Staff<Text>) -> sql.Writable<Accounts, sql.Everyone> { Accounts.rows() }

pub type Charts {}
Charts is tables.Shared { name = "chart" }

pub fn charts(_: Staff<Text>) -> sql.Writable<Charts, sql.Everyone> { Charts.rows() }

pub type ChartSizes {}
ChartSizes is tables.Shared { name = "chart_size" }

pub fn chart_sizes(_: Staff<Text>) -> sql.Writable<ChartSizes, sql.Everyone> { ChartSizes.rows() }
