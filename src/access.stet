// Who is calling, and which rows they may reach. A statement takes each table from one of these
// functions, so a handler can't forget the rule.

import error
import json { Json }
import keys
import sql { Row }
import time { Date }
import server/auth
import server/db { Tx }
import server/http { SignedIn }
import server/tables
import server/verbs
import ./order { Reason }
import ./purchases

// ## Callers

// In order of rank, since the library knows a role by its number.
pub type Role = supplier | merchandiser | staff
pub Role is Json
pub Role is Row

// Whose token a request came with. The admin is staff, and has a token from a setting in place of
// an account. Every other token is stored, as its hash.
pub type User = admin | account(id: Int, token_hash: [u8; 32])

fn User.name(self) -> Text {
  match self {
    :admin => "admin"
    :account(id, _) => "{id}"
  }
}

data TokenOwner is Row { id: Int, role: Role }

pub fn sign_in(request: http.SignInRequest, admin_token: keys.Key) -> auth.SignIn<User> {
  proof = auth.verify_key("ADMIN_TOKEN", request.bearer(), admin_token) catch e {
    return auth.key_unavailable(e)
  }

  if proof is not none {
    return auth.by_proof_lookup_with_id(
      proof,
      _ => :found(User.admin, Int(Role.staff)),
      user => user.name(),
    )
  }

  auth.by_hash_with_id(
    request.bearer(),
    hash => {
      owner = Accounts.whole().find_by_token<TokenOwner>("token_hash", hash) else return :unknown
      :found(User.account(owner.id, hash), Int(owner.role))
    },
    user => user.name(),
  )
}

data Standing is Row { role: Role, supplier: Text? }

// The account may have been removed, or its token replaced, since `sign_in`. A caller can make that
// gap last seconds, by holding a request's body back.
fn standing_now(edit tx: Tx, user: User) -> Standing {
  :account(id, token_hash) = user else return Standing { role: :staff, supplier: none }
  tx.one<Standing>("""
    select role, supplier from {Accounts.rows()} where id = {id} and token_hash = {token_hash}
    """)
    else fail error.new(401)
}

// Someone who is staff as of the request's transaction.
pub check Staff {}

pub Staff is verbs.Caller<User> {
  checks = ["staff"]

  fn admit(take by: http.Staff<User>, _given: (), edit tx: Tx) -> Staff {
    if standing_now(edit tx, by.id).role != :staff { fail error.forbidden() }
    Staff {}
  }
}

// Someone who may read reports, which is anyone with a token.
pub check Reader { reach: Reach }

type Reach = every_model | models_of(supplier: Text)

pub Reader is verbs.Caller<User> {
  checks = ["reader"]
  may_write = false

  fn admit(take by: SignedIn<User>, _given: (), edit tx: Tx) -> Reader {
    standing = standing_now(edit tx, by.id)
    if standing.role != :supplier { return Reader { reach: :every_model } }
    Reader { reach: :models_of(standing.supplier else panic("a constraint names its supplier")) }
  }
}

// ## Tables

pub type Accounts {}
Accounts is tables.Shared { name = "account" }

pub fn accounts(_: Staff) -> sql.Writable<Accounts, sql.Everyone> { Accounts.rows() }

pub type Charts {}
Charts is tables.Shared { name = "chart" }

pub fn charts(_: Staff) -> sql.Writable<Charts, sql.Everyone> { Charts.rows() }

pub type ChartSizes {}
ChartSizes is tables.Shared { name = "chart_size" }

pub fn chart_sizes(_: Staff) -> sql.Writable<ChartSizes, sql.Everyone> { ChartSizes.rows() }

pub type Models {}
Models is tables.Shared { name = "model" }

pub fn models(_: Staff) -> sql.Writable<Models, sql.Everyone> { Models.rows() }

// Everything else that a reader sees is reached through these.
pub fn Reader.models(self) -> sql.Rows<Models> {
  match @reach {
    :every_model => Models.rows().read_only()
    :models_of(supplier) => Models.rows().where("supplier = {supplier}").read_only()
  }
}

pub type Orders {}
Orders is tables.Shared { name = "shop_order" }

pub fn orders(_: Staff) -> sql.Writable<Orders, sql.Everyone> { Orders.rows() }

pub type Pairs {}
Pairs is tables.Shared { name = "pair" }

pub fn pairs(_: Staff) -> sql.Writable<Pairs, sql.Everyone> { Pairs.rows() }

pub type SoldSizes {}
SoldSizes is tables.Shared { name = "sold_size" }

pub fn sold_sizes(_: Staff) -> sql.Writable<SoldSizes, sql.Everyone> { SoldSizes.rows() }

pub type UsedLabels {}
UsedLabels is tables.Shared { name = "used_label" }

pub fn used_labels(_: Staff) -> sql.Writable<UsedLabels, sql.Everyone> { UsedLabels.rows() }

// ## What a reader's reports are made from

pub fn Reader.chart_sizes(self) -> sql.Rows<ChartSizes> {
  ChartSizes.rows().read_only().where("chart_id in (select model.chart_id from {@models()})")
}

// A pair, with the day on which its order was sold. A replacement has that day too.
pub data SoldPair is Row {
  model_id: Text,
  size: Text,
  sold_on: Date,
  return_by: Date,
  reason: Reason?,
}

pub fn Reader.sold_pairs(self) -> sql.Rows<SoldPair> {
  """
    select pair.model_id, pair.size, shop_order.sold_on, pair.return_by, pair.reason
    from {Pairs.rows()}
    join {Orders.rows()} on shop_order.id = pair.order_id
    join {@models()} on model.id = pair.model_id
    """
}

pub fn Reader.sales(self, model_id: Str) -> sql.Rows<purchases.Sale> {
  // The chart is read once, as an object. If it's joined, Postgres expects too few pairs, and takes
  // up to twice as long over a best seller.
  """
    select shop_order.shopper, shop_order.sold_on, max(pair.return_by) as last_return_by,
      max(pair.returned_on) as last_returned_on,
      json_agg(json_build_object(
        'position', (
          select jsonb_object_agg(chart_size.name, chart_size.position_in_halves)
          from {ChartSizes.rows()} join {@models()} on model.chart_id = chart_size.chart_id
          where model.id = {model_id}) -> pair.size,
        'was_ordered', pair.replaces is null, 'reason', pair.reason)) as pairs
    from {Pairs.rows()}
    join {Orders.rows()} on shop_order.id = pair.order_id
    join {@models()} on model.id = pair.model_id
    where pair.model_id = {model_id}
    group by shop_order.id, shop_order.shopper, shop_order.sold_on
    """
}
