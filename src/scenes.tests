// Helpers for the tests that run the real server beside an empty database, on a simulated network
// and clock. The clock starts on 2027-03-01, just after 09:00 UTC.
import json { Json }
import keys { FakeKeys }
import sql
import server/db { Schema }
import server/scenarios { Reply, TestClient, as_user, kill, start, wait }
import server/test_db
import ./database
import ./main

const admin_token: Str = "the admin's token for tests"

// The test database accepts any client, so its password is empty.
pub fn fake_keys() -> FakeKeys {
  FakeKeys.with_keys([("DATABASE_URL", "".bytes), ("ADMIN_TOKEN", admin_token.bytes)])
}

pub fn with_server(scene: fn()) { test_db.run(main.main, database.Migrations.steps, scene) }

// Runs the scene on a database from before labels and half sizes were kept. In it, Ann's order A
// has boots in EU 41 and EU 42, and the EU 41 has come back.
pub fn with_old_database(scene: fn()) {
  rows: Sql = """
    insert into chart values ('men');
    insert into chart_size values
      ('men', 0, 'EU 41', array['US 8']), ('men', 1, 'EU 42', array['US 9']), ('men', 2, 'EU 43', array['US 10']);
    insert into model values ('boot', 'The boot', 'acme', 'men');
    insert into shop_order values ('A', 'ann', '2027-01-10', 30);
    insert into pair values
      ('A', 0, 'boot', 'men', 'EU 41', '2027-01-10', '2027-02-09', 'A-41', 'too_small', '2027-01-20'),
      ('A', 1, 'boot', 'men', 'EU 42', '2027-01-10', '2027-02-09', null, null, null)
    """
  test_db.run(main.main, database.Migrations.steps[..7], inserts: [rows], scene)
}

// Time passes quickest while the server is off.
pub fn skip(time: Duration) {
  kill()
  wait(time)
  start([])
}

pub fn with_token(name: Str, token: Str) -> TestClient {
  as_user(name).with_header("authorization", "Bearer {token}")
}

pub fn admin() -> TestClient { with_token("admin", admin_token) }

pub fn add_account(name: Str, role: Str) -> TestClient {
  var body = json.object().put("name", name).put("role", role)
  if role == "supplier" { body = body.put("supplier", name) }
  with_token(name, admin().post("/accounts", body.finish()).text_at("token"))
}

// ## Charts and models

// EU 40 to EU 45, which are also US 7 to US 12.
pub fn standard_chart() -> Text {
  sizes = List.filled_by(6, i => "\{\"name\":\"EU {40 + i}\",\"also\":[\"US {7 + i}\"]}")
  "\{\"sizes\":[{sizes.join(",")}]}"
}

// Loads a chart that's written as "EU 41=US 8=UK 7, EU 41.5*, EU 42". Each size's name comes before
// its other labels, and a star at the end marks a half size.
pub fn put_chart(id: Str, chart: Str, rearrange: Bool = false) -> Reply {
  sizes = chart.split_text(", ").map(size => {
    labels: List<Text> = size.trim_suffix("*").split('=').map(label => label)
    named = json.object().put("name", labels[0]).put("also", labels[1..])
    named.put("half", size.ends_with("*")).finish()
  })

  flag = if rearrange { `,"rearrange":true` } else { "" }
  admin().put("/charts/{id}", "\{\"sizes\":[{sizes.join(",")}]{flag}}")
}

pub fn put_model(id: Str, supplier: Str, chart: Str = "men", rearrange: Bool = false) -> Reply {
  var body = json.object().put("name", "The {id}").put("supplier", supplier).put("chart", chart)
  if rearrange { body = body.put("rearrange", true) }
  admin().put("/models/{id}", body.finish())
}

// Runs the scene in a store that has acme's boot and zenith's clog, both on the standard chart.
pub fn with_catalog(scene: fn()) {
  with_server(() => {
    expect admin().put("/charts/men", standard_chart()).status() == 200
    expect put_model("boot", "acme").status() == 200 and put_model("clog", "zenith").status() == 200
    scene()
  })
}

// The same, but on this chart, which is written as for `put_chart`.
pub fn with_chart(chart: Str, scene: fn()) {
  with_catalog(() => {
    expect put_chart("men", chart).status() == 200
    scene()
  })
}

// ## Orders and returns

// These are for tests in which dates don't matter. The usual windows from them have closed.
const usual_sale_day: Str = "2027-01-10"
const usual_return_day: Str = "2027-01-20"

pub data Line is Json { model: Text = "boot", size: Text, quantity: Int = 1 }

pub data Sale is Json {
  id: Text,
  shopper: Text = "ann",
  sold_on: Text = usual_sale_day,
  return_days: Int? = none,
  lines: List<Line>,
}

// An order for one boot by each of these labels. It's Ann's, unless its id names a shopper before a
// dash, as "bo-2" does.
pub fn boots(id: Str, sizes: [Text], on: Str = usual_sale_day) -> Sale {
  shopper = if id.cut('-') is (name, some(_)) { name } else { "ann" }
  Sale { id, shopper, sold_on: on, lines: sizes.map(size => Line { size }) }
}

pub fn post_orders(sales: [Sale]) -> Reply {
  admin().post("/orders", "\{\"orders\":{json.encode(sales)}}")
}

pub fn sell(sales: [Sale]) { expect post_orders(sales).int_at("added") == sales.size }

pub fn put_window(order: Str, days: Int) -> Reply {
  admin().put("/orders/{order}/window", json.object().put("return_days", days).finish())
}

pub data Slip is Json {
  id: Text,
  order: Text,
  model: Text = "boot",
  size: Text,
  reason: Text = "too_small",
  returned_on: Text = usual_return_day,
  exchanged_for: Text? = none,
}

// A return of the order's boot. Its id ends in the size's number, as in "A-42" for an "EU 42".
pub fn slip(order: Str, size: Str, on: Str = usual_return_day, reason: Str = "too_small") -> Slip {
  Slip { id: "{order}-{size.cut_last(' ').1 else size}", order, size, reason, returned_on: on }
}

pub fn exchange(
  order: Str,
  size: Str,
  new_size: Str,
  on: Str = usual_return_day,
  reason: Str = "too_small",
) -> Slip {
  Slip { ..slip(order, size, on, reason), exchanged_for: new_size }
}

pub fn post_returns(slips: [Slip]) -> Reply {
  admin().post("/returns", "\{\"returns\":{json.encode(slips)}}")
}

pub fn send_back(slips: [Slip]) { expect post_returns(slips).int_at("added") == slips.size }

// ## Reading replies

// Returns the parts of a refusal that a client acts on, as in "422 unknown_size returns[0].size".
pub fn refusal(reply: Reply) -> Text {
  "{reply.status()} {reply.text_at("code")} {reply.text_at("field")}"
}

pub fn outcome(reply: Reply) -> Text {
  if reply.status() == 200 { "ok" } else { "{reply.status()} {reply.text_at("code")}" }
}

// Here and below, a period is a query such as "from=2026-03&to=2026-05".
fn report_on(model: Str, period: Str) -> Reply {
  admin().get(if period.is_empty() { "/advice/{model}" } else { "/advice/{model}?{period}" })
}

// Returns the votes that it runs small, true to size and large.
pub fn votes_on(model: Str, period: Str = "") -> (Int, Int, Int) {
  reply = report_on(model, period)
  (
    reply.int_at("votes.runs_small"),
    reply.int_at("votes.true_to_size"),
    reply.int_at("votes.runs_large"),
  )
}

pub fn kept_on(model: Str, period: Str = "") -> Int {
  report_on(model, period).int_at("kept_as_ordered")
}

// Returns how many shoppers sent everything back as too small, and as too large.
pub fn sent_back_on(model: Str, period: Str = "") -> (Int, Int) {
  reply = report_on(model, period)
  (reply.int_at("sent_back.too_small"), reply.int_at("sent_back.too_large"))
}

// Returns the advice and `by`, as in "size_up 0.5", or "none".
pub fn advice_on(model: Str, period: Str = "") -> Text {
  reply = report_on(model, period)
  if reply.body.ends_with(`"advice":null,"by":null}`) { return "none" }
  "{reply.text_at("advice")} {reply.json_at("by")}"
}
