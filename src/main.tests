// Compares the server's reports with a slow, plain model, on random histories. The model is written
// from NOTES.md and README.md, and calls none of the server's code.
import json
import keys { KeyChecks }
import random { Rng }
import time { Date }
import server/scenarios { Reply, TestClient, day }
import ./scenes { Line, Sale, Slip, admin, sell, send_back, with_catalog }

with scenarios, Keys, KeyChecks = scenes.fake_keys()

// Days are counted from the scene's first, so those in the history are 0 or less.
fn date(days: Int) -> Date {
  Date { year: 2027, month: 3, day: 1 }.plus_days(days) else panic("that's a date")
}

fn month_of(days: Int) -> Text { "{date(days).year_month()}" }

// A pair that went out, and what became of it.
data Shoe {
  order: Text,
  shopper: Text,
  sold: Int,
  model: Text,
  size: Int,  // its EU number
  last_day: Int,
  sent_by: Text? = none,  // the id of the exchange, if it's a replacement
  reason: Text? = none,
  returned: Int? = none,
}

// ## Making up a history

data Listing { model: Text, supplier: Text, chart: Text = "men" }

// A size is named by its number of halves, so 83 is EU 41.5. Only even ones are sold, but any may
// be marked as a half size, since the server doesn't read names.
data ChartRow { halves: Int, is_marked: Bool = false }

const standard_rows: List<ChartRow> = [80, 82, 84, 86, 88, 90].map(halves => ChartRow { halves })

fn size_name(halves: Int) -> Text { "EU {halves / 2}{if halves % 2 == 0 { "" } else { ".5" }}" }

data History {
  listings: List<Listing> = [
    Listing { model: "boot", supplier: "acme" },
    Listing { model: "clog", supplier: "zenith" },
  ],
  charts: Map<Text, List<ChartRow>> = Map.of_pairs([("men", standard_rows)]),
  sales: List<Sale> = [],
  slips: List<Slip> = [],
  shoes: List<Shoe> = [],
}

// The reasons that `sent_back` counts.
const misfits: List<Text> = ["too_small", "too_large"]

const reasons: List<Text> = misfits + ["changed_mind", "other", "damaged", "wrong_item"]

fn label(edit rng: Rng, size: Int) -> Text {
  if rng.below(2) == 0 { "EU {size}" } else { "US {size - 33}" }
}

fn size_of(label: Str) -> Int {
  number = label[3..].to_int() else panic("a label ends in a number")
  if label.starts_with("US") { number + 33 } else { number }
}

// Works out afresh what became of an order's shoes, or returns none if one of its slips has no
// shoe.
fn History.fates(self, order: Str, slips: [Slip]) -> List<Shoe>? {
  var shoes = @shoes
    .filter(shoe => shoe.order == order and shoe.sent_by is none)
    .map(shoe => Shoe { ..shoe, reason: none, returned: none })
  (sold, window) = (shoes[0].sold, shoes[0].last_day - shoes[0].sold)

  for now in sold..=0 {
    of_day = slips.filter(slip => slip.order == order and slip.returned_on == "{date(now)}")
    exchanges = of_day.filter(slip => slip.exchanged_for is not none)
    for slip in exchanges + of_day.filter(each => each.exchanged_for is none) {
      // Shoes are in the order that their windows close, so this finds the first of its kind.
      at = try shoes.find_where(shoe => {
        shoe.model == slip.model
          and shoe.size == size_of(slip.size)
          and shoe.reason is none
          and now <= shoe.last_day
      })

      if slip.exchanged_for is some(new) {
        shoes.push(Shoe {
          ..shoes[at],
          size: size_of(new),
          last_day: now + window,
          sent_by: slip.id,
        })
      }

      shoes[at].reason = slip.reason
      shoes[at].returned = now
    }
  }

  shoes
}

// Replaces the slips, of which only this order's differ. Returns false, and changes nothing, if
// they can't all have happened.
fn History.set_slips(edit self, order: Str, slips: List<Slip>) -> Bool {
  shoes = @fates(order, slips) else return false
  @shoes = @shoes.filter(shoe => shoe.order != order) + shoes
  @slips = slips
  true
}

// Adds an order for a shoe of each model and size, which is loaded by either of its labels.
fn History.add_sale(
  edit self,
  edit rng: Rng,
  shopper: Str,
  sold: Int,
  window: Int,
  wanted: [(Text, Int)],
) -> Sale {
  order = @next_order_id()
  var sale = Sale { id: order, shopper, sold_on: "{date(sold)}", return_days: window, lines: [] }
  for (model, size) in wanted {
    sale.lines.push(Line { model, size: label(edit rng, size) })
    @shoes.push(Shoe { order, shopper, sold, model, size, last_day: sold + window })
  }

  @sales.push(sale)
  sale
}

fn History.next_order_id(self) -> Text { "{@sales.size.zero_pad(3)}" }

// Adds a return of the order's shoe with the line's model and label, which has to be out that day.
fn History.add_slip(
  edit self,
  order: Str,
  line: Line,
  reason: Str,
  returned: Int,
  exchanged_for: Text? = none,
) {
  slip = Slip {
    id: "R{@slips.size}",
    order,
    model: line.model,
    size: line.size,
    reason,
    returned_on: "{date(returned)}",
    exchanged_for,
  }

  expect @set_slips(order, @slips + [slip])
}

// One of 25 regular shoppers orders up to three shoes, and returns or exchanges some.
fn History.add_regular(edit self, edit rng: Rng) {
  (shopper, sold, window) = ("shopper {rng.below(25)}", -rng.below(75), 1 + rng.below(30))

  var wanted = List<(Text, Int)>(), size = 40 + rng.below(2)
  for _ in 0..=rng.below(3) {
    wanted.push((if rng.below(5) == 0 { "clog" } else { "boot" }, size))
    size += [0, 1, 1, 1, 2][rng.below(5)]
  }

  order = @add_sale(edit rng, shopper, sold, window, wanted).id

  var now = sold
  for _ in 0..rng.below(4) {
    now += rng.below(8)
    can_return =
      @shoes.filter(shoe => shoe.order == order and shoe.reason is none and now <= shoe.last_day)
    if now > 0 or can_return.is_empty() { break }

    chosen = can_return[rng.below(can_return.size)]
    reason = reasons[rng.below(reasons.size)]
    line = Line { model: chosen.model, size: label(edit rng, chosen.size) }
    new_size = if rng.below(3) == 0 { some(40 + rng.below(4)) } else { none }
    @add_slip(order, line, reason, now, exchanged_for: new_size.map(new => label(edit rng, new)))
  }
}

// A new shopper orders a 41 and a 42, and sends one back.
fn History.add_voter(edit self, edit rng: Rng, model: Str, unwanted: Int) {
  (shopper, sold) = ("voter {@next_order_id()}", -rng.below(75))
  sale = @add_sale(edit rng, shopper, sold, window: 14, [(model, 41), (model, 42)])
  @add_slip(sale.id, Line { model, size: label(edit rng, unwanted) }, "other", returned: sold)
}

// A new shopper orders a 41, sends it back, and buys nothing else.
fn History.add_returner(edit self, edit rng: Rng, model: Str, reason: Str) {
  (shopper, sold) = ("returner {@next_order_id()}", -rng.below(75))
  sale = @add_sale(edit rng, shopper, sold, window: 14, [(model, 41)])
  @add_slip(sale.id, sale.lines[0], reason, returned: sold)
}

// A new shopper orders one or two boots at a time, and sends back most of all but one order. Some
// of the orders are on one day, and some about 30 days after a sale or a return.
fn History.add_reorderer(edit self, edit rng: Rng) {
  shopper = "reorderer {@sales.size}"
  var sold = -40 - rng.below(60)
  orders = 2 + rng.below(3)
  favorite = rng.below(orders)
  for nth in 0..orders {
    if sold > -3 { break }

    (window, first) = ([3, 14, 40][rng.below(3)], 40 + rng.below(3))
    var wanted: List<(Text, Int)> = [("boot", first)]
    if rng.below(4) == 0 { wanted.push(("boot", first + 1 + rng.below(2))) }
    sale = @add_sale(edit rng, shopper, sold, window, wanted)

    for line in sale.lines {
      if rng.below(8) < if nth == favorite { 6 } else { 1 } { continue }
      @add_slip(sale.id, line, reasons[rng.below(reasons.size)], returned: sold + rng.below(3))
    }

    sold += [0, 1, 5, 5, 30, 31, 32][rng.below(7)]
  }
}

fn random_history(edit rng: Rng) -> History {
  var history = History {}
  for _ in 0..100 { history.add_regular(edit rng) }
  for _ in 0..25 { history.add_reorderer(edit rng) }

  // Those orders lean neither way, so add enough that do for a model to be near having advice.
  // Then add returns that may back it up, or hold it back.
  for model in ["boot", "clog"] {
    unwanted = 41 + rng.below(2)
    for _ in 0..rng.below(30) { history.add_voter(edit rng, model, unwanted) }

    reason = misfits[rng.below(misfits.size)]
    for _ in 0..rng.below(20) { history.add_returner(edit rng, model, reason) }
  }

  rng.shuffle(edit history.sales)
  history
}

// ## What the reports should say

// Works by long division, to four places with halves going up.
fn rate(returned: Int, sold: Int) -> Text {
  if sold == 0 { return "null" }
  units = returned * 10_000 / sold + if 2 * (returned * 10_000 % sold) >= sold { 1 } else { 0 }
  "{units / 10_000}.{(units % 10_000).zero_pad(4)}"
}

fn expect_row(reply: Reply, row: Int, shoes: [Shoe], today: Int) {
  closed = shoes.filter(shoe => shoe.last_day < today)
  given = closed.filter_map(shoe => shoe.reason)
  expect reply.int_at("items.{row}.sold") == closed.size
  expect reply.int_at("items.{row}.returned") == given.size
  expect reply.json_at("items.{row}.rate") == rate(given.size, closed.size)
  expect reply.int_at("items.{row}.open") == shoes.size - closed.size

  var by_reason = Map<Text, Int>()
  for reason in given { by_reason.increment(reason) }
  expect json.decode<Map<Text, Int>>(reply.json_at("items.{row}.reasons")) == by_reason
}

fn expect_months(reader: TestClient, query: Str, shoes: [Shoe], today: Int) {
  reply = reader.get("/rates/by-month?{query}")
  months = Set.of(shoes.map(shoe => month_of(shoe.sold))).keys().sorted()
  expect reply.int_at("items.size") == months.size
  for row, month in months {
    expect reply.text_at("items.{row}.month") == month
    expect_row(reply, row, shoes.filter(shoe => month_of(shoe.sold) == month), today)
  }
}

// Distances on a chart are in hundredths of a size.
const whole_size = 100

fn distance_from_first(chart: [ChartRow], halves: Int) -> Int {
  var distance = 0
  for i, row in chart {
    if i > 0 {
      distance += if row.is_marked or chart[i - 1].is_marked { 50 } else { whole_size }
    }

    if row.halves == halves { return distance }
  }

  panic("a sold size is on its chart")
}

// A shoe, as evidence about fit.
data Fitting {
  sold: Int,
  position: Int,      // how far up its size is, on the chart as that is now
  was_ordered: Bool,  // false for a replacement, or once its order has joined an earlier purchase
  reason: Text?,
  returned: Int?,
}

fn fitting_of(shoe: Shoe, chart: [ChartRow]) -> Fitting {
  Fitting {
    sold: shoe.sold,
    position: distance_from_first(chart, 2 * shoe.size),
    was_ordered: shoe.sent_by is none,
    reason: shoe.reason,
    returned: shoe.returned,
  }
}

data Voted { kind: Text, distance: Int = 0 }

fn vote(shoes: [Fitting]) -> Voted? {
  kept = Set.of(shoes.filter(shoe => shoe.reason is none).map(shoe => shoe.position)).keys()
  ordered =
    Set.of(shoes.filter(shoe => shoe.was_ordered).map(shoe => shoe.position)).keys().sorted()
  if kept.size != 1 { return none }
  for i in 1..ordered.size {
    if ordered[i] - ordered[i - 1] > whole_size { return none }
  }

  side = (kept[0] - (ordered[0] + ordered[ordered.size - 1]) / 2).sign()
  unwanted =
    shoes.filter(shoe => shoe.reason is some(why) and why != "damaged" and why != "wrong_item")
  if side > 0 and unwanted.any(shoe => shoe.position < kept[0]) {
    nearest = ordered.last_where(each => each < kept[0]) else panic("it's above the middle")
    return Voted { kind: "runs_small", distance: kept[0] - nearest }
  }

  if side < 0 and unwanted.any(shoe => shoe.position > kept[0]) {
    nearest = ordered.first_where(each => each > kept[0]) else panic("it's below the middle")
    return Voted { kind: "runs_large", distance: nearest - kept[0] }
  }

  if side == 0 and unwanted.any(shoe => shoe.position != kept[0]) {
    return Voted { kind: "true_to_size" }
  }

  none
}

fn is_kept_as_ordered(shoes: [Fitting]) -> Bool {
  kept = Set.of(shoes.filter(shoe => shoe.reason is none).map(shoe => shoe.position))
  ordered = Set.of(shoes.filter(shoe => shoe.was_ordered).map(shoe => shoe.position))
  ordered.size == 1 and kept == ordered
}

fn sent_back_as(shoes: [Fitting]) -> Text? {
  misfits.first_where(reason => shoes.all(shoe => shoe.reason == reason))
}

// Returns one shopper's purchases of one model, from the earliest on.
fn purchases_in(shoes: [Shoe], chart: [ChartRow], today: Int) -> List<List<Fitting>> {
  closed = shoes
    .filter(shoe => shoes.all(other => other.order != shoe.order or other.last_day < today))
    .map(shoe => fitting_of(shoe, chart))
  days = Set.of(closed.map(shoe => shoe.sold)).keys().sorted()

  orders = days.map(sold => closed.filter(shoe => shoe.sold == sold))
  joined(joined(orders, is_reorder), is_second_try)
}

// Joins each group to the one just before it, if `joins` says to.
fn joined(groups: [List<Fitting>], joins: fn([Fitting], [Fitting]) -> Bool) -> List<List<Fitting>> {
  var purchases = List<List<Fitting>>()
  for group in groups {
    if purchases.last() is some(last) and joins(group, last) {
      purchases[purchases.size - 1].extend(group.map(shoe => Fitting {
        ..shoe,
        was_ordered: false,
      }))
    } else {
      purchases.push(group)
    }
  }

  purchases
}

fn is_near(later: [Fitting], purchase: [Fitting]) -> Bool {
  ordered = later.filter(shoe => shoe.was_ordered).map(shoe => shoe.position).sorted()
  for i in 1..ordered.size {
    if ordered[i] - ordered[i - 1] > whole_size { return false }
  }

  purchase.any(shoe => ordered.any(each => (each - shoe.position).abs() <= whole_size))
}

fn is_reorder(order: [Fitting], purchase: [Fitting]) -> Bool {
  returns = purchase.filter_map(shoe => shoe.returned)
  returns.size == purchase.size
    and returns.any(returned => order[0].sold <= returned + 30)
    and is_near(order, purchase)
}

fn is_second_try(later: [Fitting], purchase: [Fitting]) -> Bool {
  later.all(shoe => shoe.returned is not none)
    and purchase.any(shoe => shoe.returned is none)
    and later[0].sold <= purchase[0].sold + 30
    and is_near(later, purchase)
}

data Survey { votes: List<Voted> = [], kept_as_ordered: Int = 0, sent_back: List<Text> = [] }

fn History.chart_of(self, listing: Listing) -> List<ChartRow> {
  @charts.get(listing.chart) else panic("a model's chart has been loaded")
}

fn History.survey(
  self,
  listing: Listing,
  today: Int,
  from: Str = "0000",
  to: Str = "9999",
) -> Survey {
  chart = @chart_of(listing)
  shoes = @shoes.filter(shoe => shoe.model == listing.model)

  var survey = Survey {}
  for shopper in Set.of(shoes.map(shoe => shoe.shopper)) {
    purchases = purchases_in(shoes.filter(shoe => shoe.shopper == shopper), chart, today)
      .filter(each => from <= month_of(each[0].sold) <= to)
    if purchases.filter_map(each => vote(each)).last() is some(latest) {
      survey.votes.push(latest)
    } else if purchases.any(each => is_kept_as_ordered(each)) {
      survey.kept_as_ordered += 1
    } else if purchases.filter_map(each => sent_back_as(each)).last() is some(latest) {
      survey.sent_back.push(latest)
    }
  }

  survey
}

fn advice_from(survey: Survey) -> Text? {
  votes = survey.votes
  said = votes.map(each => each.kind) + survey.sent_back
  for (side, other, advice) in [("small", "large", "size_up"), ("large", "small", "size_down")] {
    if said.count(each => each.ends_with(side)) < 2 * said.count(each => each.ends_with(other)) {
      continue
    }

    kind = "runs_{side}"
    (agreeing, total) = (F64(votes.count(each => each.kind == kind)), F64(votes.size))
    lead = agreeing - (total - agreeing)
    if lead < (total + F64(survey.kept_as_ordered)) / 5.0 { continue }
    if total >= 10.0 and agreeing * 1.5 >= total and lead >= 2.0 * total.sqrt() { return advice }
  }

  none
}

// Drops the largest and the smallest distance in turn, until one is left.
fn by_from(survey: Survey) -> Text {
  kind = if (advice_from(survey) else return "null") == "size_up" {
    "runs_small"
  } else {
    "runs_large"
  }

  var left = survey.votes.filter(each => each.kind == kind).map(each => each.distance).sorted()
  while left.size > 1 {
    _ = left.pop()
    left.reverse()
  }

  "{left[0] / whole_size}{if left[0] % whole_size == 0 { "" } else { ".5" }}"
}

fn expect_advice(reply: Reply, survey: Survey) {
  for kind in ["runs_small", "true_to_size", "runs_large"] {
    expect reply.int_at("votes.{kind}") == survey.votes.count(each => each.kind == kind)
  }

  expect reply.int_at("kept_as_ordered") == survey.kept_as_ordered
  expect json.decode<Text?>(reply.json_at("advice")) == advice_from(survey)
  expect reply.json_at("by") == by_from(survey)
  for reason in misfits {
    expect reply.int_at("sent_back.{reason}") == survey.sent_back.count(each => each == reason)
  }
}

// Someone who reads reports. Staff and merchandisers have no `supplier`.
data Viewer { client: TestClient, supplier: Text? = none }

fn add_viewers() -> List<Viewer> {
  suppliers = ["acme", "zenith"].map(name => Viewer {
    client: scenes.add_account(name, "supplier"),
    supplier: name,
  })

  suppliers
    + [Viewer { client: admin() }, Viewer { client: scenes.add_account("mia", "merchandiser") }]
}

fn History.expect_reports(self, viewer: Viewer, today: Int) {
  reader = viewer.client
  seen = @listings.filter(each => viewer.supplier is none or viewer.supplier == each.supplier)
  all = @shoes.filter(shoe => seen.any(each => each.model == shoe.model))
  expect_months(reader, "", all, today)

  (by_model, advice_list) = (reader.get("/rates/by-model"), reader.get("/advice"))
  expect by_model.int_at("items.size") == seen.size
    and advice_list.int_at("items.size") == seen.size
  for row, listing in seen {
    model = listing.model
    shoes = all.filter(shoe => shoe.model == model)
    expect by_model.text_at("items.{row}.model") == model
    expect_row(by_model, row, shoes, today)
    expect_months(reader, "model={model}&size=US%208", shoes.filter(shoe => shoe.size == 41), today)

    advice = reader.get("/advice/{model}")
    expect_advice(advice, @survey(listing, today))
    expect advice_list.json_at("items.{row}") == advice.body
    expect_advice(
      reader.get("/advice/{model}?from=2026-12&to=2027-01"),
      @survey(listing, today, from: "2026-12", to: "2027-01"),
    )

    by_size = reader.get("/rates/by-size?model={model}&from=2027-01&to=2027-01")
    expect by_size.int_at("items.size") == @chart_of(listing).size
    for i, halves in @chart_of(listing).map(each => each.halves) {
      expect by_size.text_at("items.{i}.size") == size_name(halves)
      wanted = shoes.filter(shoe => 2 * shoe.size == halves and month_of(shoe.sold) == "2027-01")
      expect_row(by_size, i, wanted, today)
    }
  }

  for hidden in @listings.filter(each => not seen.has(each)) {
    for path in ["/advice/", "/rates/by-size?model=", "/rates/by-month?model="] {
      expect reader.get("{path}{hidden.model}").status() == 404
    }
  }
}

test "the reports agree with a plain model, as windows close" (seed: u64) {
  set_time_limit(120s)
  var rng = random.new(seed)
  history = random_history(edit rng)

  with_catalog(() => {
    viewers = add_viewers()
    sell(history.sales)
    send_back(history.slips)
    for viewer in viewers { history.expect_reports(viewer, 0) }

    scenes.skip(day * 10)
    expect scenes.post_orders(history.sales).int_at("added") == 0
    expect scenes.post_returns(history.slips).int_at("added") == 0
    for viewer in viewers { history.expect_reports(viewer, 10) }
  })
}

// Otherwise the comparison could pass by only ever expecting null.
test "even a few random histories have each kind of advice, none, and some that returns hold back" {
  var given = Set<Text>()
  for seed in 0..8 {
    var rng = random.new(u64(seed))
    history = random_history(edit rng)
    for listing in history.listings {
      survey = history.survey(listing, 0)
      by_votes_alone = advice_from(Survey { ..survey, sent_back: [] })
      given.add(advice_from(survey) else if by_votes_alone is none { "none" } else { "held back" })
    }
  }

  expect given.keys().sorted() == ["held back", "none", "size_down", "size_up"]
}

// ## Corrections
// Each of these makes one change to both the server and the model, and checks the server's answer.

fn History.delete_order(edit self, edit rng: Rng) {
  id = @sales[rng.below(@sales.size)].id
  expect admin().delete("/orders/{id}").status() == 204
  @sales.retain(sale => sale.id != id)
  @slips.retain(slip => slip.order != id)
  @shoes.retain(shoe => shoe.order != id)
}

// The order is deleted, and loaded afresh for another shopper, along with its returns.
fn History.reload_order(edit self, edit rng: Rng) {
  at = rng.below(@sales.size)
  (id, shopper) = (@sales[at].id, "shopper {rng.below(25)}")
  @sales[at].shopper = shopper
  for edit shoe in @shoes {
    if shoe.order == id { shoe.shopper = shopper }
  }

  expect admin().delete("/orders/{id}").status() == 204
  sell([@sales[at]])
  send_back(@slips.filter(slip => slip.order == id))
}

fn History.delete_one_of(edit self, edit rng: Rng, ids: [Text]) {
  id = rng.choice(ids) else return
  order = @slips.first_where(slip => slip.id == id)?.order else panic("that's a slip's id")
  is_allowed = @set_slips(order, @slips.filter(slip => slip.id != id))
  expect admin().delete("/returns/{id}").status() == if is_allowed { 204 } else { 409 }
}

// The sale stays as it was loaded, since the store may send it again.
fn History.change_window(edit self, edit rng: Rng) {
  (order, window) = (@slips[rng.below(@slips.size)].order, 1 + rng.below(30))
  var changed = copy self
  for edit shoe in changed.shoes {
    if shoe.order == order and shoe.sent_by is none { shoe.last_day = shoe.sold + window }
  }

  is_allowed = changed.set_slips(order, @slips)
  expect scenes.put_window(order, window).status() == if is_allowed { 200 } else { 409 }
  if is_allowed { self = changed }
}

fn History.fits(self, model: Str, chart: [ChartRow]) -> Bool {
  @shoes.all(shoe => shoe.model != model or chart.any(row => row.halves == 2 * shoe.size))
}

// Whether the sizes sold of these models, which share a chart, are in the same order on another.
fn History.keeps_order(self, listings: [Listing], after: [ChartRow]) -> Bool {
  sold =
    @shoes.filter(shoe => listings.any(each => each.model == shoe.model)).map(shoe => 2 * shoe.size)
  listings.all(each => in_order(sold, @chart_of(each)) == in_order(sold, after))
}

fn in_order(sizes: [Int], chart: [ChartRow]) -> List<Int> {
  chart.map(row => row.halves).filter(halves => sizes.has(halves))
}

// The new chart has some sizes between the usual ones, and some marks. Now and then it lacks one of
// the largest sizes, which may have been sold, or has two sizes the other way around.
fn random_chart(edit rng: Rng) -> List<ChartRow> {
  var chart = List<ChartRow>()
  for halves in 80..=92 {
    is_listed = if halves % 2 == 1 { rng.below(4) == 0 } else { halves < 88 or rng.below(4) > 0 }
    if is_listed { chart.push(ChartRow { halves }) }
  }

  if rng.below(3) == 0 { chart.swap(1, 2) }

  for i in 0..chart.size {
    chart[i].is_marked = (i == 0 or not chart[i - 1].is_marked) and rng.below(3) == 0
  }

  chart
}

fn History.put_chart(edit self, id: Str, chart: List<ChartRow>, rearrange: Bool = false) {
  sizes = chart.map(row => {
    also = if row.halves % 2 == 0 { "=US {row.halves / 2 - 33}" } else { "" }
    "{size_name(row.halves)}{also}{if row.is_marked { "*" } else { "" }}"
  })

  on_it = @listings.filter(each => each.chart == id)
  is_allowed =
    on_it.all(each => @fits(each.model, chart)) and (rearrange or @keeps_order(on_it, chart))
  status = scenes.put_chart(id, sizes.join(", "), rearrange).status()
  expect status == if is_allowed { 200 } else { 409 }
  if is_allowed { @charts[id] = chart }
}

// Wherever they go, including at either end, they change no vote.
fn History.add_half_sizes(edit self, edit rng: Rng, listing: Listing) {
  var chart = @chart_of(listing)
  for at in reverse 0..=chart.size {
    is_free = chart.get(at - 1)?.is_marked != true and chart.get(at)?.is_marked != true
    unused = 2 + ((chart.map(row => row.halves).max() else panic("a chart has sizes")) | 1)
    if is_free and rng.below(3) > 0 {
      chart.insert(at, ChartRow { halves: unused, is_marked: true })
    }
  }

  before = admin().get("/advice").body
  @put_chart(listing.chart, chart)
  expect admin().get("/advice").body == before
}

fn History.put_model(edit self, at: Size, moved: Listing, rearrange: Bool = false) {
  chart = @chart_of(moved)
  is_allowed = @fits(moved.model, chart) and (rearrange or @keeps_order([@listings[at]], chart))
  status = scenes.put_model(moved.model, moved.supplier, moved.chart, rearrange).status()
  expect status == if is_allowed { 200 } else { 409 }
  if is_allowed { @listings[at] = moved }
}

type Correction =
  | delete_order
  | reload_order
  | delete_return
  | delete_exchange
  | change_window
  | replace_chart
  | add_half_sizes
  | change_chart
  | change_supplier

fn History.correct(edit self, edit rng: Rng, correction: Correction) {
  at = rng.below(@listings.size)
  (listing, rearrange) = (@listings[at], rng.below(2) == 0)
  match correction {
    :delete_order => @delete_order(edit rng)
    :reload_order => @reload_order(edit rng)
    :delete_return => @delete_one_of(edit rng, @slips.map(slip => slip.id))
    :delete_exchange => @delete_one_of(edit rng, @shoes.filter_map(shoe => shoe.sent_by))
    :change_window => @change_window(edit rng)
    :replace_chart => @put_chart(listing.chart, random_chart(edit rng), rearrange)
    :add_half_sizes => @add_half_sizes(edit rng, listing)
    :change_chart => @put_model(
      at,
      Listing { ..listing, chart: if listing.chart == "men" { "wide" } else { "men" } },
      rearrange,
    )
    :change_supplier => @put_model(at, Listing {
      ..listing,
      supplier: if listing.supplier == "acme" { "zenith" } else { "acme" },
    })
  }
}

test "the reports agree with a plain model, as mistakes are deleted and the catalog changes" (
  seed: u64,
) {
  set_time_limit(120s)
  var rng = random.new(seed)
  var history = random_history(edit rng)
  var corrections = List.filled_by(2 * Correction.all.size, i => Correction.all[i / 2])
  rng.shuffle(edit corrections)

  with_catalog(() => {
    viewers = add_viewers()
    sell(history.sales)
    send_back(history.slips)
    history.put_chart("wide", random_chart(edit rng))

    for correction in corrections {
      history.correct(edit rng, correction)
      history.expect_reports(viewers[rng.below(viewers.size)], 0)
    }

    // By now every window has closed, so a change to a recent order shows in the final figures too.
    scenes.skip(day * 31)
    expect scenes.post_orders(history.sales).int_at("added") == 0
    expect scenes.post_returns(history.slips).int_at("added") == 0
    for viewer in viewers { history.expect_reports(viewer, 31) }
  })
}
