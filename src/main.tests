// Compares the server's reports with a slow, plain model, on random histories. The model is written
// from NOTES.md and README.md, and calls none of the server's code.
import keys { KeyChecks }
import random { Rng }
import time { Date }
import server/scenarios { Reply, day }
import ./scenes { Line, Sale, Slip, admin, sell, send_back, with_catalog }

with scenarios, Keys, KeyChecks = scenes.fake_keys()

// Days are counted from the scene's first, so those in the history are 0 or less.
fn date(days: Int) -> Date {
  Date { year: 2027, month: 3, day: 1 }.plus_days(days) else panic("that's a date")
}

data Shoe {
  order: Text,
  shopper: Text,
  sold: Int,
  model: Text,
  size: Int,
  last_day: Int,
  is_replacement: Bool = false,
  reason: Text? = none,
}

fn Shoe.month(self) -> Text { "{date(@sold).year_month()}" }

// ## Making up a history

data History { sales: List<Sale> = [], slips: List<Slip> = [], shoes: List<Shoe> = [] }

const reasons: List<Text> = [
  "too_small", "too_large", "changed_mind", "other", "damaged", "wrong_item",
]

fn label(edit rng: Rng, size: Int) -> Text {
  if rng.below(2) == 0 { "EU {size}" } else { "US {size - 33}" }
}

fn History.add_order(edit self, edit rng: Rng) {
  (order, shopper) = ("{@sales.size.zero_pad(3)}", "shopper {rng.below(25)}")
  (sold, window) = (-rng.below(75), 1 + rng.below(30))

  var shoes = List<Shoe>(), size = 40 + rng.below(2)
  for _ in 0..=rng.below(3) {
    model = if rng.below(5) == 0 { "clog" } else { "boot" }
    shoes.push(Shoe { order, shopper, sold, model, size, last_day: sold + window })
    size += [0, 1, 1, 1, 2][rng.below(5)]
  }

  lines = shoes.map(shoe => Line { model: shoe.model, size: label(edit rng, shoe.size) })
  @sales.push(Sale { id: order, shopper, sold_on: "{date(sold)}", return_days: window, lines })

  var now = sold
  for _ in 0..rng.below(4) {
    now += rng.below(8)
    can_return = shoes.filter(shoe => shoe.reason is none and now <= shoe.last_day)
    if now > 0 or can_return.is_empty() { break }

    // Shoes are in the order that their windows close, so this finds the first of its kind.
    chosen = can_return[rng.below(can_return.size)]
    at = shoes.find_where(shoe => {
      can_return.has(shoe) and shoe.model == chosen.model and shoe.size == chosen.size
    }) else panic("the chosen one is there")

    reason = reasons[rng.below(reasons.size)]
    shoes[at].reason = reason
    var slip = Slip {
      id: "R{@slips.size}",
      order,
      model: chosen.model,
      size: label(edit rng, chosen.size),
      reason,
      returned_on: "{date(now)}",
    }

    if rng.below(3) == 0 {
      new_size = 40 + rng.below(4)
      slip.exchanged_for = label(edit rng, new_size)
      shoes.push(Shoe { ..chosen, size: new_size, last_day: now + window, is_replacement: true })
    }

    @slips.push(slip)
  }

  @shoes.extend(shoes)
}

// ## What the reports should say

fn expect_row(reply: Reply, row: Int, shoes: [Shoe], today: Int) {
  closed = shoes.filter(shoe => shoe.last_day < today)
  expect reply.int_at("items.{row}.sold") == closed.size
  expect reply.int_at("items.{row}.returned") == closed.count(shoe => shoe.reason is not none)
  expect reply.int_at("items.{row}.open") == shoes.size - closed.size
  for reason in reasons {
    pairs = closed.count(shoe => shoe.reason == reason)
    if pairs > 0 { expect reply.int_at("items.{row}.reasons.{reason}") == pairs }
  }
}

fn expect_months(query: Str, shoes: [Shoe], today: Int) {
  reply = admin().get("/rates/by-month?{query}")
  months = Set.of(shoes.map(shoe => shoe.month())).keys().sorted()
  expect reply.int_at("items.size") == months.size
  for row, month in months {
    expect reply.text_at("items.{row}.month") == month
    expect_row(reply, row, shoes.filter(shoe => shoe.month() == month), today)
  }
}

fn vote(shoes: [Shoe], today: Int) -> Text? {
  kept = Set.of(shoes.filter(shoe => shoe.reason is none).map(shoe => shoe.size)).keys()
  ordered =
    Set.of(shoes.filter(shoe => not shoe.is_replacement).map(shoe => shoe.size)).keys().sorted()
  if shoes.any(shoe => shoe.last_day >= today) or kept.size != 1 { return none }
  if ordered[ordered.size - 1] - ordered[0] != ordered.size - 1 { return none }

  side = (kept[0] * ordered.size - ordered.sum()).sign()  // of the average size that was ordered
  unwanted =
    shoes.filter(shoe => shoe.reason is some(why) and why != "damaged" and why != "wrong_item")
  if side > 0 and unwanted.any(shoe => shoe.size < kept[0]) { return "runs_small" }
  if side < 0 and unwanted.any(shoe => shoe.size > kept[0]) { return "runs_large" }
  if side == 0 and unwanted.any(shoe => shoe.size != kept[0]) { return "true_to_size" }
  none
}

fn expect_votes(model: Str, shoes: [Shoe], today: Int) {
  var votes = List<Text>()
  for shopper in Set.of(shoes.map(shoe => shoe.shopper)) {
    own = shoes.filter(shoe => shoe.shopper == shopper)
    latest_first = own.map(shoe => (shoe.sold, shoe.order)).sorted().reversed()
    said = latest_first.filter_map(((_, id)) => vote(own.filter(shoe => shoe.order == id), today))
    if said.first() is some(latest) { votes.push(latest) }
  }

  reply = admin().get("/advice/{model}")
  for kind in ["runs_small", "true_to_size", "runs_large"] {
    expect reply.int_at("votes.{kind}") == votes.count(each => each == kind)
  }
}

fn expect_reports(all: [Shoe], today: Int) {
  expect_months("", all, today)
  by_model = admin().get("/rates/by-model")
  for row, model in ["boot", "clog"] {
    shoes = all.filter(shoe => shoe.model == model)
    expect_row(by_model, row, shoes, today)
    expect_months("model={model}&size=US%208", shoes.filter(shoe => shoe.size == 41), today)
    expect_votes(model, shoes, today)

    by_size = admin().get("/rates/by-size?model={model}&from=2027-01&to=2027-01")
    for i in 0..6 {
      wanted = shoes.filter(shoe => shoe.size == 40 + i and shoe.month() == "2027-01")
      expect_row(by_size, i, wanted, today)
    }
  }
}

test "the reports agree with a plain model, as windows close" (seed: u64) {
  set_time_limit(120s)
  var rng = random.new(seed), history = History {}
  for _ in 0..100 { history.add_order(edit rng) }
  rng.shuffle(edit history.sales)

  with_catalog(() => {
    sell(history.sales)
    send_back(history.slips)
    expect_reports(history.shoes, 0)

    scenes.skip(day * 10)
    expect scenes.post_orders(history.sales).int_at("added") == 0
    expect scenes.post_returns(history.slips).int_at("added") == 0
    expect_reports(history.shoes, 10)
  })
}
