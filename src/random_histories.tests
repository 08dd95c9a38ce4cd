// Makes up the histories and charts that src/main.tests loads.
import random { Rng }
import ./histories { ChartRow, History, Shoe, date, misfits }
import ./scenes { Line, Sale, Slip }

const reasons: List<Text> = misfits + ["changed_mind", "other", "damaged", "wrong_item"]

fn label(edit rng: Rng, size: Int) -> Text {
  if rng.below(2) == 0 { "EU {size}" } else { "US {size - 33}" }
}

// Adds an order for a shoe of each model and size, which is loaded by either of its labels.
fn add_sale(
  edit history: History,
  edit rng: Rng,
  shopper: Str,
  sold: Int,
  window: Int,
  wanted: [(Text, Int)],
) -> Sale {
  order = next_order_id(history)
  var sale = Sale { id: order, shopper, sold_on: "{date(sold)}", return_days: window, lines: [] }
  for (model, size) in wanted {
    sale.lines.push(Line { model, size: label(edit rng, size) })
    history.shoes.push(Shoe { order, shopper, sold, model, size, last_day: sold + window })
  }

  history.sales.push(sale)
  sale
}

fn next_order_id(history: History) -> Text { "{history.sales.size.zero_pad(3)}" }

// Adds a return of the order's shoe with the line's model and label, which has to be out that day.
fn add_slip(
  edit history: History,
  order: Str,
  line: Line,
  reason: Str,
  returned: Int,
  exchanged_for: Text? = none,
) {
  slip = Slip {
    id: "R{history.slips.size}",
    order,
    model: line.model,
    size: line.size,
    reason,
    returned_on: "{date(returned)}",
    exchanged_for,
  }

  expect history.set_slips(order, history.slips + [slip])
}

// One of 25 regular shoppers orders up to three shoes, and returns or exchanges some.
fn add_regular(edit history: History, edit rng: Rng) {
  (shopper, sold, window) = ("shopper {rng.below(25)}", -rng.below(75), 1 + rng.below(30))

  var wanted = List<(Text, Int)>(), size = 40 + rng.below(2)
  for _ in 0..=rng.below(3) {
    wanted.push((if rng.below(5) == 0 { "clog" } else { "boot" }, size))
    size += [0, 1, 1, 1, 2][rng.below(5)]
  }

  order = add_sale(edit history, edit rng, shopper, sold, window, wanted).id

  var now = sold
  for _ in 0..rng.below(4) {
    now += rng.below(8)
    can_return = history.shoes.filter(
      shoe => shoe.order == order and shoe.reason is none and now <= shoe.last_day
    )
    if now > 0 or can_return.is_empty() { break }

    chosen = can_return[rng.below(can_return.size)]
    reason = reasons[rng.below(reasons.size)]
    line = Line { model: chosen.model, size: label(edit rng, chosen.size) }
    new_size = if rng.below(3) == 0 { some(40 + rng.below(4)) } else { none }
    add_slip(
      edit history,
      order,
      line,
      reason,
      now,
      exchanged_for: new_size.map(new => label(edit rng, new)),
    )
  }
}

// A new shopper orders a 41 and a 42, and sends one back.
fn add_voter(edit history: History, edit rng: Rng, model: Str, unwanted: Int) {
  (shopper, sold) = ("voter {next_order_id(history)}", -rng.below(75))
  sale = add_sale(edit history, edit rng, shopper, sold, window: 14, [(model, 41), (model, 42)])
  add_slip(
    edit history,
    sale.id,
    Line { model, size: label(edit rng, unwanted) },
    "other",
    returned: sold,
  )
}

// A new shopper orders a 41, sends it back, and buys nothing else.
fn add_returner(edit history: History, edit rng: Rng, model: Str, reason: Str) {
  (shopper, sold) = ("returner {next_order_id(history)}", -rng.below(75))
  sale = add_sale(edit history, edit rng, shopper, sold, window: 14, [(model, 41)])
  add_slip(edit history, sale.id, sale.lines[0], reason, returned: sold)
}

// A new shopper orders one or two boots at a time, and sends back most of all but one order. Some
// of the orders are on one day, and some about 30 days after a sale or a return.
fn add_reorderer(edit history: History, edit rng: Rng) {
  shopper = "reorderer {history.sales.size}"
  var sold = -40 - rng.below(60)
  orders = 2 + rng.below(3)
  favorite = rng.below(orders)
  for nth in 0..orders {
    if sold > -3 { break }

    (window, first) = ([3, 14, 40][rng.below(3)], 40 + rng.below(3))
    var wanted: List<(Text, Int)> = [("boot", first)]
    if rng.below(4) == 0 { wanted.push(("boot", first + 1 + rng.below(2))) }
    sale = add_sale(edit history, edit rng, shopper, sold, window, wanted)

    for line in sale.lines {
      if rng.below(8) < if nth == favorite { 6 } else { 1 } { continue }
      add_slip(
        edit history,
        sale.id,
        line,
        reasons[rng.below(reasons.size)],
        returned: sold + rng.below(3),
      )
    }

    sold += [0, 1, 5, 5, 30, 31, 32][rng.below(7)]
  }
}

pub fn random_history(edit rng: Rng) -> History {
  var history = History {}
  for _ in 0..100 { add_regular(edit history, edit rng) }
  for _ in 0..25 { add_reorderer(edit history, edit rng) }

  // Those orders lean neither way, so add enough that do for a model to be near having advice.
  // Then add returns that may back it up, or hold it back.
  for model in ["boot", "clog"] {
    unwanted = 41 + rng.below(2)
    for _ in 0..rng.below(30) { add_voter(edit history, edit rng, model, unwanted) }

    reason = misfits[rng.below(misfits.size)]
    for _ in 0..rng.below(20) { add_returner(edit history, edit rng, model, reason) }
  }

  rng.shuffle(edit history.sales)
  history
}

// The new chart has some sizes between the usual ones, and some marks. Now and then it lacks one of
// the largest sizes, which may have been sold, or has two sizes the other way around.
pub fn random_chart(edit rng: Rng) -> List<ChartRow> {
  var chart = List<ChartRow>()
  for halves in 80..=92 {
    is_listed = if halves % 2 == 1 { rng.below(4) == 0 } else { halves < 88 or rng.below(4) > 0 }
    if is_listed { chart.push(ChartRow { halves }) }
  }

  if rng.below(3) == 0 { chart.swap(1, 2) }

  for i in 0..chart.size {
    chart[i].is_marked = (i == 0 or not chart[i - 1].is_marked) and rng.below(3) == 0
  }

  chart
}
