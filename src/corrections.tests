// Each correction makes one change to both the server and a history, and checks the server's
// answer.
import random { Rng }
import ./histories { ChartRow, History, Listing, size_name }
import ./random_histories { random_chart }
import ./scenes { admin, sell, send_back }

fn delete_order(edit history: History, edit rng: Rng) {
  id = history.sales[rng.below(history.sales.size)].id
  expect admin().delete("/orders/{id}").status() == 204
  history.sales.retain(sale => sale.id != id)
  history.slips.retain(slip => slip.order != id)
  history.shoes.retain(shoe => shoe.order != id)
}

// The order is deleted, and loaded afresh for another shopper, along with its returns.
fn reload_order(edit history: History, edit rng: Rng) {
  at = rng.below(history.sales.size)
  (id, shopper) = (history.sales[at].id, "shopper {rng.below(25)}")
  history.sales[at].shopper = shopper
  for edit shoe in history.shoes {
    if shoe.order == id { shoe.shopper = shopper }
  }

  expect admin().delete("/orders/{id}").status() == 204
  sell([history.sales[at]])
  send_back(history.slips.filter(slip => slip.order == id))
}

fn delete_one_of(edit history: History, edit rng: Rng, ids: [Text]) {
  id = rng.choice(ids) else return
  order = history.slips.first_where(slip => slip.id == id)?.order else panic("that's a slip's id")
  is_allowed = history.set_slips(order, history.slips.filter(slip => slip.id != id))
  expect admin().delete("/returns/{id}").status() == if is_allowed { 204 } else { 409 }
}

// The sale stays as it was loaded, since the store may send it again.
fn change_window(edit history: History, edit rng: Rng) {
  (order, window) = (history.slips[rng.below(history.slips.size)].order, 1 + rng.below(30))
  var changed = copy history
  for edit shoe in changed.shoes {
    if shoe.order == order and shoe.sent_by is none { shoe.last_day = shoe.sold + window }
  }

  is_allowed = changed.set_slips(order, history.slips)
  expect scenes.put_window(order, window).status() == if is_allowed { 200 } else { 409 }
  if is_allowed { history = changed }
}

fn fits(history: History, model: Str, chart: [ChartRow]) -> Bool {
  history.shoes.all(shoe => shoe.model != model or chart.any(row => row.halves == 2 * shoe.size))
}

// Whether the sizes sold of these models, which share a chart, are in the same order on another.
fn keeps_order(history: History, listings: [Listing], after: [ChartRow]) -> Bool {
  sold = history.shoes
    .filter(shoe => listings.any(each => each.model == shoe.model))
    .map(shoe => 2 * shoe.size)
  listings.all(each => in_order(sold, history.chart_of(each)) == in_order(sold, after))
}

fn in_order(sizes: [Int], chart: [ChartRow]) -> List<Int> {
  chart.map(row => row.halves).filter(halves => sizes.has(halves))
}

pub fn try_chart(edit history: History, id: Str, chart: List<ChartRow>, rearrange: Bool = false) {
  sizes = chart.map(row => {
    also = if row.halves % 2 == 0 { "=US {row.halves / 2 - 33}" } else { "" }
    "{size_name(row.halves)}{also}{if row.is_marked { "*" } else { "" }}"
  })

  on_it = history.listings.filter(each => each.chart == id)
  is_allowed = on_it.all(each => fits(history, each.model, chart))
    and (rearrange or keeps_order(history, on_it, chart))
  status = scenes.put_chart(id, sizes.join(", "), rearrange).status()
  expect status == if is_allowed { 200 } else { 409 }
  if is_allowed { history.charts[id] = chart }
}

// Wherever they go, including at either end, they change no vote.
fn add_half_sizes(edit history: History, edit rng: Rng, listing: Listing) {
  var chart = history.chart_of(listing)
  for at in reverse 0..=chart.size {
    is_free = chart.get(at - 1)?.is_marked != true and chart.get(at)?.is_marked != true
    unused = 2 + ((chart.map(row => row.halves).max() else panic("a chart has sizes")) | 1)
    if is_free and rng.below(3) > 0 {
      chart.insert(at, ChartRow { halves: unused, is_marked: true })
    }
  }

  before = admin().get("/advice").body
  try_chart(edit history, listing.chart, chart)
  expect admin().get("/advice").body == before
}

fn try_listing(edit history: History, at: Size, moved: Listing, rearrange: Bool = false) {
  chart = history.chart_of(moved)
  is_allowed = fits(history, moved.model, chart)
    and (rearrange or keeps_order(history, [history.listings[at]], chart))
  status = scenes.put_model(moved.model, moved.supplier, moved.chart, rearrange).status()
  expect status == if is_allowed { 200 } else { 409 }
  if is_allowed { history.listings[at] = moved }
}

pub type Correction =
  | delete_order
  | reload_order
  | delete_return
  | delete_exchange
  | change_window
  | replace_chart
  | add_half_sizes
  | change_chart
  | change_supplier

pub fn correct(edit history: History, edit rng: Rng, correction: Correction) {
  at = rng.below(history.listings.size)
  (listing, rearrange) = (history.listings[at], rng.below(2) == 0)
  match correction {
    :delete_order => delete_order(edit history, edit rng)
    :reload_order => reload_order(edit history, edit rng)
    :delete_return => delete_one_of(edit history, edit rng, history.slips.map(slip => slip.id))
    :delete_exchange =>
      delete_one_of(edit history, edit rng, history.shoes.filter_map(shoe => shoe.sent_by))
    :change_window => change_window(edit history, edit rng)
    :replace_chart => try_chart(edit history, listing.chart, random_chart(edit rng), rearrange)
    :add_half_sizes => add_half_sizes(edit history, edit rng, listing)
    :change_chart => try_listing(
      edit history,
      at,
      Listing { ..listing, chart: if listing.chart == "men" { "wide" } else { "men" } },
      rearrange,
    )
    :change_supplier => try_listing(edit history, at, Listing {
      ..listing,
      supplier: if listing.supplier == "acme" { "zenith" } else { "acme" },
    })
  }
}
