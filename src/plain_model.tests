// What the reports should say about a history, worked out slowly and plainly. It's written from
// NOTES.md and README.md, and calls none of the server's code.
import ./histories { ChartRow, History, Listing, Shoe, misfits, month_of }

// Works by long division, to four places with halves going up.
pub fn rate(returned: Int, sold: Int) -> Text {
  if sold == 0 { return "null" }
  units = returned * 10_000 / sold + if 2 * (returned * 10_000 % sold) >= sold { 1 } else { 0 }
  "{units / 10_000}.{(units % 10_000).zero_pad(4)}"
}

// Distances on a chart are in hundredths of a size.
const whole_size = 100

fn distance_from_first(chart: [ChartRow], halves: Int) -> Int {
  var distance = 0
  for i, row in chart {
    if i > 0 {
      distance += if row.is_marked or chart[i - 1].is_marked { 50 } else { whole_size }
    }

    if row.halves == halves { return distance }
  }

  panic("a sold size is on its chart")
}

// A shoe, as evidence about fit.
data Fitting {
  sold: Int,
  position: Int,      // how far up its size is, on the chart as that is now
  was_ordered: Bool,  // false for a replacement, or once its order has joined an earlier purchase
  reason: Text?,
  returned: Int?,
}

fn fitting_of(shoe: Shoe, chart: [ChartRow]) -> Fitting {
  Fitting {
    sold: shoe.sold,
    position: distance_from_first(chart, 2 * shoe.size),
    was_ordered: shoe.sent_by is none,
    reason: shoe.reason,
    returned: shoe.returned,
  }
}

pub data Voted { kind: Text, distance: Int = 0 }

fn vote(shoes: [Fitting]) -> Voted? {
  kept = Set.of(shoes.filter(shoe => shoe.reason is none).map(shoe => shoe.position)).keys()
  ordered =
    Set.of(shoes.filter(shoe => shoe.was_ordered).map(shoe => shoe.position)).keys().sorted()
  if kept.size != 1 { return none }
  for i in 1..ordered.size {
    if ordered[i] - ordered[i - 1] > whole_size { return none }
  }

  side = (kept[0] - (ordered[0] + ordered[ordered.size - 1]) / 2).sign()
  unwanted =
    shoes.filter(shoe => shoe.reason is some(why) and why != "damaged" and why != "wrong_item")
  if side > 0 and unwanted.any(shoe => shoe.position < kept[0]) {
    nearest = ordered.last_where(each => each < kept[0]) else panic("it's above the middle")
    return Voted { kind: "runs_small", distance: kept[0] - nearest }
  }

  if side < 0 and unwanted.any(shoe => shoe.position > kept[0]) {
    nearest = ordered.first_where(each => each > kept[0]) else panic("it's below the middle")
    return Voted { kind: "runs_large", distance: nearest - kept[0] }
  }

  if side == 0 and unwanted.any(shoe => shoe.position != kept[0]) {
    return Voted { kind: "true_to_size" }
  }

  none
}

fn is_kept_as_ordered(shoes: [Fitting]) -> Bool {
  kept = Set.of(shoes.filter(shoe => shoe.reason is none).map(shoe => shoe.position))
  ordered = Set.of(shoes.filter(shoe => shoe.was_ordered).map(shoe => shoe.position))
  ordered.size == 1 and kept == ordered
}

fn sent_back_as(shoes: [Fitting]) -> Text? {
  misfits.first_where(reason => shoes.all(shoe => shoe.reason == reason))
}

// Returns one shopper's purchases of one model, from the earliest on.
fn purchases_in(shoes: [Shoe], chart: [ChartRow], today: Int) -> List<List<Fitting>> {
  closed = shoes
    .filter(shoe => shoes.all(other => other.order != shoe.order or other.last_day < today))
    .map(shoe => fitting_of(shoe, chart))
  days = Set.of(closed.map(shoe => shoe.sold)).keys().sorted()

  orders = days.map(sold => closed.filter(shoe => shoe.sold == sold))
  joined(joined(orders, is_reorder), is_second_try)
}

// Joins each group to the one just before it, if `joins` says to.
fn joined(groups: [List<Fitting>], joins: fn([Fitting], [Fitting]) -> Bool) -> List<List<Fitting>> {
  var purchases = List<List<Fitting>>()
  for group in groups {
    if purchases.last() is some(last) and joins(group, last) {
      purchases[purchases.size - 1].extend(group.map(shoe => Fitting {
        ..shoe,
        was_ordered: false,
      }))
    } else {
      purchases.push(group)
    }
  }

  purchases
}

fn is_near(later: [Fitting], purchase: [Fitting]) -> Bool {
  ordered = later.filter(shoe => shoe.was_ordered).map(shoe => shoe.position).sorted()
  for i in 1..ordered.size {
    if ordered[i] - ordered[i - 1] > whole_size { return false }
  }

  purchase.any(shoe => ordered.any(each => (each - shoe.position).abs() <= whole_size))
}

fn is_reorder(order: [Fitting], purchase: [Fitting]) -> Bool {
  returns = purchase.filter_map(shoe => shoe.returned)
  returns.size == purchase.size
    and returns.any(returned => order[0].sold <= returned + 30)
    and is_near(order, purchase)
}

fn is_second_try(later: [Fitting], purchase: [Fitting]) -> Bool {
  later.all(shoe => shoe.returned is not none)
    and purchase.any(shoe => shoe.returned is none)
    and later[0].sold <= purchase[0].sold + 30
    and is_near(later, purchase)
}

pub data Survey { votes: List<Voted> = [], kept_as_ordered: Int = 0, sent_back: List<Text> = [] }

pub fn survey_of(
  history: History,
  listing: Listing,
  today: Int,
  from: Str = "0000",
  to: Str = "9999",
) -> Survey {
  chart = history.chart_of(listing)
  shoes = history.shoes.filter(shoe => shoe.model == listing.model)

  var survey = Survey {}
  for shopper in Set.of(shoes.map(shoe => shoe.shopper)) {
    purchases = purchases_in(shoes.filter(shoe => shoe.shopper == shopper), chart, today)
      .filter(each => from <= month_of(each[0].sold) <= to)
    if purchases.filter_map(each => vote(each)).last() is some(latest) {
      survey.votes.push(latest)
    } else if purchases.any(each => is_kept_as_ordered(each)) {
      survey.kept_as_ordered += 1
    } else if purchases.filter_map(each => sent_back_as(each)).last() is some(latest) {
      survey.sent_back.push(latest)
    }
  }

  survey
}

pub fn advice_from(survey: Survey) -> Text? {
  votes = survey.votes
  said = votes.map(each => each.kind) + survey.sent_back
  for (side, other, advice) in [("small", "large", "size_up"), ("large", "small", "size_down")] {
    if said.count(each => each.ends_with(side)) < 2 * said.count(each => each.ends_with(other)) {
      continue
    }

    kind = "runs_{side}"
    (agreeing, total) = (F64(votes.count(each => each.kind == kind)), F64(votes.size))
    lead = agreeing - (total - agreeing)
    if lead < (total + F64(survey.kept_as_ordered)) / 5.0 { continue }
    if total >= 10.0 and agreeing * 1.5 >= total and lead >= 2.0 * total.sqrt() { return advice }
  }

  none
}

// Drops the largest and the smallest distance in turn, until one is left.
pub fn by_from(survey: Survey) -> Text {
  kind = if (advice_from(survey) else return "null") == "size_up" {
    "runs_small"
  } else {
    "runs_large"
  }

  var left = survey.votes.filter(each => each.kind == kind).map(each => each.distance).sorted()
  while left.size > 1 {
    _ = left.pop()
    left.reverse()
  }

  "{left[0] / whole_size}{if left[0] % whole_size == 0 { "" } else { ".5" }}"
}
