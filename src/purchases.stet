// Joins a model's orders into purchases, which are what votes are read from.
import json
import sql { Row }
import time { Date }
import ./fit { Tried }

// All of one order's pairs of one model, with their replacements. Votes are counted from these, and
// only the counts may be shown.
pub data Sale is Row {
  shopper: Text,
  sold_on: Date,
  last_return_by: Date,  // the last day of the window that closes last
  pairs: json.AsText<List<Tried>>,
}

// The pairs of one or more sales, whose windows have all closed.
pub data Purchase { shopper: Text, sold_on: Date, pairs: List<Tried> }

fn Sale.purchase(self) -> Purchase {
  Purchase { shopper: @shopper, sold_on: @sold_on, pairs: @pairs.value }
}

// A pair that's just like one it has would say nothing new. Leaving those out keeps a purchase
// small, however many orders it spans.
fn Purchase.add(edit self, other: Purchase) {
  claim is_union(self, old self, other)

  for pair in other.pairs { @pairs.push_unique(pair) }
}

// Takes sales by shopper and then by day, and gives up each purchase once nothing more can join it.
// So it holds little, even if one shopper placed all of a best seller's orders.
pub type Joiner {
  day: Purchase? = none,  // the sales so far of the latest shopper and day
}

pub fn Joiner.new() -> Joiner {
  claim result.day is none

  Joiner {}
}

// Returns the purchase that this sale shows to be complete, if there's one.
pub fn Joiner.add(edit self, sale: Sale, today: Date) -> Purchase? {
  // A sale that has an open window might as well not be there.
  claim if not (sale.last_return_by < today) { self == old self and result is none }

  // Any other joins the shopper's sales of the same day, or else begins another day.
  claim if sale.last_return_by < today {
    if old @day is some(held) and held.shopper == sale.shopper and held.sold_on == sale.sold_on {
      result is none and @day is some(day) and is_union(day, held, sale.purchase())
    } else {
      result == old @day and @day == sale.purchase()
    }
  }

  if today <= sale.last_return_by { return none }

  if edit @day is some(day) and day.shopper == sale.shopper and day.sold_on == sale.sold_on {
    day.add(sale.purchase())
    return none
  }

  replace(edit @day, sale.purchase())
}

// Returns the purchases that are left once every sale has been added.
pub fn Joiner.finish(take self) -> List<Purchase> {
  if @day is some(day) { [day] } else { [] }
}

// ## What's proved about purchases

// Whether `whole` is `first`, along with the pairs of `other`.
spec fn is_union(whole: Purchase, first: Purchase, other: Purchase) -> Bool {
  whole.shopper == first.shopper and whole.sold_on == first.sold_on and every pair: Tried {
    whole.pairs.has(pair) == (first.pairs.has(pair) or other.pairs.has(pair))
  }
}
