const today = Date { year: 2027, month: 3, day: 1 }

fn day(offset: Int) -> Date { today.plus_days(offset) else panic("that's a date") }

fn kept(position: Size) -> Tried { Tried { position, was_ordered: true, reason: none } }

fn sale_of(pairs: List<Tried>, sold: Int, last_day: Int = -1) -> Sale {
  Sale {
    shopper: "ann",
    sold_on: day(sold),
    last_return_by: day(last_day),
    last_returned_on: none,
    pairs: json.AsText(pairs),
  }
}

fn joined(sales: [Sale]) -> List<Purchase> {
  var joiner = Joiner()
  complete = sales.filter_map(sale => joiner.add(sale, today))
  complete + joiner.finish()
}

test "a sale is in no purchase until the last day of its last window is over" {
  expect joined([sale_of([kept(1)], sold: -30, last_day: each(0, 1))]).is_empty()
  expect joined([sale_of([kept(1)], sold: -30, last_day: -1)]).size == 1
}

test "a purchase doesn't grow with the orders that repeat its pairs" {
  [purchase] = joined(List.filled_by(1000, i => sale_of([kept(i % 2)], sold: -30)))
    else panic("they're of one day")
  expect purchase.pairs == [kept(0), kept(1)]
}
