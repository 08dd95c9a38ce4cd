fn advice_for(runs_small: Size, true_to_size: Size, runs_large: Size) -> Advice? {
  Votes { runs_small, true_to_size, runs_large }.advice()
}

test advice_for {
  0, 0, 0       => none
  9, 0, 0       => none
  10, 0, 0      => :size_up
  0, 0, 10      => :size_down
  0, 50, 0      => none
  9, 0, 1       => :size_up
  8, 0, 2       => none
  8, 2, 0       => none
  5, 0, 15      => :size_down
  6, 0, 14      => none
  24, 6, 6      => :size_up
  23, 6, 7      => none
  2000, 0, 1000 => :size_up
  1999, 0, 1001 => none
}

const return_by = Date { year: 2027, month: 2, day: 9 }

fn purchase(shopper: Str, kept: Size, returned: Size) -> Purchase {
  pairs: List<Tried> = [
    Tried { position: kept, was_ordered: true, return_by, reason: none },
    Tried { position: returned, was_ordered: true, return_by, reason: :other },
  ]

  Purchase { shopper, pairs }
}

test "a shopper's vote is that of their latest purchase that has one" {
  purchases = [
    purchase("ann", kept: 42, returned: 41),
    purchase("bo", kept: 42, returned: 41),
    purchase("ann", kept: 41, returned: 42),
    purchase("bo", kept: 42, returned: 42),
  ]

  expect count(purchases, Date { year: 2027, month: 3, day: 1 })
    == Votes { runs_small: 1, true_to_size: 0, runs_large: 1 }
}
