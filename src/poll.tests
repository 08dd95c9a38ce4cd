import ./fit { Tried }

const nobody = SentBack { too_small: 0, too_large: 0 }

fn advice_for(runs_small: Size, true_to_size: Size, runs_large: Size) -> Advice? {
  advice_among(runs_small, true_to_size, runs_large, kept: 0)
}

test advice_for {
  0, 0, 0       => none
  9, 0, 0       => none
  10, 0, 0      => :size_up
  0, 0, 10      => :size_down
  0, 50, 0      => none
  9, 0, 1       => :size_up
  8, 0, 2       => none
  8, 2, 0       => none
  5, 0, 15      => :size_down
  6, 0, 14      => none
  24, 6, 6      => :size_up
  23, 6, 7      => none
  2000, 0, 1000 => :size_up
  1999, 0, 1001 => none
}

fn advice_among(runs_small: Size, true_to_size: Size, runs_large: Size, kept: Size) -> Advice? {
  votes = Votes { runs_small, true_to_size, runs_large }
  Counts { votes, kept_as_ordered: kept, sent_back: nobody }.advice()
}

test advice_among {
  12, 0, 0, 48    => :size_up
  12, 0, 0, 49    => none
  2, 3, 30, 90    => :size_down
  2, 3, 30, 91    => none
  218, 0, 0, 1742 => none
}

fn advice_after(runs_small: Size, runs_large: Size, too_small: Size, too_large: Size) -> Advice? {
  votes = Votes { runs_small, true_to_size: 0, runs_large }
  Counts { votes, kept_as_ordered: 0, sent_back: SentBack { too_small, too_large } }.advice()
}

test advice_after {
  10, 0, 0, 5     => :size_up
  10, 0, 0, 6     => none
  10, 0, 990, 500 => :size_up
  1, 10, 4, 0     => :size_down
  1, 10, 5, 1     => none
  1, 10, 5, 2     => :size_down
  9, 0, 100, 0    => none
}

test median {
  []                 => none
  [3]                => 3
  [2, 1]             => 1
  [9, 1, 2]          => 2
  [3, 2, 1, 2, 1, 1] => 1
}

fn two_sizes(shopper: Str, day: Int, kept: Size, returned: Size) -> Purchase {
  pairs: List<Tried> = [
    Tried { position: kept, was_ordered: true, reason: none },
    Tried { position: returned, was_ordered: true, reason: :other },
  ]

  sold_on = Date.of(2027, 1, day) else panic("that's a day in January")
  Purchase { shopper, sold_on, last_returned_on: sold_on, pairs }
}

test "a shopper's vote is that of their latest purchase that has one, whichever batch it's in" {
  var all: List<Purchase> = [
    two_sizes("ann", day: 9, kept: 42, returned: 41),
    two_sizes("bo", day: 9, kept: 42, returned: 41),
    two_sizes("ann", day: 10, kept: 41, returned: 42),
    two_sizes("bo", day: 10, kept: 42, returned: 42),
    two_sizes("cy", day: 9, kept: 42, returned: 42),
    two_sizes("cy", day: 10, kept: 41, returned: 41),
  ]

  if each(false, true) { all.reverse() }

  var poll = Poll()
  for batch in all.chunks(each(1..=6)) { poll.add_purchases(batch, Period {}) }

  votes = Votes { runs_small: 1, true_to_size: 0, runs_large: 1 }
  expect poll.count() == Counts { votes, kept_as_ordered: 1, sent_back: nobody }
}
