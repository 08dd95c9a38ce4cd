// Adds counts of pairs up into a final return rate.
import json { Json }
import sql { Row }
import time { Date }
import ./order { Reason }

// Some pairs that all came back for the same reason, or that haven't come back. There are too many
// pairs to read one by one, so the database bundles them. It only reports their dates, and what
// those mean is decided here.
pub data Count is Row {
  reason: Reason?,
  pairs: Size,
  first_return_by: Date,  // the earliest and the latest of their windows' last days
  last_return_by: Date,
}

fn Count.is_closed(self, today: Date) -> Bool { @last_return_by < today }

// Whether some of the windows have closed and others haven't, so that it can't be counted.
fn Count.is_partly_closed(self, today: Date) -> Bool {
  (@first_return_by < today) != (@last_return_by < today)
}

pub type Rate = Decimal(4)

// Only `open` has anything to do with the pairs whose windows are still open.
pub data Tally {
  sold: Int,
  returned: Int,
  rate: Rate?,  // returned / sold, or none if `sold` is 0
  reasons: Map<Text, Int>,
  open: Int,
}

pub Tally is Json { writes_null = true }

pub fn add_up(counts: [Count], today: Date) -> Tally {
  require not counts.any(count => count.is_partly_closed(today))

  // A pair is in the final figures just if the last day of its window is over.
  claim result.sold == counts.sum(count => final_pairs(count, today))
  claim result.returned
    == counts.sum(count => if count.reason is none { 0 } else { final_pairs(count, today) })
  claim result.open
    == counts.sum(count => if count.first_return_by < today { 0 } else { count.pairs })
  claim every reason: Reason {
    (result.reasons.get(reason.name) else 0) == final_returns(counts, reason, today)
  }

  claim result.rate == Rate.from_ratio(result.returned, result.sold, :half_up)

  // There's a rate once anything has closed. It's from 0 to 1, and is off by at most half of its
  // last place.
  claim (result.rate is none) == (result.sold == 0)
  claim if result.rate is some(rate) {
    0 <= rate.units <= 10_000
      and -result.sold < 2 * (rate.units * result.sold - 10_000 * result.returned) <= result.sold
  }

  // No pair is lost, and no more come back than were sold.
  claim result.sold + result.open == counts.sum(count => count.pairs)
  claim 0 <= result.returned <= result.sold

  var sold = 0, returned = 0, open = 0
  for count in counts {
    if not count.is_closed(today) {
      open += count.pairs
      continue
    }

    sold += count.pairs
    if count.reason is not none { returned += count.pairs }
  }

  rate = Rate.from_ratio(returned, sold, :half_up)
  Tally { sold, returned, rate, reasons: by_reason(counts, today), open }
}

fn by_reason(counts: [Count], today: Date) -> Map<Text, Int> {
  claim every reason: Reason {
    (result.get(reason.name) else 0) == final_returns(counts, reason, today)
  }

  var reasons = Map<Text, Int>()
  for at, reason in Reason.all {
    invariant every each: Reason {
      (reasons.get(each.name) else 0)
        == if Int(each) < at { final_returns(counts, each, today) } else { 0 }
    }

    pairs = counts.sum(count => if count.is_closed(today) and count.reason == reason {
      count.pairs
    } else {
      0
    })

    if pairs > 0 { reasons[reason.name] = pairs }
  }

  reasons
}

// ## What's proved about rates

spec fn final_pairs(count: Count, today: Date) -> Int {
  if count.last_return_by < today { count.pairs } else { 0 }
}

spec fn final_returns(counts: [Count], reason: Reason, today: Date) -> Int {
  counts.sum(count => if count.reason == reason { final_pairs(count, today) } else { 0 })
}

// Two stores whose closed sales are the same get the same final figures, whatever is still open in
// each, and however much of that has already come back.
pub proof fn open_pairs_move_nothing(a: [Count], b: [Count], today: Date) {
  require not a.any(count => count.is_partly_closed(today)),
    not b.any(count => count.is_partly_closed(today))
  require a.filter(count => count.first_return_by < today)
    == b.filter(count => count.first_return_by < today)

  claim add_up(a, today).sold == add_up(b, today).sold
  claim add_up(a, today).returned == add_up(b, today).returned
  claim add_up(a, today).rate == add_up(b, today).rate

  only_closed_counts_matter(a, today)
  only_closed_counts_matter(b, today)
}

proof fn only_closed_counts_matter(counts: [Count], today: Date) {
  require not counts.any(count => count.is_partly_closed(today))

  spec closed = counts.filter(count => count.first_return_by < today)
  claim counts.sum(count => final_pairs(count, today)) == closed.sum(count => count.pairs)
  claim counts.sum(count => if count.reason is none { 0 } else { final_pairs(count, today) })
    == closed.sum(count => if count.reason is none { 0 } else { count.pairs })
}
