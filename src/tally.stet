// Adds counts of pairs up into a final return rate.
import json { Json }
import sql { Row }
import ./order { Reason }

// Some pairs that all came back for the same reason, or that haven't come back.
pub data Count is Row { is_closed: Bool, reason: Reason?, pairs: Size }

pub type Rate = Decimal(4)

// Only `open` has anything to do with the pairs whose windows are still open.
pub data Tally {
  sold: Int,
  returned: Int,
  rate: Rate?,  // returned / sold, or none if `sold` is 0
  reasons: Map<Text, Int>,
  open: Int,
}

pub Tally is Json { writes_null = true }

pub fn add_up(counts: [Count]) -> Tally {
  claim result.sold == counts.sum(count => if count.is_closed { count.pairs } else { 0 })
  claim result.returned == counts.sum(count => if count.is_closed and count.reason is not none {
    count.pairs
  } else {
    0
  })

  claim result.rate == Rate.from_ratio(result.returned, result.sold, :half_up)

  // No pair is lost, and no more come back than were sold.
  claim result.sold + result.open == counts.sum(count => count.pairs)
  claim 0 <= result.returned <= result.sold

  var sold = 0, returned = 0, open = 0
  for count in counts {
    if not count.is_closed {
      open += count.pairs
      continue
    }

    sold += count.pairs
    if count.reason is not none { returned += count.pairs }
  }

  rate = Rate.from_ratio(returned, sold, :half_up)
  Tally { sold, returned, rate, reasons: by_reason(counts), open }
}

fn by_reason(counts: [Count]) -> Map<Text, Int> {
  var reasons = Map<Text, Int>()
  for reason in Reason.all {
    pairs =
      counts.sum(count => if count.is_closed and count.reason == reason { count.pairs } else { 0 })
    if pairs > 0 { reasons[reason.name] = pairs }
  }

  reasons
}
