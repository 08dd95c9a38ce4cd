// Works out what one purchase says about how its model fits.
import json { Json }
import time { Date }
import ./order { Reason }

pub type Vote = runs_small | true_to_size | runs_large

// A pair that a shopper was sent.
pub data Tried is Json {
  position: Size,     // on the model's chart, where a larger size has a higher one
  was_ordered: Bool,  // false for a replacement
  return_by: Date,
  reason: Reason?,  // none if it was kept
}

// A pair that was damaged, or wasn't what was ordered, would have come back in any size.
table is_by_choice(reason: Reason) -> Bool {
  :too_small or :too_large or :changed_mind or :other => true
  :damaged or :wrong_item                             => false
}

fn Tried.was_turned_down(self) -> Bool { @reason is some(reason) and is_by_choice(reason) }

// `pairs` are all of one order's pairs of one model. The vote compares the size that was kept with
// the middle of those that were ordered, which is where the shopper expected their size to be. So
// an exchange and an order of neighboring sizes follow the same rule.
pub fn vote_of(pairs: [Tried], today: Date) -> Vote? {
  // A sale that's still open has no say.
  claim if result is not none {
    every pair in pairs { pair.return_by < today }
  }

  // The shopper kept just one size, and chose it over one that they sent back. A vote that the
  // model runs small needs a smaller one to have gone back, and likewise for large.
  claim if result is some(vote) {
    any kept in pairs {
      keeps_only(pairs, kept.position) and any other in pairs {
        is_unwanted(other) and match vote {
          :runs_small => other.position < kept.position
          :runs_large => other.position > kept.position
          :true_to_size => other.position != kept.position
        }
      }
    }
  }

  // Sizes with a gap between them are never taken for alternatives.
  claim if result is not none { has_no_gap(pairs) }

  if pairs.any(pair => today <= pair.return_by) { return none }

  kept = try kept_size(pairs)
  (smallest, largest) = try ordered_range(pairs)
  passed_smaller = pairs.any(pair => pair.was_turned_down() and pair.position < kept)
  passed_larger = pairs.any(pair => pair.was_turned_down() and pair.position > kept)

  if 2 * kept > smallest + largest {
    if passed_smaller { return :runs_small }
  } else if 2 * kept < smallest + largest {
    if passed_larger { return :runs_large }
  } else if passed_smaller or passed_larger {
    return :true_to_size
  }

  none
}

// Returns none if nothing was kept, or if several sizes were, as for two people.
fn kept_size(pairs: [Tried]) -> Size? {
  first = try pairs.first_where(pair => pair.reason is none)
  if pairs.any(pair => pair.reason is none and pair.position != first.position) { return none }
  first.position
}

// Returns the smallest and the largest size that were ordered, or none if there's a gap between
// them, since sizes that far apart weren't alternatives for one pair of feet.
fn ordered_range(pairs: [Tried]) -> (Size, Size)? {
  claim (result is not none) == (pairs.any(pair => pair.was_ordered) and has_no_gap(pairs))
  claim if result is some((low, high)) {
    pairs.all(pair => not pair.was_ordered or low <= pair.position <= high)
      and pairs.any(pair => pair.was_ordered and pair.position == low)
      and pairs.any(pair => pair.was_ordered and pair.position == high)
  }

  ordered = pairs.filter(pair => pair.was_ordered)
  smallest = (try ordered.min_by(pair => pair.position)).position
  largest = (try ordered.max_by(pair => pair.position)).position
  for pair in ordered {
    is_next_ordered = ordered.any(next => next.position == pair.position + 1)
    if pair.position < largest and not is_next_ordered { return none }
  }

  (smallest, largest)
}

// ## What's proved about votes

spec fn is_unwanted(pair: Tried) -> Bool {
  pair.reason is some(reason) and reason != :damaged and reason != :wrong_item
}

spec fn keeps_only(pairs: [Tried], position: Int) -> Bool {
  (any pair in pairs { pair.reason is none }) and every pair in pairs {
    if pair.reason is none { pair.position == position }
  }
}

spec fn has_no_gap(pairs: [Tried]) -> Bool {
  every low in pairs {
    every high in pairs {
      if low.was_ordered and high.was_ordered and low.position < high.position {
        any next in pairs { next.was_ordered and next.position == low.position + 1 }
      }
    }
  }
}

// An exchange for another size, or an order of two neighboring sizes, always votes once it has
// closed, and votes for the size that was kept.
pub proof fn the_kept_size_decides(kept: Tried, other: Tried, today: Date) {
  require kept.reason is none, is_unwanted(other), other.was_ordered
  require kept.return_by < today, other.return_by < today
  require kept.position != other.position
  require if kept.was_ordered { (kept.position - other.position).abs() == 1 }

  claim vote_of([other, kept], today)
    == if kept.position > other.position { Vote.runs_small } else { Vote.runs_large }
  claim vote_of([kept, other], today) == vote_of([other, kept], today)
}

// So a report can leave out the purchases of one pair.
pub proof fn one_pair_has_no_vote(pair: Tried, today: Date) { claim vote_of([pair], today) is none }
