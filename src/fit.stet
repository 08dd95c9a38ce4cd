// Works out what one purchase says about how its model fits.
import json { Json }
import time { Date }
import ./order { Reason }

pub type Vote = runs_small | true_to_size | runs_large

// A pair that a shopper was sent.
pub data Tried is Json {
  position: Size,     // on the model's chart, where a larger size has a higher one
  was_ordered: Bool,  // false for a replacement
  return_by: Date,
  reason: Reason?,  // none if it was kept
}

// A pair that was damaged, or wasn't what was ordered, would have come back in any size.
table is_by_choice(reason: Reason) -> Bool {
  :too_small or :too_large or :changed_mind or :other => true
  :damaged or :wrong_item                             => false
}

fn Tried.was_turned_down(self) -> Bool { @reason is some(reason) and is_by_choice(reason) }

// `pairs` are all of one order's pairs of one model. The vote compares the size that was kept with
// the middle of those that were ordered, which is where the shopper expected their size to be. So
// an exchange and an order of neighboring sizes follow the same rule.
pub fn vote_of(pairs: [Tried], today: Date) -> Vote? {
  if pairs.any(pair => today <= pair.return_by) { return none }

  kept = try kept_size(pairs)
  (smallest, largest) = try ordered_range(pairs)
  passed_smaller = pairs.any(pair => pair.was_turned_down() and pair.position < kept)
  passed_larger = pairs.any(pair => pair.was_turned_down() and pair.position > kept)

  if 2 * kept > smallest + largest {
    if passed_smaller { return :runs_small }
  } else if 2 * kept < smallest + largest {
    if passed_larger { return :runs_large }
  } else if passed_smaller or passed_larger {
    return :true_to_size
  }

  none
}

// Returns none if nothing was kept, or if several sizes were, as for two people.
fn kept_size(pairs: [Tried]) -> Size? {
  first = try pairs.first_where(pair => pair.reason is none)
  if pairs.any(pair => pair.reason is none and pair.position != first.position) { return none }
  first.position
}

// Returns the smallest and the largest size that were ordered, or none if there's a gap between
// them, since sizes that far apart weren't alternatives for one pair of feet.
fn ordered_range(pairs: [Tried]) -> (Size, Size)? {
  ordered = pairs.filter(pair => pair.was_ordered)
  smallest = (try ordered.min_by(pair => pair.position)).position
  largest = (try ordered.max_by(pair => pair.position)).position
  for position in smallest..largest {
    if not ordered.any(pair => pair.position == position) { return none }
  }

  (smallest, largest)
}
