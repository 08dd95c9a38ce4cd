// Works out what one purchase says about how its model fits.
import json { Json }
import ./order { Reason }

pub type Vote = runs_small | true_to_size | runs_large

// A pair that a shopper was sent.
pub data Tried is Json {
  position: Size,     // how far up the model's chart its size is, in half sizes
  was_ordered: Bool,  // false for a replacement, or the pair of a reorder or a second try
  reason: Reason?,    // none if it was kept
}

// Two sizes are neighbors if they're at most a whole size apart.
const whole_size = 2

// A pair that was damaged, or wasn't what was ordered, would have come back in any size.
table is_by_choice(reason: Reason) -> Bool {
  :too_small or :too_large or :changed_mind or :other => true
  :damaged or :wrong_item                             => false
}

fn Tried.was_turned_down(self) -> Bool { @reason is some(reason) and is_by_choice(reason) }

// `pairs` are those of one purchase, whose windows have closed. The vote compares the size that was
// kept with the middle of those that were ordered, which is where the shopper expected their size
// to be. So an exchange and an order of neighboring sizes follow the same rule.
pub fn vote_of(pairs: [Tried]) -> Vote? {
  // Each vote is given just when NOTES.md says, however many pairs there are.
  claim every vote: Vote { (result == vote) == earns(pairs, vote) }

  // The shopper kept just one size, and chose it over one that they sent back. A vote that the
  // model runs small needs a smaller one to have gone back, and likewise for large.
  claim if result is some(vote) {
    any kept in pairs {
      keeps_only(pairs, kept.position) and is_borne_out(pairs, kept.position, vote)
    }
  }

  // Whoever needed a size above all that they ordered never votes any other way than "runs small",
  // and likewise for one below.
  claim if result is some(vote) and vote != :runs_small { not keeps_above_all_ordered(pairs) }
  claim if result is some(vote) and vote != :runs_large { not keeps_below_all_ordered(pairs) }

  // Sizes with a gap between them are never taken for alternatives.
  claim if result is not none { has_no_gap(pairs) }

  kept = try kept_size(pairs)
  (smallest, largest) = try ordered_range(pairs)
  passed_smaller = pairs.any(pair => pair.was_turned_down() and pair.position < kept)
  passed_larger = pairs.any(pair => pair.was_turned_down() and pair.position > kept)

  if 2 * kept > smallest + largest {
    if passed_smaller { return :runs_small }
  } else if 2 * kept < smallest + largest {
    if passed_larger { return :runs_large }
  } else if passed_smaller or passed_larger {
    return :true_to_size
  }

  none
}

// Returns how many half sizes it is from the kept size to the nearest size that was ordered, going
// down for "runs small" and up for "runs large". "True to size" has no distance.
pub fn distance_of(pairs: [Tried], vote: Vote) -> Int? {
  claim every kept in pairs {
    if keeps_only(pairs, kept.position) {
      match result {
        some(distance) => is_distance(pairs, kept.position, vote, distance)
        none => every pair in pairs { not is_passed(pair, kept.position, vote) }
      }
    }
  }

  kept = try kept_size(pairs)
  ordered = pairs.filter(pair => pair.was_ordered).map(pair => pair.position)
  match vote {
    :runs_small => kept - (try ordered.filter(position => position < kept).max())
    :runs_large => (try ordered.filter(position => position > kept).min()) - kept
    :true_to_size => none
  }
}

// Whether the shopper ordered just one size, kept it, and kept no other.
pub fn is_kept_as_ordered(pairs: [Tried]) -> Bool {
  claim result == any kept in pairs {
    keeps_only(pairs, kept.position) and orders_only(pairs, kept.position)
  }

  kept = kept_size(pairs) else return false
  ordered_range(pairs) == (kept, kept)
}

pub type Misfit = too_small | too_large

// Returns how the model didn't fit, if every pair came back for that same reason.
pub fn misfit_of(pairs: [Tried]) -> Misfit? {
  claim (result == :too_small) == is_all_back_as(pairs, :too_small)
  claim (result == :too_large) == is_all_back_as(pairs, :too_large)

  reason = try (try pairs.first()).reason
  if pairs.any(pair => pair.reason != reason) { return none }
  match reason {
    :too_small => :too_small
    :too_large => :too_large
    else => none
  }
}

// Whether the sizes ordered in `pairs` could be for the same feet as `earlier`: they have no gap,
// and one is within a whole size of an earlier pair. Both a reorder and a second try need this.
pub fn is_close_in_size(pairs: [Tried], earlier: [Tried]) -> Bool {
  claim result
    == (has_no_gap(pairs) and any pair in pairs {
      pair.was_ordered and any other in earlier { -2 <= pair.position - other.position <= 2 }
    })

  ordered_range(pairs) is not none and pairs.any(pair => {
    pair.was_ordered and earlier.any(other => (pair.position - other.position).abs() <= whole_size)
  })
}

// Returns none if nothing was kept, or if several sizes were, as for two people.
fn kept_size(pairs: [Tried]) -> Size? {
  first = try pairs.first_where(pair => pair.reason is none)
  if pairs.any(pair => pair.reason is none and pair.position != first.position) { return none }
  first.position
}

// Returns the smallest and the largest size that were ordered, or none if there's a gap between
// them, since sizes that far apart weren't alternatives for one pair of feet.
fn ordered_range(pairs: [Tried]) -> (Size, Size)? {
  claim (result is not none) == (pairs.any(pair => pair.was_ordered) and has_no_gap(pairs))
  claim if result is some((low, high)) {
    pairs.all(pair => not pair.was_ordered or low <= pair.position <= high)
      and pairs.any(pair => pair.was_ordered and pair.position == low)
      and pairs.any(pair => pair.was_ordered and pair.position == high)
  }

  ordered = pairs.filter(pair => pair.was_ordered)
  smallest = (try ordered.min_by(pair => pair.position)).position
  largest = (try ordered.max_by(pair => pair.position)).position
  for pair in ordered {
    is_next_ordered =
      ordered.any(next => pair.position < next.position <= pair.position + whole_size)
    if pair.position < largest and not is_next_ordered { return none }
  }

  (smallest, largest)
}

// ## What's proved about votes

spec fn is_unwanted(pair: Tried) -> Bool {
  pair.reason is some(reason) and reason != :damaged and reason != :wrong_item
}

spec fn keeps_only(pairs: [Tried], position: Int) -> Bool {
  (any pair in pairs { pair.reason is none }) and every pair in pairs {
    if pair.reason is none { pair.position == position }
  }
}

spec fn is_all_back_as(pairs: [Tried], reason: Reason) -> Bool {
  not pairs.is_empty() and every pair in pairs { pair.reason == reason }
}

spec fn orders_only(pairs: [Tried], position: Int) -> Bool {
  (any pair in pairs { pair.was_ordered }) and every pair in pairs {
    if pair.was_ordered { pair.position == position }
  }
}

spec fn is_neighbor_above(low: Tried, next: Tried) -> Bool {
  next.position == low.position + 1 or next.position == low.position + 2
}

spec fn has_no_gap(pairs: [Tried]) -> Bool {
  every low in pairs {
    every high in pairs {
      if low.was_ordered and high.was_ordered and low.position < high.position {
        any next in pairs { next.was_ordered and is_neighbor_above(low, next) }
      }
    }
  }
}

spec fn keeps_above_all_ordered(pairs: [Tried]) -> Bool {
  any kept in pairs {
    kept.reason is none and every pair in pairs {
      if pair.was_ordered { pair.position < kept.position }
    }
  }
}

spec fn keeps_below_all_ordered(pairs: [Tried]) -> Bool {
  any kept in pairs {
    kept.reason is none and every pair in pairs {
      if pair.was_ordered { pair.position > kept.position }
    }
  }
}

spec fn is_range_ordered(pairs: [Tried], smallest: Tried, largest: Tried) -> Bool {
  smallest.was_ordered and largest.was_ordered and every pair in pairs {
    if pair.was_ordered { smallest.position <= pair.position <= largest.position }
  }
}

// Whether the kept size is on the vote's side of the middle of those ordered.
spec fn is_on_side(pairs: [Tried], kept: Int, vote: Vote) -> Bool {
  any smallest in pairs {
    any largest in pairs {
      is_range_ordered(pairs, smallest, largest) and match vote {
        :runs_small => kept - smallest.position > largest.position - kept
        :runs_large => kept - smallest.position < largest.position - kept
        :true_to_size => kept - smallest.position == largest.position - kept
      }
    }
  }
}

// Whether the shopper chose to send back a size that bears the vote out.
spec fn is_borne_out(pairs: [Tried], kept: Int, vote: Vote) -> Bool {
  any other in pairs {
    is_unwanted(other) and match vote {
      :runs_small => other.position < kept
      :runs_large => other.position > kept
      :true_to_size => other.position != kept
    }
  }
}

// Whether the pair was ordered, and the vote is a move away from its size.
spec fn is_passed(pair: Tried, kept: Int, vote: Vote) -> Bool {
  pair.was_ordered
    and ((vote == :runs_small and pair.position < kept)
      or (vote == :runs_large and pair.position > kept))
}

spec fn is_distance(pairs: [Tried], kept: Int, vote: Vote, distance: Int) -> Bool {
  (any pair in pairs {
    is_passed(pair, kept, vote) and (pair.position - kept).abs() == distance
  })
    and every pair in pairs {
      if is_passed(pair, kept, vote) { (pair.position - kept).abs() >= distance }
    }
}

spec fn earns(pairs: [Tried], vote: Vote) -> Bool {
  has_no_gap(pairs) and any kept in pairs {
    keeps_only(pairs, kept.position)
      and is_on_side(pairs, kept.position, vote)
      and is_borne_out(pairs, kept.position, vote)
  }
}

// So no vote is left out of a median.
pub proof fn a_vote_either_way_has_a_distance(pairs: [Tried], vote: Vote) {
  require vote_of(pairs) == vote, vote != :true_to_size

  claim distance_of(pairs, vote) is some(distance) and distance >= 1
}

// An exchange for another size, or an order of two neighboring sizes, always votes, and votes for
// the size that was kept.
pub proof fn the_kept_size_decides(kept: Tried, other: Tried) {
  require kept.reason is none, is_unwanted(other), other.was_ordered
  require kept.position != other.position
  require if kept.was_ordered {
    is_neighbor_above(kept, other) or is_neighbor_above(other, kept)
  }

  claim vote_of([other, kept])
    == if kept.position > other.position { Vote.runs_small } else { Vote.runs_large }
  claim vote_of([kept, other]) == vote_of([other, kept])
}

// A shopper who orders three neighboring sizes and keeps one votes by which one that was. The
// second is only the middle if they're evenly spaced, as they are on a chart with no half sizes.
pub proof fn the_middle_of_three_is_true_to_size(low: Tried, mid: Tried, high: Tried) {
  require is_neighbor_above(low, mid), is_neighbor_above(mid, high)
  require every pair in [low, mid, high] { pair.was_ordered }

  claim if is_unwanted(low) and mid.reason is none and is_unwanted(high) {
    (vote_of([low, mid, high]) == Vote.true_to_size)
      == (mid.position - low.position == high.position - mid.position)
  }

  claim if is_unwanted(low) and is_unwanted(mid) and high.reason is none {
    vote_of([low, mid, high]) == Vote.runs_small
  }

  claim if low.reason is none and is_unwanted(mid) and is_unwanted(high) {
    vote_of([low, mid, high]) == Vote.runs_large
  }
}

// The database hands over a purchase's pairs in no particular order, and that's safe.
pub proof fn the_order_of_pairs_is_ignored(pairs: [Tried], shuffled: [Tried]) {
  require is_permutation(pairs, shuffled)

  claim vote_of(pairs) == vote_of(shuffled)

  same_pairs_say_the_same(pairs, shuffled)
}

// Nor does it matter how often a pair is repeated, so a purchase can leave the repeats out.
pub proof fn same_pairs_say_the_same(a: [Tried], b: [Tried]) {
  require (every pair in a { b.has(pair) }), every pair in b { a.has(pair) }

  claim vote_of(a) == vote_of(b) and is_kept_as_ordered(a) == is_kept_as_ordered(b)
  claim misfit_of(a) == misfit_of(b)
  claim if vote_of(a) is some(vote) { distance_of(a, vote) == distance_of(b, vote) }

  if vote_of(a) is some(vote) { same_pairs_earn_the_same(a, b, vote) }
  if vote_of(b) is some(vote) { same_pairs_earn_the_same(b, a, vote) }
}

proof fn same_pairs_earn_the_same(a: [Tried], b: [Tried], vote: Vote) {
  require (every pair in a { b.has(pair) }), every pair in b { a.has(pair) }
  require earns(a, vote)

  claim earns(b, vote)

  prove has_no_gap(b)
  prove every kept in a {
    if keeps_only(a, kept.position) { keeps_only(b, kept.position) }
  }

  prove every kept in a {
    if is_on_side(a, kept.position, vote) { is_on_side(b, kept.position, vote) }
  }
}

// One pair has nothing to be compared with.
pub proof fn one_pair_has_no_vote(pair: Tried) { claim vote_of([pair]) is none }
