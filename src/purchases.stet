// Joins a model's orders into purchases, which are what votes are read from.
import json
import sql { Row }
import time { Date }
import ./fit { Tried }

// All of one order's pairs of one model, with their replacements. Votes are counted from these, and
// only the counts may be shown.
pub data Sale is Row {
  shopper: Text,
  sold_on: Date,
  last_return_by: Date,  // the last day of the window that closes last
  last_returned_on: Date?,
  pairs: json.AsText<List<Tried>>,
}

// The pairs of one or more sales, whose windows have all closed. `sold_on` is the first one's day.
pub data Purchase { shopper: Text, sold_on: Date, last_returned_on: Date?, pairs: List<Tried> }

fn Sale.purchase(self) -> Purchase {
  Purchase {
    shopper: @shopper,
    sold_on: @sold_on,
    last_returned_on: @last_returned_on,
    pairs: @pairs.value,
  }
}

// A pair that's just like one it has would say nothing new. Leaving those out keeps a purchase
// small, however many orders it spans.
fn Purchase.add(edit self, other: Purchase) {
  claim is_union(self, old self, other)

  for pair in other.pairs { @pairs.push_unique(pair) }
  @last_returned_on = later_of(@last_returned_on, other.last_returned_on)
}

fn later_of(a: Date?, b: Date?) -> Date? {
  claim if a is some(day) { result is some(later) and day <= later }
  claim if b is some(day) { result is some(later) and day <= later }
  claim result == a or result == b

  if a is some(first) and b is some(second) { max(first, second) } else { a else b }
}

const days_to_reorder = 30

// Whether a later day's order is a reorder, if this is the purchase just before it.
fn Purchase.is_reordered_by(self, day: Purchase) -> Bool {
  claim result
    == (day.shopper == @shopper
      and (every pair in @pairs { pair.reason is not none })
      and @last_returned_on is some(returned_on)
      and day.sold_on.day_number() <= returned_on.day_number() + 30
      and fit.is_close_in_size(day.pairs, @pairs))

  returned_on = @last_returned_on else return false
  day.shopper == @shopper
    and not @pairs.any(pair => pair.reason is none)
    and time.days_between(returned_on, day.sold_on) <= days_to_reorder
    and fit.is_close_in_size(day.pairs, @pairs)
}

const days_to_try_again = 30

// Whether a later purchase, with all of its reorders, is a second try that the shopper turned down,
// if this is the purchase just before it.
fn Purchase.is_preferred_to(self, later: Purchase) -> Bool {
  claim result
    == (later.shopper == @shopper
      and (every pair in later.pairs { pair.reason is not none })
      and (any pair in @pairs { pair.reason is none })
      and later.sold_on.day_number() <= @sold_on.day_number() + 30
      and fit.is_close_in_size(later.pairs, @pairs))

  later.shopper == @shopper
    and not later.pairs.any(pair => pair.reason is none)
    and @pairs.any(pair => pair.reason is none)
    and time.days_between(@sold_on, later.sold_on) <= days_to_try_again
    and fit.is_close_in_size(later.pairs, @pairs)
}

fn Purchase.as_replacements(self) -> Purchase {
  Purchase { ..self, pairs: @pairs.map(pair => Tried { ..pair, was_ordered: false }) }
}

// ## Joining

// A sale goes through these in order, and each joins one kind of purchase to the one before it.
// Second tries come last, since it takes all of a purchase's reorders to tell if it all came back.
type Stage = same_day | reorder | second_try

fn Stage.joins(self, earlier: Purchase, later: Purchase) -> Bool {
  claim result == should_join(self, earlier, later)

  match self {
    :same_day => later.shopper == earlier.shopper and later.sold_on == earlier.sold_on
    :reorder => earlier.is_reordered_by(later)
    :second_try => earlier.is_preferred_to(later)
  }
}

// Joins `later` to the purchase that this stage holds, if it belongs there. Otherwise it takes that
// one's place, and that one is returned, since the stage is done with it.
fn Stage.add(self, edit held: Purchase?, take later: Purchase) -> Purchase? {
  claim result == released(self, old held, old later)
  claim is_left_holding(self, old held, old later, held)

  if edit held is some(earlier) and @joins(earlier, later) {
    if self is :same_day { earlier.add(later) } else { earlier.add(later.as_replacements()) }
    return none
  }

  replace(edit held, later)
}

// Takes sales by shopper and then by day, and gives up each purchase once nothing more can join it.
// So it holds just one for each stage, even if one shopper placed all of a best seller's orders.
pub type Joiner {
  day: Purchase? = none,       // the sales so far of the latest shopper and day
  previous: Purchase? = none,  // the purchase before that day, which reorders may still join
  oldest: Purchase? = none,    // the one before that, which only second tries may still join
}

pub fn Joiner.new() -> Joiner {
  claim result.day is none and result.previous is none and result.oldest is none

  Joiner {}
}

// Returns the purchase that this sale shows to be complete, if there's one.
pub fn Joiner.add(edit self, sale: Sale, today: Date) -> Purchase? {
  spec whole_day = released(:same_day, old @day, sale.purchase())
  spec with_reorders = released(:reorder, old @previous, whole_day)

  // A sale that has an open window might as well not be there.
  claim if not (sale.last_return_by < today) { self == old self and result is none }

  // Any other goes to the first stage. Each of the others gets what the one before it releases, and
  // what the last releases comes out.
  claim if sale.last_return_by < today {
    is_left_holding(:same_day, old @day, sale.purchase(), @day)
      and is_left_holding(:reorder, old @previous, whole_day, @previous)
      and is_left_holding(:second_try, old @oldest, with_reorders, @oldest)
      and result == released(:second_try, old @oldest, with_reorders)
  }

  if today <= sale.last_return_by { return none }

  day = try Stage.same_day.add(edit @day, sale.purchase())
  @end_day(day)
}

// Takes a whole day's sales through the other two stages.
fn Joiner.end_day(edit self, take day: Purchase) -> Purchase? {
  with_reorders = try Stage.reorder.add(edit @previous, day)
  Stage.second_try.add(edit @oldest, with_reorders)
}

// Returns the purchases that are left once every sale has been added.
pub fn Joiner.finish(edit self) -> List<Purchase> {
  spec with_reorders = released(:reorder, old @previous, old @day)

  // The last day ends as any other does, which leaves the joiner with `previous` and `oldest`. Then
  // `previous` goes to the last stage, and the `last` that this holds comes out too.
  claim any previous: Purchase? {
    any oldest: Purchase? {
      any last: Purchase? {
        is_left_holding(:reorder, old @previous, old @day, previous)
          and is_left_holding(:second_try, old @oldest, with_reorders, oldest)
          and is_left_holding(:second_try, oldest, previous, last)
          and result
            == as_list(released(:second_try, old @oldest, with_reorders))
              + as_list(released(:second_try, oldest, previous))
              + as_list(last)
      }
    }
  }

  // So nothing is held back.
  claim is_among(old @oldest, result)
  claim is_among(old @previous, result) and is_among(old @day, result)

  var left = List<Purchase>()
  if @day.take() is some(day) and @end_day(day) is some(complete) { left.push(complete) }
  if @previous.take() is some(later)
      and Stage.second_try.add(edit @oldest, later) is some(complete) {
    left.push(complete)
  }

  if @oldest.take() is some(complete) { left.push(complete) }
  left
}

// ## What's proved about purchases

// Whether `whole` is `first`, along with the pairs of `other`.
spec fn is_union(whole: Purchase, first: Purchase, other: Purchase) -> Bool {
  whole.shopper == first.shopper
    and whole.sold_on == first.sold_on
    and whole.last_returned_on == later_of(first.last_returned_on, other.last_returned_on)
    and every pair: Tried {
      whole.pairs.has(pair) == (first.pairs.has(pair) or other.pairs.has(pair))
    }
}

// Whether each of the part's pairs is in one of its shopper's purchases.
spec fn is_among(part: Purchase?, purchases: [Purchase]) -> Bool {
  part is not some(held) or every pair in held.pairs {
    any whole in purchases {
      whole.shopper == held.shopper
        and (whole.pairs.has(pair) or whole.pairs.has(Tried { ..pair, was_ordered: false }))
    }
  }
}

spec fn should_join(stage: Stage, earlier: Purchase, later: Purchase) -> Bool {
  (stage == :same_day and earlier.shopper == later.shopper and earlier.sold_on == later.sold_on)
    or (stage == :reorder and earlier.is_reordered_by(later))
    or (stage == :second_try and earlier.is_preferred_to(later))
}

// A stage releases the purchase that it held just when another arrives that doesn't join it.
spec fn released(stage: Stage, held: Purchase?, arrived: Purchase?) -> Purchase? {
  if should_join(stage, try held, try arrived) { none } else { held }
}

// Whether `after` is what a stage should hold next. Only the pairs of a purchase's first day count
// as ordered.
spec fn is_left_holding(
  stage: Stage,
  held: Purchase?,
  arrived: Purchase?,
  after: Purchase?,
) -> Bool {
  later = arrived else return after == held
  if held is some(earlier) and should_join(stage, earlier, later) {
    after is some(whole)
      and is_union(whole, earlier, if stage == :same_day { later } else { later.as_replacements() })
  } else {
    after == later
  }
}

spec fn as_list(purchase: Purchase?) -> [Purchase] {
  if purchase is some(one) { [one] } else { [] }
}

// `first` is an order that all came back. It makes no difference whether the shopper then ordered a
// size near one of its own in time, and kept that, or was sent the size in exchange.
pub fn a_reorder_says_what_an_exchange_would(
  first: Sale,
  again: Sale,
  size: Size,
  today: Date,
) -> ProofOnly<Bool> {
  require first.last_return_by < today, again.last_return_by < today
  require again.shopper == first.shopper, first.sold_on < again.sold_on
  require first.pairs.value.all(pair => pair.reason is not none)
  require first.last_returned_on is some(day) and time.days_between(day, again.sold_on) <= 30
  require first.pairs.value.any(pair => -2 <= pair.position - size <= 2)
  require again.pairs.value == [Tried { position: size, was_ordered: true, reason: none }]

  claim result

  var joiner = Joiner()
  early = (joiner.add(first, today), joiner.add(again, today))
  joined = joiner.finish()
  exchanged = first.pairs.value + [Tried { position: size, was_ordered: false, reason: none }]

  proof fit.same_pairs_say_the_same(exchanged, joined[0].pairs)
  proof_only(
    early.0 is none
      and early.1 is none
      and joined.size == 1
      and joined[0].sold_on == first.sold_on
      and say_the_same(exchanged, joined[0].pairs)
  )
}

// The same goes for any reorder, with any number of pairs, of a purchase that may have had others.
pub proof fn reordered_pairs_are_replacements(
  first: Purchase,
  day: Purchase,
  whole: Purchase,
  exchanged: [Tried],
) {
  require first.is_reordered_by(day), is_left_holding(:reorder, first, day, whole)
  require exchanged == first.pairs + day.pairs.map(pair => Tried { ..pair, was_ordered: false })

  claim say_the_same(exchanged, whole.pairs)

  fit.same_pairs_say_the_same(exchanged, whole.pairs)
}

// A shopper orders a size, and a neighbor of it within 30 days, and sends one of them back for its
// fit. They have a vote whichever they kept, so neither choice can drown the other out.
pub fn either_choice_is_heard(
  first: Sale,
  again: Sale,
  kept: Tried,
  other: Tried,
  today: Date,
) -> ProofOnly<Bool> {
  require first.last_return_by < today, again.last_return_by < today
  require again.shopper == first.shopper, 1 <= time.days_between(first.sold_on, again.sold_on) <= 30
  require kept.was_ordered, other.was_ordered, 1 <= (kept.position - other.position).abs() <= 2
  require kept.reason is none, other.reason is some(:too_small | :too_large)
  require if first.last_returned_on is some(day) {
    first.sold_on <= day and first.pairs.value == [other] and again.pairs.value == [kept]
  } else {
    first.pairs.value == [kept] and again.pairs.value == [other]
  }

  claim result

  var joiner = Joiner()
  early = (joiner.add(first, today), joiner.add(again, today))
  joined = joiner.finish()

  spec (ordered, added) = (first.pairs.value[0], again.pairs.value[0])
  proof fit.same_pairs_say_the_same(
    [ordered, Tried { ..added, was_ordered: false }],
    joined[0].pairs,
  )
  proof_only(
    early.0 is none
      and early.1 is none
      and joined.size == 1
      and fit.vote_of(joined[0].pairs) is not none
  )
}

spec fn say_the_same(a: [Tried], b: [Tried]) -> Bool {
  fit.vote_of(a) == fit.vote_of(b)
    and fit.is_kept_as_ordered(a) == fit.is_kept_as_ordered(b)
    and fit.misfit_of(a) == fit.misfit_of(b)
    and (fit.vote_of(a) is not some(vote) or fit.distance_of(a, vote) == fit.distance_of(b, vote))
}
