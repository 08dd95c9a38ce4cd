// An order and the pairs that went out for it. Nothing here reads the database or the clock.
part undoing

import json { Json }
import sql { Row }
import time { Date }

pub type ReturnDays = Int where 1 <= it <= 3650

pub type Reason = too_small | too_large | changed_mind | damaged | wrong_item | other
pub Reason is Json
pub Reason is Row

// A return is always of one pair. It's an exchange if another pair went out in its place.
pub data Return is Json { id: Text, reason: Reason, returned_on: Date, exchanged_for: Text? = none }

pub data Pair is Json {
  model: Text,
  size: Text,  // its name on the model's chart
  sent_on: Date,
  return_by: Date,         // the last day of its return window
  replaces: Text? = none,  // the id of the exchange that sent it, if it wasn't ordered
  returned: Return? = none,
}

pub data Order {
  id: Text,
  shopper: Text,
  sold_on: Date,
  return_days: ReturnDays,
  loaded_return_days: ReturnDays? = none,  // the window that it came with, once that has changed
  pairs: List<Pair> = [],
}

pub Order is Json { skip loaded_return_days }

fn Order.window_as_loaded(self) -> ReturnDays { @loaded_return_days else @return_days }

fn Order.last_day_to_return(self, sent_on: Date) -> Date {
  claim result.day_number() == sent_on.day_number() + @return_days

  sent_on.plus_days(@return_days) else panic("no pair is sent in the far future")
}

// Whether the pair went out on that day, has the order's window from then, and hasn't come back.
spec fn is_new_pair(order: Order, pair: Pair, model: Str, size: Str, day: Date) -> Bool {
  pair.model == model
    and pair.size == size
    and pair.sent_on == day
    and pair.return_by.day_number() == day.day_number() + order.return_days
    and pair.returned is none
}

// Whether each pair, ordered or a replacement, has this many days from whenever it went out.
spec fn every_window_lasts(pairs: [Pair], days: Int) -> Bool {
  every pair in pairs {
    pair.return_by.day_number() == pair.sent_on.day_number() + days
  }
}

// Whether each pair that was ordered has the order's window, from the day of the sale. Unlike
// `every_window_lasts`, this says when those windows begin, and says nothing of replacements.
spec fn ordered_windows_run_from_sale(order: Order) -> Bool {
  every pair in ordered(order.pairs) {
    is_new_pair(order, pair, pair.model, pair.size, order.sold_on)
  }
}

pub fn Order.sell(edit self, model: Str, size: Str) {
  // One pair is added, which goes out on the day of the sale, and nothing else changes.
  claim @pairs.last() is some(sold)
    and self == Order { ..old self, pairs: @pairs }
    and @pairs == old @pairs + [sold]
    and is_new_pair(self, sold, model, size, @sold_on)
    and sold.replaces is none
  claim if replacements_are_explained(old @pairs) { replacements_are_explained(@pairs) }
  claim if ordered_windows_run_from_sale(old self) { ordered_windows_run_from_sale(self) }
  claim if every_window_lasts(old @pairs, @return_days) { every_window_lasts(@pairs, @return_days) }

  @pairs.push(Pair { model, size, sent_on: @sold_on, return_by: @last_day_to_return(@sold_on) })
}

// Whether an order that's sent again records this sale, however its lines were ordered or split.
// The store's own records may or may not have followed a change to the window.
pub fn Order.is_same_sale(self, sent: Order) -> Bool {
  @shopper == sent.shopper
    and @sold_on == sent.sold_on
    and (@window_as_loaded() == sent.return_days or @return_days == sent.return_days)
    and @pairs_ordered() == sent.pairs_ordered()
}

fn Order.pairs_ordered(self) -> List<(Text, Text)> {
  @pairs.filter(pair => pair.replaces is none).map(pair => (pair.model, pair.size)).sorted()
}

// ## Returns

pub table Refusal  | message: Literal {
  not_in_order     | "no pair of that model and size went out for the order"
  already_returned | "every pair of that model and size has already come back"
  outside_window   | "that day isn't inside the pair's return window"
}

fn Pair.is_of(self, model: Str, size: Str) -> Bool { @model == model and @size == size }

fn Pair.can_come_back(self, model: Str, size: Str, day: Date) -> Bool {
  @is_of(model, size) and @returned is none and @sent_on <= day <= @return_by
}

spec fn is_out(pair: Pair, model: Str, size: Str, day: Date) -> Bool {
  pair.model == model
    and pair.size == size
    and pair.returned is none
    and not (day < pair.sent_on)
    and not (pair.return_by < day)
}

// Whether no pair of the same kind that could come back that day has less time left.
spec fn closes_first(pairs: [Pair], chosen: Pair, day: Date) -> Bool {
  every pair in pairs {
    if is_out(pair, chosen.model, chosen.size, day) { not (pair.return_by < chosen.return_by) }
  }
}

// Whether each replacement was sent by an exchange that's on record, so that none swells the rates.
spec fn replacements_are_explained(pairs: [Pair]) -> Bool {
  every sent in pairs {
    if sent.replaces is not none {
      any back in pairs { was_exchanged_for(back, sent) }
    }
  }
}

spec fn was_exchanged_for(back: Pair, sent: Pair) -> Bool {
  back.returned is some(slip)
    and sent.replaces == slip.id
    and sent.model == back.model
    and slip.exchanged_for == sent.size
    and sent.sent_on == slip.returned_on
}

spec fn count_back(pairs: [Pair]) -> Int { pairs.count(pair => pair.returned is not none) }

spec fn count_replacements(pairs: [Pair]) -> Int { pairs.count(pair => pair.replaces is not none) }

// Records that a pair of this model and size came back, and sends the replacement if it's an
// exchange. It only picks the right pair if no later return has been recorded.
fn Order.take_back(edit self, model: Str, size: Str, slip: Return) {
  // It's accepted just if such a pair is still out, and the day is inside its window.
  claim succeeds == (old @pairs).any(pair => is_out(pair, model, size, slip.returned_on))
  claim if fails { self == old self }

  // Of those, one whose window closes first comes back. The rest stay as they were, so no return is
  // ever overwritten.
  claim if succeeds {
    any at in 0..(old @pairs).size {
      is_out((old @pairs)[at], model, size, slip.returned_on)
        and closes_first(old @pairs, (old @pairs)[at], slip.returned_on)
        and @pairs[at] == Pair { ..(old @pairs)[at], returned: slip }
        and every other in 0..(old @pairs).size {
          other == at or @pairs[other] == (old @pairs)[other]
        }
    }
  }

  // Only an exchange sends another pair.
  claim if succeeds {
    @pairs.size == (old @pairs).size + if slip.exchanged_for is none { 0 } else { 1 }
  }

  // That's the same model in the size that was asked for, with a whole window from the day of the
  // exchange, and it names the exchange that sent it.
  claim if succeeds and slip.exchanged_for is some(new_size) {
    @pairs.last() is some(sent)
      and is_new_pair(self, sent, model, new_size, slip.returned_on)
      and sent.replaces == slip.id
  }

  claim if replacements_are_explained(old @pairs) { replacements_are_explained(@pairs) }

  // The sale stays in its month, with its shopper, its length of window and its pairs.
  claim keeps_sale(old self, self)

  // One more pair has come back, and there's one more replacement if it's an exchange.
  claim if succeeds { count_back(@pairs) == count_back(old @pairs) + 1 }
  claim if succeeds {
    count_replacements(@pairs)
      == count_replacements(old @pairs) + if slip.exchanged_for is none { 0 } else { 1 }
  }

  // Of pairs that close together, the first is taken.
  claim if close_in_order(old @pairs) {
    after_one(@return_days, old @pairs, Parcel { model, size, slip })
      == if succeeds { some(@pairs) } else { none }
  }

  at = @pair_to_take_back(model, size, slip.returned_on) else fail @refusal(model, size)
  @pairs[at].returned = slip

  if slip.exchanged_for is some(new_size) {
    @pairs.push(Pair {
      model,
      size: new_size,
      sent_on: slip.returned_on,
      return_by: @last_day_to_return(slip.returned_on),
      replaces: slip.id,
    })
  }
}

// Pairs of one size can't be told apart. Choosing the one whose window closes first leaves the most
// time for the others to come back.
fn Order.pair_to_take_back(self, model: Str, size: Str, day: Date) -> Size? {
  claim (result is none) == not @pairs.any(pair => is_out(pair, model, size, day))
  claim if result is some(at) { at < @pairs.size and is_out(@pairs[at], model, size, day) }
  claim if result is some(at) { at < @pairs.size and closes_first(@pairs, @pairs[at], day) }
  claim if close_in_order(@pairs) {
    result == @pairs.find_where(pair => is_out(pair, model, size, day))
  }

  var best: Size? = none
  for at, pair in @pairs {
    if not pair.can_come_back(model, size, day) { continue }
    if best is some(other) and @pairs[other].return_by <= pair.return_by { continue }
    best = at
  }

  best
}

// Says why no pair of this model and size could come back, of those that have gone out so far.
fn Order.refusal(self, model: Str, size: Str) -> Refusal {
  if not @pairs.any(pair => pair.is_of(model, size)) { return :not_in_order }
  if @pairs.any(pair => pair.is_of(model, size) and pair.returned is none) {
    return :outside_window
  }

  :already_returned
}

// ## Matching returns to pairs
// Returns may be loaded in any order, and deleted again. So after each change, all of an order's
// are matched to its pairs afresh, from the earliest on.

// What came back in one return. It doesn't say which of the order's pairs of that size it was.
pub data Parcel { model: Text, size: Text, slip: Return }

// On one day exchanges go first, since a plain return may be of a replacement.
fn Parcel.turn(self) -> (Date, Bool) { (@slip.returned_on, @slip.exchanged_for is none) }

fn Pair.parcel(self) -> Parcel? { Parcel { model: @model, size: @size, slip: try @returned } }

// The returns on record. Exchanges are in the order of their replacements, so that those of one day
// stay in the order in which they were loaded.
pub fn Order.parcels(self) -> List<Parcel> {
  claim records_just(@pairs, result)
  claim are_listed_in_order(@pairs, result)

  var places = Map<Text, Int>()
  for at, pair in @pairs {
    invariant every id: Text {
      places.get(id) == @pairs[..at].find_last_where(each => each.replaces == id)
    }

    if pair.replaces is some(id) { places[id] = at }
  }

  listed =
    @pairs.filter_map(pair => pair.parcel()).sorted_by(parcel => places.get(parcel.slip.id) else 0)
  prove every id: Text {
    places.get(id) == @pairs.find_last_where(each => each.replaces == id)
  }

  prove every each in listed { place(@pairs, each) == (places.get(each.slip.id) else 0) }
  prove every j in 0..listed.size {
    every i in 0..j {
      place(@pairs, listed[i]) < place(@pairs, listed[j])
        or (place(@pairs, listed[i]) == place(@pairs, listed[j])
          and appears_before(held_by(@pairs), listed[i], listed[j]))
    }
  }

  proof parcels_follow_their_pairs(@pairs)
  listed
}

fn Order.pairs_as_sold(self) -> List<Pair> {
  @pairs.filter(pair => pair.replaces is none).map(pair => Pair { ..pair, returned: none })
}

fn in_turn(parcels: [Parcel]) -> List<Parcel> {
  claim is_put_in_turn(parcels, result)

  parcels.sorted_by(each => each.turn())
}

pub data Refused { parcel: Parcel, why: Refusal }

// Returns the order as it would be with just these returns, or fails at the first that has no pair.
fn Order.with_only(self, parcels: [Parcel]) -> Order {
  claim if succeeds {
    keeps_sale(self, result) and is_matched(result.pairs, parcels)
  }

  claim if succeeds and every_window_lasts(@pairs, @return_days) {
    every_window_lasts(result.pairs, @return_days)
  }

  claim if ordered_windows_run_from_sale(self) {
    after_all(@return_days, ordered(@pairs), in_turn(parcels))
      == if succeeds { some(result.pairs) } else { none }
  }

  var matched = Order { ..self, pairs: @pairs_as_sold() }
  queue = in_turn(parcels)
  for at, parcel in queue {
    invariant keeps_sale(self, matched) and is_matched(matched.pairs, queue[..at])
    invariant if every_window_lasts(@pairs, @return_days) {
      every_window_lasts(matched.pairs, @return_days)
    }

    // The loop applies the returns just as `after_all` does.
    invariant if ordered_windows_run_from_sale(self) {
      after_all(@return_days, ordered(@pairs), queue[..at]) == matched.pairs
    }

    proof if ordered_windows_run_from_sale(self) { is_next_step(self, queue, at, matched.pairs) }
    matched.take_back(parcel.model, parcel.size, parcel.slip) catch why {
      fail Refused { parcel, why }
    }
  }

  matched
}

// Records all of these returns, or refuses one of them and changes nothing.
pub fn Order.add_returns(edit self, new: [Parcel]) {
  claim if fails { self == old self }
  claim if succeeds { is_matched(@pairs, (old self).parcels() + new) }
  claim keeps_sale(old self, self)
  claim if every_window_lasts(old @pairs, @return_days) { every_window_lasts(@pairs, @return_days) }
  claim if succeeds and ordered_windows_run_from_sale(old self) {
    after_all(@return_days, ordered(@pairs), in_turn((old self).parcels() + new)) == @pairs
  }

  self = @with_only(@parcels() + new) catch stuck { fail @blame(new, stuck) }
}

// Says which of the new returns to refuse, given the first of all that found no pair.
fn Order.blame(self, new: [Parcel], stuck: Refused) -> Refused {
  Parcel { model, size, .. } = stuck.parcel
  if new.has(stuck.parcel) {
    // Matching stopped at this return, so `refusal` didn't see the replacements of later exchanges.
    // If the saved order has one in this size, it's the return's date that's wrong, and not its
    // size.
    is_sent_later = stuck.why is :not_in_order and @pairs.any(pair => pair.is_of(model, size))
    return Refused { ..stuck, why: if is_sent_later { :outside_window } else { stuck.why } }
  }

  // It's on record, so it had a pair until an earlier one of the new returns took that.
  rivals = new.filter(each => {
    each.model == model and each.size == size and each.turn() <= stuck.parcel.turn()
  })

  parcel = rivals.max_by(each => each.turn()) else panic("the returns on record all had pairs")
  Refused { parcel, why: :already_returned }
}

pub data ReplacementCameBack {}

// Forgets a return that was loaded by mistake, along with any replacement that it sent. That's
// refused if another return would be left without a pair.
pub fn Order.cancel_return(edit self, id: Str) {
  claim if fails { self == old self }
  claim if succeeds {
    is_matched(@pairs, (old self).parcels().filter(parcel => parcel.slip.id != id))
  }

  claim keeps_sale(old self, self)
  claim if every_window_lasts(old @pairs, @return_days) { every_window_lasts(@pairs, @return_days) }

  claim if ordered_windows_run_from_sale(old self) {
    after_all(
      @return_days,
      ordered(@pairs),
      in_turn((old self).parcels().filter(parcel => parcel.slip.id != id)),
    ) == if succeeds { some(@pairs) } else { none }
  }

  // Nothing is left of the return.
  claim if succeeds {
    every pair in @pairs { pair.replaces != id and pair.returned?.id != id }
  }

  self = @with_only(@parcels().filter(parcel => parcel.slip.id != id)) catch _ {
    fail ReplacementCameBack {}
  }
}

// ## Changing the window

pub data WindowTooShort {}

// Gives each pair this many days from when it went out. The returns are matched afresh, since other
// pairs may now have been out on their days. That's refused if one would be left without a pair.
pub fn Order.change_window(edit self, days: ReturnDays) {
  claim if fails { self == old self }
  claim if days == old @return_days { succeeds and self == old self }

  // Every pair has the new window, including replacements and those that have come back.
  claim if succeeds { @return_days == days }
  claim if succeeds and days != old @return_days {
    every_window_lasts(@pairs, days) and is_matched(@pairs, (old self).parcels())
  }

  // Whatever happens, no return is lost, made up or left outside its window.
  claim if (old self).parcels() returns saved { records_just(@pairs, saved) }
  claim if are_back_in_time(old @pairs) { are_back_in_time(@pairs) }

  // It's the same sale, with the window that it was loaded with still known.
  claim @id == old @id and @shopper == old @shopper and @sold_on == old @sold_on
  claim differ_only_in_window(ordered(old @pairs), ordered(@pairs))
  claim @window_as_loaded() == (old self).window_as_loaded()
  claim if ordered_windows_run_from_sale(old self) { ordered_windows_run_from_sale(self) }

  // Even matching afresh could change an order that an early version saved.
  if days == @return_days { return }

  var changed = Order { ..self, return_days: days, loaded_return_days: @window_as_loaded() }
  changed.pairs =
    @pairs.map(pair => Pair { ..pair, return_by: changed.last_day_to_return(pair.sent_on) })
  proof same_pairs_were_ordered(@pairs, changed.pairs)
  self = changed.with_only(@parcels()) catch _ { fail WindowTooShort {} }
}

spec fn differ_only_in_window(before: [Pair], after: [Pair]) -> Bool {
  after.size == before.size and every at in 0..before.size {
    after[at] == Pair { ..before[at], return_by: after[at].return_by }
  }
}

proof fn same_pairs_were_ordered(before: [Pair], after: [Pair]) {
  require differ_only_in_window(before, after)
  claim differ_only_in_window(ordered(before), ordered(after))

  if before.size > 0 {
    same_pairs_were_ordered(before[..before.size - 1], after[..after.size - 1])
  }
}

// ## What's proved about matching

// Whether the day, the shopper, the length of window and the pairs that were ordered are the same.
spec fn keeps_sale(before: Order, after: Order) -> Bool {
  after == Order { ..before, pairs: after.pairs } and ordered(after.pairs) == ordered(before.pairs)
}

spec fn ordered(pairs: [Pair]) -> [Pair] {
  pairs.filter(pair => pair.replaces is none).map(pair => Pair { ..pair, returned: none })
}

// Whether the pairs have just these returns, each inside its window, with one replacement for each
// exchange.
spec fn is_matched(pairs: [Pair], parcels: [Parcel]) -> Bool {
  records_just(pairs, parcels)
    and are_back_in_time(pairs)
    and first_to_close_come_back_first(pairs)
    and replacements_are_explained(pairs)
    and count_replacements(pairs) == parcels.count(each => each.slip.exchanged_for is not none)
}

spec fn holds(pair: Pair, parcel: Parcel) -> Bool {
  pair.model == parcel.model and pair.size == parcel.size and pair.returned == parcel.slip
}

// Whether each of these returns is on a pair of its own model and size, and no other is on any.
spec fn records_just(pairs: [Pair], parcels: [Parcel]) -> Bool {
  count_back(pairs) == parcels.size
    and parcels.all(parcel => pairs.any(pair => holds(pair, parcel)))
    and pairs.all(pair => pair.returned is none or parcels.any(parcel => holds(pair, parcel)))
}

spec fn are_back_in_time(pairs: [Pair]) -> Bool {
  every pair in pairs {
    if pair.returned is some(slip) { pair.sent_on <= slip.returned_on <= pair.return_by }
  }
}

// Whether no return passed over a like pair that was still out, and whose window closes sooner.
spec fn first_to_close_come_back_first(pairs: [Pair]) -> Bool {
  every back in pairs {
    every other in pairs {
      if back.returned is some(slip)
          and other.model == back.model
          and other.size == back.size
          and other.sent_on < slip.returned_on <= other.return_by
          and other.return_by < back.return_by {
        other.returned is some(earlier) and earlier.returned_on <= slip.returned_on
      }
    }
  }
}
