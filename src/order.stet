// An order and the pairs that went out for it. Nothing here reads the database or the clock.
import json { Json }
import sql { Row }
import time { Date }

pub type ReturnDays = Int where 1 <= it <= 3650

pub type Reason = too_small | too_large | changed_mind | damaged | wrong_item | other
pub Reason is Json
pub Reason is Row

// A return is always of one pair. It's an exchange if another pair went out in its place.
pub data Return is Json { id: Text, reason: Reason, returned_on: Date, exchanged_for: Text? = none }

pub data Pair is Json {
  model: Text,
  size: Text,  // its name on the model's chart
  sent_on: Date,
  return_by: Date,         // the last day of its return window
  replaces: Text? = none,  // the id of the exchange that sent it, if it wasn't ordered
  returned: Return? = none,
}

pub data Order is Json {
  id: Text,
  shopper: Text,
  sold_on: Date,
  return_days: ReturnDays,
  pairs: List<Pair> = [],
}

fn Order.last_day_to_return(self, sent_on: Date) -> Date {
  claim result.day_number() == sent_on.day_number() + @return_days

  sent_on.plus_days(@return_days) else panic("no pair is sent in the far future")
}

// Whether the pair went out on that day, has the order's window from then, and hasn't come back.
spec fn is_new_pair(order: Order, pair: Pair, model: Str, size: Str, day: Date) -> Bool {
  pair.model == model
    and pair.size == size
    and pair.sent_on == day
    and pair.return_by.day_number() == day.day_number() + order.return_days
    and pair.returned is none
}

pub fn Order.sell(edit self, model: Str, size: Str) {
  // One pair is added, which goes out on the day of the sale, and nothing else changes.
  claim @pairs.last() is some(sold)
    and self == Order { ..old self, pairs: @pairs }
    and @pairs == old @pairs + [sold]
    and is_new_pair(self, sold, model, size, @sold_on)
    and sold.replaces is none
  claim if replacements_are_explained(old @pairs) { replacements_are_explained(@pairs) }

  @pairs.push(Pair { model, size, sent_on: @sold_on, return_by: @last_day_to_return(@sold_on) })
}

// Whether the two record the same sale, however its lines were ordered or split.
pub fn Order.is_same_sale(self, other: Order) -> Bool {
  @shopper == other.shopper
    and @sold_on == other.sold_on
    and @return_days == other.return_days
    and @pairs_ordered() == other.pairs_ordered()
}

fn Order.pairs_ordered(self) -> List<(Text, Text)> {
  @pairs.filter(pair => pair.replaces is none).map(pair => (pair.model, pair.size)).sorted()
}

// ## Returns

pub table Refusal  | message: Literal {
  not_in_order     | "no pair of that model and size went out for the order"
  already_returned | "every pair of that model and size has already come back"
  outside_window   | "that day isn't inside the pair's return window"
}

fn Pair.is_of(self, model: Str, size: Str) -> Bool { @model == model and @size == size }

fn Pair.can_come_back(self, model: Str, size: Str, day: Date) -> Bool {
  @is_of(model, size) and @returned is none and @sent_on <= day <= @return_by
}

spec fn is_out(pair: Pair, model: Str, size: Str, day: Date) -> Bool {
  pair.model == model
    and pair.size == size
    and pair.returned is none
    and not (day < pair.sent_on)
    and not (pair.return_by < day)
}

// Whether no pair of the same kind that could come back that day has less time left.
spec fn closes_first(pairs: [Pair], chosen: Pair, day: Date) -> Bool {
  every pair in pairs {
    if is_out(pair, chosen.model, chosen.size, day) { not (pair.return_by < chosen.return_by) }
  }
}

// Whether each replacement was sent by an exchange that's on record, so that none swells the rates.
spec fn replacements_are_explained(pairs: [Pair]) -> Bool {
  every sent in pairs {
    if sent.replaces is not none {
      any back in pairs { was_exchanged_for(back, sent) }
    }
  }
}

spec fn was_exchanged_for(back: Pair, sent: Pair) -> Bool {
  back.returned is some(slip)
    and sent.replaces == slip.id
    and sent.model == back.model
    and slip.exchanged_for == sent.size
    and sent.sent_on == slip.returned_on
}

// Records that a pair of this model and size came back, and sends the replacement if it's an
// exchange.
pub fn Order.take_back(edit self, model: Str, size: Str, slip: Return) {
  // It's accepted just if such a pair is still out, and the day is inside its window.
  claim succeeds == (old @pairs).any(pair => is_out(pair, model, size, slip.returned_on))
  claim if fails { self == old self }

  // Of those, one whose window closes first comes back. The rest stay as they were, so no return is
  // ever overwritten.
  claim if succeeds {
    any at in 0..(old @pairs).size {
      is_out((old @pairs)[at], model, size, slip.returned_on)
        and closes_first(old @pairs, (old @pairs)[at], slip.returned_on)
        and @pairs[at] == Pair { ..(old @pairs)[at], returned: slip }
        and every other in 0..(old @pairs).size {
          other == at or @pairs[other] == (old @pairs)[other]
        }
    }
  }

  // Only an exchange sends another pair.
  claim if succeeds {
    @pairs.size == (old @pairs).size + if slip.exchanged_for is none { 0 } else { 1 }
  }

  // That's the same model in the size that was asked for, with a whole window from the day of the
  // exchange, and it names the exchange that sent it.
  claim if succeeds and slip.exchanged_for is some(new_size) {
    @pairs.last() is some(sent)
      and is_new_pair(self, sent, model, new_size, slip.returned_on)
      and sent.replaces == slip.id
  }

  claim if replacements_are_explained(old @pairs) { replacements_are_explained(@pairs) }

  // The sale stays in its month, with its shopper and its length of window.
  claim self == Order { ..old self, pairs: @pairs }

  at = @pair_to_take_back(model, size, slip.returned_on) else fail @refusal(model, size)
  @pairs[at].returned = slip

  if slip.exchanged_for is some(new_size) {
    @pairs.push(Pair {
      model,
      size: new_size,
      sent_on: slip.returned_on,
      return_by: @last_day_to_return(slip.returned_on),
      replaces: slip.id,
    })
  }
}

// Pairs of one size can't be told apart. Choosing the one whose window closes first leaves the most
// time for the others to come back.
fn Order.pair_to_take_back(self, model: Str, size: Str, day: Date) -> Size? {
  claim (result is none) == not @pairs.any(pair => is_out(pair, model, size, day))
  claim if result is some(at) { at < @pairs.size and is_out(@pairs[at], model, size, day) }
  claim if result is some(at) { at < @pairs.size and closes_first(@pairs, @pairs[at], day) }

  var best: Size? = none
  for at, pair in @pairs {
    if not pair.can_come_back(model, size, day) { continue }
    if best is some(other) and @pairs[other].return_by <= pair.return_by { continue }
    best = at
  }

  best
}

// Says why no pair of this model and size could come back.
fn Order.refusal(self, model: Str, size: Str) -> Refusal {
  if not @pairs.any(pair => pair.is_of(model, size)) { return :not_in_order }
  if @pairs.any(pair => pair.is_of(model, size) and pair.returned is none) {
    return :outside_window
  }

  :already_returned
}

pub data ReplacementCameBack {}

spec fn has_return(pair: Pair, id: Str) -> Bool { pair.returned is some(slip) and slip.id == id }

spec fn without_return(pair: Pair, id: Str) -> Pair {
  if has_return(pair, id) { Pair { ..pair, returned: none } } else { pair }
}

// Forgets a return that was loaded by mistake, along with any replacement that it sent.
pub fn Order.cancel_return(edit self, id: Str) {
  // It's refused just if the replacement has come back, and then nothing changes.
  claim fails == any pair in old @pairs { pair.replaces == id and pair.returned is not none }
  claim if fails { self == old self }

  // The replacement goes, the pair that came back is out again, and all else stays, in its order.
  claim if succeeds {
    @pairs == (old @pairs).filter(pair => pair.replaces != id).map(pair => without_return(pair, id))
  }

  claim self == Order { ..old self, pairs: @pairs }

  // Nothing is left of the return.
  claim if succeeds {
    every pair in @pairs { pair.replaces != id and not has_return(pair, id) }
  }

  claim if replacements_are_explained(old @pairs) { replacements_are_explained(@pairs) }

  // No other return is lost, and nor is a pair that was ordered.
  claim every pair in old @pairs {
    if pair.returned is not none and not has_return(pair, id) { @pairs.has(pair) }
  }

  claim @pairs.count(pair => pair.replaces is none)
    == (old @pairs).count(pair => pair.replaces is none)

  if @pairs.any(pair => pair.replaces == id and pair.returned is not none) {
    fail ReplacementCameBack {}
  }

  @pairs.retain(pair => pair.replaces != id)
  for edit pair in @pairs {
    if pair.returned?.id == id { pair.returned = none }
  }
}

// Deleting a return or an exchange that has just been loaded always works, and leaves the order
// exactly as it was. Nothing calls this, since it's only here to be proved.
pub fn deleting_undoes_a_return(order: Order, model: Str, size: Str, slip: Return) -> Bool
    fails nothing {
  claim result

  // The route refuses an id that's in use.
  if order.pairs.any(pair => pair.returned?.id == slip.id or pair.replaces == slip.id) {
    return true
  }

  var changed = copy order
  changed.take_back(model, size, slip) catch _ { return true }

  // Forgetting the return restores each of the original pairs, and none of those is dropped.
  spec taken = changed.pairs
  spec sold = order.pairs.size
  prove every at in 0..sold {
    taken[at].replaces != slip.id and without_return(taken[at], slip.id) == order.pairs[at]
  }

  prove taken[..sold].filter(pair => pair.replaces != slip.id) == taken[..sold]
  changed.cancel_return(slip.id) catch _ { return false }
  changed == order
}
