// The proof that deleting a return undoes loading it. Each change lists an order's returns and
// matches them afresh, so they may be applied in another order each time. But that only matters for
// "rivals", and those never change places.
part of order

// Deleting a return or an exchange that has just been loaded always works, and leaves the order
// exactly as it was. That's for any sale with any returns, since a load or a deletion always leaves
// an order as `with_only` gives it. The route refuses an id that's in use. Nothing calls this,
// since it's only here to be proved.
pub fn deleting_undoes_a_return(sale: Order, earlier: [Parcel], new: Parcel) -> Bool fails nothing {
  proved require ordered_windows_run_from_sale(sale),
    have_own_ids(earlier),
    earlier.all(each => each.slip.id != new.slip.id)
  claim result

  order = sale.with_only(earlier) catch _ { return true }
  var changed = copy order
  changed.add_returns([new]) catch _ { return true }

  // These are the lists that the first matching, the load and the deletion go through.
  spec days = sale.return_days
  spec sold = ordered(sale.pairs)
  first = in_turn(earlier)
  listed = order.parcels()
  with_new = order.parcels() + [new]
  second = in_turn(with_new)
  relisted = changed.parcels()
  rest = relisted.filter(parcel => parcel.slip.id != new.slip.id)
  third = in_turn(rest)

  prove is_unreturned(sold)
  prove ordered_windows_run_from_sale(order) and ordered_windows_run_from_sale(changed)
  prove ordered(order.pairs) == sold and ordered(changed.pairs) == sold
  proof ranks_itself(earlier)
  proof matching_keeps_rivals_in_order(days, sold, earlier, first, order.pairs, listed, earlier)
  proof a_new_one_ranks_last(listed, new, earlier)
  prove order.return_days == days and changed.return_days == days
  proof matching_keeps_rivals_in_order(
    days, sold, with_new, second, changed.pairs, relisted, earlier,
  )
  proof the_rest_stay_in_order(relisted, new.slip.id, earlier)
  proof sorting_keeps_rivals_in_order(earlier, first, earlier)
  proof the_rest_are_the_earlier(earlier, listed, new, relisted)
  proof permutation_has_same(first, third)
  proof only_rivals_matter(days, sold, first, third, earlier)

  changed.cancel_return(new.slip.id) catch _ { return false }
  changed == order
}

spec fn have_own_ids(parcels: [Parcel]) -> Bool {
  every j in 0..parcels.size {
    every i in 0..j { parcels[i].slip.id != parcels[j].slip.id }
  }
}

// ## Matching, as a function of the returns in the order in which they're applied

// Returns the pairs once these returns have been applied, or none if one of them finds no pair.
spec fn after_all(days: ReturnDays, sold: [Pair], parcels: [Parcel]) -> [Pair]? {
  last = parcels.last() else return sold
  after_one(days, try after_all(days, sold, parcels[..parcels.size - 1]), last)
}

// While windows close in the order of the pairs, the first that fits is the one that closes first.
spec fn after_one(days: ReturnDays, pairs: [Pair], parcel: Parcel) -> [Pair]? {
  at = try pairs.find_where(pair => comes_back(pair, parcel))
  pairs.with_item_at(at, Pair { ..pairs[at], returned: parcel.slip }) + replacements(days, parcel)
}

spec fn comes_back(pair: Pair, parcel: Parcel) -> Bool {
  is_out(pair, parcel.model, parcel.size, parcel.slip.returned_on)
}

spec fn is_exchange(parcel: Parcel) -> Bool { parcel.slip.exchanged_for is not none }

spec fn replacements(days: ReturnDays, parcel: Parcel) -> [Pair] {
  Return { id, returned_on, exchanged_for, .. } = parcel.slip
  size = exchanged_for else return []
  return_by = last_day(days, returned_on)
  [Pair { model: parcel.model, size, sent_on: returned_on, return_by, replaces: id }]
}

// The code panics where this gives the calendar's last day.
spec fn last_day(days: ReturnDays, sent_on: Date) -> Date {
  claim result.day_number() == min(sent_on.day_number() + days, 2_932_896)

  sent_on.plus_days(days) else Date { year: 9999, month: 12, day: 31 }
}

spec fn is_unreturned(sold: [Pair]) -> Bool {
  every pair in sold { pair.replaces is none and pair.returned is none }
}

spec fn close_in_order(pairs: [Pair]) -> Bool {
  every j in 0..pairs.size {
    every i in 0..j { pairs[i].return_by <= pairs[j].return_by }
  }
}

proof fn windows_close_in_order(order: Order, parcels: [Parcel], pairs: [Pair]) {
  require ordered_windows_run_from_sale(order), are_in_turn(parcels)
  require after_all(order.return_days, ordered(order.pairs), parcels) == pairs
  claim close_in_order(pairs)
  claim every pair in pairs {
    order.sold_on <= pair.sent_on
      and pair.return_by == last_day(order.return_days, pair.sent_on)
      and (pair.sent_on == order.sold_on
        or (parcels.last() is some(last) and pair.sent_on <= last.slip.returned_on))
  }

  last = parcels.last() else return
  rest = parcels[..parcels.size - 1]
  before = after_all(order.return_days, ordered(order.pairs), rest) else return
  windows_close_in_order(order, rest, before)
  at = before.find_where(pair => comes_back(pair, last)) else return
  prove order.sold_on <= before[at].sent_on <= last.slip.returned_on
  prove every pair in before { pair.sent_on <= last.slip.returned_on }
  prove every pair in before {
    pair.return_by <= last_day(order.return_days, last.slip.returned_on)
  }

  prove every i in 0..before.size {
    pairs[i].sent_on == before[i].sent_on and pairs[i].return_by == before[i].return_by
  }
}

// What each turn of the loop in `with_only` needs.
proof fn is_next_step(order: Order, queue: [Parcel], at: Int, pairs: [Pair]) {
  require ordered_windows_run_from_sale(order), are_in_turn(queue), 0 <= at < queue.size
  require after_all(order.return_days, ordered(order.pairs), queue[..at]) == pairs
  claim close_in_order(pairs)
  claim after_all(order.return_days, ordered(order.pairs), queue[..at + 1])
    == after_one(order.return_days, pairs, queue[at])
  claim if after_one(order.return_days, pairs, queue[at]) is none {
    after_all(order.return_days, ordered(order.pairs), queue) is none
  }

  windows_close_in_order(order, queue[..at], pairs)
}

// ## Only the order of rivals matters

// Whether the two have the same turn, and it may matter which is applied first. Exchanges'
// replacements are listed in that order, and plain returns in one size compete for its pairs.
spec fn are_rivals(a: Parcel, b: Parcel) -> Bool {
  a.slip.returned_on == b.slip.returned_on
    and is_exchange(a) == is_exchange(b)
    and (is_exchange(a) or (a.model == b.model and a.size == b.size))
}

spec fn goes_first(a: Parcel, b: Parcel) -> Bool {
  a.slip.returned_on < b.slip.returned_on
    or (a.slip.returned_on == b.slip.returned_on and is_exchange(a) and not is_exchange(b))
}

spec fn are_in_turn(parcels: [Parcel]) -> Bool {
  every j in 0..parcels.size {
    every i in 0..j { not goes_first(parcels[j], parcels[i]) }
  }
}

// A return that isn't among those loaded ranks after all of them.
spec fn rank(loaded: [Parcel], parcel: Parcel) -> Int {
  opaque
  loaded.find(parcel) else loaded.size
}

// Whether any two rivals are in the order in which they were loaded.
spec fn are_ranked(parcels: [Parcel], loaded: [Parcel]) -> Bool {
  every j in 0..parcels.size {
    every i in 0..j {
      if are_rivals(parcels[i], parcels[j]) { rank(loaded, parcels[i]) < rank(loaded, parcels[j]) }
    }
  }
}

spec fn are_apart(a: Parcel, b: Parcel) -> Bool {
  not is_exchange(a) and not is_exchange(b) and (a.model != b.model or a.size != b.size)
}

spec fn after_two(days: ReturnDays, pairs: [Pair], a: Parcel, b: Parcel) -> [Pair]? {
  after_one(days, try after_one(days, pairs, a), b)
}

proof fn two_can_swap(days: ReturnDays, pairs: [Pair], a: Parcel, b: Parcel) {
  require are_apart(a, b)
  claim after_two(days, pairs, a, b) == after_two(days, pairs, b, a)

  if after_one(days, pairs, a) is some(next) {
    prove next.find_where(pair => comes_back(pair, b))
      == pairs.find_where(pair => comes_back(pair, b))
  }

  if after_one(days, pairs, b) is some(next) {
    prove next.find_where(pair => comes_back(pair, a))
      == pairs.find_where(pair => comes_back(pair, a))
  }
}

proof fn one_can_go_last(days: ReturnDays, sold: [Pair], parcels: [Parcel], at: Int) {
  require 0 <= at < parcels.size
  require every later in at + 1..parcels.size { are_apart(parcels[at], parcels[later]) }
  claim after_all(days, sold, parcels)
    == if after_all(days, sold, parcels.without(at)) is some(pairs) {
      after_one(days, pairs, parcels[at])
    } else {
      none
    }

  last = parcels.size - 1
  if at == last { return }

  one_can_go_last(days, sold, parcels[..last], at)
  if after_all(days, sold, parcels[..last].without(at)) is some(pairs) {
    two_can_swap(days, pairs, parcels[at], parcels[last])
  }
}

spec fn have_same(a: [Parcel], b: [Parcel]) -> Bool {
  (every each in a { b.has(each) }) and every each in b { a.has(each) }
}

proof fn permutation_has_same(a: [Parcel], b: [Parcel]) {
  require is_permutation(a, b)
  claim have_same(a, b)
}

proof fn only_rivals_matter(
  days: ReturnDays,
  sold: [Pair],
  a: [Parcel],
  b: [Parcel],
  loaded: [Parcel],
) {
  require are_in_turn(a),
    are_in_turn(b),
    are_ranked(a, loaded),
    are_ranked(b, loaded),
    have_same(a, b)
  claim after_all(days, sold, a) == after_all(days, sold, b)

  if a.size == 0 { return }

  last = a.size - 1
  at = b.find(a[last]) else return
  one_can_go_last(days, sold, b, at)

  only_rivals_matter(days, sold, a[..last], b.without(at), loaded)
}

// ## Rivals stay in order, from one matching to the next

// What `in_turn` returns.
spec fn is_put_in_turn(parcels: [Parcel], queue: [Parcel]) -> Bool {
  is_permutation(queue, parcels) and are_in_turn(queue) and every j in 0..queue.size {
    every i in 0..j {
      if are_rivals(queue[i], queue[j]) { appears_before(parcels, queue[i], queue[j]) }
    }
  }
}

// What `parcels` returns: by the place of their replacements, and then of their own pairs.
spec fn are_listed_in_order(pairs: [Pair], listed: [Parcel]) -> Bool {
  is_permutation(listed, held_by(pairs)) and every j in 0..listed.size {
    every i in 0..j {
      place(pairs, listed[i]) < place(pairs, listed[j])
        or (place(pairs, listed[i]) == place(pairs, listed[j])
          and is_held_before(pairs, listed[i], listed[j]))
    }
  }
}

spec fn place(pairs: [Pair], parcel: Parcel) -> Int {
  pairs.find_last_where(pair => pair.replaces == parcel.slip.id) else 0
}

spec fn held_by(pairs: [Pair]) -> [Parcel] { pairs.filter_map(pair => pair.parcel()) }

spec fn is_held(pair: Pair, parcels: [Parcel]) -> Bool {
  if pair.parcel() is some(parcel) { parcels.has(parcel) } else { true }
}

spec fn is_held_before(pairs: [Pair], a: Parcel, b: Parcel) -> Bool {
  any j in 0..pairs.size {
    pairs[j].parcel() == b and any i in 0..j { pairs[i].parcel() == a }
  }
}

proof fn parcels_follow_their_pairs(pairs: [Pair]) {
  claim every each in held_by(pairs) {
    any i in 0..pairs.size { pairs[i].parcel() == each }
  }

  claim every j in 0..held_by(pairs).size {
    every i in 0..j { is_held_before(pairs, held_by(pairs)[i], held_by(pairs)[j]) }
  }

  last = pairs.last() else return
  rest = pairs[..pairs.size - 1]
  parcels_follow_their_pairs(rest)
  prove held_by(pairs) == held_by(rest) + held_by([last])
}

proof fn each_is_held_once(days: ReturnDays, sold: [Pair], parcels: [Parcel], pairs: [Pair]) {
  require is_unreturned(sold), after_all(days, sold, parcels) == pairs
  claim is_permutation(held_by(pairs), parcels)

  last = parcels.last() else return
  rest = parcels[..parcels.size - 1]
  before = after_all(days, sold, rest) else return
  each_is_held_once(days, sold, rest, before)
  at = before.find_where(pair => comes_back(pair, last)) else return
  prove before == before[..at] + [before[at]] + before[at + 1..]
  prove held_by(before) == held_by(before[..at]) + held_by(before[at + 1..])
  prove pairs == before[..at] + [pairs[at]] + before[at + 1..] + replacements(days, last)
  prove held_by(pairs) == held_by(before[..at]) + [last] + held_by(before[at + 1..])
  prove parcels == rest + [last]
}

proof fn exchanges_stay_in_order(days: ReturnDays, sold: [Pair], parcels: [Parcel], pairs: [Pair]) {
  require is_unreturned(sold), have_own_ids(parcels), after_all(days, sold, parcels) == pairs
  claim every pair in pairs {
    if pair.replaces is some(id) {
      any each in parcels { is_exchange(each) and each.slip.id == id }
    }
  }

  claim every j in 0..parcels.size {
    every i in 0..j {
      if is_exchange(parcels[i]) and is_exchange(parcels[j]) {
        place(pairs, parcels[i]) < place(pairs, parcels[j])
      }
    }
  }

  last = parcels.last() else return
  rest = parcels[..parcels.size - 1]
  before = after_all(days, sold, rest) else return
  exchanges_stay_in_order(days, sold, rest, before)
  prove if is_exchange(last) {
    pairs[before.size].replaces == last.slip.id and place(pairs, last) == before.size
  }

  prove every i in 0..rest.size {
    place(pairs, rest[i]) == place(before, rest[i]) < before.size
  }
}

proof fn plain_returns_stay_in_order(
  days: ReturnDays,
  sold: [Pair],
  parcels: [Parcel],
  pairs: [Pair],
  loaded: [Parcel],
) {
  require is_unreturned(sold), are_ranked(parcels, loaded), after_all(days, sold, parcels) == pairs
  claim every pair in pairs { is_held(pair, parcels) }
  claim every j in 0..pairs.size {
    every i in 0..j {
      if pairs[j].parcel() is some(b) { not comes_back(pairs[i], b) }
    }
  }

  claim every j in 0..pairs.size {
    every i in 0..j {
      if pairs[j].parcel() is some(b)
          and pairs[i].parcel() is some(a)
          and are_rivals(a, b)
          and not is_exchange(a) {
        rank(loaded, a) < rank(loaded, b)
      }
    }
  }

  last = parcels.last() else return
  rest = parcels[..parcels.size - 1]
  before = after_all(days, sold, rest) else return
  plain_returns_stay_in_order(days, sold, rest, before, loaded)
  at = before.find_where(pair => comes_back(pair, last)) else return
  prove pairs[at].parcel() == last
  prove every i in 0..pairs.size {
    i == at or if i < before.size { pairs[i] == before[i] } else { pairs[i].returned is none }
  }

  prove every each in rest {
    if are_rivals(each, last) { rank(loaded, each) < rank(loaded, last) }
  }
}

proof fn sorting_keeps_rivals_in_order(parcels: [Parcel], queue: [Parcel], loaded: [Parcel]) {
  require is_put_in_turn(parcels, queue), are_ranked(parcels, loaded)
  claim are_ranked(queue, loaded)
}

// The `given` returns are sorted into a `queue`, applied to the `pairs`, and `listed` again.
proof fn matching_keeps_rivals_in_order(
  days: ReturnDays,
  sold: [Pair],
  given: [Parcel],
  queue: [Parcel],
  pairs: [Pair],
  listed: [Parcel],
  loaded: [Parcel],
) {
  require is_unreturned(sold),
    have_own_ids(given),
    are_ranked(given, loaded),
    is_put_in_turn(given, queue)
  require after_all(days, sold, queue) == pairs, are_listed_in_order(pairs, listed)
  claim are_ranked(listed, loaded) and is_permutation(listed, given)

  sorting_keeps_rivals_in_order(given, queue, loaded)
  each_is_held_once(days, sold, queue, pairs)
  prove is_permutation(listed, queue)
  exchanges_stay_in_order(days, sold, queue, pairs)
  plain_returns_stay_in_order(days, sold, queue, pairs, loaded)
  prove every each in queue {
    if not is_exchange(each) { place(pairs, each) == 0 }
  }

  prove every each in listed { queue.has(each) }
}

proof fn ranks_itself(loaded: [Parcel]) {
  require have_own_ids(loaded)
  claim are_ranked(loaded, loaded)
}

proof fn a_new_one_ranks_last(listed: [Parcel], new: Parcel, loaded: [Parcel]) {
  require have_own_ids(loaded), every each in loaded { each.slip.id != new.slip.id }
  require are_ranked(listed, loaded), is_permutation(listed, loaded)
  claim are_ranked(listed + [new], loaded) and have_own_ids(listed + [new])
}

proof fn the_rest_stay_in_order(listed: [Parcel], id: Str, loaded: [Parcel]) {
  require are_ranked(listed, loaded)
  claim are_ranked(listed.filter(each => each.slip.id != id), loaded)
}

proof fn the_rest_are_the_earlier(
  earlier: [Parcel],
  listed: [Parcel],
  new: Parcel,
  relisted: [Parcel],
) {
  require is_permutation(listed, earlier), is_permutation(relisted, listed + [new])
  require every each in earlier { each.slip.id != new.slip.id }
  claim is_permutation(relisted.filter(each => each.slip.id != new.slip.id), earlier)
}
