// Loads and deletes one order's returns in a random order, changes its window, and compares each
// answer with a search through every way to match the returns to pairs. The search only sees the
// window and the returns that are on record, so it can't depend on how they got there.
import json { Json }
import keys { KeyChecks }
import random { Rng }
import time { Date }
import server/scenarios
import ./scenes { Line, Sale, Slip, admin, boots, post_returns, sell, with_catalog }

with scenarios, Keys, KeyChecks = scenes.fake_keys()

const first_window = 6

// Days are counted from the sale.
fn date(day: Int) -> Text {
  "{Date { year: 2027, month: 1, day: 1 }.plus_days(day) else panic("that's a date")}"
}

data Event { id: Text, size: Int, day: Int, new_size: Int? }

fn Event.slip(self, order: Str) -> Slip {
  Slip {
    id: @id,
    order,
    size: "EU {@size}",
    returned_on: date(@day),
    exchanged_for: @new_size.map(size => "EU {size}"),
  }
}

data Shoe { size: Int, sent: Int, sent_by: Text? = none, back_on: Int? = none }

// Gives each event a shoe. The oldest shoe is tried first, and the others if that leads nowhere.
fn search(shoes: [Shoe], events: [Event], window: Int) -> List<Shoe>? {
  event = events.first() else return copy shoes
  for at, shoe in shoes {
    if shoe.size != event.size or shoe.back_on is not none or shoe.sent_by == event.id { continue }
    if not (shoe.sent <= event.day <= shoe.sent + window) { continue }

    var tried = copy shoes
    tried[at].back_on = event.day
    if search(tried, events[1..], window) is some(found) { return found }
  }

  none
}

// Returns what became of each shoe, or none if these events can't all have happened.
fn explain(ordered: [Int], events: [Event], window: Int) -> List<Shoe>? {
  by_day = events.sorted_by(event => event.day)
  replacements = by_day.filter_map(event => {
    event.new_size.map(size => Shoe { size, sent: event.day, sent_by: event.id })
  })

  search(ordered.map(size => Shoe { size, sent: 0 }) + replacements, by_day, window)
}

// Most pairs are in one size, so that there's often a choice between them.
fn random_size(edit rng: Rng) -> Int {
  if rng.below(4) == 0 { 41 } else { 42 }
}

// No two exchanges share a day, since those go by the order in which they're loaded.
fn random_events(edit rng: Rng, order: Str) -> List<Event> {
  var events = List<Event>()
  for number in 0..9 {
    day = rng.below(first_window + 4)
    is_free = not events.any(other => other.day == day and other.new_size is not none)
    new_size = if is_free and rng.below(3) > 0 { some(random_size(edit rng)) } else { none }
    events.push(Event { id: "{order}-{number}", size: random_size(edit rng), day, new_size })
  }

  events
}

data ShownReturn is Json { id: Text, returned_on: Text }
data ShownPair is Json { size: Text, return_by: Text, returned: ShownReturn? = none }

fn expect_order(order: Str, ordered: [Int], loaded: [Event], window: Int) {
  shoes = explain(ordered, loaded, window) else panic("only what's possible is loaded")
  shown = json.decode<List<ShownPair>>(admin().get("/orders/{order}").json_at("pairs"))
  expect shown.filter_map(pair => pair.returned?.id).sorted()
    == loaded.map(event => event.id).sorted()

  fates = shown.map(pair => "{pair.size} {pair.return_by} {pair.returned?.returned_on else "kept"}")
  expect fates.sorted()
    == shoes
      .map(shoe => {
        "EU {shoe.size} {date(shoe.sent + window)} {shoe.back_on.map(day => date(day)) else "kept"}"
      })
      .sorted()
}

fn load_and_delete(edit rng: Rng, order: Str) {
  ordered = List.filled_by(1 + rng.below(3), _ => random_size(edit rng))
  labels = ordered.map(size => "EU {size}")
  sell([Sale { ..boots(order, labels, date(0)), return_days: first_window }])

  var events = random_events(edit rng, order), loaded = List<Event>(), window = first_window
  for _ in 0..25 {
    if rng.below(4) == 0 {
      days = 1 + rng.below(first_window + 3)
      is_long_enough = explain(ordered, loaded, days) is not none
      expect scenes.put_window(order, days).status() == if is_long_enough { 200 } else { 409 }
      if is_long_enough { window = days }
      expect_order(order, ordered, loaded, window)
    }

    rng.shuffle(edit events)
    first = events[0]
    is_deletion = loaded.has(first)
    batch = events.filter(event => not loaded.has(event)).first_items(1 + rng.below(2))
    wanted = if is_deletion { loaded.filter(event => event != first) } else { loaded + batch }
    is_possible = explain(ordered, wanted, window) is not none

    if is_deletion {
      expect admin().delete("/returns/{first.id}").status() == if is_possible { 204 } else { 409 }
    } else {
      expect post_returns(batch.map(event => event.slip(order))).status()
        == if is_possible { 200 } else { 422 }
    }

    if is_possible { loaded = wanted }
    expect_order(order, ordered, loaded, window)
  }
}

test "returns are accepted just if they can all have happened, and only their dates match them up" (
  seed: u64,
) {
  set_time_limit(120s)
  var rng = random.new(seed)
  with_catalog(() => {
    for order in ["A", "B", "C"] { load_and_delete(edit rng, order) }
  })
}

// ## Undoing a load, or a change of window

fn random_model(edit rng: Rng) -> Text {
  if rng.below(3) == 0 { "clog" } else { "boot" }
}

fn sell_crowded_order(edit rng: Rng) {
  lines = List.filled_by(2 + rng.below(6), _ => Line {
    model: random_model(edit rng),
    size: "EU {random_size(edit rng)}",
  })

  sell([Sale { id: "A", sold_on: date(0), return_days: first_window, lines }])
}

// These share a few days, so that several exchanges and returns often tie. Their ids are in no
// order.
fn crowded_slip(edit rng: Rng, number: Int) -> Slip {
  Slip {
    id: "{rng.below(10)}-{number}",
    order: "A",
    model: random_model(edit rng),
    size: "EU {random_size(edit rng)}",
    returned_on: date([0, 2, 2, first_window, first_window + 2][rng.below(5)]),
    exchanged_for: if rng.below(2) == 0 { some("EU {random_size(edit rng)}") } else { none },
  }
}

test "deleting a return that was just loaded is accepted, and leaves the order exactly as it was" (
  seed: u64,
) {
  set_time_limit(120s)
  var rng = random.new(seed)
  with_catalog(() => {
    sell_crowded_order(edit rng)
    for number in 0..30 {
      before = admin().get("/orders/A").body
      new = crowded_slip(edit rng, number)
      status = post_returns([new]).status()
      expect status == 200 or status == 422
      if status == 200 { expect admin().delete("/returns/{new.id}").status() == 204 }
      expect admin().get("/orders/A").body == before

      if status == 200 and rng.below(3) > 0 { scenes.send_back([new]) }
    }
  })
}

test "a longer window is always accepted, and setting it back leaves the order exactly as it was" (
  seed: u64,
) {
  set_time_limit(120s)
  var rng = random.new(seed)
  with_catalog(() => {
    sell_crowded_order(edit rng)
    for number in 0..30 {
      status = post_returns([crowded_slip(edit rng, number)]).status()
      if status == 422 { continue }
      expect status == 200

      before = admin().get("/orders/A").body
      expect scenes.put_window("A", first_window + 1 + rng.below(3)).status() == 200
      expect scenes.put_window("A", first_window).body == before
    }
  })
}
