// Which changes of a chart, and moves of a model, are refused because of the saved records.
import keys { KeyChecks }
import random { Rng }
import tasks
import server/scenarios { Reply }
import ./scenes {
  Line, Sale, Slip, admin, advice_on, boots, exchange, outcome, post_orders, post_returns,
  put_chart, put_model, put_window, refusal, sell, send_back, slip, votes_on, with_catalog,
  with_chart,
}

with scenarios, Keys, KeyChecks = scenes.fake_keys()

// ## A sold size keeps its name

const without_42: Str = "EU 41, US 9=EU 42"
const with_42: Str = "EU 42=UK 8"

test "a size that has been sold stays on its model's chart" {
  with_catalog(() => {
    sell([boots("A", ["EU 42"])])
    expect put_chart("men", without_42).text_at("code") == "size_sold"
    expect put_chart("men", with_42).status() == 200

    expect put_chart("new", without_42).status() == 200
    expect put_model("boot", "acme", chart: "new").text_at("code") == "size_sold"
    expect put_chart("new", with_42).status() == 200
    expect put_model("boot", "acme", chart: "new").status() == 200

    // The sale has moved to the new chart, along with its model.
    expect put_chart("new", without_42).text_at("code") == "size_sold"
    expect put_chart("men", without_42).status() == 200
  })
}

test "when a size is sold and dropped at once, only one of those happens" {
  with_catalog(() => {
    statuses = tasks.map_index(2, i => {
      if i == 0 { return post_orders([boots("A", ["EU 45"])]).status() }
      put_chart("men", with_42).status()
    })

    expect statuses == [200, 409] or statuses == [422, 200]
  })
}

test "a size can be dropped once its last pair has been deleted" {
  with_catalog(() => {
    sell([boots("A", ["EU 42"]), boots("B", ["EU 41"])])
    send_back([exchange("B", "EU 41", "EU 42")])

    (first, last) = each(("/orders/A", "/returns/B-41"), ("/returns/B-41", "/orders/A"))
    expect admin().delete(first).status() == 204
    expect put_chart("men", without_42).text_at("code") == "size_sold"
    expect admin().delete(last).status() == 204
    expect put_chart("men", without_42).status() == 200
  })
}

test "when a size's orders are deleted and loaded at once, it's sold just if one is left" {
  set_time_limit(120s)
  is_sold_again = each(false, true)
  with_catalog(() => {
    sell([boots("0", ["EU 42"]), boots("1", ["EU 42"])])
    simulate(only: [], () => {
      _ = tasks.map_index(3, i => {
        if i < 2 {
          expect admin().delete("/orders/{i}").status() == 204
        } else if is_sold_again {
          sell([boots("2", ["EU 42"])])
        }
      })
    })

    expect put_chart("men", without_42).status() == if is_sold_again { 409 } else { 200 }
  })
}

test "when a size is sold as its model moves to a chart without it, only one of those happens" {
  set_time_limit(120s)
  with_catalog(() => {
    expect put_chart("new", with_42).status() == 200
    statuses = simulate(only: [], () => tasks.map_index(2, i => {
      if i == 0 { return post_orders([boots("A", ["EU 45"])]).status() }
      put_model("boot", "acme", chart: "new").status()
    }))

    expect statuses == [200, 409] or statuses == [422, 200]
  })
}

// ## A used label keeps its size

const three_sizes: Str = "EU 41=US 8, EU 42=US 9, EU 43=US 10"
const shifted: Str = "EU 41, EU 42=US 8, EU 43=US 9"

test "neither a new chart nor a move to another can reverse a vote" {
  with_chart(three_sizes, () => {
    sale = boots("A", ["US 8", "US 9"])
    sell([sale])
    before = admin().get("/charts/men").body

    expect outcome(put_chart("men", shifted)) == "409 label_used"
    dropped = put_chart("men", "EU 41, EU 42=US 9, EU 43=US 10")
    expect outcome(dropped) == "409 label_used" and dropped.text_at("error").contains("US 8")
    expect admin().get("/charts/men").body == before

    expect outcome(put_chart("brand", shifted)) == "ok"
    expect outcome(put_model("boot", "zenith", chart: "brand")) == "409 label_used"
    expect admin().get("/models/boot").body
      == `{"id":"boot","name":"The boot","supplier":"acme","chart":"men"}`

    expect post_orders([sale]).body == `{"added":0,"unchanged":1}`
    send_back([slip("A", "US 8")])
    expect votes_on("boot") == (1, 0, 0)
  })
}

test "a label can be corrected if no saved order was loaded by it" {
  with_chart(three_sizes, () => {
    sell([boots("A", ["US 8"]), boots("B", ["EU 42"])])
    expect post_orders([boots("B", ["US 9"])]).int_at("unchanged") == 1
    expect outcome(put_chart("men", "EU 41=US 8=UK 7, EU 42, EU 43=US 9")) == "ok"
    expect outcome(put_chart("men", "EU 42, EU 43")) == "409 size_sold"

    expect admin().delete("/orders/A").status() == 204
    expect outcome(put_chart("men", "EU 41, EU 42=US 8, EU 43")) == "ok"
  })
}

test "an exchange holds the label of its new size, until it's deleted" {
  with_chart(three_sizes, () => {
    sell([boots("A", ["EU 41"])])
    send_back([exchange("A", "EU 41", "US 9")])
    without_us_9 = "EU 41=US 8, EU 42, EU 43=US 10"
    expect outcome(put_chart("men", without_us_9)) == "409 label_used"

    expect admin().delete("/returns/A-41").status() == 204
    expect outcome(put_chart("men", without_us_9)) == "ok"
  })
}

test "an exchange holds its size and label through a change of window, until its order is deleted" {
  with_chart("9=US 9, 10=US 10, 11=US 11", () => {
    sell([boots("A", ["9"], "2026-03-01")])
    send_back([exchange("A", "9", "US 10", "2026-03-08")])
    expect put_window("A", 45).status() == 200

    expect outcome(put_chart("men", "9=US 9, 11=US 11")) == "409 size_sold"
    expect refusal(put_chart("men", "9, 10, 11")) == "409 label_used US 10"

    expect admin().delete("/orders/A").status() == 204
    expect outcome(put_chart("men", "11")) == "ok"
  })
}

test "a record from before labels were kept counts as loaded by its sizes' names" {
  scenes.with_old_database(() => {
    expect post_orders([boots("A", ["US 8", "US 9"])]).int_at("unchanged") == 1
    expect outcome(put_chart("men", shifted)) == "ok"
    expect outcome(put_chart("men", "EU 42, EU 43")) == "409 size_sold"
  })
}

test "when a label is used and moved at once, the order means what the chart then says" {
  set_time_limit(120s)
  with_chart(three_sizes, () => {
    sale = boots("A", ["US 8"])
    is_move = each(false, true)
    expect outcome(put_chart("brand", shifted)) == "ok"
    outcomes = simulate(only: [], () => tasks.map_index(2, i => {
      if i == 0 { return outcome(post_orders([sale])) }
      outcome(if is_move { put_model("boot", "acme", "brand") } else { put_chart("men", shifted) })
    }))

    size = admin().get("/orders/A").text_at("pairs.0.size")
    expect (outcomes == ["ok", "409 label_used"] and size == "EU 41")
      or (outcomes == ["ok", "ok"] and size == "EU 42")
  })
}

// ## Sold sizes keep their order

test "a chart that's out of order only reverses the advice if staff ask for that" {
  with_chart("8, 9, 9.5*, 10, 11", () => {
    sell(List.filled_by(10, i => boots("A{i}-1", ["9"])))
    send_back(List.filled_by(10, i => exchange("A{i}-1", "9", "10")))

    (as_text, before) = ("10, 11, 8, 9, 9.5*", admin().get("/charts/men").body)
    expect outcome(put_chart("men", as_text)) == "409 sizes_rearranged"
    expect admin().get("/charts/men").body == before and advice_on("boot") == "size_up 1"

    expect outcome(put_chart("new", as_text)) == "ok"
    expect outcome(put_model("boot", "acme", "new")) == "409 sizes_rearranged"
    expect advice_on("boot") == "size_up 1"

    expect outcome(put_chart("men", "11, 9, 9.5*, 10, 8")) == "ok"
    expect advice_on("boot") == "size_up 1"

    expect put_chart("men", as_text, rearrange: true).body == admin().get("/charts/new").body
    expect advice_on("boot") == "size_down 3"
    expect outcome(admin().put("/charts/men", before)) == "409 sizes_rearranged"
    for rearrange in [false, true] {
      expect outcome(put_chart("men", "11, 9, 8", rearrange)) == "409 size_sold"
    }

    expect outcome(put_chart("men", "8, 9, 9.5*, 10, 11", rearrange: true)) == "ok"
    expect put_model("boot", "acme", "new", rearrange: true).body
      == `{"id":"boot","name":"The boot","supplier":"acme","chart":"new"}`
    expect advice_on("boot") == "size_down 3"
  })
}

test "a chart keeps the order of all its models' sold sizes, and a move just that of its own" {
  with_chart(three_sizes, () => {
    sell([boots("A", ["US 8"]), Sale { id: "B", lines: [Line { model: "clog", size: "EU 42" }] }])
    reversed = "EU 43, EU 42, EU 41=US 8"
    expect outcome(put_chart("men", reversed)) == "409 sizes_rearranged"
    expect outcome(put_chart("men", "EU 43, EU 42, EU 41", each(false, true))) == "409 label_used"

    expect outcome(put_chart("brand", reversed)) == "ok"
    expect outcome(put_model("boot", "acme", "brand")) == "ok"

    // A replacement counts as sold, until its exchange is deleted.
    send_back([exchange("A", "EU 41", "EU 43")])
    expect outcome(put_model("boot", "acme", "men")) == "409 sizes_rearranged"
    expect admin().delete("/returns/A-41").status() == 204
    expect outcome(put_model("boot", "acme", "men")) == "ok"
  })
}

test "a new chart or model takes `rearrange` as true or false, and doesn't show it" {
  with_catalog(() => {
    for (path, fields) in [
      ("/charts/new", `"sizes":[{"name":"9"}]`),
      ("/models/mule", `"name":"The mule","supplier":"acme","chart":"men"`),
    ] {
      refused = admin().put(path, "\{{fields},\"rearrange\":\"yes\"}")
      expect refused.status() == 400 and refused.text_at("field") == "rearrange"

      accepted = admin().put(path, "\{{fields},\"rearrange\":true}")
      expect accepted.status() == 200 and not accepted.body.contains("rearrange")
    }
  })
}

// ## Any history of records and charts

// Each of a chart's labels, with the name of its size. A name is a label too.
type Meanings = Map<Text, Text>

// A chart lists its sizes in the order of their first labels.
fn sizes_in(meanings: Meanings) -> List<Text> { Set.of(meanings.values()).keys() }

// What a label meant when a record was saved. A return's uses name both it and its order.
data Use { order: Text, slip: Text? = none, model: Text, label: Text, size: Text }

data Store {
  charts: Map<Text, Meanings> = Map(),
  chart_ids: Map<Text, Text> = Map.of_pairs([("boot", "men"), ("clog", "men")]),
  sales: List<Sale> = [],
  slips: List<Slip> = [],
  uses: List<Use> = [],
}

const models: List<Text> = ["boot", "clog"]
const chart_ids: List<Text> = ["men", "wide"]

const first_meanings: List<(Text, Text)> = [
  ("A", "A"),
  ("B", "B"),
  ("C", "C"),
  ("a", "A"),
  ("b", "B"),
  ("c", "C"),
  ("d", "A"),
]

fn pick(edit rng: Rng, texts: [Text]) -> Text { texts[rng.below(texts.size)] }

fn Store.meanings(self, model: Str) -> Meanings {
  id = @chart_ids.get(model) else panic("that's a model")
  @charts.get(id) else panic("a model's chart has been loaded")
}

fn Store.size_of(self, model: Str, label: Str) -> Text {
  @meanings(model).get(label) else panic("that label is on the chart")
}

fn Store.any_label(self, edit rng: Rng, model: Str, size: Str) -> Text {
  pick(edit rng, @meanings(model)
    .filter_map((label, name) => if name == size { label } else { none }))
}

fn Store.random_line(self, edit rng: Rng) -> Line {
  model = pick(edit rng, models)
  Line { model, size: pick(edit rng, @meanings(model).keys()) }
}

// Each record is followed by itself under other labels, which is skipped, and so uses none.
fn Store.add_order(edit self, edit rng: Rng, id: Str) {
  sale = Sale { id, lines: List.filled_by(1 + rng.below(2), _ => @random_line(edit rng)) }
  var again = copy sale
  for edit line in again.lines {
    size = @size_of(line.model, line.size)
    @uses.push(Use { order: id, model: line.model, label: line.size, size })
    line.size = @any_label(edit rng, line.model, size)
  }

  expect post_orders([sale, again]).body == `{"added":1,"unchanged":1}`
  expect post_orders([again]).int_at("unchanged") == 1
  @sales.push(sale)
}

fn Store.add_return(edit self, edit rng: Rng, id: Str) {
  sale = rng.choice(@sales) else return
  (order, model) = (sale.id, sale.lines[0].model)
  size = @size_of(model, sale.lines[0].size)
  if @slips.any(each => each.order == order) { return }

  var slip = Slip { id, order, model, size: @any_label(edit rng, model, size) }
  var again = Slip { ..slip, size: @any_label(edit rng, model, size) }
  @uses.push(Use { order, slip: id, model, label: slip.size, size })
  if rng.below(2) == 0 {
    label = pick(edit rng, @meanings(model).keys())
    new_size = @size_of(model, label)
    slip.exchanged_for = label
    again.exchanged_for = @any_label(edit rng, model, new_size)
    @uses.push(Use { order, slip: id, model, label, size: new_size })
  }

  expect post_returns([slip, again]).body == `{"added":1,"unchanged":1}`
  expect post_returns([again]).int_at("unchanged") == 1
  @slips.push(slip)
}

fn Store.delete_order(edit self, edit rng: Rng) {
  id = rng.choice(@sales)?.id else return
  expect admin().delete("/orders/{id}").status() == 204
  @sales.retain(sale => sale.id != id)
  @slips.retain(slip => slip.order != id)
  @uses.retain(use => use.order != id)
}

fn Store.delete_return(edit self, edit rng: Rng) {
  id = rng.choice(@slips)?.id else return
  expect admin().delete("/returns/{id}").status() == 204
  @slips.retain(slip => slip.id != id)
  @uses.retain(use => use.slip != id)
}

fn Store.is_below(self, a: Use, b: Use) -> Bool {
  sizes_in(@meanings(a.model)).first_where(size => size == a.size or size == b.size) != b.size
}

// Takes on the changed catalog just if every saved record means the same under it, and expects the
// server to have done likewise. The sizes sold of the `guarded` models have to keep their order.
fn Store.expect_answer(edit self, reply: Reply, changed: Store, guarded: [Text]) {
  sold = @uses.filter(use => guarded.has(use.model))
  broken = @uses.filter(use => changed.meanings(use.model).get(use.label) != use.size)
  if @uses.any(use => changed.meanings(use.model).get(use.size) != use.size) {
    expect outcome(reply) == "409 size_sold"
  } else if not broken.is_empty() {
    expect outcome(reply) == "409 label_used"
    expect broken.any(use => use.label == reply.text_at("field"))
  } else if sold.any(a => sold.any(b => @is_below(a, b) and changed.is_below(b, a))) {
    expect outcome(reply) == "409 sizes_rearranged"
  } else {
    expect outcome(reply) == "ok"
    self = changed
  }
}

fn Store.put_chart(edit self, id: Str, meanings: Meanings, rearrange: Bool = false) {
  sizes = sizes_in(meanings).map(size => {
    also = meanings.keys().filter(label => label != size and meanings.get(label) == size)
    ([size] + also).join("=")
  })

  var changed = copy self
  changed.charts[id] = meanings
  guarded = models.filter(model => not rearrange and @chart_ids.get(model) == id)
  @expect_answer(put_chart(id, sizes.join(", "), rearrange), changed, guarded)
}

fn Store.shuffle_chart(edit self, edit rng: Rng) {
  id = pick(edit rng, chart_ids)
  meanings = @charts.get(id) else panic("both charts have been loaded")
  var shuffled: List<(Text, Text)> = meanings.map((label, size) => (label, size))
  rng.shuffle(edit shuffled)
  @put_chart(id, Map.of_pairs(shuffled), rearrange: rng.below(3) == 0)
}

// One label is added, moved, dropped or made the name of a size. A size goes with its name.
fn Store.correct_chart(edit self, edit rng: Rng) {
  (id, label) = (pick(edit rng, chart_ids), first_meanings[rng.below(first_meanings.size)].0)
  var meanings = copy (@charts.get(id) else panic("both charts have been loaded"))
  meanings.retain((other, size) => other != label and size != label)
  if meanings.is_empty() or rng.below(6) == 0 {
    meanings[label] = label
  } else if rng.below(4) > 0 {
    meanings[label] = pick(edit rng, meanings.values())
  }

  @put_chart(id, meanings, rearrange: rng.below(3) == 0)
}

fn Store.move_model(edit self, edit rng: Rng) {
  (model, id) = (pick(edit rng, models), pick(edit rng, chart_ids))
  var changed = copy self
  changed.chart_ids[model] = id
  rearrange = rng.below(3) == 0
  guarded = models.filter(each => not rearrange and each == model)
  @expect_answer(put_model(model, "acme", id, rearrange), changed, guarded)
}

test "a chart or a move is accepted just if used labels keep their sizes, and sold sizes their order" (
  seed: u64,
) {
  set_time_limit(120s)
  var rng = random.new(seed)
  with_catalog(() => {
    var store = Store {}
    for id in chart_ids { store.put_chart(id, Map.of_pairs(first_meanings)) }

    for step in 0..72 {
      match rng.below(12) {
        0 => store.add_order(edit rng, "O{step}")
        1 | 2 => store.add_return(edit rng, "R{step}")
        3 => if rng.below(2) == 0 { store.delete_order(edit rng) }
        4 => store.delete_return(edit rng)
        5 | 6 => store.move_model(edit rng)
        7 | 8 => store.shuffle_chart(edit rng)
        else => store.correct_chart(edit rng)
      }

      // So whatever has changed, each record still reads as it did when it was saved.
      expect post_orders(store.sales).int_at("unchanged") == store.sales.size
      expect post_returns(store.slips).int_at("unchanged") == store.slips.size
    }
  })
}
