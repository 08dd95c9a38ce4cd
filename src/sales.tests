import keys { KeyChecks }
import tasks
import server/scenarios
import ./scenes {
  Line, Sale, admin, boots, post_orders, post_returns, refusal, sell, send_back, slip, with_catalog,
  with_chart,
}

with scenarios, Keys, KeyChecks = scenes.fake_keys()

test "an order has a pair for each one sold, in the chart's sizes, with 30 days to return it" {
  with_catalog(() => {
    sell([Sale { id: "A", lines: [Line { size: "US 9", quantity: 2 }] }])
    pair = `{"model":"boot","size":"EU 42","sent_on":"2027-01-10","return_by":"2027-02-09"}`
    expect admin().get("/orders/A").json_at("pairs") == "[{pair},{pair}]"

    sell([Sale { ..boots("B", ["EU 42"]), return_days: 60 }])
    expect admin().get("/orders/B").text_at("pairs.0.return_by") == "2027-03-11"
    expect admin().get("/orders/C").status() == 404
  })
}

test "an order that's sent again is skipped, unless its details differ" {
  with_catalog(() => {
    first = boots("A", ["EU 41", "EU 42"])
    expect post_orders([first, first]).body == `{"added":1,"unchanged":1}`
    expect post_orders([boots("A", ["EU 42", "EU 41"]), boots("B", ["EU 40"])]).body
      == `{"added":1,"unchanged":1}`

    for changed in [
      boots("A", ["EU 41", "EU 42", "EU 42"]),
      Sale { ..first, shopper: "bo" },
      Sale { ..first, sold_on: "2027-01-11" },
      Sale { ..first, return_days: 31 },
    ] {
      expect refusal(post_orders([changed])) == "409 id_taken orders[0].id"
    }

    expect admin().get("/orders/A").int_at("pairs.size") == 2
  })
}

test "an order is the same however its lines are split, and each of its pairs is in the rate" {
  with_chart("9=US 9, 10=US 10, 11=US 11", () => {
    first = Sale { id: "A", sold_on: "2026-03-01", lines: [Line { size: "9", quantity: 32 }] }
    sell([first])
    send_back([slip("A", "9", "2026-03-08")])
    expect admin().get("/rates/by-model").json_at("items.0.rate") == "0.0313"

    split = Sale { ..first, lines: [Line { size: "9", quantity: 31 }, Line { size: "US 9" }] }
    expect post_orders([split]).body == `{"added":0,"unchanged":1}`
  })
}

test "an empty batch is accepted" {
  with_catalog(() => {
    expect post_orders([]).body == `{"added":0,"unchanged":0}`
    expect post_returns([]).body == `{"added":0,"unchanged":0}`
  })
}

test "one bad order refuses its whole batch, and is named" {
  with_catalog(() => {
    good = boots("A", ["EU 42"], "2027-03-01")
    mule = Sale { id: "B", lines: [Line { model: "mule", size: "EU 42" }] }
    expect refusal(post_orders([good, mule])) == "422 unknown_model orders[1].lines[0].model"
    expect refusal(post_orders([good, boots("B", ["EU 42", "EU 50"])]))
      == "422 unknown_size orders[1].lines[1].size"
    expect refusal(post_orders([good, boots("B", ["EU 42"], "2027-03-02")]))
      == "422 future_date orders[1].sold_on"

    for bad in [
      boots("B", []),
      boots("B", List.filled(101, "EU 42")),
      boots("B/1", ["EU 42"]),
      boots("B", ["EU 42"], "0000-01-01"),
      Sale { ..boots("B", ["EU 42"]), return_days: 0 },
    ] {
      expect post_orders([good, bad]).status() == 400
    }

    expect admin().get("/orders/A").status() == 404
    sell([good])
  })
}

test "when a batch is sent twice at once, its orders are added once" {
  with_catalog(() => {
    replies = tasks.map_index(2, _ => post_orders([boots("A", ["EU 42"]), boots("B", ["EU 42"])]))
    expect replies.map(reply => reply.int_at("added")).sorted() == [0, 2]
  })
}

test "a stray space from a spreadsheet doesn't make a second order, or a second shopper" {
  with_catalog(() => {
    first = boots("A", ["EU 42"])
    sell([first])
    for space in ["\u{a0}", "\u{202f}", "\u{3000}"] {
      expect post_orders([Sale { ..first, id: "A{space}" }]).status() == 400
      expect post_orders([Sale { ..first, id: "B", shopper: "{space}ann" }]).status() == 400
    }
  })
}

test "an id that the server would refuse in a path is refused when it's loaded" {
  with_catalog(() => {
    for id in ["1001;.", `..\1001`] {
      expect admin().get("/orders/{id.percent_encode()}").status() == 400
      expect post_orders([boots(id, ["EU 42"])]).status() == 400
    }
  })
}

// These are the characters that mean something in a path or a query.
const marks: Str = `./\;%?#+:*& a`

test "whatever id an order is loaded under, it can be deleted by that id" {
  with_catalog(() => {
    for first in marks.chars {
      for second in marks.chars {
        for id in ["{first}{second}", "{first}{second}.", "..{first}{second}"] {
          if post_orders([boots(id, ["EU 42"])]).status() == 400 { continue }
          expect admin().delete("/orders/{id.percent_encode()}").status() == 204
        }
      }
    }
  })
}
