// Votes and advice, through the server. An order such as "A-2" is shopper A's second.
import keys { KeyChecks }
import server/scenarios { day }
import ./scenes {
  Line, Sale, Slip, add_account, admin, advice_on, boots, exchange, kept_on, put_chart, put_window,
  sell, send_back, sent_back_on, slip, votes_on, with_catalog, with_chart,
}

with scenarios, Keys, KeyChecks = scenes.fake_keys()

const half_sizes: Str = "8, 8.5*, 9, 9.5*, 10, 10.5*, 11"
const one_half_size: Str = "8, 9, 9.5*, 10, 11"

test "advice appears once the tenth shopper's replacement can no longer come back" {
  with_catalog(() => {
    sell(List.filled_by(9, i => Sale {
      ..boots("B{i}", ["EU 41", "EU 42"]),
      shopper: "shopper {i}",
    }))

    send_back(List.filled_by(9, i => slip("B{i}", "EU 41")))
    sell([boots("A", ["EU 42"])])
    send_back([exchange("A", "EU 42", "EU 43", "2027-01-30")])

    expect admin().get("/advice/boot").body
      == `{"model":"boot","votes":{"runs_small":9,"true_to_size":0,"runs_large":0},"kept_as_ordered":0,"sent_back":{"too_small":0,"too_large":0},"advice":null,"by":null}`
    scenes.skip(day)
    expect votes_on("boot") == (10, 0, 0)
    expect admin().get("/advice/boot").text_at("advice") == "size_up"
  })
}

test "a shopper who buys a model again and again has one vote, from the latest sale" {
  with_catalog(() => {
    sell([boots("A", ["EU 41", "EU 42"], "2027-01-11")])
    sell(List.filled_by(12, i => boots("B{i}", ["EU 41", "EU 42"])))
    send_back(List.filled_by(12, i => slip("B{i}", "EU 41")))
    expect votes_on("boot") == (1, 0, 0)

    send_back([slip("A", "EU 42")])
    expect votes_on("boot") == (0, 0, 1)
  })
}

test "each model in an order gets its own vote, which only its supplier sees" {
  with_catalog(() => {
    lines: List<Line> = [
      Line { size: "EU 41" },
      Line { model: "clog", size: "EU 43" },
      Line { size: "US 9" },
      Line { model: "clog", size: "EU 44" },
    ]

    sell([Sale { id: "A", lines }])
    send_back([slip("A", "EU 41"), Slip { ..slip("A", "EU 44"), model: "clog" }])
    expect votes_on("boot") == (1, 0, 0) and votes_on("clog") == (0, 0, 1)
    expect add_account("mia", "merchandiser").get("/advice").int_at("items.size") == 2

    zenith = add_account("zenith", "supplier")
    expect zenith.get("/advice").json_at("items") == "[{admin().get("/advice/clog").body}]"
    expect zenith.get("/advice/boot").status() == 404
  })
}

test "the chart's order decides which size is larger, and not the sizes' names" {
  with_chart("9, 10", () => {
    sell([boots("A", ["9", "10"])])
    send_back([slip("A", "9")])
    expect votes_on("boot") == (1, 0, 0)
  })
}

// ## Charts that change after the sale

// Ann keeps the larger of two neighbors, Bo the smaller of 42 and 44, and Cy exchanges for a
// larger.
fn sell_to_three_shoppers() {
  sell([
    boots("A", ["EU 41", "EU 42"]),
    Sale { ..boots("B", ["EU 42", "EU 44"]), shopper: "bo" },
    Sale { ..boots("C", ["EU 41"]), shopper: "cy" },
  ])
  send_back([slip("A", "EU 41"), slip("B", "EU 44"), exchange("C", "EU 41", "EU 42")])
  expect votes_on("boot") == (2, 0, 0)
}

test "votes follow a chart that's replaced after the sale" {
  with_catalog(() => {
    sell_to_three_shoppers()

    expect put_chart("men", "EU 41, EU 42, EU 44").status() == 200  // Now Bo's sizes are neighbors.
    expect votes_on("boot") == (2, 0, 1)

    // Ann's no longer are, but an exchange still votes.
    expect put_chart("men", "EU 41, EU 41.5, EU 42, EU 44").status() == 200
    expect votes_on("boot") == (1, 0, 1)
    expect put_chart("men", "EU 44, EU 42, EU 41", rearrange: true).status() == 200
    expect votes_on("boot") == (1, 0, 2)

    expect put_chart("men", "EU 40, EU 41, EU 42, EU 43, EU 44, EU 45", rearrange: true).status()
      == 200
    expect votes_on("boot") == (2, 0, 0)
  })
}

test "votes follow a model to another chart, and no longer depend on the one that it left" {
  with_catalog(() => {
    sell_to_three_shoppers()

    expect put_chart("wide", "EU 41, EU 41.5, EU 42, EU 44").status() == 200
    expect votes_on("boot") == (2, 0, 0)
    expect scenes.put_model("boot", "acme", chart: "wide").status() == 200
    expect votes_on("boot") == (1, 0, 1)
    expect put_chart("men", "EU 44, EU 42, EU 41").status() == 200
    expect votes_on("boot") == (1, 0, 1)
  })
}

// ## Half sizes

test "adding a half size to a chart leaves a model's votes and advice alone" {
  with_catalog(() => {
    sell(List.filled_by(12, i => Sale {
      ..boots("A{i}", ["EU 41", "EU 42"]),
      shopper: "shopper {i}",
    }))

    send_back(List.filled_by(12, i => slip("A{i}", "EU 41")))
    report = `{"model":"boot","votes":{"runs_small":12,"true_to_size":0,"runs_large":0},"kept_as_ordered":0,"sent_back":{"too_small":0,"too_large":0},"advice":"size_up","by":1}`
    expect admin().get("/advice/boot").body == report

    expect put_chart("men", "EU 41, EU 41.5*, EU 42, EU 43").status() == 200
    expect admin().get("/advice/boot").body == report
    expect put_chart("men", "EU 41, EU 41.5*, EU 42*, EU 43").status() == 400
  })
}

test "a chart from before half sizes were marked has its sizes a whole size apart" {
  scenes.with_old_database(() => {
    sell([Sale { ..boots("B", ["EU 41", "EU 43"]), shopper: "bo" }])
    send_back([slip("B", "EU 43")])
    expect votes_on("boot") == (1, 0, 0)
    expect not admin().get("/charts/men").body.contains("half")
  })
}

test "neighbors are at most a whole size apart, and the middle is measured in sizes" {
  with_catalog(() => {
    expect put_chart("us", "9, 9.5*, 10, 10.5*, 11, 12, 13").status() == 200
    expect scenes.put_model("clog", "zenith", chart: "us").status() == 200

    for (ordered, kept, votes) in [
      ("9 10", "10", (1, 0, 0)),
      ("9.5 10.5", "9.5", (1, 0, 1)),
      ("10 11 12", "11", (1, 1, 1)),
      ("9 10.5", "10.5", (1, 1, 1)),
      ("11 13", "13", (1, 1, 1)),
    ] {
      lines = ordered.words().map(size => Line { model: "clog", size })
      sell([Sale { id: ordered, shopper: ordered, lines }])
      send_back(lines.filter(line => line.size != kept).map(line => Slip {
        id: "{ordered} {line.size}",
        order: ordered,
        model: "clog",
        size: line.size,
        reason: "changed_mind",
      }))

      expect votes_on("clog") == votes
    }

    expect admin().get("/advice/clog").json_at("advice") == "null"
  })
}

// ## Which purchase is the latest

test "a later purchase that's still open, or that says nothing, leaves the shopper's vote alone" {
  with_catalog(() => {
    sell([
      boots("voted", ["EU 41", "EU 42"]),
      boots("kept both", ["EU 41", "EU 42"], "2027-01-15"),
      boots("open", ["EU 41", "EU 42"], "2027-01-30"),
    ])
    send_back([slip("voted", "EU 41"), slip("open", "EU 42", "2027-02-01")])
    expect votes_on("boot") == (1, 0, 0)
    scenes.skip(day)
    expect votes_on("boot") == (0, 0, 1)
  })
}

// A model's sales are read about 64 KB at a time. With names this long, each shopper's 300 come to
// over 100 KB, so they're in several batches whatever order they're read in.
test "a shopper keeps one vote, the latest, across the batches of a best seller's read" {
  set_time_limit(120s)
  with_catalog(() => {
    // Each shopper's latest sale has a different place among their ids, and is their only one to
    // say "runs large".
    for (name, latest) in [("ann", 0), ("bo", 150), ("cy", 299)] {
      ids = List.filled_by(300, i => "{i.zero_pad(90)}-{name}")
      sell(List.filled_by(300, i => Sale {
        ..boots(ids[i], ["EU 41", "EU 42"]),
        shopper: name + "é".repeat(97),
        sold_on: if i == latest { "2027-01-19" } else { "2027-01-{(1 + i % 18).zero_pad(2)}" },
      }))

      send_back(List.filled_by(300, i => slip(ids[i], if i == latest { "EU 42" } else { "EU 41" })))
    }

    // This shopper's only vote is the first of all, by date and by id.
    sell([
      Sale { ..boots("#1", ["EU 41", "EU 42", "EU 43"]), shopper: "di", sold_on: "2026-12-31" },
    ])
    send_back([slip("#1", "EU 41"), slip("#1", "EU 43")])
    expect votes_on("boot") == (0, 1, 3)
  })
}

// ## Counting shoppers

test "advice needs a lead of a fifth of the shoppers, and each counts once" {
  with_chart(half_sizes, () => {
    sell(List.filled_by(60, i => boots("A{i}-1", ["9"], "2026-03-01")))
    send_back(List.filled_by(12, i => exchange("A{i}-1", "9", "9.5", "2026-03-08", "changed_mind")))
    report = `{"model":"boot","votes":{"runs_small":12,"true_to_size":0,"runs_large":0},"kept_as_ordered":48,"sent_back":{"too_small":0,"too_large":0},"advice":"size_up","by":0.5}`
    expect admin().get("/advice/boot").body == report

    sell([boots("A0-2", ["9.5"], "2026-06-01"), boots("A59-2", ["9.5"], "2026-06-01")])
    expect admin().get("/advice/boot").body == report

    sell([boots("B-1", ["9"], "2026-03-01")])
    expect admin().get("/advice/boot").body
      == `{"model":"boot","votes":{"runs_small":12,"true_to_size":0,"runs_large":0},"kept_as_ordered":49,"sent_back":{"too_small":0,"too_large":0},"advice":null,"by":null}`
  })
}

test "a shopper hasn't kept a pair until its last day is over" {
  with_catalog(() => {
    sell([boots("A", ["EU 42"], "2027-01-30")])
    expect kept_on("boot") == 0
    scenes.skip(day)
    expect kept_on("boot") == 1
  })
}

test "`by` is the median distance of the votes that agree, or the smaller of two middle ones" {
  with_chart(half_sizes, () => {
    sell(List.filled_by(6, i => boots("A{i}-1", ["9", "9.5", "10"], "2026-03-01")))
    send_back(
      List.filled_by(6, i => slip("A{i}-1", "9.5", "2026-03-08"))
        + List.filled_by(6, i => slip("A{i}-1", "10", "2026-03-08"))
    )
    sell(List.filled_by(5, i => boots("B{i}-1", ["9", "10"], "2026-03-01")))
    send_back(List.filled_by(5, i => slip("B{i}-1", "10", "2026-03-08")))
    sell([boots("C-1", ["10"], "2026-03-01")])
    send_back([exchange("C-1", "10", "9", "2026-03-08"), exchange("C-1", "9", "8.5", "2026-03-15")])
    expect advice_on("boot") == "size_down 0.5"

    sell([boots("D-1", ["10"], "2026-03-01"), boots("D-2", ["9"], "2026-03-08")])
    send_back([slip("D-1", "10", "2026-03-08")])
    expect advice_on("boot") == "size_down 1"

    // A vote the other way would tip the median back, if it counted.
    sell([boots("E-1", ["9"], "2026-03-01")])
    send_back([exchange("E-1", "9", "9.5", "2026-03-08")])
    expect advice_on("boot") == "size_down 1"
  })
}

test "a shopper's orders of one day count as one, whichever id sorts first" {
  with_chart(half_sizes, () => {
    sell([boots("A-1", ["9"]), boots("A-2", ["10"]), boots("B-1", ["10"]), boots("B-2", ["9"])])
    send_back([
      slip("A-2", "10", reason: "changed_mind"),
      slip("B-1", "10", reason: "changed_mind"),
    ])
    expect votes_on("boot") == (0, 0, 2) and kept_on("boot") == 0

    // Now A has kept two sizes. B's third order is left out, since it's still open.
    sell([boots("A-3", ["9.5"]), Sale { ..boots("B-3", ["9.5"]), return_days: 3650 }])
    expect votes_on("boot") == (0, 0, 1) and kept_on("boot") == 0
  })
}

test "a shopper counts as having kept their order while another of that day is open" {
  with_chart("9, 10, 11", () => {
    sell([boots("A-1", ["9"], "2026-03-01"), boots("A-2", ["10"], "2026-03-01")])
    send_back([slip("A-1", "9", "2026-03-08")])
    expect votes_on("boot") == (1, 0, 0)

    expect put_window("A-1", 3650).status() == 200
    expect votes_on("boot") == (0, 0, 0) and kept_on("boot") == 1
  })
}

// ## Reorders

test "a return and a reorder vote, in whatever order they're loaded, until the return is deleted" {
  is_reorder_first = each(false, true)
  with_chart(half_sizes, () => {
    reorders = List.filled_by(12, i => boots("A{i}-2", ["9.5"], "2026-03-06"))
    if is_reorder_first { sell(reorders) }
    sell(List.filled_by(12, i => boots("A{i}-1", ["9"], "2026-03-01")))
    send_back(List.filled_by(12, i => slip("A{i}-1", "9", "2026-03-08", "changed_mind")))
    if not is_reorder_first { sell(reorders) }

    expect admin().get("/advice/boot").body
      == `{"model":"boot","votes":{"runs_small":12,"true_to_size":0,"runs_large":0},"kept_as_ordered":0,"sent_back":{"too_small":0,"too_large":0},"advice":"size_up","by":0.5}`
    rates = admin().get("/rates/by-model")
    expect rates.int_at("items.0.sold") == 24 and rates.int_at("items.0.returned") == 12

    expect admin().delete("/returns/A0-1-9").status() == 204
    expect votes_on("boot") == (11, 0, 0) and kept_on("boot") == 1
  })
}

test "a reorder is sold within 30 days of the return, and is within a whole size" {
  with_chart(half_sizes, () => {
    for (shopper, reason, size, on, kept) in [
      ("A", "changed_mind", "10", "2026-04-07", 0),
      ("B", "changed_mind", "10", "2026-04-08", 1),
      ("C", "changed_mind", "10.5", "2026-03-08", 2),
      ("D", "damaged", "9", "2026-03-08", 3),
      ("E", "damaged", "10", "2026-03-08", 3),
    ] {
      sell([boots("{shopper}-1", ["9"], "2026-03-01"), boots("{shopper}-2", [size], on)])
      send_back([slip("{shopper}-1", "9", "2026-03-08", reason)])
      expect votes_on("boot") == (1, 0, 0) and kept_on("boot") == kept
    }
  })
}

test "a reorder may have several sizes, or follow another" {
  with_chart(half_sizes, () => {
    sell([boots("A-1", ["9"], "2026-03-01"), boots("A-2", ["10", "11"], "2026-03-10")])
    send_back([slip("A-1", "9", "2026-03-08"), slip("A-2", "11", "2026-03-15")])
    expect votes_on("boot") == (1, 0, 0)

    sell([
      boots("B-1", ["9"], "2026-03-01"),
      boots("B-2", ["10"], "2026-03-10"),
      boots("B-3", ["9"], "2026-04-10"),
    ])
    send_back([slip("B-1", "9", "2026-03-08"), slip("B-2", "10", "2026-03-15")])
    expect votes_on("boot") == (1, 1, 0)

    sell([boots("C-1", ["9"], "2026-03-01"), boots("C-2", ["10"], "2026-03-01")])
    send_back([slip("C-2", "10", "2026-03-08")])
    expect votes_on("boot") == (1, 1, 1) and kept_on("boot") == 0
  })
}

test "only the sizes ordered make a reorder, but any pair of the purchase can be the one it's near" {
  with_chart(half_sizes, () => {
    // A day's two orders have a gap between them, so neither is a reorder.
    sell([
      boots("A-1", ["9"], "2026-03-01"),
      boots("A-2", ["9.5"], "2026-03-10"),
      boots("A-3", ["11"], "2026-03-10"),
    ])
    send_back([slip("A-1", "9", "2026-03-08"), slip("A-3", "11", "2026-03-15")])

    // The 11 is too far, though it's exchanged for a size that isn't.
    sell([boots("B-1", ["9"], "2026-03-01"), boots("B-2", ["11"], "2026-03-10")])
    send_back([slip("B-1", "9", "2026-03-08"), exchange("B-2", "11", "10", "2026-03-15")])
    expect votes_on("boot") == (0, 0, 1)

    // This 11 is near the replacement, and in time for that one's return.
    sell([boots("C-1", ["9"], "2026-03-01"), boots("C-2", ["11"], "2026-04-14")])
    send_back([exchange("C-1", "9", "10", "2026-03-08"), slip("C-1", "10", "2026-03-15")])
    expect votes_on("boot") == (1, 0, 1)

    // The 11 begins a purchase, so the 9.5 can't join the one before that.
    sell([
      boots("D-1", ["9"], "2026-03-01"),
      boots("D-2", ["11"], "2026-03-09"),
      boots("D-3", ["9.5"], "2026-03-10"),
    ])
    send_back([slip("D-1", "9", "2026-03-08"), slip("D-2", "11", "2026-03-15")])
    expect votes_on("boot") == (1, 0, 1) and kept_on("boot") == 1
  })
}

test "an open order is neither a reorder nor the purchase before one" {
  with_chart(half_sizes, () => {
    sell([
      boots("A-1", ["9"], "2026-03-01"),
      Sale { ..boots("A-2", ["10"], "2026-03-10"), return_days: 3650 },
    ])
    sell([
      Sale { ..boots("B-1", ["9"], "2026-03-01"), return_days: 3650 },
      boots("B-2", ["10"], "2026-03-10"),
    ])
    send_back([slip("A-1", "9", "2026-03-08")])
    expect votes_on("boot") == (0, 0, 0) and kept_on("boot") == 1
    send_back([slip("B-1", "9", "2026-03-08")])
    expect votes_on("boot") == (0, 0, 0) and kept_on("boot") == 1

    // Nor does it come between a purchase and its reorder.
    sell([boots("A-3", ["9.5"], "2026-03-11")])
    expect votes_on("boot") == (1, 0, 0) and kept_on("boot") == 1
  })
}

test "a reorder is of the same model, by the same shopper" {
  with_chart(half_sizes, () => {
    clog = Sale {
      id: "A-2",
      shopper: "A",
      sold_on: "2026-03-08",
      lines: [Line { model: "clog", size: "10" }],
    }

    sell([boots("A-1", ["9"], "2026-03-01"), clog, boots("B-1", ["10"], "2026-03-08")])
    send_back([slip("A-1", "9", "2026-03-08")])
    for model in ["boot", "clog"] { expect votes_on(model) == (0, 0, 0) and kept_on(model) == 1 }

    acme = add_account("acme", "supplier")
    for period in ["", "?from=2026-03&to=2026-03", "?from=2026-04"] {
      expect acme.get("/advice/boot{period}").body == admin().get("/advice/boot{period}").body
      expect acme.get("/advice/clog{period}").status() == 404
    }
  })
}

// ## Second tries

test "shoppers who try a second size and prefer their first are heard" {
  (on, votes, advice) =
    each(("2026-03-02", (20, 80, 0), "none"), ("2026-03-01", (20, 0, 80), "size_down 1"))
  with_chart(one_half_size, () => {
    sell(List.filled_by(100, i => boots("A{i}-1", ["9"], "2026-03-01")))
    sell(List.filled_by(100, i => boots("A{i}-2", ["10"], on)))
    send_back(List.filled_by(100, i => {
      if i < 20 {
        slip("A{i}-1", "9", "2026-03-08", "too_small")
      } else {
        slip("A{i}-2", "10", "2026-03-08", "too_large")
      }
    }))

    expect votes_on("boot") == votes and advice_on("boot") == advice
  })
}

test "a second try is within 30 days and a whole size, is turned down, and has closed" {
  with_chart(one_half_size, () => {
    for kept, (on, size, reason, return_days) in [
      ("2026-03-31", "10", "too_large", 30),
      ("2026-04-01", "10", "too_large", 30),
      ("2026-03-31", "11", "too_large", 30),
      ("2026-03-31", "10", "damaged", 30),
      ("2026-03-31", "10", "kept", 30),
      ("2026-03-31", "10", "too_large", 3650),
    ] {
      sell([
        boots("A{kept}-1", ["9"], "2026-03-01"),
        Sale { ..boots("A{kept}-2", [size], on), return_days },
      ])
      if reason != "kept" { send_back([slip("A{kept}-2", size, "2026-04-05", reason)]) }
      expect votes_on("boot") == (0, 1, 0) and kept_on("boot") == kept
    }
  })
}

test "a purchase whose reorder or replacement was kept isn't a second try" {
  is_exchange = each(false, true)
  with_chart(one_half_size, () => {
    sell([boots("A-1", ["9"], "2026-03-01"), boots("A-2", ["10"], "2026-03-05")])
    var returned = slip("A-2", "10", "2026-03-10", "too_small")
    if is_exchange {
      returned.exchanged_for = "11"
    } else {
      sell([boots("A-3", ["11"], "2026-03-12")])
    }

    send_back([returned])
    expect votes_on("boot") == (1, 0, 0)
  })
}

test "a size that came back is a second try for as long as its reorder is open" {
  with_chart("9, 10, 11", () => {
    sell([
      boots("A-1", ["9"], "2026-03-01"),
      boots("A-2", ["10"], "2026-03-05"),
      Sale { ..boots("A-3", ["11"], "2026-03-12"), return_days: 3650 },
    ])
    send_back([slip("A-2", "10", "2026-03-10")])
    expect votes_on("boot") == (0, 1, 0)

    expect put_window("A-3", 30).status() == 200
    expect votes_on("boot") == (1, 0, 0)
  })
}

test "several second tries join in turn, while they're within 30 days of the first sale" {
  with_chart(one_half_size, () => {
    // The damaged 10 gives no vote, and the 8 is too far from it to be its reorder.
    for (shopper, on, kept) in [("A", "2026-04-19", 0), ("B", "2026-04-20", 1)] {
      (second, third) = ("{shopper}-2", "{shopper}-3")
      sell([
        boots("{shopper}-1", ["9"], "2026-03-20"),
        boots(second, ["10"], "2026-04-01"),
        boots(third, ["8"], on),
      ])
      send_back([
        slip(second, "10", "2026-04-02", "damaged"),
        slip(third, "8", "2026-04-21", "changed_mind"),
      ])
      expect votes_on("boot") == (0, 1, 0) and kept_on("boot") == kept
    }

    expect votes_on("boot", "to=2026-03") == (0, 1, 0)
      and votes_on("boot", "from=2026-04") == (0, 0, 0)
  })
}

// ## Shoppers who send everything back

test "advice doesn't go against nearly every return" {
  with_chart(one_half_size, () => {
    sell(List.filled_by(110, i => boots("A{i}-1", ["9"])))
    send_back(List.filled_by(110, i => {
      if i >= 10 { return slip("A{i}-1", "9", reason: "too_large") }
      exchange("A{i}-1", "9", "10")
    }))

    expect advice_on("boot") == "none"
    report = `{"model":"boot","votes":{"runs_small":10,"true_to_size":0,"runs_large":0},"kept_as_ordered":0,"sent_back":{"too_small":0,"too_large":100},"advice":null,"by":null}`
    expect admin().get("/advice/boot").body == report
    expect admin().get("/advice").json_at("items.0") == report
  })
}

test "advice needs two shoppers on its side for each one against, by votes and returns" {
  with_chart(one_half_size, () => {
    sell(List.filled_by(11, i => boots("A{i}-1", ["9"], "2026-03-01")))

    // The one vote for an 8 would tip `by` to a whole size, if it counted.
    send_back(List.filled_by(11, i => {
      exchange("A{i}-1", "9", ["9.5", "10", "8"][i / 5], "2026-03-08", "changed_mind")
    }))

    for i, (reason, advice) in List.filled(4, ("too_large", "size_up 0.5"))
        + [("too_large", "none"), ("too_small", "none"), ("too_small", "size_up 0.5")] {
      sell([boots("B{i}-1", ["9"], "2026-04-01")])
      send_back([slip("B{i}-1", "9", "2026-04-08", reason)])
      expect votes_on("boot") == (10, 0, 1) and advice_on("boot") == advice

      march = "to=2026-03"
      expect advice_on("boot", march) == "size_up 0.5" and sent_back_on("boot", march) == (0, 0)
    }
  })
}

test "a shopper who kept nothing counts by their latest purchase that all came back for one reason" {
  with_chart(one_half_size, () => {
    sell([boots("A-1", ["9"], "2026-03-01")])
    send_back([slip("A-1", "9", "2026-03-08", "too_small")])
    expect sent_back_on("boot") == (1, 0)

    sell([boots("A-2", ["11"], "2026-06-01")])
    send_back([slip("A-2", "11", "2026-06-08", "too_large")])
    expect sent_back_on("boot") == (0, 1)

    sell([boots("A-3", ["10"], "2026-09-01")])
    expect sent_back_on("boot") == (0, 0) and kept_on("boot") == 1

    // B gave both reasons, and C's window is still open.
    sell([
      boots("B-1", ["9"], "2026-03-01"),
      boots("B-2", ["10"], "2026-03-09"),
      Sale { ..boots("C-1", ["9"], "2026-03-01"), return_days: 3650 },
    ])
    send_back([
      slip("B-1", "9", "2026-03-08", "too_small"),
      slip("B-2", "10", "2026-03-15", "too_large"),
      slip("C-1", "9", "2026-03-08", "too_small"),
    ])
    expect votes_on("boot") == (0, 0, 0) and sent_back_on("boot") == (0, 0) and kept_on("boot") == 1
  })
}

// ## Periods

test "a purchase belongs to the month of its first sale, and only those in the period count" {
  with_chart(half_sizes, () => {
    sell([
      boots("A-1", ["9"], "2026-03-28"),
      boots("A-2", ["10"], "2026-04-03"),
      boots("A-3", ["10"], "2026-06-01"),
    ])
    send_back([slip("A-1", "9", "2026-04-03"), exchange("A-3", "10", "9.5", "2026-06-08")])
    expect votes_on("boot") == (0, 0, 1)
    expect votes_on("boot", "from=2026-03&to=2026-03") == (1, 0, 0)
    expect admin().get("/advice?to=2026-05").json_at("items.0.votes")
      == `{"runs_small":1,"true_to_size":0,"runs_large":0}`

    april = "from=2026-04&to=2026-04"
    expect votes_on("boot", april) == (0, 0, 0) and kept_on("boot", april) == 0
    expect admin().get("/rates/by-month?model=boot&from=2026-04&to=2026-04").int_at("items.0.sold")
      == 1

    // A vote outside the period doesn't keep its shopper out of `kept_as_ordered`.
    sell([boots("A-4", ["9.5"], "2026-07-31")])
    expect kept_on("boot") == 0 and kept_on("boot", "from=2026-07&to=2026-07") == 1
  })
}
