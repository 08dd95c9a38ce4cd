import keys { KeyChecks }
import server/scenarios { day }
import ./scenes {
  Line, Sale, Slip, add_account, admin, boots, exchange, sell, send_back, slip, with_catalog,
}

with scenarios, Keys, KeyChecks = scenes.fake_keys()

// Returns the votes that it runs small, true to size and large.
fn votes_on(model: Str) -> (Int, Int, Int) {
  reply = admin().get("/advice/{model}")
  (
    reply.int_at("votes.runs_small"),
    reply.int_at("votes.true_to_size"),
    reply.int_at("votes.runs_large"),
  )
}

test "advice appears once the tenth shopper's replacement can no longer come back" {
  with_catalog(() => {
    sell(List.filled_by(9, i => Sale { ..boots("B{i}", [41, 42]), shopper: "shopper {i}" }))
    send_back(List.filled_by(9, i => slip("B{i}", 41)))
    sell([boots("A", [42])])
    send_back([Slip { ..exchange("A", 42, 43), returned_on: "2027-01-30" }])

    expect admin().get("/advice/boot").body
      == `{"model":"boot","votes":{"runs_small":9,"true_to_size":0,"runs_large":0},"advice":null}`
    scenes.skip(day)
    expect votes_on("boot") == (10, 0, 0)
    expect admin().get("/advice/boot").text_at("advice") == "size_up"
  })
}

test "a shopper who buys a model again and again has one vote, from the latest sale" {
  with_catalog(() => {
    sell([Sale { ..boots("A", [41, 42]), sold_on: "2027-01-11" }])
    sell(List.filled_by(12, i => boots("B{i}", [41, 42])))
    send_back(List.filled_by(12, i => slip("B{i}", 41)))
    expect votes_on("boot") == (1, 0, 0)

    send_back([slip("A", 42)])
    expect votes_on("boot") == (0, 0, 1)
  })
}

test "each model in an order gets its own vote, which only its supplier sees" {
  with_catalog(() => {
    lines: List<Line> = [
      Line { size: "EU 41" },
      Line { model: "clog", size: "EU 43" },
      Line { size: "US 9" },
      Line { model: "clog", size: "EU 44" },
    ]

    sell([Sale { id: "A", lines }])
    send_back([slip("A", 41), Slip { ..slip("A", 44), model: "clog" }])
    expect votes_on("boot") == (1, 0, 0) and votes_on("clog") == (0, 0, 1)
    expect add_account("mia", "merchandiser").get("/advice").int_at("items.size") == 2

    zenith = add_account("zenith", "supplier")
    expect zenith.get("/advice").json_at("items") == "[{admin().get("/advice/clog").body}]"
    expect zenith.get("/advice/boot").status() == 404
  })
}

test "the chart's order decides which size is larger, and not the sizes' names" {
  with_catalog(() => {
    chart = `{"sizes":[{"name":"9"},{"name":"10"}]}`
    expect admin().put("/charts/men", chart).status() == 200
    sell([Sale { id: "A", lines: [Line { size: "9" }, Line { size: "10" }] }])
    send_back([Slip { id: "R", order: "A", size: "9" }])
    expect votes_on("boot") == (1, 0, 0)
  })
}
