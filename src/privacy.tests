// Each test plays a scene in two worlds that differ only in what a supplier mustn't learn, and
// compares every reply that the supplier can get. So a leak is caught even if it's only a number.
import keys { KeyChecks }
import server/scenarios { Reply, TestClient, anonymous }
import server/two_worlds { Worlds }
import ./scenes {
  Line, Sale, Slip, add_account, admin, boots, exchange, post_orders, post_returns, sell, send_back,
  slip, with_catalog,
}

with scenarios, Keys, KeyChecks = scenes.fake_keys()

// Acme sells the boot, and zenith the clog, which is on the same chart.
fn clogs(id: Str, sizes: [Text]) -> Sale {
  Sale { id, lines: sizes.map(size => Line { model: "clog", size }) }
}

fn of_clog(take slip: Slip) -> Slip { Slip { ..slip, model: "clog" } }

// A secret has to have been saved, or there'd be nothing to leak.
fn accepted(take reply: Reply) -> Reply {
  expect reply.status() == 200
  reply
}

// Gives acme something to see in each report, and returns everyone who's kept out of the secret.
fn set_up_acme(edit worlds: Worlds) -> List<TestClient> {
  acme = add_account("acme", "supplier")
  expect scenes.put_model("mule", "acme").status() == 200
  sell([boots("A", ["EU 41", "EU 42"]), boots("open", ["EU 43"], "2027-02-20")])
  send_back([slip("A", "EU 41")])

  var paths: List<Text> = [
    "/rates/by-month?from=2026-12&to=2027-02", "/rates/by-month?size=EU%2041",
    "/advice?from=2027-01&to=2027-01",
  ]
  for list in ["/models", "/advice", "/rates/by-model"] {
    paths.extend(["{list}?limit=1", "{list}?after={acme.get("{list}?limit=1").text_at("next")}"])
  }

  for model in ["boot", "clog", "flat"] {
    paths.extend(["/models/{model}", "/advice/{model}", "/rates/by-size?model={model}"])
    for size in ["", "&size=US%208", "&size=EU%2099"] {
      paths.push("/rates/by-month?model={model}{size}")
    }
  }

  worlds.also_get(paths)
  [acme, anonymous()]
}

test "a supplier can't tell what another has sold, or had back" {
  set_time_limit(5m)
  two_worlds.run(with_catalog, worlds => {
    outsiders = set_up_acme(edit worlds)
    _ = worlds.secretly(owner: add_account("zenith", "supplier"), outsiders, () => {
      // These are a later vote by acme's shopper, a month in which acme sold nothing, an open sale,
      // and enough votes for advice.
      sell([
        Sale { ..clogs("B", ["EU 41", "EU 42"]), sold_on: "2027-01-15" },
        Sale { ..clogs("C", ["EU 44"]), sold_on: "2026-12-30" },
        Sale { ..clogs("D", ["EU 41"]), sold_on: "2027-02-25" },
      ])
      sell(List.filled_by(10, i => Sale {
        ..clogs("E{i}", ["EU 41", "EU 42"]),
        shopper: "shopper {i}",
      }))

      send_back(List.filled_by(10, i => of_clog(slip("E{i}", "EU 42"))))
      accepted(post_returns([
        of_clog(slip("B", "EU 42")),
        of_clog(exchange("C", "EU 44", "EU 45")),
      ]))
    })
  })
}

test "a supplier can't tell that an order also had another's pairs, even if one is still open" {
  set_time_limit(5m)
  two_worlds.run(with_catalog, worlds => {
    outsiders = set_up_acme(edit worlds)
    own = Sale { ..boots("B", ["EU 42", "EU 43"]), shopper: "bo" }
    _ = worlds.secretly_either(
      owner: add_account("zenith", "supplier"),
      outsiders,
      () => accepted(post_orders([own])),
      () => {
        sell([Sale { ..own, lines: clogs("B", ["EU 40", "EU 45"]).lines + own.lines }])
        accepted(post_returns([
          Slip { ..of_clog(exchange("B", "EU 40", "EU 41")), returned_on: "2027-02-09" },
        ]))
      },
    )

    send_back([slip("B", "EU 43")])
  })
}

test "a supplier can't tell that another has a model" {
  set_time_limit(5m)
  two_worlds.run(with_catalog, worlds => {
    outsiders = set_up_acme(edit worlds)
    _ = worlds.secretly(owner: add_account("zenith", "supplier"), outsiders, () => {
      expect scenes.put_model("wader", "zenith").status() == 200  // after all of acme's, for paging
      accepted(scenes.put_model("flat", "zenith"))
    })
  })
}

// Two shoppers buy boots. The first buys twice, and so has one vote for two orders.
fn sell_to(first: Str, second: Str, id: Str) -> Reply {
  sell([
    Sale { ..boots("{id}1", ["EU 41", "EU 42"]), shopper: first, sold_on: "2027-01-05" },
    Sale { ..boots("{id}2", ["EU 42"]), shopper: first },
    Sale { ..boots("{id}3", ["EU 41", "EU 42", "EU 43"]), shopper: second },
  ])
  accepted(post_returns([
    slip("{id}1", "EU 41"),
    exchange("{id}2", "EU 42", "EU 41"),
    slip("{id}3", "EU 41"),
    slip("{id}3", "EU 43"),
  ]))
}

test "neither a supplier nor a merchandiser can tell who the shoppers are, or their orders' ids" {
  set_time_limit(5m)
  two_worlds.run(with_catalog, worlds => {
    outsiders = set_up_acme(edit worlds) + [add_account("mia", "merchandiser")]

    // In one world, a shopper also buys from zenith.
    sell([Sale { ..clogs("B", ["EU 41", "EU 42"]), shopper: "bo", sold_on: "2027-01-15" }])
    send_back([of_clog(slip("B", "EU 41"))])
    _ = worlds.secretly_either(
      owner: admin(),
      outsiders,
      () => sell_to("bo", "cy", id: "1"),
      () => sell_to("Zoë Quimby", "Al", id: "order-"),
    )

    worlds.also_get(["/orders/11"])
  })
}
