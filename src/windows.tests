// Changing an order's return window.
import keys { KeyChecks }
import tasks
import server/db
import server/scenarios
import server/test_db
import ./scenes {
  Sale, admin, boots, exchange, post_returns, put_window, refusal, sell, send_back, slip, votes_on,
  with_chart,
}

with scenarios, Keys, KeyChecks = scenes.fake_keys()

// Order 1001 is for one boot in 9, and was sold on 03-01 with the usual 30 days.
fn with_order(scene: fn()) {
  with_chart("9, 10, 11", () => {
    sell([boots("1001", ["9"], "2026-03-01")])
    scene()
  })
}

fn shown(order: Str) -> Text { admin().get("/orders/{order}").body }

// Returns the last day of each pair's new window.
fn set_window(order: Str, days: Int) -> List<Text> {
  reply = put_window(order, days)
  expect reply.status() == 200 and reply.int_at("return_days") == days
  expect reply.body == shown(order)
  List.filled_by(reply.int_at("pairs.size"), at => reply.text_at("pairs.{at}.return_by"))
}

fn expect_too_short(order: Str, days: Int) {
  before = shown(order)
  reply = put_window(order, days)
  expect reply.status() == 409 and reply.text_at("code") == "outside_window"
  expect shown(order) == before
}

const too_late: Str = "422 outside_window returns[0].returned_on"

test "a late return is accepted once the window reaches its day" {
  with_order(() => {
    late = slip("1001", "9", "2026-04-05", "changed_mind")
    expect refusal(post_returns([late])) == too_late
    expect set_window("1001", 34) == ["2026-04-04"]
    expect refusal(post_returns([late])) == too_late

    for _ in 0..2 {
      reply = put_window("1001", 35)
      expect reply.status() == 200
      expect reply.body
        == `{"id":"1001","shopper":"ann","sold_on":"2026-03-01","return_days":35,"pairs":[{"model":"boot","size":"9","sent_on":"2026-03-01","return_by":"2026-04-05"}]}`
    }

    send_back([late])
    expect admin().get("/rates/by-month").json_at("items")
      == `[{"month":"2026-03","sold":1,"returned":1,"rate":1.0000,"reasons":{"changed_mind":1},"open":0}]`
  })
}

test "a new window covers a pair that has come back, and its replacement" {
  with_order(() => {
    send_back([exchange("1001", "9", "10", "2026-03-08")])
    expect set_window("1001", 45) == ["2026-04-15", "2026-04-22"]
    expect votes_on("boot") == (1, 0, 0)

    expect refusal(post_returns([slip("1001", "10", "2026-04-23")])) == too_late
    send_back([slip("1001", "10", "2026-04-22")])
    expect votes_on("boot") == (0, 0, 0)
  })
}

test "a later exchange gets the new window, and the shopper's other order keeps its own" {
  with_order(() => {
    sell([boots("1002", ["11"], "2026-07-01")])
    expect set_window("1001", 60) == ["2026-04-30"]
    send_back([exchange("1001", "9", "10", "2026-04-20")])
    expect admin().get("/orders/1001").text_at("pairs.1.return_by") == "2026-06-19"

    other = admin().get("/orders/1002")
    expect other.int_at("return_days") == 30 and other.text_at("pairs.0.return_by") == "2026-07-31"
  })
}

test "a window can be shortened as far as a saved return, and no further" {
  with_order(() => {
    send_back([slip("1001", "9", "2026-03-20")])
    expect set_window("1001", 19) == ["2026-03-20"]
    expect_too_short("1001", 18)

    expect admin().delete("/returns/1001-9").status() == 204
    expect set_window("1001", 18) == ["2026-03-19"]
  })
}

test "a replacement's return limits how short the window can be" {
  with_order(() => {
    send_back([exchange("1001", "9", "10", "2026-03-08"), slip("1001", "10", "2026-03-30")])
    expect_too_short("1001", 21)
    expect set_window("1001", 22) == ["2026-03-23", "2026-03-30"]
  })
}

test "only staff can set a window, of 1 to 3,650 whole days, on a known order" {
  with_order(() => {
    before = shown("1001")
    for days in ["0", "3651", "1.5", "-1", "99999999999999999999", "null", `"45"`, "[45]"] {
      reply = admin().put("/orders/1001/window", "\{\"return_days\":{days}}")
      expect reply.status() == 400 and reply.text_at("field") == "return_days"
    }

    missing = admin().put("/orders/1001/window", `{}`)
    expect missing.status() == 400 and missing.text_at("field") == "return_days"
    expect put_window("9999", 45).status() == 404

    for (name, role) in [("mia", "merchandiser"), ("acme", "supplier")] {
      caller = scenes.add_account(name, role)
      for id in ["1001", "9999"] {
        expect caller.put("/orders/{id}/window", `{"return_days":45}`).status() == 403
      }
    }

    expect shown("1001") == before
    expect set_window("1001", 1) == ["2026-03-02"]
    expect set_window("1001", 3650) == ["2036-02-27"]
  })
}

test "a return moves to the pair that it would have had under the new window" {
  with_order(() => {
    sell([boots("A", ["9", "10"], "2026-03-01")])
    send_back([exchange("A", "9", "10", "2026-03-20"), slip("A", "10", "2026-04-05")])
    before = admin().get("/orders/A")
    expect before.text_at("pairs.2.returned.id") == "A-10"

    expect set_window("A", 45) == ["2026-04-15", "2026-04-15", "2026-05-04"]
    expect admin().get("/orders/A").text_at("pairs.1.returned.id") == "A-10"

    // This is too short for the pair that the return is now on, but not for the replacement.
    expect put_window("A", 30).body == before.body
  })
}

test "setting the window that an order has leaves its returns as an early version matched them" {
  with_order(() => {
    sell([boots("A", ["9", "10"], "2026-03-01")])
    send_back([exchange("A", "9", "10", "2026-03-08")])

    // Matching afresh would move this from the replacement to the 10 that was ordered.
    with db.Pool = db.new_pool(), db.Db = test_db.of_scene() {
      _ = db.execute("""
        update pair set return_id = 'A-10', reason = 'other', returned_on = '2026-03-20'
        where replaces = 'A-9'
        """)
    }

    before = shown("A")
    expect put_window("A", 30).body == before and shown("A") == before
  })
}

test "a window that opens again takes its order out of the final rates and the votes" {
  with_order(() => {
    send_back([exchange("1001", "9", "10", "2026-03-08")])
    before = admin().get("/rates/by-month").body

    expect set_window("1001", 365) == ["2027-03-01", "2027-03-08"]  // The first of those is today.
    row = admin().get("/rates/by-month")
    expect row.int_at("items.0.sold") == 0 and row.int_at("items.0.open") == 2
    expect votes_on("boot") == (0, 0, 0)

    expect put_window("1001", 30).status() == 200
    expect admin().get("/rates/by-month").body == before
    expect votes_on("boot") == (1, 0, 0)
  })
}

test "an order that's sent again with its first or its latest window is skipped, and keeps the latest" {
  with_order(() => {
    first = boots("1001", ["9"], "2026-03-01")
    for days in [45, 60] { _ = set_window("1001", days) }
    send_back([slip("1001", "9", "2026-04-20")])
    before = shown("1001")

    expect scenes.post_orders([
      first,
      Sale { ..first, return_days: 60 },
      boots("1002", ["9"], "2026-03-01"),
    ]).body == `{"added":1,"unchanged":2}`
    for other in [Sale { ..first, return_days: 45 }, Sale { ..first, shopper: "bo" }] {
      expect refusal(scenes.post_orders([other])) == "409 id_taken orders[0].id"
    }

    expect shown("1001") == before
  })
}

test "an order that's deleted and loaded again loses its changed window, until that's set again" {
  with_order(() => {
    late = slip("1001", "9", "2026-04-05")
    expect set_window("1001", 45) == ["2026-04-15"]
    send_back([late])

    expect admin().delete("/orders/1001").status() == 204
    sell([boots("1001", ["9"], "2026-03-01")])
    expect admin().get("/orders/1001").int_at("return_days") == 30
    expect refusal(post_returns([late])) == too_late

    expect set_window("1001", 45) == ["2026-04-15"]
    send_back([late])
  })
}

test "an order that an older version saved can have its window changed, and be sent again" {
  scenes.with_old_database(() => {
    expect_too_short("A", 9)
    expect set_window("A", 10) == ["2027-01-20", "2027-01-20"]
    expect scenes.post_orders([boots("A", ["EU 41", "EU 42"])]).int_at("unchanged") == 1
    expect post_returns([slip("A", "EU 41")]).int_at("unchanged") == 1
  })
}

test "when a window is shortened as a return arrives that needs it, only one of those happens" {
  with_order(() => {
    statuses = simulate(only: [], () => tasks.map_index(2, i => {
      if i == 0 {
        put_window("1001", 10).status()
      } else {
        post_returns([slip("1001", "9", "2026-03-20")]).status()
      }
    }))

    order = admin().get("/orders/1001")
    outcome =
      (statuses[0], statuses[1], order.int_at("return_days"), order.body.count("returned_on"))
    expect outcome == (200, 422, 10, 0) or outcome == (409, 200, 30, 1)
  })
}

test "an exchange that arrives as the window is lengthened is kept, and gets the new window" {
  with_order(() => {
    statuses = simulate(only: [], () => tasks.map_index(2, i => {
      if i == 0 { return put_window("1001", 45).status() }
      post_returns([exchange("1001", "9", "10", "2026-03-08")]).status()
    }))

    expect statuses == [200, 200]
    order = admin().get("/orders/1001")
    expect order.text_at("pairs.0.return_by") == "2026-04-15"
    expect order.text_at("pairs.1.return_by") == "2026-04-22"
  })
}
