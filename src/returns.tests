import keys { KeyChecks }
import tasks
import server/scenarios
import ./scenes {
  Slip, admin, boots, exchange, post_returns, refusal, sell, send_back, slip, votes_on,
  with_catalog, with_chart,
}

with scenarios, Keys, KeyChecks = scenes.fake_keys()

test "a return finds its pair by any label, and only that pair comes back" {
  with_catalog(() => {
    sell([boots("A", ["EU 41", "EU 42", "EU 42"])])
    send_back([Slip { ..slip("A", "EU 42"), size: "US 9" }])

    shown = admin().get("/orders/A")
    expect shown.json_at("pairs.1.returned")
      == `{"id":"A-42","reason":"too_small","returned_on":"2027-01-20"}`
    expect shown.body.count("returned_on") == 1
  })
}

test "only a pair that went out can come back, and only once" {
  with_catalog(() => {
    sell([boots("A", ["EU 42"])])
    again = Slip { ..slip("A", "EU 42"), id: "again" }
    expect refusal(post_returns([slip("B", "EU 42")])) == "422 unknown_order returns[0].order"
    expect refusal(post_returns([slip("A", "EU 43")])) == "422 not_in_order returns[0].size"
    expect refusal(post_returns([Slip { ..again, model: "clog" }]))
      == "422 not_in_order returns[0].size"
    expect refusal(post_returns([slip("A", "EU 42"), again]))
      == "422 already_returned returns[1].size"

    send_back([slip("A", "EU 42")])  // The batch before saved nothing.
    expect refusal(post_returns([again])) == "422 already_returned returns[0].size"
  })
}

test "a pair can come back from the day of its sale to the last day of its window" {
  with_catalog(() => {
    sell([boots("A", ["EU 41", "EU 42"]), boots("B", ["EU 42"], "2027-02-28")])
    for returned_on in ["2027-01-09", "2027-02-10"] {
      expect refusal(post_returns([slip("A", "EU 42", returned_on)]))
        == "422 outside_window returns[0].returned_on"
    }

    expect refusal(post_returns([slip("B", "EU 42", "2027-03-02")]))
      == "422 future_date returns[0].returned_on"
    send_back([slip("A", "EU 41", "2027-01-10"), slip("A", "EU 42", "2027-02-09")])
  })
}

test "a return that's sent again is skipped, unless its details differ" {
  with_catalog(() => {
    sell([boots("A", ["EU 42", "EU 42"]), boots("B", ["EU 42"])])
    first = slip("A", "EU 42")
    expect post_returns([first, first]).body == `{"added":1,"unchanged":1}`
    expect post_returns([Slip { ..first, size: "US 9" }]).body == `{"added":0,"unchanged":1}`
    for changed in [Slip { ..first, order: "B" }, Slip { ..first, reason: "damaged" }] {
      expect refusal(post_returns([changed])) == "409 id_taken returns[0].id"
    }

    // Nor does sending the order again undo the return.
    expect scenes.post_orders([boots("A", ["EU 42", "EU 42"])]).int_at("unchanged") == 1
    expect admin().get("/orders/A").body.count("returned_on") == 1
  })
}

test "when three returns race for two pairs, two are saved" {
  with_catalog(() => {
    sell([boots("A", ["EU 42", "EU 42"])])
    statuses =
      tasks.map_index(3, i => post_returns([Slip { ..slip("A", "EU 42"), id: "R{i}" }]).status())
    expect statuses.sorted() == [200, 200, 422]
    expect admin().get("/orders/A").body.count("returned_on") == 2
  })
}

test "whatever fails, a batch is saved whole or not at all, and a retry doesn't double it" {
  set_time_limit(120s)
  with_catalog(() => {
    sell([boots("A", ["EU 42", "EU 42"]), boots("B", ["EU 42"])])
    batch = [slip("A", "EU 42"), slip("B", "EU 42")]
    first = simulate(() => post_returns(batch))

    added = post_returns(batch).int_at("added")
    expect added == 0 or (added == 2 and first.end is not :status(200))
    for id in ["A", "B"] {
      expect admin().get("/orders/{id}").body.count("returned_on") == 1
    }
  })
}

// ## Exchanges

test "an exchange sends one replacement, with a window of its own" {
  with_catalog(() => {
    sell([boots("A", ["EU 42"])])
    expect refusal(post_returns([exchange("A", "EU 42", "EU 50")]))
      == "422 unknown_size returns[0].exchanged_for"
    send_back([Slip { ..slip("A", "EU 42"), exchanged_for: "US 10" }])
    expect post_returns([exchange("A", "EU 42", "EU 43")]).int_at("unchanged") == 1
    expect post_returns([slip("A", "EU 42")]).status() == 409
    expect scenes.post_orders([boots("A", ["EU 42"])]).int_at("unchanged") == 1

    shown = admin().get("/orders/A")
    expect shown.int_at("pairs.size") == 2
    expect shown.json_at("pairs.1")
      == `{"model":"boot","size":"EU 43","sent_on":"2027-01-20","return_by":"2027-02-19","replaces":"A-42"}`

    for returned_on in ["2027-01-19", "2027-02-20"] {
      expect post_returns([slip("A", "EU 43", returned_on)]).text_at("code") == "outside_window"
    }

    send_back([slip("A", "EU 43", "2027-02-19")])
  })
}

test "a batch may list a replacement's return before its exchange" {
  with_catalog(() => {
    sell([boots("A", ["EU 42"])])
    send_back([slip("A", "EU 43", "2027-01-25"), exchange("A", "EU 42", "EU 43")])

    sell([boots("B", ["EU 42"])])
    send_back([slip("B", "EU 43"), exchange("B", "EU 42", "EU 43")])  // on the same day
  })
}

test "exchanges on one day keep the order in which they were loaded" {
  with_catalog(() => {
    sell([boots("A", ["EU 42", "EU 41"])])
    send_back([exchange("A", "EU 41", "EU 42"), exchange("A", "EU 42", "EU 43")])
    before = admin().get("/orders/A").body

    // With the 42 that was ordered gone, the second exchange needs the first one's replacement.
    send_back([Slip { ..slip("A", "EU 42"), id: "earlier", returned_on: "2027-01-15" }])
    expect admin().delete("/returns/earlier").status() == 204
    expect admin().get("/orders/A").body == before
  })
}

test "a pair and its replacement that are exchanged on one day have to be listed in that order" {
  with_chart("9, 10, 11", () => {
    sell([boots("A", ["9"], "2026-03-01")])
    first = exchange("A", "9", "10", "2026-03-08")
    second = exchange("A", "10", "11", "2026-03-08")
    expect refusal(post_returns([second, first])) == "422 not_in_order returns[0].size"

    send_back([first, second])
    expect votes_on("boot") == (1, 0, 0)
  })
}

test "a late return that would leave a recorded one without a pair is the one that's refused" {
  with_catalog(() => {
    sell([boots("A", ["EU 41", "EU 42"]), boots("B", ["EU 42"])])
    send_back([slip("A", "EU 42")])
    earlier = Slip { ..slip("A", "EU 42"), id: "earlier", returned_on: "2027-01-15" }
    expect refusal(post_returns([slip("B", "EU 42"), earlier, slip("A", "EU 41")]))
      == "422 already_returned returns[1].size"
  })
}

test "of two pairs in one size, the one whose window closes first comes back first" {
  with_catalog(() => {
    sell([boots("A", ["EU 41", "EU 42"])])
    send_back([exchange("A", "EU 41", "EU 43", "2027-02-01")])
    send_back([exchange("A", "EU 42", "EU 43")])  // This is the earlier exchange, loaded late.
    send_back([
      Slip { ..slip("A", "EU 43"), id: "first", returned_on: "2027-02-05" },
      Slip { ..slip("A", "EU 43"), id: "second", returned_on: "2027-03-01" },
    ])
  })
}

test "a late return is accepted even if a later one has taken its pair" {
  with_catalog(() => {
    sell([boots("A", ["EU 41", "EU 42"])])
    send_back([
      exchange("A", "EU 41", "EU 42"),
      Slip { ..slip("A", "EU 42"), id: "later", returned_on: "2027-01-25" },
    ])
    send_back([Slip { ..slip("A", "EU 42"), id: "earlier", returned_on: "2027-01-15" }])

    shown = admin().get("/orders/A")
    expect shown.text_at("pairs.1.returned.id") == "earlier"
    expect shown.text_at("pairs.2.returned.id") == "later"
  })
}

// ## Corrections

test "deleting returns, the last one first, leaves the order as it was sold" {
  with_catalog(() => {
    sell([boots("A", ["EU 41", "EU 42"])])
    send_back([slip("A", "EU 41")])
    before = admin().get("/orders/A").body
    send_back([exchange("A", "EU 42", "EU 43"), slip("A", "EU 43")])

    expect admin().delete("/returns/A-42").text_at("code") == "replacement_returned"
    expect admin().delete("/returns/A-43").status() == 204
    expect admin().delete("/returns/A-42").status() == 204
    expect admin().delete("/returns/A-42").status() == 404
    expect admin().get("/orders/A").body == before
  })
}

test "deleting a return that moved a later one to another pair moves that one back" {
  with_catalog(() => {
    sell([boots("A", ["EU 41", "EU 42"], "2026-03-01")])
    send_back([exchange("A", "EU 41", "EU 42", "2026-03-10"), slip("A", "EU 42", "2026-03-20")])
    before = admin().get("/orders/A").body

    send_back([Slip { ..slip("A", "EU 42"), id: "mistake", returned_on: "2026-03-05" }])
    expect admin().get("/orders/A").text_at("pairs.2.returned.id") == "A-42"
    expect admin().delete("/returns/mistake").status() == 204
    expect admin().get("/orders/A").body == before
  })
}

test "a return that's deleted leaves no trace in the rates, or in what else can come back" {
  with_catalog(() => {
    sell([boots("A", ["EU 41", "EU 42"])])
    send_back([
      Slip { ..slip("A", "EU 42"), id: "mistake" },
      exchange("A", "EU 41", "EU 42", "2027-02-01"),
      slip("A", "EU 42", "2027-02-05"),
    ])
    expect admin().delete("/returns/mistake").status() == 204

    // Both of the pairs that were ordered have come back, and the replacement is still open.
    expect admin().get("/rates/by-model").json_at("items.0.rate") == "1.0000"
    send_back([Slip { ..slip("A", "EU 42"), id: "replacement", returned_on: "2027-02-20" }])
  })
}

test "a deleted order takes its returns with it, and can be loaded afresh" {
  with_catalog(() => {
    sell([boots("A", ["EU 42"])])
    send_back([exchange("A", "EU 42", "EU 43")])
    expect admin().delete("/orders/A").status() == 204
    expect admin().delete("/orders/A").status() == 404

    sell([boots("A", ["EU 42", "EU 44"])])
    send_back([slip("A", "EU 42")])
  })
}

test "when an exchange is deleted as its replacement comes back, only one of those happens" {
  with_catalog(() => {
    sell([boots("A", ["EU 42"])])
    send_back([exchange("A", "EU 42", "EU 43")])
    statuses = simulate(only: [], () => tasks.map_index(2, i => {
      if i == 0 {
        admin().delete("/returns/A-42").status()
      } else {
        post_returns([slip("A", "EU 43")]).status()
      }
    }))

    shown = admin().get("/orders/A")
    outcome =
      (statuses[0], statuses[1], shown.int_at("pairs.size"), shown.body.count("returned_on"))
    expect outcome == (204, 422, 1, 0) or outcome == (409, 200, 2, 2)
  })
}
