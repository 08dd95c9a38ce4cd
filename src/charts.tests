import keys { KeyChecks }
import tasks
import server/scenarios
import server/test_db
import ./scenes { admin, boots, sell, standard_chart, with_catalog, with_server }

with scenarios, Keys, KeyChecks = scenes.fake_keys()

test "any of a size's labels converts to its name" {
  chart = json.decode<Chart>(standard_chart())
  expect chart.convert(each("EU 42", "US 9")) == "EU 42"
  expect chart.convert(each("42", "us 9", "US 13")) is none
}

test "a chart reads back in its order, and can be replaced" {
  with_server(() => {
    expect admin().get("/charts/men").status() == 404
    expect admin().put("/charts/men", standard_chart()).status() == 200
    expect admin().get("/charts/men").body == standard_chart()

    expect admin().put("/charts/men", `{"sizes":[{"name":"S"},{"name":"M"}]}`).status() == 200
    expect admin().get("/charts/men").json_at("sizes")
      == `[{"name":"S","also":[]},{"name":"M","also":[]}]`
  })
}

test "a chart shows its mark on just the half sizes" {
  with_server(() => {
    sizes = `{"name":"41","half":false},{"name":"41.5","half":true},{"name":"42"}`
    shown = `{"sizes":[{"name":"41","also":[]},{"name":"41.5","also":[],"half":true},{"name":"42","also":[]}]}`
    expect admin().put("/charts/men", "\{\"sizes\":[{sizes}]}").body == shown
    expect admin().get("/charts/men").body == shown
  })
}

test "a chart that's empty or ambiguous is refused" {
  with_server(() => {
    for sizes in [
      "",
      `{"name":"S"},{"name":"S"}`,
      `{"name":"S","also":["M"]},{"name":"M"}`,
      `{"name":"S","also":["8"]},{"name":"M","also":["8"]}`,
      `{"name":"S "}`,
      `{"name":"S","half":true},{"name":"M","half":true}`,
      `{"name":"S","also":["8\u00a0"]}`,
    ] {
      expect admin().put("/charts/men", "\{\"sizes\":[{sizes}]}").status() == 400
    }

    expect admin().get("/charts/men").status() == 404
  })
}

test "a saved chart can still be read if it has a label that would now be refused" {
  with_catalog(() => {
    with db.Pool = db.new_pool(), db.Db = test_db.of_scene() {
      _ = db.execute("update chart_size set also = array['US 9' || chr(160)] where name = 'EU 42'")
    }

    expect admin().get("/charts/men").text_at("sizes.2.also.0") == "US 9\u{a0}"
    sell([boots("A", ["EU 42"])])
  })
}

const without_42: Str = `{"sizes":[{"name":"EU 41"},{"name":"US 9","also":["EU 42"]}]}`
const with_42: Str = `{"sizes":[{"name":"EU 42","also":["UK 8"]}]}`

test "a size that has been sold stays on its model's chart" {
  with_catalog(() => {
    sell([boots("A", ["EU 42"])])
    expect admin().put("/charts/men", without_42).text_at("code") == "size_sold"
    expect admin().put("/charts/men", with_42).status() == 200

    expect admin().put("/charts/new", without_42).status() == 200
    expect scenes.put_model("boot", "acme", chart: "new").text_at("code") == "size_sold"
    expect admin().put("/charts/new", with_42).status() == 200
    expect scenes.put_model("boot", "acme", chart: "new").status() == 200

    // The sale has moved to the new chart, along with its model.
    expect admin().put("/charts/new", without_42).text_at("code") == "size_sold"
    expect admin().put("/charts/men", without_42).status() == 200
  })
}

test "when a size is sold and dropped at once, only one of those happens" {
  with_catalog(() => {
    statuses = tasks.map_index(2, i => {
      if i == 0 { return scenes.post_orders([boots("A", ["EU 45"])]).status() }
      admin().put("/charts/men", with_42).status()
    })

    expect statuses == [200, 409] or statuses == [422, 200]
  })
}

test "a size can be dropped once its last pair has been deleted" {
  with_catalog(() => {
    sell([boots("A", ["EU 42"]), boots("B", ["EU 41"])])
    scenes.send_back([scenes.exchange("B", "EU 41", "EU 42")])

    (first, last) = each(("/orders/A", "/returns/B-41"), ("/returns/B-41", "/orders/A"))
    expect admin().delete(first).status() == 204
    expect admin().put("/charts/men", without_42).text_at("code") == "size_sold"
    expect admin().delete(last).status() == 204
    expect admin().put("/charts/men", without_42).status() == 200
  })
}

test "when a size's orders are deleted and loaded at once, it's sold just if one is left" {
  set_time_limit(120s)
  is_sold_again = each(false, true)
  with_catalog(() => {
    sell([boots("0", ["EU 42"]), boots("1", ["EU 42"])])
    simulate(only: [], () => {
      _ = tasks.map_index(3, i => {
        if i < 2 {
          expect admin().delete("/orders/{i}").status() == 204
        } else if is_sold_again {
          sell([boots("2", ["EU 42"])])
        }
      })
    })

    expect admin().put("/charts/men", without_42).status() == if is_sold_again { 409 } else { 200 }
  })
}

test "when a size is sold as its model moves to a chart without it, only one of those happens" {
  set_time_limit(120s)
  with_catalog(() => {
    expect admin().put("/charts/new", with_42).status() == 200
    statuses = simulate(only: [], () => tasks.map_index(2, i => {
      if i == 0 { return scenes.post_orders([boots("A", ["EU 45"])]).status() }
      scenes.put_model("boot", "acme", chart: "new").status()
    }))

    expect statuses == [200, 409] or statuses == [422, 200]
  })
}
