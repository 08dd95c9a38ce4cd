import keys { KeyChecks }
import server/scenarios
import server/test_db
import ./scenes { admin, boots, sell, standard_chart, with_catalog, with_server }
import ./size_chart { Chart }

with scenarios, Keys, KeyChecks = scenes.fake_keys()

test "any of a size's labels converts to its name" {
  chart = json.decode<Chart>(standard_chart())
  expect chart.convert(each("EU 42", "US 9")) == "EU 42"
  expect chart.convert(each("42", "us 9", "US 13")) is none
}

test "a chart reads back in its order, and can be replaced" {
  with_server(() => {
    expect admin().get("/charts/men").status() == 404
    expect admin().put("/charts/men", standard_chart()).status() == 200
    expect admin().get("/charts/men").body == standard_chart()

    expect admin().put("/charts/men", `{"sizes":[{"name":"S"},{"name":"M"}]}`).status() == 200
    expect admin().get("/charts/men").json_at("sizes")
      == `[{"name":"S","also":[]},{"name":"M","also":[]}]`
  })
}

test "a chart shows its mark on just the half sizes" {
  with_server(() => {
    sizes = `{"name":"41","half":false},{"name":"41.5","half":true},{"name":"42"}`
    shown = `{"sizes":[{"name":"41","also":[]},{"name":"41.5","also":[],"half":true},{"name":"42","also":[]}]}`
    expect admin().put("/charts/men", "\{\"sizes\":[{sizes}]}").body == shown
    expect admin().get("/charts/men").body == shown
  })
}

test "a chart that's empty or ambiguous is refused" {
  with_server(() => {
    for sizes in [
      "",
      `{"name":"S"},{"name":"S"}`,
      `{"name":"S","also":["M"]},{"name":"M"}`,
      `{"name":"S","also":["8"]},{"name":"M","also":["8"]}`,
      `{"name":"S "}`,
      `{"name":"S","half":true},{"name":"M","half":true}`,
      `{"name":"S","also":["8\u00a0"]}`,
    ] {
      expect admin().put("/charts/men", "\{\"sizes\":[{sizes}]}").status() == 400
    }

    expect admin().get("/charts/men").status() == 404
  })
}

test "a saved chart can still be read if it has a label that would now be refused" {
  with_catalog(() => {
    with db.Pool = db.new_pool(), db.Db = test_db.of_scene() {
      _ = db.execute("update chart_size set also = array['US 9' || chr(160)] where name = 'EU 42'")
    }

    expect admin().get("/charts/men").text_at("sizes.2.also.0") == "US 9\u{a0}"
    sell([boots("A", ["EU 42"])])
  })
}
