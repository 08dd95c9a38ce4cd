import keys { KeyChecks }
import server/scenarios
import ./scenes { admin, standard_chart, with_server }

with scenarios, Keys, KeyChecks = scenes.fake_keys()

test "any of a size's labels converts to its name" {
  chart = json.decode<Chart>(standard_chart())
  expect chart.convert(each("EU 42", "US 9")) == "EU 42"
  expect chart.convert(each("42", "us 9", "US 13")) is none
}

test "a chart reads back in its order, and can be replaced" {
  with_server(() => {
    expect admin().get("/charts/men").status() == 404
    expect admin().put("/charts/men", standard_chart()).status() == 200
    expect admin().get("/charts/men").body == standard_chart()

    expect admin().put("/charts/men", `{"sizes":[{"name":"S"},{"name":"M"}]}`).status() == 200
    expect admin().get("/charts/men").json_at("sizes")
      == `[{"name":"S","also":[]},{"name":"M","also":[]}]`
  })
}

test "a chart that's empty or ambiguous is refused" {
  with_server(() => {
    for sizes in [
      "",
      `{"name":"S"},{"name":"S"}`,
      `{"name":"S","also":["M"]},{"name":"M"}`,
      `{"name":"S","also":["8"]},{"name":"M","also":["8"]}`,
      `{"name":"S "}`,
    ] {
      expect admin().put("/charts/men", "\{\"sizes\":[{sizes}]}").status() == 400
    }

    expect admin().get("/charts/men").status() == 404
  })
}
