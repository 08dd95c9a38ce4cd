import keys { KeyChecks }
import tasks
import server/access_test { Customer }
import server/scenarios { anonymous, wait }
import server/test_db
import ./scenes { Line, Sale, Slip, add_account, admin, boots, sell, send_back, slip, with_catalog }

with scenarios, Keys, KeyChecks = scenes.fake_keys()

test "only staff reach orders, charts and accounts, or change anything" {
  with_catalog(() => {
    (acme, mia) = (add_account("acme", "supplier"), add_account("mia", "merchandiser"))
    sell([boots("A", ["EU 41", "EU 42"])])
    send_back([slip("A", "EU 41")])

    for route in [
      "GET /accounts",
      "POST /accounts",
      "POST /accounts/1/token",
      "DELETE /accounts/1",
      "GET /charts/men",
      "PUT /charts/men",
      "PUT /models/boot",
      "GET /orders/A",
      "POST /orders",
      "PUT /orders/A/window",
      "DELETE /orders/A",
      "POST /returns",
      "DELETE /returns/A-41",
    ] {
      (method, rest) = route.cut(' ')
      path = rest else panic("a route has a path")
      expect anonymous().call(method, path, "").status() == 401
      for caller in [acme, mia] { expect caller.call(method, path, "").status() == 403 }
    }
  })
}

const writes: List<(Text, Text, Text)> = [
  ("POST", "/accounts", `{"name":"bo","role":"staff"}`),
  ("POST", "/accounts/1/token", `{}`),
  ("DELETE", "/accounts/1", `{}`),
  ("PUT", "/charts/new", `{"sizes":[{"name":"S"}]}`),
  ("PUT", "/models/boot", `{"name":"Boot","supplier":"zenith","chart":"men"}`),
  ("POST", "/orders", `{"orders":[]}`),
  ("PUT", "/orders/A/window", `{"return_days":45}`),
  ("DELETE", "/orders/A", `{}`),
  ("POST", "/returns", `{"returns":[]}`),
  ("DELETE", "/returns/A-41", `{}`),
]

test "no write that's still on its way is let in once its token has stopped working" {
  with_catalog(() => {
    _ = add_account("mia", "merchandiser")
    sell([boots("A", ["EU 41", "EU 42"])])
    send_back([slip("A", "EU 41")])

    for (method, path, body) in writes {
      for (revoke, suffix) in [("DELETE", ""), ("POST", "/token")] {
        name = "{method} {path} {revoke}"
        added =
          admin().post("/accounts", json.object().put("name", name).put("role", "staff").finish())
        slow = scenes.with_token("ann", added.text_at("token")).with_slow_body(1s)

        statuses = tasks.map_index(2, i => {
          if i == 0 { return slow.call(method, path, body).status() }
          wait(300ms)
          admin().call(revoke, "/accounts/{added.int_at("id")}{suffix}", "").status()
        })

        expect statuses == [401, if revoke == "DELETE" { 204 } else { 201 }]
      }
    }
  })
}

// A supplier with a chart and two models, one of which has a sale and a vote.
fn set_up_supplier(name: Str) -> Customer {
  supplier = add_account(name, "supplier")
  for role in ["merchandiser", "staff"] { _ = add_account("{role}-of-{name}", role) }

  (small, large, model) = ("{name}-small", "{name}-large", "{name}-boot")
  chart = "\{\"sizes\":[\{\"name\":\"{small}\"},\{\"name\":\"{large}\"}]}"
  expect admin().put("/charts/{name}", chart).status() == 200
  for id in [model, "{name}-clog"] {
    expect scenes.put_model(id, name, chart: name).status() == 200
  }

  order = "order-for-{name}"
  sell([Sale { id: order, shopper: "shopper-of-{name}", lines: [Line { model, size: small }] }])
  send_back([Slip { id: "return-for-{name}", order, model, size: small, exchanged_for: large }])

  for path in ["/models", "/advice", "/rates/by-model"] {
    _ = supplier.get("{path}?after={supplier.get("{path}?limit=1").text_at("next")}")
  }

  for path in [
    "/advice/{model}",
    "/rates/by-model?from=2027-01&to=2027-02",
    "/rates/by-size?from=2027-01&to=2027-02&model={model}",
    "/rates/by-month?from=2027-01&to=2027-02&model={model}&size={small}",
  ] {
    expect supplier.get(path).status() == 200
  }

  Customer {
    people: [supplier],
    staff: [admin()],
    staff_only: ["/accounts/*", "/charts/*", "PUT /models/:id", "/orders/*", "/returns/*"],
    never_sees: [([supplier], "select id, shopper from shop_order")],
  }
}

// This finds each route by itself, including any that are added later.
test "each route keeps suppliers apart, and shows them no shopper or order" {
  set_time_limit(5m)
  access_test.run(with_catalog, set_up_supplier, read_rows: test_db.rows)
}
