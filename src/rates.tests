import keys { KeyChecks }
import server/scenarios { Reply }
import ./scenes {
  Line, Sale, Slip, add_account, admin, boots, exchange, sell, send_back, slip, with_catalog,
}

with scenarios, Keys, KeyChecks = scenes.fake_keys()

// Shortens each row of a report to "key returned/sold +open".
fn rows(reply: Reply, key: Str) -> List<Text> {
  List.filled_by(reply.int_at("items.size"), i => {
    at = "items.{i}"
    "{reply.text_at("{at}.{key}")} {reply.int_at("{at}.returned")}/{reply.int_at("{at}.sold")}"
      + " +{reply.int_at("{at}.open")}"
  })
}

fn months(query: Str = "") -> List<Text> { rows(admin().get("/rates/by-month?{query}"), "month") }

test "a model's rate has its reasons, and is null until a sale has closed" {
  with_catalog(() => {
    sell([boots("A", ["EU 41", "EU 42", "EU 43"])])
    send_back([slip("A", "EU 43", reason: "damaged"), slip("A", "EU 41")])

    report = admin().get("/rates/by-model")
    expect report.json_at("items.0")
      == `{"model":"boot","sold":3,"returned":2,"rate":0.6667,"reasons":{"too_small":1,"damaged":1},"open":0}`
    expect report.json_at("items.1")
      == `{"model":"clog","sold":0,"returned":0,"rate":null,"reasons":{},"open":0}`

    next = admin().get("/rates/by-model?limit=1").text_at("next")
    expect rows(admin().get("/rates/by-model?after={next}"), "model") == ["clog 0/0 +0"]
  })
}

test "a return and its replacement count in the month of the sale" {
  with_catalog(() => {
    sell([boots("A", ["EU 42"], "2026-12-31"), boots("B", ["EU 42"], "2027-01-01")])
    send_back([exchange("A", "EU 42", "EU 43"), slip("A", "EU 43", "2027-02-02")])
    expect months() == ["2026-12 2/2 +0", "2027-01 0/1 +0"]
    expect months("to=2026-12") == ["2026-12 2/2 +0"]
    expect months("from=2027-01&to=9999-12") == ["2027-01 0/1 +0"]
  })
}

test "a pair stays out of the rate until its last day is over, even if it's already back" {
  with_catalog(() => {
    sell([
      boots("closed yesterday", ["EU 42"], "2027-01-29"),
      boots("closes tonight", ["EU 41", "EU 42"], "2027-01-30"),
    ])
    send_back([slip("closes tonight", "EU 41", "2027-02-01")])

    scenes.skip(14h + 50m)
    expect months() == ["2027-01 0/1 +2"]
    expect admin().get("/rates/by-month").json_at("items.0.reasons") == "\{}"
    scenes.skip(20m)
    expect months() == ["2027-01 1/3 +0"]
  })
}

test "rates by size follow the chart, and a size's months can be asked for by any label" {
  with_catalog(() => {
    sell([
      boots("A", ["EU 42", "EU 42", "EU 40"]),
      Sale { id: "B", lines: [Line { model: "clog", size: "EU 42" }] },
    ])
    send_back([exchange("A", "EU 42", "EU 43", "2027-02-05")])

    expect rows(admin().get("/rates/by-size?model=boot"), "size") == [
      "EU 40 0/1 +0", "EU 41 0/0 +0", "EU 42 1/2 +0", "EU 43 0/0 +1", "EU 44 0/0 +0",
      "EU 45 0/0 +0",
    ]
    expect months("model=boot") == ["2027-01 1/3 +1"]
    expect months("model=boot&size=US%209") == ["2027-01 1/2 +0"]
    expect admin().get("/rates/by-month?model=boot&size=9").status() == 422
    expect admin().get("/rates/by-month?size=EU%2042").status() == 400
  })
}

test "a supplier's rates cover only its own models" {
  with_catalog(() => {
    sell([Sale { id: "A", lines: [Line { size: "EU 42" }, Line { model: "clog", size: "EU 42" }] }])
    send_back([slip("A", "EU 42")])

    zenith = add_account("zenith", "supplier")
    expect rows(zenith.get("/rates/by-model"), "model") == ["clog 0/1 +0"]
    expect rows(zenith.get("/rates/by-month"), "month") == ["2027-01 0/1 +0"]
    expect zenith.get("/rates/by-size?model=clog").int_at("items.2.sold") == 1
    for report in ["by-size", "by-month"] {
      expect zenith.get("/rates/{report}?model=boot").status() == 404
    }

    mia = add_account("mia", "merchandiser")
    expect rows(mia.get("/rates/by-month"), "month") == ["2027-01 1/2 +0"]
  })
}
