import keys { KeyChecks }
import server/scenarios
import ./scenes { Line, Sale, Slip, admin, sell, with_catalog }

with scenarios, Keys, KeyChecks = scenes.fake_keys()

test "a report refuses a filter that would do nothing, and names it" {
  with_catalog(() => {
    for (path, field) in [
      ("/rates/by-month?modle=boot", "modle"),
      ("/rates/by-model?model=boot", "model"),
      ("/rates/by-size?model=boot&size=US%208", "size"),
      ("/rates/by-size?modle=boot", "modle"),
      ("/advice/boot?limit=1", "limit"),
      ("/advice/boot?from=2026-05&to=2026-01", "from"),
      ("/advice?from=2026-05&to=2026-01", "from"),
      ("/advice?to=1969-12", "to"),
      ("/advice/boot?from=2026-05-01", "from"),
      ("/rates/by-month?from=2026-05&to=2026-01", "from"),
      ("/rates/by-model?from=2027-01&to=2026-12", "from"),
      ("/rates/by-size?model=boot&to=2026-01&from=2026-02", "from"),
      ("/rates/by-month?model=", "model"),
    ] {
      reply = admin().get(path)
      expect reply.status() == 400 and reply.text_at("field") == field
    }

    for path in [
      "/rates/by-model?from=2026-03&to=2026-03&limit=1",
      "/advice?limit=1",
      "/advice?after=",
      "/advice/boot?",
      "/rates/by-month?m%6Fdel=boot&",
    ] {
      expect admin().get(path).status() == 200
    }
  })
}

test "a period that's backwards is refused even if there are no models" {
  scenes.with_server(() => {
    for path in ["/advice", "/rates/by-model"] {
      reply = admin().get("{path}?from=2026-05&to=2026-01")
      expect reply.status() == 400 and reply.text_at("field") == "from"
    }
  })
}

test "an unknown model gets 404, even if the period is backwards" {
  with_catalog(() => {
    for request in ["/advice/boot?", "/rates/by-size?model=boot&"] {
      path = "{request}from=2026-05&to=2026-01"
      reply = admin().get(path)
      expect reply.status() == 400 and reply.text_at("field") == "from"
      expect admin().get(path.replace("boot", "mule")).status() == 404
    }
  })
}

// Returns a request for each route of rates or advice, including any that are added later. Each
// ends where another parameter can go.
fn report_requests() -> List<Text> {
  reports = scenarios.served_routes().filter(((method, path)) => {
    method == "GET" and (path.starts_with("/rates") or path.starts_with("/advice"))
  })

  expect reports.size >= 5
  reports.map(((_, pattern)) => {
    path = pattern.replace(":id", "boot")
    if admin().get(path).status() == 200 { "{path}?" } else { "{path}?model=boot&" }
  })
}

// The store is such that any of these parameters, if it's heeded, changes every report.
test "each report either refuses a parameter by its name, or answers differently for it" (
  made_up: Text,
) {
  set_time_limit(120s)
  with_catalog(() => {
    lines: List<Line> = [
      Line { size: "EU 41" },
      Line { size: "EU 42" },
      Line { model: "clog", size: "EU 42" },
    ]
    days: List<Text> = ["2026-11-10", "2026-12-10", "2027-01-10"]
    sell(days.map(sold_on => Sale { id: sold_on, shopper: sold_on, sold_on, lines }))
    scenes.send_back(days.map(day => scenes.slip(day, "EU 41", day)))

    known: List<(Text, Text)> = [
      ("model", "clog"),
      ("size", "US 8"),
      ("from", "2026-12"),
      ("to", "2026-12"),
      ("limit", "1"),
    ]
    for request in report_requests() {
      plain = admin().get(request)
      expect plain.status() == 200

      for (name, value) in known {
        for (sent, text) in [
          (name, value),
          (name, ""),
          (name.upper_ascii(), value),
          ("{name}[]", value),
          ("{name}{made_up.first_bytes(40)}", value),
        ] {
          reply = admin().get("{request}{sent.percent_encode()}={text.percent_encode()}")
          if reply.status() == 200 {
            expect reply.body != plain.body
          } else {
            expect reply.status() == 400 and reply.text_at("field") == sent
          }
        }
      }
    }
  })
}
