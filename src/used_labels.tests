// A label that a saved record was loaded by has to keep its size.
import json
import keys { KeyChecks }
import server/scenarios { Reply }
import ./scenes { Line, Sale, Slip, admin, boots, put_model, sell, send_back, with_catalog }

with scenarios, Keys, KeyChecks = scenes.fake_keys()

// Loads a chart that's written as "EU 41=US 8=UK 7, EU 42", where each size's name comes first.
fn put_chart(id: Str, chart: Str) -> Reply {
  sizes = chart.split_text(", ").map(size => {
    labels: List<Text> = size.split('=').map(label => label)
    json.object().put("name", labels[0]).put("also", labels[1..]).finish()
  })

  admin().put("/charts/{id}", "\{\"sizes\":[{sizes.join(",")}]}")
}

fn outcome(reply: Reply) -> Text {
  if reply.status() == 200 { "ok" } else { "{reply.status()} {reply.text_at("code")}" }
}

fn with_three_sizes(scene: fn()) {
  with_catalog(() => {
    expect outcome(put_chart("men", "EU 41=US 8, EU 42=US 9, EU 43=US 10")) == "ok"
    scene()
  })
}

fn sale_of(id: Str, labels: [Str]) -> Sale { Sale { id, lines: labels.map(size => Line { size }) } }

const shifted: Str = "EU 41, EU 42=US 8, EU 43=US 9"

test "neither a new chart nor a move to another can reverse a vote" {
  with_three_sizes(() => {
    sale = sale_of("A", ["US 8", "US 9"])
    sell([sale])
    before = admin().get("/charts/men").body

    expect outcome(put_chart("men", shifted)) == "409 label_used"
    dropped = put_chart("men", "EU 41, EU 42=US 9, EU 43=US 10")
    expect outcome(dropped) == "409 label_used" and dropped.text_at("error").contains("US 8")
    expect admin().get("/charts/men").body == before

    expect outcome(put_chart("brand", shifted)) == "ok"
    expect outcome(put_model("boot", "zenith", chart: "brand")) == "409 label_used"
    expect admin().get("/models/boot").body
      == `{"id":"boot","name":"The boot","supplier":"acme","chart":"men"}`

    expect scenes.post_orders([sale]).body == `{"added":0,"unchanged":1}`
    send_back([Slip { id: "R", order: "A", size: "US 8" }])
    expect admin().get("/advice/boot").json_at("votes")
      == `{"runs_small":1,"true_to_size":0,"runs_large":0}`
  })
}

test "a label can be corrected if no saved order was loaded by it" {
  with_three_sizes(() => {
    sell([sale_of("A", ["US 8"]), boots("B", [42])])
    expect scenes.post_orders([sale_of("B", ["US 9"])]).int_at("unchanged") == 1
    expect outcome(put_chart("men", "EU 41=US 8=UK 7, EU 42, EU 43=US 9")) == "ok"
    expect outcome(put_chart("men", "EU 42, EU 43")) == "409 size_sold"

    expect admin().delete("/orders/A").status() == 204
    expect outcome(put_chart("men", "EU 41, EU 42=US 8, EU 43")) == "ok"
  })
}

test "an exchange holds the label of its new size, until it's deleted" {
  with_three_sizes(() => {
    sell([boots("A", [41])])
    send_back([Slip { id: "R", order: "A", size: "EU 41", exchanged_for: "US 9" }])
    without_us_9 = "EU 41=US 8, EU 42, EU 43=US 10"
    expect outcome(put_chart("men", without_us_9)) == "409 label_used"

    expect admin().delete("/returns/R").status() == 204
    expect outcome(put_chart("men", without_us_9)) == "ok"
  })
}
