import keys { KeyChecks }
import server/scenarios { anonymous }
import ./scenes { add_account, admin, put_chart, with_catalog, with_server }

with scenarios, Keys, KeyChecks = scenes.fake_keys()

test "a merchandiser sees every model, and a supplier only its own" {
  with_catalog(() => {
    (acme, mia) = (add_account("acme", "supplier"), add_account("mia", "merchandiser"))
    boot = `{"id":"boot","name":"The boot","supplier":"acme","chart":"men"}`
    expect mia.get("/models").int_at("items.size") == 2
    expect acme.get("/models").json_at("items") == "[{boot}]"
    expect acme.get("/models/boot").body == boot
    expect acme.get("/models/clog").status() == 404
    expect anonymous().get("/models").status() == 401
  })
}

test "a model that moves to another supplier is hidden from the last one" {
  with_catalog(() => {
    (acme, zenith) = (add_account("acme", "supplier"), add_account("zenith", "supplier"))
    expect scenes.put_model("boot", "zenith").status() == 200
    expect acme.get("/models/boot").status() == 404 and zenith.get("/models/boot").status() == 200
  })
}

test "a model needs a chart that's been loaded" {
  with_catalog(() => {
    expect scenes.put_model("mule", "acme", chart: "women").text_at("code") == "unknown_chart"
    expect admin().get("/models/mule").status() == 404
  })
}

test "a page of advice has 20 models, and a page of models or of rates has more" {
  with_server(() => {
    expect put_chart("men", "9, 10, 11").status() == 200
    expect scenes.put_model("boot", "acme").status() == 200
    for number in 1..=20 {
      expect scenes.put_model("m{number.zero_pad(2)}", "acme").status() == 200
    }

    first = admin().get("/advice")
    expect first.int_at("items.size") == 20
    second = admin().get("/advice?after={first.text_at("next")}")
    expect second.int_at("items.size") == 1 and second.text_at("items.0.model") == "m20"
    expect not second.body.contains("next")

    for path in ["/models", "/rates/by-model"] {
      page = admin().get(path)
      expect page.int_at("items.size") == 21 and not page.body.contains("next")
    }
  })
}
