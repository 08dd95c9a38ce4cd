import keys { KeyChecks }
import tasks
import server/scenarios { anonymous, wait }
import ./scenes { admin, with_server, with_token }

with scenarios, Keys, KeyChecks = scenes.fake_keys()

test "only staff add accounts" {
  with_server(() => {
    body = `{"name":"bo","role":"staff"}`
    added = admin().post("/accounts", `{"name":"ann","role":"merchandiser"}`)
    expect with_token("ann", added.text_at("token")).post("/accounts", body).status() == 403
    expect anonymous().post("/accounts", body).status() == 401
    expect admin().post("/accounts", body).status() == 201
    expect admin().post("/accounts", body).text_at("code") == "name_taken"
  })
}

test "an account names a supplier just if it's a supplier's" {
  with_server(() => {
    expect admin().post("/accounts", `{"name":"a","role":"supplier"}`).status() == 400
    expect admin().post("/accounts", `{"name":"a","role":"staff","supplier":"acme"}`).status()
      == 400
    added = admin().post("/accounts", `{"name":"a","role":"supplier","supplier":"acme"}`)
    expect added.status() == 201 and added.text_at("supplier") == "acme"
  })
}

test "a token stops working once it's replaced, or its account is removed" {
  with_server(() => {
    added = admin().post("/accounts", `{"name":"ann","role":"staff"}`)
    (path, first) = ("/accounts/{added.int_at("id")}", with_token("ann", added.text_at("token")))
    expect first.get("/accounts").json_at("items") == `[{"id":1,"name":"ann","role":"staff"}]`

    second = with_token("ann", admin().post("{path}/token", "").text_at("token"))
    expect first.get("/accounts").status() == 401 and second.get("/accounts").status() == 200

    expect admin().delete(path).status() == 204
    expect second.get("/accounts").status() == 401
    expect admin().delete(path).status() == 404
  })
}

test "staff who are removed while a request is on its way can't leave an account behind" {
  with_server(() => {
    ann = scenes.add_account("ann", "staff")
    statuses = tasks.map_index(2, i => {
      if i == 0 {
        return ann.with_slow_body(1s).post("/accounts", `{"name":"bo","role":"staff"}`).status()
      }

      wait(300ms)
      admin().delete("/accounts/1").status()
    })

    expect statuses == [401, 204]
    expect admin().get("/accounts").int_at("items.size") == 0
  })
}
