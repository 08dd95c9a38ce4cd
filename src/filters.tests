import keys { KeyChecks }
import server/scenarios
import ./scenes { admin, with_catalog }

with scenarios, Keys, KeyChecks = scenes.fake_keys()

test "a report refuses a filter that would do nothing, and names it" {
  with_catalog(() => {
    for (path, field) in [
      ("/rates/by-month?modle=boot", "modle"),
      ("/rates/by-model?model=boot", "model"),
      ("/rates/by-size?model=boot&size=US%208", "size"),
      ("/rates/by-size?modle=boot", "modle"),
      ("/advice/boot?from=2027-01", "from"),
      ("/rates/by-month?from=2026-05&to=2026-01", "from"),
      ("/rates/by-model?from=2027-01&to=2026-12", "from"),
      ("/rates/by-size?model=boot&to=2026-01&from=2026-02", "from"),
      ("/rates/by-month?model=", "model"),
    ] {
      reply = admin().get(path)
      expect reply.status() == 400 and reply.text_at("field") == field
    }

    for path in [
      "/rates/by-model?from=2026-03&to=2026-03&limit=1",
      "/advice?limit=1",
      "/advice?after=",
      "/advice/boot?",
      "/rates/by-month?m%6Fdel=boot&",
    ] {
      expect admin().get(path).status() == 200
    }
  })
}
