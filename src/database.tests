import error
import keys { KeyChecks }
import server/scenarios { anonymous, set_peer, wait }
import server/test_db
import ./scenes { admin, boots, exchange, sell, send_back, with_catalog }

with scenarios, Keys, KeyChecks = scenes.fake_keys()

// No route sends these. The constraints are there for the routes that are added later.
test "the database refuses rows that would spoil the reports" {
  with_catalog(() => {
    sell([boots("A", ["EU 41", "EU 42"])])
    send_back([exchange("A", "EU 42", "EU 43")])

    with db.Pool = db.new_pool(), db.Db = test_db.of_scene() {
      expect db.execute(
        "update pair set returned_on = return_by + 1 where number = 1"
      ) fails error.Error { cause: :constraint("returned_in_window"), .. }
      expect db.execute("update pair set reason = 'other' where number = 0") fails error.Error {
        cause: :constraint("return_is_whole"),
        ..,
      }

      expect db.execute("update pair set replaces = 'A-42' where number = 0") fails error.Error {
        cause: :duplicate(_),
        ..,
      }

      expect db.execute("delete from chart_size where name = 'EU 43'") fails error.Error {
        cause: :foreign_key("size_is_on_chart"),
        ..,
      }

      expect db.execute("update pair set size = 'EU 50' where number = 0") fails error.Error {
        cause: :foreign_key("size_is_sold"),
        ..,
      }
    }
  })
}

// ## The health check

fn health() -> Int { anonymous().get("/healthz").status() }

test "the health check fails while the database is down, and recovers with it" {
  with_catalog(() => {
    expect health() == 200
    set_peer("sql", :down)
    wait(1s)
    expect health() == 503
    set_peer("sql", :ok)
    wait(1s)
    expect health() == 200
  })
}

type Link = up | down | silent | dropping

test "whatever becomes of the database, the health check soon says whether reports can be read" (
  links: [Link; 4],
) {
  with_catalog(() => {
    for link in links {
      set_peer("sql", match link {
        :up => :ok
        :down => :down
        :silent => :stall
        :dropping => :drop
      })

      wait(1s)

      asked = Clock.monotonic()
      status = health()
      expect Clock.monotonic() - asked < 6s
      expect status == if link is :up { 200 } else { 503 }
      expect (status == 200) == (admin().get("/rates/by-model").status() == 200)
    }
  })
}
