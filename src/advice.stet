// The routes that give a model's fit votes, and its advice to size up or down.
import error
import format { Flat }
import json { Json }
import time
import server/db { Page }
import server/http
import server/owned
import server/verbs { Verbs }
import ./access { Reader, User }
import ./filters { NoMore, Only, Period }
import ./models { Model }
import ./names { Code }
import ./poll { Advice, Counts, Poll }
import ./purchases { Joiner }

pub fn add_routes(edit router: http.Router<User>) {
  router.read("GET /advice", list_advice)
  router.read("GET /advice/:id", show_advice)
}

data Report {
  model: Text,
  counts: Flat<Counts>,
  advice: Advice?,
  by: F64?,  // in sizes. A half is exact, and a whole number is written without a point
}

Report is Json { writes_null = true }

// Each model's sales are read in turn, so a page is short.
type Paging = owned.Wanted<20>

fn list_advice(
  reader: Reader,
  _: Only<Period, Paging>,
  period: Period,
  paging: Paging,
) -> Page<Report> {
  period.check()
  page = db.page<Model>(reader.models(), "id", paging.page())
  Page { items: page.items.map(model => report_on(reader, model, period)), next: page.next }
}

fn show_advice(reader: Reader, _: Only<Period, NoMore>, id: Code, period: Period) -> Report {
  model = error.found(db.find<Model>(reader.models(), id))
  period.check()
  report_on(reader, model, period)
}

fn report_on(reader: Reader, model: Model, period: Period) -> Report {
  today = time.date(Clock.now())
  var joiner = Joiner(), voters = Poll()

  // A best seller has too many sales to read in one go without holding up other requests. They're
  // all read, whatever the period, since one that's outside it can join a purchase or begin one.
  db.each_batch<purchases.Sale>(
    """
      select * from {reader.sales(model.id)} order by shopper collate "C", sold_on
      """,
    batch => voters.add_purchases(batch.filter_map(sale => joiner.add(sale, today)), period),
  )
  voters.add_purchases(joiner.finish(), period)

  counts = voters.count()
  advice = counts.advice()
  by = advice.map(given => {
    F64(voters.distance(given) else panic("advice has votes, and each has a distance")) / 2.0
  })

  Report { model: model.id, counts: Flat(counts), advice, by }
}
