// Return rates by model, by size and by month of sale. They're worked out afresh for each request.
import error
import format { Flat }
import json { Json }
import sql { Row }
import time { Date }
import server/db { Page, Tx }
import server/http
import server/verbs { Verbs }
import ./access { Reader, SoldPair, User }
import ./charts
import ./filters { Only, Period }
import ./models { Paging }
import ./monthly { MonthRate, Sales }
import ./names { Code, Name }
import ./tally { Count, Tally }

pub fn add_routes(edit router: http.Router<User>) {
  router.query("GET /rates/by-model", rates_by_model)
  router.query("GET /rates/by-size", rates_by_size)
  router.query("GET /rates/by-month", rates_by_month)
}

// ## Counting

fn sold_in(reader: Reader, period: Period) -> sql.Rows<SoldPair> {
  period.check()

  var pairs = reader.sold_pairs()
  if period.from is some(month) { pairs = pairs.where("sold_on >= {month.first_day()}") }
  if period.to is some(month) { pairs = pairs.where("sold_on <= {month.last_day()}") }
  pairs
}

type GroupKey {}
data KeyedCount is Row { key: Text, count: Count }

// Returns the counts for each value of `key` that some pair has. Open pairs are bundled apart from
// closed ones, since a tally refuses a count that has both.
fn count_by(
  edit tx: Tx,
  pairs: sql.Rows<SoldPair>,
  key: sql.Fragment<GroupKey>,
  today: Date,
) -> Map<Text, List<Count>> {
  rows = tx.all<KeyedCount>("""
    select {key} as key, reason, count(*) as pairs,
      min(return_by) as first_return_by, max(return_by) as last_return_by
    from {pairs} group by 1, 2, return_by < {today}
    """)

  var counts = Map<Text, List<Count>>()
  for row in rows { counts.get_or_insert(row.key, []).push(row.count) }
  counts
}

// Like `count_by`, but no count has sales from more than one month.
fn count_sales(edit tx: Tx, pairs: sql.Rows<SoldPair>, today: Date) -> List<Sales> {
  tx.all<Sales>("""
    select min(sold_on) as first_sold_on, max(sold_on) as last_sold_on, reason, count(*) as pairs,
      min(return_by) as first_return_by, max(return_by) as last_return_by
    from {pairs} group by date_trunc('month', sold_on::timestamp), reason, return_by < {today}
    """)
}

fn tally_of(counts: Map<Text, List<Count>>, key: Str, today: Date) -> Flat<Tally> {
  Flat(tally.add_up(counts.get(key) else [], today))
}

// ## Routes

data ModelRate is Json { model: Text, tally: Flat<Tally> }

fn rates_by_model(
  reader: Reader,
  edit tx: Tx,
  _: Only<Period, Paging>,
  period: Period,
  paging: Paging,
) -> Page<ModelRate> {
  page = models.list_models(reader, edit tx, paging)
  ids = page.items.map(model => model.id)
  today = time.date(Clock.now())
  counts =
    count_by(edit tx, sold_in(reader, period).where("model_id = any({ids})"), "model_id", today)
  Page {
    items: ids.map(id => ModelRate { model: id, tally: tally_of(counts, id, today) }),
    next: page.next,
  }
}

data OfModel is http.Query { model: Code }
data SizeRate is Json { size: Text, tally: Flat<Tally> }
data SizeRates is Json { items: List<SizeRate> }

// Lists every size on the model's chart, from the smallest up.
fn rates_by_size(
  reader: Reader,
  edit tx: Tx,
  _: Only<OfModel, Period>,
  of: OfModel,
  period: Period,
) -> SizeRates {
  chart = models.chart_of(reader, edit tx, models.show_model(reader, edit tx, of.model))
  today = time.date(Clock.now())
  counts = count_by(edit tx, sold_in(reader, period).where("model_id = {of.model}"), "size", today)
  SizeRates {
    items: chart.sizes.map(size => SizeRate {
      size: size.name,
      tally: tally_of(counts, size.name, today),
    }),
  }
}

data Narrowing { model: Code? = none, size: Name? = none }
Narrowing is http.Query { null_is_none = false }

data MonthRates is Json { items: List<MonthRate> }

// Lists the months that had sales, from the earliest on.
fn rates_by_month(
  reader: Reader,
  edit tx: Tx,
  _: Only<Narrowing, Period>,
  only: Narrowing,
  period: Period,
) -> MonthRates {
  var pairs = sold_in(reader, period)
  if only.model is some(id) {
    model = models.show_model(reader, edit tx, id)
    pairs = pairs.where("model_id = {id}")
    if only.size is some(label) {
      size =
        models.chart_of(reader, edit tx, model).convert(label) else fail charts.unknown_size("size")
      pairs = pairs.where("size = {size}")
    }
  } else if only.size is not none {
    fail error.with_field(
      error.bad_request("needs a model, whose chart gives it a meaning"),
      "size",
    )
  }

  today = time.date(Clock.now())
  MonthRates { items: monthly.by_month(count_sales(edit tx, pairs, today), today) }
}
