// The routes that give a model's fit votes, and its advice to size up or down.
import json { Json }
import time
import server/db { Page, Tx }
import server/http
import server/verbs { Verbs }
import ./access { Reader, TriedPair }
import ./models { Model, Paging }
import ./names { Code }
import ./poll { Advice, Purchase, Votes }

pub fn add_routes(edit router: http.Router<Text>) {
  router.query("GET /advice", list_advice)
  router.query("GET /advice/:id", show_advice)
}

data Report { model: Text, votes: Votes, advice: Advice? }
Report is Json { writes_null = true }

fn list_advice(reader: Reader, edit tx: Tx, paging: Paging) -> Page<Report> {
  page = models.list_models(reader, edit tx, paging)
  Page { items: page.items.map(model => report_on(reader, edit tx, model)), next: page.next }
}

fn show_advice(reader: Reader, edit tx: Tx, id: Code) -> Report {
  report_on(reader, edit tx, models.show_model(reader, edit tx, id))
}

fn report_on(reader: Reader, edit tx: Tx, model: Model) -> Report {
  today = time.date(Clock.now())
  votes = poll.count(purchases_of(reader, edit tx, model), today)
  Report { model: model.id, votes, advice: votes.advice() }
}

// Returns them from the earliest to the latest. Most purchases are of one pair, and those are left
// out, since they can't vote.
fn purchases_of(reader: Reader, edit tx: Tx, model: Model) -> List<Purchase> {
  rows = tx.all<TriedPair>("""
    select * from (
      select *, count(*) over (partition by order_id) as pairs_in_purchase
      from {reader.tried_pairs(model.id)}) counted
    where pairs_in_purchase > 1
    order by sold_on, order_id collate "C"
    """)

  rows
    .chunks_by(row => row.order_id[..])
    .map(chunk => Purchase { shopper: chunk[0].shopper, pairs: chunk.map(row => row.tried) })
}
