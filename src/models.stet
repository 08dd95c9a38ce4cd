// The shoe models. Each has a supplier, and is sized by one chart.
import error
import json { Json }
import sql { Row }
import server/db { Page, Tx }
import server/http { Staff }
import server/owned
import server/row
import server/verbs { Verbs }
import ./access { Reader }
import ./charts
import ./names { Code, Name }

pub data Model is Json { id: Text, name: Text, supplier: Text, chart: Text }
pub Model is Row { chart as "chart_id" }

pub fn add_routes(edit router: http.Router<Text>) {
  router.change("PUT /models/:id", put_model)
  router.query("GET /models", list_models)
  router.query("GET /models/:id", show_model)
}

data Details is Json { name: Name, supplier: Code, chart: Code }

fn put_model(staff: Staff<Text>, edit tx: Tx, id: Code, details: Details) -> Model {
  if charts.find(edit tx, access.chart_sizes(staff).read_only(), details.chart) is none {
    fail error.with_field(error.new(422, "no chart has that id", code: "unknown_chart"), "chart")
  }

  row.required(tx.execute_one<Model>("""
    insert into {access.models(staff)} (id, name, supplier, chart_id)
    values ({id}, {details.name}, {details.supplier}, {details.chart})
    on conflict (id) do update
    set name = excluded.name, supplier = excluded.supplier, chart_id = excluded.chart_id
    returning *
    """))
}

pub type Paging = owned.Wanted<100>

pub fn list_models(reader: Reader, edit tx: Tx, paging: Paging) -> Page<Model> {
  tx.page<Model>(reader.models(), "id", paging.page())
}

// Another supplier's model gets 404, as if it didn't exist.
pub fn show_model(reader: Reader, edit tx: Tx, id: Code) -> Model {
  error.found(tx.find<Model>(reader.models(), id))
}
