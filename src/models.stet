// The shoe models. Each has a supplier, and is sized by one chart.
import error
import json { Json }
import sql { Row }
import server/db { Page, Tx }
import server/http
import server/owned
import server/row
import server/verbs { Verbs }
import ./access { Reader, Staff, User }
import ./chart_changes { Change }
import ./charts
import ./names { Code, Name }
import ./size_chart { Chart }

pub data Model is Json { id: Text, name: Text, supplier: Text, chart: Text }
pub Model is Row { chart as "chart_id" }

pub fn add_routes(edit router: http.Router<User>) {
  router.change("PUT /models/:id", put_model)
  router.query("GET /models", list_models)
  router.query("GET /models/:id", show_model)
}

data Details is Json { name: Name, supplier: Code, chart: Code, rearrange: Bool = false }

fn put_model(staff: Staff, edit tx: Tx, id: Code, details: Details) -> Model {
  chart = charts.find(edit tx, access.chart_sizes(staff).read_only(), details.chart)
    else fail error.with_field(
      error.new(422, "isn't a known chart", code: "unknown_chart"),
      "chart",
    )

  this_model = access.models(staff).where("id = {id}").read_only()
  if tx.one<Text>("select chart_id from {this_model}") is some(chart_id) {
    before = saved_chart(edit tx, staff, chart_id)
    change = Change { before, after: chart, may_rearrange: details.rearrange }
    change.check(edit tx, staff, this_model)
  }

  row.required(tx.execute_one<Model>("""
    insert into {access.models(staff)} (id, name, supplier, chart_id)
    values ({id}, {details.name}, {details.supplier}, {details.chart})
    on conflict (id) do update
    set name = excluded.name, supplier = excluded.supplier, chart_id = excluded.chart_id
    returning *
    """))
}

fn saved_chart(edit tx: Tx, staff: Staff, id: Str) -> Chart {
  charts.find(edit tx, access.chart_sizes(staff).read_only(), id)
    else panic("a model's chart has sizes")
}

pub type Paging = owned.Wanted<100>

pub fn list_models(reader: Reader, edit tx: Tx, paging: Paging) -> Page<Model> {
  tx.page<Model>(reader.models(), "id", paging.page())
}

// Another supplier's model gets 404, as if it didn't exist.
pub fn show_model(reader: Reader, edit tx: Tx, id: Code) -> Model {
  error.found(tx.find<Model>(reader.models(), id))
}

pub fn chart_of(reader: Reader, edit tx: Tx, model: Model) -> Chart {
  charts.find(edit tx, reader.chart_sizes(), model.chart) else panic("a model's chart has sizes")
}

// ## Converting the sizes in a batch

// Returns the id of each known model's chart.
fn chart_ids(edit tx: Tx, staff: Staff, model_ids: [Text]) -> Map<Text, Text> {
  ids = Set.of(model_ids).keys()
  found = tx.all<Model>("select * from {access.models(staff)} where id = any({ids})")
  Map.of(found, model => (model.id, model.chart))
}

// Some models, with their charts.
pub type Catalog { chart_ids: Map<Text, Text>, charts: Map<Text, Chart> }

pub fn catalog(edit tx: Tx, staff: Staff, model_ids: [Text]) -> Catalog {
  var found = Catalog { chart_ids: chart_ids(edit tx, staff, model_ids), charts: Map() }
  for id in Set.of(found.chart_ids.values()) { found.charts[id] = saved_chart(edit tx, staff, id) }

  found
}

// Returns the name of the model's size that has this label. `field` is where the label came from.
pub fn Catalog.convert(self, model: Str, label: Str, field: Str = "size") -> Text {
  chart_id = @chart_ids.get(model) else fail error.with_field(
    error.new(422, "isn't a known model", code: "unknown_model"),
    "model",
  )
  chart = @charts.get(chart_id) else panic("a catalog has each of its models' charts")
  chart.convert(label) else fail charts.unknown_size(field)
}
