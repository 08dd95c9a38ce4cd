// Size conversion charts. A chart says which labels mean the same size, and which sizes are
// neighbors.
import error
import json { Json }
import sql { Row }
import server/db { Tx }
import server/http
import server/verbs { Verbs }
import ./access { Staff, User }
import ./names { Code, Name }

// A size is stored and reported by its `name`, such as "EU 42". Staff can also load it by any of
// the labels in `also`, such as "US 8.5".
pub data ChartSize is Json, Row { name: Text, also: List<Text> }

// The sizes are listed from the smallest up.
pub data Chart is Json { sizes: List<ChartSize> }

// Returns the name of the size that has this label.
pub fn Chart.convert(self, label: Str) -> Text? {
  @sizes.first_where(size => size.name == label or size.also.any(other => other == label))?.name
}

pub fn unknown_size(field: Str) -> error.Error {
  error.with_field(error.new(422, "isn't on the model's chart", code: "unknown_size"), field)
}

fn Chart.repeats_a_label(self) -> Bool {
  labels = @sizes.flat_map(size => [size.name] + size.also)
  Set.of(labels).size < labels.size
}

pub fn add_routes(edit router: http.Router<User>) {
  router.change("PUT /charts/:id", put_chart)
  router.query("GET /charts/:id", show_chart)
}

// Labels are checked as they come in, so a stricter rule can't make a saved chart unreadable.
data NewSize is Json { name: Name, also: List<Name> = [] }
data NewChart is Json { sizes: List<NewSize> }

fn put_chart(staff: Staff, edit tx: Tx, id: Code, new: NewChart) -> Chart {
  chart = Chart { sizes: new.sizes.map(size => ChartSize { name: size.name, also: size.also }) }
  error.check(not chart.sizes.is_empty(), "a chart needs at least one size")
  error.check(not chart.repeats_a_label(), "a label can only be on a chart once")
  check_keeps_records(
    edit tx,
    staff,
    access.models(staff).where("chart_id = {id}").read_only(),
    chart,
  )

  sizes = access.chart_sizes(staff)
  tx.execute("insert into {access.charts(staff)} (id) values ({id}) on conflict do nothing")
  tx.execute("delete from {sizes} where chart_id = {id}")
  for position, size in chart.sizes {
    tx.execute("""
      insert into {sizes} (chart_id, position, name, also)
      values ({id}, {position}, {size.name}, {size.also}::text[])
      """)
  }

  chart
}

data Conversion is Row { label: Text, size: Text }

// Refuses a chart under which a saved order or return of one of these models would mean something
// else. A foreign key would refuse a missing size too, but it couldn't say why.
pub fn check_keeps_records(
  edit tx: Tx,
  staff: Staff,
  models: sql.Rows<access.Models>,
  chart: Chart,
) {
  ids = tx.all<Text>("select id from {models}")
  kept: List<Text> = chart.sizes.map(size => size.name)
  dropped = tx.one<Text>("""
    select size from {access.pairs(staff)} where model_id = any({ids}) and size <> all({kept}) limit 1
    """)
  if dropped is not none {
    fail error.conflict("a size that has been sold has to keep its name", code: "size_sold")
  }

  used = tx.all<Conversion>("""
    select distinct label, size from {access.used_labels(staff)} where model_id = any({ids})
    order by label
    """)
  if used.first_where(each => chart.convert(each.label) != each.size) is some(changed) {
    fail error.with_field(
      error.conflict(
        "a saved record was loaded by this label, so it has to keep its size",
        code: "label_used",
      ),
      changed.label,
    )
  }
}

fn show_chart(staff: Staff, edit tx: Tx, id: Code) -> Chart {
  error.found(find(edit tx, access.chart_sizes(staff).read_only(), id))
}

pub fn find(edit tx: Tx, rows: sql.Rows<access.ChartSizes>, id: Str) -> Chart? {
  sizes = tx.all<ChartSize>("select * from {rows} where chart_id = {id} order by position")
  if sizes.is_empty() { none } else { Chart { sizes } }
}
