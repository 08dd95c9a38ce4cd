// The routes by which staff load size charts and read them back, and the rows that hold them.
import error
import json { Json }
import sql
import server/db { Tx }
import server/http
import server/verbs { Verbs }
import ./access { Staff, User }
import ./chart_changes { Change }
import ./names { Code, Name }
import ./size_chart { Chart, ChartSize }

pub fn add_routes(edit router: http.Router<User>) {
  router.change("PUT /charts/:id", put_chart)
  router.query("GET /charts/:id", show_chart)
}

// Labels are checked as they come in, so a stricter rule can't make a saved chart unreadable.
data NewSize is Json { name: Name, also: List<Name> = [], half: Bool = false }
data NewChart is Json { sizes: List<NewSize>, rearrange: Bool = false }

fn put_chart(staff: Staff, edit tx: Tx, id: Code, new: NewChart) -> Chart {
  chart = Chart {
    sizes: new.sizes.map(size => ChartSize { name: size.name, also: size.also, half: size.half }),
  }

  error.check(not chart.sizes.is_empty(), "a chart needs at least one size")
  error.check(not chart.repeats_a_label(), "a label can only be on a chart once")
  error.check(not chart.has_halves_in_a_row(), "two sizes in a row can't both be half sizes")

  sizes = access.chart_sizes(staff)
  if find(edit tx, sizes.read_only(), id) is some(before) {
    models = access.models(staff).where("chart_id = {id}").read_only()
    Change { before, after: chart, may_rearrange: new.rearrange }.check(edit tx, staff, models)
  }

  tx.execute("insert into {access.charts(staff)} (id) values ({id}) on conflict do nothing")
  tx.execute("delete from {sizes} where chart_id = {id}")
  for position, size in chart.sizes {
    tx.execute("""
      insert into {sizes} (chart_id, position, position_in_halves, name, also, half)
      values ({id}, {position}, {chart.position_in_halves(position)}, {size.name},
        {size.also}::text[], {size.half})
      """)
  }

  chart
}

fn show_chart(staff: Staff, edit tx: Tx, id: Code) -> Chart {
  error.found(find(edit tx, access.chart_sizes(staff).read_only(), id))
}

pub fn find(edit tx: Tx, rows: sql.Rows<access.ChartSizes>, id: Str) -> Chart? {
  sizes = tx.all<ChartSize>("select * from {rows} where chart_id = {id} order by position")
  if sizes.is_empty() { none } else { Chart { sizes } }
}

pub fn unknown_size(field: Str) -> error.Error {
  error.with_field(error.new(422, "isn't on the model's chart", code: "unknown_size"), field)
}
