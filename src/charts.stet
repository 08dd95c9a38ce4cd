// Size conversion charts. A chart says which labels mean the same size, and which sizes are
// neighbors.
import error
import json { Json }
import sql { Row }
import server/db { Tx }
import server/http
import server/verbs { Verbs }
import ./access { Staff, User }
import ./names { Code, Name }

// A size is stored and reported by its `name`, such as "EU 42". Staff can also load it by any of
// the labels in `also`, such as "US 8.5". A size that's marked `half` is half a size from those
// beside it, and the others are a whole size apart.
pub data ChartSize is Row { name: Text, also: List<Text>, half: Bool = false }
pub ChartSize is Json { omits_defaults = true }

// The sizes are listed from the smallest up.
pub data Chart is Json { sizes: List<ChartSize> }

// Returns the name of the size that has this label.
pub fn Chart.convert(self, label: Str) -> Text? {
  @sizes.first_where(size => size.name == label or size.also.any(other => other == label))?.name
}

pub fn unknown_size(field: Str) -> error.Error {
  error.with_field(error.new(422, "isn't on the model's chart", code: "unknown_size"), field)
}

fn Chart.repeats_a_label(self) -> Bool {
  labels = @sizes.flat_map(size => [size.name] + size.also)
  Set.of(labels).size < labels.size
}

fn Chart.has_halves_in_a_row(self) -> Bool {
  claim result == any at in 1..@sizes.size { @sizes[at - 1].half and @sizes[at].half }

  for at in 1..@sizes.size {
    if @sizes[at - 1].half and @sizes[at].half { return true }
  }

  false
}

fn Chart.place_of(self, name: Str) -> Int? { @sizes.find_where(size => size.name == name) }

// Whether any two of the sold sizes are the other way round on `after`.
fn Chart.is_rearranged_by(self, after: Chart, sold: [Text]) -> Bool {
  claim result == any high in 0..@sizes.size {
    any low in 0..high {
      is_sold_above(after, sold, @sizes[low].name, @sizes[high].name)
    }
  }

  var highest = 0
  for at, size in @sizes {
    invariant every low in 0..at {
      if sold.has(@sizes[low].name) and after.place_of(@sizes[low].name) is some(place) {
        place <= highest
      }
    }

    if sold.has(size.name) and after.place_of(size.name) is some(place) {
      if place < highest { return true }
      highest = place
    }
  }

  false
}

// Whether both sizes were sold, and the first is further up the chart.
spec fn is_sold_above(chart: Chart, sold: [Text], name: Text, other: Text) -> Bool {
  sold.has(name)
    and sold.has(other)
    and chart.place_of(name) is some(above)
    and chart.place_of(other) is some(below)
    and above > below
}

// Returns how far up the chart a size is, in half sizes. Whole sizes are at 1, 3, 5 and so on,
// which leaves room for a half size before, between and after them.
fn Chart.position_in_halves(self, at: Size) -> Int {
  require at < @sizes.size

  2 * @sizes[..at].count(size => not size.half) + if @sizes[at].half { 0 } else { 1 }
}

pub proof fn a_half_size_is_half_a_step(chart: Chart, at: Size) {
  require 1 <= at < chart.sizes.size, not chart.has_halves_in_a_row()

  claim chart.position_in_halves(at) - chart.position_in_halves(at - 1)
    == if chart.sizes[at - 1].half or chart.sizes[at].half { 1 } else { 2 }
}

// A vote only knows the chart by these positions, so adding a half size changes none.
pub proof fn adding_a_half_size_moves_no_other(
  before: Chart,
  after: Chart,
  at: Size,
  new: ChartSize,
  other: Size,
) {
  require at <= before.sizes.size, other < before.sizes.size, new.half
  require after.sizes == before.sizes[..at] + [new] + before.sizes[at..]

  claim after.position_in_halves(if other < at { other } else { other + 1 })
    == before.position_in_halves(other)

  prove if other < at {
    after.sizes[..other] == before.sizes[..other]
  } else {
    after.sizes[..other + 1] == before.sizes[..at] + [new] + before.sizes[at..other]
      and before.sizes[..other] == before.sizes[..at] + before.sizes[at..other]
  }
}

pub fn add_routes(edit router: http.Router<User>) {
  router.change("PUT /charts/:id", put_chart)
  router.query("GET /charts/:id", show_chart)
}

// Labels are checked as they come in, so a stricter rule can't make a saved chart unreadable.
data NewSize is Json { name: Name, also: List<Name> = [], half: Bool = false }
data NewChart is Json { sizes: List<NewSize>, rearrange: Bool = false }

fn put_chart(staff: Staff, edit tx: Tx, id: Code, new: NewChart) -> Chart {
  chart = Chart {
    sizes: new.sizes.map(size => ChartSize { name: size.name, also: size.also, half: size.half }),
  }

  error.check(not chart.sizes.is_empty(), "a chart needs at least one size")
  error.check(not chart.repeats_a_label(), "a label can only be on a chart once")
  error.check(not chart.has_halves_in_a_row(), "two sizes in a row can't both be half sizes")

  sizes = access.chart_sizes(staff)
  if find(edit tx, sizes.read_only(), id) is some(before) {
    models = access.models(staff).where("chart_id = {id}").read_only()
    Change { before, after: chart, may_rearrange: new.rearrange }.check(edit tx, staff, models)
  }

  tx.execute("insert into {access.charts(staff)} (id) values ({id}) on conflict do nothing")
  tx.execute("delete from {sizes} where chart_id = {id}")
  for position, size in chart.sizes {
    tx.execute("""
      insert into {sizes} (chart_id, position, position_in_halves, name, also, half)
      values ({id}, {position}, {chart.position_in_halves(position)}, {size.name},
        {size.also}::text[], {size.half})
      """)
  }

  chart
}

// What replacing a chart does to its models, or a move to the one model.
pub data Change { before: Chart, after: Chart, may_rearrange: Bool }

// Refuses a change that would alter what these models' saved records mean.
pub fn Change.check(self, edit tx: Tx, staff: Staff, models: sql.Rows<access.Models>) {
  sold = tx.all<Text>("""
    select distinct size from {access.sold_sizes(staff)}
    where model_id in (select model.id from {models})
    """)

  // A foreign key would refuse this too, but it couldn't say why.
  if sold.any(name => @after.place_of(name) is none) {
    fail error.conflict("a size that has been sold has to keep its name", code: "size_sold")
  }

  @check_labels(edit tx, staff, models)

  if not @may_rearrange and @before.is_rearranged_by(@after, sold) {
    fail error.conflict(
      "sizes that have been sold have to keep their order, unless `rearrange` is true",
      code: "sizes_rearranged",
    )
  }
}

// Every label that's in use has its size on the chart as it was, so only these need looking for.
fn Change.moved_or_dropped_labels(self) -> List<Text> {
  kept = Set.of(@after.sizes.flat_map(size => size.also.map(label => (label, size.name))))
  @before.sizes.flat_map(size => size.also.filter(label => not kept.has((label, size.name))))
}

fn Change.check_labels(self, edit tx: Tx, staff: Staff, models: sql.Rows<access.Models>) {
  used = tx.all<Text>("""
    select distinct label from {access.used_labels(staff)}
    where label = any({@moved_or_dropped_labels()}) and model_id in (select model.id from {models})
    order by label
    """)
  label = used.first() else return

  fail error.with_field(
    error.conflict(
      "a saved record uses this label, so it has to keep its size",
      code: "label_used",
    ),
    label,
  )
}

fn show_chart(staff: Staff, edit tx: Tx, id: Code) -> Chart {
  error.found(find(edit tx, access.chart_sizes(staff).read_only(), id))
}

pub fn find(edit tx: Tx, rows: sql.Rows<access.ChartSizes>, id: Str) -> Chart? {
  sizes = tx.all<ChartSize>("select * from {rows} where chart_id = {id} order by position")
  if sizes.is_empty() { none } else { Chart { sizes } }
}
