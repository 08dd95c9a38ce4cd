// A size conversion chart, which says which labels mean the same size, and which sizes are
// neighbors. Nothing here reads the database.
import json { Json }
import sql { Row }

// A size is stored and reported by its `name`, such as "EU 42". Staff can also load it by any of
// the labels in `also`, such as "US 8.5". A size that's marked `half` is half a size from those
// beside it, and the others are a whole size apart.
pub data ChartSize is Row { name: Text, also: List<Text>, half: Bool = false }
pub ChartSize is Json { omits_defaults = true }

// The sizes are listed from the smallest up.
pub data Chart is Json { sizes: List<ChartSize> }

// Returns the name of the size that has this label.
pub fn Chart.convert(self, label: Str) -> Text? {
  @sizes.first_where(size => size.name == label or size.also.any(other => other == label))?.name
}

pub fn Chart.repeats_a_label(self) -> Bool {
  labels = @sizes.flat_map(size => [size.name] + size.also)
  Set.of(labels).size < labels.size
}

pub fn Chart.has_halves_in_a_row(self) -> Bool {
  claim result == any at in 1..@sizes.size { @sizes[at - 1].half and @sizes[at].half }

  for at in 1..@sizes.size {
    if @sizes[at - 1].half and @sizes[at].half { return true }
  }

  false
}

pub fn Chart.place_of(self, name: Str) -> Int? { @sizes.find_where(size => size.name == name) }

// Returns how far up the chart a size is, in half sizes. Whole sizes are at 1, 3, 5 and so on,
// which leaves room for a half size before, between and after them.
pub fn Chart.position_in_halves(self, at: Size) -> Int {
  require at < @sizes.size

  2 * @sizes[..at].count(size => not size.half) + if @sizes[at].half { 0 } else { 1 }
}

// ## What's proved about half sizes

pub proof fn a_half_size_is_half_a_step(chart: Chart, at: Size) {
  require 1 <= at < chart.sizes.size, not chart.has_halves_in_a_row()

  claim chart.position_in_halves(at) - chart.position_in_halves(at - 1)
    == if chart.sizes[at - 1].half or chart.sizes[at].half { 1 } else { 2 }
}

// A vote only knows the chart by these positions, so adding a half size changes none.
pub proof fn adding_a_half_size_moves_no_other(
  before: Chart,
  after: Chart,
  at: Size,
  new: ChartSize,
  other: Size,
) {
  require at <= before.sizes.size, other < before.sizes.size, new.half
  require after.sizes == before.sizes[..at] + [new] + before.sizes[at..]

  claim after.position_in_halves(if other < at { other } else { other + 1 })
    == before.position_in_halves(other)

  prove if other < at {
    after.sizes[..other] == before.sizes[..other]
  } else {
    after.sizes[..other + 1] == before.sizes[..at] + [new] + before.sizes[at..other]
      and before.sizes[..other] == before.sizes[..at] + before.sizes[at..other]
  }
}
