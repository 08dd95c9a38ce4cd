// Decides whether a chart may be replaced, or a model moved to another, given the saved records.
import error
import sql
import server/db { Tx }
import ./access { Staff }
import ./size_chart { Chart }
import ./sold_sizes
import ./used_labels

// What replacing a chart does to its models, or a move to the one model.
pub data Change { before: Chart, after: Chart, may_rearrange: Bool }

// Refuses a change that would alter what these models' saved records mean.
pub fn Change.check(self, edit tx: Tx, staff: Staff, models: sql.Rows<access.Models>) {
  sold = sold_sizes.of_models(edit tx, staff, models)

  // A foreign key would refuse this too, but it couldn't say why.
  if sold.any(name => @after.place_of(name) is none) {
    fail error.conflict("a size that has been sold has to keep its name", code: "size_sold")
  }

  if used_labels.first_among(edit tx, staff, models, @moved_or_dropped_labels()) is some(label) {
    fail error.with_field(
      error.conflict(
        "a saved record uses this label, so it has to keep its size",
        code: "label_used",
      ),
      label,
    )
  }

  if not @may_rearrange and @rearranges(sold) {
    fail error.conflict(
      "sizes that have been sold have to keep their order, unless `rearrange` is true",
      code: "sizes_rearranged",
    )
  }
}

// Every label that's in use has its size on the chart as it was, so only these need looking for.
fn Change.moved_or_dropped_labels(self) -> List<Text> {
  kept = Set.of(@after.sizes.flat_map(size => size.also.map(label => (label, size.name))))
  @before.sizes.flat_map(size => size.also.filter(label => not kept.has((label, size.name))))
}

// Whether any two of the sold sizes are the other way round afterwards.
fn Change.rearranges(self, sold: [Text]) -> Bool {
  claim result == any high in 0..@before.sizes.size {
    any low in 0..high {
      is_sold_above(@after, sold, @before.sizes[low].name, @before.sizes[high].name)
    }
  }

  var highest = 0
  for at, size in @before.sizes {
    invariant every low in 0..at {
      if sold.has(@before.sizes[low].name)
          and @after.place_of(@before.sizes[low].name) is some(place) {
        place <= highest
      }
    }

    if sold.has(size.name) and @after.place_of(size.name) is some(place) {
      if place < highest { return true }
      highest = place
    }
  }

  false
}

// Whether both sizes were sold, and the first is further up the chart.
spec fn is_sold_above(chart: Chart, sold: [Text], name: Text, other: Text) -> Bool {
  sold.has(name)
    and sold.has(other)
    and chart.place_of(name) is some(above)
    and chart.place_of(other) is some(below)
    and above > below
}
