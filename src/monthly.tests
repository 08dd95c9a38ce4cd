import sim
import tasks

fn day(text: Str) -> Date { Date.parse(text) else panic("that's a date") }

// One pair that was sold on each of the two days, and came back.
fn two_sold(first: Str, last: Str) -> Sales {
  return_by = day("2027-02-28")
  count = Count { reason: :other, pairs: 2, first_return_by: return_by, last_return_by: return_by }
  Sales { first_sold_on: day(first), last_sold_on: day(last), count }
}

test "months are listed in order, and a month of another year is another month" {
  sales = [
    two_sold("2027-01-01", "2027-01-31"),
    two_sold("2026-12-31", "2026-12-31"),
    two_sold("2026-01-05", "2026-01-06"),
    two_sold("2027-01-15", "2027-01-15"),
  ]

  expect by_month(sales, day("2027-03-01")).map(row => "{row.month} {row.tally.value.returned}")
    == ["2026-01 2", "2026-12 2", "2027-01 4"]
  expect by_month([], day("2027-03-01")).is_empty()
}

test "a count from two months is never reported" {
  sim.allow_panics(1)
  sales = [two_sold(each("2026-12-31", "2026-01-01"), "2027-01-01")]
  expect tasks.isolated(() => by_month(sales, day("2027-03-01"))) fails tasks.StopReport { .. }
}
