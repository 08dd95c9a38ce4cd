import sim
import tasks

fn march(day: time.Day) -> Date { Date.of(2027, 3, day) else panic("that's a day in March") }

test "a count is final once its last window is over, and open until its first is" {
  counts = [
    Count { reason: :other, pairs: 2, first_return_by: march(10), last_return_by: march(12) },
  ]
  expect add_up(counts, march(10)).open == 2
  expect add_up(counts, march(13)).returned == 2
}

test "a count of both open and closed pairs is never reported" {
  sim.allow_panics(1)
  counts = [
    Count { reason: :other, pairs: 2, first_return_by: march(10), last_return_by: march(12) },
  ]
  today = march(each(11, 12))
  expect tasks.isolated(() => add_up(counts, today)) fails tasks.StopReport { .. }
}
