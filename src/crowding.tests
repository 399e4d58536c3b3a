import ./helpers { celsius }
import ./sharing { Power }
import ./thermal { Body }

// Runs are given as (power, asked, slot) and fill core 0. Returns what each forgoes on core 1.
fn forgone(
  wants: [(Power, Ticks, Ticks)],
  leftover: Size,
  headroom: Size,
  first: Size = 0,
) -> List<Int> {
  var runs = wants.map(((power, asked, slot)) => Run { task: 0, power, asked, slot })
  var time = Supply { cores: [0; max_cores], total: leftover }
  time.cores[1] = leftover
  limits = Limits { chip: celsius(80), case: celsius(80) }
  bodies = List.filled(3, Body.at(limits.chip - headroom, 1))
  phone = Phone { bodies, links: [], air: celsius(20), to_air: 0 }
  charge_hot_cores(edit runs, phone, limits, edit time, first)
  runs.map(run => Int(run.forgone))
}

test "a task forgoes the extra time that a hot core had for it" {
  expect forgone([(1, 100, 20)], leftover: 100, headroom: 0) == [80]
  expect forgone([(1, 100, 20)], leftover: 80, headroom: 0) == [60]
  expect forgone([(1, 70, 50), (1, 70, 50)], leftover: 100, headroom: 0) == [20, 20]
}

test "a core isn't blamed if it had no more time for a task, or had headroom for it" {
  expect forgone([(1, 70, 50)], leftover: 50, headroom: 0) == [0]
  expect forgone([(2, 100, 20)], leftover: 80, headroom: 160) == [0]
  expect forgone([(2, 100, 20)], leftover: 80, headroom: 159) == [60]
}

test "tasks take turns at a hot core's time if it isn't enough for all" {
  wants: List<(Power, Ticks, Ticks)> = [(1, 100, 34), (1, 100, 33), (1, 100, 33)]
  expect forgone(wants, leftover: 100, headroom: 0, first: 0) == [66, 34, 0]
  expect forgone(wants, leftover: 100, headroom: 0, first: 2) == [33, 0, 67]
}
