// Shares heat among runs that are given as (core, power, slot), and returns their work.
fn work_for(
  wants: [(Core, Power, Ticks)],
  each_core: Size,
  total: Size,
  turn: Size = 0,
) -> List<Int> {
  var runs = wants.map(((core, power, slot)) => Run { task: 0, power, asked: slot, core, slot })
  var supply = Supply { cores: [each_core; max_cores], total }
  share(edit runs, :heat, edit supply, turn)
  runs.map(run => Int(run.work))
}

test "everyone gets what they want if there's enough" {
  expect work_for([(0, 3, 70), (1, 2, 100)], 210, 410) == [70, 100]
  expect work_for([], 0, 0) == []
}

test "a short allowance is split into equal heat, and not equal time" {
  expect work_for([(0, 3, 100), (1, 1, 100)], 1000, 120) == [20, 60]
}

test "what a modest task leaves goes to the others" {
  expect work_for([(0, 1, 100), (1, 1, 10), (2, 1, 100)], 1000, 110) == [50, 10, 50]
}

test "what a hot core can't take goes to the others" {
  expect work_for([(0, 1, 100), (0, 1, 100), (1, 1, 100)], 60, 120) == [30, 30, 60]
}

test "tasks take turns at an odd tick" {
  wants: List<(Core, Power, Ticks)> = [(0, 5, 9), (0, 5, 9), (0, 5, 9)]
  expect work_for(wants, 100, 9, turn: 0) == [1, 0, 0]
  expect work_for(wants, 100, 9, turn: 1) == [0, 1, 0]
  expect work_for(wants, 100, 25, turn: 5) == [2, 1, 2]
}

test "time is shared as if it were dealt out a tick at a time" (asks: List<u8>, interval: u8) {
  var dealt = List.filled(asks.size, 0), left = Int(interval)
  for round in 0..256 {
    for at, asked in asks {
      if round < asked and left > 0 {
        dealt[at] += 1
        left -= 1
      }
    }
  }

  var runs = asks.map(asked => Run { task: 0, power: 7, asked })
  var supply = Supply { cores: [interval; max_cores], total: interval }
  share(edit runs, :time, edit supply, 0)
  expect runs.map(run => Int(run.slot)) == dealt
  expect supply.cores[0] == left
}
