import ./helpers { celsius }
import ./thermal { Body }

// A task that warms a core by a tenth of a degree in each tick.
fn task(asked: Ticks, last_core: Core? = none) -> Run {
  Run { task: 0, power: 100_000, asked, last_core }
}

// Places tasks on cores at these temperatures, with a limit of 80 °C and intervals of 100 ticks.
fn cores_for(take runs: List<Run>, degrees: [Int], is_first_taken: Bool = false) -> List<Int> {
  bodies = degrees.map(each => Body.at(celsius(each), 1000)) + [Body.at(celsius(20), 1000)]
  phone = Phone { bodies, links: [], air: celsius(20), to_air: 0 }
  var time = Supply { cores: [100; max_cores], total: 0 }, heat = copy time
  for core, each in degrees { heat.cores[core] = (80 - each) * 1_000_000 }
  if is_first_taken { time.cores[0] = 0 }
  _ = place(edit runs, phone, time, heat, may_crowd: each(false, true))
  runs.map(run => Int(run.core))
}

test "a new task takes the coolest core, or the first of equals" {
  expect cores_for([task(50)], [50, 30, 40]) == [1]
  expect cores_for([task(50)], [50, 30, 30]) == [1]
}

test "new tasks spread out, even if they'd fit on one core" {
  expect cores_for([task(20), task(20)], [30, 31]) == [0, 1]
}

test "a task stays on a warm core for as long as it fits" {
  expect cores_for([task(50, 0)], [75, 30]) == [0]
}

test "a task that would overheat its core moves to the coolest" {
  expect cores_for([task(50, 0)], [76, 40, 30]) == [2]
}

test "if every core is hot, a task only moves to gain ticks" {
  expect cores_for([task(50, 1)], [78, 78]) == [1]
  expect cores_for([task(50, 1)], [77, 78]) == [0]
}

test "a hot task swaps cores with a mild one" {
  expect cores_for([task(100, 0), task(10, 1)], [78, 40]) == [1, 0]
}

test "the second of two tasks that overfill a core moves" {
  expect cores_for([task(70, 0), task(70, 0)], [30, 60]) == [0, 1]
}

test "too many tasks are spread evenly" {
  expect cores_for([task(100), task(100), task(100), task(100)], [30, 30]) == [0, 1, 0, 1]
}

test "a crowded core is better than one that foreground work has filled" {
  expect cores_for([task(100), task(100), task(100)], [30, 30], is_first_taken: true) == [1, 1, 1]
}
