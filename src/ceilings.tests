import ./sharing { Run, Runs }
import ./thermal { max_cores }

// The lowest ceiling in each of the first six intervals, if the first task works for these ticks.
fn lowest(tasks: [Task], work: Size) -> List<Temperature?> {
  var ceilings = Ceilings(tasks), ledger = Ledger(1, tasks.size), found = List<Temperature?>()
  for _ in 0..6 {
    found.push(ceilings.update(tasks, ledger))
    ticks = if ledger.elapsed == tasks[0].start { work } else { 0 }
    run = Run { task: 0, power: 1, asked: ticks, slot: ticks, work: ticks }
    ledger.record(100, Runs { foreground: [run] }, [Size(100 - ticks); max_cores])
  }

  found
}

fn call() -> Task {
  Task {
    name: "a",
    class: :foreground,
    power: 1,
    start: 300,
    until: 500,
    work: 50,
    ceiling: 7,
    lead: 200,
  }
}

test "a ceiling is in force from its lead before the start, until the task stops or finishes" {
  expect lowest([call()], 49) == [none, 7, 7, 7, 7, none]
  expect lowest([call()], 50) == [none, 7, 7, 7, none, none]
  expect lowest([Task { ..call(), lead: 9000 }], 0) == [7, 7, 7, 7, 7, none]
}

test "a ceiling that ended while a lower one was in force doesn't come back" {
  ended = Task { ..call(), start: 0, until: 200, ceiling: 8 }
  endless = Task { ..call(), until: none, ceiling: 9 }
  expect lowest([call(), ended, endless], 0) == [8, 7, 7, 7, 7, 9]
}
