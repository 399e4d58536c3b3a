import ./ledger { TaskTicks }
import ./sharing { Core, Ticks }

// A run that asks for 10 ticks of its share of 100, and is paused in its slot.
fn paused(task: Size, core: Core, slot: Ticks = 10) -> Run {
  Run { task, power: 1, asked: 10, surplus: 90, core, slot }
}

// Counts an interval in which three cores have these ticks left over, and other tasks fill the
// rest.
fn counted(
  runs: [Run],
  leftovers: [Ticks],
  packing: Packing = :misses_some,
  interval_number: Size = 0,
) -> Ledger {
  var ledger = Ledger(3, runs.size + 3), leftover = [Size(0); max_cores], others = List<Run>()
  for core, ticks in leftovers {
    leftover[core] = ticks
    work = 100 - ticks - runs.filter(run => run.core == core).sum(run => Int(run.slot))
    others.push(Run { task: runs.size + core, power: 1, asked: work, core, slot: work, work })
  }

  ledger.record(100, Runs { foreground: others, ordinary: runs }, leftover)
  count_kind(edit ledger, runs, edit leftover, packing, interval_number)
  ledger
}

fn forced_idle(ledger: Ledger) -> List<Int> { ledger.cores.map(core => Int(core.forced_idle)) }

test "a surplus is forced idle on the task's own core, and then on the others in order" {
  ledger = counted([paused(0, core: 1)], [50, 60, 50], each(Packing.all))
  expect ledger.tasks[0] == TaskTicks { cooling: 100 } and forced_idle(ledger) == [30, 70, 0]
}

test "what no core has idle for is waiting, unless the packing holds the task" {
  for (packing, waiting) in [
    (Packing.misses_some, 30),
    (Packing.untried, 30),
    (Packing.holds_all, 0),
  ] {
    ledger = counted([paused(0, core: 1)], [10, 20, 30], packing)
    expect ledger.tasks[0] == TaskTicks { cooling: 70, waiting }
    expect forced_idle(ledger) == [10, 30, 30]
  }
}

test "a task that only waited waits for its surplus too, though cores are idle" {
  ledger = counted([paused(0, core: 0, slot: 0)], [0, 100, 100])
  expect ledger.tasks[0] == TaskTicks { waiting: 100 } and forced_idle(ledger) == [0, 0, 0]
}

test "a task that finishes loses nothing" {
  expect counted([Run { ..paused(0, core: 0), work: 10 }], [90, 100, 100]).tasks[0]
    == TaskTicks { work: 10 }
}

test "tasks take turns at leftover ticks that aren't enough for all" {
  runs = [paused(0, core: 0), paused(1, core: 0)]
  cooling = [0, 1].map(
    interval_number => counted(runs, [80, 0, 0], interval_number: interval_number).tasks[0].cooling
  )
  expect cooling.sorted() == [10, 90]
}
