// Why the first round of offers gives every run an equal share.
part of sharing

// Counts those on `core`, or else on every core.
spec fn count_hungry(runs: [Run], core: Int?, resource: Resource, supply: Supply) -> Int {
  runs.count(run => (core else run.core) == run.core and is_hungry(run, resource, supply))
}

spec fn to_come(
  runs: [Run],
  first: Int,
  turn: Int,
  core: Int?,
  resource: Resource,
  supply: Supply,
) -> Int {
  if not (0 <= first <= runs.size and 0 <= turn <= runs.size) { return 0 }
  place = first + turn
  if place < runs.size {
    count_hungry(runs[place..], core, resource, supply)
      + count_hungry(runs[..first], core, resource, supply)
  } else {
    count_hungry(runs[place - runs.size..first], core, resource, supply)
  }
}

spec fn is_reserved(left: Int, portion: Int, takers: Int, runs: [Run], resource: Resource) -> Bool {
  if every run in runs { run.price(resource) <= portion } { portion * takers <= left }
}

spec fn are_lined_up(queues: Queues, runs: [Run], resource: Resource, supply: Supply) -> Bool {
  queues.total.runs == count_hungry(runs, none, resource, supply)
    and (every core, queue in queues.cores {
      queue.runs == count_hungry(runs, core, resource, supply)
        and queue.runs <= queues.total.runs
        and queue.least >= queues.total.least
    })
    and (every run in runs {
      if is_hungry(run, resource, supply) {
        queues.cores[run.core].runs > 0 and queues.cores[run.core].least <= run.received(resource)
      }
    })
    and if queues.total.runs == 0 {
      queues.total == Queue {}
    } else {
      any run in runs {
        is_hungry(run, resource, supply) and run.received(resource) <= queues.total.least
      }
    }
}

// An equal part of what's offered, for each run that's hungry for it.
spec fn portion_of(offered: Supply, runs: [Run], core: Int?, resource: Resource) -> Int {
  amount = if core is some(at) { offered.cores.get(at) else 0 } else { offered.total }
  amount / max(count_hungry(runs, core, resource, offered), 1)
}

spec fn holds_portions(
  supply: Supply,
  offered: Supply,
  runs: [Run],
  first: Int,
  turn: Int,
  resource: Resource,
) -> Bool {
  is_reserved(
    supply.total,
    portion_of(offered, runs, none, resource),
    to_come(runs, first, turn, none, resource, offered),
    runs,
    resource,
  )
    and every core in 0..max_cores {
      is_reserved(
        supply.cores[core],
        portion_of(offered, runs, core, resource),
        to_come(runs, first, turn, core, resource, offered),
        runs,
        resource,
      )
    }
}

proof fn next_portion_is_there(
  supply: Supply,
  offered: Supply,
  runs: [Run],
  first: Int,
  turn: Int,
  at: Int,
  resource: Resource,
) {
  require 0 <= first < runs.size and 0 <= turn < runs.size
  require at == whose_turn(turn, first, runs.size)
  require holds_portions(supply, offered, runs, first, turn, resource)
  claim every amount: Size {
    core = runs[at].core
    if is_equal_share(amount, core, runs, resource, offered)
        and runs[at].granted(resource) < runs[at].wanted(resource) {
      is_hungry(runs[at], resource, offered)
        and amount <= portion_of(offered, runs, none, resource) <= supply.total
        and amount <= portion_of(offered, runs, core, resource) <= supply.cores[core]
    }
  }

  core = runs[at].core
  on_core = runs.count(run => run.core == core)
  prove 1 <= on_core <= runs.size
  prove count_hungry(runs, core, resource, offered) <= on_core
  if is_hungry(runs[at], resource, offered) {
    prove to_come(runs, first, turn, none, resource, offered) >= 1
    prove to_come(runs, first, turn, core, resource, offered) >= 1
  }
}

proof fn other_portions_remain(
  supply: Supply,
  before: Supply,
  offered: Supply,
  runs: [Run],
  first: Int,
  turn: Int,
  at: Int,
  resource: Resource,
) {
  require 0 <= first < runs.size and 0 <= turn < runs.size
  require at == whose_turn(turn, first, runs.size)
  require holds_portions(before, offered, runs, first, turn, resource)
  require every core in 0..max_cores {
    before.cores[core] - supply.cores[core]
      == if core == runs[at].core { before.total - supply.total } else { 0 }
  }

  require supply.total == before.total
    or (is_hungry(runs[at], resource, offered)
      and before.total - supply.total <= max(
        runs[at].price(resource),
        min(
          portion_of(offered, runs, none, resource),
          portion_of(offered, runs, runs[at].core, resource),
        ),
      ))
  claim holds_portions(supply, offered, runs, first, turn + 1, resource)

  served = if is_hungry(runs[at], resource, offered) { 1 } else { 0 }

  // One fewer is to come in all, and one fewer on this run's core.
  prove to_come(runs, first, turn + 1, none, resource, offered)
    == to_come(runs, first, turn, none, resource, offered) - served
  prove every core in 0..max_cores {
    to_come(runs, first, turn + 1, core, resource, offered)
      == to_come(runs, first, turn, core, resource, offered)
        - if core == runs[at].core { served } else { 0 }
  }
}
