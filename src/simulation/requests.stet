// Works out what the kernel is told for an interval: the ceiling, and a run for each task that asks
// for time.
part of simulation

// The ceiling that counts in the next interval.
fn lowest_ceiling(edit ceilings: Ceilings, scenario: Scenario, ledger: Ledger) -> Temperature? {
  proved require ledger.tasks.size == scenario.tasks.size
    and ceilings.follows(scenario.tasks, ledger)
  claim ceilings.follows(scenario.tasks, ledger)
  claim is_lowest_ceiling(result, scenario, ledger)
  claim scenario.limits.allows(result)

  lowest = ceilings.update(scenario.tasks, ledger) else return scenario.ceiling
  min(lowest, scenario.ceiling else lowest)
}

// Marks the tasks that turn urgent at the start of the next interval.
fn note_urgency(edit urgent_from: [Size?], active: [Size], scenario: Scenario, ledger: Ledger) {
  proved require ledger.tasks.size == scenario.tasks.size
    and urgent_from.size == scenario.tasks.size
  proved require are_the_active(active, scenario.tasks, ledger)
  claim every at, time in urgent_from { time == urgency(at, scenario, ledger, old urgent_from) }

  for place, at in active {
    invariant every other, time in urgent_from {
      time
        == if active[..place].has(other) {
          urgency(other, scenario, ledger, old urgent_from)
        } else {
          (old urgent_from)[other]
        }
    }

    task = scenario.tasks[at]
    if task.due is none or urgent_from[at] is not none { continue }
    if task.is_pressed(ledger.elapsed, scenario.interval, ledger.tasks[at].work) {
      urgent_from[at] = ledger.elapsed
    }
  }
}

// Makes a run for each task that asks for time in the next interval.
fn gather(
  edit runs: Runs,
  active: [Size],
  scenario: Scenario,
  ledger: Ledger,
  progress: [Progress],
  urgent_from: [Size?],
) {
  proved require are_the_active(active, scenario.tasks, ledger)
  proved require ledger.tasks.size == scenario.tasks.size and progress.size == scenario.tasks.size
  proved require urgent_from.size == scenario.tasks.size
  claim every kind: Kind {
    are_new(runs.of(kind))
      and are_requests(runs.of(kind), kind, scenario, ledger, progress, urgent_from)
  }

  runs.foreground.clear()
  runs.urgent.clear()
  runs.ordinary.clear()
  for place, at in active {
    invariant every kind: Kind {
      are_new(runs.of(kind))
        and are_some_requests(runs.of(kind), kind, scenario.tasks, progress, urgent_from)
        and make_up_shares(runs.of(kind), scenario, ledger)
        and every run in runs.of(kind) { active[..place].has(run.task) }
    }

    invariant every kind: Kind {
      every other in 0..scenario.tasks.size {
        is_gathered =
          active[..place].has(other) and kind_of(other, scenario.tasks, urgent_from) == kind
        asked_by(other, runs.of(kind))
          == if is_gathered { asks(other, scenario, ledger) } else { 0 }
      }
    }

    task = scenario.tasks[at]
    asked = task.asks(ledger.elapsed, scenario.interval, ledger.tasks[at].work)
    if asked == 0 { continue }
    surplus = task.share(ledger.elapsed, scenario.interval) - asked
    run = Run { task: at, power: task.power, asked, surplus, last_core: progress[at].core }
    kind: Kind = match task.class {
      :foreground => :foreground
      :background if urgent_from[at] is not none => :urgent
      :background => :ordinary
    }

    runs.of(kind).push(run)
  }
}

spec fn share_of(task: Int, scenario: Scenario, ledger: Ledger) -> Int {
  if task < 0 or task >= scenario.tasks.size { return 0 }
  scenario.tasks[task].share(ledger.elapsed, scenario.interval)
}

spec fn asks(task: Int, scenario: Scenario, ledger: Ledger) -> Int {
  if task < 0 or task >= min(scenario.tasks.size, ledger.tasks.size) { return 0 }
  scenario.tasks[task].asks(ledger.elapsed, scenario.interval, ledger.tasks[task].work)
}

// It's the lowest that's in force, of the case's ceiling and the tasks'.
spec fn is_lowest_ceiling(ceiling: Temperature?, scenario: Scenario, ledger: Ledger) -> Bool {
  (ceiling == scenario.ceiling or any at in 0..scenario.tasks.size {
    ceiling is not none and ceiling == in_force(at, scenario.tasks, ledger)
  })
    and is_no_higher(ceiling, scenario.ceiling)
    and every at in 0..scenario.tasks.size {
      is_no_higher(ceiling, in_force(at, scenario.tasks, ledger))
    }
}

spec fn is_no_higher(ceiling: Temperature?, other: Temperature?) -> Bool {
  if other is some(high) { ceiling is some(low) and low <= high }
}

// When a task turned urgent, once the interval that follows `ledger` has begun. It does so just
// when its time is short, and then stays so.
spec fn urgency(at: Int, scenario: Scenario, ledger: Ledger, earlier: [Size?]) -> Size? {
  if earlier.get(at) is some(some(time)) { return time }
  task = try scenario.tasks.get(at)
  time_left = (try task.due) - (ledger.elapsed + scenario.interval)
  work_left = (try task.work) - (try ledger.tasks.get(at)).work
  if task.start <= ledger.elapsed
      and is_unended(at, scenario.tasks, ledger)
      and time_left * task.load <= 200 * work_left {
    ledger.elapsed
  } else {
    none
  }
}

spec fn kind_of(at: Int, tasks: [Task], urgent_from: [Size?]) -> Kind {
  if tasks.get(at)?.class is some(:foreground) { return :foreground }
  if urgent_from.get(at) is some(some(_)) { :urgent } else { :ordinary }
}

// Whether the task at `a` is of a kind that's served before that of the task at `b`.
spec fn is_ahead(a: Int, b: Int, tasks: [Task], urgent_from: [Size?]) -> Bool {
  Int(kind_of(a, tasks, urgent_from)) < Int(kind_of(b, tasks, urgent_from))
}

spec fn Simulation.has_requests(self, ledger: Ledger, progress: [Progress]) -> Bool {
  every kind: Kind {
    are_requests(@runs.of(kind), kind, @scenario, ledger, progress, @urgent_from)
  }
}

// The runs ask for exactly what the tasks of this kind do.
spec fn are_requests(
  runs: [Run],
  kind: Kind,
  scenario: Scenario,
  ledger: Ledger,
  progress: [Progress],
  urgent_from: [Size?],
) -> Bool {
  are_some_requests(runs, kind, scenario.tasks, progress, urgent_from)
    and make_up_shares(runs, scenario, ledger)
    and every at in 0..scenario.tasks.size {
      asked_by(at, runs)
        == if kind_of(at, scenario.tasks, urgent_from) == kind {
          asks(at, scenario, ledger)
        } else {
          0
        }
    }
}

spec fn make_up_shares(runs: [Run], scenario: Scenario, ledger: Ledger) -> Bool {
  every run in runs {
    run.asked + run.surplus == share_of(run.task, scenario, ledger)
  }
}

// Each run has its own task's power and last core, and they're in order, so no task has two.
spec fn are_some_requests(
  runs: [Run],
  kind: Kind,
  tasks: [Task],
  progress: [Progress],
  urgent_from: [Size?],
) -> Bool {
  progress.size == tasks.size
    and (every run in runs {
      run.task < tasks.size
        and kind_of(run.task, tasks, urgent_from) == kind
        and run.power == tasks[run.task].power
        and run.last_core == progress[run.task].core
    })
    and are_in_order(runs, tasks)
}

spec fn are_in_order(runs: [Run], tasks: [Task]) -> Bool {
  every later in 0..runs.size {
    every at in 0..later { is_hotter(runs[at].task, runs[later].task, tasks) }
  }
}
