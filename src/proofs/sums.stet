// Lemmas that turn sums over an interval's runs into sums over the scenario's tasks.
part of simulation

// A task has one run at most, so the sums that the ledger adds for it are that run's own figures.
proof fn runs_add_up(simulation: Simulation) {
  spec (runs, all) = (simulation.runs, simulation.runs.all())

  require simulation.has_requests(simulation.ledger, simulation.progress)
  require every kind: Kind {
    every run in runs.of(kind) { run.work <= run.slot }
  }

  claim every kind: Kind {
    every run in runs.of(kind) { is_only_run(run, all) and is_charged_to_cores(run, all) }
  }

  claim every task: Int { has_any_run(task, runs) or has_nothing(task, all) }
  claim every core: Int { forced_idle_on(core, all) >= 0 }
  claim every at in 0..simulation.scenario.tasks.size {
    asked_by(at, all) == asks(at, simulation.scenario, simulation.ledger)
  }

  cooling_is_charged(all)
  prove every kind: Kind {
    (every run in runs.of(kind) { is_only_run(run, runs.of(kind)) }) and every task: Int {
      has_run(task, runs.of(kind)) or has_nothing(task, runs.of(kind))
    }
  } by {
    each_task_has_one_run(runs.of(kind), simulation.scenario.tasks)
  }

  prove every kind: Kind {
    every run in runs.of(kind) {
      every other: Kind { other == kind or has_nothing(run.task, runs.of(other)) }
    }
  }

  prove every kind: Kind {
    every run in runs.of(kind) { is_only_run(run, all) }
  } by {
    cases kind
  }
}

spec fn is_only_run(run: Run, runs: [Run]) -> Bool {
  asked_by(run.task, runs) == run.asked
    and work_of(run.task, runs) == run.work
    and cooling_of(run.task, runs) == run.cooling()
    and waiting_of(run.task, runs) == run.waiting()
}

spec fn has_nothing(task: Int, runs: [Run]) -> Bool {
  asked_by(task, runs) == 0
    and work_of(task, runs) == 0
    and cooling_of(task, runs) == 0
    and waiting_of(task, runs) == 0
}

spec fn is_charged_to_cores(run: Run, runs: [Run]) -> Bool {
  (run.work == run.slot or forced_idle_on(run.core, runs) > 0)
    and (run.forgone == 0 or forced_idle_on(run.hot_core, runs) > 0)
}

proof fn each_task_has_one_run(runs: [Run], tasks: [Task]) {
  require are_in_order(runs, tasks)
  claim every run in runs { is_only_run(run, runs) }
  claim every task: Int { has_run(task, runs) or has_nothing(task, runs) }

  if runs.size > 0 { each_task_has_one_run(runs[..runs.size - 1], tasks) }
}

// A run's forced idle shows in its cores' counts.
proof fn cooling_is_charged(runs: [Run]) {
  require every run in runs { run.work <= run.slot }
  claim every core: Int { forced_idle_on(core, runs) >= 0 }
  claim every run in runs { is_charged_to_cores(run, runs) }

  if runs.size > 0 { cooling_is_charged(runs[..runs.size - 1]) }
}

// The tasks' work and heat are the runs', in all and on each core.
proof fn regroup(
  runs: [Run],
  tasks: [Task],
  progress: [Progress],
  ledger: Ledger,
  earlier: Ledger,
) {
  require progress.size == tasks.size and are_credited(runs, tasks, progress, ledger, earlier)
  claim heat_used(tasks, ledger, earlier) == spent(runs, :heat)
  claim every core: Int {
    heat_on(core, tasks, progress, ledger, earlier) == spent_on(core, runs, :heat)
      and ticks_on(core, progress, ledger, earlier) == work_on(core, runs)
  } by {
    regroup_on(core, runs, tasks, progress, ledger, earlier)
  }

  sum_by_task(runs, tasks.size, task => tasks.get(task)?.power else 0)
}

proof fn regroup_on(
  core: Int,
  runs: [Run],
  tasks: [Task],
  progress: [Progress],
  ledger: Ledger,
  earlier: Ledger,
) {
  require progress.size == tasks.size and are_credited(runs, tasks, progress, ledger, earlier)
  claim heat_on(core, tasks, progress, ledger, earlier) == spent_on(core, runs, :heat)
  claim ticks_on(core, progress, ledger, earlier) == work_on(core, runs)

  sum_by_task(runs, tasks.size, task => power_on(core, task, tasks, progress))
  sum_by_task(runs, tasks.size, task => if is_on(core, task, progress) { 1 } else { 0 })
}

// Each task is credited with its runs' work, at its own power and on the core where it last worked.
spec fn are_credited(
  runs: [Run],
  tasks: [Task],
  progress: [Progress],
  ledger: Ledger,
  earlier: Ledger,
) -> Bool {
  (every run in runs {
    run.task < tasks.size
      and run.power == tasks[run.task].power
      and (run.work == 0 or progress.get(run.task)?.core == run.core)
  }) and every task in 0..tasks.size { worked(task, ledger, earlier) == work_of(task, runs) }
}

// Work can be added up by task or by run.
proof fn sum_by_task(runs: [Run], tasks: Int, weight: fn(Int) -> Int) {
  require every run in runs { run.task < tasks }
  claim range_list(0, tasks).sum(task => weight(task) * work_of(task, runs))
    == runs.sum(run => weight(run.task) * run.work)

  if runs.last() is some(last) {
    rest = runs[..runs.size - 1]
    sum_by_task(rest, tasks, weight)
    sum_differs_at(
      range_list(0, tasks),
      last.task,
      task => weight(task) * work_of(task, runs),
      task => weight(task) * work_of(task, rest),
    )
  }
}
