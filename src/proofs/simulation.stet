// Lemmas that carry what's known of an interval's runs over to the scenario's tasks.
part of simulation

proof fn regroup(
  core: Int,
  runs: [Run],
  tasks: [Task],
  progress: [Progress],
  ledger: Ledger,
  earlier: Ledger,
) {
  require progress.size == tasks.size
  require every run in runs {
    run.task < tasks.size
      and run.power == tasks[run.task].power
      and (run.work == 0 or progress[run.task].core == run.core)
  }

  require every task in 0..tasks.size { worked(task, ledger, earlier) == work_of(task, runs) }
  claim heat_on(core, tasks, progress, ledger, earlier) == spent_on(core, runs, :heat)
  claim ticks_on(core, progress, ledger, earlier) == work_on(core, runs)

  sum_by_task(runs, tasks.size, task => power_on(core, task, tasks, progress))
  sum_by_task(runs, tasks.size, task => if is_on(core, task, progress) { 1 } else { 0 })
}

proof fn regroup_total(runs: [Run], tasks: [Task], ledger: Ledger, earlier: Ledger) {
  require every run in runs { run.task < tasks.size and run.power == tasks[run.task].power }
  require every task in 0..tasks.size { worked(task, ledger, earlier) == work_of(task, runs) }
  claim heat_used(tasks, ledger, earlier) == spent(runs, :heat)

  sum_by_task(runs, tasks.size, task => tasks.get(task)?.power else 0)
}

// Work can be added up by task or by run.
proof fn sum_by_task(runs: [Run], tasks: Int, weight: fn(Int) -> Int) {
  require every run in runs { run.task < tasks }
  claim range_list(0, tasks).sum(task => weight(task) * work_of(task, runs))
    == runs.sum(run => weight(run.task) * run.work)

  if runs.last() is some(last) {
    rest = runs[..runs.size - 1]
    sum_by_task(rest, tasks, weight)
    sum_differs_at(
      range_list(0, tasks),
      last.task,
      task => weight(task) * work_of(task, runs),
      task => weight(task) * work_of(task, rest),
    )
  }
}

proof fn planning_keeps_requests(
  runs: [Run],
  requests: [Run],
  class: Class,
  phone: Phone,
  scenario: Scenario,
  ledger: Ledger,
  progress: [Progress],
) {
  require are_planned(runs, requests, phone)
  require are_requests(requests, class, scenario, ledger, progress)
  claim are_requests(runs, class, scenario, ledger, progress)
}

// A throttled run shows in its task's and its core's counts, and nothing else shows in a task's.
proof fn idle_is_charged(runs: [Run]) {
  require every run in runs { run.work <= run.slot }
  claim every at: Int { cooling_of(at, runs) >= 0 and idle_on(at, runs) >= 0 }
  claim every run in runs {
    run.work == run.slot or (cooling_of(run.task, runs) > 0 and idle_on(run.core, runs) > 0)
  }

  claim every task: Int {
    cooling_of(task, runs) == 0 or any run in runs { run.task == task and run.work < run.slot }
  }

  if runs.size > 0 { idle_is_charged(runs[..runs.size - 1]) }
}
