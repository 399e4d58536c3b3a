// Lemmas that carry what's known of an interval's runs over to the scenario's tasks.
part of simulation

proof fn regroup(
  core: Int,
  runs: [Run],
  tasks: [Task],
  progress: [Progress],
  ledger: Ledger,
  earlier: Ledger,
) {
  require progress.size == tasks.size
  require every run in runs {
    run.task < tasks.size
      and run.power == tasks[run.task].power
      and (run.work == 0 or progress[run.task].core == run.core)
  }

  require every task in 0..tasks.size { worked(task, ledger, earlier) == work_of(task, runs) }
  claim heat_on(core, tasks, progress, ledger, earlier) == spent_on(core, runs, :heat)
  claim ticks_on(core, progress, ledger, earlier) == work_on(core, runs)

  sum_by_task(runs, tasks.size, task => power_on(core, task, tasks, progress))
  sum_by_task(runs, tasks.size, task => if is_on(core, task, progress) { 1 } else { 0 })
}

proof fn regroup_total(runs: [Run], tasks: [Task], ledger: Ledger, earlier: Ledger) {
  require every run in runs { run.task < tasks.size and run.power == tasks[run.task].power }
  require every task in 0..tasks.size { worked(task, ledger, earlier) == work_of(task, runs) }
  claim heat_used(tasks, ledger, earlier) == spent(runs, :heat)

  sum_by_task(runs, tasks.size, task => tasks.get(task)?.power else 0)
}

// Work can be added up by task or by run.
proof fn sum_by_task(runs: [Run], tasks: Int, weight: fn(Int) -> Int) {
  require every run in runs { run.task < tasks }
  claim range_list(0, tasks).sum(task => weight(task) * work_of(task, runs))
    == runs.sum(run => weight(run.task) * run.work)

  if runs.last() is some(last) {
    rest = runs[..runs.size - 1]
    sum_by_task(rest, tasks, weight)
    sum_differs_at(
      range_list(0, tasks),
      last.task,
      task => weight(task) * work_of(task, runs),
      task => weight(task) * work_of(task, rest),
    )
  }
}

proof fn planning_keeps_requests(
  runs: [Run],
  requests: [Run],
  kind: Kind,
  phone: Phone,
  scenario: Scenario,
  ledger: Ledger,
  progress: [Progress],
  urgent_from: [Size?],
) {
  require are_planned(runs, requests, phone)
  require are_requests(requests, kind, scenario, ledger, progress, urgent_from)
  claim are_requests(runs, kind, scenario, ledger, progress, urgent_from)
}

// A run's forced idle shows in its cores' counts, and nothing else shows in a task's.
proof fn cooling_is_charged(runs: [Run]) {
  require every run in runs { run.work <= run.slot }
  claim every at: Int { cooling_of(at, runs) >= 0 and forced_idle_on(at, runs) >= 0 }
  claim every run in runs {
    (run.work == run.slot or forced_idle_on(run.core, runs) > 0)
      and (run.forgone == 0 or forced_idle_on(run.hot_core, runs) > 0)
  }

  claim every task: Int {
    cooling_of(task, runs) == 0 or any run in runs { run.task == task and run.cooling() > 0 }
  }

  if runs.size > 0 { cooling_is_charged(runs[..runs.size - 1]) }
}

proof fn each_task_has_one_run(runs: [Run], tasks: [Task]) {
  require are_in_order(runs, tasks)
  claim every run in runs {
    asked_by(run.task, runs) == run.asked
      and work_of(run.task, runs) == run.work
      and cooling_of(run.task, runs) == run.cooling()
      and waiting_of(run.task, runs) == run.waiting()
  }

  claim every task: Int {
    (any run in runs { run.task == task })
      or (asked_by(task, runs) == 0
        and work_of(task, runs) == 0
        and cooling_of(task, runs) == 0
        and waiting_of(task, runs) == 0)
  }

  if runs.size > 0 { each_task_has_one_run(runs[..runs.size - 1], tasks) }
}

// What a run asked for and lost is what the ledger shows for its task and its cores.
spec fn is_booked(run: Run, scenario: Scenario, ledger: Ledger, earlier: Ledger) -> Bool {
  asks(run.task, scenario, earlier) == run.asked
    and run.core < ledger.cores.size
    and worked(run.task, ledger, earlier) == run.work
    and waited(run.task, ledger, earlier) == run.waiting()
    and cooled(run.task, ledger, earlier) == run.cooling()
    and run.work <= run.slot
    and run.waiting() >= 0
    and (run.work == run.slot or was_kept_idle(run.core, ledger, earlier))
    and (run.forgone == 0 or was_kept_idle(run.hot_core, ledger, earlier))
}
