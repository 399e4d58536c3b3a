// What an interval added to the ledger, in the terms that the rules use.
part of simulation

// The ticks of work that a task was credited with between two ledgers.
spec fn worked(task: Int, ledger: Ledger, earlier: Ledger) -> Int {
  (ledger.tasks.get(task)?.work else 0) - (earlier.tasks.get(task)?.work else 0)
}

spec fn waited(task: Int, ledger: Ledger, earlier: Ledger) -> Int {
  (ledger.tasks.get(task)?.waiting else 0) - (earlier.tasks.get(task)?.waiting else 0)
}

spec fn cooled(task: Int, ledger: Ledger, earlier: Ledger) -> Int {
  (ledger.tasks.get(task)?.cooling else 0) - (earlier.tasks.get(task)?.cooling else 0)
}

spec fn has_cooled(task: Int, ledger: Ledger, earlier: Ledger) -> Bool {
  cooled(task, ledger, earlier) != 0
}

spec fn heat_used(tasks: [Task], ledger: Ledger, earlier: Ledger) -> Int {
  range_list(0, tasks.size)
    .sum(task => (tasks.get(task)?.power else 0) * worked(task, ledger, earlier))
}

// The work that the tasks on a core were credited with.
spec fn ticks_on(core: Int, progress: [Progress], ledger: Ledger, earlier: Ledger) -> Int {
  range_list(0, progress.size)
    .sum(task => if is_on(core, task, progress) { worked(task, ledger, earlier) } else { 0 })
}

// What that work cost, at each task's power in the scenario.
spec fn heat_on(
  core: Int,
  tasks: [Task],
  progress: [Progress],
  ledger: Ledger,
  earlier: Ledger,
) -> Int {
  range_list(0, progress.size)
    .sum(task => power_on(core, task, tasks, progress) * worked(task, ledger, earlier))
}

spec fn is_on(core: Int, task: Int, progress: [Progress]) -> Bool {
  progress.get(task)?.core is some(last) and last == core
}

spec fn power_on(core: Int, task: Int, tasks: [Task], progress: [Progress]) -> Int {
  if is_on(core, task, progress) { tasks.get(task)?.power else 0 } else { 0 }
}

spec fn was_kept_idle(core: Int, ledger: Ledger, earlier: Ledger) -> Bool {
  (ledger.cores.get(core)?.forced_idle else 0) > (earlier.cores.get(core)?.forced_idle else 0)
}

// A core's natural idle between two ledgers.
spec fn natural_idle_on(core: Int, ledger: Ledger, earlier: Ledger) -> Int {
  (ledger.cores.get(core)?.natural_idle else 0) - (earlier.cores.get(core)?.natural_idle else 0)
}
