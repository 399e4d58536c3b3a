// Counts where every tick went, for each core and for each task.
import ./sharing { Run, Runs, Ticks, forgone_on, spent_on }
import ./thermal { max_cores }

pub data CoreTicks {
  work: Size = 0,
  forced_idle: Size = 0,   // A task would have run, but for the heat.
  natural_idle: Size = 0,  // No task was scheduled.
}

pub data TaskTicks {
  work: Size = 0,
  cooling: Size = 0,  // A core had time for it, but was kept idle.
  waiting: Size = 0,  // Other tasks kept it off a core.
}

pub spec fn TaskTicks.asked(self) -> Int { @work + @cooling + @waiting }

pub type Ledger {
  pub readonly elapsed: Size,
  pub readonly cores: List<CoreTicks>,
  pub readonly tasks: List<TaskTicks>,
}
  claim every core in @cores { core.work + core.forced_idle + core.natural_idle == @elapsed }
  claim @cores.sum(core => core.forced_idle) == @tasks.sum(task => task.cooling)
  claim @cores.sum(core => core.work) == @tasks.sum(task => task.work)

pub fn Ledger.new(cores: Size, tasks: Size) -> Ledger {
  claim result.elapsed == 0 and result.cores.size == cores and result.tasks.size == tasks
  claim every task in result.tasks { task == TaskTicks {} }

  Ledger {
    elapsed: 0,
    cores: List.filled(cores, CoreTicks {}),
    tasks: List.filled(tasks, TaskTicks {}),
  }
}

// Adds an interval. The natural idle is the kernel's leftover ticks, and isn't worked out from the
// rest.
pub fn Ledger.record(edit self, interval: Ticks, runs: Runs, leftover: [Size; max_cores]) {
  proved require are_valid(runs.all(), @cores.size, @tasks.size)
  proved require @cores.size <= max_cores
    and every core in 0..@cores.size { time_on(core, runs.all()) + leftover[core] == interval }

  claim @elapsed == old @elapsed + interval
  claim @cores.size == (old @cores).size and @tasks.size == (old @tasks).size
  claim every at, core in @cores {
    core.work == (old @cores)[at].work + work_on(at, runs.all())
      and core.forced_idle == (old @cores)[at].forced_idle + forced_idle_on(at, runs.all())
      and core.natural_idle == (old @cores)[at].natural_idle + leftover[at]
  }

  claim every at, task in @tasks {
    task.work == (old @tasks)[at].work + work_of(at, runs.all())
      and task.cooling == (old @tasks)[at].cooling + cooling_of(at, runs.all())
      and task.waiting == (old @tasks)[at].waiting + waiting_of(at, runs.all())
  }

  claim every at, task in @tasks {
    task.asked() == (old @tasks)[at].asked() + asked_by(at, runs.all())
      and task.work - (old @tasks)[at].work <= asked_by(at, runs.all())
  }

  charge(runs.foreground, edit @cores, edit @tasks)
  charge(runs.urgent, edit @cores, edit @tasks)
  charge(runs.ordinary, edit @cores, edit @tasks)
  for at, edit core in @cores { core.natural_idle += leftover[at] }
  @elapsed += interval
}

// Turns some of a core's natural idle into forced idle, which a task has lost to cooling.
pub fn Ledger.add_cooling(edit self, task: Size, core: Size, ticks: Size) {
  @cores[core].natural_idle -= ticks
  @cores[core].forced_idle += ticks
  @tasks[task].cooling += ticks
}

pub fn Ledger.add_waiting(edit self, task: Size, ticks: Size) { @tasks[task].waiting += ticks }

fn charge(runs: [Run], edit cores: [CoreTicks], edit tasks: [TaskTicks]) {
  proved require are_valid(runs, cores.size, tasks.size)
  claim are_charged(runs, cores, tasks, old cores, old tasks)

  for at, run in runs {
    invariant are_charged(runs[..at], cores, tasks, old cores, old tasks)

    edit core = cores[run.core]
    core.work += run.work
    core.forced_idle += run.slot - run.work
    if run.forgone > 0 { cores[run.hot_core].forced_idle += run.forgone }

    edit task = tasks[run.task]
    task.work += run.work
    task.cooling += run.cooling()
    task.waiting += run.waiting()
  }
}

// A core's ticks that are either work or forced idle.
pub spec fn time_on(core: Int, runs: [Run]) -> Int {
  spent_on(core, runs, :time) + forgone_on(core, runs)
}

pub spec fn work_on(core: Int, runs: [Run]) -> Int {
  runs.sum(run => if run.core == core { run.work } else { 0 })
}

pub spec fn forced_idle_on(core: Int, runs: [Run]) -> Int {
  runs.sum(run => if run.core == core { run.slot - run.work } else { 0 }) + forgone_on(core, runs)
}

pub spec fn asked_by(task: Int, runs: [Run]) -> Int {
  runs.sum(run => if run.task == task { run.asked } else { 0 })
}

pub spec fn work_of(task: Int, runs: [Run]) -> Int {
  runs.sum(run => if run.task == task { run.work } else { 0 })
}

pub spec fn cooling_of(task: Int, runs: [Run]) -> Int {
  runs.sum(run => if run.task == task { run.cooling() } else { 0 })
}

pub spec fn waiting_of(task: Int, runs: [Run]) -> Int {
  runs.sum(run => if run.task == task { run.waiting() } else { 0 })
}

spec fn are_valid(runs: [Run], cores: Int, tasks: Int) -> Bool {
  every run in runs {
    run.core < cores
      and run.task < tasks
      and run.work <= run.slot
      and run.waiting() >= 0
      and (run.forgone == 0 or run.hot_core < cores)
  }
}

spec fn are_charged(
  runs: [Run],
  cores: [CoreTicks],
  tasks: [TaskTicks],
  earlier_cores: [CoreTicks],
  earlier_tasks: [TaskTicks],
) -> Bool {
  work = runs.sum(run => run.work)
  cooling = runs.sum(run => run.cooling())
  cores.size == earlier_cores.size
    and tasks.size == earlier_tasks.size
    and cores.sum(core => core.work) == earlier_cores.sum(core => core.work) + work
    and tasks.sum(task => task.work) == earlier_tasks.sum(task => task.work) + work
    and cores.sum(core => core.forced_idle) == earlier_cores.sum(core => core.forced_idle) + cooling
    and tasks.sum(task => task.cooling) == earlier_tasks.sum(task => task.cooling) + cooling
    and (every at, core in cores {
      earlier = earlier_cores[at]
      core.work + core.forced_idle == earlier.work + earlier.forced_idle + time_on(at, runs)
        and core.work == earlier.work + work_on(at, runs)
        and core.forced_idle == earlier.forced_idle + forced_idle_on(at, runs)
        and core.natural_idle == earlier.natural_idle
    })
    and every at, task in tasks {
      task.work == earlier_tasks[at].work + work_of(at, runs)
        and task.cooling == earlier_tasks[at].cooling + cooling_of(at, runs)
        and task.waiting == earlier_tasks[at].waiting + waiting_of(at, runs)
    }
}
