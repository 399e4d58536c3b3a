// Runs a scenario through the kernel, an interval at a time.
part proofs/simulation

import ./budget { allowance, cool_is_safe, is_cool, is_safe, is_under, is_within, kept_back }
import ./kernel { are_new, are_planned, is_packable, predicted, run_interval }
import ./ledger { Ledger, asked_by, cooling_of, idle_on, waiting_of, work_of, work_on }
import ./scenario { Class, Scenario, Task }
import ./sharing { Core, Run, spent, spent_on }
import ./thermal { Heat, Phone, Temperature }

pub data Progress {
  core: Core? = none,  // Where it last worked.
  moves: Size = 0,
  finished: Size? = none,  // The end of the interval in which it did the last of its work.
}

pub type Simulation {
  pub readonly scenario: Scenario,
  pub readonly phone: Phone,
  pub readonly ledger: Ledger,
  pub readonly progress: List<Progress>,      // For each task.
  pub readonly peaks: List<Heat>,             // The most that each of the phone's bodies has held.
  pub readonly allowance: Heat = 0,           // In the latest interval.
  pub readonly ceiling: Temperature? = none,  // The one that counted in the latest interval.
  hottest_first: List<Size>,

  // The latest interval's runs. They're kept so that the next one can use their memory.
  foreground: List<Run> = [],
  urgent: List<Run> = [],
  background: List<Run> = [],
}
  claim @phone.is_built_like(@scenario.phone) and @ledger.cores.size == @phone.core_count()
  claim @ledger.tasks.size == @scenario.tasks.size and @progress.size == @scenario.tasks.size
  claim is_ranking(@hottest_first, @scenario.tasks)

  // No task runs for longer than its work takes, and it has finished just when that's all done.
  claim every at, task in @scenario.tasks {
    done = @ledger.tasks[at].work
    done <= (task.work else done)
      and (@progress[at].finished is not none) == (done > 0 and done == task.work)
  }

  // A phone that starts cool never gets too hot.
  claim if is_cool(@scenario.phone, @scenario.limits) {
    is_within(@phone, @scenario.limits) and is_safe(@phone, @scenario.limits)
  }

  claim @peaks.size == @phone.bodies.size
  claim @scenario.limits.allows(@ceiling)

pub fn Simulation.new(take scenario: Scenario) -> Simulation {
  claim result.scenario == old scenario
    and result.phone == result.scenario.phone
    and result.ledger.elapsed == 0
  claim every at, peak in result.peaks { peak == result.phone.bodies[at].heat }

  // A cool phone is safe, and each interval keeps it so.
  proof cool_is_safe(scenario.phone, scenario.limits)
  tasks = scenario.tasks
  Simulation {
    phone: scenario.phone,
    ledger: Ledger(scenario.phone.core_count(), tasks.size),
    progress: List.filled(tasks.size, Progress {}),
    peaks: scenario.phone.bodies.map(body => body.heat),
    hottest_first: rank(tasks),
    scenario,
  }
}

fn rank(tasks: [Task]) -> List<Size> {
  claim is_ranking(result, tasks)

  List.filled_by(tasks.size, at => Size(at)).sorted_by(at => -tasks[at].power * tasks[at].load)
}

// Runs the next interval.
pub fn Simulation.step(edit self) {
  claim @scenario == old @scenario and @ledger.elapsed == old @ledger.elapsed + @scenario.interval
  claim every at, peak in @peaks { peak == max((old @peaks)[at], @phone.bodies[at].heat) }

  // The kernel is told of every task, hottest first, and each tick that one asks for is counted.
  claim are_requests(@foreground, :foreground, @scenario, old @ledger, old @progress)
    and are_requests(@background, :background, @scenario, old @ledger, old @progress)
  claim every at, task in @ledger.tasks {
    task.asked() == (old @ledger).tasks[at].asked() + asks(at, @scenario, old @ledger)
  }

  // Each part ends with the heat that was predicted for it, plus the ticks that each task is
  // credited with there, at that task's own power. They're the ticks that the core is credited
  // with.
  claim every at, body in @phone.bodies {
    body.heat
      == predicted(old @phone).bodies[at].heat
        + heat_on(at, @scenario.tasks, @progress, @ledger, old @ledger)
  }

  claim every at, core in @ledger.cores {
    core.work == (old @ledger).cores[at].work + ticks_on(at, @progress, @ledger, old @ledger)
  }

  // No task runs in an interval that begins or ends over a limit.
  claim every at, task in @ledger.tasks {
    if task.work != (old @ledger).tasks[at].work {
      is_within(old @phone, @scenario.limits) and is_within(@phone, @scenario.limits)
    }
  }

  // If a foreground task loses any time, no background task does any work.
  claim every call, task in @ledger.tasks {
    before = (old @ledger).tasks[call]
    has_lost_time = task.cooling != before.cooling or task.waiting != before.waiting
    if @scenario.tasks[call].class is :foreground and has_lost_time {
      every other, ticks in @ledger.tasks {
        @scenario.tasks[other].class is :foreground or ticks.work == (old @ledger).tasks[other].work
      }
    }
  }

  // The work fits in the allowance that's reported, which is worked out from the prediction.
  claim @allowance
    == if is_within(old @phone, @scenario.limits) {
      allowance(predicted(old @phone), @scenario.limits)
    } else {
      0
    }

  claim heat_used(@scenario.tasks, @ledger, old @ledger) <= @allowance

  claim is_lowest_ceiling(@ceiling, @scenario.tasks.size, @scenario, old @ledger)

  // Background work leaves the heat that's kept back, and so never takes the case past the ceiling.
  claim every at, task in @scenario.tasks {
    if task.class is :background and worked(at, @ledger, old @ledger) != 0 {
      heat_used(@scenario.tasks, @ledger, old @ledger)
            + kept_back(@phone, @scenario.limits, @ceiling)
          <= @allowance
        and if @ceiling is some(level) { is_under(@phone, level) }
    }
  }

  // A task loses time to cooling only if one more of its ticks is too much for the allowance or for
  // a core that was kept idle, if what it asks is too much for such a core while another is full,
  // or if it's background work and a foreground task lost time too. Only for background work is the
  // allowance less by the heat that's kept back.
  claim every at, task in @scenario.tasks {
    if has_cooled(at, @ledger, old @ledger) {
      kept = if task.class is :background {
        kept_back(@phone, @scenario.limits, @ceiling)
      } else {
        0
      }

      heat_used(@scenario.tasks, @ledger, old @ledger) + task.power > @allowance - kept
        or was_too_hot(task.power, @phone, @scenario, @ledger, old @ledger)
        or has_fled(
          asks(at, @scenario, old @ledger) * task.power,
          @phone,
          @scenario,
          @ledger,
          old @ledger,
        )
        or (task.class is :background and any call in 0..@scenario.tasks.size {
          @scenario.tasks[call].class is :foreground and has_cooled(call, @ledger, old @ledger)
        })
    }
  }

  // If the packing holds the foreground tasks, none of them waits, and one loses time only if
  // another of its ticks is too much for the allowance.
  claim if is_packable(@foreground, predicted(old @phone), @scenario.limits, @scenario.interval) {
    every at, task in @scenario.tasks {
      if task.class is :foreground {
        waited(at, @ledger, old @ledger) == 0
          and (not has_cooled(at, @ledger, old @ledger)
            or heat_used(@scenario.tasks, @ledger, old @ledger) + task.power > @allowance)
      }
    }
  }

  // A task waits only if some core is full.
  claim every at in 0..@scenario.tasks.size {
    waited(at, @ledger, old @ledger) == 0
      or any core in 0..@phone.core_count() { idled(core, @ledger, old @ledger) == 0 }
  }

  // Heat isn't passed off as waiting. If a core is naturally idle for longer than a waiting task
  // was given, it isn't too hot for that task, unless that's held back for the foreground.
  claim every at, task in @scenario.tasks {
    is_held = task.class is :background and any call in 0..@scenario.tasks.size {
      @scenario.tasks[call].class is :foreground and waited(call, @ledger, old @ledger) > 0
    }

    is_held or waits_for_no_hot_core(at, task.power, @phone, @scenario, @ledger, old @ledger)
  }

  @ceiling = lowest_ceiling(@scenario, @ledger)
  gather(edit @foreground, edit @background, @hottest_first, @scenario, @ledger, @progress)
  spec asked_in_front = @foreground
  spec asked_behind = @background

  interval = @scenario.interval
  turn = @ledger.elapsed / interval
  outcome = run_interval(
    edit @phone,
    @scenario.limits,
    interval,
    turn,
    edit @foreground,
    edit @urgent,
    edit @background,
    @ceiling,
  )
  proof {
    planning_keeps_requests(
      @foreground, asked_in_front, :foreground, @phone, @scenario, @ledger, @progress,
    )
    planning_keeps_requests(
      @background, asked_behind, :background, @phone, @scenario, @ledger, @progress,
    )
  }

  @ledger.record(interval, @foreground, @background, outcome.unasked)

  @allowance = outcome.allowance
  for at, body in @phone.bodies { @peaks[at] = max(@peaks[at], body.heat) }
  note_progress(edit @progress, @foreground, @scenario.tasks, @ledger)
  note_progress(edit @progress, @background, @scenario.tasks, @ledger)

  // A sum over the runs is the same as one over their tasks.
  spec runs = @foreground + @background
  prove every run in runs { run.work == 0 or @progress[run.task].core == run.core }
  prove every at in 0..@progress.size { worked(at, @ledger, old @ledger) == work_of(at, runs) }
  prove every core in 0..@phone.bodies.size {
    heat_on(core, @scenario.tasks, @progress, @ledger, old @ledger)
        == spent_on(core, @foreground, :heat) + spent_on(core, @background, :heat)
      and ticks_on(core, @progress, @ledger, old @ledger)
        == work_on(core, @foreground) + work_on(core, @background)
  } by {
    regroup(core, runs, @scenario.tasks, @progress, @ledger, old @ledger)
  }

  prove heat_used(@scenario.tasks, @ledger, old @ledger)
      == spent(@foreground, :heat) + spent(@background, :heat) by {
    regroup_total(runs, @scenario.tasks, @ledger, old @ledger)
  }

  // A task's lost time is that of one of its runs, whose core is charged for it too.
  proof {
    idle_is_charged(@foreground)
    idle_is_charged(@background)
    each_task_has_one_run(@foreground, @scenario.tasks)
    each_task_has_one_run(@background, @scenario.tasks)
  }

  prove every at in 0..@scenario.tasks.size {
    if has_cooled(at, @ledger, old @ledger) {
      (any run in @foreground { run.task == at and run.cooling() > 0 })
        or any run in @background { run.task == at and run.cooling() > 0 }
    }
  }

  prove every run in @foreground { is_booked(run, @scenario, @ledger, old @ledger) }
  prove every run in @background { is_booked(run, @scenario, @ledger, old @ledger) }
  prove every core in 0..@phone.core_count() {
    idled(core, @ledger, old @ledger) == outcome.unasked[core]
  }

  // So what the kernel claims of a slot that's cut short holds of the ledger too.
  spec used = heat_used(@scenario.tasks, @ledger, old @ledger)
  prove every run in @foreground {
    run.work == run.slot
      or used + run.power > @allowance
      or was_too_hot(run.power, @phone, @scenario, @ledger, old @ledger)
  }

  prove if every run in @foreground { run.cooling() == 0 } {
    every run in @background {
      run.work == run.slot
        or used + run.power > @allowance - kept_back(@phone, @scenario.limits, @ceiling)
        or was_too_hot(run.power, @phone, @scenario, @ledger, old @ledger)
    }
  }

  // And so does what it claims of forgone time and of waiting.
  prove every run in @foreground {
    run.forgone == 0 or has_fled(run.asked * run.power, @phone, @scenario, @ledger, old @ledger)
  }

  prove every run in @background {
    run.forgone == 0 or has_fled(run.asked * run.power, @phone, @scenario, @ledger, old @ledger)
  }

  prove every run in @foreground {
    run.waiting() == 0 or idled(run.core, @ledger, old @ledger) == 0
  }

  prove if every run in @foreground { run.waiting() == 0 } {
    every run in @background {
      run.waiting() == 0 or idled(run.core, @ledger, old @ledger) == 0
    }
  }

  prove every run in @foreground {
    waits_for_no_hot_core(run.task, run.power, @phone, @scenario, @ledger, old @ledger)
  }

  prove if every run in @foreground { run.waiting() == 0 } {
    every run in @background {
      waits_for_no_hot_core(run.task, run.power, @phone, @scenario, @ledger, old @ledger)
    }
  }

  prove every at in 0..@scenario.tasks.size {
    if waited(at, @ledger, old @ledger) != 0 {
      (any run in @foreground { run.task == at }) or any run in @background { run.task == at }
    }
  }
}

// The ceiling that counts in the next interval.
fn lowest_ceiling(scenario: Scenario, ledger: Ledger) -> Temperature? {
  proved require ledger.tasks.size == scenario.tasks.size
  claim is_lowest_ceiling(result, scenario.tasks.size, scenario, ledger)
  claim scenario.limits.allows(result)

  var lowest = scenario.ceiling
  for at, task in scenario.tasks {
    invariant is_lowest_ceiling(lowest, at, scenario, ledger) and scenario.limits.allows(lowest)

    ceiling = task.ceiling_at(ledger.elapsed, ledger.tasks[at].work) else continue
    lowest = min(lowest else ceiling, ceiling)
  }

  lowest
}

// Makes a run for each task that asks for time in the next interval.
fn gather(
  edit foreground: List<Run>,
  edit background: List<Run>,
  hottest_first: [Size],
  scenario: Scenario,
  ledger: Ledger,
  progress: [Progress],
) {
  proved require is_ranking(hottest_first, scenario.tasks)
  proved require ledger.tasks.size == scenario.tasks.size and progress.size == scenario.tasks.size
  claim are_new(foreground) and are_requests(foreground, :foreground, scenario, ledger, progress)
  claim are_new(background) and are_requests(background, :background, scenario, ledger, progress)

  foreground.clear()
  background.clear()
  for place, at in hottest_first {
    invariant are_some_requests(foreground, :foreground, scenario.tasks, progress)
      and are_some_requests(background, :background, scenario.tasks, progress)
    invariant every run in foreground { hottest_first[..place].has(run.task) }
    invariant every run in background { hottest_first[..place].has(run.task) }
    invariant every other, task in scenario.tasks {
      asked = if hottest_first[..place].has(other) { asks(other, scenario, ledger) } else { 0 }
      asked_by(other, foreground) == (if task.class is :foreground { asked } else { 0 })
        and asked_by(other, background) == (if task.class is :background { asked } else { 0 })
    }

    task = scenario.tasks[at]
    asked = task.asks(ledger.elapsed, scenario.interval, ledger.tasks[at].work)
    if asked == 0 { continue }
    run = Run { task: at, power: task.power, asked, last_core: progress[at].core }
    match task.class {
      :foreground => foreground.push(run)
      :background => background.push(run)
    }
  }
}

fn note_progress(edit progress: [Progress], runs: [Run], tasks: [Task], ledger: Ledger) {
  proved require are_in_order(runs, tasks) and every run in runs { run.task < progress.size }
  proved require tasks.size == progress.size and ledger.tasks.size == progress.size
  claim progress.size == (old progress).size
  claim every run in runs { run.work == 0 or progress[run.task].core == run.core }
  claim every at, noted in progress {
    is_done = work_of(at, runs) > 0 and tasks[at].work == ledger.tasks[at].work
    noted.finished == if is_done { ledger.elapsed } else { (old progress)[at].finished }
  }

  claim every at, noted in progress { work_of(at, runs) > 0 or noted == (old progress)[at] }

  for at, run in runs {
    invariant every task, noted in progress {
      is_done = work_of(task, runs[..at]) > 0 and tasks[task].work == ledger.tasks[task].work
      noted.finished == if is_done { ledger.elapsed } else { (old progress)[task].finished }
    }

    if run.work == 0 { continue }
    edit noted = progress[run.task]
    if noted.core is some(last) and last != run.core { noted.moves += 1 }
    noted.core = run.core
    if tasks[run.task].work == ledger.tasks[run.task].work { noted.finished = ledger.elapsed }
  }
}

// Whether the task at `a` has the larger power × load, or else is earlier in the scenario.
spec fn is_hotter(a: Int, b: Int, tasks: [Task]) -> Bool {
  0 <= a < tasks.size
    and 0 <= b < tasks.size
    and (tasks[a].power * tasks[a].load > tasks[b].power * tasks[b].load
      or (tasks[a].power * tasks[a].load == tasks[b].power * tasks[b].load and a < b))
}

spec fn is_ranking(order: [Size], tasks: [Task]) -> Bool {
  (every task in order { task < tasks.size })
    and (every task in 0..tasks.size { order.has(task) })
    and every later in 0..order.size {
      every at in 0..later { is_hotter(order[at], order[later], tasks) }
    }
}

spec fn asks(task: Int, scenario: Scenario, ledger: Ledger) -> Int {
  if task < 0 or task >= min(scenario.tasks.size, ledger.tasks.size) { return 0 }
  scenario.tasks[task].asks(ledger.elapsed, scenario.interval, ledger.tasks[task].work)
}

// It's the lowest that's in force, of the case's ceiling and those of the first `tasks` tasks.
spec fn is_lowest_ceiling(
  ceiling: Temperature?,
  tasks: Int,
  scenario: Scenario,
  ledger: Ledger,
) -> Bool {
  (ceiling == scenario.ceiling or any at in 0..tasks {
    ceiling is not none and ceiling == in_force(at, scenario, ledger)
  })
    and is_no_higher(ceiling, scenario.ceiling)
    and every at in 0..tasks { is_no_higher(ceiling, in_force(at, scenario, ledger)) }
}

spec fn is_no_higher(ceiling: Temperature?, other: Temperature?) -> Bool {
  if other is some(high) { ceiling is some(low) and low <= high }
}

// A task's ceiling is in force from its lead before its start, until it stops or finishes.
spec fn in_force(at: Int, scenario: Scenario, ledger: Ledger) -> Temperature? {
  task = try scenario.tasks.get(at)
  if max(task.start - task.lead, 0) <= ledger.elapsed and is_unended(at, scenario, ledger) {
    task.ceiling
  } else {
    none
  }
}

// The task has neither stopped nor done all its work.
spec fn is_unended(at: Int, scenario: Scenario, ledger: Ledger) -> Bool {
  task = scenario.tasks.get(at) else return false
  ticks = ledger.tasks.get(at) else return false
  (if task.until is some(until) { ledger.elapsed < until }) and task.work != ticks.work
}

// The runs ask for exactly what the tasks of this class do.
spec fn are_requests(
  runs: [Run],
  class: Class,
  scenario: Scenario,
  ledger: Ledger,
  progress: [Progress],
) -> Bool {
  are_some_requests(runs, class, scenario.tasks, progress) and every at, task in scenario.tasks {
    asked_by(at, runs) == if task.class == class { asks(at, scenario, ledger) } else { 0 }
  }
}

// Each run has its own task's power and last core, and they're in order, so no task has two.
spec fn are_some_requests(runs: [Run], class: Class, tasks: [Task], progress: [Progress]) -> Bool {
  progress.size == tasks.size
    and (every run in runs {
      run.task < tasks.size
        and tasks[run.task].class == class
        and run.power == tasks[run.task].power
        and run.last_core == progress[run.task].core
    })
    and are_in_order(runs, tasks)
}

spec fn are_in_order(runs: [Run], tasks: [Task]) -> Bool {
  every later in 0..runs.size {
    every at in 0..later { is_hotter(runs[at].task, runs[later].task, tasks) }
  }
}

// The ticks of work that a task was credited with between two ledgers.
spec fn worked(task: Int, ledger: Ledger, earlier: Ledger) -> Int {
  (ledger.tasks.get(task)?.work else 0) - (earlier.tasks.get(task)?.work else 0)
}

spec fn waited(task: Int, ledger: Ledger, earlier: Ledger) -> Int {
  (ledger.tasks.get(task)?.waiting else 0) - (earlier.tasks.get(task)?.waiting else 0)
}

spec fn has_cooled(task: Int, ledger: Ledger, earlier: Ledger) -> Bool {
  (ledger.tasks.get(task)?.cooling else 0) != (earlier.tasks.get(task)?.cooling else 0)
}

// A core that has no room for this much heat was kept idle.
spec fn was_too_hot(
  heat: Int,
  phone: Phone,
  scenario: Scenario,
  ledger: Ledger,
  earlier: Ledger,
) -> Bool {
  any core in 0..phone.core_count() {
    was_kept_idle(core, ledger, earlier)
      and phone.bodies[core].heat + heat > phone.bodies[core].capacity * scenario.limits.chip
  }
}

// A core that has no room for this much heat was kept idle, and another was full.
spec fn has_fled(
  heat: Int,
  phone: Phone,
  scenario: Scenario,
  ledger: Ledger,
  earlier: Ledger,
) -> Bool {
  any core in 0..phone.core_count() {
    was_kept_idle(core, ledger, earlier)
      and phone.bodies[core].heat + heat > phone.bodies[core].capacity * scenario.limits.chip
      and any full in 0..phone.core_count() { full != core and idled(full, ledger, earlier) == 0 }
  }
}

// Each core's natural idle is no more than the task was given, or else the core had room for it.
spec fn waits_for_no_hot_core(
  task: Int,
  power: Int,
  phone: Phone,
  scenario: Scenario,
  ledger: Ledger,
  earlier: Ledger,
) -> Bool {
  asked = asks(task, scenario, earlier)
  every core in 0..phone.core_count() {
    ticks = min(asked, idled(core, ledger, earlier))
    ticks <= asked - waited(task, ledger, earlier)
      or phone.bodies[core].heat + ticks * power
        <= phone.bodies[core].capacity * scenario.limits.chip
  }
}

spec fn was_kept_idle(core: Int, ledger: Ledger, earlier: Ledger) -> Bool {
  (ledger.cores.get(core)?.forced_idle else 0) > (earlier.cores.get(core)?.forced_idle else 0)
}

// A core's natural idle between two ledgers.
spec fn idled(core: Int, ledger: Ledger, earlier: Ledger) -> Int {
  (ledger.cores.get(core)?.natural_idle else 0) - (earlier.cores.get(core)?.natural_idle else 0)
}

spec fn heat_used(tasks: [Task], ledger: Ledger, earlier: Ledger) -> Int {
  range_list(0, tasks.size)
    .sum(task => (tasks.get(task)?.power else 0) * worked(task, ledger, earlier))
}

// The work that the tasks on a core were credited with.
spec fn ticks_on(core: Int, progress: [Progress], ledger: Ledger, earlier: Ledger) -> Int {
  range_list(0, progress.size)
    .sum(task => if is_on(core, task, progress) { worked(task, ledger, earlier) } else { 0 })
}

// What that work cost, at each task's power in the scenario.
spec fn heat_on(
  core: Int,
  tasks: [Task],
  progress: [Progress],
  ledger: Ledger,
  earlier: Ledger,
) -> Int {
  range_list(0, progress.size)
    .sum(task => power_on(core, task, tasks, progress) * worked(task, ledger, earlier))
}

spec fn is_on(core: Int, task: Int, progress: [Progress]) -> Bool {
  progress.get(task)?.core is some(last) and last == core
}

spec fn power_on(core: Int, task: Int, tasks: [Task], progress: [Progress]) -> Int {
  if is_on(core, task, progress) { tasks.get(task)?.power else 0 } else { 0 }
}
