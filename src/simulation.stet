// Runs a scenario through the kernel, an interval at a time.
import ./budget { cool_is_safe, is_cool, is_safe, is_within }
import ./kernel { are_new, run_interval }
import ./ledger { Ledger }
import ./scenario { Class, Scenario, Task }
import ./sharing { Core, Run }
import ./thermal { Heat, Phone }

pub data Progress {
  core: Core? = none,  // Where it last worked.
  moves: Size = 0,
  finished: Size? = none,  // The end of the interval in which it did the last of its work.
}

pub type Simulation {
  pub readonly scenario: Scenario,
  pub readonly phone: Phone,
  pub readonly ledger: Ledger,
  pub readonly progress: List<Progress>,  // For each task.
  pub readonly peaks: List<Heat>,         // The most that each of the phone's bodies has held.
  pub readonly allowance: Heat = 0,       // In the latest interval.
  hottest_first: List<Size>,

  // The latest interval's runs. They're kept so that the next one can use their memory.
  foreground: List<Run> = [],
  background: List<Run> = [],
}
  claim @phone.is_built_like(@scenario.phone) and @ledger.cores.size == @phone.core_count()
  claim @ledger.tasks.size == @scenario.tasks.size
  claim every task in @hottest_first { task < @scenario.tasks.size }

  // A phone that starts cool never gets too hot.
  claim if is_cool(@scenario.phone, @scenario.limits) {
    is_within(@phone, @scenario.limits) and is_safe(@phone, @scenario.limits)
  }

pub fn Simulation.new(take scenario: Scenario) -> Simulation {
  claim result.scenario == old scenario
    and result.phone == result.scenario.phone
    and result.ledger.elapsed == 0

  // A cool phone is safe, and each interval keeps it so.
  proof cool_is_safe(scenario.phone, scenario.limits)
  tasks = scenario.tasks
  Simulation {
    phone: scenario.phone,
    ledger: Ledger(scenario.phone.core_count(), tasks.size),
    progress: List.filled(tasks.size, Progress {}),
    peaks: scenario.phone.bodies.map(body => body.heat),
    hottest_first: List
      .filled_by(tasks.size, at => Size(at))
      .sorted_by(at => -tasks[at].power * tasks[at].load),
    scenario,
  }
}

// Runs the next interval.
pub fn Simulation.step(edit self) {
  claim @scenario == old @scenario and @ledger.elapsed == old @ledger.elapsed + @scenario.interval

  // No task runs in an interval that begins or ends over a limit.
  claim every at, task in @ledger.tasks {
    if task.work != (old @ledger).tasks[at].work {
      is_within(old @phone, @scenario.limits) and is_within(@phone, @scenario.limits)
    }
  }

  // If a foreground task loses any time, no background task does any work.
  claim every call, task in @ledger.tasks {
    before = (old @ledger).tasks[call]
    has_lost_time = task.cooling != before.cooling or task.waiting != before.waiting
    if @scenario.tasks[call].class is :foreground and has_lost_time {
      every other, ticks in @ledger.tasks {
        @scenario.tasks[other].class is :foreground or ticks.work == (old @ledger).tasks[other].work
      }
    }
  }

  @foreground.clear()
  @background.clear()
  for at in @hottest_first {
    invariant are_new(@foreground) and are_all(:foreground, @foreground, @scenario.tasks)
    invariant are_new(@background) and are_all(:background, @background, @scenario.tasks)

    task = @scenario.tasks[at]
    asked = task.asks(@ledger.elapsed, @scenario.interval, @ledger.tasks[at].work)
    if asked == 0 { continue }
    run = Run { task: at, power: task.power, asked, last_core: @progress[at].core }
    match task.class {
      :foreground => @foreground.push(run)
      :background => @background.push(run)
    }
  }

  interval = @scenario.interval
  turn = @ledger.elapsed / interval
  outcome =
    run_interval(edit @phone, @scenario.limits, interval, turn, edit @foreground, edit @background)
  @ledger.record(interval, @foreground, @background, outcome.unasked)

  @allowance = outcome.allowance
  for at, body in @phone.bodies { @peaks[at] = max(@peaks[at], body.heat) }
  note_progress(edit @progress, @foreground, @scenario.tasks, @ledger)
  note_progress(edit @progress, @background, @scenario.tasks, @ledger)
}

fn note_progress(edit progress: [Progress], runs: [Run], tasks: [Task], ledger: Ledger) {
  for run in runs {
    if run.work == 0 { continue }
    edit noted = progress[run.task]
    if noted.core is some(last) and last != run.core { noted.moves += 1 }
    noted.core = run.core
    if tasks[run.task].work == ledger.tasks[run.task].work { noted.finished = ledger.elapsed }
  }
}

spec fn are_all(class: Class, runs: [Run], tasks: [Task]) -> Bool {
  every run in runs { run.task < tasks.size and tasks[run.task].class == class }
}
