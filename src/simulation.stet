// Runs a scenario through the kernel, an interval at a time.
part simulation/rehearsal, simulation/requests, simulation/losses, simulation/measures
part proofs/losses, proofs/simulation

import ./budget {
  Leavers, Outlook, allowance, cool_is_safe, is_cool, is_safe, is_under, is_within, kept_back,
  starts_cool,
}
import ./ceilings { Ceilings, ceilings_still_follow, in_force }
import ./kernel {
  Outcome, are_new, are_planned, is_paused, is_packable, is_packable_after, none_cools, none_waits,
  packing_ignores_plans, predicted, run_interval,
}
import ./ledger { Ledger, asked_by, cooling_of, forced_idle_on, waiting_of, work_of, work_on }
import ./roster { Roster, are_the_active, is_hotter, is_later, is_unended, roster_still_follows }
import ./scenario { Class, Scenario, Task }
import ./sharing { Core, Kind, Run, Runs, has_surplus, spent, spent_on }
import ./surplus { are_all_apart, are_all_counted, count_surpluses, has_run }
import ./thermal { Heat, Phone, Temperature }

pub data Progress {
  core: Core? = none,  // Where it last worked.
  moves: Size = 0,
  finished: Size? = none,  // The end of the interval in which it did the last of its work.
}

// The nanojoules that each class has used.
pub data Energy { foreground: i128 = 0, background: i128 = 0 }

pub fn Energy.of(self, class: Class) -> i128 {
  if class is :foreground { @foreground } else { @background }
}

pub type Simulation {
  pub readonly scenario: Scenario,
  pub readonly phone: Phone,  // In the latest interval's air.
  pub readonly ledger: Ledger,
  pub readonly progress: List<Progress>,      // For each task.
  pub readonly urgent_from: List<Size?>,      // When each task turned urgent.
  pub readonly peaks: List<Heat>,             // The most that each of the phone's bodies has held.
  pub readonly allowance: Heat = 0,           // In the latest interval.
  pub readonly ceiling: Temperature? = none,  // The one that counted in the latest interval.
  pub readonly leavers: Leavers,              // The work that leaves room for later air.
  pub readonly energy: Energy = Energy {},
  roster: Roster,
  ceilings: Ceilings,
  changes_made: Size = 0,  // To the air.
  later_airs: List<Temperature?>,

  // The latest interval's runs. They're kept so that the next one can use their memory.
  runs: Runs = Runs {},
}
  claim @changes_made <= @scenario.changes_by(@ledger.elapsed)
  claim @scenario.are_later_airs(@later_airs)
  claim @phone.is_built_like(@scenario.phone.in_air(@scenario.air_after(@changes_made)))
  claim @ledger.cores.size == @phone.core_count()
  claim @ledger.tasks.size == @scenario.tasks.size and @progress.size == @scenario.tasks.size
  claim @urgent_from.size == @scenario.tasks.size
  claim @roster.follows(@scenario.tasks, @ledger) and @ceilings.follows(@scenario.tasks, @ledger)

  // No task runs for longer than its work takes, and it has finished just when that's all done.
  claim every at, task in @scenario.tasks {
    done = @ledger.tasks[at].work
    done <= (task.work else done)
      and (@progress[at].finished is not none) == (done > 0 and done == task.work)
  }

  // A phone that starts cool never gets too hot. If the air changes and some work leaves no room
  // for that, `new` claims so instead.
  claim if (@leavers is :all_work or not @scenario.has_air_changes())
      and is_cool(@scenario.phone, @scenario.limits) {
        is_within(@phone, @scenario.limits)
          and is_safe(@phone, @scenario.limits, @later_airs[@changes_made])
      }

  claim @peaks.size == @phone.bodies.size
  claim @scenario.limits.allows(@ceiling)

fn start(take scenario: Scenario, leavers: Leavers) -> Simulation {
  claim result.leavers == leavers
  claim result.scenario == old scenario
    and result.phone == result.scenario.phone
    and result.ledger.elapsed == 0
  claim every at, peak in result.peaks { peak == result.phone.bodies[at].heat }
  claim every time in result.urgent_from { time is none }

  // A cool phone is safe, and each interval keeps it so.
  proof cool_is_safe(scenario.phone, scenario.limits)
  tasks = scenario.tasks
  Simulation {
    phone: scenario.phone,
    ledger: Ledger(scenario.phone.core_count(), tasks.size),
    progress: List.filled(tasks.size, Progress {}),
    urgent_from: List.filled(tasks.size, none),
    peaks: scenario.phone.bodies.map(body => body.heat),
    roster: Roster(tasks),
    ceilings: Ceilings(tasks),
    later_airs: scenario.later_airs(),
    leavers,
    scenario,
  }
}

// Runs the next interval.
pub fn Simulation.step(edit self) {
  claim @scenario == old @scenario and @ledger.elapsed == old @ledger.elapsed + @scenario.interval
  claim @leavers == old @leavers

  // The case trades heat with the air that's in force, and with no other.
  claim @phone.air == @scenario.air_at(old @ledger.elapsed)
  claim every at, body in @phone.bodies {
    body.heat
      == predicted((old @phone).in_air(@phone.air)).bodies[at].heat
        + heat_on(at, @scenario.tasks, @progress, @ledger, old @ledger)
  }

  claim is_lowest_ceiling(@ceiling, @scenario, old @ledger)
  claim every at, time in @urgent_from {
    time == urgency(at, @scenario, old @ledger, old @urgent_from)
  }

  // Every tick of each task's load is counted, and time is lost only as losses.stet says.
  spec prediction = predicted((old @phone).in_air((old @scenario).air_at(old @ledger.elapsed)))
  claim @counts_whole_shares(prediction, old @ledger)
  claim @pauses_later_kinds(old @ledger)
  claim @cools_only_for_heat(prediction, old @ledger)
  claim @serves_held_tasks(prediction, old @ledger)
  claim @waits_only_if_full(old @ledger)
  claim @never_waits_for_heat(old @ledger)

  interval_number = @ledger.elapsed / @scenario.interval
  @follow_air()
  @prepare()
  outcome = @advance()
  spec before = self
  @count_surpluses(outcome, interval_number)
  proof {
    recount_by_task(self, before, outcome, prediction, old @ledger, old @progress)
    same_work_is_same_heat(self, before.ledger, old @ledger)
    rules_still_hold(self, before, prediction, old @ledger)
  }

  @energy.foreground += energy_of(@runs.foreground)
  @energy.background += energy_of(@runs.urgent) + energy_of(@runs.ordinary)
}

// Counts what nearly finished tasks lost in the latest interval, beyond what they asked for. It
// changes nothing but the ledger, and no work in that.
fn Simulation.count_surpluses(edit self, outcome: Outcome, interval_number: Size) {
  proved require are_all_apart(@runs, @ledger)
  claim self == Simulation { ..old self, ledger: @ledger }
  claim are_all_counted(@runs, outcome, @ledger, old @ledger)

  count_surpluses(edit @ledger, @runs, outcome, interval_number)
}

fn energy_of(runs: [Run]) -> Int { runs.sum(run => run.work * run.power) }

// Puts the phone in the air that's in force in the next interval.
fn Simulation.follow_air(edit self) {
  claim self == Simulation {
    ..old self,
    phone: (old @phone).in_air(@scenario.air_at(@ledger.elapsed)),
    changes_made: @scenario.changes_by(@ledger.elapsed),
  }

  @changes_made = @scenario.changes_by(@ledger.elapsed)
  @phone.air = @scenario.air_after(@changes_made)
}

fn Simulation.outlook(self) -> Outlook {
  Outlook { air: @later_airs[@changes_made], leavers: @leavers }
}

// Works out what the kernel is to be told for the next interval.
fn Simulation.prepare(edit self) {
  claim self == Simulation {
    ..old self,
    roster: @roster,
    ceilings: @ceilings,
    ceiling: @ceiling,
    urgent_from: @urgent_from,
    runs: @runs,
  }

  claim is_lowest_ceiling(@ceiling, @scenario, @ledger)

  // A task turns urgent just when its time is short, and then stays so.
  claim every at, time in @urgent_from { time == urgency(at, @scenario, @ledger, old @urgent_from) }

  // The kernel is told of every task that asks for time, hottest first.
  claim @has_requests(@ledger, @progress)
  claim every kind: Kind { are_new(@runs.of(kind)) }

  @roster.update(@scenario.tasks, @ledger)
  @ceiling = lowest_ceiling(edit @ceilings, @scenario, @ledger)
  note_urgency(edit @urgent_from, @roster.active, @scenario, @ledger)
  gather(edit @runs, @roster.active, @scenario, @ledger, @progress, @urgent_from)
}

// Runs the interval that has been prepared, in the air that the phone is in.
fn Simulation.advance(edit self) -> Outcome {
  proved require @has_requests(@ledger, @progress)
  proved require every kind: Kind { are_new(@runs.of(kind)) }
  claim @ceiling == old @ceiling and @urgent_from == old @urgent_from
  claim @scenario == old @scenario and @ledger.elapsed == old @ledger.elapsed + @scenario.interval
  claim @leavers == old @leavers and @phone.air == old @phone.air
  claim every at, peak in @peaks { peak == max((old @peaks)[at], @phone.bodies[at].heat) }

  // Each tick that a task asks for is counted.
  claim @has_requests(old @ledger, old @progress)
  claim @counts_requests(old @ledger)

  // Each part ends with the heat that was predicted for it, plus the ticks that each task is
  // credited with there, at that task's own power. They're the ticks that the core is credited
  // with.
  claim every at, body in @phone.bodies {
    body.heat
      == predicted(old @phone).bodies[at].heat
        + heat_on(at, @scenario.tasks, @progress, @ledger, old @ledger)
  }

  claim every at, core in @ledger.cores {
    core.work == (old @ledger).cores[at].work + ticks_on(at, @progress, @ledger, old @ledger)
  }

  // No task runs in an interval that begins or ends over a limit.
  claim every at, task in @ledger.tasks {
    if task.work != (old @ledger).tasks[at].work {
      is_within(old @phone, @scenario.limits) and is_within(@phone, @scenario.limits)
    }
  }

  // The work fits in the allowance that's reported, which is worked out from the prediction.
  claim @allowance
    == if is_within(old @phone, @scenario.limits) {
      allowance(predicted(old @phone), @scenario.limits, @outlook().air_for(:foreground))
    } else {
      0
    }

  claim heat_used(@scenario.tasks, @ledger, old @ledger) <= @allowance

  // Work leaves the heat that's kept back from its kind, so ordinary work never takes the case past
  // the ceiling.
  claim every at in 0..@scenario.tasks.size {
    kind = kind_of(at, @scenario.tasks, @urgent_from)
    if worked(at, @ledger, old @ledger) != 0 {
      heat_used(@scenario.tasks, @ledger, old @ledger)
            + kept_back(kind, predicted(old @phone), @scenario.limits, @ceiling, @outlook())
          <= @allowance
        and if kind is :ordinary and @ceiling is some(level) { is_under(@phone, level) }
    }
  }

  // `step` claims these again, once the surpluses are counted.
  claim @pauses_later_kinds(old @ledger)
  claim @cools_only_for_heat(predicted(old @phone), old @ledger)
  claim @serves_held_tasks(predicted(old @phone), old @ledger)
  claim @waits_only_if_full(old @ledger)
  claim @never_waits_for_heat(old @ledger)
  claim @has_booked(result, predicted(old @phone), old @ledger)

  spec requests = (@runs.foreground, @runs.urgent, @runs.ordinary)

  interval = @scenario.interval
  interval_number = @ledger.elapsed / interval
  outcome = run_interval(
    edit @phone,
    @scenario.limits,
    interval,
    interval_number,
    edit @runs.foreground,
    edit @runs.urgent,
    edit @runs.ordinary,
    @ceiling,
    @outlook(),
  )

  // In such a run, it's the kernel that keeps the phone safe in later air.
  prove if @leavers is :all_work or not @scenario.has_air_changes() {
    (old self).outlook().air_for(:foreground) == @later_airs[@changes_made]
  }

  proof {
    planning_keeps_requests(
      @runs.foreground, requests.0, :foreground, @phone, @scenario, @ledger, @progress,
      @urgent_from,
    )
    planning_keeps_requests(
      @runs.urgent, requests.1, :urgent, @phone, @scenario, @ledger, @progress, @urgent_from,
    )
    planning_keeps_requests(
      @runs.ordinary, requests.2, :ordinary, @phone, @scenario, @ledger, @progress, @urgent_from,
    )
  }

  @ledger.record(interval, @runs, outcome.leftover)

  proof {
    roster_still_follows(@roster, @scenario.tasks, @ledger, old @ledger)
    ceilings_still_follow(@ceilings, @scenario.tasks, @ledger, old @ledger)
  }

  @allowance = outcome.allowance
  for at, body in @phone.bodies { @peaks[at] = max(@peaks[at], body.heat) }
  note_progress(edit @progress, @runs.foreground, @scenario.tasks, @ledger)
  note_progress(edit @progress, @runs.urgent, @scenario.tasks, @ledger)
  note_progress(edit @progress, @runs.ordinary, @scenario.tasks, @ledger)

  // A sum over the runs is the same as one over their tasks.
  spec runs = @runs.foreground + @runs.urgent + @runs.ordinary
  prove every run in runs { run.work == 0 or @progress[run.task].core == run.core }
  prove every at in 0..@progress.size { worked(at, @ledger, old @ledger) == work_of(at, runs) }
  prove every core in 0..@phone.bodies.size {
    heat_on(core, @scenario.tasks, @progress, @ledger, old @ledger)
        == spent_on(core, @runs.foreground, :heat)
          + spent_on(core, @runs.urgent, :heat)
          + spent_on(core, @runs.ordinary, :heat)
      and ticks_on(core, @progress, @ledger, old @ledger)
        == work_on(core, @runs.foreground)
          + work_on(core, @runs.urgent)
          + work_on(core, @runs.ordinary)
  } by {
    regroup(core, runs, @scenario.tasks, @progress, @ledger, old @ledger)
  }

  prove heat_used(@scenario.tasks, @ledger, old @ledger)
      == spent(@runs.foreground, :heat)
        + spent(@runs.urgent, :heat)
        + spent(@runs.ordinary, :heat) by {
    regroup_total(runs, @scenario.tasks, @ledger, old @ledger)
  }

  // A task's lost time is that of one of its runs, whose core is charged for it too.
  proof {
    cooling_is_charged(@runs.foreground)
    cooling_is_charged(@runs.urgent)
    cooling_is_charged(@runs.ordinary)
    each_task_has_one_run(@runs.foreground, @scenario.tasks)
    each_task_has_one_run(@runs.urgent, @scenario.tasks)
    each_task_has_one_run(@runs.ordinary, @scenario.tasks)
  }

  prove every run in @runs.foreground { is_booked(run, @scenario, @ledger, old @ledger) }
  prove every run in @runs.urgent { is_booked(run, @scenario, @ledger, old @ledger) }
  prove every run in @runs.ordinary { is_booked(run, @scenario, @ledger, old @ledger) }
  prove every at in 0..@scenario.tasks.size {
    has_run(at, @runs.foreground)
      or has_run(at, @runs.urgent)
      or has_run(at, @runs.ordinary)
      or (@ledger.tasks[at] == (old @ledger).tasks[at] and asks(at, @scenario, old @ledger) == 0)
  }

  prove every core in 0..@phone.core_count() {
    natural_idle_on(core, @ledger, old @ledger) == outcome.leftover[core]
  }

  // A task worked only if its kind wasn't paused.
  prove every at in 0..@scenario.tasks.size {
    if worked(at, @ledger, old @ledger) != 0 {
      match kind_of(at, @scenario.tasks, @urgent_from) {
        :foreground => not is_paused(@runs.foreground)
        :urgent => not is_paused(@runs.urgent)
        :ordinary => not is_paused(@runs.ordinary)
      }
    }
  }

  // So what the kernel claims of each run holds of the ledger too.
  spec prediction = predicted(old @phone)
  proof {
    packing_ignores_plans(
      [],
      @runs.foreground,
      requests.0,
      @phone,
      prediction,
      @scenario.limits,
      interval,
    )
    packing_ignores_plans(
      @runs.foreground, @runs.urgent, requests.1, @phone, prediction, @scenario.limits, interval,
    )
  }

  prove @has_booked(outcome, prediction, old @ledger)
  prove @has_served_in_order()
  prove @has_served_held_runs(prediction, old @ledger)
  prove @are_cut_for_heat(@runs.foreground, :foreground, prediction, old @ledger)
  prove if none_cools(@runs.foreground) {
    @are_cut_for_heat(@runs.urgent, :urgent, prediction, old @ledger)
  }

  prove if none_cools(@runs.foreground) and none_cools(@runs.urgent) {
    @are_cut_for_heat(@runs.ordinary, :ordinary, prediction, old @ledger)
  }

  prove @forgo_for_heat(@runs.foreground, old @ledger)
  prove @forgo_for_heat(@runs.urgent, old @ledger)
  prove @forgo_for_heat(@runs.ordinary, old @ledger)
  prove @wait_for_full_cores(@runs.foreground, old @ledger)
  prove if none_waits(@runs.foreground) { @wait_for_full_cores(@runs.urgent, old @ledger) }
  prove if none_waits(@runs.foreground) and none_waits(@runs.urgent) {
    @wait_for_full_cores(@runs.ordinary, old @ledger)
  }

  proof rules_hold_by_task(self, outcome, prediction, old @ledger, old @progress)
  outcome
}

fn note_progress(edit progress: [Progress], runs: [Run], tasks: [Task], ledger: Ledger) {
  proved require are_in_order(runs, tasks) and every run in runs { run.task < progress.size }
  proved require tasks.size == progress.size and ledger.tasks.size == progress.size
  claim progress.size == (old progress).size
  claim every run in runs { run.work == 0 or progress[run.task].core == run.core }
  claim every at, noted in progress {
    is_done = work_of(at, runs) > 0 and tasks[at].work == ledger.tasks[at].work
    noted.finished == if is_done { ledger.elapsed } else { (old progress)[at].finished }
  }

  claim every at, noted in progress { work_of(at, runs) > 0 or noted == (old progress)[at] }

  for at, run in runs {
    invariant every task, noted in progress {
      is_done = work_of(task, runs[..at]) > 0 and tasks[task].work == ledger.tasks[task].work
      noted.finished == if is_done { ledger.elapsed } else { (old progress)[task].finished }
    }

    if run.work == 0 { continue }
    edit noted = progress[run.task]
    if noted.core is some(last) and last != run.core { noted.moves += 1 }
    noted.core = run.core
    if tasks[run.task].work == ledger.tasks[run.task].work { noted.finished = ledger.elapsed }
  }
}
