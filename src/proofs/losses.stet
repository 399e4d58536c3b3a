// Why the rules for lost time follow from the kernel's claims, and still hold once the surpluses
// are counted.
part of simulation

// The ledger and the outcome show what the kernel did with the runs.
spec fn Simulation.has_booked(self, outcome: Outcome, prediction: Phone, earlier: Ledger) -> Bool {
  (every run in @runs.foreground { is_booked(run, @scenario, @ledger, earlier) })
    and (every run in @runs.urgent { is_booked(run, @scenario, @ledger, earlier) })
    and (every run in @runs.ordinary { is_booked(run, @scenario, @ledger, earlier) })
    and (every at in 0..@scenario.tasks.size {
      has_run(at, @runs.foreground)
        or has_run(at, @runs.urgent)
        or has_run(at, @runs.ordinary)
        or (@ledger.tasks[at] == earlier.tasks.get(at) and asks(at, @scenario, earlier) == 0)
    })
    and (every core in 0..@phone.core_count() {
      natural_idle_on(core, @ledger, earlier) == outcome.leftover[core]
        and @ledger.cores[core].forced_idle >= (earlier.cores.get(core)?.forced_idle else 0)
    })
    and outcome.foreground_packing.is_right(@runs.foreground, @is_held(:foreground, prediction))
    and outcome.urgent_packing.is_right(@runs.urgent, @is_held(:urgent, prediction))
}

spec fn Simulation.has_served_in_order(self) -> Bool {
  (every run in @runs.foreground {
    if run.work < run.asked { is_paused(@runs.urgent) and is_paused(@runs.ordinary) }
  })
    and every run in @runs.urgent {
      if run.work < run.asked { is_paused(@runs.ordinary) }
    }
}

spec fn Simulation.has_served_held_runs(self, prediction: Phone, earlier: Ledger) -> Bool {
  (if @is_held(:foreground, prediction) {
    every run in @runs.foreground {
      run.slot == run.asked
        and (run.work == run.asked
          or heat_used(@scenario.tasks, @ledger, earlier) + run.power > @allowance)
    }
  })
    and if @is_held(:urgent, prediction) {
      every run in @runs.urgent { run.slot == run.asked }
    }
}

spec fn Simulation.are_cut_for_heat(
  self,
  runs: [Run],
  kind: Kind,
  prediction: Phone,
  earlier: Ledger,
) -> Bool {
  kept = kept_back(kind, prediction, @scenario.limits, @ceiling, @outlook())
  every run in runs {
    run.work == run.slot
      or heat_used(@scenario.tasks, @ledger, earlier) + run.power > @allowance - kept
      or was_too_hot(run.power, @phone, @scenario, @ledger, earlier)
  }
}

spec fn Simulation.forgo_for_heat(self, runs: [Run], earlier: Ledger) -> Bool {
  every run in runs {
    run.forgone == 0 or has_fled(run.asked * run.power, @phone, @scenario, @ledger, earlier)
  }
}

spec fn Simulation.wait_for_full_cores(self, runs: [Run], earlier: Ledger) -> Bool {
  every run in runs {
    (run.waiting() == 0 or natural_idle_on(run.core, @ledger, earlier) == 0)
      and waits_for_no_hot_core(run.task, run.power, @phone, @scenario, @ledger, earlier)
  }
}

// What holds of each run holds of its task, and a task that has no run loses nothing.
proof fn rules_hold_by_task(
  simulation: Simulation,
  outcome: Outcome,
  prediction: Phone,
  earlier: Ledger,
  progress: [Progress],
) {
  spec (foreground, urgent, ordinary) =
    (simulation.runs.foreground, simulation.runs.urgent, simulation.runs.ordinary)

  require simulation.has_requests(earlier, progress),
    simulation.has_booked(outcome, prediction, earlier)
  require earlier.tasks.size == simulation.ledger.tasks.size
  require simulation.has_served_in_order(), simulation.has_served_held_runs(prediction, earlier)
  require simulation.are_cut_for_heat(foreground, :foreground, prediction, earlier)
  require if none_cools(foreground) {
    simulation.are_cut_for_heat(urgent, :urgent, prediction, earlier)
  }

  require if none_cools(foreground) and none_cools(urgent) {
    simulation.are_cut_for_heat(ordinary, :ordinary, prediction, earlier)
  }

  require simulation.forgo_for_heat(foreground, earlier),
    simulation.forgo_for_heat(urgent, earlier),
    simulation.forgo_for_heat(ordinary, earlier)
  require simulation.wait_for_full_cores(foreground, earlier)
  require if none_waits(foreground) { simulation.wait_for_full_cores(urgent, earlier) }
  require if none_waits(foreground) and none_waits(urgent) {
    simulation.wait_for_full_cores(ordinary, earlier)
  }

  claim simulation.counts_requests(earlier)
  claim simulation.pauses_later_kinds(earlier)
  claim simulation.cools_only_for_heat(prediction, earlier)
  claim simulation.serves_held_tasks(prediction, earlier)
  claim simulation.waits_only_if_full(earlier)
  claim simulation.never_waits_for_heat(earlier)
}

// Just what each task asked for is counted.
spec fn Simulation.counts_requests(self, earlier: Ledger) -> Bool {
  earlier.tasks.size == @ledger.tasks.size and every at, task in @ledger.tasks {
    task.asked() == earlier.tasks[at].asked() + asks(at, @scenario, earlier)
      and worked(at, @ledger, earlier) >= 0
      and cooled(at, @ledger, earlier) >= 0
      and waited(at, @ledger, earlier) >= 0
  }
}

// It's the simulation `before`, with each task's surplus counted.
spec fn Simulation.is_recount_of(
  self,
  before: Simulation,
  prediction: Phone,
  earlier: Ledger,
) -> Bool {
  self == Simulation { ..before, ledger: @ledger }
    and (every core in 0..@phone.core_count() {
      0 <= natural_idle_on(core, @ledger, earlier) <= natural_idle_on(core, before.ledger, earlier)
        and @ledger.cores[core].forced_idle >= before.ledger.cores[core].forced_idle
    })
    and every at in 0..@scenario.tasks.size {
      has_surplus_counted(
        at,
        before.is_held(kind_of(at, @scenario.tasks, @urgent_from), prediction),
        @scenario,
        @ledger,
        before.ledger,
        earlier,
      )
    }
}

spec fn has_surplus_counted(
  at: Int,
  is_held: Bool,
  scenario: Scenario,
  ledger: Ledger,
  before: Ledger,
  earlier: Ledger,
) -> Bool {
  asked = asks(at, scenario, earlier)
  lost = if worked(at, before, earlier) == asked {
    0
  } else {
    share_of(at, scenario, earlier) - asked
  }

  added = cooled(at, ledger, before)
  worked(at, ledger, before) == 0
    and 0 <= added <= lost
    and (if has_cooled(at, before, earlier) {
      added == lost or has_no_natural_idle(ledger, earlier)
    } else {
      added == 0
    })
    and waited(at, ledger, before) == if is_held { 0 } else { lost - added }
}

// What's counted for each run is counted for its task, and a task that has no run lost nothing.
proof fn recount_by_task(
  simulation: Simulation,
  before: Simulation,
  outcome: Outcome,
  prediction: Phone,
  earlier: Ledger,
  progress: [Progress],
) {
  spec scenario = before.scenario
  spec (foreground, urgent, ordinary) =
    (before.runs.foreground, before.runs.urgent, before.runs.ordinary)

  require before.has_requests(earlier, progress)
  require before.counts_requests(earlier) and before.has_booked(outcome, prediction, earlier)
  require simulation == Simulation { ..before, ledger: simulation.ledger }
  require are_all_counted(before.runs, outcome, simulation.ledger, before.ledger)

  claim simulation.is_recount_of(before, prediction, earlier)

  each_task_has_one_run(foreground, scenario.tasks)
  each_task_has_one_run(urgent, scenario.tasks)
  each_task_has_one_run(ordinary, scenario.tasks)
  prove every run in foreground {
    has_surplus_counted(
      run.task,
      before.is_held(:foreground, prediction),
      scenario,
      simulation.ledger,
      before.ledger,
      earlier,
    )
  }

  prove every run in urgent {
    has_surplus_counted(
      run.task,
      before.is_held(:urgent, prediction),
      scenario,
      simulation.ledger,
      before.ledger,
      earlier,
    )
  }

  prove every run in ordinary {
    has_surplus_counted(run.task, false, scenario, simulation.ledger, before.ledger, earlier)
  }

  prove every at in 0..scenario.tasks.size {
    has_run(at, foreground)
      or has_run(at, urgent)
      or has_run(at, ordinary)
      or asks(at, scenario, earlier) == 0
  }
}

proof fn same_work_is_same_heat(simulation: Simulation, before: Ledger, earlier: Ledger) {
  spec (tasks, ledger) = (simulation.scenario.tasks, simulation.ledger)

  require every at in 0..tasks.size { worked(at, ledger, before) == 0 }

  claim heat_used(tasks, ledger, earlier) == heat_used(tasks, before, earlier)
  claim every core: Int {
    heat_on(core, tasks, simulation.progress, ledger, earlier)
      == heat_on(core, tasks, simulation.progress, before, earlier)
  }
}

proof fn rules_still_hold(
  simulation: Simulation,
  before: Simulation,
  prediction: Phone,
  earlier: Ledger,
) {
  require simulation.is_recount_of(before, prediction, earlier) and before.counts_requests(earlier)
  require every at, task in before.scenario.tasks {
    earlier.tasks[at].work <= (task.work else earlier.tasks[at].work)
  }

  require before.pauses_later_kinds(earlier), before.cools_only_for_heat(prediction, earlier)
  require before.serves_held_tasks(prediction, earlier)
  require before.waits_only_if_full(earlier), before.never_waits_for_heat(earlier)
  claim simulation.counts_whole_shares(prediction, earlier)
  claim simulation.pauses_later_kinds(earlier)
  claim simulation.cools_only_for_heat(prediction, earlier)
  claim simulation.serves_held_tasks(prediction, earlier)
  claim simulation.waits_only_if_full(earlier)
  claim simulation.never_waits_for_heat(earlier)

  same_work_is_same_heat(simulation, before.ledger, earlier)
  prove every at in 0..before.scenario.tasks.size {
    has_cooled(at, simulation.ledger, earlier) == has_cooled(at, before.ledger, earlier)
  }
}
