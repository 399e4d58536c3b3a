// Why an interval's rules follow from what its stages claim. They hold once the runs are recorded,
// and still hold once the surpluses are counted.
part of simulation

proof fn rules_hold(
  simulation: Simulation,
  recorded: Simulation,
  start: Simulation,
  outcome: Outcome,
  prediction: Phone,
) {
  spec earlier = start.ledger

  require recorded.scenario == start.scenario and recorded.has_requests(earlier, start.progress)
  require recorded.was_served(outcome, start.phone, prediction)
  require recorded.has_recorded(outcome, earlier)
  require simulation == Simulation { ..recorded, ledger: simulation.ledger }
  require are_all_counted(recorded.runs, outcome, simulation.ledger, recorded.ledger)

  claim simulation.follows_heat_rules(start.phone, prediction, earlier)
  claim simulation.follows_loss_rules(prediction, earlier)
  claim simulation.counts_whole_shares(prediction, earlier)

  heat_rules_hold(recorded, outcome, start.phone, prediction, earlier, start.progress)
  loss_rules_hold(recorded, outcome, start.phone, prediction, earlier, start.progress)
  recount_by_task(simulation, recorded, outcome, prediction, earlier, start.progress)
  same_work_is_same_heat(simulation, recorded.ledger, earlier)
  loss_rules_still_hold(simulation, recorded, prediction, earlier)
}

spec fn Simulation.follows_heat_rules(
  self,
  start: Phone,
  prediction: Phone,
  earlier: Ledger,
) -> Bool {
  @heats_only_by_work(prediction, earlier)
    and @works_only_within_limits(start, earlier)
    and @keeps_to_allowance(start, prediction, earlier)
    and @leaves_heat_kept_back(prediction, earlier)
}

// The rules for lost time that hold both before and after the surpluses are counted.
spec fn Simulation.follows_loss_rules(self, prediction: Phone, earlier: Ledger) -> Bool {
  @pauses_later_kinds(earlier)
    and @cools_only_for_heat(prediction, earlier)
    and @serves_held_tasks(prediction, earlier)
    and @waits_only_if_full(earlier)
    and @never_waits_for_heat(earlier)
}

// A task worked only if its kind wasn't paused.
proof fn heat_rules_hold(
  recorded: Simulation,
  outcome: Outcome,
  start: Phone,
  prediction: Phone,
  earlier: Ledger,
  progress: [Progress],
) {
  require recorded.has_requests(earlier, progress) and recorded.has_recorded(outcome, earlier)
  require recorded.was_served(outcome, start, prediction)
  claim recorded.follows_heat_rules(start, prediction, earlier)

  prove every at in 0..recorded.scenario.tasks.size {
    kind = kind_of(at, recorded.scenario.tasks, recorded.urgent_from)
    worked(at, recorded.ledger, earlier) == 0 or not is_paused(recorded.runs.of(kind))
  }
}

// What holds of each run holds of its task, and a task that has no run loses nothing.
proof fn loss_rules_hold(
  recorded: Simulation,
  outcome: Outcome,
  start: Phone,
  prediction: Phone,
  earlier: Ledger,
  progress: [Progress],
) {
  require recorded.has_requests(earlier, progress) and recorded.has_recorded(outcome, earlier)
  require recorded.was_served(outcome, start, prediction)
  claim recorded.counts_requests(earlier)
  claim recorded.follows_loss_rules(prediction, earlier)

  (scenario, phone, ledger) = (recorded.scenario, recorded.phone, recorded.ledger)
  (tasks, runs, urgent_from) = (scenario.tasks, recorded.runs, recorded.urgent_from)
  prove every at in 0..tasks.size {
    has_run(at, runs.of(kind_of(at, tasks, urgent_from)))
      or (ledger.tasks[at] == earlier.tasks[at] and asks(at, scenario, earlier) == 0)
  }

  prove recorded.counts_requests(earlier)

  // A task that works isn't of a paused kind, and one that loses time pauses those behind it.
  prove every at in 0..tasks.size {
    worked(at, ledger, earlier) == 0 or not is_paused(runs.of(kind_of(at, tasks, urgent_from)))
  }

  prove every at in 0..tasks.size {
    if has_cooled(at, ledger, earlier) or waited(at, ledger, earlier) != 0 {
      every later: Kind {
        if Int(kind_of(at, tasks, urgent_from)) < Int(later) { is_paused(runs.of(later)) }
      }
    }
  }

  prove recorded.pauses_later_kinds(earlier)

  // A run cools behind an earlier kind, because it fled a hot core, or because a tick didn't fit.
  prove every kind: Kind {
    none_cools(runs.of(kind)) or any at in 0..tasks.size {
      kind_of(at, tasks, urgent_from) == kind and has_cooled(at, ledger, earlier)
    }
  }

  prove every kind: Kind {
    every run in runs.of(kind) {
      run.forgone == 0 or has_fled(run.asked * run.power, phone, scenario, ledger, earlier)
    }
  }

  prove every kind: Kind {
    is_behind_cooling(kind, runs) or every run in runs.of(kind) {
      run.work == run.slot
        or run.power > recorded.unspent(kind, prediction)
        or was_too_hot(run.power, phone, scenario, ledger, earlier)
    }
  }

  prove recorded.cools_only_for_heat(prediction, earlier)

  // Nothing is kept back from the foreground.
  prove recorded.unspent(:foreground, prediction)
    == recorded.allowance - heat_used(tasks, ledger, earlier)
  prove recorded.serves_held_tasks(prediction, earlier)

  // A run waits behind an earlier kind, or else on a full core.
  prove every kind: Kind {
    none_waits(runs.of(kind)) or any at in 0..tasks.size {
      kind_of(at, tasks, urgent_from) == kind and waited(at, ledger, earlier) > 0
    }
  }

  prove every kind: Kind {
    is_behind_waiting(kind, runs) or every run in runs.of(kind) {
      (run.waiting() == 0 or natural_idle_on(run.core, ledger, earlier) == 0)
        and waits_for_no_hot_core(run.task, run.power, phone, scenario, ledger, earlier)
    }
  }

  prove recorded.waits_only_if_full(earlier)
  prove recorded.never_waits_for_heat(earlier)
}

// Just what each task asked for is counted.
spec fn Simulation.counts_requests(self, earlier: Ledger) -> Bool {
  earlier.tasks.size == @ledger.tasks.size and every at, task in @ledger.tasks {
    task.asked() == earlier.tasks[at].asked() + asks(at, @scenario, earlier)
      and worked(at, @ledger, earlier) >= 0
      and cooled(at, @ledger, earlier) >= 0
      and waited(at, @ledger, earlier) >= 0
  }
}

// It's the simulation `recorded`, with each task's surplus counted.
spec fn Simulation.is_recount_of(
  self,
  recorded: Simulation,
  prediction: Phone,
  earlier: Ledger,
) -> Bool {
  self == Simulation { ..recorded, ledger: @ledger }
    and (every core in 0..@phone.core_count() {
      0
          <= natural_idle_on(core, @ledger, earlier)
          <= natural_idle_on(core, recorded.ledger, earlier)
        and @ledger.cores[core].forced_idle >= recorded.ledger.cores[core].forced_idle
    })
    and every at in 0..@scenario.tasks.size {
      has_surplus_counted(
        at,
        recorded.is_held(kind_of(at, @scenario.tasks, @urgent_from), prediction),
        @scenario,
        @ledger,
        recorded.ledger,
        earlier,
      )
    }
}

spec fn has_surplus_counted(
  at: Int,
  is_held: Bool,
  scenario: Scenario,
  ledger: Ledger,
  recorded: Ledger,
  earlier: Ledger,
) -> Bool {
  asked = asks(at, scenario, earlier)
  lost = if worked(at, recorded, earlier) == asked {
    0
  } else {
    share_of(at, scenario, earlier) - asked
  }

  added = cooled(at, ledger, recorded)
  worked(at, ledger, recorded) == 0
    and 0 <= added <= lost
    and (if has_cooled(at, recorded, earlier) {
      added == lost or has_no_natural_idle(ledger, earlier)
    } else {
      added == 0
    })
    and waited(at, ledger, recorded) == if is_held { 0 } else { lost - added }
}

// What's counted for each run is counted for its task, and a task that has no run lost nothing.
proof fn recount_by_task(
  simulation: Simulation,
  recorded: Simulation,
  outcome: Outcome,
  prediction: Phone,
  earlier: Ledger,
  progress: [Progress],
) {
  spec (scenario, runs) = (recorded.scenario, recorded.runs)

  require recorded.has_requests(earlier, progress)
  require recorded.counts_requests(earlier) and recorded.has_recorded(outcome, earlier)
  require every kind: Kind { recorded.was_served_if_held(kind, outcome, prediction) }
  require simulation == Simulation { ..recorded, ledger: simulation.ledger }
  require are_all_counted(runs, outcome, simulation.ledger, recorded.ledger)

  claim simulation.is_recount_of(recorded, prediction, earlier)

  prove every kind: Kind {
    every run in runs.of(kind) {
      is_held = recorded.is_held(kind, prediction)
      has_surplus_counted(run.task, is_held, scenario, simulation.ledger, recorded.ledger, earlier)
    }
  }
}

proof fn same_work_is_same_heat(simulation: Simulation, recorded: Ledger, earlier: Ledger) {
  spec (tasks, ledger) = (simulation.scenario.tasks, simulation.ledger)

  require every at in 0..tasks.size { worked(at, ledger, recorded) == 0 }

  claim heat_used(tasks, ledger, earlier) == heat_used(tasks, recorded, earlier)
  claim every core: Int {
    heat_on(core, tasks, simulation.progress, ledger, earlier)
        == heat_on(core, tasks, simulation.progress, recorded, earlier)
      and ticks_on(core, simulation.progress, ledger, earlier)
        == ticks_on(core, simulation.progress, recorded, earlier)
  }
}

proof fn loss_rules_still_hold(
  simulation: Simulation,
  recorded: Simulation,
  prediction: Phone,
  earlier: Ledger,
) {
  require simulation.is_recount_of(recorded, prediction, earlier)
    and recorded.counts_requests(earlier)
  require every at, task in recorded.scenario.tasks {
    earlier.tasks[at].work <= (task.work else earlier.tasks[at].work)
  }

  require recorded.follows_loss_rules(prediction, earlier)
  claim simulation.counts_whole_shares(prediction, earlier)
  claim simulation.follows_loss_rules(prediction, earlier)

  same_work_is_same_heat(simulation, recorded.ledger, earlier)
  prove every at in 0..recorded.scenario.tasks.size {
    has_cooled(at, simulation.ledger, earlier) == has_cooled(at, recorded.ledger, earlier)
  }

  // A task that hadn't waited before does so now only if its surplus took all the natural idle.
  prove every at in 0..recorded.scenario.tasks.size {
    waited(at, simulation.ledger, earlier) == 0
      or waited(at, recorded.ledger, earlier) != 0
      or natural_idle_on(0, simulation.ledger, earlier) == 0
  }

  prove simulation.waits_only_if_full(earlier)
  prove simulation.never_waits_for_heat(earlier)
}
