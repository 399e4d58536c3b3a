// The rules for the time that tasks lose in an interval, which `Simulation.step` claims. Each
// compares the ledger with an `earlier` one, from the interval's start. `prediction` is the phone
// at its end, had nothing run.
part of simulation

// Each task has its load's whole share counted, or just its last work if it finishes. Only a task
// that the packing holds may have less, and then no core has any natural idle.
spec fn Simulation.counts_whole_shares(self, prediction: Phone, earlier: Ledger) -> Bool {
  every at, task in @scenario.tasks {
    ticks = @ledger.tasks[at]
    counted = ticks.asked() - (earlier.tasks.get(at)?.asked() else 0)
    if ticks.work == task.work {
      counted == worked(at, @ledger, earlier)
    } else {
      counted == share_of(at, @scenario, earlier)
        or (@is_held(kind_of(at, @scenario.tasks, @urgent_from), prediction)
          and has_no_natural_idle(@ledger, earlier)
          and asks(at, @scenario, earlier) <= counted < share_of(at, @scenario, earlier))
    }
  }
}

// If a task loses any time, no task of a later kind does any work.
spec fn Simulation.pauses_later_kinds(self, earlier: Ledger) -> Bool {
  every at in 0..@scenario.tasks.size {
    if has_cooled(at, @ledger, earlier) or waited(at, @ledger, earlier) != 0 {
      every other in 0..@scenario.tasks.size {
        if is_ahead(at, other, @scenario.tasks, @urgent_from) {
          worked(other, @ledger, earlier) == 0
        }
      }
    }
  }
}

// A task loses time to cooling only if one more of its ticks is too much for the allowance or for a
// core that was kept idle, if what it asks is too much for such a core while another is full, or if
// a task of an earlier kind lost time too. The allowance is less by what's kept back from its kind.
spec fn Simulation.cools_only_for_heat(self, prediction: Phone, earlier: Ledger) -> Bool {
  every at, task in @scenario.tasks {
    if has_cooled(at, @ledger, earlier) {
      kind = kind_of(at, @scenario.tasks, @urgent_from)
      kept = kept_back(kind, prediction, @scenario.limits, @ceiling, @outlook())
      heat_used(@scenario.tasks, @ledger, earlier) + task.power > @allowance - kept
        or was_too_hot(task.power, @phone, @scenario, @ledger, earlier)
        or has_fled(asks(at, @scenario, earlier) * task.power, @phone, @scenario, @ledger, earlier)
        or any other in 0..@scenario.tasks.size {
          is_ahead(other, at, @scenario.tasks, @urgent_from) and has_cooled(other, @ledger, earlier)
        }
    }
  }
}

// A task that the packing holds doesn't wait. In the foreground, it loses time only if another of
// its ticks is too much for the allowance.
spec fn Simulation.serves_held_tasks(self, prediction: Phone, earlier: Ledger) -> Bool {
  every at, task in @scenario.tasks {
    if @is_held(kind_of(at, @scenario.tasks, @urgent_from), prediction) {
      waited(at, @ledger, earlier) == 0
        and if task.class is :foreground and has_cooled(at, @ledger, earlier) {
          heat_used(@scenario.tasks, @ledger, earlier) + task.power > @allowance
        }
    }
  }
}

// A task waits only if some core is full.
spec fn Simulation.waits_only_if_full(self, earlier: Ledger) -> Bool {
  every at in 0..@scenario.tasks.size {
    waited(at, @ledger, earlier) == 0
      or any core in 0..@phone.core_count() { natural_idle_on(core, @ledger, earlier) == 0 }
  }
}

// Heat isn't passed off as waiting. If a core is naturally idle for longer than a waiting task was
// given, it isn't too hot for that task, unless that's held back for an earlier kind.
spec fn Simulation.never_waits_for_heat(self, earlier: Ledger) -> Bool {
  every at, task in @scenario.tasks {
    is_held_back = any other in 0..@scenario.tasks.size {
      is_ahead(other, at, @scenario.tasks, @urgent_from) and waited(other, @ledger, earlier) > 0
    }

    is_held_back or waits_for_no_hot_core(at, task.power, @phone, @scenario, @ledger, earlier)
  }
}

// The packing finds a core for each task of this kind, whether or not it's needed. It isn't tried
// for urgent tasks while the foreground waits.
spec fn Simulation.is_held(self, kind: Kind, prediction: Phone) -> Bool {
  match kind {
    :foreground => is_packable(@runs.foreground, prediction, @scenario.limits, @scenario.interval)
    :urgent => none_waits(@runs.foreground)
      and is_packable_after(
        @runs.foreground, @runs.urgent, prediction, @scenario.limits, @scenario.interval,
      )
    :ordinary => false
  }
}

spec fn has_no_natural_idle(ledger: Ledger, earlier: Ledger) -> Bool {
  every core in 0..ledger.cores.size { natural_idle_on(core, ledger, earlier) == 0 }
}

// A core that has no headroom for this much heat was kept idle.
spec fn was_too_hot(
  heat: Int,
  phone: Phone,
  scenario: Scenario,
  ledger: Ledger,
  earlier: Ledger,
) -> Bool {
  any core in 0..phone.core_count() {
    was_kept_idle(core, ledger, earlier)
      and phone.bodies[core].heat + heat > phone.bodies[core].capacity * scenario.limits.chip
  }
}

// A core that has no headroom for this much heat was kept idle, and another was full.
spec fn has_fled(
  heat: Int,
  phone: Phone,
  scenario: Scenario,
  ledger: Ledger,
  earlier: Ledger,
) -> Bool {
  any core in 0..phone.core_count() {
    was_kept_idle(core, ledger, earlier)
      and phone.bodies[core].heat + heat > phone.bodies[core].capacity * scenario.limits.chip
      and any full in 0..phone.core_count() {
        full != core and natural_idle_on(full, ledger, earlier) == 0
      }
  }
}

// Each core's natural idle is no more than the task was given, or else the core had headroom for
// it.
spec fn waits_for_no_hot_core(
  task: Int,
  power: Int,
  phone: Phone,
  scenario: Scenario,
  ledger: Ledger,
  earlier: Ledger,
) -> Bool {
  asked = asks(task, scenario, earlier)
  every core in 0..phone.core_count() {
    ticks = min(asked, natural_idle_on(core, ledger, earlier))
    ticks <= worked(task, ledger, earlier) + cooled(task, ledger, earlier)
      or phone.bodies[core].heat + ticks * power
        <= phone.bodies[core].capacity * scenario.limits.chip
  }
}
