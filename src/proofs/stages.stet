// What the stages of an interval pass on to the proof of its rules.
part of simulation

// The kernel is told of every task that asks for time, hottest first.
spec fn Simulation.is_prepared(self) -> Bool {
  @has_requests(@ledger, @progress) and every kind: Kind { are_new(@runs.of(kind)) }
}

spec fn Simulation.knows_what_is_in_force(self, earlier: [Size?]) -> Bool {
  is_lowest_ceiling(@ceiling, @scenario, @ledger)
    and every at, time in @urgent_from { time == urgency(at, @scenario, @ledger, earlier) }
}

// Each run is on a core and within what it asked for, and each of a core's ticks is accounted for.
spec fn Simulation.fills_interval(self, outcome: Outcome) -> Bool {
  (every kind: Kind {
    every run in @runs.of(kind) {
      run.core < @phone.core_count()
        and (run.forgone == 0 or run.hot_core < @phone.core_count())
        and run.work <= run.slot
        and run.waiting() >= 0
    }
  })
    and every core in 0..@phone.core_count() {
      time_on(core, @runs.all()) + outcome.leftover[core] == @scenario.interval
    }
}

// What the kernel claims of the phone and of each kind of run.
spec fn Simulation.was_served(self, outcome: Outcome, start: Phone, prediction: Phone) -> Bool {
  prediction.bodies.size == @phone.bodies.size
    and (every at, body in @phone.bodies {
      body.heat == prediction.bodies[at].heat + spent_on(at, @runs.all(), :heat)
    })
    and spent(@runs.all(), :heat) <= @allowance
    and @allowance
      == (if is_within(start, @scenario.limits) {
        allowance(prediction, @scenario.limits, @outlook().air_for(:foreground))
      } else {
        0
      })
    and every kind: Kind {
      @ran_safely(kind, start, prediction)
        and @pauses_those_behind(kind)
        and @was_cut_for_heat(kind, outcome, prediction)
        and @waited_for_full_cores(kind, outcome)
        and @was_served_if_held(kind, outcome, prediction)
    }
}

// What's left of the allowance that a kind may use.
spec fn Simulation.unspent(self, kind: Kind, prediction: Phone) -> Int {
  kept = kept_back(kind, prediction, @scenario.limits, @ceiling, @outlook())
  @allowance - kept - spent(@runs.all(), :heat)
}

spec fn Simulation.ran_safely(self, kind: Kind, start: Phone, prediction: Phone) -> Bool {
  if not is_paused(@runs.of(kind)) {
    is_within(start, @scenario.limits)
      and is_within(@phone, @scenario.limits)
      and @unspent(kind, prediction) >= 0
      and if kind is :ordinary and @ceiling is some(level) { is_under(@phone, level) }
  }
}

spec fn Simulation.pauses_those_behind(self, kind: Kind) -> Bool {
  every run in @runs.of(kind) {
    run.work == run.asked or every later: Kind {
      if Int(kind) < Int(later) { is_paused(@runs.of(later)) }
    }
  }
}

spec fn Simulation.was_cut_for_heat(self, kind: Kind, outcome: Outcome, prediction: Phone) -> Bool {
  runs = @runs.of(kind)
  are_crowded_by_heat(runs, @phone, @scenario.limits, outcome.leftover)
    and (is_behind_cooling(kind, @runs)
      or gets_all_that_fits(runs, @unspent(kind, prediction), @phone, @scenario.limits))
}

spec fn Simulation.waited_for_full_cores(self, kind: Kind, outcome: Outcome) -> Bool {
  runs = @runs.of(kind)
  is_behind_waiting(kind, @runs)
    or (none_is_kept_waiting(runs, @phone, @scenario.limits, outcome.leftover)
      and every run in runs { run.slot == run.asked or outcome.leftover[run.core] == 0 })
}

spec fn is_behind_cooling(kind: Kind, runs: Runs) -> Bool {
  any ahead: Kind { Int(ahead) < Int(kind) and not none_cools(runs.of(ahead)) }
}

spec fn is_behind_waiting(kind: Kind, runs: Runs) -> Bool {
  any ahead: Kind { Int(ahead) < Int(kind) and not none_waits(runs.of(ahead)) }
}

spec fn Simulation.was_served_if_held(
  self,
  kind: Kind,
  outcome: Outcome,
  prediction: Phone,
) -> Bool {
  outcome.packing(kind).is_right(@runs.of(kind), @is_held(kind, prediction))
    and if @is_held(kind, prediction) {
      every run in @runs.of(kind) {
        run.slot == run.asked
          and if kind is :foreground and run.work != run.asked {
            run.power > @unspent(kind, prediction)
          }
      }
    }
}

// The kernel changes nothing that a run asks for, which is all that the packing looks at.
proof fn serving_keeps_requests(runs: Runs, phone: Phone, prepared: Simulation, prediction: Phone) {
  spec (scenario, asked) = (prepared.scenario, prepared.runs)
  spec (limits, interval) = (scenario.limits, scenario.interval)

  require prepared.has_requests(prepared.ledger, prepared.progress)
  require every kind: Kind { are_planned(runs.of(kind), asked.of(kind), phone) }

  claim every kind: Kind {
    are_requests(
      runs.of(kind),
      kind,
      scenario,
      prepared.ledger,
      prepared.progress,
      prepared.urgent_from,
    ) and has_surplus(runs.of(kind)) == has_surplus(asked.of(kind))
  }

  claim is_packable(runs.foreground, prediction, limits, interval)
    == is_packable(asked.foreground, prediction, limits, interval)
  claim is_packable_after(runs.foreground, runs.urgent, prediction, limits, interval)
    == is_packable_after(runs.foreground, asked.urgent, prediction, limits, interval)

  packing_ignores_plans([], runs.foreground, asked.foreground, phone, prediction, limits, interval)
  packing_ignores_plans(
    runs.foreground, runs.urgent, asked.urgent, phone, prediction, limits, interval,
  )
  prove every kind: Kind {
    are_requests(
      runs.of(kind),
      kind,
      scenario,
      prepared.ledger,
      prepared.progress,
      prepared.urgent_from,
    )
  } by {
    planning_keeps_requests(
      runs.of(kind),
      asked.of(kind),
      kind,
      phone,
      scenario,
      prepared.ledger,
      prepared.progress,
      prepared.urgent_from,
    )
  }
}

proof fn planning_keeps_requests(
  runs: [Run],
  requests: [Run],
  kind: Kind,
  phone: Phone,
  scenario: Scenario,
  ledger: Ledger,
  progress: [Progress],
  urgent_from: [Size?],
) {
  require are_planned(runs, requests, phone)
  require are_requests(requests, kind, scenario, ledger, progress, urgent_from)
  claim are_requests(runs, kind, scenario, ledger, progress, urgent_from)
}

// The ledger and the progress show what the kernel did with the runs, and nothing else.
spec fn Simulation.has_recorded(self, outcome: Outcome, earlier: Ledger) -> Bool {
  @ledger.elapsed == earlier.elapsed + @scenario.interval
    and earlier.cores.size == @ledger.cores.size
    and earlier.tasks.size == @ledger.tasks.size
    and (every kind: Kind {
      every run in @runs.of(kind) { is_booked(run, @scenario, @ledger, earlier) }
    })
    and (every at in 0..@scenario.tasks.size {
      has_any_run(at, @runs)
        or (@ledger.tasks[at] == earlier.tasks[at] and asks(at, @scenario, earlier) == 0)
    })
    and (every at, core in @ledger.cores {
      natural_idle_on(at, @ledger, earlier) == outcome.leftover[at]
        and core.forced_idle >= earlier.cores[at].forced_idle
        and core.work == earlier.cores[at].work + ticks_on(at, @progress, @ledger, earlier)
    })
    and heat_used(@scenario.tasks, @ledger, earlier) == spent(@runs.all(), :heat)
    and every at in 0..@phone.bodies.size {
      heat_on(at, @scenario.tasks, @progress, @ledger, earlier) == spent_on(at, @runs.all(), :heat)
    }
}

// What a run asked for and lost is what the ledger shows for its task and its cores.
spec fn is_booked(run: Run, scenario: Scenario, ledger: Ledger, earlier: Ledger) -> Bool {
  asks(run.task, scenario, earlier) == run.asked
    and run.core < ledger.cores.size
    and worked(run.task, ledger, earlier) == run.work
    and waited(run.task, ledger, earlier) == run.waiting()
    and cooled(run.task, ledger, earlier) == run.cooling()
    and run.work <= run.slot
    and run.waiting() >= 0
    and (run.work == run.slot or was_kept_idle(run.core, ledger, earlier))
    and (run.forgone == 0 or was_kept_idle(run.hot_core, ledger, earlier))
}
