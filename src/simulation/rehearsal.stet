// Starts a simulation, once rehearsals have shown who has to leave room for later air.
part of simulation

// Leaving room for later air costs the tasks time, often for no need. So if the air changes, the
// run is first rehearsed, to find the least work that has to leave room for the phone not to
// overheat.
pub fn Simulation.new(take scenario: Scenario) -> Simulation {
  claim result == start(old scenario, result.leavers)
  claim if not result.scenario.has_air_changes() { result.leavers is :no_work }

  // Work leaves room only if the phone would overheat with any less work leaving it.
  claim every fewer: Leavers {
    if Int(fewer) < Int(result.leavers) { overheats(start(old scenario, fewer)) }
  }

  // A phone that starts cool never gets too hot, however the air changes.
  claim if is_cool(result.scenario.phone, result.scenario.limits) {
    every steps in 0..=result.scenario.duration / result.scenario.interval {
      if after(result, steps) returns later { is_within(later.phone, result.scenario.limits) }
    }
  }

  leavers: Leavers = if not scenario.has_air_changes() or not overheats(start(scenario, :no_work)) {
    :no_work
  } else if not overheats(start(scenario, :ordinary_work)) {
    :ordinary_work
  } else if not overheats(start(scenario, :background_work)) {
    :background_work
  } else {
    :all_work
  }

  start(scenario, leavers)
}

// Whether the run goes over a limit after a cool start, or after any work.
fn overheats(first: Simulation) -> Bool {
  spec intervals = first.scenario.duration / first.scenario.interval
  claim if is_cool(first.scenario.phone, first.scenario.limits) and not result {
    every steps in 1..=intervals {
      if after(first, steps) returns later { is_within(later.phone, first.scenario.limits) }
    }
  }

  claim if result {
    any steps in 1..=intervals {
      if after(first, steps) returns later {
        not is_within(later.phone, first.scenario.limits)
          and (is_cool(first.scenario.phone, first.scenario.limits)
            or any core in later.ledger.cores { core.work > 0 })
      }
    }
  }

  limits = first.scenario.limits
  was_cool = starts_cool(first.scenario.phone, limits)
  var simulation = copy first
  for done in 0..first.scenario.duration / first.scenario.interval {
    invariant if after(first, done) returns later { later == simulation }
    invariant if was_cool {
      every steps in 1..=done {
        if after(first, steps) returns later { is_within(later.phone, limits) }
      }
    }

    simulation.step()
    if not is_within(simulation.phone, limits)
        and (was_cool or simulation.ledger.cores.any(core => core.work > 0)) {
      prove if after(first, done + 1) returns later { later == simulation }
      return true
    }
  }

  false
}

// The simulation after this many more intervals. Only claims call it.
fn after(first: Simulation, steps: Int) -> Simulation {
  claim result.scenario == first.scenario and result.leavers == first.leavers

  if steps <= 0 { return copy first }
  var simulation = after(first, steps - 1)
  simulation.step()
  simulation
}
