// The rules for the heat in an interval, which `Simulation.step` claims. Each compares the ledger
// with an `earlier` one, from the interval's start. `start` is the phone then, and `prediction` is
// the phone at its end, had nothing run.
part of simulation

// Each part ends with the heat that was predicted for it, plus the ticks that each task is credited
// with there, at that task's own power. They're the ticks that the core is credited with.
spec fn Simulation.heats_only_by_work(self, prediction: Phone, earlier: Ledger) -> Bool {
  prediction.bodies.size == @phone.bodies.size
    and earlier.cores.size == @ledger.cores.size
    and (every at, body in @phone.bodies {
      body.heat
        == prediction.bodies[at].heat + heat_on(at, @scenario.tasks, @progress, @ledger, earlier)
    })
    and every at, core in @ledger.cores {
      core.work == earlier.cores[at].work + ticks_on(at, @progress, @ledger, earlier)
    }
}

// No task runs in an interval that begins or ends over a limit.
spec fn Simulation.works_only_within_limits(self, start: Phone, earlier: Ledger) -> Bool {
  every at in 0..@scenario.tasks.size {
    if worked(at, @ledger, earlier) != 0 {
      is_within(start, @scenario.limits) and is_within(@phone, @scenario.limits)
    }
  }
}

// The work fits in the allowance that's reported, which is worked out from the prediction.
spec fn Simulation.keeps_to_allowance(
  self,
  start: Phone,
  prediction: Phone,
  earlier: Ledger,
) -> Bool {
  heat_used(@scenario.tasks, @ledger, earlier) <= @allowance
    and @allowance
      == if is_within(start, @scenario.limits) {
        allowance(prediction, @scenario.limits, @outlook().air_for(:foreground))
      } else {
        0
      }
}

// Work leaves the heat that's kept back from its kind, so ordinary work never takes the case past
// the ceiling.
spec fn Simulation.leaves_heat_kept_back(self, prediction: Phone, earlier: Ledger) -> Bool {
  every at in 0..@scenario.tasks.size {
    kind = kind_of(at, @scenario.tasks, @urgent_from)
    kept = kept_back(kind, prediction, @scenario.limits, @ceiling, @outlook())
    if worked(at, @ledger, earlier) != 0 {
      heat_used(@scenario.tasks, @ledger, earlier) + kept <= @allowance
        and if kind is :ordinary and @ceiling is some(level) { is_under(@phone, level) }
    }
  }
}

// A part's peak rises just when it ends an interval with more heat.
spec fn Simulation.tracks_peaks(self, earlier: [Heat]) -> Bool {
  earlier.size == @peaks.size
    and every at, peak in @peaks { peak == max(earlier[at], @phone.bodies[at].heat) }
}
