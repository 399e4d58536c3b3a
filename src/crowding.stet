// Finds the time that tasks lose by crowding onto cool cores, which would otherwise look as if heat
// had nothing to do with it.
import ./budget { Limits, headroom }
import ./sharing { Run, Supply, Ticks, forgone_on, spent, spent_on }
import ./thermal { Phone, max_cores }
import ./turns { has_had_turn, whose_turn }

// A run that's short of time forgoes the extra that it would have had on a core that's too hot for
// it. Those ticks come out of that core's leftover time, and are forced idle.
//
// There may not be enough for all the runs, so they take turns, from the `first`.
pub fn charge_hot_cores(
  edit runs: [Run],
  phone: Phone,
  limits: Limits,
  edit time: Supply,
  first: Size,
) {
  proved require first < max(runs.size, 1)
  proved require time.total == time.cores.sum()
  proved require every run in runs { run.forgone == 0 and run.slot <= run.asked }
  claim are_charged(runs, time, old runs, old time, phone, limits)
  claim none_is_kept_waiting(runs, phone, limits, time.cores)

  if runs.all(run => run.slot == run.asked) { return }
  leftover = time.cores
  for turn in 0..runs.size {
    invariant are_charged(runs, time, old runs, old time, phone, limits)
    invariant every at, run in runs {
      if has_had_turn(at, turn, first, runs.size) {
        is_not_kept_waiting(run, phone.core_count(), phone, limits, time.cores)
      } else {
        run.forgone == 0
      }
    }

    at = whose_turn(turn, first, runs.size)
    if runs[at].slot == runs[at].asked { continue }
    run = with_most_forgone(runs[at], phone, limits, leftover, time.cores)
    time.cores[run.hot_core] -= run.forgone
    time.total -= run.forgone
    runs[at] = run
  }
}

// Each core had `leftover` ticks when the runs were given their slots, and `uncharged` of them
// remain.
fn with_most_forgone(
  run: Run,
  phone: Phone,
  limits: Limits,
  leftover: [Size; max_cores],
  uncharged: [Size; max_cores],
) -> Run {
  proved require run.forgone == 0 and run.slot <= run.asked
  proved require every core in 0..max_cores { uncharged[core] <= leftover[core] }
  claim is_charged(result, run, phone, limits, leftover)
    and result.forgone <= uncharged[result.hot_core]
  claim is_not_kept_waiting(result, phone.core_count(), phone, limits, uncharged)

  var best = run
  for core in 0..phone.core_count() {
    invariant is_charged(best, run, phone, limits, leftover)
      and best.forgone <= uncharged[best.hot_core]
    invariant is_not_kept_waiting(best, core, phone, limits, uncharged)

    offered = min(run.asked, leftover[core])
    forgone = min(offered - run.slot, uncharged[core])
    if forgone > best.forgone and offered * run.power > headroom(phone, limits, core) {
      best = Run { ..run, forgone: Ticks(forgone), hot_core: core }
    }
  }

  best
}

// No core that's too hot for a run has more time left over than the run was given.
pub spec fn none_is_kept_waiting(
  runs: [Run],
  phone: Phone,
  limits: Limits,
  leftover: [Size; max_cores],
) -> Bool {
  every run in runs {
    is_not_kept_waiting(run, phone.core_count(), phone, limits, leftover)
  }
}

spec fn is_not_kept_waiting(
  run: Run,
  cores: Int,
  phone: Phone,
  limits: Limits,
  leftover: [Size; max_cores],
) -> Bool {
  every core in 0..min(cores, phone.core_count()) {
    offered = min(run.asked, leftover[core])
    offered <= run.slot + run.forgone or not is_too_hot(core, offered * run.power, phone, limits)
  }
}

spec fn is_too_hot(core: Int, heat: Int, phone: Phone, limits: Limits) -> Bool {
  body = phone.bodies.get(core) else return false
  body.heat + heat > body.capacity * limits.chip
}

// The run forgoes only what a core had time for, but not headroom.
spec fn is_charged(
  run: Run,
  earlier: Run,
  phone: Phone,
  limits: Limits,
  leftover: [Size; max_cores],
) -> Bool {
  offered = min(run.asked, leftover[run.hot_core])
  run == Run { ..earlier, forgone: run.forgone, hot_core: run.hot_core }
    and (run.forgone == 0
      or (run.hot_core < phone.core_count()
        and run.slot + run.forgone <= offered
        and is_too_hot(run.hot_core, offered * run.power, phone, limits)))
}

spec fn are_charged(
  runs: [Run],
  time: Supply,
  earlier_runs: [Run],
  earlier_time: Supply,
  phone: Phone,
  limits: Limits,
) -> Bool {
  runs.size == earlier_runs.size
    and (every at, run in runs {
      is_charged(run, earlier_runs[at], phone, limits, earlier_time.cores)
    })
    and time.total == time.cores.sum()
    and spent(runs, :heat) == spent(earlier_runs, :heat)
    and every core in 0..max_cores {
      spent_on(core, runs, :heat) == spent_on(core, earlier_runs, :heat)
        and spent_on(core, runs, :time) == spent_on(core, earlier_runs, :time)
        and time.cores[core] <= earlier_time.cores[core]
        and forgone_on(core, runs) + time.cores[core] == earlier_time.cores[core]
    }
}
