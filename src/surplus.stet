// Counts the time that nearly finished tasks lose beyond what they asked for.
//
// A task asks for no more than the work that it has left. If it's held up and doesn't finish, it
// has lost the rest of its load's share too. That surplus is counted once the interval has run, so
// that it can't change what runs.
import ./kernel { Outcome }
import ./ledger { Ledger }
import ./packing { Packing }
import ./sharing { Kind, Run, Runs }
import ./thermal { max_cores }
import ./turns { first_run, has_had_turn, whose_turn }

// A run that lost time to cooling loses its surplus to cooling too, as far as the interval's
// natural idle goes. It waits for the rest, unless the packing holds its kind.
pub fn count_surpluses(edit ledger: Ledger, runs: Runs, outcome: Outcome, interval_number: Size) {
  proved require are_all_apart(runs, ledger)
  claim are_all_counted(runs, outcome, ledger, old ledger)

  var leftover = copy outcome.leftover
  count_kind(
    edit ledger,
    runs.foreground,
    edit leftover,
    outcome.foreground_packing,
    interval_number,
  )
  count_kind(edit ledger, runs.urgent, edit leftover, outcome.urgent_packing, interval_number)
  count_kind(edit ledger, runs.ordinary, edit leftover, :untried, interval_number)
}

// There may not be enough leftover ticks for all the runs, so they take turns at being counted
// first.
fn count_kind(
  edit ledger: Ledger,
  runs: [Run],
  edit leftover: [Size; max_cores],
  packing: Packing,
  interval_number: Size,
) {
  proved require are_apart(runs, ledger) and ledger.cores.size <= max_cores
  claim is_recounted(ledger, old ledger, old leftover)
    and is_uncharged(leftover, ledger, old ledger, old leftover)
  claim are_counted(runs, packing, ledger, old ledger, old leftover)
  claim every at, task in ledger.tasks { has_run(at, runs) or task == (old ledger).tasks[at] }

  if runs.all(run => run.surplus == 0) { return }
  first = first_run(interval_number, runs.size)
  for turn in 0..runs.size {
    invariant is_recounted(ledger, old ledger, old leftover)
      and is_uncharged(leftover, ledger, old ledger, old leftover)
    invariant every at, run in runs {
      if has_had_turn(at, turn, first, runs.size) {
        is_counted(run, packing, ledger, old ledger, old leftover)
      } else {
        ledger.tasks[run.task] == (old ledger).tasks[run.task]
      }
    }

    at = whose_turn(turn, first, runs.size)
    count_surplus(edit ledger, runs[at], edit leftover, packing)
  }
}

fn count_surplus(
  edit ledger: Ledger,
  run: Run,
  edit leftover: [Size; max_cores],
  packing: Packing,
) {
  proved require run.task < ledger.tasks.size and run.core < ledger.cores.size <= max_cores
  claim is_recounted(ledger, old ledger, old leftover)
    and is_uncharged(leftover, ledger, old ledger, old leftover)
  claim is_counted(run, packing, ledger, old ledger, old leftover)
  claim every at, task in ledger.tasks { at == run.task or task == (old ledger).tasks[at] }

  if run.work == run.asked { return }
  var uncounted: Size = run.surplus
  if run.cooling() > 0 {
    force_idle(edit ledger, run.task, run.core, edit leftover, edit uncounted)
    for core in 0..ledger.cores.size {
      invariant uncounted <= run.surplus
        and (uncounted == 0 or every earlier in 0..core { leftover[earlier] == 0 })
      invariant every at, task in ledger.tasks {
        was = (old ledger).tasks[at]
        task.waiting == was.waiting
          and task.cooling == was.cooling + if at == run.task { run.surplus - uncounted } else { 0 }
      }

      force_idle(edit ledger, run.task, core, edit leftover, edit uncounted)
    }
  }

  if packing is not :holds_all { ledger.add_waiting(run.task, uncounted) }
}

// Charges a task for as many of a core's leftover ticks as it has `uncounted` surplus.
fn force_idle(
  edit ledger: Ledger,
  task: Size,
  core: Size,
  edit leftover: [Size; max_cores],
  edit uncounted: Size,
) {
  ticks = min(uncounted, leftover[core])
  ledger.add_cooling(task, core, ticks)
  leftover[core] -= ticks
  uncounted -= ticks
}

// Each run's surplus is counted, and the tasks that have no run are left alone.
pub spec fn are_all_counted(runs: Runs, outcome: Outcome, ledger: Ledger, earlier: Ledger) -> Bool {
  is_recounted(ledger, earlier, outcome.leftover)
    and (every kind: Kind {
      are_counted(runs.of(kind), outcome.packing(kind), ledger, earlier, outcome.leftover)
    })
    and every at, task in ledger.tasks { has_any_run(at, runs) or task == earlier.tasks[at] }
}

// No work has changed, and the cores have only had some of their `leftover` ticks made forced idle.
spec fn is_recounted(ledger: Ledger, earlier: Ledger, leftover: [Size; max_cores]) -> Bool {
  ledger.elapsed == earlier.elapsed
    and ledger.tasks.size == earlier.tasks.size
    and ledger.cores.size == earlier.cores.size <= max_cores
    and (every at, task in ledger.tasks { task.work == earlier.tasks[at].work })
    and every at, core in ledger.cores {
      core.work == earlier.cores[at].work and 0 <= forced(at, ledger, earlier) <= leftover[at]
    }
}

// The natural idle that a core has lost between two ledgers.
spec fn forced(core: Int, ledger: Ledger, earlier: Ledger) -> Int {
  (earlier.cores.get(core)?.natural_idle else 0) - (ledger.cores.get(core)?.natural_idle else 0)
}

spec fn is_uncharged(
  uncharged: [Size; max_cores],
  ledger: Ledger,
  earlier: Ledger,
  leftover: [Size; max_cores],
) -> Bool {
  every core in 0..max_cores {
    uncharged[core] == leftover[core] - forced(core, ledger, earlier)
  }
}

spec fn are_counted(
  runs: [Run],
  packing: Packing,
  ledger: Ledger,
  earlier: Ledger,
  leftover: [Size; max_cores],
) -> Bool {
  every run in runs { is_counted(run, packing, ledger, earlier, leftover) }
}

spec fn is_counted(
  run: Run,
  packing: Packing,
  ledger: Ledger,
  earlier: Ledger,
  leftover: [Size; max_cores],
) -> Bool {
  task = ledger.tasks.get(run.task) else return false
  was = earlier.tasks.get(run.task) else return false
  lost = if run.work == run.asked { 0 } else { Int(run.surplus) }
  cooled = task.cooling - was.cooling
  is_all_forced = every core in 0..min(ledger.cores.size, max_cores) {
    forced(core, ledger, earlier) == leftover[core]
  }

  0 <= cooled <= lost
    and (if run.cooling() > 0 { cooled == lost or is_all_forced } else { cooled == 0 })
    and task.waiting - was.waiting == if packing is :holds_all { 0 } else { lost - cooled }
}

// No task has two runs, even of different kinds.
pub spec fn are_all_apart(runs: Runs, ledger: Ledger) -> Bool {
  ledger.cores.size <= max_cores and every kind: Kind {
    are_apart(runs.of(kind), ledger) and every other: Kind {
      other == kind or every run in runs.of(kind) { not has_run(run.task, runs.of(other)) }
    }
  }
}

// Each run has a task of its own, and a core.
spec fn are_apart(runs: [Run], ledger: Ledger) -> Bool {
  every at, run in runs {
    run.task < ledger.tasks.size
      and run.core < ledger.cores.size
      and every before in 0..at { runs[before].task != run.task }
  }
}

pub spec fn has_any_run(task: Int, runs: Runs) -> Bool {
  any kind: Kind { has_run(task, runs.of(kind)) }
}

pub spec fn has_run(task: Int, runs: [Run]) -> Bool {
  any run in runs { run.task == task }
}
