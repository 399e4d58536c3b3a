// Counts the time that nearly finished tasks lose beyond what they asked for.
//
// A task asks for no more than the work that it has left. If it's held up and doesn't finish, it
// has lost the rest of its load's share too. That surplus is counted once the interval has run, so
// that it can't change what runs.
import ./kernel { whose_turn }
import ./ledger { Ledger }
import ./sharing { Run }
import ./thermal { max_cores }

// A run that lost time to cooling loses its surplus to cooling too, as far as the cores' `idle`
// ticks go. It waits for the rest, unless its kind `is_held` by the packing.
//
// There may not be enough idle ticks for all the runs, so they take turns at being counted first.
pub fn count_surpluses(
  edit ledger: Ledger,
  runs: [Run],
  edit idle: [Size; max_cores],
  is_held: Bool,
  turn: Size,
) {
  if runs.all(run => run.surplus == 0) { return }
  first = whose_turn(turn, runs.size)
  for place in first..first + runs.size {
    run = runs[if place < runs.size { place } else { place - runs.size }]
    if run.work < run.asked { count_surplus(edit ledger, run, edit idle, is_held) }
  }
}

fn count_surplus(edit ledger: Ledger, run: Run, edit idle: [Size; max_cores], is_held: Bool) {
  var left: Size = run.surplus
  if run.cooling() > 0 {
    force_idle(edit ledger, run.task, run.core, edit idle, edit left)
    for core in 0..ledger.cores.size {
      force_idle(edit ledger, run.task, core, edit idle, edit left)
    }
  }

  if not is_held { ledger.add_waiting(run.task, left) }
}

// Charges a task for as many of a core's idle ticks as it has `left` to lose.
fn force_idle(
  edit ledger: Ledger,
  task: Size,
  core: Size,
  edit idle: [Size; max_cores],
  edit left: Size,
) {
  ticks = min(left, idle[core])
  ledger.add_cooling(task, core, ticks)
  idle[core] -= ticks
  left -= ticks
}
