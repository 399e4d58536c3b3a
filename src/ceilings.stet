// Keeps track of the tasks' ceilings, so that an interval needn't look through them. Any number may
// be in force for tasks that are still to come.
import ./ledger { Ledger }
import ./roster { is_later, is_unended }
import ./scenario { Task }
import ./thermal { Temperature }

pub type Ceilings {
  to_come: List<Size>,  // Tasks, with the next whose lead begins last.

  // Each with its task. One whose task has ended is only dropped once it's the lowest.
  begun: Heap<(Temperature, Size)> = Heap(),
}

pub fn Ceilings.new(tasks: [Task]) -> Ceilings {
  claim every ledger: Ledger { result.follows(tasks, ledger) }

  Ceilings {
    to_come: List.filled_by(tasks.size, at => Size(at)).sorted_by(at => -tasks[at].lead_start()),
  }
}

// The lowest of the tasks' ceilings that's in force in the next interval.
pub fn Ceilings.update(edit self, tasks: [Task], ledger: Ledger) -> Temperature? {
  proved require ledger.tasks.size == tasks.size and @follows(tasks, ledger)
  claim @follows(tasks, ledger)
  claim result is none or any at in 0..tasks.size { result == in_force(at, tasks, ledger) }
  claim every at in 0..tasks.size {
    if in_force(at, tasks, ledger) is some(level) { result is some(lowest) and lowest <= level }
  }

  while @to_come.last() is some(at) and tasks[at].lead_start() <= ledger.elapsed {
    invariant @follows(tasks, ledger)

    _ = @to_come.pop()
    if tasks[at].ceiling is some(level) { @begun.push((level, at), is_lower) }
  }

  while @begun.peek() is some((level, at)) {
    proof heap_root_is_minimum(@begun.items(), is_lower)
    if not tasks[at].has_ended(ledger.elapsed, ledger.tasks[at].work) { return level }
    @begun.pop(is_lower)
  }

  none
}

fn is_lower(a: (Temperature, Size), b: (Temperature, Size)) -> Bool { a.0 < b.0 }

// A task's ceiling is in force from its lead before its start, until it stops or finishes.
pub spec fn in_force(at: Int, tasks: [Task], ledger: Ledger) -> Temperature? {
  task = try tasks.get(at)
  if max(task.start - task.lead, 0) <= ledger.elapsed and is_unended(at, tasks, ledger) {
    task.ceiling
  } else {
    none
  }
}

// The ceilings are up to date, or were so at an earlier point in the run.
pub spec fn Ceilings.follows(self, tasks: [Task], ledger: Ledger) -> Bool {
  opaque
  (every at in @to_come { at < tasks.size })
    and (every later in 0..@to_come.size {
      every at in 0..later {
        tasks[@to_come[at]].lead_start() >= tasks[@to_come[later]].lead_start()
      }
    })
    and is_heap(@begun.items(), is_lower)
    and (every entry in @begun.items() {
      (level, at) = entry
      at < tasks.size and tasks[at].ceiling == level and tasks[at].lead_start() <= ledger.elapsed
    })
    and every at, task in tasks {
      if task.ceiling is not none and is_unended(at, tasks, ledger) {
        @to_come.has(at) or any entry in @begun.items() { entry.1 == at }
      }
    }
}

pub proof fn ceilings_still_follow(
  ceilings: Ceilings,
  tasks: [Task],
  ledger: Ledger,
  earlier: Ledger,
) {
  require ceilings.follows(tasks, earlier) and is_later(ledger, earlier, tasks)
  claim ceilings.follows(tasks, ledger)
}
