// Keeps track of the tasks' ceilings, so that an interval needn't look through them. Any number may
// be in force for tasks that are still to come.
import ./ledger { Ledger }
import ./scenario { Task }
import ./thermal { Temperature }

pub type Ceilings {
  to_come: List<Size>,  // Tasks, with the next whose lead begins last.

  // Each with its task. One whose task has ended is only dropped once it's the lowest.
  begun: Heap<(Temperature, Size)> = Heap(),
}

pub fn Ceilings.new(tasks: [Task]) -> Ceilings {
  Ceilings {
    to_come: List.filled_by(tasks.size, at => Size(at)).sorted_by(at => -tasks[at].lead_start()),
  }
}

// The lowest of the tasks' ceilings that's in force in the next interval.
pub fn Ceilings.update(edit self, tasks: [Task], ledger: Ledger) -> Temperature? {
  while @to_come.last() is some(at) and tasks[at].lead_start() <= ledger.elapsed {
    _ = @to_come.pop()
    if tasks[at].ceiling is some(level) { @begun.push((level, at), is_lower) }
  }

  while @begun.peek() is some((level, at)) {
    if not tasks[at].has_ended(ledger.elapsed, ledger.tasks[at].work) { return level }
    @begun.pop(is_lower)
  }

  none
}

fn is_lower(a: (Temperature, Size), b: (Temperature, Size)) -> Bool { a.0 < b.0 }
