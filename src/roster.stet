// Keeps track of the tasks that are active, so that those that are still to come or have ended cost
// an interval nothing.
import ./ledger { Ledger }
import ./scenario { Task }

pub type Roster {
  to_come: List<Size>,                   // The next to start is last.
  pub readonly active: List<Size> = [],  // Hottest first.
}

pub fn Roster.new(tasks: [Task]) -> Roster {
  Roster { to_come: List.filled_by(tasks.size, at => Size(at)).sorted_by(at => -tasks[at].start) }
}

// Adds the tasks that have started by the next interval, and drops those that have ended.
pub fn Roster.update(edit self, tasks: [Task], ledger: Ledger) {
  earlier = @active.size
  while @to_come.last() is some(at) and tasks[at].start <= ledger.elapsed {
    _ = @to_come.pop()
    @active.push(at)
  }

  if @active.size > earlier {
    @active.sort_by(at => (-tasks[at].power * tasks[at].load, at))
  }

  @active.retain(at => not tasks[at].has_ended(ledger.elapsed, ledger.tasks[at].work))
}
