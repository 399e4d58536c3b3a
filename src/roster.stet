// Keeps track of the tasks that are active, so that those that are still to come or have ended cost
// an interval nothing.
import ./ledger { Ledger }
import ./scenario { Task }

pub type Roster {
  to_come: List<Size>,                   // The next to start is last.
  pub readonly active: List<Size> = [],  // Hottest first.
}

pub fn Roster.new(tasks: [Task]) -> Roster {
  claim every ledger: Ledger { result.follows(tasks, ledger) }

  Roster { to_come: List.filled_by(tasks.size, at => Size(at)).sorted_by(at => -tasks[at].start) }
}

// Adds the tasks that have started by the next interval, and drops those that have ended.
pub fn Roster.update(edit self, tasks: [Task], ledger: Ledger) {
  proved require ledger.tasks.size == tasks.size and @follows(tasks, ledger)
  claim @follows(tasks, ledger) and are_the_active(@active, tasks, ledger)

  earlier = @active.size
  while @to_come.last() is some(at) and tasks[at].start <= ledger.elapsed {
    invariant @has_all(tasks, ledger) and are_distinct(@active)

    _ = @to_come.pop()
    @active.push(at)
  }

  spec joined = @active
  if @active.size > earlier {
    @active.sort_by(at => (-tasks[at].power * tasks[at].load, at))
  }

  prove every at: Size { @active.has(at) == joined.has(at) }
  prove are_hottest_first(@active, tasks)
  prove @has_all(tasks, ledger)
  spec sorted = @active
  @active.retain(at => not tasks[at].has_ended(ledger.elapsed, ledger.tasks[at].work))
  prove every at in 0..tasks.size {
    @active.has(at) == (sorted.has(at) and is_unended(at, tasks, ledger))
  }

  prove are_hottest_first(@active, tasks)
}

// The roster is up to date, or was so at an earlier point in the run.
pub spec fn Roster.follows(self, tasks: [Task], ledger: Ledger) -> Bool {
  opaque
  @has_all(tasks, ledger) and are_hottest_first(@active, tasks)
}

// Each task that hasn't ended is on just one of the lists.
spec fn Roster.has_all(self, tasks: [Task], ledger: Ledger) -> Bool {
  (every at in @to_come { at < tasks.size })
    and (every at in @active {
      at < tasks.size and tasks[at].start <= ledger.elapsed and not @to_come.has(at)
    })
    and are_distinct(@to_come)
    and (every later in 0..@to_come.size {
      every at in 0..later { tasks[@to_come[at]].start >= tasks[@to_come[later]].start }
    })
    and every at in 0..tasks.size {
      if is_unended(at, tasks, ledger) { @to_come.has(at) or @active.has(at) }
    }
}

// They're just the tasks that have started and haven't ended, hottest first.
pub spec fn are_the_active(active: [Size], tasks: [Task], ledger: Ledger) -> Bool {
  (every at in active { at < tasks.size })
    and are_hottest_first(active, tasks)
    and every at, task in tasks {
      active.has(at) == (task.start <= ledger.elapsed and is_unended(at, tasks, ledger))
    }
}

spec fn are_distinct(order: [Size]) -> Bool {
  every later in 0..order.size {
    every at in 0..later { order[at] != order[later] }
  }
}

spec fn are_hottest_first(order: [Size], tasks: [Task]) -> Bool {
  every later in 0..order.size {
    every at in 0..later { is_hotter(order[at], order[later], tasks) }
  }
}

// Whether the task at `a` has the larger power × load, or else is earlier in the scenario.
pub spec fn is_hotter(a: Int, b: Int, tasks: [Task]) -> Bool {
  0 <= a < tasks.size
    and 0 <= b < tasks.size
    and (tasks[a].power * tasks[a].load > tasks[b].power * tasks[b].load
      or (tasks[a].power * tasks[a].load == tasks[b].power * tasks[b].load and a < b))
}

// The task has neither stopped nor done all its work.
pub spec fn is_unended(at: Int, tasks: [Task], ledger: Ledger) -> Bool {
  task = tasks.get(at) else return false
  ticks = ledger.tasks.get(at) else return false
  (if task.until is some(until) { ledger.elapsed < until }) and task.work != ticks.work
}

// Time hasn't gone back, and no task that had ended has resumed.
pub spec fn is_later(ledger: Ledger, earlier: Ledger, tasks: [Task]) -> Bool {
  ledger.elapsed >= earlier.elapsed and every at in 0..tasks.size {
    if is_unended(at, tasks, ledger) { is_unended(at, tasks, earlier) }
  }
}

pub proof fn roster_still_follows(roster: Roster, tasks: [Task], ledger: Ledger, earlier: Ledger) {
  require roster.follows(tasks, earlier) and is_later(ledger, earlier, tasks)
  claim roster.follows(tasks, ledger)
}
