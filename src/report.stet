// Runs a scenario and describes it: the history as it happens, and then the totals.
import unicode
import ./history
import ./scenario { Scenario, Task }
import ./simulation { Progress, Simulation }
import ./units { celsius, seconds }

// The history has a row for each `spacing` ticks.
pub fn write<E>(take scenario: Scenario, spacing: Int, add: fn([u8]) fails E) {
  var simulation = Simulation(scenario)
  add("History (s, °C, W)\n")
  history.write(edit simulation, spacing, add)
  add("\nTasks (s)\n{task_table(simulation)}")
  if simulation.scenario.has_deadline() { add("\nDeadlines (s)\n{deadline_table(simulation)}") }

  add("\nCores (ticks of 1 ms)\n{core_table(simulation)}")
  add("\nPeaks (°C)\n{peak_table(simulation)}")
  if simulation.leavers is not :no_work {
    add("\nRoom for later air was left by {simulation.leavers.words}.\n")
  }
}

fn task_table(simulation: Simulation) -> Text {
  var rows: List<List<Text>> = [
    ["task", "class", "ran", "lost to cooling", "waited for a core", "moves", "finished"],
  ]
  for at, task in simulation.scenario.tasks {
    ticks = simulation.ledger.tasks[at]
    progress = simulation.progress[at]
    rows.push([
      task.name,
      task.class.name,
      seconds(ticks.work),
      seconds(ticks.cooling),
      seconds(ticks.waiting),
      "{progress.moves}",
      finish(task, progress),
    ])
  }

  unicode.format_table(rows, [:left, :left, :right, :right, :right, :right, :right])
}

fn finish(task: Task, progress: Progress) -> Text {
  if progress.finished is some(time) {
    seconds(time)
  } else if task.work is none {
    "-"
  } else {
    "no"
  }
}

fn deadline_table(simulation: Simulation) -> Text {
  var rows: List<List<Text>> = [["task", "due", "urgent from", "result"]]
  for at, task in simulation.scenario.tasks {
    due = task.due else continue
    rows.push([
      task.name,
      seconds(due),
      simulation.urgent_from[at].map(time => seconds(time)) else "-",
      verdict(due, simulation.progress[at].finished, simulation.ledger.elapsed),
    ])
  }

  unicode.format_table(rows, [:left, :right, :right, :right])
}

fn verdict(due: Size, finished: Size?, run_end: Size) -> Str {
  if finished is some(time) and time <= due {
    "met"
  } else if run_end < due {
    "open"
  } else {
    "missed"
  }
}

fn core_table(simulation: Simulation) -> Text {
  var rows: List<List<Text>> = [["core", "work", "forced idle", "natural idle", "elapsed"]]
  for at, core in simulation.ledger.cores {
    rows.push([
      simulation.scenario.core_names[at],
      "{core.work}",
      "{core.forced_idle}",
      "{core.natural_idle}",
      "{simulation.ledger.elapsed}",
    ])
  }

  unicode.format_table(rows, [:left, :right, :right, :right, :right])
}

// These are over every interval, and not just the ones that have a row in the history.
fn peak_table(simulation: Simulation) -> Text {
  names = simulation.scenario.core_names
  limits = simulation.scenario.limits
  var rows: List<List<Text>> = [["part", "peak", "limit"]]
  for at, peak in simulation.peaks {
    (name, limit) = if at < names.size {
      (names[at], limits.chip)
    } else {
      (Text("case"), limits.case)
    }

    capacity = simulation.phone.bodies[at].capacity
    var row: List<Text> = [name, celsius(peak / capacity), celsius(limit)]
    if peak > capacity * limit { row.push("over the limit") }
    rows.push(row)
  }

  unicode.format_table(rows, [:left, :right, :right])
}
