// Runs a scenario and describes it: the history as it happens, and then the totals.
import unicode
import ./scenario { Scenario, Task }
import ./simulation { Energy, Progress, Simulation }

const default_rows = 20

type Hundredths = Decimal(2)
type Thousandths = Decimal(3)

// How long it was, and what each class had used, when a row was printed.
data Reading { elapsed: Size, energy: Energy }

// There's a row at the start, after each `spacing` ticks, and at the end.
pub fn write<E>(take scenario: Scenario, spacing: Int, add: fn([u8]) fails E) {
  require spacing > 0, spacing % scenario.interval == 0

  var simulation = Simulation(scenario)
  duration = simulation.scenario.duration
  has_ceiling = simulation.scenario.has_ceiling()
  total_power = simulation.scenario.total_power()
  var titles = ["time"] + simulation.scenario.core_names + ["case"]
  if simulation.scenario.has_air_changes() { titles.push("air") }
  titles += ["foreground", "background", "allowance"]
  if has_ceiling { titles.push("ceiling") }
  var widths = titles.map(title => max(unicode.display_width(title), "-100.00".size))
  widths[0] = seconds(duration).size

  add("History (s, °C, W)\n")
  add(line(titles, widths))
  add(line(temperatures(simulation), widths))

  var earlier = reading(simulation)
  while earlier.elapsed < duration {
    for _ in 0..min(spacing, duration - earlier.elapsed) / simulation.scenario.interval {
      simulation.step()
    }

    now = reading(simulation)
    var cells = temperatures(simulation) + powers(simulation, earlier, now, total_power)
    if has_ceiling {
      cells.push(simulation.ceiling.map(level => celsius(level)) else "-")
    }

    add(line(cells, widths))
    earlier = now
  }

  add("\nTasks (s)\n{task_table(simulation)}")
  if simulation.scenario.has_deadline() { add("\nDeadlines (s)\n{deadline_table(simulation)}") }

  add("\nCores (ticks of 1 ms)\n{core_table(simulation)}")
  add("\nPeaks (°C)\n{peak_table(simulation)}")
  if simulation.leavers is not :no_work {
    add("\nRoom for later air was left by {simulation.leavers.words}.\n")
  }
}

pub fn default_spacing(scenario: Scenario) -> Int {
  max(scenario.duration.ceil_div(default_rows), 1).round_up(scenario.interval)
}

fn line(cells: [Text], widths: [Int]) -> Text {
  var text = ""
  for at, cell in cells {
    if at > 0 { text.add("  ") }
    text.add(unicode.pad_start(cell, widths[at]))
  }

  text + "\n"
}

fn temperatures(simulation: Simulation) -> List<Text> {
  var cells = [seconds(simulation.ledger.elapsed)]
    + simulation.phone.bodies.map(body => celsius(body.temperature()))
  if simulation.scenario.has_air_changes() { cells.push(celsius(simulation.phone.air)) }
  cells
}

// Each class's mean since the earlier row, and the allowance in the latest interval.
fn powers(simulation: Simulation, earlier: Reading, now: Reading, total_power: Int) -> List<Text> {
  ticks = now.elapsed - earlier.elapsed
  scenario = simulation.scenario
  is_ample = simulation.allowance / scenario.interval > total_power
  [
    watts(now.energy.foreground - earlier.energy.foreground, ticks),
    watts(now.energy.background - earlier.energy.background, ticks),
    if is_ample { "ample" } else { watts(simulation.allowance, scenario.interval) },
  ]
}

fn reading(simulation: Simulation) -> Reading {
  Reading { elapsed: simulation.ledger.elapsed, energy: simulation.energy }
}

fn task_table(simulation: Simulation) -> Text {
  var rows: List<List<Text>> = [
    ["task", "class", "ran", "lost to cooling", "waited for a core", "moves", "finished"],
  ]
  for at, task in simulation.scenario.tasks {
    ticks = simulation.ledger.tasks[at]
    progress = simulation.progress[at]
    rows.push([
      task.name,
      task.class.name,
      seconds(ticks.work),
      seconds(ticks.cooling),
      seconds(ticks.waiting),
      "{progress.moves}",
      finish(task, progress),
    ])
  }

  unicode.format_table(rows, [:left, :left, :right, :right, :right, :right, :right])
}

fn finish(task: Task, progress: Progress) -> Text {
  if progress.finished is some(time) {
    seconds(time)
  } else if task.work is none {
    "-"
  } else {
    "no"
  }
}

fn deadline_table(simulation: Simulation) -> Text {
  var rows: List<List<Text>> = [["task", "due", "urgent from", "result"]]
  for at, task in simulation.scenario.tasks {
    due = task.due else continue
    rows.push([
      task.name,
      seconds(due),
      simulation.urgent_from[at].map(time => seconds(time)) else "-",
      verdict(due, simulation.progress[at].finished, simulation.ledger.elapsed),
    ])
  }

  unicode.format_table(rows, [:left, :right, :right, :right])
}

fn verdict(due: Size, finished: Size?, run_end: Size) -> Str {
  if finished is some(time) and time <= due {
    "met"
  } else if run_end < due {
    "open"
  } else {
    "missed"
  }
}

fn core_table(simulation: Simulation) -> Text {
  var rows: List<List<Text>> = [["core", "work", "forced idle", "natural idle", "elapsed"]]
  for at, core in simulation.ledger.cores {
    rows.push([
      simulation.scenario.core_names[at],
      "{core.work}",
      "{core.forced_idle}",
      "{core.natural_idle}",
      "{simulation.ledger.elapsed}",
    ])
  }

  unicode.format_table(rows, [:left, :right, :right, :right, :right])
}

// These are over every interval, and not just the ones that have a row in the history.
fn peak_table(simulation: Simulation) -> Text {
  names = simulation.scenario.core_names
  limits = simulation.scenario.limits
  var rows: List<List<Text>> = [["part", "peak", "limit"]]
  for at, peak in simulation.peaks {
    (name, limit) = if at < names.size {
      (names[at], limits.chip)
    } else {
      (Text("case"), limits.case)
    }

    capacity = simulation.phone.bodies[at].capacity
    var row: List<Text> = [name, celsius(peak / capacity), celsius(limit)]
    if peak > capacity * limit { row.push("over the limit") }
    rows.push(row)
  }

  unicode.format_table(rows, [:left, :right, :right])
}

fn seconds(ticks: Int) -> Text { Thousandths.units(ticks).text() }

fn celsius(millikelvin: Int) -> Text {
  Hundredths.units((millikelvin - 273_150 + 5).floor_div(10)).text()
}

fn watts(nanojoules: i128, ticks: Int) -> Text {
  Hundredths.units((Int(nanojoules / ticks) + 5000) / 10_000).text()
}
