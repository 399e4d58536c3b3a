// Runs a simulation to its end, and prints a table of its temperatures and powers as it goes.
import unicode
import ./scenario { Class, Scenario }
import ./simulation { Energy, Simulation }
import ./units { celsius, seconds, watts }

const default_rows = 20

data Column {
  title: Text,
  cell: fn(Row) -> Text,
  is_shown: fn(Scenario) -> Bool = always_shown,
  is_blank_at_start: Bool = false,  // It's about intervals that have run.
}

// What a row's cells are worked out from.
data Row {
  simulation: read Simulation,
  earlier: Reading,  // At the row before.
  total_power: Int,  // The scenario's, which is too slow to add up for each row.
}

// How long it was, and what each class had used, when a row was printed.
data Reading { elapsed: Size, energy: Energy }

// Every column that a history can have. A new one needs only a line here, and its cell.
fn all_columns(core_names: [Text]) -> List<Column> {
  cores = List.filled_by(core_names.size, core => Column {
    title: core_names[core],
    cell: core_cell(_, core),
  })

  [Column { title: "time", cell: time_cell }] + cores + [
    Column { title: "case", cell: case_cell },
    Column { title: "air", cell: air_cell, is_shown: Scenario.has_air_changes },
    Column { title: "foreground", cell: power_cell(_, :foreground), is_blank_at_start: true },
    Column { title: "background", cell: power_cell(_, :background), is_blank_at_start: true },
    Column { title: "allowance", cell: allowance_cell, is_blank_at_start: true },
    Column {
      title: "ceiling",
      cell: ceiling_cell,
      is_shown: Scenario.has_ceiling,
      is_blank_at_start: true,
    },
  ]
}

fn always_shown(_scenario: Scenario) -> Bool { true }

fn time_cell(row: Row) -> Text { seconds(row.simulation.ledger.elapsed) }

fn core_cell(row: Row, core: Int) -> Text {
  celsius(row.simulation.phone.bodies[core].temperature())
}

fn case_cell(row: Row) -> Text { celsius(row.simulation.phone.case().temperature()) }

fn air_cell(row: Row) -> Text { celsius(row.simulation.phone.air) }

// The class's mean since the row before.
fn power_cell(row: Row, class: Class) -> Text {
  now = reading(row.simulation)
  watts(now.energy.of(class) - row.earlier.energy.of(class), now.elapsed - row.earlier.elapsed)
}

fn allowance_cell(row: Row) -> Text {
  (allowance, interval) = (row.simulation.allowance, row.simulation.scenario.interval)
  if allowance / interval > row.total_power { "ample" } else { watts(allowance, interval) }
}

fn ceiling_cell(row: Row) -> Text { row.simulation.ceiling.map(level => celsius(level)) else "-" }

// Whether a column that isn't a core's can have this title.
pub fn is_title(name: Str) -> Bool { all_columns([]).any(column => column.title == name) }

// There's a row at the start, after each `spacing` ticks, and at the end.
pub fn write<E>(edit simulation: Simulation, spacing: Int, add: fn([u8]) fails E) {
  require spacing > 0, spacing % simulation.scenario.interval == 0

  duration = simulation.scenario.duration
  total_power = simulation.scenario.total_power()
  columns = all_columns(simulation.scenario.core_names)
    .filter(column => column.is_shown(simulation.scenario))
  var widths = columns.map(column => max(unicode.display_width(column.title), "-100.00".size))
  widths[0] = seconds(duration).size
  add(line(columns, widths, column => column.title))

  start = Row { simulation, earlier: reading(simulation), total_power }
  add(line(columns, widths, column => if column.is_blank_at_start {
    ""
  } else {
    column.cell(start)
  }))

  while simulation.ledger.elapsed < duration {
    earlier = reading(simulation)
    for _ in 0..min(spacing, duration - earlier.elapsed) / simulation.scenario.interval {
      simulation.step()
    }

    row = Row { simulation, earlier, total_power }
    add(line(columns, widths, column => column.cell(row)))
  }
}

pub fn default_spacing(scenario: Scenario) -> Int {
  max(scenario.duration.ceil_div(default_rows), 1).round_up(scenario.interval)
}

fn reading(simulation: Simulation) -> Reading {
  Reading { elapsed: simulation.ledger.elapsed, energy: simulation.energy }
}

fn line(columns: [Column], widths: [Int], text_of: fn(Column) -> Text) -> Text {
  var text = ""
  text.reserve(widths.sum() + 2 * widths.size)
  for at, column in columns {
    if at > 0 { text.add("  ") }
    text.add(unicode.pad_start(text_of(column), widths[at]))
  }

  text.truncate(text.trim_end().size)
  text + "\n"
}
