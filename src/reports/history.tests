// The history's rows and columns.
import server/scenarios { run_command }
import ./inputs { AirChange, Case, Chip, Core, Input, Task, chip_of }
import ../main { expect_report, history_of, run_on, sealed, with_tool }

test "the history ends with the run, and has the mean power since the row before" with scenarios {
  with_tool(() => {
    expect history_of(run_command("sealed.json --every 3s").stdout) == [
      "0.000 -1.00 -1.00",
      "3.000 6.00 -1.00 1.67 0.67 ample",
      "4.000 6.00 -1.00 0.00 0.00 ample",
    ]
    expect history_of(run_command("sealed.json --every 9h").stdout)
      == ["0.000 -1.00 -1.00", "4.000 6.00 -1.00 1.25 0.50 ample"]
  })
}

test "without --every, the history has a row for each 20th of the run" with scenarios {
  with_tool(() => {
    result = run_on(Input { ..sealed(), duration_s: 60 })
    expect history_of(result.stdout).map(row => Text(row.cut(' ').0))
      == List.filled_by(21, at => "{3 * at}.000")
  })
}

test "a run of no time has just its starting temperatures" with scenarios {
  with_tool(() => {
    result = run_on(Input { ..sealed(), duration_s: 0 })
    expect result.exit_code == 0 and history_of(result.stdout) == ["0.000 -1.00 -1.00"]
  })
}

test "the allowance is shown once the tasks could use it all" with scenarios {
  // A case of 0.5 J/K has a budget of 3.5 J.
  var input = sealed()
  input.case.capacity_j_per_k = 0.5
  with_tool(() => {
    rows = history_of(run_on(input).stdout)
    expect rows[1..3] == ["1.000 2.00 -1.00 2.00 1.00 3.50", "2.000 2.50 -1.00 0.50 0.00 0.50"]
  })
}

test "the history's columns are as wide as a core's name looks" with scenarios {
  var input = sealed()
  input.chip.cores[0].name = "大きいコア"
  with_tool(() => {
    lines = run_on(input).stdout.lines().map(line => Text(line))
    expect lines[1].starts_with(" time  大きいコア     case")
    expect lines[2] == "0.000       -1.00    -1.00"
  })
}

test "a ceiling adds a column to the history, which still has the whole allowance" with scenarios {
  // Of a budget of 3.5 J, 1 J is kept back. The call goes on to use it.
  var input = sealed()
  input.case = Case { ..input.case, capacity_j_per_k: 0.5, ceiling_c: 4 }
  with_tool(() => {
    report = run_on(input).stdout
    expect report.lines()[1].ends_with("allowance  ceiling")
    expect history_of(report)[..3] == [
      "0.000 -1.00 -1.00",
      "1.000 1.50 -1.00 2.00 0.50 3.50 4.00",
      "2.000 2.50 -1.00 1.00 0.00 1.00 4.00",
    ]
  })
}

test "an empty list of air changes adds no column" with scenarios {
  tasks = [Task { name: "call", class: :foreground, power_w: 1, load_percent: 50 }]
  var input = Input { duration_s: 60, chip: chip_of(1), tasks }
  if each(false, true) { input.air_changes = [] }
  expect_report("--every 30s", input, """
    History (s, °C, W)
      time     cpu0     case  foreground  background  allowance
     0.000    28.00    28.00
    30.000    40.61    28.17        0.50        0.00      ample
    60.000    40.83    28.37        0.50        0.00      ample

    Tasks (s)
    task  class          ran  lost to cooling  waited for a core  moves  finished
    call  foreground  30.000            0.000              0.000      0         -

    Cores (ticks of 1 ms)
    core   work  forced idle  natural idle  elapsed
    cpu0  30000            0         30000    60000

    Peaks (°C)
    part   peak  limit
    cpu0  40.83  75.00
    case  28.37  43.00

    """)
}

test "a change that never comes into force still adds the column" with scenarios {
  input = Input {
    duration_s: 60,
    air_changes: [AirChange { at_s: 60, air_c: 35 }],
    chip: chip_of(1),
  }

  with_tool(() => {
    expect history_of(run_on(input, "--every 1m").stdout)
      == ["0.000 28.00 28.00 28.00", "60.000 28.00 28.00 28.00 0.00 0.00 ample"]
  })
}

test "a core named case is a mistake" with scenarios {
  call = Task { name: "call", class: :foreground, power_w: 1 }
  var input = Input { duration_s: 1, chip: chip_of(2), tasks: [call] }
  input.chip.cores[1].name = "case"
  with_tool(() => {
    result = run_on(input)
    expect result.exit_code == 1 and result.stdout == ""
    expect result.stderr.contains("chip.cores[1].name")
  })
}

// The history's headings, with every column that a scenario can add.
fn headings(core_name: Str, task_name: Str) -> List<Text>? {
  result = run_on(Input {
    duration_s: 1,
    air_changes: [AirChange { at_s: 0.5, air_c: 30 }],
    case: Case { ceiling_c: 40 },
    chip: Chip { cores: [Core { name: core_name }] },
    tasks: [Task { name: task_name, class: :foreground, power_w: 1 }],
  })

  if result.exit_code == 1 and result.stderr.contains("chip.cores[0].name") { return none }
  result.stdout.lines()[1].words().map(word => Text(word))
}

test "a core's name is refused just when the history has such a column, and a task's never is"
    with scenarios {
  with_tool(() => {
    columns = (headings("cpu", "call") else []).filter(title => title != "cpu")
    expect columns.size >= 7
    for title in columns {
      expect headings(title, "call") is none
      for name in [title.upper_ascii(), "{title}0", Text(title[1..])] {
        expect headings(name, title) == columns[..1] + [name] + columns[1..]
      }
    }
  })
}
