// These tests run the real main on a simulated machine.
import server/scenarios { CommandResult, run_command, start_command }

// Nothing leaves this phone's one core, so it warms by a degree for each joule. It has room for 7
// J.
const sealed = """
  \{
    "duration_s": 4, "interval_ms": 1000, "air_c": -1,
    "case": \{"limit_c": 6, "capacity_j_per_k": 100, "to_air_w_per_k": 0},
    "chip": \{"limit_c": 6, "cores": [\{"name": "cpu", "capacity_j_per_k": 1, "to_case_w_per_k": 0}]},
    "tasks": [
      \{"name": "backup", "class": "background", "power_w": 2, "work_s": 10},
      \{"name": "call", "class": "foreground", "power_w": 4, "load_percent": 50}
    ]
  }
  """

// The first two seconds take 3 J each. In the third, the call gets half of its 2 J.
const sealed_report = """
  History (s, °C, W)
   time      cpu     case  foreground  background  allowance
  0.000    -1.00    -1.00
  1.000     2.00    -1.00        2.00        1.00      ample
  2.000     5.00    -1.00        2.00        1.00      ample
  3.000     6.00    -1.00        1.00        0.00      ample
  4.000     6.00    -1.00        0.00        0.00      ample

  Tasks (s)
  task    class         ran  lost to cooling  waited for a core  moves  finished
  backup  background  1.000            1.000              2.000      0        no
  call    foreground  1.250            0.750              0.000      0         -

  Cores (ticks of 1 ms)
  core  work  forced idle  natural idle  elapsed
  cpu   2250         1750             0     4000

  Peaks (°C)
  part   peak  limit
  cpu    6.00   6.00
  case  -1.00   6.00

  """

fn with_tool(scene: fn()) {
  scenarios.run(main, autostart: false, files: [("sealed.json", sealed)], scene)
}

// The words in each of the history's rows.
fn history(report: Str) -> List<Text> {
  report.cut_text("\n\n").0.lines()[2..].map(row => row.words().list().join(" "))
}

test "a whole report, worked by hand, from a file or standard input" with scenarios {
  with_tool(() => {
    expect run_command("sealed.json") == CommandResult { stdout: sealed_report }
    expect run_command("", input: sealed) == CommandResult { stdout: sealed_report }
  })
}

test "the history ends with the run, and has the mean power since the row before" with scenarios {
  with_tool(() => {
    expect history(run_command("sealed.json --every 3s").stdout) == [
      "0.000 -1.00 -1.00",
      "3.000 6.00 -1.00 1.67 0.67 ample",
      "4.000 6.00 -1.00 0.00 0.00 ample",
    ]
    expect history(run_command("sealed.json --every 9h").stdout)
      == ["0.000 -1.00 -1.00", "4.000 6.00 -1.00 1.25 0.50 ample"]
  })
}

test "without --every, the history has a row for each 20th of the run" with scenarios {
  with_tool(() => {
    result = run_command("", input: sealed.replace(`"duration_s": 4`, `"duration_s": 60`))
    expect history(result.stdout).map(row => Text(row.cut(' ').0))
      == List.filled_by(21, at => "{3 * at}.000")
  })
}

test "the history's columns are as wide as a core's name looks" with scenarios {
  with_tool(() => {
    lines = run_command("", input: sealed.replace("cpu", "大きいコア")).stdout
      .lines()
      .map(line => Text(line))
    expect lines[1].starts_with(" time  大きいコア     case")
    expect lines[2] == "0.000       -1.00    -1.00"
  })
}

test "the allowance is shown once the tasks could use it all" with scenarios {
  // A case of 0.5 J/K has a budget of 3.5 J.
  with_tool(() => {
    rows = history(run_command("", input: sealed.replace(": 100,", ": 0.5,")).stdout)
    expect rows[1..3] == ["1.000 2.00 -1.00 2.00 1.00 3.50", "2.000 2.50 -1.00 0.50 0.00 0.50"]
  })
}

test "a run of no time has just its starting temperatures" with scenarios {
  with_tool(() => {
    result = run_command("", input: sealed.replace(`"duration_s": 4`, `"duration_s": 0`))
    expect result.exit_code == 0 and history(result.stdout) == ["0.000 -1.00 -1.00"]
  })
}

test "a phone that was too hot anyway is flagged, and does no work" with scenarios {
  with_tool(() => {
    report = run_command("", input: sealed.replace(`"air_c": -1`, `"air_c": 7`)).stdout
    expect report.contains("\ncpu      0         4000             0     4000\n")
    expect report.ends_with("\ncase  7.00   6.00  over the limit\n")
  })
}

// The rows of the report's last table, for the sealed phone with its parts linked to warm air.
fn peaks_in(air: Str, case_start: Str) -> List<Text> {
  input = sealed
    .replace(`"air_c": -1`, `"air_c": ` + air)
    .replace(`"to_air_w_per_k": 0`, `"to_air_w_per_k": 1, "start_c": ` + case_start)
    .replace(`"to_case_w_per_k": 0`, `"to_case_w_per_k": 0.01, "start_c": 6`)
  run_command("", input: input).stdout.lines().last_items(2).map(row => Text(row))
}

test "a peak that's over its limit by a fraction of a millikelvin is marked" with scenarios {
  // A part gains a hundredth of the difference in each interval.
  with_tool(() => {
    expect peaks_in("6", "6") == ["cpu   6.00   6.00", "case  6.00   6.00"]
    expect peaks_in("6.002", "6") == ["cpu   6.00   6.00", "case  6.00   6.00  over the limit"]
    expect peaks_in("6.002", "6.002")
      == ["cpu   6.00   6.00  over the limit", "case  6.00   6.00  over the limit"]
  })
}

test "each mistake has its message and exit code" with scenarios {
  with_tool(() => {
    expect run_command("", input: sealed.replace("backup", "call"))
      == CommandResult { exit_code: 1, stderr: "heatbudget: two tasks are named call\n" }
    expect run_command("", input: "").exit_code == 1
    expect run_command("sealed.json --evry 1s").exit_code == 2
    expect run_command("x")
      == CommandResult { exit_code: 2, stderr: "heatbudget: \"x\": no such file or folder\n" }
    for spacing in ["0s", "1.5s", "1000001us"] {
      expect run_command("sealed.json --every {spacing}") == CommandResult {
        exit_code: 2,
        stderr: "heatbudget: --every must be one or more whole 1000 ms intervals\n",
      }
    }
  })
}

test "a reader that goes away ends the tool with 141" with scenarios {
  with_tool(() => {
    process = start_command("sealed.json")
    process.close_output()
    expect process.wait_for_exit(1m) == 141
  })
}
