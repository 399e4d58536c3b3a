// These tests run the real main on a simulated machine. They cover its input, output and exit
// codes. Those in reports/ use the same helpers to check what it reports, a subject to a file.
import server/scenarios { CommandResult, run_command, start_command }
import ./reports/inputs { Case, Chip, Core, Input, Task, chip_of }

pub fn with_tool(scene: fn()) {
  scenarios.run(main, autostart: false, files: [("sealed.json", sealed().file())], scene)
}

pub fn run_on(input: Input, options: Str = "") -> CommandResult {
  run_command(options, input: input.file())
}

pub fn expect_report(options: Str, input: Input, stdout: Str) {
  with_tool(() => { expect run_on(input, options) == CommandResult { stdout } })
}

pub fn expect_mistake(input: Input, message: Str) {
  with_tool(() => {
    expect run_on(input) == CommandResult { exit_code: 1, stderr: "heatbudget: {message}\n" }
  })
}

// The words in each of the history's rows.
pub fn history_of(report: Str) -> List<Text> {
  report.cut_text("\n\n").0.lines()[2..].map(row => row.words().list().join(" "))
}

// Nothing leaves this phone's one core, so it warms by a degree for each joule, and can take 7 J.
pub fn sealed() -> Input {
  Input {
    duration_s: 4,
    interval_ms: 1000,
    air_c: -1,
    case: Case { limit_c: 6, capacity_j_per_k: 100, to_air_w_per_k: 0 },
    chip: Chip {
      limit_c: 6,
      cores: [Core { name: "cpu", capacity_j_per_k: 1, to_case_w_per_k: 0 }],
    },
    tasks: [
      Task { name: "backup", class: :background, power_w: 2, work_s: 10 },
      Task { name: "call", class: :foreground, power_w: 4, load_percent: 50 },
    ],
  }
}

// The first two seconds take 3 J each. In the third, the call gets half of its 2 J.
const sealed_report = """
  History (s, °C, W)
   time      cpu     case  foreground  background  allowance
  0.000    -1.00    -1.00
  1.000     2.00    -1.00        2.00        1.00      ample
  2.000     5.00    -1.00        2.00        1.00      ample
  3.000     6.00    -1.00        1.00        0.00      ample
  4.000     6.00    -1.00        0.00        0.00      ample

  Tasks (s)
  task    class         ran  lost to cooling  waited for a core  moves  finished
  backup  background  1.000            1.000              2.000      0        no
  call    foreground  1.250            0.750              0.000      0         -

  Cores (ticks of 1 ms)
  core  work  forced idle  natural idle  elapsed
  cpu   2250         1750             0     4000

  Peaks (°C)
  part   peak  limit
  cpu    6.00   6.00
  case  -1.00   6.00

  """

test "a whole report, worked by hand, from a file or standard input" with scenarios {
  with_tool(() => {
    expect run_command("sealed.json") == CommandResult { stdout: sealed_report }
    expect run_on(sealed()) == CommandResult { stdout: sealed_report }
  })
}

test "each mistake has its message and exit code" with scenarios {
  var twins = sealed()
  twins.tasks[0].name = "call"
  with_tool(() => {
    expect run_on(twins)
      == CommandResult { exit_code: 1, stderr: "heatbudget: two tasks are named call\n" }
    expect run_command("", input: "").exit_code == 1
    expect run_command("sealed.json --evry 1s").exit_code == 2
    expect run_command("x")
      == CommandResult { exit_code: 2, stderr: "heatbudget: \"x\": no such file or folder\n" }
    for spacing in ["0s", "1.5s", "1000001us"] {
      expect run_command("sealed.json --every {spacing}") == CommandResult {
        exit_code: 2,
        stderr: "heatbudget: --every must be one or more whole 1000 ms intervals\n",
      }
    }
  })
}

test "--every is held to the interval, which is 100 ms by default" with scenarios {
  call = Task { name: "call", class: :foreground, power_w: 1 }
  input = Input { duration_s: 10, chip: chip_of(1), tasks: [call] }
  with_tool(() => {
    expect run_on(input, "--every 250ms") == CommandResult {
      exit_code: 2,
      stderr: "heatbudget: --every must be one or more whole 100 ms intervals\n",
    }
  })
}

test "an interval that's too long for a link is a mistake" with scenarios {
  call = Task { name: "call", class: :foreground, power_w: 1 }
  expect_mistake(
    Input { duration_s: 10, interval_ms: 5000, chip: chip_of(1), tasks: [call] },
    "the link from cpu0 to the case carries heat so fast that interval_ms must be at most 2500",
  )
}

test "a reader that goes away ends the tool with 141" with scenarios {
  with_tool(() => {
    process = start_command("sealed.json")
    process.close_output()
    expect process.wait_for_exit(1m) == 141
  })
}
