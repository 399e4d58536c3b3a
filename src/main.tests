// These tests run the real main on a simulated machine.
import server/scenarios { CommandResult, run_command, start_command }
import ./inputs { AirChange, Case, Chip, Core, Input, Number, Task, chip_of, four_in_a_row }

// Nothing leaves this phone's one core, so it warms by a degree for each joule, and can take 7 J.
fn sealed() -> Input {
  Input {
    duration_s: 4,
    interval_ms: 1000,
    air_c: -1,
    case: Case { limit_c: 6, capacity_j_per_k: 100, to_air_w_per_k: 0 },
    chip: Chip {
      limit_c: 6,
      cores: [Core { name: "cpu", capacity_j_per_k: 1, to_case_w_per_k: 0 }],
    },
    tasks: [
      Task { name: "backup", class: :background, power_w: 2, work_s: 10 },
      Task { name: "call", class: :foreground, power_w: 4, load_percent: 50 },
    ],
  }
}

// The first two seconds take 3 J each. In the third, the call gets half of its 2 J.
const sealed_report = """
  History (s, °C, W)
   time      cpu     case  foreground  background  allowance
  0.000    -1.00    -1.00
  1.000     2.00    -1.00        2.00        1.00      ample
  2.000     5.00    -1.00        2.00        1.00      ample
  3.000     6.00    -1.00        1.00        0.00      ample
  4.000     6.00    -1.00        0.00        0.00      ample

  Tasks (s)
  task    class         ran  lost to cooling  waited for a core  moves  finished
  backup  background  1.000            1.000              2.000      0        no
  call    foreground  1.250            0.750              0.000      0         -

  Cores (ticks of 1 ms)
  core  work  forced idle  natural idle  elapsed
  cpu   2250         1750             0     4000

  Peaks (°C)
  part   peak  limit
  cpu    6.00   6.00
  case  -1.00   6.00

  """

fn with_tool(scene: fn()) {
  scenarios.run(main, autostart: false, files: [("sealed.json", sealed().file())], scene)
}

fn run_on(input: Input, options: Str = "") -> CommandResult {
  run_command(options, input: input.file())
}

fn expect_report(options: Str, input: Input, stdout: Str) {
  with_tool(() => { expect run_on(input, options) == CommandResult { stdout } })
}

fn expect_mistake(input: Input, message: Str) {
  with_tool(() => {
    expect run_on(input) == CommandResult { exit_code: 1, stderr: "heatbudget: {message}\n" }
  })
}

// The words in each of the history's rows.
fn history(report: Str) -> List<Text> {
  report.cut_text("\n\n").0.lines()[2..].map(row => row.words().list().join(" "))
}

test "a whole report, worked by hand, from a file or standard input" with scenarios {
  with_tool(() => {
    expect run_command("sealed.json") == CommandResult { stdout: sealed_report }
    expect run_on(sealed()) == CommandResult { stdout: sealed_report }
  })
}

test "the history ends with the run, and has the mean power since the row before" with scenarios {
  with_tool(() => {
    expect history(run_command("sealed.json --every 3s").stdout) == [
      "0.000 -1.00 -1.00",
      "3.000 6.00 -1.00 1.67 0.67 ample",
      "4.000 6.00 -1.00 0.00 0.00 ample",
    ]
    expect history(run_command("sealed.json --every 9h").stdout)
      == ["0.000 -1.00 -1.00", "4.000 6.00 -1.00 1.25 0.50 ample"]
  })
}

test "without --every, the history has a row for each 20th of the run" with scenarios {
  with_tool(() => {
    result = run_on(Input { ..sealed(), duration_s: 60 })
    expect history(result.stdout).map(row => Text(row.cut(' ').0))
      == List.filled_by(21, at => "{3 * at}.000")
  })
}

test "the history's columns are as wide as a core's name looks" with scenarios {
  var input = sealed()
  input.chip.cores[0].name = "大きいコア"
  with_tool(() => {
    lines = run_on(input).stdout.lines().map(line => Text(line))
    expect lines[1].starts_with(" time  大きいコア     case")
    expect lines[2] == "0.000       -1.00    -1.00"
  })
}

test "the allowance is shown once the tasks could use it all" with scenarios {
  // A case of 0.5 J/K has a budget of 3.5 J.
  var input = sealed()
  input.case.capacity_j_per_k = 0.5
  with_tool(() => {
    rows = history(run_on(input).stdout)
    expect rows[1..3] == ["1.000 2.00 -1.00 2.00 1.00 3.50", "2.000 2.50 -1.00 0.50 0.00 0.50"]
  })
}

test "a ceiling adds a column to the history, which still has the whole allowance" with scenarios {
  // Of a budget of 3.5 J, 1 J is kept back. The call goes on to use it.
  var input = sealed()
  input.case = Case { ..input.case, capacity_j_per_k: 0.5, ceiling_c: 4 }
  with_tool(() => {
    report = run_on(input).stdout
    expect report.lines()[1].ends_with("allowance  ceiling")
    expect history(report)[..3] == [
      "0.000 -1.00 -1.00",
      "1.000 1.50 -1.00 2.00 0.50 3.50 4.00",
      "2.000 2.50 -1.00 1.00 0.00 1.00 4.00",
    ]
  })
}

test "a run of no time has just its starting temperatures" with scenarios {
  with_tool(() => {
    result = run_on(Input { ..sealed(), duration_s: 0 })
    expect result.exit_code == 0 and history(result.stdout) == ["0.000 -1.00 -1.00"]
  })
}

test "a phone that was too hot anyway is flagged, and does no work" with scenarios {
  with_tool(() => {
    report = run_on(Input { ..sealed(), air_c: 7 }).stdout
    expect report.contains("\ncpu      0         4000             0     4000\n")
    expect report.ends_with("\ncase  7.00   6.00  over the limit\n")
  })
}

// The rows of the report's last table, for the sealed phone with its parts linked to warm air.
fn peaks_in(air_c: Number, case_start: Number) -> List<Text> {
  var input = Input { ..sealed(), air_c }
  input.case = Case { ..input.case, to_air_w_per_k: 1, start_c: case_start }
  input.chip.cores[0] = Core { ..input.chip.cores[0], to_case_w_per_k: 0.01, start_c: 6 }
  run_on(input).stdout.lines().last_items(2).map(row => Text(row))
}

test "a peak that's over its limit by a fraction of a millikelvin is marked" with scenarios {
  // A part gains a hundredth of the difference in each interval.
  with_tool(() => {
    expect peaks_in(6, 6) == ["cpu   6.00   6.00", "case  6.00   6.00"]
    expect peaks_in(6.002, 6) == ["cpu   6.00   6.00", "case  6.00   6.00  over the limit"]
    expect peaks_in(6.002, 6.002)
      == ["cpu   6.00   6.00  over the limit", "case  6.00   6.00  over the limit"]
  })
}

test "each mistake has its message and exit code" with scenarios {
  var twins = sealed()
  twins.tasks[0].name = "call"
  with_tool(() => {
    expect run_on(twins)
      == CommandResult { exit_code: 1, stderr: "heatbudget: two tasks are named call\n" }
    expect run_command("", input: "").exit_code == 1
    expect run_command("sealed.json --evry 1s").exit_code == 2
    expect run_command("x")
      == CommandResult { exit_code: 2, stderr: "heatbudget: \"x\": no such file or folder\n" }
    for spacing in ["0s", "1.5s", "1000001us"] {
      expect run_command("sealed.json --every {spacing}") == CommandResult {
        exit_code: 2,
        stderr: "heatbudget: --every must be one or more whole 1000 ms intervals\n",
      }
    }
  })
}

test "a reader that goes away ends the tool with 141" with scenarios {
  with_tool(() => {
    process = start_command("sealed.json")
    process.close_output()
    expect process.wait_for_exit(1m) == 141
  })
}

// The first two calls have to share a core, for the third to have a whole one.
fn calls_and_backup() -> List<Task> {
  [
    Task { name: "video", class: :foreground, power_w: 1, load_percent: 40 },
    Task { name: "share", class: :foreground, power_w: 1, load_percent: 40 },
    Task { name: "audio", class: :foreground, power_w: 0.3 },
    Task { name: "backup", class: :background, power_w: 0.1, load_percent: 10 },
  ]
}

test "two calls share a core to make room for a third, and the backup runs" with scenarios {
  input = Input { duration_s: 60, chip: chip_of(2), tasks: calls_and_backup() }
  expect_report("--every 30s", input, """
    History (s, °C, W)
      time     cpu0     cpu1     case  foreground  background  allowance
     0.000    28.00    28.00    28.00
    30.000    35.79    48.51    28.38        1.10        0.01      ample
    60.000    36.24    48.99    28.81        1.10        0.01      ample

    Tasks (s)
    task    class          ran  lost to cooling  waited for a core  moves  finished
    video   foreground  24.000            0.000              0.000      0         -
    share   foreground  24.000            0.000              0.000      0         -
    audio   foreground  60.000            0.000              0.000      0         -
    backup  background   6.000            0.000              0.000      0         -

    Cores (ticks of 1 ms)
    core   work  forced idle  natural idle  elapsed
    cpu0  60000            0             0    60000
    cpu1  54000            0          6000    60000

    Peaks (°C)
    part   peak  limit
    cpu0  36.24  75.00
    cpu1  48.99  75.00
    case  28.81  43.00

    """)
}

test "room is made on four cores too" with scenarios {
  tasks = [
    Task { name: "video", class: :foreground, power_w: 1.2, load_percent: 50 },
    Task { name: "share", class: :foreground, power_w: 1, load_percent: 30 },
    Task { name: "camera", class: :foreground, power_w: 0.8, load_percent: 25 },
    Task { name: "maps", class: :foreground, power_w: 1, load_percent: 20 },
    Task { name: "audio", class: :foreground, power_w: 0.2, load_percent: 90 },
    Task { name: "backup", class: :background, power_w: 0.1, load_percent: 10 },
  ]

  input = Input { duration_s: 60, chip: four_in_a_row(), tasks }
  expect_report("--every 30s", input, """
    History (s, °C, W)
      time     cpu0     cpu1     cpu2     cpu3     case  foreground  background  allowance
     0.000    28.00    28.00    28.00    28.00    28.00
    30.000    36.11    49.28    35.43    30.00    28.51        1.48        0.01      ample
    60.000    36.71    49.88    36.02    30.59    29.08        1.48        0.01      ample

    Tasks (s)
    task    class          ran  lost to cooling  waited for a core  moves  finished
    video   foreground  30.000            0.000              0.000      0         -
    share   foreground  18.000            0.000              0.000      0         -
    camera  foreground  15.000            0.000              0.000      0         -
    maps    foreground  12.000            0.000              0.000      0         -
    audio   foreground  54.000            0.000              0.000      0         -
    backup  background   6.000            0.000              0.000      0         -

    Cores (ticks of 1 ms)
    core   work  forced idle  natural idle  elapsed
    cpu0  54000            0          6000    60000
    cpu1  60000            0             0    60000
    cpu2  15000            0         45000    60000
    cpu3   6000            0         54000    60000

    Peaks (°C)
    part   peak  limit
    cpu0  36.71  75.00
    cpu1  49.88  75.00
    cpu2  36.02  75.00
    cpu3  30.59  75.00
    case  29.08  43.00

    """)
}

test "room is made for a call that starts later, and the moves are counted" with scenarios {
  var input = Input { duration_s: 10, chip: chip_of(2), tasks: calls_and_backup() }
  input.tasks[2].start_s = 5
  expect_report("--every 5s", input, """
    History (s, °C, W)
      time     cpu0     cpu1     case  foreground  background  allowance
     0.000    28.00    28.00    28.00
     5.000    34.52    34.36    28.02        0.80        0.01      ample
    10.000    35.18    43.23    28.07        1.10        0.01      ample

    Tasks (s)
    task    class         ran  lost to cooling  waited for a core  moves  finished
    video   foreground  4.000            0.000              0.000      1         -
    share   foreground  4.000            0.000              0.000      0         -
    audio   foreground  5.000            0.000              0.000      0         -
    backup  background  1.000            0.000              0.000      1         -

    Cores (ticks of 1 ms)
    core  work  forced idle  natural idle  elapsed
    cpu0  7500            0          2500    10000
    cpu1  6500            0          3500    10000

    Peaks (°C)
    part   peak  limit
    cpu0  35.18  75.00
    cpu1  43.23  75.00
    case  28.07  43.00

    """)
}

test "making room passes over a core that's too hot" with scenarios {
  var input = Input { duration_s: 1, chip: chip_of(3), tasks: calls_and_backup() }
  input.chip.cores[0] = Core { name: "cpu0", to_case_w_per_k: 0, start_c: 74.9 }
  expect_report("--every 1s", input, """
    History (s, °C, W)
     time     cpu0     cpu1     cpu2     case  foreground  background  allowance
    0.000    74.90    28.00    28.00    28.00
    1.000    74.90    29.37    31.70    28.00        1.10        0.01      ample

    Tasks (s)
    task    class         ran  lost to cooling  waited for a core  moves  finished
    video   foreground  0.400            0.000              0.000      0         -
    share   foreground  0.400            0.000              0.000      0         -
    audio   foreground  1.000            0.000              0.000      0         -
    backup  background  0.100            0.000              0.000      0         -

    Cores (ticks of 1 ms)
    core  work  forced idle  natural idle  elapsed
    cpu0     0            0          1000     1000
    cpu1  1000            0             0     1000
    cpu2   900            0           100     1000

    Peaks (°C)
    part   peak  limit
    cpu0  74.90  75.00
    cpu1  29.37  75.00
    cpu2  31.70  75.00
    case  28.00  43.00

    """)
}

test "calls stay where they were placed if no packing holds them all" with scenarios {
  tasks = [
    Task { name: "video", class: :foreground, power_w: 1, load_percent: 80 },
    Task { name: "share", class: :foreground, power_w: 1, load_percent: 80 },
    Task { name: "audio", class: :foreground, power_w: 0.3, load_percent: 30 },
    Task { name: "backup", class: :background, power_w: 0.1, load_percent: 10 },
  ]

  input = Input { duration_s: 10, chip: chip_of(2), tasks }
  expect_report("--every 10s", input, """
    History (s, °C, W)
      time     cpu0     cpu1     case  foreground  background  allowance
     0.000    28.00    28.00    28.00
    10.000    45.19    45.41    28.13        1.59        0.00      ample

    Tasks (s)
    task    class         ran  lost to cooling  waited for a core  moves  finished
    video   foreground  7.000            0.000              1.000      0         -
    share   foreground  8.000            0.000              0.000      0         -
    audio   foreground  3.000            0.000              0.000      0         -
    backup  background  0.000            0.000              1.000      0         -

    Cores (ticks of 1 ms)
    core   work  forced idle  natural idle  elapsed
    cpu0  10000            0             0    10000
    cpu1   8000            0          2000    10000

    Peaks (°C)
    part   peak  limit
    cpu0  45.19  75.00
    cpu1  45.41  75.00
    case  28.13  43.00

    """)
}

test "calls stay where they were placed if only a cleverer packing holds them all" with scenarios {
  // 50 + 30 + 20 and 40 + 30 + 30 would fit.
  tasks = [
    Task { name: "a", class: :foreground, power_w: 0.5, load_percent: 50 },
    Task { name: "b", class: :foreground, power_w: 0.3, load_percent: 40 },
    Task { name: "c", class: :foreground, power_w: 1, load_percent: 30 },
    Task { name: "d", class: :foreground, power_w: 0.3, load_percent: 30 },
    Task { name: "e", class: :foreground, power_w: 1.5, load_percent: 30 },
    Task { name: "f", class: :foreground, power_w: 1.5, load_percent: 20 },
    Task { name: "backup", class: :background, power_w: 0.1, load_percent: 10 },
  ]

  input = Input { duration_s: 10, chip: chip_of(2), tasks }
  expect_report("--every 10s", input, """
    History (s, °C, W)
      time     cpu0     cpu1     case  foreground  background  allowance
     0.000    28.00    28.00    28.00
    10.000    44.10    43.67    28.12        1.46        0.00      ample

    Tasks (s)
    task    class         ran  lost to cooling  waited for a core  moves  finished
    a       foreground  4.000            0.000              1.000      0         -
    b       foreground  4.000            0.000              0.000      0         -
    c       foreground  3.000            0.000              0.000      0         -
    d       foreground  3.000            0.000              0.000      0         -
    e       foreground  3.000            0.000              0.000      0         -
    f       foreground  2.000            0.000              0.000      0         -
    backup  background  0.000            0.000              1.000      0         -

    Cores (ticks of 1 ms)
    core   work  forced idle  natural idle  elapsed
    cpu0  10000            0             0    10000
    cpu1   9000            0          1000    10000

    Peaks (°C)
    part   peak  limit
    cpu0  44.10  75.00
    cpu1  43.67  75.00
    case  28.12  43.00

    """)
}

test "identical backups take turns at the time of a core that's too hot for them" with scenarios {
  tasks = [
    Task { name: "a", class: :background, power_w: 1 },
    Task { name: "b", class: :background, power_w: 1 },
    Task { name: "c", class: :background, power_w: 1 },
  ]

  var input = Input { duration_s: 30, chip: chip_of(2), tasks }
  input.chip.cores[1] = Core { name: "cpu1", to_case_w_per_k: 0, start_c: 75 }
  expect_report("--every 30s", input, """
    History (s, °C, W)
      time     cpu0     cpu1     case  foreground  background  allowance
     0.000    28.00    75.00    28.00
    30.000    53.22    75.00    28.34        0.00        1.00      ample

    Tasks (s)
    task  class          ran  lost to cooling  waited for a core  moves  finished
    a     background  10.000           10.000             10.000      0         -
    b     background  10.000           10.000             10.000      0         -
    c     background  10.000           10.000             10.000      0         -

    Cores (ticks of 1 ms)
    core   work  forced idle  natural idle  elapsed
    cpu0  30000            0             0    30000
    cpu1      0        30000             0    30000

    Peaks (°C)
    part   peak  limit
    cpu0  53.22  75.00
    cpu1  75.00  75.00
    case  28.34  43.00

    """)
}

test "a call that keeps heat back loses nothing after two backups" with scenarios {
  tasks = [
    Task {
      name: "call",
      class: :foreground,
      power_w: 3.5,
      load_percent: 90,
      start_s: 900,
      until_s: 1500,
      ceiling_c: 33,
      lead_s: 600,
    },
    Task { name: "update", class: :background, power_w: 1.8 },
    Task { name: "backup", class: :background, power_w: 1.8 },
  ]

  input = Input { duration_s: 1800, chip: four_in_a_row(), tasks }
  expect_report("--every 150s", input, """
    History (s, °C, W)
        time     cpu0     cpu1     cpu2     cpu3     case  foreground  background  allowance  ceiling
       0.000    28.00    28.00    28.00    28.00    28.00
     150.000    40.53    67.22    45.74    72.47    34.17        0.00        3.60      ample        -
     300.000    66.73    74.94    46.90    55.16    38.55        0.00        3.60      ample        -
     450.000    35.48    35.48    35.48    35.48    35.38        0.00        0.00      ample    33.00
     600.000    33.11    33.11    33.11    33.11    33.04        0.00        0.00      ample    33.00
     750.000    34.55    41.15    35.84    42.43    32.94        0.00        0.87      ample    33.00
     900.000    34.55    41.16    35.84    42.41    32.94        0.00        0.89      ample    33.00
    1050.000    50.63    46.46    65.27    63.19    36.81        3.15        0.00      ample    33.00
    1200.000    61.77    66.90    56.67    51.36    39.56        3.15        0.00      ample    33.00
    1350.000    61.99    68.81    59.41    54.12    41.44        3.15        0.00      ample    33.00
    1500.000    72.33    64.95    58.21    54.05    42.73        3.15        0.00      ample    33.00
    1650.000    47.65    67.42    51.52    71.32    42.81        0.00        2.69       2.67        -
    1800.000    47.65    67.42    51.52    71.32    42.81        0.00        2.67       2.67        -

    Tasks (s)
    task    class           ran  lost to cooling  waited for a core  moves  finished
    call    foreground  540.000            0.000              0.000    248         -
    update  background  596.397         1203.603              0.000      9         -
    backup  background  596.321         1203.679              0.000      0         -

    Cores (ticks of 1 ms)
    core    work  forced idle  natural idle  elapsed
    cpu0  241170       154800       1404030  1800000
    cpu1  731951      1052679         15370  1800000
    cpu2  135270       149600       1515130  1800000
    cpu3  624327      1050203        125470  1800000

    Peaks (°C)
    part   peak  limit
    cpu0  75.00  75.00
    cpu1  74.99  75.00
    cpu2  75.00  75.00
    cpu3  75.00  75.00
    case  42.81  43.00

    """)
}

test "the lowest ceiling counts, until its task stops or finishes" with scenarios {
  tasks = [
    Task {
      name: "briefing",
      class: :foreground,
      power_w: 1,
      load_percent: 50,
      start_s: 50,
      work_s: 10,
      ceiling_c: 31,
      lead_s: 20,
    },
    Task {
      name: "chat",
      class: :foreground,
      power_w: 0.4,
      load_percent: 50,
      start_s: 60,
      until_s: 100,
      ceiling_c: 38,
    },
    Task { name: "backup", class: :background, power_w: 1.5 },
  ]

  case = Case { capacity_j_per_k: 7, ceiling_c: 33 }
  input = Input { duration_s: 120, case, chip: chip_of(2), tasks }
  expect_report("--every 10s", input, """
    History (s, °C, W)
       time     cpu0     cpu1     case  foreground  background  allowance  ceiling
      0.000    28.00    28.00    28.00
     10.000    61.05    28.53    29.07        0.00        1.50      ample    33.00
     20.000    66.69    29.86    30.55        0.00        1.50      ample    33.00
     30.000    68.58    31.19    31.77        0.00        1.50      ample    33.00
     40.000    36.70    31.75    31.67        0.00        0.00      ample    31.00
     50.000    31.94    31.29    30.97        0.00        0.00      ample    31.00
     60.000    30.91    41.66    30.70        0.50        0.00      ample    31.00
     70.000    35.12    43.06    30.83        0.70        0.00      ample    31.00
     80.000    36.21    65.45    31.76        0.20        1.50      ample    33.00
     90.000    37.10    50.08    32.36        0.20        0.68      ample    33.00
    100.000    37.37    47.71    32.42        0.20        0.60      ample    33.00
    110.000    33.08    51.78    32.43        0.00        0.80      ample    33.00
    120.000    32.52    52.33    32.43        0.00        0.80      ample    33.00

    Tasks (s)
    task      class          ran  lost to cooling  waited for a core  moves  finished
    briefing  foreground  10.000            0.000              0.000      0    70.000
    chat      foreground  20.000            0.000              0.000      0         -
    backup    background  59.175           55.825              5.000      1         -

    Cores (ticks of 1 ms)
    core   work  forced idle  natural idle  elapsed
    cpu0  50000        35000         35000   120000
    cpu1  39175        20825         60000   120000

    Peaks (°C)
    part   peak  limit
    cpu0  68.58  75.00
    cpu1  66.22  75.00
    case  32.43  43.00

    """)
}

test "an update that's due runs under a ceiling that stops all other background work"
    with scenarios {
  tasks = [
    Task { name: "update", class: :background, power_w: 1, work_s: 10, due_s: 40 },
    Task { name: "maps", class: :background, power_w: 1, load_percent: 50, work_s: 5, due_s: 200 },
    Task { name: "backup", class: :background, power_w: 1 },
  ]

  input = Input { duration_s: 60, case: Case { ceiling_c: 28 }, chip: chip_of(2), tasks }
  expect_report("--every 20s", input, """
    History (s, °C, W)
      time     cpu0     cpu1     case  foreground  background  allowance  ceiling
     0.000    28.00    28.00    28.00
    20.000    28.50    28.00    28.00        0.00        0.01      ample    28.00
    40.000    30.93    28.11    28.13        0.00        0.50      ample    28.00
    60.000    28.18    28.13    28.13        0.00        0.00      ample    28.00

    Tasks (s)
    task    class          ran  lost to cooling  waited for a core  moves  finished
    update  background  10.000            9.950              9.950      0    29.900
    maps    background   0.000           30.000              0.000      0        no
    backup  background   0.000           55.000              5.000      0         -

    Deadlines (s)
    task        due  urgent from  result
    update   40.000       19.900     met
    maps    200.000            -    open

    Cores (ticks of 1 ms)
    core   work  forced idle  natural idle  elapsed
    cpu0  10000        34950         15050    60000
    cpu1      0        60000             0    60000

    Peaks (°C)
    part   peak  limit
    cpu0  49.72  75.00
    cpu1  28.13  75.00
    case  28.13  43.00

    """)
}

test "an urgent update takes the whole core, with no ceiling" with scenarios {
  tasks = [
    Task { name: "update", class: :background, power_w: 0.5, work_s: 18, due_s: 48 },
    Task { name: "backup", class: :background, power_w: 0.4 },
    Task { name: "photos", class: :background, power_w: 0.3 },
  ]

  input = Input { duration_s: 60, interval_ms: 300, chip: chip_of(1), tasks }
  expect_report("--every 15s", input, """
    History (s, °C, W)
      time     cpu0     case  foreground  background  allowance
     0.000    28.00    28.00
    15.000    37.58    28.06        0.00        0.40      ample
    30.000    38.09    28.14        0.00        0.40      ample
    45.000    38.40    28.22        0.00        0.43      ample
    60.000    37.09    28.29        0.00        0.35      ample

    Tasks (s)
    task    class          ran  lost to cooling  waited for a core  moves  finished
    update  background  18.000            0.000             23.400      0    41.400
    backup  background  21.000            0.000             39.000      0         -
    photos  background  21.000            0.000             39.000      0         -

    Deadlines (s)
    task       due  urgent from  result
    update  48.000       35.100     met

    Cores (ticks of 1 ms)
    core   work  forced idle  natural idle  elapsed
    cpu0  60000            0             0    60000

    Peaks (°C)
    part   peak  limit
    cpu0  39.99  75.00
    case  28.29  43.00

    """)
}

test "an urgent update is paused for a throttled call, and misses its deadline" with scenarios {
  tasks = [
    Task { name: "call", class: :foreground, power_w: 1.8, start_s: 10, until_s: 40 },
    Task { name: "update", class: :background, power_w: 1.2, work_s: 30, due_s: 45 },
    Task { name: "backup", class: :background, power_w: 0.3, load_percent: 50 },
  ]

  case = Case { capacity_j_per_k: 7, to_air_w_per_k: 0.1, start_c: 42 }
  input = Input { duration_s: 60, case, chip: chip_of(2), tasks }
  expect_report("--every 10s", input, """
    History (s, °C, W)
      time     cpu0     cpu1     case  foreground  background  allowance
     0.000    42.00    42.00    42.00
    10.000    67.46    44.70    41.20        0.00        1.35      ample
    20.000    50.04    74.09    41.84        1.56        0.48       1.41
    30.000    71.89    47.75    41.98        1.40        0.00       1.42
    40.000    51.95    67.17    42.00        1.40        0.00       1.42
    50.000    69.32    48.58    41.96        0.00        1.35      ample
    60.000    54.85    46.02    41.70        0.00        0.87      ample

    Tasks (s)
    task    class          ran  lost to cooling  waited for a core  moves  finished
    call    foreground  24.252            5.748              0.000      2         -
    update  background  30.000           25.982              0.000      0    56.000
    backup  background  15.000            0.000             15.000      0         -

    Deadlines (s)
    task       due  urgent from  result
    update  45.000        0.000  missed

    Cores (ticks of 1 ms)
    core   work  forced idle  natural idle  elapsed
    cpu0  39887        16095          4018    60000
    cpu1  29365        15635         15000    60000

    Peaks (°C)
    part   peak  limit
    cpu0  74.79  75.00
    cpu1  74.78  75.00
    case  42.00  43.00

    """)
}

test "an urgent update that stops holds nothing up, and a lead may reach back past time 0"
    with scenarios {
  tasks = [
    Task {
      name: "call",
      class: :foreground,
      power_w: 1,
      load_percent: 50,
      start_s: 20,
      until_s: 40,
      ceiling_c: 36,
      lead_s: 100,
    },
    Task {
      name: "patch",
      class: :background,
      power_w: 1,
      load_percent: 10,
      work_s: 0.03,
      due_s: 10,
    },
    Task { name: "update", class: :background, power_w: 1, work_s: 20, until_s: 15, due_s: 30 },
    Task { name: "backup", class: :background, power_w: 1 },
  ]

  case = Case { capacity_j_per_k: 7, start_c: 40 }
  input = Input { duration_s: 60, case, chip: chip_of(2), tasks }
  expect_report("--every 10s", input, """
    History (s, °C, W)
      time     cpu0     cpu1     case  foreground  background  allowance  ceiling
     0.000    40.00    40.00    40.00
    10.000    60.48    38.94    38.07        0.00        1.00      ample    36.00
    20.000    46.15    37.52    36.79        0.00        0.50      ample    36.00
    30.000    43.28    46.92    35.45        0.50        0.14      ample    36.00
    40.000    53.33    47.59    35.12        0.50        0.79      ample    36.00
    50.000    59.10    36.67    34.89        0.00        1.00      ample        -
    60.000    59.63    34.98    34.61        0.00        1.00      ample        -

    Tasks (s)
    task    class          ran  lost to cooling  waited for a core  moves  finished
    call    foreground  10.000            0.000              0.000      0         -
    patch   background   0.030            0.930              0.000      0     9.600
    update  background  15.000            0.000              0.000      0        no
    backup  background  29.334           29.706              0.960      0         -

    Deadlines (s)
    task       due  urgent from  result
    patch   10.000        9.300     met
    update  30.000        0.000  missed

    Cores (ticks of 1 ms)
    core   work  forced idle  natural idle  elapsed
    cpu0  44334        10666          5000    60000
    cpu1  10030        19970         30000    60000

    Peaks (°C)
    part   peak  limit
    cpu0  61.92  75.00
    cpu1  47.59  75.00
    case  40.00  43.00

    """)
}

test "a ceiling above the case's limit is a mistake" with scenarios {
  call = Task { name: "call", class: :foreground, power_w: 1, ceiling_c: 43.001 }
  input = Input { duration_s: 60, chip: chip_of(2), tasks: [call] }
  expect_mistake(input, "task call: ceiling_c can't be above case.limit_c")
}

test "a deadline for endless work is a mistake" with scenarios {
  update = Task { name: "update", class: :background, power_w: 1, due_s: 30 }
  input = Input { duration_s: 60, chip: chip_of(2), tasks: [update] }
  expect_mistake(input, "task update: due_s needs a work_s")
}

test "a call that's carried out into the yard loses time only once the case has warmed"
    with scenarios {
  tasks = [
    Task { name: "video", class: :foreground, power_w: 2.6, load_percent: 80 },
    Task { name: "audio", class: :foreground, power_w: 0.6, load_percent: 20 },
  ]

  air_changes = [AirChange { at_s: 600, air_c: 35 }, AirChange { at_s: 1500, air_c: 22 }]
  input = Input { duration_s: 1800, air_c: 22, air_changes, chip: four_in_a_row(), tasks }
  expect_report("--every 150s", input, """
    History (s, °C, W)
        time     cpu0     cpu1     cpu2     cpu3     case      air  foreground  background  allowance
       0.000    22.00    22.00    22.00    22.00    22.00    22.00
     150.000    69.28    35.09    27.29    25.99    25.77    22.00        2.20        0.00      ample
     300.000    72.00    37.80    30.00    28.71    28.45    22.00        2.20        0.00      ample
     450.000    73.85    39.66    31.86    30.56    30.28    22.00        2.20        0.00      ample
     600.000    33.02    35.21    38.84    73.91    31.53    22.00        2.20        0.00      ample
     750.000    38.03    44.83    73.89    43.72    36.50    35.00        2.20        0.00      ample
     900.000    57.25    67.00    46.02    43.96    39.90    35.00        2.20        0.00      ample
    1050.000    45.63    49.13    74.58    54.29    42.22    35.00        2.20        0.00      ample
    1200.000    43.47    45.82    47.84    70.01    42.90    35.00        1.69        0.00       1.43
    1350.000    43.47    45.82    47.84    70.01    42.90    35.00        1.42        0.00       1.44
    1500.000    43.47    45.82    47.84    70.02    42.90    35.00        1.42        0.00       1.43
    1650.000    44.22    46.59    68.66    56.26    40.11    22.00        2.20        0.00      ample
    1800.000    48.52    42.45    44.02    73.19    38.24    22.00        2.20        0.00      ample

    Tasks (s)
    task   class            ran  lost to cooling  waited for a core  moves  finished
    video  foreground  1320.979          119.021              0.000    104         -
    audio  foreground   360.000            0.000              0.000      6         -

    Cores (ticks of 1 ms)
    core    work  forced idle  natural idle  elapsed
    cpu0  679400            0       1120600  1800000
    cpu1  368480            0       1431520  1800000
    cpu2  233480            0       1566520  1800000
    cpu3  399619       119021       1281360  1800000

    Peaks (°C)
    part   peak  limit
    cpu0  75.00  75.00
    cpu1  75.00  75.00
    cpu2  75.00  75.00
    cpu3  75.00  75.00
    case  42.90  43.00

    """)
}

test "an idle phone follows the air, and changes from the end of the run on never come"
    with scenarios {
  air_changes = [
    AirChange { at_s: 120, air_c: 30 },
    AirChange { at_s: 360, air_c: -5.5 },
    AirChange { at_s: 600, air_c: 10 },
    AirChange { at_s: 900, air_c: 12 },
  ]
  input = Input { duration_s: 600, air_c: 20, air_changes, chip: chip_of(1) }
  expect_report("--every 120s", input, """
    History (s, °C, W)
       time     cpu0     case      air  foreground  background  allowance
      0.000    20.00    20.00    20.00
    120.000    20.00    20.00    20.00        0.00        0.00      ample
    240.000    22.55    22.65    30.00        0.00        0.00      ample
    360.000    24.52    24.60    30.00        0.00        0.00      ample
    480.000    16.91    16.62    -5.50        0.00        0.00      ample
    600.000    10.98    10.76    -5.50        0.00        0.00      ample

    Tasks (s)
    task  class  ran  lost to cooling  waited for a core  moves  finished

    Cores (ticks of 1 ms)
    core  work  forced idle  natural idle  elapsed
    cpu0     0            0        600000   600000

    Peaks (°C)
    part   peak  limit
    cpu0  24.53  75.00
    case  24.60  43.00

    """)
}

test "a phone that's brought in from air over its limit works once it has cooled" with scenarios {
  tasks = [Task { name: "call", class: :foreground, power_w: 1, load_percent: 50 }]
  air_changes = [AirChange { at_s: 60, air_c: 22 }]
  input = Input { duration_s: 300, air_c: 45, air_changes, chip: chip_of(1), tasks }
  expect_report("--every 30s", input, """
    History (s, °C, W)
       time     cpu0     case      air  foreground  background  allowance
      0.000    45.00    45.00    45.00
     30.000    45.00    45.00    45.00        0.00        0.00       0.00
     60.000    45.00    45.00    45.00        0.00        0.00       0.00
     90.000    43.57    43.30    22.00        0.00        0.00       0.00
    120.000    54.49    41.85    22.00        0.41        0.00      ample
    150.000    53.30    40.59    22.00        0.50        0.00      ample
    180.000    52.11    39.42    22.00        0.50        0.00      ample
    210.000    51.01    38.34    22.00        0.50        0.00      ample
    240.000    50.00    37.33    22.00        0.50        0.00      ample
    270.000    49.05    36.40    22.00        0.50        0.00      ample
    300.000    48.18    35.54    22.00        0.50        0.00      ample

    Tasks (s)
    task  class           ran  lost to cooling  waited for a core  moves  finished
    call  foreground  102.250           47.750              0.000      0         -

    Cores (ticks of 1 ms)
    core    work  forced idle  natural idle  elapsed
    cpu0  102250        47750        150000   300000

    Peaks (°C)
    part   peak  limit
    cpu0  54.56  75.00
    case  45.00  43.00  over the limit

    """)
}

test "a ceiling stops ordinary work only while the air in force is at or above it" with scenarios {
  tasks = [
    Task { name: "backup", class: :background, power_w: 1, work_s: 60 },
    Task { name: "update", class: :background, power_w: 1, start_s: 400, work_s: 100, due_s: 1200 },
  ]

  air_changes = [AirChange { at_s: 300, air_c: 35 }, AirChange { at_s: 600, air_c: 22 }]
  case = Case { ceiling_c: 33 }
  input = Input { duration_s: 900, air_c: 22, air_changes, case, chip: chip_of(2), tasks }
  expect_report("--every 100s", input, """
    History (s, °C, W)
       time     cpu0     cpu1     case      air  foreground  background  allowance  ceiling
      0.000    22.00    22.00    22.00    22.00
    100.000    22.74    22.73    22.72    22.00        0.00        0.60      ample    33.00
    200.000    22.57    22.57    22.56    22.00        0.00        0.00      ample    33.00
    300.000    22.44    22.44    22.43    22.00        0.00        0.00      ample    33.00
    400.000    25.14    25.14    25.27    35.00        0.00        0.00      ample    33.00
    500.000    27.37    27.37    27.46    35.00        0.00        0.00      ample    33.00
    600.000    29.09    29.09    29.16    35.00        0.00        0.00      ample    33.00
    700.000    53.76    28.76    28.75    22.00        0.00        1.00      ample    33.00
    800.000    27.35    27.35    27.28    22.00        0.00        0.00      ample    33.00
    900.000    26.14    26.14    26.09    22.00        0.00        0.00      ample    33.00

    Tasks (s)
    task    class           ran  lost to cooling  waited for a core  moves  finished
    backup  background   60.000            0.000              0.000      0    60.000
    update  background  100.000          200.000              0.000      0   700.000

    Deadlines (s)
    task         due  urgent from  result
    update  1200.000            -     met

    Cores (ticks of 1 ms)
    core    work  forced idle  natural idle  elapsed
    cpu0  160000       199400        540600   900000
    cpu1       0          600        899400   900000

    Peaks (°C)
    part   peak  limit
    cpu0  53.96  75.00
    cpu1  29.11  75.00
    case  29.16  43.00

    """)
}

test "an empty list of air changes adds no column" with scenarios {
  tasks = [Task { name: "call", class: :foreground, power_w: 1, load_percent: 50 }]
  var input = Input { duration_s: 60, chip: chip_of(1), tasks }
  if each(false, true) { input.air_changes = [] }
  expect_report("--every 30s", input, """
    History (s, °C, W)
      time     cpu0     case  foreground  background  allowance
     0.000    28.00    28.00
    30.000    40.61    28.17        0.50        0.00      ample
    60.000    40.83    28.37        0.50        0.00      ample

    Tasks (s)
    task  class          ran  lost to cooling  waited for a core  moves  finished
    call  foreground  30.000            0.000              0.000      0         -

    Cores (ticks of 1 ms)
    core   work  forced idle  natural idle  elapsed
    cpu0  30000            0         30000    60000

    Peaks (°C)
    part   peak  limit
    cpu0  40.83  75.00
    case  28.37  43.00

    """)
}

test "a change that never comes into force still adds the column" with scenarios {
  input = Input {
    duration_s: 60,
    air_changes: [AirChange { at_s: 60, air_c: 35 }],
    chip: chip_of(1),
  }

  with_tool(() => {
    expect history(run_on(input, "--every 1m").stdout)
      == ["0.000 28.00 28.00 28.00", "60.000 28.00 28.00 28.00 0.00 0.00 ample"]
  })
}

fn call_in(air_changes: List<AirChange>) -> Input {
  call = Task { name: "call", class: :foreground, power_w: 1 }
  Input { duration_s: 60, air_changes, chip: chip_of(1), tasks: [call] }
}

test "two air changes at one time are a mistake" with scenarios {
  input = call_in([AirChange { at_s: 30, air_c: 30 }, AirChange { at_s: 30, air_c: 25 }])
  expect_mistake(input, "air_changes[1].at_s must be after the one before")
}

test "an air change inside an interval is a mistake" with scenarios {
  input = call_in([AirChange { at_s: 30.05, air_c: 30 }])
  expect_mistake(input, "air_changes[0].at_s must be a whole number of 100 ms intervals")
}

test "a change to air at the case's limit is a mistake" with scenarios {
  input = call_in([AirChange { at_s: 30, air_c: 43 }])
  expect_mistake(input, "air_changes[0].air_c must be below case.limit_c")
}

test "a core named case is a mistake" with scenarios {
  call = Task { name: "call", class: :foreground, power_w: 1 }
  var input = Input { duration_s: 1, chip: chip_of(2), tasks: [call] }
  input.chip.cores[1].name = "case"
  with_tool(() => {
    result = run_on(input)
    expect result.exit_code == 1 and result.stdout == ""
    expect result.stderr.contains("chip.cores[1].name")
  })
}

// The history's headings, with every column that a scenario can add.
fn headings(core_name: Str, task_name: Str) -> List<Text>? {
  result = run_on(Input {
    duration_s: 1,
    air_changes: [AirChange { at_s: 0.5, air_c: 30 }],
    case: Case { ceiling_c: 40 },
    chip: Chip { cores: [Core { name: core_name }] },
    tasks: [Task { name: task_name, class: :foreground, power_w: 1 }],
  })

  if result.exit_code == 1 and result.stderr.contains("chip.cores[0].name") { return none }
  result.stdout.lines()[1].words().map(word => Text(word))
}

test "a core's name is refused just when the history has such a column, and a task's never is"
    with scenarios {
  with_tool(() => {
    columns = (headings("cpu", "call") else []).filter(title => title != "cpu")
    expect columns.size >= 7
    for title in columns {
      expect headings(title, "call") is none
      for name in [title.upper_ascii(), "{title}0", Text(title[1..])] {
        expect headings(name, title) == columns[..1] + [name] + columns[1..]
      }
    }
  })
}

fn three_updates() -> List<Task> {
  [
    Task { name: "mail", class: :background, power_w: 1, load_percent: 40, work_s: 20, due_s: 55 },
    Task { name: "maps", class: :background, power_w: 1, load_percent: 40, work_s: 20, due_s: 55 },
    Task { name: "update", class: :background, power_w: 0.3, work_s: 45, due_s: 55 },
  ]
}

test "two urgent tasks share a core to make room for a third, and all are on time" with scenarios {
  input = Input { duration_s: 100, chip: chip_of(2), tasks: three_updates() }
  expect_report("--every 25s", input, """
    History (s, °C, W)
       time     cpu0     cpu1     case  foreground  background  allowance
      0.000    28.00    28.00    28.00
     25.000    35.69    48.11    28.31        0.00        1.10      ample
     50.000    31.32    48.59    28.66        0.00        1.04      ample
     75.000    28.70    28.81    28.68        0.00        0.00      ample
    100.000    28.64    28.64    28.63        0.00        0.00      ample

    Tasks (s)
    task    class          ran  lost to cooling  waited for a core  moves  finished
    mail    background  20.000            0.000              0.000      0    50.000
    maps    background  20.000            0.000              0.000      0    50.000
    update  background  45.000            0.000              0.000      0    45.000

    Deadlines (s)
    task       due  urgent from  result
    mail    55.000        0.000     met
    maps    55.000        0.000     met
    update  55.000        0.000     met

    Cores (ticks of 1 ms)
    core   work  forced idle  natural idle  elapsed
    cpu0  45000            0         55000   100000
    cpu1  40000            0         60000   100000

    Peaks (°C)
    part   peak  limit
    cpu0  36.02  75.00
    cpu1  48.59  75.00
    case  28.69  43.00

    """)
}

test "room is made for urgent tasks in what a call has left" with scenarios {
  audio = Task { name: "audio", class: :foreground, power_w: 0.3, load_percent: 20 }
  input = Input { duration_s: 100, chip: chip_of(2), tasks: [audio] + three_updates() }
  expect_report("--every 25s", input, """
    History (s, °C, W)
       time     cpu0     cpu1     case  foreground  background  allowance
      0.000    28.00    28.00    28.00
     25.000    49.61    35.70    28.32        0.06        1.10      ample
     50.000    50.12    31.36    28.69        0.06        1.04      ample
     75.000    30.36    28.75    28.73        0.06        0.00      ample
    100.000    30.21    28.71    28.71        0.06        0.00      ample

    Tasks (s)
    task    class          ran  lost to cooling  waited for a core  moves  finished
    audio   foreground  20.000            0.000              0.000      0         -
    mail    background  20.000            0.000              0.000      0    50.000
    maps    background  20.000            0.000              0.000      0    50.000
    update  background  45.000            0.000              0.000      0    45.000

    Deadlines (s)
    task       due  urgent from  result
    mail    55.000        0.000     met
    maps    55.000        0.000     met
    update  55.000        0.000     met

    Cores (ticks of 1 ms)
    core   work  forced idle  natural idle  elapsed
    cpu0  60000            0         40000   100000
    cpu1  45000            0         55000   100000

    Peaks (°C)
    part   peak  limit
    cpu0  50.12  75.00
    cpu1  36.05  75.00
    case  28.74  43.00

    """)
}

test "a backup that's stopped with a tick of work left loses all that time" with scenarios {
  tasks = [
    Task { name: "call", class: :foreground, power_w: 1, start_s: 60, until_s: 660, ceiling_c: 28 },
    Task { name: "backup", class: :background, power_w: 1, work_s: 60.001 },
  ]

  input = Input { duration_s: 900, chip: four_in_a_row(), tasks }
  expect_report("--every 150s", input, """
    History (s, °C, W)
       time     cpu0     cpu1     cpu2     cpu3     case  foreground  background  allowance  ceiling
      0.000    28.00    28.00    28.00    28.00    28.00
    150.000    29.78    30.26    33.18    50.43    29.71        0.60        0.40      ample    28.00
    300.000    31.02    31.50    34.41    51.67    30.93        1.00        0.00      ample    28.00
    450.000    31.86    32.34    35.26    52.51    31.76        1.00        0.00      ample    28.00
    600.000    32.43    32.91    35.83    53.09    32.33        1.00        0.00      ample    28.00
    750.000    31.69    31.69    31.69    31.69    31.64        0.40        0.00      ample        -
    900.000    30.52    30.52    30.52    30.52    30.49        0.00        0.00      ample        -

    Tasks (s)
    task    class           ran  lost to cooling  waited for a core  moves  finished
    call    foreground  600.000            0.000              0.000      0         -
    backup  background   60.001          600.000              0.000      0   660.100

    Cores (ticks of 1 ms)
    core    work  forced idle  natural idle  elapsed
    cpu0   60001       600000        239999   900000
    cpu1       0            0        900000   900000
    cpu2       0            0        900000   900000
    cpu3  600000            0        300000   900000

    Peaks (°C)
    part   peak  limit
    cpu0  49.43  75.00
    cpu1  33.09  75.00
    cpu2  36.01  75.00
    cpu3  53.26  75.00
    case  32.51  43.00

    """)
}

test "a short sync waits for its load's share of a call's time" with scenarios {
  tasks = [
    Task { name: "call", class: :foreground, power_w: 0.5, until_s: 30 },
    Task { name: "sync", class: :background, power_w: 0.5, load_percent: 50, work_s: 0.01 },
  ]

  input = Input { duration_s: 60, chip: chip_of(1), tasks }
  expect_report("--every 30s", input, """
    History (s, °C, W)
      time     cpu0     case  foreground  background  allowance
     0.000    28.00    28.00
    30.000    40.61    28.17        0.50        0.00      ample
    60.000    28.22    28.19        0.00        0.00      ample

    Tasks (s)
    task  class          ran  lost to cooling  waited for a core  moves  finished
    call  foreground  30.000            0.000              0.000      0         -
    sync  background   0.010            0.000             15.000      0    30.100

    Cores (ticks of 1 ms)
    core   work  forced idle  natural idle  elapsed
    cpu0  30010            0         29990    60000

    Peaks (°C)
    part   peak  limit
    cpu0  40.61  75.00
    case  28.20  43.00

    """)
}

// A core that holds much heat, in air that's about to warm to 0.1 °C under the case's limit.
fn slow_phone(tasks: [Task]) -> Input {
  Input {
    duration_s: 2400,
    air_c: 22,
    air_changes: [AirChange { at_s: 1200, air_c: 42.9 }],
    case: Case { capacity_j_per_k: 20, to_air_w_per_k: 0.5 },
    chip: chip_of(1, capacity_j_per_k: 5),
    tasks,
  }
}

test "a backup that a call's ceiling puts off leaves room, and the call doesn't" with scenarios {
  input = slow_phone([
    Task {
      name: "call",
      class: :foreground,
      power_w: 2,
      load_percent: 60,
      until_s: 900,
      ceiling_c: 30,
    },
    Task { name: "backup", class: :background, power_w: 2, work_s: 300 },
  ])

  expect_report("--every 300s", input, """
    History (s, °C, W)
        time     cpu0     case      air  foreground  background  allowance  ceiling
       0.000    22.00    22.00    22.00
     300.000    52.27    24.18    22.00        1.20        0.18      ample    30.00
     600.000    54.15    24.37    22.00        1.20        0.00      ample    30.00
     900.000    54.37    24.39    22.00        1.20        0.00      ample    30.00
    1200.000    43.30    23.58    22.00        0.00        0.64      ample        -
    1500.000    43.24    42.92    42.90        0.00        0.11       0.02        -
    1800.000    43.23    42.92    42.90        0.00        0.01       0.02        -
    2100.000    43.23    42.92    42.90        0.00        0.01       0.02        -
    2400.000    43.23    42.92    42.90        0.00        0.01       0.02        -

    Tasks (s)
    task    class           ran  lost to cooling  waited for a core  moves  finished
    call    foreground  540.000            0.000              0.000      0         -
    backup  background  144.683         1715.317            540.000      0        no

    Cores (ticks of 1 ms)
    core    work  forced idle  natural idle  elapsed
    cpu0  684683      1715317             0  2400000

    Peaks (°C)
    part   peak  limit
    cpu0  54.37  75.00
    case  42.92  43.00

    Room for later air was left by ordinary work.

    """)
}

test "an urgent update that starts after a call leaves room, and the call doesn't" with scenarios {
  input = slow_phone([
    Task { name: "call", class: :foreground, power_w: 2, load_percent: 60, until_s: 900 },
    Task { name: "update", class: :background, power_w: 2, start_s: 900, work_s: 300, due_s: 1400 },
  ])

  expect_report("--every 300s", input, """
    History (s, °C, W)
        time     cpu0     case      air  foreground  background  allowance
       0.000    22.00    22.00    22.00
     300.000    50.69    24.02    22.00        1.20        0.00      ample
     600.000    53.97    24.35    22.00        1.20        0.00      ample
     900.000    54.35    24.39    22.00        1.20        0.00      ample
    1200.000    43.30    23.58    22.00        0.00        0.64      ample
    1500.000    43.24    42.92    42.90        0.00        0.11       0.02
    1800.000    43.23    42.92    42.90        0.00        0.01       0.02
    2100.000    43.23    42.92    42.90        0.00        0.01       0.02
    2400.000    43.23    42.92    42.90        0.00        0.01       0.02

    Tasks (s)
    task    class           ran  lost to cooling  waited for a core  moves  finished
    call    foreground  540.000            0.000              0.000      0         -
    update  background  117.278         1382.722              0.000      0        no

    Deadlines (s)
    task         due  urgent from  result
    update  1400.000      900.000  missed

    Cores (ticks of 1 ms)
    core    work  forced idle  natural idle  elapsed
    cpu0  657278      1382722        360000  2400000

    Peaks (°C)
    part   peak  limit
    cpu0  54.35  75.00
    case  42.92  43.00

    Room for later air was left by background work.

    """)
}

test "calls that would overheat the phone by themselves leave room" with scenarios {
  input = Input {
    duration_s: 600,
    air_c: 22,
    air_changes: [AirChange { at_s: 300, air_c: 42.9 }],
    case: Case { capacity_j_per_k: 20, to_air_w_per_k: 1 },
    chip: chip_of(4, capacity_j_per_k: 2),
    tasks: List.filled_by(4, at => Task { name: "t{at}", class: :foreground, power_w: 3 }),
  }

  expect_report("--every 100s", input, """
    History (s, °C, W)
       time     cpu0     cpu1     cpu2     cpu3     case      air  foreground  background  allowance
      0.000    22.00    22.00    22.00    22.00    22.00    22.00
    100.000    43.14    43.15    43.14    43.16    24.89    22.00        4.46        0.00       2.93
    200.000    43.14    43.15    43.17    43.15    24.90    22.00        2.92        0.00       2.93
    300.000    43.14    43.15    43.15    43.16    24.90    22.00        2.92        0.00       2.92
    400.000    43.15    43.14    43.16    43.15    42.88    42.90        0.53        0.00       0.07
    500.000    43.10    43.11    43.11    43.11    42.93    42.90        0.03        0.00       0.03
    600.000    43.11    43.10    43.10    43.11    42.93    42.90        0.03        0.00       0.05

    Tasks (s)
    task  class          ran  lost to cooling  waited for a core  moves  finished
    t0    foreground  90.693          509.307              0.000      0         -
    t1    foreground  90.690          509.310              0.000      0         -
    t2    foreground  90.708          509.292              0.000      0         -
    t3    foreground  90.713          509.287              0.000      0         -

    Cores (ticks of 1 ms)
    core   work  forced idle  natural idle  elapsed
    cpu0  90693       509307             0   600000
    cpu1  90690       509310             0   600000
    cpu2  90708       509292             0   600000
    cpu3  90713       509287             0   600000

    Peaks (°C)
    part   peak  limit
    cpu0  43.15  75.00
    cpu1  43.16  75.00
    cpu2  43.17  75.00
    cpu3  43.17  75.00
    case  42.93  43.00

    Room for later air was left by all work.

    """)
}
