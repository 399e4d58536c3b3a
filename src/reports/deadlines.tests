// Deadlines, which make background work urgent.
import server/scenarios { CommandResult, run_command }
import ./inputs { Case, Input, Task, chip_of }
import ../main { expect_mistake, expect_report, with_tool }

test "an update that's due runs under a ceiling that stops all other background work"
    with scenarios {
  tasks = [
    Task { name: "update", class: :background, power_w: 1, work_s: 10, due_s: 40 },
    Task { name: "maps", class: :background, power_w: 1, load_percent: 50, work_s: 5, due_s: 200 },
    Task { name: "backup", class: :background, power_w: 1 },
  ]

  input = Input { duration_s: 60, case: Case { ceiling_c: 28 }, chip: chip_of(2), tasks }
  expect_report("--every 20s", input, """
    History (s, °C, W)
      time     cpu0     cpu1     case  foreground  background  allowance  ceiling
     0.000    28.00    28.00    28.00
    20.000    28.50    28.00    28.00        0.00        0.01      ample    28.00
    40.000    30.93    28.11    28.13        0.00        0.50      ample    28.00
    60.000    28.18    28.13    28.13        0.00        0.00      ample    28.00

    Tasks (s)
    task    class          ran  lost to cooling  waited for a core  moves  finished
    update  background  10.000            9.950              9.950      0    29.900
    maps    background   0.000           30.000              0.000      0        no
    backup  background   0.000           55.000              5.000      0         -

    Deadlines (s)
    task        due  urgent from  result
    update   40.000       19.900     met
    maps    200.000            -    open

    Cores (ticks of 1 ms)
    core   work  forced idle  natural idle  elapsed
    cpu0  10000        34950         15050    60000
    cpu1      0        60000             0    60000

    Peaks (°C)
    part   peak  limit
    cpu0  49.72  75.00
    cpu1  28.13  75.00
    case  28.13  43.00

    """)
}

test "an urgent update takes the whole core, with no ceiling" with scenarios {
  tasks = [
    Task { name: "update", class: :background, power_w: 0.5, work_s: 18, due_s: 48 },
    Task { name: "backup", class: :background, power_w: 0.4 },
    Task { name: "photos", class: :background, power_w: 0.3 },
  ]

  input = Input { duration_s: 60, interval_ms: 300, chip: chip_of(1), tasks }
  expect_report("--every 15s", input, """
    History (s, °C, W)
      time     cpu0     case  foreground  background  allowance
     0.000    28.00    28.00
    15.000    37.58    28.06        0.00        0.40      ample
    30.000    38.09    28.14        0.00        0.40      ample
    45.000    38.40    28.22        0.00        0.43      ample
    60.000    37.09    28.29        0.00        0.35      ample

    Tasks (s)
    task    class          ran  lost to cooling  waited for a core  moves  finished
    update  background  18.000            0.000             23.400      0    41.400
    backup  background  21.000            0.000             39.000      0         -
    photos  background  21.000            0.000             39.000      0         -

    Deadlines (s)
    task       due  urgent from  result
    update  48.000       35.100     met

    Cores (ticks of 1 ms)
    core   work  forced idle  natural idle  elapsed
    cpu0  60000            0             0    60000

    Peaks (°C)
    part   peak  limit
    cpu0  39.99  75.00
    case  28.29  43.00

    """)
}

test "an urgent update is paused for a throttled call, and misses its deadline" with scenarios {
  tasks = [
    Task { name: "call", class: :foreground, power_w: 1.8, start_s: 10, until_s: 40 },
    Task { name: "update", class: :background, power_w: 1.2, work_s: 30, due_s: 45 },
    Task { name: "backup", class: :background, power_w: 0.3, load_percent: 50 },
  ]

  case = Case { capacity_j_per_k: 7, to_air_w_per_k: 0.1, start_c: 42 }
  input = Input { duration_s: 60, case, chip: chip_of(2), tasks }
  expect_report("--every 10s", input, """
    History (s, °C, W)
      time     cpu0     cpu1     case  foreground  background  allowance
     0.000    42.00    42.00    42.00
    10.000    67.46    44.70    41.20        0.00        1.35      ample
    20.000    50.04    74.09    41.84        1.56        0.48       1.41
    30.000    71.89    47.75    41.98        1.40        0.00       1.42
    40.000    51.95    67.17    42.00        1.40        0.00       1.42
    50.000    69.32    48.58    41.96        0.00        1.35      ample
    60.000    54.85    46.02    41.70        0.00        0.87      ample

    Tasks (s)
    task    class          ran  lost to cooling  waited for a core  moves  finished
    call    foreground  24.252            5.748              0.000      2         -
    update  background  30.000           25.982              0.000      0    56.000
    backup  background  15.000            0.000             15.000      0         -

    Deadlines (s)
    task       due  urgent from  result
    update  45.000        0.000  missed

    Cores (ticks of 1 ms)
    core   work  forced idle  natural idle  elapsed
    cpu0  39887        16095          4018    60000
    cpu1  29365        15635         15000    60000

    Peaks (°C)
    part   peak  limit
    cpu0  74.79  75.00
    cpu1  74.78  75.00
    case  42.00  43.00

    """)
}

test "an urgent update that stops holds nothing up, and a lead may reach back past time 0"
    with scenarios {
  tasks = [
    Task {
      name: "call",
      class: :foreground,
      power_w: 1,
      load_percent: 50,
      start_s: 20,
      until_s: 40,
      ceiling_c: 36,
      lead_s: 100,
    },
    Task {
      name: "patch",
      class: :background,
      power_w: 1,
      load_percent: 10,
      work_s: 0.03,
      due_s: 10,
    },
    Task { name: "update", class: :background, power_w: 1, work_s: 20, until_s: 15, due_s: 30 },
    Task { name: "backup", class: :background, power_w: 1 },
  ]

  case = Case { capacity_j_per_k: 7, start_c: 40 }
  input = Input { duration_s: 60, case, chip: chip_of(2), tasks }
  expect_report("--every 10s", input, """
    History (s, °C, W)
      time     cpu0     cpu1     case  foreground  background  allowance  ceiling
     0.000    40.00    40.00    40.00
    10.000    60.48    38.94    38.07        0.00        1.00      ample    36.00
    20.000    46.15    37.52    36.79        0.00        0.50      ample    36.00
    30.000    43.28    46.92    35.45        0.50        0.14      ample    36.00
    40.000    53.33    47.59    35.12        0.50        0.79      ample    36.00
    50.000    59.10    36.67    34.89        0.00        1.00      ample        -
    60.000    59.63    34.98    34.61        0.00        1.00      ample        -

    Tasks (s)
    task    class          ran  lost to cooling  waited for a core  moves  finished
    call    foreground  10.000            0.000              0.000      0         -
    patch   background   0.030            0.930              0.000      0     9.600
    update  background  15.000            0.000              0.000      0        no
    backup  background  29.334           29.706              0.960      0         -

    Deadlines (s)
    task       due  urgent from  result
    patch   10.000        9.300     met
    update  30.000        0.000  missed

    Cores (ticks of 1 ms)
    core   work  forced idle  natural idle  elapsed
    cpu0  44334        10666          5000    60000
    cpu1  10030        19970         30000    60000

    Peaks (°C)
    part   peak  limit
    cpu0  61.92  75.00
    cpu1  47.59  75.00
    case  40.00  43.00

    """)
}

test "a deadline for endless work is a mistake" with scenarios {
  update = Task { name: "update", class: :background, power_w: 1, due_s: 30 }
  input = Input { duration_s: 60, chip: chip_of(2), tasks: [update] }
  expect_mistake(input, "task update: due_s needs a work_s")
}

test "a task that has stopped unfinished is open if the run ends before it's due" with scenarios {
  tasks = [
    Task { name: "case", class: :foreground, power_w: 1, load_percent: 50 },
    Task { name: "update", class: :background, power_w: 1, work_s: 30, until_s: 10, due_s: 100 },
  ]

  input = Input { duration_s: 41, chip: chip_of(2), tasks }
  with_tool(() => {
    scenarios.write_file("phone.json", input.file())
    expect run_command("phone.json") == CommandResult { stdout: stopped_report }
  })
}

const stopped_report = """
  History (s, °C, W)
    time     cpu0     cpu1     case  foreground  background  allowance
   0.000    28.00    28.00    28.00
   2.100    32.32    36.64    28.01        0.50        1.00      ample
   4.200    35.16    42.31    28.03        0.50        1.00      ample
   6.300    37.02    46.02    28.06        0.50        1.00      ample
   8.400    38.25    48.46    28.09        0.50        1.00      ample
  10.500    39.07    47.67    28.13        0.50        0.76      ample
  12.600    39.61    40.92    28.16        0.50        0.00      ample
  14.700    39.98    36.51    28.19        0.50        0.00      ample
  16.800    40.23    33.64    28.21        0.50        0.00      ample
  18.900    40.40    31.76    28.23        0.50        0.00      ample
  21.000    40.51    30.54    28.24        0.50        0.00      ample
  23.100    40.60    29.75    28.26        0.50        0.00      ample
  25.200    40.66    29.24    28.27        0.50        0.00      ample
  27.300    40.70    28.91    28.29        0.50        0.00      ample
  29.400    40.73    28.70    28.30        0.50        0.00      ample
  31.500    40.76    28.56    28.32        0.50        0.00      ample
  33.600    40.78    28.48    28.33        0.50        0.00      ample
  35.700    40.80    28.43    28.34        0.50        0.00      ample
  37.800    40.82    28.40    28.36        0.50        0.00      ample
  39.900    40.83    28.39    28.37        0.50        0.00      ample
  41.000    40.84    28.39    28.38        0.50        0.00      ample

  Tasks (s)
  task    class          ran  lost to cooling  waited for a core  moves  finished
  case    foreground  20.500            0.000              0.000      0         -
  update  background  10.000            0.000              0.000      0        no

  Deadlines (s)
  task        due  urgent from  result
  update  100.000            -    open

  Cores (ticks of 1 ms)
  core   work  forced idle  natural idle  elapsed
  cpu0  20500            0         20500    41000
  cpu1  10000            0         31000    41000

  Peaks (°C)
  part   peak  limit
  cpu0  40.84  75.00
  cpu1  49.74  75.00
  case  28.38  43.00

  """
