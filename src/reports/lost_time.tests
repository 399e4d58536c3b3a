// Which of a task's lost time is cooling, and which is waiting.
import server/scenarios
import ./inputs { Case, Core, Input, Task, chip_of, four_in_a_row }
import ../main { expect_report }

test "identical backups take turns at the time of a core that's too hot for them" with scenarios {
  tasks = [
    Task { name: "a", class: :background, power_w: 1 },
    Task { name: "b", class: :background, power_w: 1 },
    Task { name: "c", class: :background, power_w: 1 },
  ]

  var input = Input { duration_s: 30, chip: chip_of(2), tasks }
  input.chip.cores[1] = Core { name: "cpu1", to_case_w_per_k: 0, start_c: 75 }
  expect_report("--every 30s", input, """
    History (s, °C, W)
      time     cpu0     cpu1     case  foreground  background  allowance
     0.000    28.00    75.00    28.00
    30.000    53.22    75.00    28.34        0.00        1.00      ample

    Tasks (s)
    task  class          ran  lost to cooling  waited for a core  moves  finished
    a     background  10.000           10.000             10.000      0         -
    b     background  10.000           10.000             10.000      0         -
    c     background  10.000           10.000             10.000      0         -

    Cores (ticks of 1 ms)
    core   work  forced idle  natural idle  elapsed
    cpu0  30000            0             0    30000
    cpu1      0        30000             0    30000

    Peaks (°C)
    part   peak  limit
    cpu0  53.22  75.00
    cpu1  75.00  75.00
    case  28.34  43.00

    """)
}

test "a backup that's stopped with a tick of work left loses all that time" with scenarios {
  tasks = [
    Task { name: "call", class: :foreground, power_w: 1, start_s: 60, until_s: 660, ceiling_c: 28 },
    Task { name: "backup", class: :background, power_w: 1, work_s: 60.001 },
  ]

  input = Input { duration_s: 900, chip: four_in_a_row(), tasks }
  expect_report("--every 150s", input, """
    History (s, °C, W)
       time     cpu0     cpu1     cpu2     cpu3     case  foreground  background  allowance  ceiling
      0.000    28.00    28.00    28.00    28.00    28.00
    150.000    29.78    30.26    33.18    50.43    29.71        0.60        0.40      ample    28.00
    300.000    31.02    31.50    34.41    51.67    30.93        1.00        0.00      ample    28.00
    450.000    31.86    32.34    35.26    52.51    31.76        1.00        0.00      ample    28.00
    600.000    32.43    32.91    35.83    53.09    32.33        1.00        0.00      ample    28.00
    750.000    31.69    31.69    31.69    31.69    31.64        0.40        0.00      ample        -
    900.000    30.52    30.52    30.52    30.52    30.49        0.00        0.00      ample        -

    Tasks (s)
    task    class           ran  lost to cooling  waited for a core  moves  finished
    call    foreground  600.000            0.000              0.000      0         -
    backup  background   60.001          600.000              0.000      0   660.100

    Cores (ticks of 1 ms)
    core    work  forced idle  natural idle  elapsed
    cpu0   60001       600000        239999   900000
    cpu1       0            0        900000   900000
    cpu2       0            0        900000   900000
    cpu3  600000            0        300000   900000

    Peaks (°C)
    part   peak  limit
    cpu0  49.43  75.00
    cpu1  33.09  75.00
    cpu2  36.01  75.00
    cpu3  53.26  75.00
    case  32.51  43.00

    """)
}

test "a short sync waits for its load's share of a call's time" with scenarios {
  tasks = [
    Task { name: "call", class: :foreground, power_w: 0.5, until_s: 30 },
    Task { name: "sync", class: :background, power_w: 0.5, load_percent: 50, work_s: 0.01 },
  ]

  input = Input { duration_s: 60, chip: chip_of(1), tasks }
  expect_report("--every 30s", input, """
    History (s, °C, W)
      time     cpu0     case  foreground  background  allowance
     0.000    28.00    28.00
    30.000    40.61    28.17        0.50        0.00      ample
    60.000    28.22    28.19        0.00        0.00      ample

    Tasks (s)
    task  class          ran  lost to cooling  waited for a core  moves  finished
    call  foreground  30.000            0.000              0.000      0         -
    sync  background   0.010            0.000             15.000      0    30.100

    Cores (ticks of 1 ms)
    core   work  forced idle  natural idle  elapsed
    cpu0  30010            0         29990    60000

    Peaks (°C)
    part   peak  limit
    cpu0  40.61  75.00
    case  28.20  43.00

    """)
}

test "a nearly finished call that the packing would hold never waits, though it isn't packed"
    with scenarios {
  tasks = [
    Task { name: "call", class: :foreground, power_w: 1, load_percent: 60 },
    Task { name: "ring", class: :foreground, power_w: 1, work_s: 0.01 },
  ]

  input = Input { duration_s: 10, air_c: 43, chip: chip_of(1), tasks }
  expect_report("--every 10s", input, """
    History (s, °C, W)
      time     cpu0     case  foreground  background  allowance
     0.000    43.00    43.00
    10.000    43.00    43.00        0.00        0.00       0.00

    Tasks (s)
    task  class         ran  lost to cooling  waited for a core  moves  finished
    call  foreground  0.000            6.000              0.000      0         -
    ring  foreground  0.000            4.000              0.000      0        no

    Cores (ticks of 1 ms)
    core  work  forced idle  natural idle  elapsed
    cpu0     0        10000             0    10000

    Peaks (°C)
    part   peak  limit
    cpu0  43.00  75.00
    case  43.00  43.00

    """)
}

test "nearly finished backups take turns at the natural idle, and wait for the rest"
    with scenarios {
  tasks = [
    Task { name: "call", class: :foreground, power_w: 0.5, load_percent: 50 },
    Task { name: "mail", class: :background, power_w: 1, work_s: 0.01 },
    Task { name: "maps", class: :background, power_w: 1, work_s: 0.01 },
  ]

  input = Input { duration_s: 30, case: Case { ceiling_c: 28 }, chip: chip_of(2), tasks }
  expect_report("--every 30s", input, """
    History (s, °C, W)
      time     cpu0     cpu1     case  foreground  background  allowance  ceiling
     0.000    28.00    28.00    28.00
    30.000    34.31    28.07    28.09        0.25        0.00      ample    28.00

    Tasks (s)
    task  class          ran  lost to cooling  waited for a core  moves  finished
    call  foreground  15.000            0.000              0.000      0         -
    mail  background   0.000           22.500              7.500      0        no
    maps  background   0.000           22.500              7.500      0        no

    Cores (ticks of 1 ms)
    core   work  forced idle  natural idle  elapsed
    cpu0  15000        15000             0    30000
    cpu1      0        30000             0    30000

    Peaks (°C)
    part   peak  limit
    cpu0  34.31  75.00
    cpu1  28.07  75.00
    case  28.09  43.00

    """)
}
