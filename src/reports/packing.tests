// Packing foreground and urgent tasks onto the cores.
import server/scenarios
import ./inputs { Core, Input, Task, chip_of, four_in_a_row }
import ../main { expect_report }

// The first two calls have to share a core, for the third to have a whole one.
fn calls_and_backup() -> List<Task> {
  [
    Task { name: "video", class: :foreground, power_w: 1, load_percent: 40 },
    Task { name: "share", class: :foreground, power_w: 1, load_percent: 40 },
    Task { name: "audio", class: :foreground, power_w: 0.3 },
    Task { name: "backup", class: :background, power_w: 0.1, load_percent: 10 },
  ]
}

test "two calls share a core so that a third fits, and the backup runs" with scenarios {
  input = Input { duration_s: 60, chip: chip_of(2), tasks: calls_and_backup() }
  expect_report("--every 30s", input, """
    History (s, °C, W)
      time     cpu0     cpu1     case  foreground  background  allowance
     0.000    28.00    28.00    28.00
    30.000    35.79    48.51    28.38        1.10        0.01      ample
    60.000    36.24    48.99    28.81        1.10        0.01      ample

    Tasks (s)
    task    class          ran  lost to cooling  waited for a core  moves  finished
    video   foreground  24.000            0.000              0.000      0         -
    share   foreground  24.000            0.000              0.000      0         -
    audio   foreground  60.000            0.000              0.000      0         -
    backup  background   6.000            0.000              0.000      0         -

    Cores (ticks of 1 ms)
    core   work  forced idle  natural idle  elapsed
    cpu0  60000            0             0    60000
    cpu1  54000            0          6000    60000

    Peaks (°C)
    part   peak  limit
    cpu0  36.24  75.00
    cpu1  48.99  75.00
    case  28.81  43.00

    """)
}

test "calls are packed on four cores too" with scenarios {
  tasks = [
    Task { name: "video", class: :foreground, power_w: 1.2, load_percent: 50 },
    Task { name: "share", class: :foreground, power_w: 1, load_percent: 30 },
    Task { name: "camera", class: :foreground, power_w: 0.8, load_percent: 25 },
    Task { name: "maps", class: :foreground, power_w: 1, load_percent: 20 },
    Task { name: "audio", class: :foreground, power_w: 0.2, load_percent: 90 },
    Task { name: "backup", class: :background, power_w: 0.1, load_percent: 10 },
  ]

  input = Input { duration_s: 60, chip: four_in_a_row(), tasks }
  expect_report("--every 30s", input, """
    History (s, °C, W)
      time     cpu0     cpu1     cpu2     cpu3     case  foreground  background  allowance
     0.000    28.00    28.00    28.00    28.00    28.00
    30.000    36.11    49.28    35.43    30.00    28.51        1.48        0.01      ample
    60.000    36.71    49.88    36.02    30.59    29.08        1.48        0.01      ample

    Tasks (s)
    task    class          ran  lost to cooling  waited for a core  moves  finished
    video   foreground  30.000            0.000              0.000      0         -
    share   foreground  18.000            0.000              0.000      0         -
    camera  foreground  15.000            0.000              0.000      0         -
    maps    foreground  12.000            0.000              0.000      0         -
    audio   foreground  54.000            0.000              0.000      0         -
    backup  background   6.000            0.000              0.000      0         -

    Cores (ticks of 1 ms)
    core   work  forced idle  natural idle  elapsed
    cpu0  54000            0          6000    60000
    cpu1  60000            0             0    60000
    cpu2  15000            0         45000    60000
    cpu3   6000            0         54000    60000

    Peaks (°C)
    part   peak  limit
    cpu0  36.71  75.00
    cpu1  49.88  75.00
    cpu2  36.02  75.00
    cpu3  30.59  75.00
    case  29.08  43.00

    """)
}

test "calls are packed once another starts, and the moves are counted" with scenarios {
  var input = Input { duration_s: 10, chip: chip_of(2), tasks: calls_and_backup() }
  input.tasks[2].start_s = 5
  expect_report("--every 5s", input, """
    History (s, °C, W)
      time     cpu0     cpu1     case  foreground  background  allowance
     0.000    28.00    28.00    28.00
     5.000    34.52    34.36    28.02        0.80        0.01      ample
    10.000    35.18    43.23    28.07        1.10        0.01      ample

    Tasks (s)
    task    class         ran  lost to cooling  waited for a core  moves  finished
    video   foreground  4.000            0.000              0.000      1         -
    share   foreground  4.000            0.000              0.000      0         -
    audio   foreground  5.000            0.000              0.000      0         -
    backup  background  1.000            0.000              0.000      1         -

    Cores (ticks of 1 ms)
    core  work  forced idle  natural idle  elapsed
    cpu0  7500            0          2500    10000
    cpu1  6500            0          3500    10000

    Peaks (°C)
    part   peak  limit
    cpu0  35.18  75.00
    cpu1  43.23  75.00
    case  28.07  43.00

    """)
}

test "the packing passes over a core that's too hot" with scenarios {
  var input = Input { duration_s: 1, chip: chip_of(3), tasks: calls_and_backup() }
  input.chip.cores[0] = Core { name: "cpu0", to_case_w_per_k: 0, start_c: 74.9 }
  expect_report("--every 1s", input, """
    History (s, °C, W)
     time     cpu0     cpu1     cpu2     case  foreground  background  allowance
    0.000    74.90    28.00    28.00    28.00
    1.000    74.90    29.37    31.70    28.00        1.10        0.01      ample

    Tasks (s)
    task    class         ran  lost to cooling  waited for a core  moves  finished
    video   foreground  0.400            0.000              0.000      0         -
    share   foreground  0.400            0.000              0.000      0         -
    audio   foreground  1.000            0.000              0.000      0         -
    backup  background  0.100            0.000              0.000      0         -

    Cores (ticks of 1 ms)
    core  work  forced idle  natural idle  elapsed
    cpu0     0            0          1000     1000
    cpu1  1000            0             0     1000
    cpu2   900            0           100     1000

    Peaks (°C)
    part   peak  limit
    cpu0  74.90  75.00
    cpu1  29.37  75.00
    cpu2  31.70  75.00
    case  28.00  43.00

    """)
}

test "calls stay where they were placed if no packing holds them all" with scenarios {
  tasks = [
    Task { name: "video", class: :foreground, power_w: 1, load_percent: 80 },
    Task { name: "share", class: :foreground, power_w: 1, load_percent: 80 },
    Task { name: "audio", class: :foreground, power_w: 0.3, load_percent: 30 },
    Task { name: "backup", class: :background, power_w: 0.1, load_percent: 10 },
  ]

  input = Input { duration_s: 10, chip: chip_of(2), tasks }
  expect_report("--every 10s", input, """
    History (s, °C, W)
      time     cpu0     cpu1     case  foreground  background  allowance
     0.000    28.00    28.00    28.00
    10.000    45.19    45.41    28.13        1.59        0.00      ample

    Tasks (s)
    task    class         ran  lost to cooling  waited for a core  moves  finished
    video   foreground  7.000            0.000              1.000      0         -
    share   foreground  8.000            0.000              0.000      0         -
    audio   foreground  3.000            0.000              0.000      0         -
    backup  background  0.000            0.000              1.000      0         -

    Cores (ticks of 1 ms)
    core   work  forced idle  natural idle  elapsed
    cpu0  10000            0             0    10000
    cpu1   8000            0          2000    10000

    Peaks (°C)
    part   peak  limit
    cpu0  45.19  75.00
    cpu1  45.41  75.00
    case  28.13  43.00

    """)
}

test "calls stay where they were placed if only a cleverer packing holds them all" with scenarios {
  // 50 + 30 + 20 and 40 + 30 + 30 would fit.
  tasks = [
    Task { name: "a", class: :foreground, power_w: 0.5, load_percent: 50 },
    Task { name: "b", class: :foreground, power_w: 0.3, load_percent: 40 },
    Task { name: "c", class: :foreground, power_w: 1, load_percent: 30 },
    Task { name: "d", class: :foreground, power_w: 0.3, load_percent: 30 },
    Task { name: "e", class: :foreground, power_w: 1.5, load_percent: 30 },
    Task { name: "f", class: :foreground, power_w: 1.5, load_percent: 20 },
    Task { name: "backup", class: :background, power_w: 0.1, load_percent: 10 },
  ]

  input = Input { duration_s: 10, chip: chip_of(2), tasks }
  expect_report("--every 10s", input, """
    History (s, °C, W)
      time     cpu0     cpu1     case  foreground  background  allowance
     0.000    28.00    28.00    28.00
    10.000    44.10    43.67    28.12        1.46        0.00      ample

    Tasks (s)
    task    class         ran  lost to cooling  waited for a core  moves  finished
    a       foreground  4.000            0.000              1.000      0         -
    b       foreground  4.000            0.000              0.000      0         -
    c       foreground  3.000            0.000              0.000      0         -
    d       foreground  3.000            0.000              0.000      0         -
    e       foreground  3.000            0.000              0.000      0         -
    f       foreground  2.000            0.000              0.000      0         -
    backup  background  0.000            0.000              1.000      0         -

    Cores (ticks of 1 ms)
    core   work  forced idle  natural idle  elapsed
    cpu0  10000            0             0    10000
    cpu1   9000            0          1000    10000

    Peaks (°C)
    part   peak  limit
    cpu0  44.10  75.00
    cpu1  43.67  75.00
    case  28.12  43.00

    """)
}

fn three_updates() -> List<Task> {
  [
    Task { name: "mail", class: :background, power_w: 1, load_percent: 40, work_s: 20, due_s: 55 },
    Task { name: "maps", class: :background, power_w: 1, load_percent: 40, work_s: 20, due_s: 55 },
    Task { name: "update", class: :background, power_w: 0.3, work_s: 45, due_s: 55 },
  ]
}

test "two urgent tasks share a core so that a third fits, and all are on time" with scenarios {
  input = Input { duration_s: 100, chip: chip_of(2), tasks: three_updates() }
  expect_report("--every 25s", input, """
    History (s, °C, W)
       time     cpu0     cpu1     case  foreground  background  allowance
      0.000    28.00    28.00    28.00
     25.000    35.69    48.11    28.31        0.00        1.10      ample
     50.000    31.32    48.59    28.66        0.00        1.04      ample
     75.000    28.70    28.81    28.68        0.00        0.00      ample
    100.000    28.64    28.64    28.63        0.00        0.00      ample

    Tasks (s)
    task    class          ran  lost to cooling  waited for a core  moves  finished
    mail    background  20.000            0.000              0.000      0    50.000
    maps    background  20.000            0.000              0.000      0    50.000
    update  background  45.000            0.000              0.000      0    45.000

    Deadlines (s)
    task       due  urgent from  result
    mail    55.000        0.000     met
    maps    55.000        0.000     met
    update  55.000        0.000     met

    Cores (ticks of 1 ms)
    core   work  forced idle  natural idle  elapsed
    cpu0  45000            0         55000   100000
    cpu1  40000            0         60000   100000

    Peaks (°C)
    part   peak  limit
    cpu0  36.02  75.00
    cpu1  48.59  75.00
    case  28.69  43.00

    """)
}

test "urgent tasks are packed in what a call has left" with scenarios {
  audio = Task { name: "audio", class: :foreground, power_w: 0.3, load_percent: 20 }
  input = Input { duration_s: 100, chip: chip_of(2), tasks: [audio] + three_updates() }
  expect_report("--every 25s", input, """
    History (s, °C, W)
       time     cpu0     cpu1     case  foreground  background  allowance
      0.000    28.00    28.00    28.00
     25.000    49.61    35.70    28.32        0.06        1.10      ample
     50.000    50.12    31.36    28.69        0.06        1.04      ample
     75.000    30.36    28.75    28.73        0.06        0.00      ample
    100.000    30.21    28.71    28.71        0.06        0.00      ample

    Tasks (s)
    task    class          ran  lost to cooling  waited for a core  moves  finished
    audio   foreground  20.000            0.000              0.000      0         -
    mail    background  20.000            0.000              0.000      0    50.000
    maps    background  20.000            0.000              0.000      0    50.000
    update  background  45.000            0.000              0.000      0    45.000

    Deadlines (s)
    task       due  urgent from  result
    mail    55.000        0.000     met
    maps    55.000        0.000     met
    update  55.000        0.000     met

    Cores (ticks of 1 ms)
    core   work  forced idle  natural idle  elapsed
    cpu0  60000            0         40000   100000
    cpu1  45000            0         55000   100000

    Peaks (°C)
    part   peak  limit
    cpu0  50.12  75.00
    cpu1  36.05  75.00
    case  28.74  43.00

    """)
}

test "ordinary tasks aren't packed, though they would all fit" with scenarios {
  tasks = [
    Task { name: "mail", class: :background, power_w: 1, load_percent: 40 },
    Task { name: "maps", class: :background, power_w: 1, load_percent: 40 },
    Task { name: "backup", class: :background, power_w: 0.3 },
  ]

  input = Input { duration_s: 60, chip: chip_of(2), tasks }
  expect_report("--every 30s", input, """
    History (s, °C, W)
      time     cpu0     cpu1     case  foreground  background  allowance
     0.000    28.00    28.00    28.00
    30.000    42.74    38.25    28.34        0.00        0.98      ample
    60.000    43.15    38.65    28.71        0.00        0.98      ample

    Tasks (s)
    task    class          ran  lost to cooling  waited for a core  moves  finished
    mail    background  24.000            0.000              0.000      0         -
    maps    background  24.000            0.000              0.000      0         -
    backup  background  36.000            0.000             24.000      0         -

    Cores (ticks of 1 ms)
    core   work  forced idle  natural idle  elapsed
    cpu0  60000            0             0    60000
    cpu1  24000            0         36000    60000

    Peaks (°C)
    part   peak  limit
    cpu0  43.15  75.00
    cpu1  38.65  75.00
    case  28.71  43.00

    """)
}
