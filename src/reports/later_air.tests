// Leaving room for warmer air that's still to come.
import server/scenarios
import ./inputs { AirChange, Case, Input, Task, chip_of }
import ../main { expect_report }

// A core that holds much heat, in air that's about to warm to 0.1 °C under the case's limit.
fn slow_phone(tasks: [Task]) -> Input {
  Input {
    duration_s: 2400,
    air_c: 22,
    air_changes: [AirChange { at_s: 1200, air_c: 42.9 }],
    case: Case { capacity_j_per_k: 20, to_air_w_per_k: 0.5 },
    chip: chip_of(1, capacity_j_per_k: 5),
    tasks,
  }
}

test "a backup that a call's ceiling puts off leaves room, and the call doesn't" with scenarios {
  input = slow_phone([
    Task {
      name: "call",
      class: :foreground,
      power_w: 2,
      load_percent: 60,
      until_s: 900,
      ceiling_c: 30,
    },
    Task { name: "backup", class: :background, power_w: 2, work_s: 300 },
  ])

  expect_report("--every 300s", input, """
    History (s, °C, W)
        time     cpu0     case      air  foreground  background  allowance  ceiling
       0.000    22.00    22.00    22.00
     300.000    52.27    24.18    22.00        1.20        0.18      ample    30.00
     600.000    54.15    24.37    22.00        1.20        0.00      ample    30.00
     900.000    54.37    24.39    22.00        1.20        0.00      ample    30.00
    1200.000    43.30    23.58    22.00        0.00        0.64      ample        -
    1500.000    43.24    42.92    42.90        0.00        0.11       0.02        -
    1800.000    43.23    42.92    42.90        0.00        0.01       0.02        -
    2100.000    43.23    42.92    42.90        0.00        0.01       0.02        -
    2400.000    43.23    42.92    42.90        0.00        0.01       0.02        -

    Tasks (s)
    task    class           ran  lost to cooling  waited for a core  moves  finished
    call    foreground  540.000            0.000              0.000      0         -
    backup  background  144.683         1715.317            540.000      0        no

    Cores (ticks of 1 ms)
    core    work  forced idle  natural idle  elapsed
    cpu0  684683      1715317             0  2400000

    Peaks (°C)
    part   peak  limit
    cpu0  54.37  75.00
    case  42.92  43.00

    Room for later air was left by ordinary work.

    """)
}

test "an urgent update that starts after a call leaves room, and the call doesn't" with scenarios {
  input = slow_phone([
    Task { name: "call", class: :foreground, power_w: 2, load_percent: 60, until_s: 900 },
    Task { name: "update", class: :background, power_w: 2, start_s: 900, work_s: 300, due_s: 1400 },
  ])

  expect_report("--every 300s", input, """
    History (s, °C, W)
        time     cpu0     case      air  foreground  background  allowance
       0.000    22.00    22.00    22.00
     300.000    50.69    24.02    22.00        1.20        0.00      ample
     600.000    53.97    24.35    22.00        1.20        0.00      ample
     900.000    54.35    24.39    22.00        1.20        0.00      ample
    1200.000    43.30    23.58    22.00        0.00        0.64      ample
    1500.000    43.24    42.92    42.90        0.00        0.11       0.02
    1800.000    43.23    42.92    42.90        0.00        0.01       0.02
    2100.000    43.23    42.92    42.90        0.00        0.01       0.02
    2400.000    43.23    42.92    42.90        0.00        0.01       0.02

    Tasks (s)
    task    class           ran  lost to cooling  waited for a core  moves  finished
    call    foreground  540.000            0.000              0.000      0         -
    update  background  117.278         1382.722              0.000      0        no

    Deadlines (s)
    task         due  urgent from  result
    update  1400.000      900.000  missed

    Cores (ticks of 1 ms)
    core    work  forced idle  natural idle  elapsed
    cpu0  657278      1382722        360000  2400000

    Peaks (°C)
    part   peak  limit
    cpu0  54.35  75.00
    case  42.92  43.00

    Room for later air was left by background work.

    """)
}

test "calls that would overheat the phone by themselves leave room" with scenarios {
  input = Input {
    duration_s: 600,
    air_c: 22,
    air_changes: [AirChange { at_s: 300, air_c: 42.9 }],
    case: Case { capacity_j_per_k: 20, to_air_w_per_k: 1 },
    chip: chip_of(4, capacity_j_per_k: 2),
    tasks: List.filled_by(4, at => Task { name: "t{at}", class: :foreground, power_w: 3 }),
  }

  expect_report("--every 100s", input, """
    History (s, °C, W)
       time     cpu0     cpu1     cpu2     cpu3     case      air  foreground  background  allowance
      0.000    22.00    22.00    22.00    22.00    22.00    22.00
    100.000    43.14    43.15    43.14    43.16    24.89    22.00        4.46        0.00       2.93
    200.000    43.14    43.15    43.17    43.15    24.90    22.00        2.92        0.00       2.93
    300.000    43.14    43.15    43.15    43.16    24.90    22.00        2.92        0.00       2.92
    400.000    43.15    43.14    43.16    43.15    42.88    42.90        0.53        0.00       0.07
    500.000    43.10    43.11    43.11    43.11    42.93    42.90        0.03        0.00       0.03
    600.000    43.11    43.10    43.10    43.11    42.93    42.90        0.03        0.00       0.05

    Tasks (s)
    task  class          ran  lost to cooling  waited for a core  moves  finished
    t0    foreground  90.693          509.307              0.000      0         -
    t1    foreground  90.690          509.310              0.000      0         -
    t2    foreground  90.708          509.292              0.000      0         -
    t3    foreground  90.713          509.287              0.000      0         -

    Cores (ticks of 1 ms)
    core   work  forced idle  natural idle  elapsed
    cpu0  90693       509307             0   600000
    cpu1  90690       509310             0   600000
    cpu2  90708       509292             0   600000
    cpu3  90713       509287             0   600000

    Peaks (°C)
    part   peak  limit
    cpu0  43.15  75.00
    cpu1  43.16  75.00
    cpu2  43.17  75.00
    cpu3  43.17  75.00
    case  42.93  43.00

    Room for later air was left by all work.

    """)
}

test "an update that a ceiling puts off may have to leave room, and be late" with scenarios {
  input = slow_phone([
    Task {
      name: "call",
      class: :foreground,
      power_w: 2,
      load_percent: 60,
      until_s: 900,
      ceiling_c: 30,
    },
    Task { name: "backup", class: :background, power_w: 2, work_s: 300, due_s: 1450 },
  ])

  expect_report("--every 300s", input, """
    History (s, °C, W)
        time     cpu0     case      air  foreground  background  allowance  ceiling
       0.000    22.00    22.00    22.00
     300.000    52.27    24.18    22.00        1.20        0.18      ample    30.00
     600.000    54.15    24.37    22.00        1.20        0.00      ample    30.00
     900.000    54.37    24.39    22.00        1.20        0.00      ample    30.00
    1200.000    43.30    23.58    22.00        0.00        0.64      ample        -
    1500.000    43.24    42.92    42.90        0.00        0.11       0.02        -
    1800.000    43.23    42.92    42.90        0.00        0.01       0.02        -
    2100.000    43.23    42.92    42.90        0.00        0.01       0.02        -
    2400.000    43.23    42.92    42.90        0.00        0.01       0.02        -

    Tasks (s)
    task    class           ran  lost to cooling  waited for a core  moves  finished
    call    foreground  540.000            0.000              0.000      0         -
    backup  background  144.683         1715.317            540.000      0        no

    Deadlines (s)
    task         due  urgent from  result
    backup  1450.000      904.800  missed

    Cores (ticks of 1 ms)
    core    work  forced idle  natural idle  elapsed
    cpu0  684683      1715317             0  2400000

    Peaks (°C)
    part   peak  limit
    cpu0  54.37  75.00
    case  42.92  43.00

    Room for later air was left by background work.

    """)
}
