// Ceilings, which keep heat back from ordinary work.
import server/scenarios
import ./inputs { AirChange, Case, Input, Task, chip_of, four_in_a_row }
import ../main { expect_mistake, expect_report }

test "a call that keeps heat back loses nothing after two backups" with scenarios {
  tasks = [
    Task {
      name: "call",
      class: :foreground,
      power_w: 3.5,
      load_percent: 90,
      start_s: 900,
      until_s: 1500,
      ceiling_c: 33,
      lead_s: 600,
    },
    Task { name: "update", class: :background, power_w: 1.8 },
    Task { name: "backup", class: :background, power_w: 1.8 },
  ]

  input = Input { duration_s: 1800, chip: four_in_a_row(), tasks }
  expect_report("--every 150s", input, """
    History (s, °C, W)
        time     cpu0     cpu1     cpu2     cpu3     case  foreground  background  allowance  ceiling
       0.000    28.00    28.00    28.00    28.00    28.00
     150.000    40.53    67.22    45.74    72.47    34.17        0.00        3.60      ample        -
     300.000    66.73    74.94    46.90    55.16    38.55        0.00        3.60      ample        -
     450.000    35.48    35.48    35.48    35.48    35.38        0.00        0.00      ample    33.00
     600.000    33.11    33.11    33.11    33.11    33.04        0.00        0.00      ample    33.00
     750.000    34.55    41.15    35.84    42.43    32.94        0.00        0.87      ample    33.00
     900.000    34.55    41.16    35.84    42.41    32.94        0.00        0.89      ample    33.00
    1050.000    50.63    46.46    65.27    63.19    36.81        3.15        0.00      ample    33.00
    1200.000    61.77    66.90    56.67    51.36    39.56        3.15        0.00      ample    33.00
    1350.000    61.99    68.81    59.41    54.12    41.44        3.15        0.00      ample    33.00
    1500.000    72.33    64.95    58.21    54.05    42.73        3.15        0.00      ample    33.00
    1650.000    47.65    67.42    51.52    71.32    42.81        0.00        2.69       2.67        -
    1800.000    47.65    67.42    51.52    71.32    42.81        0.00        2.67       2.67        -

    Tasks (s)
    task    class           ran  lost to cooling  waited for a core  moves  finished
    call    foreground  540.000            0.000              0.000    248         -
    update  background  596.397         1203.603              0.000      9         -
    backup  background  596.321         1203.679              0.000      0         -

    Cores (ticks of 1 ms)
    core    work  forced idle  natural idle  elapsed
    cpu0  241170       154800       1404030  1800000
    cpu1  731951      1052679         15370  1800000
    cpu2  135270       149600       1515130  1800000
    cpu3  624327      1050203        125470  1800000

    Peaks (°C)
    part   peak  limit
    cpu0  75.00  75.00
    cpu1  74.99  75.00
    cpu2  75.00  75.00
    cpu3  75.00  75.00
    case  42.81  43.00

    """)
}

test "the lowest ceiling counts, until its task stops or finishes" with scenarios {
  tasks = [
    Task {
      name: "briefing",
      class: :foreground,
      power_w: 1,
      load_percent: 50,
      start_s: 50,
      work_s: 10,
      ceiling_c: 31,
      lead_s: 20,
    },
    Task {
      name: "chat",
      class: :foreground,
      power_w: 0.4,
      load_percent: 50,
      start_s: 60,
      until_s: 100,
      ceiling_c: 38,
    },
    Task { name: "backup", class: :background, power_w: 1.5 },
  ]

  case = Case { capacity_j_per_k: 7, ceiling_c: 33 }
  input = Input { duration_s: 120, case, chip: chip_of(2), tasks }
  expect_report("--every 10s", input, """
    History (s, °C, W)
       time     cpu0     cpu1     case  foreground  background  allowance  ceiling
      0.000    28.00    28.00    28.00
     10.000    61.05    28.53    29.07        0.00        1.50      ample    33.00
     20.000    66.69    29.86    30.55        0.00        1.50      ample    33.00
     30.000    68.58    31.19    31.77        0.00        1.50      ample    33.00
     40.000    36.70    31.75    31.67        0.00        0.00      ample    31.00
     50.000    31.94    31.29    30.97        0.00        0.00      ample    31.00
     60.000    30.91    41.66    30.70        0.50        0.00      ample    31.00
     70.000    35.12    43.06    30.83        0.70        0.00      ample    31.00
     80.000    36.21    65.45    31.76        0.20        1.50      ample    33.00
     90.000    37.10    50.08    32.36        0.20        0.68      ample    33.00
    100.000    37.37    47.71    32.42        0.20        0.60      ample    33.00
    110.000    33.08    51.78    32.43        0.00        0.80      ample    33.00
    120.000    32.52    52.33    32.43        0.00        0.80      ample    33.00

    Tasks (s)
    task      class          ran  lost to cooling  waited for a core  moves  finished
    briefing  foreground  10.000            0.000              0.000      0    70.000
    chat      foreground  20.000            0.000              0.000      0         -
    backup    background  59.175           55.825              5.000      1         -

    Cores (ticks of 1 ms)
    core   work  forced idle  natural idle  elapsed
    cpu0  50000        35000         35000   120000
    cpu1  39175        20825         60000   120000

    Peaks (°C)
    part   peak  limit
    cpu0  68.58  75.00
    cpu1  66.22  75.00
    case  32.43  43.00

    """)
}

test "a ceiling stops ordinary work only while the air in force is at or above it" with scenarios {
  tasks = [
    Task { name: "backup", class: :background, power_w: 1, work_s: 60 },
    Task { name: "update", class: :background, power_w: 1, start_s: 400, work_s: 100, due_s: 1200 },
  ]

  air_changes = [AirChange { at_s: 300, air_c: 35 }, AirChange { at_s: 600, air_c: 22 }]
  case = Case { ceiling_c: 33 }
  input = Input { duration_s: 900, air_c: 22, air_changes, case, chip: chip_of(2), tasks }
  expect_report("--every 100s", input, """
    History (s, °C, W)
       time     cpu0     cpu1     case      air  foreground  background  allowance  ceiling
      0.000    22.00    22.00    22.00    22.00
    100.000    22.74    22.73    22.72    22.00        0.00        0.60      ample    33.00
    200.000    22.57    22.57    22.56    22.00        0.00        0.00      ample    33.00
    300.000    22.44    22.44    22.43    22.00        0.00        0.00      ample    33.00
    400.000    25.14    25.14    25.27    35.00        0.00        0.00      ample    33.00
    500.000    27.37    27.37    27.46    35.00        0.00        0.00      ample    33.00
    600.000    29.09    29.09    29.16    35.00        0.00        0.00      ample    33.00
    700.000    53.76    28.76    28.75    22.00        0.00        1.00      ample    33.00
    800.000    27.35    27.35    27.28    22.00        0.00        0.00      ample    33.00
    900.000    26.14    26.14    26.09    22.00        0.00        0.00      ample    33.00

    Tasks (s)
    task    class           ran  lost to cooling  waited for a core  moves  finished
    backup  background   60.000            0.000              0.000      0    60.000
    update  background  100.000          200.000              0.000      0   700.000

    Deadlines (s)
    task         due  urgent from  result
    update  1200.000            -     met

    Cores (ticks of 1 ms)
    core    work  forced idle  natural idle  elapsed
    cpu0  160000       199400        540600   900000
    cpu1       0          600        899400   900000

    Peaks (°C)
    part   peak  limit
    cpu0  53.96  75.00
    cpu1  29.11  75.00
    case  29.16  43.00

    """)
}

test "a ceiling above the case's limit is a mistake" with scenarios {
  call = Task { name: "call", class: :foreground, power_w: 1, ceiling_c: 43.001 }
  input = Input { duration_s: 60, chip: chip_of(2), tasks: [call] }
  expect_mistake(input, "task call: ceiling_c can't be above case.limit_c")
}
