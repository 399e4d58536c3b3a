// Air that changes during a run.
import server/scenarios
import ./inputs { AirChange, Input, Task, chip_of, four_in_a_row }
import ../main { expect_mistake, expect_report }

test "a call that's carried out into the yard loses time only once the case has warmed"
    with scenarios {
  tasks = [
    Task { name: "video", class: :foreground, power_w: 2.6, load_percent: 80 },
    Task { name: "audio", class: :foreground, power_w: 0.6, load_percent: 20 },
  ]

  air_changes = [AirChange { at_s: 600, air_c: 35 }, AirChange { at_s: 1500, air_c: 22 }]
  input = Input { duration_s: 1800, air_c: 22, air_changes, chip: four_in_a_row(), tasks }
  expect_report("--every 150s", input, """
    History (s, °C, W)
        time     cpu0     cpu1     cpu2     cpu3     case      air  foreground  background  allowance
       0.000    22.00    22.00    22.00    22.00    22.00    22.00
     150.000    69.28    35.09    27.29    25.99    25.77    22.00        2.20        0.00      ample
     300.000    72.00    37.80    30.00    28.71    28.45    22.00        2.20        0.00      ample
     450.000    73.85    39.66    31.86    30.56    30.28    22.00        2.20        0.00      ample
     600.000    33.02    35.21    38.84    73.91    31.53    22.00        2.20        0.00      ample
     750.000    38.03    44.83    73.89    43.72    36.50    35.00        2.20        0.00      ample
     900.000    57.25    67.00    46.02    43.96    39.90    35.00        2.20        0.00      ample
    1050.000    45.63    49.13    74.58    54.29    42.22    35.00        2.20        0.00      ample
    1200.000    43.47    45.82    47.84    70.01    42.90    35.00        1.69        0.00       1.43
    1350.000    43.47    45.82    47.84    70.01    42.90    35.00        1.42        0.00       1.44
    1500.000    43.47    45.82    47.84    70.02    42.90    35.00        1.42        0.00       1.43
    1650.000    44.22    46.59    68.66    56.26    40.11    22.00        2.20        0.00      ample
    1800.000    48.52    42.45    44.02    73.19    38.24    22.00        2.20        0.00      ample

    Tasks (s)
    task   class            ran  lost to cooling  waited for a core  moves  finished
    video  foreground  1320.979          119.021              0.000    104         -
    audio  foreground   360.000            0.000              0.000      6         -

    Cores (ticks of 1 ms)
    core    work  forced idle  natural idle  elapsed
    cpu0  679400            0       1120600  1800000
    cpu1  368480            0       1431520  1800000
    cpu2  233480            0       1566520  1800000
    cpu3  399619       119021       1281360  1800000

    Peaks (°C)
    part   peak  limit
    cpu0  75.00  75.00
    cpu1  75.00  75.00
    cpu2  75.00  75.00
    cpu3  75.00  75.00
    case  42.90  43.00

    """)
}

test "an idle phone follows the air, and changes from the end of the run on never come"
    with scenarios {
  air_changes = [
    AirChange { at_s: 120, air_c: 30 },
    AirChange { at_s: 360, air_c: -5.5 },
    AirChange { at_s: 600, air_c: 10 },
    AirChange { at_s: 900, air_c: 12 },
  ]
  input = Input { duration_s: 600, air_c: 20, air_changes, chip: chip_of(1) }
  expect_report("--every 120s", input, """
    History (s, °C, W)
       time     cpu0     case      air  foreground  background  allowance
      0.000    20.00    20.00    20.00
    120.000    20.00    20.00    20.00        0.00        0.00      ample
    240.000    22.55    22.65    30.00        0.00        0.00      ample
    360.000    24.52    24.60    30.00        0.00        0.00      ample
    480.000    16.91    16.62    -5.50        0.00        0.00      ample
    600.000    10.98    10.76    -5.50        0.00        0.00      ample

    Tasks (s)
    task  class  ran  lost to cooling  waited for a core  moves  finished

    Cores (ticks of 1 ms)
    core  work  forced idle  natural idle  elapsed
    cpu0     0            0        600000   600000

    Peaks (°C)
    part   peak  limit
    cpu0  24.53  75.00
    case  24.60  43.00

    """)
}

test "a phone that's brought in from air over its limit works once it has cooled" with scenarios {
  tasks = [Task { name: "call", class: :foreground, power_w: 1, load_percent: 50 }]
  air_changes = [AirChange { at_s: 60, air_c: 22 }]
  input = Input { duration_s: 300, air_c: 45, air_changes, chip: chip_of(1), tasks }
  expect_report("--every 30s", input, """
    History (s, °C, W)
       time     cpu0     case      air  foreground  background  allowance
      0.000    45.00    45.00    45.00
     30.000    45.00    45.00    45.00        0.00        0.00       0.00
     60.000    45.00    45.00    45.00        0.00        0.00       0.00
     90.000    43.57    43.30    22.00        0.00        0.00       0.00
    120.000    54.49    41.85    22.00        0.41        0.00      ample
    150.000    53.30    40.59    22.00        0.50        0.00      ample
    180.000    52.11    39.42    22.00        0.50        0.00      ample
    210.000    51.01    38.34    22.00        0.50        0.00      ample
    240.000    50.00    37.33    22.00        0.50        0.00      ample
    270.000    49.05    36.40    22.00        0.50        0.00      ample
    300.000    48.18    35.54    22.00        0.50        0.00      ample

    Tasks (s)
    task  class           ran  lost to cooling  waited for a core  moves  finished
    call  foreground  102.250           47.750              0.000      0         -

    Cores (ticks of 1 ms)
    core    work  forced idle  natural idle  elapsed
    cpu0  102250        47750        150000   300000

    Peaks (°C)
    part   peak  limit
    cpu0  54.56  75.00
    case  45.00  43.00  over the limit

    """)
}

fn call_in(air_changes: List<AirChange>) -> Input {
  call = Task { name: "call", class: :foreground, power_w: 1 }
  Input { duration_s: 60, air_changes, chip: chip_of(1), tasks: [call] }
}

test "two air changes at one time are a mistake" with scenarios {
  input = call_in([AirChange { at_s: 30, air_c: 30 }, AirChange { at_s: 30, air_c: 25 }])
  expect_mistake(input, "air_changes[1].at_s must be after the one before")
}

test "an air change inside an interval is a mistake" with scenarios {
  input = call_in([AirChange { at_s: 30.05, air_c: 30 }])
  expect_mistake(input, "air_changes[0].at_s must be a whole number of 100 ms intervals")
}

test "a change to air at the case's limit is a mistake" with scenarios {
  input = call_in([AirChange { at_s: 30, air_c: 43 }])
  expect_mistake(input, "air_changes[0].air_c must be below case.limit_c")
}
