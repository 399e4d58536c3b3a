// The table of peaks, and phones that are over a limit.
import server/scenarios
import ./inputs { Case, Core, Input, Number, Task, chip_of }
import ../main { expect_report, run_on, sealed, with_tool }

test "a phone that was too hot anyway is flagged, and does no work" with scenarios {
  with_tool(() => {
    report = run_on(Input { ..sealed(), air_c: 7 }).stdout
    expect report.contains("\ncpu      0         4000             0     4000\n")
    expect report.ends_with("\ncase  7.00   6.00  over the limit\n")
  })
}

// The rows of the report's last table, for the sealed phone with its parts linked to warm air.
fn peaks_in(air_c: Number, case_start: Number) -> List<Text> {
  var input = Input { ..sealed(), air_c }
  input.case = Case { ..input.case, to_air_w_per_k: 1, start_c: case_start }
  input.chip.cores[0] = Core { ..input.chip.cores[0], to_case_w_per_k: 0.01, start_c: 6 }
  run_on(input).stdout.lines().last_items(2).map(row => Text(row))
}

test "a peak that's over its limit by a fraction of a millikelvin is marked" with scenarios {
  // A part gains a hundredth of the difference in each interval.
  with_tool(() => {
    expect peaks_in(6, 6) == ["cpu   6.00   6.00", "case  6.00   6.00"]
    expect peaks_in(6.002, 6) == ["cpu   6.00   6.00", "case  6.00   6.00  over the limit"]
    expect peaks_in(6.002, 6.002)
      == ["cpu   6.00   6.00  over the limit", "case  6.00   6.00  over the limit"]
  })
}

test "a core that starts over its limit is marked, even in a run of no time" with scenarios {
  call = Task { name: "call", class: :foreground, power_w: 1 }
  var input = Input { duration_s: 0, chip: chip_of(2), tasks: [call] }
  input.chip.cores[1].start_c = 80
  expect_report("", input, """
    History (s, °C, W)
     time     cpu0     cpu1     case  foreground  background  allowance
    0.000    28.00    80.00    28.00

    Tasks (s)
    task  class         ran  lost to cooling  waited for a core  moves  finished
    call  foreground  0.000            0.000              0.000      0         -

    Cores (ticks of 1 ms)
    core  work  forced idle  natural idle  elapsed
    cpu0     0            0             0        0
    cpu1     0            0             0        0

    Peaks (°C)
    part   peak  limit
    cpu0  28.00  75.00
    cpu1  80.00  75.00  over the limit
    case  28.00  43.00

    """)
}
