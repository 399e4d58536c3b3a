// heatbudget [FILE] [--every TIME]
//
// Exits with 1 for a mistake in the scenario, with 2 for a wrong option or input that can't be
// read, and with 3 if output was lost.
import cli
import io
import system
import ./history
import ./report
import ./scenario_file

// Schedules tasks on a simulated phone without letting it get too hot. Reads a scenario in JSON,
// and prints its temperature history and the time that each task lost to cooling.
data Options {
  file: cli.File?,     // the scenario, or else standard input
  spacing: Duration?,  // time between rows of the history, such as 30s, or else a 20th of the run
}

Options is cli.Cli { file as "FILE", spacing as "--every TIME" }

fn main() -> u8 {
  options = cli.read<Options>("heatbudget") catch e { return cli.report(e) }
  input = io.reader_or_stdin(options.file?.path()).read_all() catch e {
    return io.report(2, "heatbudget: {e}")
  }

  scenario = scenario_file.parse(input) catch e {
    return io.report(1, "heatbudget: {system.unquoted_line(e.message)}")
  }

  if options.spacing is some(time)
      and (time <= 0s or time.micros() % (scenario.interval * 1000) != 0) {
    return io.report(
      2,
      "heatbudget: --every must be one or more whole {scenario.interval} ms intervals",
    )
  }

  spacing = options.spacing?.ms() else history.default_spacing(scenario)
  io.with_stdout(add => report.write(scenario, spacing, add)) catch e {
    return io.report(3, "heatbudget: the output is incomplete: {e}")
  }

  0
}
