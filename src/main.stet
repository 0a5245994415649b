import cli
import io
import system
import ./report
import ./scenario
import ./simulation

// Simulates workstations that share their jobs, and reports how each job fared.
data Options {
  file: cli.File?,  // the scenario, or else standard input
  seed: Int = 1,    // chooses which messages the network loses, delays and repeats
}

Options is cli.Cli { file as "SCENARIO" }

fn report_error(exit_code: u8, message: Str) -> u8 {
  io.report(exit_code, "away: {system.unquoted_line(message)}")
}

fn main() -> u8 {
  options = cli.read<Options>("away") catch e { return cli.report(e) }
  bytes = io.reader_or_stdin(options.file?.path()).read_all() catch e {
    return report_error(2, "{e}")
  }

  text = bytes.utf8() else return report_error(1, "the scenario isn't UTF-8")
  club = scenario.parse(text) catch mistake {
    return report_error(1, "line {mistake.line_number}: {mistake.message}")
  }

  run = simulation.run(club, :share_jobs, options.seed)
  baseline = simulation.run(club, :stay_home, options.seed)
  output = report.write(club, run, baseline)
  io.with_stdout(add => add(output)) catch e {
    return report_error(3, "the report is incomplete: {e}")
  }

  0
}
