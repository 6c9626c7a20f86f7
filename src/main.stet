// openings SEASON
//
// Reads a season's forecasts, goals and priorities, and prints a proposal for its fishing days.
import cli
import io
import system
import ./planner
import ./report
import ./season_file

// Proposes fishing days that meet the council's priorities and each run's spawning goal.
data Options {
  season: cli.FileOrDash,  // the season's JSON file, or - for standard input
}

Options is cli.Cli { season as "SEASON" }

fn read_source(file: cli.FileOrDash) -> List<u8> {
  reader = io.reader_or_stdin(file.path())
  reader.read_all()
}

fn report_error(exit_code: u8, message: Str) -> u8 {
  io.report(exit_code, "openings: {system.unquoted_line(message)}")
}

fn main() -> u8 {
  options = cli.read<Options>("openings") catch e { return cli.report(e) }
  source = read_source(options.season) catch e { return report_error(2, "{e}") }
  season = season_file.parse(source) catch e { return report_error(1, e.message) }
  output = report.write(season, planner.propose(season))
  io.with_stdout(add => add(output)) catch e {
    return report_error(3, "the output is incomplete: {e}")
  }

  0
}
