// warncheck MANUAL
//
// Exits with 0 if every procedure passes, 1 if any fails, 2 if the manual can't be checked, and 3
// if the report was lost.
import cli
import io
import system
import ../coverage
import ../report
import ../source

// Checks that every path through a manual's procedures warns of each hazard in time.
data Options {
  manual: cli.File,  // the manual, in JSON
}

Options is cli.Cli { manual as "MANUAL" }

fn main() -> u8 {
  // Unless it was only asked for help, 0 and 1 are the truth about the file that was named, and
  // come with the whole report on that file and nothing else.
  claim if result <= 1 {
    cli.read<Options> failed _ or any cli.read<Options>(_, _, _, _, _) returned options {
      any io.read_text(path, _) returned text {
        path == options.manual.path() and any source.read_manual(json) returned manual {
          json == text
            and (result == 0) == coverage.is_safe_for_all(manual)
            and io.printed() == report.render(manual, coverage.check(manual))
        }
      }
    }
  }

  options = cli.read<Options>("warncheck") catch e { return cli.report(e) }
  text = io.read_text(options.manual.path()) catch e { return io.report(2, "warncheck: {e}") }
  manual = source.read_manual(text) catch e {
    for problem in e.problems { Log.line("warncheck: {system.unquoted_line(problem)}") }
    return 2
  }

  verdicts = coverage.check(manual)
  io.write_stdout(report.render(manual, verdicts)) catch e {
    return io.report(3, "warncheck: the report is incomplete: {e}")
  }

  if verdicts.all(verdict => verdict.findings.is_empty()) { 0 } else { 1 }
}
