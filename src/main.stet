// warncheck MANUAL
//
// Exits with 0 if every procedure passes, 1 if any fails, 2 if the manual can't be checked, and 3
// if the report was lost.
import cli
import io
import system
import ./coverage
import ./report
import ./source

// Checks that every path through a manual's procedures warns of each hazard in time.
data Options {
  manual: cli.File,  // the manual, in JSON
}

Options is cli.Cli { manual as "MANUAL" }

fn main() -> u8 {
  options = cli.read<Options>("warncheck") catch e { return cli.report(e) }
  text = io.read_text(options.manual.path()) catch e { return io.report(2, "warncheck: {e}") }
  manual = source.read_manual(text) catch e {
    for problem in e.problems { Log.line("warncheck: {system.unquoted_line(problem)}") }
    return 2
  }

  verdicts = coverage.check(manual)
  io.write_stdout(report.render(manual, verdicts)) catch e {
    return io.report(3, "warncheck: the report is incomplete: {e}")
  }

  if verdicts.all(verdict => verdict.findings.is_empty()) { 0 } else { 1 }
}
