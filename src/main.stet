// overpaid [--json] [CASE]
//
// The command that drives the library. It reads one case, and prints what comes of it.
import cli
import io
import system
import ./case_file { Case }
import ./json_report
import ./statement

// Works out a payroll overpayment, and schedules its recovery. CASE is a JSON file, and is read
// from standard input if it's left out.
data Options {
  case: cli.File?,
  json: Bool,  // print JSON in place of a statement
}

Options is cli.Cli { case as "CASE" }

fn report_error(exit_code: u8, message: Str) -> u8 {
  io.report(exit_code, "overpaid: {system.unquoted_line(message)}")
}

fn main() -> u8 {
  options = cli.read<Options>("overpaid") catch e { return cli.report(e) }
  source = io.reader_or_stdin(options.case?.path()).read_all() catch e {
    return report_error(2, "{e}")
  }

  outcome = Case.parse(source).work_out() catch e { return report_error(1, "{e}") }
  output = if options.json { json_report.write(outcome) } else { statement.write(outcome) }
  io.with_stdout(add => add(output)) catch e {
    return report_error(3, "the output is incomplete: {e.text()}")
  }

  0
}
