// trace-number MODEL POLICIES
//
// Reads the two files, prints the report, and says by its exit code what it found.
import cli
import io
import scan
import system
import ./model
import ./policies
import ./report { Report }

// Follows each infinite or invalid result in a model back to the formula where the trouble began.
// Exits with 0 if all is well, 1 for trouble, 2 if it can't run, and 3 if a verdict is withheld.
data Options {
  model: cli.File,     // the named formulas
  policies: cli.File,  // a CSV table, whose first column identifies the policy
}

Options is cli.Cli { model as "MODEL", policies as "POLICIES" }

data CannotRun { message: Text }

fn read_file(file: cli.File) -> Text {
  io.read_text(file.path()) catch e { fail CannotRun { message: e.unquoted() } }
}

fn bad_model(options: Options, error: scan.ParseError) -> CannotRun {
  CannotRun { message: "{options.model.path()}:{error.line}:{error.column}: {error.message}" }
}

fn run(options: Options) -> Report {
  // All that's printed is the report on the model and the table that were read.
  claim if succeeds {
    any report.investigate(formulas, rows) returned findings {
      (any model.read returned read { identical(read, formulas) })
        and (any policies.read(_, inputs) returned read {
          identical(read, rows) and inputs == formulas.inputs
        })
        and identical(result, findings)
        and io.printed() == findings.written(formulas).bytes
    }
  }

  formulas = model.read(read_file(options.model)) catch scan.ParseError(e) {
    fail bad_model(options, e)
  }

  rows = policies.read(read_file(options.policies), formulas.inputs) catch policies.BadTable(e) {
    fail CannotRun { message: "{options.policies.path()}: {e.message}" }
  }

  findings = report.investigate(formulas, rows) catch e { fail bad_model(options, e) }
  io.with_stdout(print => print(findings.written(formulas))) catch e {
    fail CannotRun { message: "the report is incomplete: {e.unquoted()}" }
  }

  findings
}

fn exit_code(findings: Report) -> u8 {
  if findings.tally.withheld > 0 { 3 } else if findings.groups.is_empty() { 0 } else { 1 }
}

fn main() -> u8 {
  options = cli.read<Options>("trace-number") catch e { return cli.report(e) }
  findings = run(options) catch e {
    return io.report(2, "trace-number: {system.unquoted_line(e.message)}")
  }

  exit_code(findings)
}
