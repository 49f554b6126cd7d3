// call-review [--json] RUBRIC CALL
//
// Reads the two files, and prints the library's report on the call.
import cli
import io
import system
import ./input
import ./reports { Report }

// Scores a tagged call against a rubric. Both are JSON files.
data Options {
  rubric: cli.File,
  call: cli.File,
  json: Bool,  // print the report as JSON
}

Options is cli.Cli { rubric as "RUBRIC", call as "CALL" }

// The ways that a run can fail. Each one holds the message for the user.
type Failure = refused(Text) | read_failed(Text) | write_failed(Text)

fn read(file: cli.File) -> List<u8> {
  io.read(file.path()) catch e { fail Failure.read_failed(e.unquoted()) }
}

fn run(options: Options) {
  rubric_source = read(options.rubric)
  call_source = read(options.call)
  rubric = input.read_rubric(rubric_source) catch e {
    fail Failure.refused("{options.rubric.text()}: {e}")
  }

  report = Report(rubric, input.read_call(call_source)) catch e {
    fail Failure.refused("{options.call.text()}: {e}")
  }

  output = if options.json { report.to_json() } else { report.to_text() }
  io.with_stdout(printer => printer(output)) catch e {
    fail Failure.write_failed("the output is incomplete: {e.text()}")
  }
}

// Prints the message on standard error, with any control characters escaped, and returns the code.
fn report_error(exit_code: u8, message: Str) -> u8 {
  io.report(exit_code, "call-review: {system.unquoted_line(message)}")
}

fn main() -> u8 {
  options = cli.read<Options>("call-review") catch e { return cli.report(e) }
  run(options) catch failure {
    return match failure {
      :refused(message) => report_error(1, message)
      :read_failed(message) => report_error(2, message)
      :write_failed(message) => report_error(3, message)
    }
  }

  0
}
