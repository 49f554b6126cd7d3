// call-review [--json] RUBRIC CALL
// call-review --summary [--json] [--min-calls N] RUBRIC CALL...
//
// Reads the files, and prints the library's report on the call, or its summary of all the calls.
import cli
import io
import system
import ./calls { Call }
import ./input
import ./reports { Report }
import ./rubrics { Rubric }
import ./scoring
import ./summaries { MinCalls, Summary }

// Scores a tagged call against a rubric. Both are JSON files.
data Options {
  rubric: cli.File,
  calls: Files,
  json: Bool,            // print the report as JSON
  summary: Bool,         // score each person over one or more calls
  min_calls: MinCalls?,  // with --summary, the fewest scored calls that earn a band (default 1)
}
  where summary or calls.size == 1, "too many arguments for RUBRIC CALL: expected 2",
    summary or min_calls is none, "--min-calls needs --summary"

type Files = List<cli.File> where it.size > 0

Options is cli.Cli {
  rubric as "RUBRIC", calls as "CALL", min_calls as "--min-calls N"
}

// The ways that a run can fail. Each one holds the message for the user.
type Failure = refused(Text) | read_failed(Text) | write_failed(Text)

// All that's wrong with a summary's files, in the order in which they were given.
data BadFiles { failures: List<Failure> }

fn read(file: cli.File) -> List<u8> {
  io.read(file.path()) catch e { fail Failure.read_failed(e.unquoted()) }
}

fn parse_rubric(file: cli.File, source: [u8]) -> Rubric {
  input.read_rubric(source) catch e { fail Failure.refused("{file.text()}: {e}") }
}

fn report_on_call(options: Options) -> Text {
  file = options.calls[0]
  rubric_source = read(options.rubric)
  call_source = read(file)
  rubric = parse_rubric(options.rubric, rubric_source)
  report = Report(rubric, input.read_call(call_source)) catch e {
    fail Failure.refused("{file.text()}: {e}")
  }

  if options.json { report.to_json() } else { report.to_text() }
}

// Without a good rubric, all but the call's tags can still be checked.
fn load_call(file: cli.File, rubric: Rubric?) -> Call {
  source = read(file)
  {
    call = input.read_call(source)
    if rubric is some(known) { scoring.check_tags(known, call) }
    call
  } catch e {
    fail Failure.refused("{file.text()}: {e}")
  }
}

// Goes on past a bad file, so that one run names them all.
fn load_month(options: Options) -> (Rubric, List<Call>) {
  var failures = List<Failure>(), month = List<Call>()
  rubric: Rubric? = parse_rubric(options.rubric, read(options.rubric)) catch failure {
    failures.push(failure)
    none
  }

  for file in options.calls {
    month.push(load_call(file, rubric)) catch failure { failures.push(failure) }
  }

  if rubric is some(good) and failures.is_empty() { return (good, month) }
  fail BadFiles { failures }
}

fn summarize(options: Options) -> Text {
  (rubric, month) = load_month(options)
  summary = Summary(rubric, month, options.min_calls else 1) catch e { fail Failure.refused("{e}") }
  if options.json { summary.to_json() } else { summary.to_text() }
}

fn run(options: Options) {
  output = if options.summary { summarize(options) } else { report_on_call(options) }
  io.with_stdout(printer => printer(output)) catch e {
    fail Failure.write_failed("the output is incomplete: {e.text()}")
  }
}

// Prints the message on standard error, with any control characters escaped, and returns the code.
fn report_error(exit_code: u8, message: Str) -> u8 {
  io.report(exit_code, "call-review: {system.unquoted_line(message)}")
}

fn Failure.report(self) -> u8 {
  match self {
    :refused(message) => report_error(1, message)
    :read_failed(message) => report_error(2, message)
    :write_failed(message) => report_error(3, message)
  }
}

// A file that can't be read outranks one that's refused.
fn BadFiles.report(self) -> u8 {
  var exit_code: u8 = 1
  for failure in @failures { exit_code = max(exit_code, failure.report()) }
  exit_code
}

fn main() -> u8 {
  options = cli.read<Options>("call-review") catch e { return cli.report(e) }
  run(options) catch e {
    return match e {
      Failure(failure) => failure.report()
      BadFiles(files) => files.report()
    }
  }

  0
}
