// The command line, the files and the exit codes.
import cli
import io
import scan
import system
import ./jsonc
import ./scrub
import ./sensitive

// Replaces the secrets in a commented JSON file with placeholders.
data Options {
  file: cli.FileOrDash,  // the settings, or - for standard input
  list: cli.File,        // the sensitive key names and paths, one on each line
  out: cli.File?,        // where to write the scrubbed settings, in place of standard output
  report: cli.File?,     // where to write the report, in place of standard error
}

Options is cli.Cli {
  file as "FILE", list as "-l --list LIST", out as "-o --out OUT", report as "-r --report REPORT"
}

table Cause    | exit_code: u8 {
  bad_settings | 1
  bad_request  | 2
  write_failed | 3
}

// A message never quotes the settings or the list.
data Failure { cause: Cause, message: Text }

// What's written is what `scrub` returned, so nothing is written if it fails.
claim before write_settings(_, bytes) {
  any scrub.scrub(_, _) returned made { bytes == made.settings }
}

claim before write_report(_, bytes) {
  any scrub.scrub(_, _) returned made { bytes == made.report }
}

// It's given the settings and the list that were read.
claim before scrub.scrub(settings, rules) {
  any read_settings(_) returned text { settings == text.bytes }
    and any read_rules(_) returned listed { identical(rules, listed) }
}

// Nothing else saves or prints.
claim never uses io.save_or_print except [write_settings, write_report]
claim never uses files except [io.save_or_print, io.is_same_file, io.stat, read_rules, read_input]
claim never uses Stdout except [write_settings, write_report, cli.read, cli.report]

fn run(options: Options) {
  // An output isn't written until it's known to be neither of the files that are named as inputs.
  claim before write_settings(target, _) {
    if target is some(output) {
      is_same_file(first: output, second: options.list) returned false
        and if options.file.file() is some(file) {
          is_same_file(first: output, second: file) returned false
        }
    }
  }

  claim before write_report(target, _) {
    if target is some(output) {
      is_same_file(first: output, second: options.list) returned false
        and if options.file.file() is some(file) {
          is_same_file(first: output, second: file) returned false
        }
    }
  }

  claim if succeeds { write_settings returned _ and write_report returned _ }

  refuse_overwriting(options)
  rules = read_rules(options.list)
  scrubbed = scrub_settings(read_settings(options), rules)
  write_settings(options.out, scrubbed.settings)

  // Two spellings of one new file can only be told apart now that it exists.
  refuse_overwriting(options)
  write_report(options.report, scrubbed.report)
}

fn write_settings(file: cli.File?, settings: [u8]) {
  io.save_or_print(file?.path(), add => add(settings)) catch e {
    fail Failure { cause: :write_failed, message: "can't write the settings: {e}" }
  }
}

fn write_report(file: cli.File?, report: [u8]) {
  if file is some(named) {
    io.save_or_print(named.path(), add => add(report)) catch e {
      fail Failure { cause: :write_failed, message: "can't write the report: {e}" }
    }
  } else if Stderr.write(report) is not :done {
    fail Failure { cause: :write_failed, message: "can't write the report" }
  }
}

fn refuse_overwriting(options: Options) {
  if options.out is some(out) { refuse_if_input(out, options) }
  report = options.report else return
  refuse_if_input(report, options)
  if options.out is some(out) and (out.text() == report.text() or is_same_file(out, report)) {
    fail Failure { cause: :bad_request, message: "--out and --report are the same file" }
  }
}

fn refuse_if_input(output: cli.File, options: Options) {
  if is_same_file(output, options.list)
      or (options.file.file() is some(file) and is_same_file(output, file)) {
    fail output_is_input(output)
  }
}

fn output_is_input(output: cli.File) -> Failure {
  Failure { cause: :bad_request, message: "{output.text()} is an input, so it can't be an output" }
}

fn is_same_file(first: cli.File, second: cli.File) -> Bool {
  io.is_same_file(first.path(), second.path()) catch e {
    fail Failure { cause: :bad_request, message: "{e}" }
  }
}

fn read_rules(list: cli.File) -> sensitive.Rules {
  sensitive.parse(io.read_text(list.path())) catch e {
    message = match e {
      io.Error(error) => "{error}"
      sensitive.EmptyList(_) => "{list.text()} has no key names or paths"
      sensitive.OnlyExceptions(_) => "{list.text()} has only exceptions"
      sensitive.InvalidLine(invalid) => "{list.text()}:{invalid.line}: {invalid.problem.message}"
    }

    fail Failure { cause: :bad_request, message }
  }
}

fn read_settings(options: Options) -> Text {
  bytes = read_input(options) catch io.Error(e) {
    fail Failure { cause: :bad_request, message: "{e}" }
  }

  bytes.into_text() else fail Failure { cause: :bad_settings, message: "the settings aren't UTF-8" }
}

fn read_input(options: Options) -> List<u8> {
  if options.file.path() is some(path) { return io.reader(path).read_all() }

  redirected = io.open_stdin() else return io.read_stdin()
  for output in [options.out, options.report] {
    if output is some(file)
        and io.stat(file.path()) is some(stat)
        and stat.is_same_file(redirected.stat()) {
      fail output_is_input(file)
    }
  }

  redirected.read_all()
}

fn scrub_settings(settings: Str, take rules: sensitive.Rules) -> scrub.Scrubbed {
  scrub.scrub(settings, rules) catch e {
    message = match e {
      jsonc.SyntaxError(error) => {
        position = scan.position(settings, error.offset)
        "line {position.line}, column {position.column}: {error.problem.message}"
      }
      scrub.NoPlaceholders(_) => "every style of placeholder would spell a very short secret"
    }

    fail Failure { cause: :bad_settings, message }
  }
}

fn main() -> u8 {
  options = cli.read<Options>("scrub") catch e { return cli.report(e) }
  run(options) catch failure {
    return io.report(failure.cause.exit_code, "scrub: {system.unquoted_line(failure.message)}")
  }

  0
}
