// The command line. Only this module reads input or prints.
import cli
import io
import system { Stdout }
import unix { Stderr }
import ./account
import ./axes { determinant }
import ./commands/arguments { Command, ConvertOptions, MatchOptions, read_command }
import ./convention { Convention }
import ./conversion { Conversion, OneLengthUnit, RotationError }
import ./explain
import ./groups { Group }
import ./lines { LineError, find_row }
import ./log
import ./match_report
import ./number { Number }
import ./rows { RowError }
import ./samples { Sample }
import ./triple { Triple }

// The user gave something that can't be used.
type BadInput { message: Text }

// Something that the user has to be told couldn't be written.
type LostOutput { what: Text }

fn read_code(code: Str) -> Convention {
  Convention.parse(code) catch error { fail BadInput { message: "\"{code}\": {error.message()}" } }
}

spec fn has_codes(conversion: Conversion, from: Str, to: Str) -> Bool {
  Convention.parse(from) returns old_code
    and conversion.from == old_code
    and Convention.parse(to) returns new_code
    and conversion.to == new_code
}

fn read_conversion(from: Str, to: Str) -> Conversion {
  Conversion.new(read_code(from), read_code(to)) catch OneLengthUnit(_) {
    fail BadInput { message: "give a length unit in both codes, or in neither" }
  }
}

fn read_triple(option: Str, text: Str) -> Triple {
  rows.parse_triple(text) catch error { fail BadInput { message: "{option}: {error.message()}" } }
}

spec fn listing(lines: [Text]) -> [u8] { lines.flat_map(line => "{line}\n".bytes) }

fn print_lines(lines: [Text]) {
  claim io.printed() == listing(lines)

  for line in lines { Console.print(line) }
}

// These lines have their own endings, and needn't be UTF-8.
fn write_lines(lines: [List<u8>]) {
  claim io.printed() == lines.flat_map(line => line)

  for line in lines { Stdout.write(line) }
}

// Writes an account, or the one line of it that a quiet run keeps.
fn write_to_stderr(lines: [Text]) {
  bytes = lines.flat_map(line => "{line}\n".into_bytes())
  :done = Stderr.write(bytes) else fail LostOutput { what: "the account" }
}

// If one set of axes is a mirror image of the other, standard error has taken a line that says so.
spec fn has_warned(conversion: Conversion) -> Bool {
  determinant(conversion.from.axes) == determinant(conversion.to.axes)
    or any Stderr.write(bytes) returned :done { bytes == listing(["Handedness CHANGES."]) }
}

// Says what the user has to know before any result. That's the whole account, unless the run is
// quiet. Then it's just any change of handedness, which is always reported.
fn announce(conversion: Conversion, is_quiet: Bool, give_account: fn() fails LostOutput) {
  if not is_quiet {
    give_account()
  } else if account.handedness_warning(conversion) is some(warning) {
    write_to_stderr([warning])
  }
}

// Calls `handle` for each line that has numbers on it, and adds the line's number to its failure.
fn each_row(file: cli.FileOrDash, handle: fn(Str) fails RowError | RotationError) {
  var line_number = 0
  io.reader_or_stdin(file.path()).each_line(line => {
    line_number += 1
    if find_row(line) is some(row) { handle(row) }
  }) catch error {
    message = match error {
      LineError(problem) => "line {line_number}: {problem.message()}"
      RowError(problem) => "line {line_number}: {problem.message()}"
      RotationError(problem) => "line {line_number}: {problem.message()}"
      io.Error(problem) => "{problem}"
    }

    fail BadInput { message }
  }
}

// Nothing is printed until every row has converted, so that half a file can't pass for the whole.
fn convert_file(conversion: Conversion, file: cli.FileOrDash, is_quiet: Bool) {
  // No row is printed until standard error has taken the whole account. A quiet run owes only the
  // change of handedness.
  claim before Console.print(_) {
    if is_quiet {
      has_warned(conversion)
    } else {
      any account.of_conversion(told) returned lines {
        told == conversion and any Stderr.write(bytes) returned :done { bytes == listing(lines) }
      }
    }
  }

  claim if fails { Console.print never called }

  var converted = List<Text>()
  each_row(file, row => converted.push(conversion.pose(rows.parse_pose(row)).row_like(row)))
  announce(conversion, is_quiet, () => write_to_stderr(account.of_conversion(conversion)))
  print_lines(converted)
}

fn convert_options(conversion: Conversion, options: ConvertOptions) {
  // Unless the run is quiet, the output begins with the whole account.
  claim if succeeds and not options.quiet {
    any account.of_conversion(told) returned lines {
      told == conversion and io.printed() is some(output) and listing(lines).is_prefix_of(output)
    }
  }

  claim before Console.print(_) { not options.quiet or has_warned(conversion) }

  var results = List<Text>()
  if options.position is some(text) {
    position = read_triple("--position", text)
    results.push("Position {position} becomes {conversion.position(position)}")
  }

  if options.rotation is some(text) {
    angles = read_triple("--rotation", text)
    converted = conversion.rotation(angles) catch error {
      fail BadInput { message: error.message() }
    }

    results.push("Rotation {angles} becomes {converted}")
  }

  if options.quiet and results.is_empty() {
    fail BadInput { message: "with --quiet, give --position, --rotation or --file to convert" }
  }

  announce(conversion, options.quiet, () => {
    print_lines(account.of_conversion(conversion))
    if not results.is_empty() { print_lines([""]) }
  })

  print_lines(results)
}

fn convert(from: Str, to: Str, options: ConvertOptions) {
  // However the poses are given, there's an account or, in a quiet run, word of any change of
  // handedness. Either is for the two codes that were asked for.
  claim if succeeds { convert_file returned _ or convert_options returned _ }
  claim before account.of_conversion(told) { has_codes(told, from, to) }
  claim before convert_file(used, _, is_quiet) {
    has_codes(used, from, to) and is_quiet == options.quiet
  }

  claim before convert_options(used, passed) {
    has_codes(used, from, to) and passed.quiet == options.quiet
  }

  conversion = read_conversion(from, to)
  if options.file is some(file) {
    convert_file(conversion, file, options.quiet)
  } else {
    convert_options(conversion, options)
  }
}

fn read_group(text: Str) -> Group {
  Group.parse(text) catch error { fail BadInput { message: "\"{text}\": {error.message()}" } }
}

// Nothing is printed until every row has converted, so that half a log can't pass for the whole.
fn convert_log(from: Str, to: Str, file: cli.FileOrDash, group_texts: [Text], is_quiet: Bool) {
  // Nothing is printed until standard error has taken the whole account, for this log's conversion.
  // A quiet run owes only the change of handedness.
  claim before Stdout.write(_) {
    any log.convert(used, _, _) returned converted {
      if is_quiet {
        has_warned(used)
      } else {
        any account.of_log(told, tallies, left_alone) returned lines {
          told == used
            and tallies == converted.tallies
            and left_alone == converted.left_alone
            and any Stderr.write(bytes) returned :done { bytes == listing(lines) }
        }
      }
    }
  }

  claim before log.convert(used, _, _) { has_codes(used, from, to) }
  claim if fails { Stdout.write never called }

  // The output is the whole converted log, and nothing else.
  claim if succeeds {
    any log.convert(_, _, _) returned converted {
      io.printed() == converted.lines.flat_map(line => line)
    }
  }

  conversion = read_conversion(from, to)
  groups = group_texts.map(text => read_group(text))
  input = io.reader_or_stdin(file.path()).read_all() catch error {
    fail BadInput { message: "{error}" }
  }

  converted = log.convert(conversion, input, groups) catch error {
    fail BadInput { message: error.message }
  }

  announce(conversion, is_quiet, () => {
    write_to_stderr(account.of_log(conversion, converted.tallies, converted.left_alone))
  })

  write_lines(converted.lines)
}

fn read_tolerance(text: Str) -> Number {
  if Number.parse(text) is some(tolerance) and Number.of(0).is_at_most(tolerance) {
    return tolerance
  }

  fail BadInput { message: "--tolerance has to be a number that's 0 or more" }
}

// Returns true if any convention fits.
fn match_samples(file: cli.FileOrDash, options: MatchOptions) -> Bool {
  // The output is the whole report, and nothing else.
  claim if succeeds {
    any match_report.of_samples(_, _, _) returned report {
      io.printed() == listing(report.lines) and result == (report.outcome is :fits(_))
    }
  }

  known = options.first.map(code => read_code(code))
  tolerance = options.tolerance.map(text => read_tolerance(text))
  var samples = List<Sample>()
  each_row(file, row => {
    (first, second) = rows.parse_two_triples(row)
    samples.push(Sample { first, second })
  })

  if samples.is_empty() { fail BadInput { message: "there are no samples to match" } }

  report = match_report.of_samples(samples, known, tolerance)
  print_lines(report.lines)
  report.outcome is :fits(_)
}

// Returns the exit code.
fn run(command: Command) -> u8 {
  // The runtime only reports lost output if the exit code is 0, so any other has to look for it.
  claim if succeeds and result != 0 { last Stdout.flush returned :done }

  match command {
    :explain(code) => print_lines(explain.explanation(read_code(code)))
    :convert(from, to, options) => convert(from, to, options)
    :log(from, to, file, groups, options) => convert_log(from, to, file, groups, options.quiet)
    :match(file, options) => if not match_samples(file, options) {
      :done = Stdout.flush() else fail LostOutput { what: "the report" }
      return 1
    }
  }

  0
}

fn main() -> u8 {
  command = read_command() catch error { return cli.report(error) }
  run(command) catch error {
    match error {
      BadInput(input) => io.report(2, "axes: {system.unquoted_line(input.message)}")
      LostOutput(lost) =>
        io.report(101, "axes: {system.unquoted_line(lost.what)} couldn't be written")
    }
  }
}
