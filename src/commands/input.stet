// Reads the codes and rows that more than one command takes.
import cli
import io
import ../convention { Convention }
import ../conversion { Conversion, OneLengthUnit, RotationError }
import ../lines { LineError, find_row }
import ../rows { RowError }

// The user gave something that can't be used.
pub data BadInput { message: Text }

pub fn read_code(code: Str) -> Convention {
  Convention.parse(code) catch error { fail BadInput { message: "\"{code}\": {error.message()}" } }
}

pub spec fn has_codes(conversion: Conversion, from: Str, to: Str) -> Bool {
  Convention.parse(from) returns old_code
    and conversion.from == old_code
    and Convention.parse(to) returns new_code
    and conversion.to == new_code
}

pub fn read_conversion(from: Str, to: Str) -> Conversion {
  Conversion.new(read_code(from), read_code(to)) catch OneLengthUnit(_) {
    fail BadInput { message: "give a length unit in both codes, or in neither" }
  }
}

// Calls `handle` for each line that has numbers on it, and adds the line's number to its failure.
pub fn each_row(file: cli.FileOrDash, handle: fn(Str) fails RowError | RotationError) {
  var line_number = 0
  io.reader_or_stdin(file.path()).each_line(line => {
    line_number += 1
    if find_row(line) is some(row) { handle(row) }
  }) catch error {
    message = match error {
      LineError(problem) => "line {line_number}: {problem.message()}"
      RowError(problem) => "line {line_number}: {problem.message()}"
      RotationError(problem) => "line {line_number}: {problem.message()}"
      io.Error(problem) => "{problem}"
    }

    fail BadInput { message }
  }
}
