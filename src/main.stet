// The command line. Only this module reads input or prints.
import cli
import io
import system
import ./account
import ./convention { Convention }
import ./conversion { Conversion, OneLengthUnit }
import ./explain
import ./rows
import ./swaps { Triple }

// Explains and converts axis conventions. A code such as RUB:m:yxz:deg says that x, y and z point
// right, up and back, and then gives the length unit, the rotation order and the angle unit.
type Command =
  | explain(code: Text)                     // say what a code means
  | convert(from: Text, to: Text, Convert)  // convert poses, and account for every swap and sign

data Convert {
  position: Text?,  // a position to convert
  rotation: Text?,  // a rotation to convert, as its angles about x, y and z
}

Command is cli.Cli

Convert is cli.Cli {
  position as "-p --position X,Y,Z", rotation as "-r --rotation X,Y,Z"
}

// The user gave something that can't be used.
type BadInput { message: Text }

fn read_code(code: Str) -> Convention {
  Convention.parse(code) catch error { fail BadInput { message: "\"{code}\": {error.message()}" } }
}

fn read_triple(option: Str, text: Str) -> Triple {
  rows.parse_triple(text) catch error { fail BadInput { message: "{option}: {error.message()}" } }
}

fn print_lines(lines: [Text]) {
  for line in lines { Console.print(line) }
}

fn convert(from: Str, to: Str, options: Convert) {
  conversion = Conversion.new(read_code(from), read_code(to)) catch OneLengthUnit(_) {
    fail BadInput { message: "give a length unit in both codes, or in neither" }
  }

  var results = List<Text>()
  if options.position is some(text) {
    position = read_triple("--position", text)
    results.push("Position {position} becomes {conversion.position(position)}")
  }

  if options.rotation is some(text) {
    angles = read_triple("--rotation", text)
    converted = conversion.rotation(angles) catch error {
      fail BadInput { message: error.message() }
    }

    results.push("Rotation {angles} becomes {converted}")
  }

  print_lines(account.of_conversion(conversion))
  if not results.is_empty() { print_lines([""] + results) }
}

fn run(command: Command) {
  match command {
    :explain(code) => print_lines(explain.explanation(read_code(code)))
    :convert(from, to, options) => convert(from, to, options)
  }
}

fn main() -> u8 {
  command = cli.read<Command>("axes") catch error { return cli.report(error) }
  run(command) catch error {
    return io.report(2, "axes: {system.unquoted_line(error.message)}")
  }

  0
}
