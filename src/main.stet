// The command line. Only this module reads input or prints.
import cli
import io
import system
import ./convention { Convention }
import ./explain

// Explains and converts axis conventions. A code such as RUB:m:yxz:deg says that x, y and z point
// right, up and back, and then gives the length unit, the rotation order and the angle unit.
type Command =
  | explain(code: Text)  // say what a code means

Command is cli.Cli

// The user gave something that can't be used.
type BadInput { message: Text }

fn read_code(code: Str) -> Convention {
  Convention.parse(code) catch error { fail BadInput { message: "\"{code}\": {error.message()}" } }
}

fn print_lines(lines: [Text]) {
  for line in lines { Console.print(line) }
}

fn run(command: Command) {
  match command {
    :explain(code) => print_lines(explain.explanation(read_code(code)))
  }
}

fn main() -> u8 {
  command = cli.read<Command>("axes") catch error { return cli.report(error) }
  run(command) catch error {
    return io.report(2, "axes: {system.unquoted_line(error.message)}")
  }

  0
}
