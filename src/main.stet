// Runs a command and chooses the exit code. Only this module and commands/ read input or print.
import cli
import io
import system { Stdout }
import ./commands/arguments { Command, read_command }
import ./commands/convert_command { convert }
import ./commands/explain_command { explain_code }
import ./commands/input { BadInput }
import ./commands/log_command { convert_log }
import ./commands/match_command { match_samples }
import ./commands/output { LostOutput }

// Returns the exit code.
fn run(command: Command) -> u8 {
  // The runtime only reports lost output if the exit code is 0, so any other has to look for it.
  claim if succeeds and result != 0 { last Stdout.flush returned :done }

  match command {
    :explain(code) => explain_code(code)
    :convert(from, to, options) => convert(from, to, options)
    :log(from, to, file, groups, options) => convert_log(from, to, file, groups, options.quiet)
    :match(file, options) => if not match_samples(file, options) {
      :done = Stdout.flush() else fail LostOutput { what: "the report" }
      return 1
    }
  }

  0
}

fn main() -> u8 {
  command = read_command() catch error { return cli.report(error) }
  run(command) catch error {
    match error {
      BadInput(input) => io.report(2, "axes: {system.unquoted_line(input.message)}")
      LostOutput(lost) =>
        io.report(101, "axes: {system.unquoted_line(lost.what)} couldn't be written")
    }
  }
}
