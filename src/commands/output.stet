// Prints the commands' results, and what has to be said before them.
import io
import system { Stdout }
import unix { Stderr }
import ../account
import ../axes { determinant }
import ../conversion { Conversion }

// Something that the user has to be told couldn't be written.
pub data LostOutput { what: Text }

pub spec fn listing(lines: [Text]) -> [u8] { lines.flat_map(line => "{line}\n".bytes) }

pub fn print_lines(lines: [Text]) {
  claim io.printed() == listing(lines)

  for line in lines { Console.print(line) }
}

// These lines have their own endings, and needn't be UTF-8.
pub fn write_lines(lines: [List<u8>]) {
  claim io.printed() == lines.flat_map(line => line)

  for line in lines { Stdout.write(line) }
}

// Writes an account, or the one line of it that a quiet run keeps.
pub fn write_to_stderr(lines: [Text]) {
  bytes = lines.flat_map(line => "{line}\n".into_bytes())
  :done = Stderr.write(bytes) else fail LostOutput { what: "the account" }
}

// If one set of axes is a mirror image of the other, standard error has taken a line that says so.
pub spec fn has_warned(conversion: Conversion) -> Bool {
  determinant(conversion.from.axes) == determinant(conversion.to.axes)
    or any Stderr.write(bytes) returned :done { bytes == listing(["Handedness CHANGES."]) }
}

// Says what the user has to know before any result. That's the whole account, unless the run is
// quiet. Then it's just any change of handedness, which is always reported.
pub fn announce(conversion: Conversion, is_quiet: Bool, give_account: fn() fails LostOutput) {
  if not is_quiet {
    give_account()
  } else if account.handedness_warning(conversion) is some(warning) {
    write_to_stderr([warning])
  }
}
