// Runs `axes log`.
import cli
import io
import system { Stdout }
import unix { Stderr }
import ../account
import ../groups { Group }
import ../log
import ./input { BadInput, has_codes, read_conversion }
import ./output { announce, has_warned, listing, write_lines, write_to_stderr }

fn read_group(text: Str) -> Group {
  Group.parse(text) catch error { fail BadInput { message: "\"{text}\": {error.message()}" } }
}

// Nothing is printed until every row has converted, so that half a log can't pass for the whole.
pub fn convert_log(from: Str, to: Str, file: cli.FileOrDash, group_texts: [Text], is_quiet: Bool) {
  // Nothing is printed until standard error has taken the whole account, for this log's conversion.
  // A quiet run owes only the change of handedness.
  claim before Stdout.write(_) {
    any log.convert(used, _, _) returned converted {
      if is_quiet {
        has_warned(used)
      } else {
        any account.of_log(told, tallies, left_alone) returned lines {
          told == used
            and tallies == converted.tallies
            and left_alone == converted.left_alone
            and any Stderr.write(bytes) returned :done { bytes == listing(lines) }
        }
      }
    }
  }

  claim before log.convert(used, _, _) { has_codes(used, from, to) }
  claim if fails { Stdout.write never called }

  // The output is the whole converted log, and nothing else.
  claim if succeeds {
    any log.convert(_, _, _) returned converted {
      io.printed() == converted.lines.flat_map(line => line)
    }
  }

  conversion = read_conversion(from, to)
  groups = group_texts.map(text => read_group(text))
  input = io.reader_or_stdin(file.path()).read_all() catch error {
    fail BadInput { message: "{error}" }
  }

  converted = log.convert(conversion, input, groups) catch error {
    fail BadInput { message: error.message }
  }

  announce(conversion, is_quiet, () => {
    write_to_stderr(account.of_log(conversion, converted.tallies, converted.left_alone))
  })

  write_lines(converted.lines)
}
