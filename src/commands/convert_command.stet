// Runs `axes convert`.
import cli
import io
import unix { Stderr }
import ../account
import ../conversion { Conversion }
import ../rows
import ../triple { Triple }
import ./arguments { ConvertOptions }
import ./input { BadInput, each_row, has_codes, read_conversion }
import ./output { announce, has_warned, listing, print_lines, write_to_stderr }

fn read_triple(option: Str, text: Str) -> Triple {
  rows.parse_triple(text) catch error { fail BadInput { message: "{option}: {error.message()}" } }
}

// Nothing is printed until every row has converted, so that half a file can't pass for the whole.
fn convert_file(conversion: Conversion, file: cli.FileOrDash, is_quiet: Bool) {
  // No row is printed until standard error has taken the whole account. A quiet run owes only the
  // change of handedness.
  claim before Console.print(_) {
    if is_quiet {
      has_warned(conversion)
    } else {
      any account.of_conversion(told) returned lines {
        told == conversion and any Stderr.write(bytes) returned :done { bytes == listing(lines) }
      }
    }
  }

  claim if fails { Console.print never called }

  var converted = List<Text>()
  each_row(file, row => converted.push(conversion.pose(rows.parse_pose(row)).row_like(row)))
  announce(conversion, is_quiet, () => write_to_stderr(account.of_conversion(conversion)))
  print_lines(converted)
}

fn convert_options(conversion: Conversion, options: ConvertOptions) {
  // Unless the run is quiet, the output begins with the whole account.
  claim if succeeds and not options.quiet {
    any account.of_conversion(told) returned lines {
      told == conversion and io.printed() is some(output) and listing(lines).is_prefix_of(output)
    }
  }

  claim before Console.print(_) { not options.quiet or has_warned(conversion) }

  var results = List<Text>()
  if options.position is some(text) {
    position = read_triple("--position", text)
    results.push("Position {position} becomes {conversion.position(position)}")
  }

  if options.rotation is some(text) {
    angles = read_triple("--rotation", text)
    converted = conversion.rotation(angles) catch error {
      fail BadInput { message: error.message() }
    }

    results.push("Rotation {angles} becomes {converted}")
  }

  if options.quiet and results.is_empty() {
    fail BadInput { message: "with --quiet, give --position, --rotation or --file to convert" }
  }

  announce(conversion, options.quiet, () => {
    print_lines(account.of_conversion(conversion))
    if not results.is_empty() { print_lines([""]) }
  })

  print_lines(results)
}

pub fn convert(from: Str, to: Str, options: ConvertOptions) {
  // However the poses are given, there's an account or, in a quiet run, word of any change of
  // handedness. Either is for the two codes that were asked for.
  claim if succeeds { convert_file returned _ or convert_options returned _ }
  claim before account.of_conversion(told) { has_codes(told, from, to) }
  claim before convert_file(used, _, is_quiet) {
    has_codes(used, from, to) and is_quiet == options.quiet
  }

  claim before convert_options(used, passed) {
    has_codes(used, from, to) and passed.quiet == options.quiet
  }

  conversion = read_conversion(from, to)
  if options.file is some(file) {
    convert_file(conversion, file, options.quiet)
  } else {
    convert_options(conversion, options)
  }
}
