// Runs `axes match`.
import cli
import io
import ../match_report
import ../number { Number }
import ../rows
import ../samples { Sample }
import ./arguments { MatchOptions }
import ./input { BadInput, each_row, read_code }
import ./output { listing, print_lines }

fn read_tolerance(text: Str) -> Number {
  if Number.parse(text) is some(tolerance) and Number.of(0).is_at_most(tolerance) {
    return tolerance
  }

  fail BadInput { message: "--tolerance has to be a number that's 0 or more" }
}

// Returns true if any convention fits.
pub fn match_samples(file: cli.FileOrDash, options: MatchOptions) -> Bool {
  // The output is the whole report, and nothing else.
  claim if succeeds {
    any match_report.of_samples(_, _, _) returned report {
      io.printed() == listing(report.lines) and result == (report.outcome is :fits(_))
    }
  }

  known = options.first.map(code => read_code(code))
  tolerance = options.tolerance.map(text => read_tolerance(text))
  var samples = List<Sample>()
  each_row(file, row => {
    (first, second) = rows.parse_two_triples(row)
    samples.push(Sample { first, second })
  })

  if samples.is_empty() { fail BadInput { message: "there are no samples to match" } }

  report = match_report.of_samples(samples, known, tolerance)
  print_lines(report.lines)
  report.outcome is :fits(_)
}
