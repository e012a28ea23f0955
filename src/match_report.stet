// Says in plain words which conventions fit some samples.
import unicode
import ./axes { Axes, Axis }
import ./convention { Convention }
import ./matching { Fit, Sample }
import ./number { Number }
import ./swaps { Swaps }

// Samples only show how the second tool's axes lie against the first's, so some code has to stand
// in for a first tool that's unknown.
const stand_in = Convention { axes: Axes { x: :right, y: :up, z: :back } }

pub data Report { lines: List<Text>, has_fit: Bool }

fn fit_row(fit: Fit) -> List<Text> {
  (from, to) = (fit.conversion.from, fit.conversion.to)
  swaps = Swaps.for_positions(from.axes, to.axes)
  formula = Axis.all.map(axis => {
    source = swaps.source(axis)
    "{if source.is_flipped { "-" } else { "+" }}{source.axis.name}"
  })

  hand = if from.axes.hand() == to.axes.hand() { "same" } else { "CHANGES" }
  [from.code(), to.code(), formula.join(" "), hand, "{fit.worst_miss.rounded(3)}"]
}

fn fit_table(fits: [Fit]) -> List<Text> {
  heading: List<Text> = ["first", "second", "second's x y z", "handedness", "worst miss"]
  unicode.format_table([heading] + fits.map(fit => fit_row(fit)), [])
    .lines()
    .map(line => "  {line}")
}

fn stand_in_lines(known: Convention?) -> List<Text> {
  if known is not none { return [] }
  [
    "The first tool is taken to be {stand_in.code()}. If it isn't, give its code with --first.",
    "That changes the codes, but not the swaps or whether the handedness changes.",
  ]
}

pub fn of_samples(samples: [Sample], known: Convention?, given_tolerance: Number?) -> Report {
  first = known else stand_in
  tolerance = given_tolerance else matching.default_tolerance(samples)
  var fits =
    matching.fitting(first, samples, tolerance).map(conversion => Fit.of(conversion, samples))
  fits.sort_with((a, b) => not b.worst_miss.is_at_most(a.worst_miss))

  question =
    "{samples.size.with_noun("sample", "samples")} to within {tolerance}, in the first tool's unit"
  lines: List<Text> = match fits.size {
    0 => ["No convention fits {question}. The nearest is:"]
      + fit_table([matching.nearest(first, samples)])
      + ["Check that the two tools share an origin, or raise --tolerance."]
    1 => ["1 convention fits {question}:"] + fit_table(fits)
    else => ["{fits.size} conventions fit {question}:"]
      + fit_table(fits)
      + ["To tell them apart, add a sample whose three coordinates are large, and differ in size."]
  }

  Report { lines: lines + stand_in_lines(known), has_fit: not fits.is_empty() }
}
