// Says in plain words which conventions fit some samples.
import ./axes { Axes, Axis, determinant }
import ./convention { Convention }
import ./conversion { Conversion }
import ./matching { Measurement, Outcome, search }
import ./number { Number, is_printed }
import ./samples { Sample, default_tolerance }
import ./swaps { Swaps }

// Samples only show how the second tool's axes lie against the first's, so some code has to stand
// in for a first tool that's unknown.
const stand_in = Convention { axes: Axes { x: :right, y: :up, z: :back } }

pub data Report { lines: List<Text>, outcome: Outcome }

// Where the second tool's x, y and z come from, as in "-z +x +y".
fn formula(conversion: Conversion) -> Text {
  swaps = Swaps.for_positions(conversion.from.axes, conversion.to.axes)
  terms = Axis.all.map(axis => {
    source = swaps.source(axis)
    "{if source.is_flipped { "-" } else { "+" }}{source.axis.name}"
  })

  terms.join(" ")
}

// The first column is as wide as its longest code. In the others, the heading is the widest.
fn table_line(width: Int, first: Str, second: Str, swaps: Str, hand: Str, miss: Str) -> Text {
  "  {first.pad_end(width)}  {second.pad_end(6)}  {swaps.pad_end(14)}  {hand.pad_end(10)}  {miss}"
}

// The number that's shown would do as a tolerance, and is within this one just when the miss is.
spec fn is_fair_to_show(shown: Number, miss: Number, tolerance: Number) -> Bool {
  miss.is_no_more_than(shown)
    and shown.is_no_more_than(tolerance) == miss.is_no_more_than(tolerance)
}

// Rounds up, but never past the tolerance.
fn miss_to_show(miss: Number, tolerance: Number) -> Number {
  claim is_fair_to_show(result, miss, tolerance)

  rounded = miss.rounded_up(3)
  if miss.is_at_most(tolerance) and tolerance.is_at_most(rounded) { tolerance } else { rounded }
}

// The line has the candidate's two codes, whether one mirrors the other, and its worst miss.
spec fn is_row_for(line: [u8], measured: Measurement, tolerance: Number) -> Bool {
  (from, to) = (measured.conversion.from, measured.conversion.to)
  hand = if determinant(from.axes) == determinant(to.axes) { "same" } else { "CHANGES" }
  any width: Int {
    any miss: Text {
      line
          == "  {from.code().pad_end(width)}  {to.code().pad_end(6)}  {formula(measured.conversion).pad_end(14)}  {hand.pad_end(10)}  {miss}"
        and any shown: Number {
          is_printed(miss, shown) and is_fair_to_show(shown, measured.worst_miss, tolerance)
        }
    }
  }
}

fn table_row(measured: Measurement, tolerance: Number, width: Int) -> Text {
  claim is_row_for(result, measured, tolerance)

  (from, to) = (measured.conversion.from, measured.conversion.to)
  hand = if from.axes.hand() == to.axes.hand() { "same" } else { "CHANGES" }
  table_line(
    width,
    from.code(),
    to.code(),
    formula(measured.conversion),
    hand,
    miss_to_show(measured.worst_miss, tolerance).text(),
  )
}

fn table_lines(listed: [Measurement], tolerance: Number) -> List<Text> {
  claim result.size == 1 + listed.size
  claim every at, measured in listed { is_row_for(result[1 + at], measured, tolerance) }

  width =
    max("first".size, listed.map(measured => measured.conversion.from.code().size).max() else 0)
  heading = table_line(width, "first", "second", "second's x y z", "handedness", "worst miss")
  [heading] + listed.map(measured => table_row(measured, tolerance, width))
}

fn verdict_line(outcome: Outcome, sample_count: Size, tolerance: Number) -> Text {
  question =
    "{sample_count.with_noun("sample", "samples")} to within {tolerance}, in the first tool's unit"
  match outcome {
    :fits([_]) => "1 convention fits {question}:"
    :fits(fits) => "{fits.size} conventions fit {question}:"
    :nearest([_]) => "No convention fits {question}. The nearest is:"
    :nearest(ties) => "No convention fits {question}. {ties.size} tie for nearest:"
  }
}

fn advice_lines(outcome: Outcome) -> List<Text> {
  match outcome {
    :fits([_]) => []
    :fits(_) => [
      "To tell them apart, add a sample whose three coordinates are large, and differ in size.",
    ]
    :nearest(_) => ["Check that the two tools share an origin, or raise --tolerance."]
  }
}

fn stand_in_lines(known: Convention?) -> List<Text> {
  if known is not none { return [] }
  [
    "The first tool is taken to be {stand_in.code()}. If it isn't, give its code with --first.",
    "That changes the codes, but not the swaps or whether the handedness changes.",
  ]
}

pub fn of_samples(samples: [Sample], known: Convention?, given_tolerance: Number?) -> Report {
  spec limit = given_tolerance else default_tolerance(samples)
  claim result.outcome.is_right_for(known else stand_in, samples, limit)

  // Below the verdict and the heading is a row for each candidate that the outcome lists.
  spec end = 2 + result.outcome.listed().size
  claim result.lines.size >= end
  claim every at, measured in result.outcome.listed() {
    is_row_for(result.lines[2 + at], measured, limit)
  }

  claim (result.outcome is :nearest(_)) == result.lines[0].starts_with("No convention fits")

  // Only rows are indented, so there are no more of them.
  claim every line in result.lines[end..] { not line.starts_with(" ") }

  tolerance = given_tolerance else default_tolerance(samples)
  outcome = search(known else stand_in, samples, tolerance)
  lines = [verdict_line(outcome, samples.size, tolerance)]
    + table_lines(outcome.listed(), tolerance)
    + advice_lines(outcome)
    + stand_in_lines(known)
  Report { lines, outcome }
}
