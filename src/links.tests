import ./axes { Axes, Direction }
import ./candidates { all_axes }
import ./convention { LengthUnit }
import ./fixtures { Small, exact, sample_from }

// Returns the codes that fit, in alphabetical order.
fn found(known: Str, samples: [Sample], tolerance: Number = Number.of(0)) -> Text {
  fitting(Convention.parse(known), samples, tolerance)
    .map(fit => "{fit.from.code()}>{fit.to.code()}")
    .sorted()
    .join(" ")
}

test "one good sample settles the axes and the unit" {
  expect found("RUB", [sample_from("1 2 3", "-3 -1 2")]) == "RUB>FLU"
  expect found("RUB", [sample_from("1 2 3", "-300 100 200")]) == "RUB:m>FRU:cm"
  expect found("RDF:ft:xyz:deg", [sample_from("1 2 3", "12 -24 36")]) == "RDF:ft>RUF:in"
  expect found("RUB:mm", [sample_from("1 2 3", "-300 100 200")]) == ""
}

test "zeros and ties leave several conventions, and all are listed" {
  flat = sample_from("1 0 3", "1 0 -3")
  expect found("RUB", [flat]) == "RUB>RDF RUB>RUF"
  expect found("RUB", [flat, sample_from("0 2 0", "0 2 0")]) == "RUB>RUF"
  expect found("RUB", [sample_from("1 1 1", "1 1 1")])
    == "RUB>BRU RUB>BUR RUB>RBU RUB>RUB RUB>UBR RUB>URB"
  expect fitting(Convention.parse("RUB:m"), [sample_from("0 0 0", "0 0 0")], Number.of(0)).size
    == 48 * 5
}

test "a miss of exactly the tolerance fits, in the first tool's unit" {
  expect found("RUB:m", [sample_from("1 2 3", "100 200 310")], Number.of(1, 10)) == "RUB:m>RUB:cm"
  expect found("RUB:m", [sample_from("1 2 3", "100 200 310.000000000000000001")], Number.of(1, 10))
    == ""
}

// The model compares whole micrometers in each direction, and knows nothing of swaps.
fn reach(axes: Axes, unit: LengthUnit, point: [Small; 3], toward: Direction) -> Int {
  var total = 0
  for at, direction in [axes.x, axes.y, axes.z] {
    if direction == toward {
      total += point[at]
    } else if direction.line == toward.line {
      total -= point[at]
    }
  }

  total * unit.micrometers
}

test "a code is listed just when a simple model says that it fits" (
  known: Axes,
  unit: LengthUnit,
  pairs: [([Small; 3], [Small; 3]); 2],
  slack: Small,
) {
  tolerance = slack.abs()
  samples = pairs.map(((first, second)) => Sample { first: exact(first), second: exact(second) })
  listed = fitting(Convention { axes: known, length: unit }, samples, Number.of(tolerance))
    .map(fit => fit.to)
  for axes in all_axes() {
    for length in LengthUnit.all {
      fits = pairs.all(((first, second)) => Direction.all.all(toward => {
        reach(axes, length, second, toward) - reach(known, unit, first, toward)
          <= tolerance * unit.micrometers
      }))

      expect listed.has(Convention { axes, length }) == fits
    }
  }
}
