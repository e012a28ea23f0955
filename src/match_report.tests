import ./convention { LengthUnit }
import ./fixtures { Small, exact }
import ./links

// The words of each row: two codes, three swaps, the handedness and the worst miss.
fn rows(report: Report) -> List<List<Text>> {
  report.lines[2..]
    .filter(line => line.starts_with("  "))
    .map(line => line.words().map(word => "{word}"))
}

test "each row's swaps lead from its first code to its second, and a mirror image CHANGES" {
  known = Axes.parse(each("RUB", "FRU", "DLF", "LBU"))
  origin = Sample { first: exact([0, 0, 0]), second: exact([0, 0, 0]) }
  listed = rows(of_samples([origin], Convention { axes: known, length: :meters }, none))
  expect Set.of(listed.map(row => row[1])).size == 48 * 5 and listed.size == 48 * 5
  for row in listed {
    expect row[0] == "{known.code()}:m"
    second = Convention.parse(row[1]).axes
    terms = row[2..5]
    for at, term in terms {
      was = [known.x, known.y, known.z][term[1] - 'x']
      now = [second.x, second.y, second.z][at]
      expect was.line == now.line and term[0] == if was == now { '+' } else { '-' }
    }

    // Each minus is a reflection, and so is each pair of axes that's out of order.
    reflections = terms.count(term => term[0] == '-')
      + [(0, 1), (0, 2), (1, 2)].count(((a, b)) => terms[a][1] > terms[b][1])
    expect row[5] == if reflections % 2 == 1 { "CHANGES" } else { "same" }
  }
}

test "each fit has one row, with the closest first" (
  axes: Axes,
  length: LengthUnit?,
  first: [Small; 3],
  second: [Small; 3],
  slack: Small,
) {
  known = Convention { axes, length }
  samples = [Sample { first: exact(first), second: exact(second) }]
  tolerance = Number.of(slack.abs())
  fitting = links.fitting(known, samples, tolerance)
  report = of_samples(samples, known, tolerance)
  listed = rows(report)
  if fitting.is_empty() {
    nearest = matching.nearest(known, samples)
    expect listed.map(row => row[1]) == nearest.map(measured => measured.conversion.to.code())
    expect report.lines[0].ends_with(
      if listed.size == 1 { ". The nearest is:" } else { ". {listed.size} tie for nearest:" }
    )

    // They're in the order that they'd have as fits.
    as_fits = rows(of_samples(samples, known, nearest[0].worst_miss))
    expect listed.map(row => "{row[0]} {row[1]}") == as_fits.map(row => "{row[0]} {row[1]}")
    return
  }

  :fits(fits) = report.outcome else panic("some conventions fit")
  expect report.lines[0].starts_with("{fitting.size} convention")
  expect listed.map(row => "{row[0]} {row[1]}").sorted()
    == fitting.map(fit => "{fit.from.code()} {fit.to.code()}").sorted()
  expect listed.map(row => row[6])
    == fits.map(fit => miss_to_show(fit.worst_miss, tolerance).text())
  for at in 1..fits.size {
    expect fits[at - 1].worst_miss.is_at_most(fits[at].worst_miss)
  }
}

test "the columns line up under the longest code" {
  sample = Sample { first: exact([1, 2, 3]), second: exact([1, 2, 3]) }
  expect of_samples([sample], Convention.parse("RUB:mm"), none).lines[1..] == [
    "  first   second  second's x y z  handedness  worst miss",
    "  RUB:mm  RUB:mm  +x +y +z        same        0",
  ]
}

test "a miss is rounded up to 3 digits, but never past the tolerance" {
  expect miss_to_show(Number.of(1, 3), Number.of(each(0, 1))).text() == "0.334"
  expect miss_to_show(Number.of(1, 3), Number.of(3335, 10_000)).text() == "0.3335"
  expect miss_to_show(Number.of(1, 4), Number.of(each(0, 1))).text() == "0.25"
}
