import ./fixtures { exact }

fn swapped(from: Str, to: Str) -> Triple {
  Swaps.for_positions(Axes.parse(from), Axes.parse(to)).apply(exact([1, 2, 3]))
}

test "a position goes from OpenXR to other tools" {
  expect swapped("RUB", "RUB") == exact([1, 2, 3])
  expect swapped("RUB", "RUF") == exact([1, 2, -3])
  expect swapped("RUB", "RDF") == exact([1, -2, -3])
  expect swapped("RUB", "FLU") == exact([-3, -1, 2])
  expect swapped("RUB", "FRU") == exact([-3, 1, 2])
}

test "going by way of other axes and back changes nothing" (a: Axes, b: Axes, c: Axes) {
  point = exact([1, -2, 3])
  in_b = Swaps.for_positions(a, b).apply(point)
  in_c = Swaps.for_positions(b, c).apply(in_b)
  expect Swaps.for_positions(c, a).apply(in_c) == point
}
