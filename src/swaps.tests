fn triple(x: Int, y: Int, z: Int) -> Triple {
  Triple { x: Number.of(x), y: Number.of(y), z: Number.of(z) }
}

fn swapped(from: Str, to: Str) -> Triple {
  Swaps.for_positions(Axes.parse(from), Axes.parse(to)).apply(triple(1, 2, 3))
}

test "a position goes from OpenXR to other tools" {
  expect swapped("RUB", "RUB") == triple(1, 2, 3)
  expect swapped("RUB", "RUF") == triple(1, 2, -3)
  expect swapped("RUB", "RDF") == triple(1, -2, -3)
  expect swapped("RUB", "FLU") == triple(-3, -1, 2)
  expect swapped("RUB", "FRU") == triple(-3, 1, 2)
}

test "going by way of other axes and back changes nothing" (a: Axes, b: Axes, c: Axes) {
  point = triple(1, -2, 3)
  in_b = Swaps.for_positions(a, b).apply(point)
  in_c = Swaps.for_positions(b, c).apply(in_b)
  expect Swaps.for_positions(c, a).apply(in_c) == point
}
