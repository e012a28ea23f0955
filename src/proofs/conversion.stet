// The lemmas behind the claims about a converted position.
part of conversion

// What a conversion multiplies each numerator by. Its reverse gives the denominators' factor.
spec fn factor(conversion: Conversion) -> Int {
  if conversion.from.length == conversion.to.length { 1 } else { unit_size(conversion.from) }
}

proof fn reach_is_scaled(conversion: Conversion, before: Triple, toward: Direction) {
  spec (from, to) = (conversion.from.axes, conversion.to.axes)
  spec after = conversion.position(before)
  claim reach_numerator(to, after, toward)
    == reach_numerator(from, before, toward) * factor(conversion)

  claim reach_denominator(to, after, toward)
    == reach_denominator(from, before, toward) * factor(conversion.reversed())

  swaps_never_move_a_point(from, to, before, toward)

  // The scale is taken apart from the swaps, since the two together need a long search.
  spec swapped = Swaps.for_positions(from, to).apply(before)
  scaling_scales_reach(
    to,
    swapped,
    after,
    factor(conversion),
    factor(conversion.reversed()),
    toward,
  )
}

proof fn scaling_scales_reach(
  axes: Axes,
  before: Triple,
  after: Triple,
  top: Int,
  bottom: Int,
  toward: Direction,
) {
  require is_scaled(before.x, after.x, top, bottom),
    is_scaled(before.y, after.y, top, bottom),
    is_scaled(before.z, after.z, top, bottom)

  claim reach_numerator(axes, after, toward) == reach_numerator(axes, before, toward) * top
  claim reach_denominator(axes, after, toward) == reach_denominator(axes, before, toward) * bottom
}

spec fn is_scaled(before: Number, after: Number, top: Int, bottom: Int) -> Bool {
  after.numerator.value() == before.numerator.value() * top
    and after.denominator.value() == before.denominator.value() * bottom
}
