// The lemmas behind the claim about a sample's misses.
part of samples

// If `top / bottom` units are `other_top / other_bottom` micrometers, either form can be compared.
proof fn same_length_compares_alike(
  top: Int,
  bottom: Int,
  other_top: Int,
  other_bottom: Int,
  unit: Int,
  mark_top: Int,
  mark_bottom: Int,
  slack_top: Int,
  slack_bottom: Int,
) {
  require bottom > 0, other_bottom > 0, unit > 0, top * unit * other_bottom == other_top * bottom

  spec over =
    (top * mark_bottom - mark_top * bottom) * slack_bottom - slack_top * (bottom * mark_bottom)
  spec other_over = (other_top * mark_bottom - mark_top * unit * other_bottom) * slack_bottom
    - slack_top * unit * mark_bottom * other_bottom
  claim (over <= 0) == (other_over <= 0)
}

// The miss on one of the first tool's axes settles both of the directions along that axis.
proof fn miss_on_axis(
  sample: Sample,
  conversion: Conversion,
  tolerance: Number,
  back: Triple,
  axis: Axis,
  miss: Number,
) {
  spec (from, to) = (conversion.from, conversion.to)
  spec toward = from.axes.direction(axis)
  spec (top, bottom) = (back.at(axis).numerator.value(), back.at(axis).denominator.value())
  spec first_top = sample.first.at(axis).numerator.value()
  spec first_bottom = sample.first.at(axis).denominator.value()

  require conversion.reversed().is_as_far(sample.second, back, toward)
  require miss.numerator.value()
    == max(top * first_bottom - first_top * bottom, first_top * bottom - top * first_bottom)
  require miss.denominator.value() == bottom * first_bottom

  claim miss.is_no_more_than(tolerance)
    == (sample.is_close(conversion, tolerance, toward)
      and sample.is_close(conversion, tolerance, opposite(toward)))

  reach_along_axis(from.axes, back, axis)
  reach_along_axis(from.axes, sample.first, axis)
  reach_the_other_way(from.axes, sample.first, toward)
  reach_the_other_way(to.axes, sample.second, toward)
  spec second_top = reach_numerator(to.axes, sample.second, toward) * unit_size(to)
  spec second_bottom = reach_denominator(to.axes, sample.second, toward)
  spec (slack_top, slack_bottom) = (tolerance.numerator.value(), tolerance.denominator.value())
  same_length_compares_alike(
    top,
    bottom,
    second_top,
    second_bottom,
    unit_size(from),
    first_top,
    first_bottom,
    slack_top,
    slack_bottom,
  )
  same_length_compares_alike(
    -top,
    bottom,
    -second_top,
    second_bottom,
    unit_size(from),
    -first_top,
    first_bottom,
    slack_top,
    slack_bottom,
  )
  prove sample.is_close(conversion, tolerance, toward)
    == ((top * first_bottom - first_top * bottom) * slack_bottom
      <= slack_top * (bottom * first_bottom))
  prove sample.is_close(conversion, tolerance, opposite(toward))
    == ((first_top * bottom - top * first_bottom) * slack_bottom
      <= slack_top * (bottom * first_bottom))
  sizes_compare(miss, tolerance, top * first_bottom - first_top * bottom)
}

proof fn sizes_compare(size: Number, limit: Number, top: Int) {
  require size.numerator.value() == max(top, -top)

  spec most = limit.numerator.value() * size.denominator.value()
  claim size.is_no_more_than(limit)
    == (top * limit.denominator.value() <= most and -top * limit.denominator.value() <= most)
}
