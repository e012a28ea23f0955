// The lemmas behind the claims about matching.
part of matching

spec fn opposite(direction: Direction) -> Direction {
  match direction {
    :right => :left
    :left => :right
    :up => :down
    :down => :up
    :back => :forward
    :forward => :back
  }
}

proof fn axes_cover_directions(axes: Axes) {
  claim every toward: Direction {
    toward == axes.x
      or toward == opposite(axes.x)
      or toward == axes.y
      or toward == opposite(axes.y)
      or toward == axes.z
      or toward == opposite(axes.z)
  }
}

proof fn reach_the_other_way(axes: Axes, values: Triple, toward: Direction) {
  claim reach_numerator(axes, values, opposite(toward)) == -reach_numerator(axes, values, toward)
  claim reach_denominator(axes, values, opposite(toward)) == reach_denominator(axes, values, toward)
}

// If `top / bottom` units are `other_top / other_bottom` micrometers, either form can be compared.
proof fn same_length_compares_alike(
  top: Int,
  bottom: Int,
  other_top: Int,
  other_bottom: Int,
  unit: Int,
  mark_top: Int,
  mark_bottom: Int,
  slack_top: Int,
  slack_bottom: Int,
) {
  require bottom > 0, other_bottom > 0, unit > 0, top * unit * other_bottom == other_top * bottom

  spec over =
    (top * mark_bottom - mark_top * bottom) * slack_bottom - slack_top * (bottom * mark_bottom)
  spec other_over = (other_top * mark_bottom - mark_top * unit * other_bottom) * slack_bottom
    - slack_top * unit * mark_bottom * other_bottom
  claim (over <= 0) == (other_over <= 0)
}

// The miss on one of the first tool's axes settles both of the directions along that axis.
proof fn miss_on_axis(
  sample: Sample,
  conversion: Conversion,
  tolerance: Number,
  back: Triple,
  axis: Axis,
  miss: Number,
) {
  spec (from, to) = (conversion.from, conversion.to)
  spec toward = from.axes.direction(axis)
  spec (top, bottom) = (back.at(axis).numerator.value(), back.at(axis).denominator.value())
  spec first_top = sample.first.at(axis).numerator.value()
  spec first_bottom = sample.first.at(axis).denominator.value()

  require conversion.reversed().is_as_far(sample.second, back, toward)
  require miss.numerator.value()
    == max(top * first_bottom - first_top * bottom, first_top * bottom - top * first_bottom)
  require miss.denominator.value() == bottom * first_bottom

  claim miss.is_no_more_than(tolerance)
    == (sample.is_close(conversion, tolerance, toward)
      and sample.is_close(conversion, tolerance, opposite(toward)))

  reach_along_axis(from.axes, back, axis)
  reach_along_axis(from.axes, sample.first, axis)
  reach_the_other_way(from.axes, sample.first, toward)
  reach_the_other_way(to.axes, sample.second, toward)
  spec second_top = reach_numerator(to.axes, sample.second, toward) * unit_size(to)
  spec second_bottom = reach_denominator(to.axes, sample.second, toward)
  spec (slack_top, slack_bottom) = (tolerance.numerator.value(), tolerance.denominator.value())
  same_length_compares_alike(
    top,
    bottom,
    second_top,
    second_bottom,
    unit_size(from),
    first_top,
    first_bottom,
    slack_top,
    slack_bottom,
  )
  same_length_compares_alike(
    -top,
    bottom,
    -second_top,
    second_bottom,
    unit_size(from),
    -first_top,
    first_bottom,
    slack_top,
    slack_bottom,
  )
  prove sample.is_close(conversion, tolerance, toward)
    == ((top * first_bottom - first_top * bottom) * slack_bottom
      <= slack_top * (bottom * first_bottom))
  prove sample.is_close(conversion, tolerance, opposite(toward))
    == ((first_top * bottom - top * first_bottom) * slack_bottom
      <= slack_top * (bottom * first_bottom))
  sizes_compare(miss, tolerance, top * first_bottom - first_top * bottom)
}

proof fn sizes_compare(size: Number, limit: Number, top: Int) {
  require size.numerator.value() == max(top, -top)

  spec most = limit.numerator.value() * size.denominator.value()
  claim size.is_no_more_than(limit)
    == (top * limit.denominator.value() <= most and -top * limit.denominator.value() <= most)
}

spec fn Link.holds_for(self, sample: Sample, tolerance: Number) -> Bool {
  brings_near(@scale, sample.first.at(@first), sample.second.at(@second), tolerance)
}

// The link for one of the first tool's axes settles both of the directions along that axis.
proof fn link_on_axis(sample: Sample, conversion: Conversion, tolerance: Number, axis: Axis) {
  spec (from, to) = (conversion.from.axes, conversion.to.axes)
  spec (link, toward) = (Link.of(conversion, axis), from.direction(axis))
  claim link.holds_for(sample, tolerance)
    == (sample.is_close(conversion, tolerance, toward)
      and sample.is_close(conversion, tolerance, opposite(toward)))

  reach_along_axis(from, sample.first, axis)
  reach_along_axis(to, sample.second, link.second)
  reach_the_other_way(from, sample.first, toward)
  reach_the_other_way(to, sample.second, toward)
  prove to.direction(link.second) == toward or to.direction(link.second) == opposite(toward)
  spec second = sample.second.at(link.second)
  prove link.scale.denominator.value() == unit_size(conversion.from)
  prove reach_denominator(to, sample.second, toward) == second.denominator.value()
  prove reach_numerator(to, sample.second, toward) * unit_size(conversion.to)
    == second.numerator.value() * link.scale.numerator.value()
}

proof fn links_settle_a_sample(sample: Sample, conversion: Conversion, tolerance: Number) {
  claim sample.agrees(conversion, tolerance)
    == every axis: Axis { Link.of(conversion, axis).holds_for(sample, tolerance) }

  link_on_axis(sample, conversion, tolerance, :x)
  link_on_axis(sample, conversion, tolerance, :y)
  link_on_axis(sample, conversion, tolerance, :z)
  axes_cover_directions(conversion.from.axes)
}

proof fn links_settle_a_fit(samples: [Sample], conversion: Conversion, tolerance: Number) {
  claim all_agree(samples, conversion, tolerance) == every axis: Axis {
    every sample in samples { Link.of(conversion, axis).holds_for(sample, tolerance) }
  }

  prove every sample in samples {
    sample.agrees(conversion, tolerance)
      == every axis: Axis { Link.of(conversion, axis).holds_for(sample, tolerance) }
  } by {
    links_settle_a_sample(sample, conversion, tolerance)
  }
}

// A candidate that's as near as the best so far is as near as all that the best was.
proof fn nearer_than_the_best(
  nearer: Measurement,
  best: Measurement,
  samples: [Sample],
  tried: [Conversion],
) {
  require nearer.is_measured_on(samples), best.is_measured_on(samples)
  require all_agree(samples, nearer.conversion, best.worst_miss)
  require every other in tried { best.is_as_near_as(other, samples) }

  claim every other in tried { nearer.is_as_near_as(other, samples) }

  prove best.worst_miss.is_no_more_than(best.worst_miss)
}

// A candidate is no nearer than the best if it's off by that much at any one sample.
proof fn one_sample_settles_it(best: Measurement, other: Conversion, samples: [Sample]) {
  require any sample in samples { sample.is_off_by(other, best.worst_miss) }

  claim best.is_as_near_as(other, samples)
}
