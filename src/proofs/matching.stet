// The lemmas behind the claims about matching.
part of matching

spec fn Link.holds_for(self, sample: Sample, tolerance: Number) -> Bool {
  brings_near(@scale, sample.first.at(@first), sample.second.at(@second), tolerance)
}

// The link for one of the first tool's axes settles both of the directions along that axis.
proof fn link_on_axis(sample: Sample, conversion: Conversion, tolerance: Number, axis: Axis) {
  spec (from, to) = (conversion.from.axes, conversion.to.axes)
  spec (link, toward) = (Link.of(conversion, axis), from.direction(axis))
  claim link.holds_for(sample, tolerance)
    == (sample.is_close(conversion, tolerance, toward)
      and sample.is_close(conversion, tolerance, opposite(toward)))

  reach_along_axis(from, sample.first, axis)
  reach_along_axis(to, sample.second, link.second)
  reach_the_other_way(from, sample.first, toward)
  reach_the_other_way(to, sample.second, toward)
  prove to.direction(link.second) == toward or to.direction(link.second) == opposite(toward)
  spec second = sample.second.at(link.second)
  prove link.scale.denominator.value() == unit_size(conversion.from)
  prove reach_denominator(to, sample.second, toward) == second.denominator.value()
  prove reach_numerator(to, sample.second, toward) * unit_size(conversion.to)
    == second.numerator.value() * link.scale.numerator.value()
}

proof fn links_settle_a_sample(sample: Sample, conversion: Conversion, tolerance: Number) {
  claim sample.agrees(conversion, tolerance)
    == every axis: Axis { Link.of(conversion, axis).holds_for(sample, tolerance) }

  link_on_axis(sample, conversion, tolerance, :x)
  link_on_axis(sample, conversion, tolerance, :y)
  link_on_axis(sample, conversion, tolerance, :z)
  axes_cover_directions(conversion.from.axes)
}

proof fn links_settle_a_fit(samples: [Sample], conversion: Conversion, tolerance: Number) {
  claim all_agree(samples, conversion, tolerance) == every axis: Axis {
    every sample in samples { Link.of(conversion, axis).holds_for(sample, tolerance) }
  }

  prove every sample in samples {
    sample.agrees(conversion, tolerance)
      == every axis: Axis { Link.of(conversion, axis).holds_for(sample, tolerance) }
  } by {
    links_settle_a_sample(sample, conversion, tolerance)
  }
}

// A candidate that's as near as the best so far is as near as all that the best was.
proof fn nearer_than_the_best(
  nearer: Measurement,
  best: Measurement,
  samples: [Sample],
  tried: [Conversion],
) {
  require nearer.is_measured_on(samples), best.is_measured_on(samples)
  require all_agree(samples, nearer.conversion, best.worst_miss)
  require every other in tried { best.is_as_near_as(other, samples) }

  claim every other in tried { nearer.is_as_near_as(other, samples) }

  prove best.worst_miss.is_no_more_than(best.worst_miss)
}

// A candidate is no nearer than the best if it's off by that much at any one sample.
proof fn one_sample_settles_it(best: Measurement, other: Conversion, samples: [Sample]) {
  require any sample in samples { sample.is_off_by(other, best.worst_miss) }

  claim best.is_as_near_as(other, samples)
}
