// The lemmas behind the claim that a candidate's links settle whether it fits.
part of links

spec fn Link.holds_for(self, sample: Sample, tolerance: Number) -> Bool {
  brings_near(@scale, sample.first.at(@first), sample.second.at(@second), tolerance)
}

// The link for one of the first tool's axes settles both of the directions along that axis.
proof fn link_on_axis(sample: Sample, conversion: Conversion, tolerance: Number, axis: Axis) {
  spec (from, to) = (conversion.from.axes, conversion.to.axes)
  spec (link, toward) = (Link.of(conversion, axis), from.direction(axis))
  claim link.holds_for(sample, tolerance)
    == (sample.is_close(conversion, tolerance, toward)
      and sample.is_close(conversion, tolerance, opposite(toward)))

  reach_along_axis(from, sample.first, axis)
  reach_along_axis(to, sample.second, link.second)
  reach_the_other_way(from, sample.first, toward)
  reach_the_other_way(to, sample.second, toward)
  prove to.direction(link.second) == toward or to.direction(link.second) == opposite(toward)
  spec second = sample.second.at(link.second)
  prove link.scale.denominator.value() == unit_size(conversion.from)
  prove reach_denominator(to, sample.second, toward) == second.denominator.value()
  prove reach_numerator(to, sample.second, toward) * unit_size(conversion.to)
    == second.numerator.value() * link.scale.numerator.value()
}

proof fn links_settle_a_sample(sample: Sample, conversion: Conversion, tolerance: Number) {
  claim sample.agrees(conversion, tolerance)
    == every axis: Axis { Link.of(conversion, axis).holds_for(sample, tolerance) }

  link_on_axis(sample, conversion, tolerance, :x)
  link_on_axis(sample, conversion, tolerance, :y)
  link_on_axis(sample, conversion, tolerance, :z)
  axes_cover_directions(conversion.from.axes)
}

proof fn links_settle_a_fit(samples: [Sample], conversion: Conversion, tolerance: Number) {
  claim all_agree(samples, conversion, tolerance) == every axis: Axis {
    every sample in samples { Link.of(conversion, axis).holds_for(sample, tolerance) }
  }

  prove every sample in samples {
    sample.agrees(conversion, tolerance)
      == every axis: Axis { Link.of(conversion, axis).holds_for(sample, tolerance) }
  } by {
    links_settle_a_sample(sample, conversion, tolerance)
  }
}
