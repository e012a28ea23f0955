// The lemmas behind the claims about the nearest candidates.
part of matching

// A candidate that's as near as the best so far is as near as all that the best was.
proof fn nearer_than_the_best(
  nearer: Measurement,
  best: Measurement,
  samples: [Sample],
  tried: [Conversion],
) {
  require nearer.is_measured_on(samples), best.is_measured_on(samples)
  require all_agree(samples, nearer.conversion, best.worst_miss)
  require every other in tried { best.is_as_near_as(other, samples) }

  claim every other in tried { nearer.is_as_near_as(other, samples) }

  prove best.worst_miss.is_no_more_than(best.worst_miss)
}

// A candidate is no nearer than the best if it's off by that much at any one sample.
proof fn one_sample_settles_it(best: Measurement, other: Conversion, samples: [Sample]) {
  require any sample in samples { sample.is_off_by(other, best.worst_miss) }

  claim best.is_as_near_as(other, samples)
}
