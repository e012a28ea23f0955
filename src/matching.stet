// Finds the conventions that could relate two tools' positions.
import ./axes { Axes, Axis, Direction }
import ./candidates { candidates_for, is_candidate }
import ./convention { Convention }
import ./conversion { Conversion, position_stays_put, unit_size }
import ./number { Number }
import ./scales { Scales, brings_near }
import ./swaps { Swaps }
import ./triple { Triple, reach_along_axis, reach_denominator, reach_numerator }

part proofs/matching

// One point, as each of the two tools gave it.
pub data Sample { first: Triple, second: Triple }

// By its code, the second tool's point is at most the tolerance further in this direction than the
// first's. This compares micrometers, with each fraction multiplied out, and knows nothing of
// swaps.
spec fn Sample.is_close(
  self,
  conversion: Conversion,
  tolerance: Number,
  toward: Direction,
) -> Bool {
  (from, to) = (conversion.from, conversion.to)
  first_top = reach_numerator(from.axes, @first, toward) * unit_size(from)
  first_bottom = reach_denominator(from.axes, @first, toward)
  second_top = reach_numerator(to.axes, @second, toward) * unit_size(to)
  second_bottom = reach_denominator(to.axes, @second, toward)
  (second_top * first_bottom - first_top * second_bottom) * tolerance.denominator.value()
    <= tolerance.numerator.value() * unit_size(from) * first_bottom * second_bottom
}

// What it means to fit: the two tools agree on the point, in each of the six directions.
spec fn Sample.agrees(self, conversion: Conversion, tolerance: Number) -> Bool {
  every toward: Direction { @is_close(conversion, tolerance, toward) }
}

pub spec fn all_agree(samples: [Sample], conversion: Conversion, tolerance: Number) -> Bool {
  every sample in samples { sample.agrees(conversion, tolerance) }
}

spec fn are_within(misses: Triple, tolerance: Number) -> Bool {
  misses.x.is_no_more_than(tolerance)
    and misses.y.is_no_more_than(tolerance)
    and misses.z.is_no_more_than(tolerance)
}

// How far apart the two tools are on each axis. It's measured in the first tool's unit, so that one
// tolerance means the same for every candidate.
fn Sample.misses(self, conversion: Conversion) -> Triple {
  claim every tolerance: Number {
    @agrees(conversion, tolerance) == are_within(result, tolerance)
  }

  back = conversion.reversed().position(@second)
  misses = Triple {
    x: back.x.minus(@first.x).abs(),
    y: back.y.minus(@first.y).abs(),
    z: back.z.minus(@first.z).abs(),
  }

  prove every toward: Direction { conversion.reversed().is_as_far(@second, back, toward) } by {
    position_stays_put(conversion.reversed(), @second, toward)
  }

  prove every tolerance: Number {
    @agrees(conversion, tolerance) == are_within(misses, tolerance)
  } by {
    miss_on_axis(self, conversion, tolerance, back, :x, misses.x)
    miss_on_axis(self, conversion, tolerance, back, :y, misses.y)
    miss_on_axis(self, conversion, tolerance, back, :z, misses.z)
    axes_cover_directions(conversion.from.axes)
  }

  misses
}

// If the second tool's position really is the first's, converted, then that conversion fits it at
// any tolerance. So the true convention is never the one that's left out.
pub proof fn the_truth_fits(conversion: Conversion, first: Triple, tolerance: Number) {
  require tolerance.numerator.value() >= 0

  claim Sample { first, second: conversion.position(first) }.agrees(conversion, tolerance)

  spec sample = Sample { first, second: conversion.position(first) }
  prove every toward: Direction { sample.is_close(conversion, tolerance, toward) } by {
    position_stays_put(conversion, first, toward)
  }
}

// By some conversion, the first tool's coordinate on one axis is the second's on another, times a
// scale.
data Link { first: Axis, second: Axis, scale: Number }

fn Link.of(conversion: Conversion, first: Axis) -> Link {
  (from, to) = (conversion.from, conversion.to)
  source = Swaps.for_positions(to.axes, from.axes).source(first)
  size = match (from.length, to.length) {
    (some(first_unit), some(second_unit)) => second_unit.scale_to(first_unit)
    else => Number.of(1)
  }

  Link { first, second: source.axis, scale: if source.is_flipped { size.negated() } else { size } }
}

// The scales that take every sample's coordinate on the second tool's axis near the first's.
fn shared_scales(samples: [Sample], first: Axis, second: Axis, tolerance: Number) -> Scales {
  claim every scale: Number {
    result.includes(scale) == every sample in samples {
      brings_near(scale, sample.first.at(first), sample.second.at(second), tolerance)
    }
  }

  var scales = Scales.unlimited
  for sample in samples {
    scales =
      scales.intersection(Scales.of(sample.first.at(first), sample.second.at(second), tolerance))
    if scales is :empty { break }
  }

  scales
}

// Returns every conversion from the first tool to the second that all of the samples fit.
pub fn fitting(known: Convention, samples: [Sample], tolerance: Number) -> List<Conversion> {
  claim every conversion: Conversion {
    result.has(conversion)
      == (is_candidate(known, conversion) and all_agree(samples, conversion, tolerance))
  }

  // The samples are gone through for each pair of axes, and not for each candidate, since all 1,008
  // of those may fit.
  scales =
    Axis.all.map(first => Axis.all.map(second => shared_scales(samples, first, second, tolerance)))
  prove every conversion: Conversion {
    all_agree(samples, conversion, tolerance) == every axis: Axis {
      link = Link.of(conversion, axis)
      scales[Int(link.first)][Int(link.second)].includes(link.scale)
    }
  } by {
    links_settle_a_fit(samples, conversion, tolerance)
  }

  candidates_for(known).filter(conversion => Axis.all.all(axis => {
    link = Link.of(conversion, axis)
    scales[Int(link.first)][Int(link.second)].has(link.scale)
  }))
}

// Tracking data is noisy, and its unit may be unknown, so this is 1% of the first tool's largest
// coordinate.
pub fn default_tolerance(samples: [Sample]) -> Number {
  var largest = Number.of(0)
  for sample in samples { largest = largest.max(sample.first.largest_size()) }
  largest.times(Number.of(1, 100))
}

// How near a candidate comes to the samples, whether or not it fits them.
pub data Measurement { conversion: Conversion, worst_miss: Number }

// The worst miss is the smallest tolerance at which all of the samples fit.
pub spec fn Measurement.is_measured_on(self, samples: [Sample]) -> Bool {
  every tolerance: Number {
    @worst_miss.is_no_more_than(tolerance)
      == (tolerance.numerator.value() >= 0 and all_agree(samples, @conversion, tolerance))
  }
}

pub fn Measurement.of(conversion: Conversion, samples: [Sample]) -> Measurement {
  claim result.conversion == conversion and result.is_measured_on(samples)

  var worst_miss = Number.of(0)
  for at, sample in samples {
    invariant Measurement { conversion, worst_miss }.is_measured_on(samples[..at])

    misses = sample.misses(conversion)
    worst_miss = worst_miss.max(misses.x).max(misses.y).max(misses.z)
  }

  Measurement { conversion, worst_miss }
}

// The sample doesn't fit at any tolerance that's below `miss`.
spec fn Sample.is_off_by(self, conversion: Conversion, miss: Number) -> Bool {
  every tolerance: Number {
    if @agrees(conversion, tolerance) { miss.is_no_more_than(tolerance) }
  }
}

fn Sample.is_nearer(self, conversion: Conversion, miss: Number) -> Bool {
  claim if result { @agrees(conversion, miss) }
  claim result or @is_off_by(conversion, miss)

  misses = @misses(conversion)
  not (miss.is_at_most(misses.x) or miss.is_at_most(misses.y) or miss.is_at_most(misses.z))
}

// It's a candidate's, and no candidate fits at a tolerance that's below its worst miss.
spec fn Measurement.has_least_miss(self, known: Convention, samples: [Sample]) -> Bool {
  is_candidate(known, @conversion) and @is_measured_on(samples) and every other: Conversion {
    if is_candidate(known, other) { @is_as_near_as(other, samples) }
  }
}

spec fn Measurement.is_as_near_as(self, other: Conversion, samples: [Sample]) -> Bool {
  every tolerance: Number {
    if tolerance.numerator.value() >= 0 and all_agree(samples, other, tolerance) {
      @worst_miss.is_no_more_than(tolerance)
    }
  }
}

// A sample that rules out one candidate often rules out the next, and may lie at the end of a long
// recording. So the positions of those that have done so are kept in `telling`, and tried first.
fn all_are_nearer(
  samples: [Sample],
  conversion: Conversion,
  miss: Number,
  edit telling: List<Int>,
) -> Bool {
  claim if result { all_agree(samples, conversion, miss) }
  claim result or any sample in samples { sample.is_off_by(conversion, miss) }

  for at in telling {
    if not samples[at].is_nearer(conversion, miss) { return false }
  }

  for at, sample in samples {
    if not sample.is_nearer(conversion, miss) {
      telling.push(at)
      return false
    }
  }

  true
}

// Returns the candidate with the smallest worst miss, or the first of them in a tie.
fn first_nearest(known: Convention, samples: [Sample]) -> Measurement {
  claim result.has_least_miss(known, samples)

  conversions = candidates_for(known)
  var best = Measurement.of(conversions[0], samples), telling = List<Int>()
  for at in 1..conversions.size {
    invariant is_candidate(known, best.conversion) and best.is_measured_on(samples)
    invariant every tried in conversions[..at] { best.is_as_near_as(tried, samples) }

    conversion = conversions[at]
    if all_are_nearer(samples, conversion, best.worst_miss, edit telling) {
      spec before = best
      best = Measurement.of(conversion, samples)
      proof nearer_than_the_best(best, before, samples, conversions[..at])
    } else {
      proof one_sample_settles_it(best, conversion, samples)
    }
  }

  best
}

// Whatever tolerance lets any candidate fit, this candidate fits too.
spec fn is_nearest(known: Convention, samples: [Sample], conversion: Conversion) -> Bool {
  is_candidate(known, conversion) and every other: Conversion {
    every tolerance: Number {
      if is_candidate(known, other)
          and tolerance.numerator.value() >= 0
          and all_agree(samples, other, tolerance) {
        all_agree(samples, conversion, tolerance)
      }
    }
  }
}

// Each nearest candidate is listed with its worst miss, and no other is.
pub spec fn are_the_nearest(listed: [Measurement], known: Convention, samples: [Sample]) -> Bool {
  (every conversion: Conversion {
    listed.any(measured => measured.conversion == conversion)
      == is_nearest(known, samples, conversion)
  }) and (every measured in listed { measured.is_measured_on(samples) })
}

// Returns every candidate that has the smallest worst miss, in the order that `fitting` gives.
pub fn nearest(known: Convention, samples: [Sample]) -> List<Measurement> {
  claim are_the_nearest(result, known, samples) and not result.is_empty()

  worst_miss = first_nearest(known, samples).worst_miss
  fitting(known, samples, worst_miss).map(conversion => Measurement { conversion, worst_miss })
}
