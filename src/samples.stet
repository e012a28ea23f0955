// What it means for a sample to fit a conversion, and how far it misses by.
import ./axes { Axis, Direction, axes_cover_directions, opposite }
import ./conversion { Conversion, position_stays_put, unit_size }
import ./number { Number }
import ./triple {
  Triple, reach_along_axis, reach_denominator, reach_numerator, reach_the_other_way,
}

part proofs/samples

// One point, as each of the two tools gave it.
pub data Sample { first: Triple, second: Triple }

// By its code, the second tool's point is at most the tolerance further in this direction than the
// first's. This compares micrometers, with each fraction multiplied out, and knows nothing of
// swaps.
pub spec fn Sample.is_close(
  self,
  conversion: Conversion,
  tolerance: Number,
  toward: Direction,
) -> Bool {
  (from, to) = (conversion.from, conversion.to)
  first_top = reach_numerator(from.axes, @first, toward) * unit_size(from)
  first_bottom = reach_denominator(from.axes, @first, toward)
  second_top = reach_numerator(to.axes, @second, toward) * unit_size(to)
  second_bottom = reach_denominator(to.axes, @second, toward)
  (second_top * first_bottom - first_top * second_bottom) * tolerance.denominator.value()
    <= tolerance.numerator.value() * unit_size(from) * first_bottom * second_bottom
}

// What it means to fit: the two tools agree on the point, in each of the six directions.
pub spec fn Sample.agrees(self, conversion: Conversion, tolerance: Number) -> Bool {
  every toward: Direction { @is_close(conversion, tolerance, toward) }
}

pub spec fn all_agree(samples: [Sample], conversion: Conversion, tolerance: Number) -> Bool {
  every sample in samples { sample.agrees(conversion, tolerance) }
}

spec fn are_within(misses: Triple, tolerance: Number) -> Bool {
  misses.x.is_no_more_than(tolerance)
    and misses.y.is_no_more_than(tolerance)
    and misses.z.is_no_more_than(tolerance)
}

// How far apart the two tools are on each axis. It's measured in the first tool's unit, so that one
// tolerance means the same for every candidate.
pub fn Sample.misses(self, conversion: Conversion) -> Triple {
  claim every tolerance: Number {
    @agrees(conversion, tolerance) == are_within(result, tolerance)
  }

  back = conversion.reversed().position(@second)
  misses = Triple {
    x: back.x.minus(@first.x).abs(),
    y: back.y.minus(@first.y).abs(),
    z: back.z.minus(@first.z).abs(),
  }

  prove every toward: Direction { conversion.reversed().is_as_far(@second, back, toward) } by {
    position_stays_put(conversion.reversed(), @second, toward)
  }

  prove every tolerance: Number {
    @agrees(conversion, tolerance) == are_within(misses, tolerance)
  } by {
    miss_on_axis(self, conversion, tolerance, back, :x, misses.x)
    miss_on_axis(self, conversion, tolerance, back, :y, misses.y)
    miss_on_axis(self, conversion, tolerance, back, :z, misses.z)
    axes_cover_directions(conversion.from.axes)
  }

  misses
}

// The sample doesn't fit at any tolerance that's below `miss`.
pub spec fn Sample.is_off_by(self, conversion: Conversion, miss: Number) -> Bool {
  every tolerance: Number {
    if @agrees(conversion, tolerance) { miss.is_no_more_than(tolerance) }
  }
}

pub fn Sample.is_nearer(self, conversion: Conversion, miss: Number) -> Bool {
  claim if result { @agrees(conversion, miss) }
  claim result or @is_off_by(conversion, miss)

  misses = @misses(conversion)
  not (miss.is_at_most(misses.x) or miss.is_at_most(misses.y) or miss.is_at_most(misses.z))
}

// Tracking data is noisy, and its unit may be unknown, so this is 1% of the first tool's largest
// coordinate.
pub fn default_tolerance(samples: [Sample]) -> Number {
  var largest = Number.of(0)
  for sample in samples { largest = largest.max(sample.first.largest_size()) }
  largest.times(Number.of(1, 100))
}

// If the second tool's position really is the first's, converted, then that conversion fits it at
// any tolerance. So the true convention is never the one that's left out.
pub proof fn the_truth_fits(conversion: Conversion, first: Triple, tolerance: Number) {
  require tolerance.numerator.value() >= 0

  claim Sample { first, second: conversion.position(first) }.agrees(conversion, tolerance)

  spec sample = Sample { first, second: conversion.position(first) }
  prove every toward: Direction { sample.is_close(conversion, tolerance, toward) } by {
    position_stays_put(conversion, first, toward)
  }
}
