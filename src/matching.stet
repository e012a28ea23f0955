// Finds the conventions that could relate two tools' positions.
//
// Going through a long recording for each of 1,008 candidates is too slow, so this has two methods.
// `fitting` says which of them fit at a tolerance, in just nine passes, but not how far they miss.
// A `Measurement` says that, but takes a pass for each, so only the fits are measured. If there are
// none, `first_nearest` measures the least worst miss, and `fitting` finds all that tie for it.
import ./candidates { candidates_for, is_candidate }
import ./convention { Convention }
import ./conversion { Conversion }
import ./links { fitting }
import ./number { Number }
import ./samples { Sample, all_agree }

part proofs/matching

// How near a candidate comes to the samples, whether or not it fits them.
pub data Measurement { conversion: Conversion, worst_miss: Number }

// The worst miss is the smallest tolerance at which all of the samples fit.
spec fn Measurement.is_measured_on(self, samples: [Sample]) -> Bool {
  every tolerance: Number {
    @worst_miss.is_no_more_than(tolerance)
      == (tolerance.numerator.value() >= 0 and all_agree(samples, @conversion, tolerance))
  }
}

fn Measurement.of(conversion: Conversion, samples: [Sample]) -> Measurement {
  claim result.conversion == conversion and result.is_measured_on(samples)

  var worst_miss = Number.of(0)
  for at, sample in samples {
    invariant Measurement { conversion, worst_miss }.is_measured_on(samples[..at])

    misses = sample.misses(conversion)
    worst_miss = worst_miss.max(misses.x).max(misses.y).max(misses.z)
  }

  Measurement { conversion, worst_miss }
}

// There's a fit for each convention that the samples agree with, and for no other.
spec fn are_the_fits(
  fits: [Measurement],
  known: Convention,
  samples: [Sample],
  tolerance: Number,
) -> Bool {
  (every conversion: Conversion {
    fits.any(fit => fit.conversion == conversion)
      == (is_candidate(known, conversion) and all_agree(samples, conversion, tolerance))
  }) and (every fit in fits { fit.is_measured_on(samples) })
}

fn closest_first(known: Convention, samples: [Sample], tolerance: Number) -> List<Measurement> {
  claim are_the_fits(result, known, samples, tolerance)

  var fits =
    fitting(known, samples, tolerance).map(conversion => Measurement.of(conversion, samples))
  fits.sort_with((a, b) => not b.worst_miss.is_at_most(a.worst_miss))
  fits
}

// It's a candidate's, and no candidate fits at a tolerance that's below its worst miss.
spec fn Measurement.has_least_miss(self, known: Convention, samples: [Sample]) -> Bool {
  is_candidate(known, @conversion) and @is_measured_on(samples) and every other: Conversion {
    if is_candidate(known, other) { @is_as_near_as(other, samples) }
  }
}

spec fn Measurement.is_as_near_as(self, other: Conversion, samples: [Sample]) -> Bool {
  every tolerance: Number {
    if tolerance.numerator.value() >= 0 and all_agree(samples, other, tolerance) {
      @worst_miss.is_no_more_than(tolerance)
    }
  }
}

// A sample that rules out one candidate often rules out the next, and may lie at the end of a long
// recording. So the positions of those that have done so are kept in `telling`, and tried first.
fn all_are_nearer(
  samples: [Sample],
  conversion: Conversion,
  miss: Number,
  edit telling: List<Int>,
) -> Bool {
  claim if result { all_agree(samples, conversion, miss) }
  claim result or any sample in samples { sample.is_off_by(conversion, miss) }

  for at in telling {
    if not samples[at].is_nearer(conversion, miss) { return false }
  }

  for at, sample in samples {
    if not sample.is_nearer(conversion, miss) {
      telling.push(at)
      return false
    }
  }

  true
}

// Returns the candidate with the smallest worst miss, or the first of them in a tie.
fn first_nearest(known: Convention, samples: [Sample]) -> Measurement {
  claim result.has_least_miss(known, samples)

  conversions = candidates_for(known)
  var best = Measurement.of(conversions[0], samples), telling = List<Int>()
  for at in 1..conversions.size {
    invariant is_candidate(known, best.conversion) and best.is_measured_on(samples)

    // No candidate that has been tried comes nearer than the best.
    invariant every tried in conversions[..at] { best.is_as_near_as(tried, samples) }

    conversion = conversions[at]
    if all_are_nearer(samples, conversion, best.worst_miss, edit telling) {
      spec before = best
      best = Measurement.of(conversion, samples)
      proof nearer_than_the_best(best, before, samples, conversions[..at])
    } else {
      proof one_sample_settles_it(best, conversion, samples)
    }
  }

  best
}

// Whatever tolerance lets any candidate fit, this candidate fits too.
spec fn is_nearest(known: Convention, samples: [Sample], conversion: Conversion) -> Bool {
  is_candidate(known, conversion) and every other: Conversion {
    every tolerance: Number {
      if is_candidate(known, other)
          and tolerance.numerator.value() >= 0
          and all_agree(samples, other, tolerance) {
        all_agree(samples, conversion, tolerance)
      }
    }
  }
}

// Each nearest candidate is listed with its worst miss, and no other is.
spec fn are_the_nearest(listed: [Measurement], known: Convention, samples: [Sample]) -> Bool {
  (every conversion: Conversion {
    listed.any(measured => measured.conversion == conversion)
      == is_nearest(known, samples, conversion)
  }) and (every measured in listed { measured.is_measured_on(samples) })
}

// Returns every candidate that has the smallest worst miss, in the order that `fitting` gives.
pub fn nearest(known: Convention, samples: [Sample]) -> List<Measurement> {
  claim are_the_nearest(result, known, samples) and not result.is_empty()

  worst_miss = first_nearest(known, samples).worst_miss
  fitting(known, samples, worst_miss).map(conversion => Measurement { conversion, worst_miss })
}

// The candidates that fit, with the closest first, or if none does, those that come nearest.
pub type Outcome = fits(List<Measurement>) | nearest(List<Measurement>)

pub fn Outcome.listed(self) -> [Measurement] {
  // The report's claims go by this, so it mustn't leave anything out.
  claim if self is :fits(fits) { result == fits }
  claim if self is :nearest(ties) { result == ties }

  match self {
    :fits(listed) | :nearest(listed) => listed
  }
}

pub spec fn Outcome.is_right_for(
  self,
  known: Convention,
  samples: [Sample],
  tolerance: Number,
) -> Bool {
  not @listed().is_empty() and match self {
    :fits(fits) => are_the_fits(fits, known, samples, tolerance)
    :nearest(listed) =>
      are_the_fits([], known, samples, tolerance) and are_the_nearest(listed, known, samples)
  }
}

pub fn search(known: Convention, samples: [Sample], tolerance: Number) -> Outcome {
  claim result.is_right_for(known, samples, tolerance)

  fits = closest_first(known, samples, tolerance)
  if fits.is_empty() { :nearest(nearest(known, samples)) } else { :fits(fits) }
}
