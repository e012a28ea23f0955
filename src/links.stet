// Finds every candidate that fits at a given tolerance, without measuring any of them.
import ./axes { Axis, axes_cover_directions, opposite }
import ./candidates { candidates_for, is_candidate }
import ./convention { Convention }
import ./conversion { Conversion, unit_size }
import ./number { Number }
import ./samples { Sample, all_agree }
import ./scales { Scales, brings_near }
import ./swaps { Swaps }
import ./triple { reach_along_axis, reach_denominator, reach_numerator, reach_the_other_way }

part proofs/links

// By some conversion, the first tool's coordinate on one axis is the second's on another, times a
// scale.
data Link { first: Axis, second: Axis, scale: Number }

fn Link.of(conversion: Conversion, first: Axis) -> Link {
  (from, to) = (conversion.from, conversion.to)
  source = Swaps.for_positions(to.axes, from.axes).source(first)
  size = match (from.length, to.length) {
    (some(first_unit), some(second_unit)) => second_unit.scale_to(first_unit)
    else => Number.of(1)
  }

  Link { first, second: source.axis, scale: if source.is_flipped { size.negated() } else { size } }
}

// The scales that take every sample's coordinate on the second tool's axis near the first's.
fn shared_scales(samples: [Sample], first: Axis, second: Axis, tolerance: Number) -> Scales {
  claim every scale: Number {
    result.includes(scale) == every sample in samples {
      brings_near(scale, sample.first.at(first), sample.second.at(second), tolerance)
    }
  }

  var scales = Scales.unlimited
  for sample in samples {
    scales =
      scales.intersection(Scales.of(sample.first.at(first), sample.second.at(second), tolerance))
    if scales is :empty { break }
  }

  scales
}

// Returns every conversion from the first tool to the second that all of the samples fit.
pub fn fitting(known: Convention, samples: [Sample], tolerance: Number) -> List<Conversion> {
  claim every conversion: Conversion {
    result.has(conversion)
      == (is_candidate(known, conversion) and all_agree(samples, conversion, tolerance))
  }

  // The samples are gone through for each pair of axes, and not for each candidate, since all 1,008
  // of those may fit.
  scales =
    Axis.all.map(first => Axis.all.map(second => shared_scales(samples, first, second, tolerance)))
  prove every conversion: Conversion {
    all_agree(samples, conversion, tolerance) == every axis: Axis {
      link = Link.of(conversion, axis)
      scales[Int(link.first)][Int(link.second)].includes(link.scale)
    }
  } by {
    links_settle_a_fit(samples, conversion, tolerance)
  }

  candidates_for(known).filter(conversion => Axis.all.all(axis => {
    link = Link.of(conversion, axis)
    scales[Int(link.first)][Int(link.second)].has(link.scale)
  }))
}
