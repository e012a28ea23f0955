// What a coordinate from the second tool can be multiplied by, to come near one from the first.
import ./number { Number }

// A negative scale flips the axis.
pub type Scales = unlimited | between(low: Number, high: Number) | empty

pub spec fn Scales.includes(self, scale: Number) -> Bool {
  match self {
    :unlimited => true
    :between(low, high) => low.is_no_more_than(scale) and scale.is_no_more_than(high)
    :empty => false
  }
}

pub fn Scales.has(self, scale: Number) -> Bool {
  claim result == @includes(scale)

  :between(low, high) = self else return self is :unlimited
  low.is_at_most(scale) and scale.is_at_most(high)
}

// `second` times `scale` is within the tolerance of `first`, with each fraction multiplied out.
pub spec fn brings_near(scale: Number, first: Number, second: Number, tolerance: Number) -> Bool {
  top = second.numerator.value() * scale.numerator.value()
  bottom = second.denominator.value() * scale.denominator.value()
  gap = top * first.denominator.value() - first.numerator.value() * bottom
  slack = tolerance.numerator.value() * first.denominator.value() * bottom
  -slack <= gap * tolerance.denominator.value() <= slack
}

pub fn Scales.of(first: Number, second: Number, tolerance: Number) -> Scales {
  claim every scale: Number {
    result.includes(scale) == brings_near(scale, first, second, tolerance)
  }

  if second.numerator.is_zero() {
    return if first.abs().is_at_most(tolerance) { :unlimited } else { :empty }
  }

  target = if second.numerator.negative { first.negated() } else { first }
  size = second.abs()
  :between(target.minus(tolerance).over(size), target.minus(tolerance.negated()).over(size))
}

pub fn Scales.intersection(take self, take other: Scales) -> Scales {
  claim every scale: Number {
    result.includes(scale) == (@includes(scale) and other.includes(scale))
  }

  match (self, other) {
    (:empty, _) | (_, :empty) => :empty
    (:unlimited, scales) | (scales, :unlimited) => scales
    (:between(own_low, own_high), :between(other_low, other_high)) => {
      (low, high) = (own_low.max(other_low), own_high.min(other_high))
      if low.is_at_most(high) { :between(low, high) } else { :empty }
    }
  }
}
