// Builds the values that several modules' tests start from.
import ./convention { Convention, LengthUnit }
import ./conversion { Conversion }
import ./number { Number }
import ./rotation { RotationChange }
import ./rows
import ./samples { Sample }
import ./triple { Triple }

pub fn number_from(text: Str) -> Number { Number.parse(text) else panic("that's a number") }

// With so few values, generated coordinates often tie or are zero.
pub type Small = Int where -3 <= it <= 3

pub fn exact(point: [Small; 3]) -> Triple {
  Triple { x: Number.of(point[0]), y: Number.of(point[1]), z: Number.of(point[2]) }
}

pub fn sample_from(first: Str, second: Str) -> Sample {
  Sample { first: rows.parse_triple(first), second: rows.parse_triple(second) }
}

pub fn conversion_between(from: Str, to: Str) -> Conversion {
  Conversion.new(Convention.parse(from), Convention.parse(to))
}

// A conversion that makes this change to rotations, and takes lengths from meters to `length`.
pub fn whole_conversion(change: RotationChange, length: LengthUnit) -> Conversion {
  Conversion.new(
    Convention { axes: change.from_axes, length: :meters, angle_style: change.from },
    Convention { axes: change.to_axes, length, angle_style: change.to },
  )
}
