// Converts poses from one convention to another.
import ./axes { Axes, Axis, Direction }
import ./convention { Convention, LengthUnit }
import ./rotation { RotationChange }
import ./rows { Pose }
import ./swaps { Swaps, Triple, reach_denominator, reach_numerator, swaps_never_move_a_point }

pub data Conversion { from: Convention, to: Convention }
  where (from.length is none) == (to.length is none)

// Only one of the two codes has a length unit, so there's no telling how lengths should change.
pub data OneLengthUnit {}

pub fn Conversion.new(from: Convention, to: Convention) -> Conversion {
  if (from.length is none) != (to.length is none) { fail OneLengthUnit {} }
  Conversion { from, to }
}

pub fn Conversion.reversed(self) -> Conversion { Conversion { from: @to, to: @from } }

// Returns the old unit and the new one, or none if lengths stay as they are.
pub fn Conversion.length_change(self) -> (LengthUnit, LengthUnit)? {
  (from, to) = (try @from.length, try @to.length)
  if from == to { none } else { (from, to) }
}

pub fn Conversion.position(self, position: Triple) -> Triple {
  swapped = Swaps.for_positions(@from.axes, @to.axes).apply(position)
  (from, to) = @length_change() else return swapped
  scale = from.scale_to(to)
  swapped.map(length => length.times(scale))
}

pub type RotationError = no_angles_in_code | too_large

pub fn RotationError.message(self) -> Text {
  match self {
    :no_angles_in_code =>
      "a rotation needs an order and an angle unit in both codes, as in RUB:m:yxz:deg"
    :too_large => "an angle beyond 1e30 can't be put in another order"
  }
}

pub fn Conversion.rotation(self, angles: Triple) -> Triple {
  change = RotationChange.between(@from, @to) else fail RotationError.no_angles_in_code
  change.apply(angles) catch _ { fail RotationError.too_large }
}

pub fn Conversion.pose(self, pose: Pose) -> Pose {
  Pose {
    position: @position(pose.position),
    rotation: pose.rotation.map(angles => @rotation(angles)),
  }
}

// A code with no length unit is only ever paired with another, so any one size does for both.
spec fn unit_size(convention: Convention) -> Int { convention.length?.micrometers else 1 }

// In any direction, a converted position is as many micrometers from the origin as it was.
pub proof fn position_stays_put(conversion: Conversion, before: Triple, toward: Direction) {
  spec from = conversion.from
  spec to = conversion.to
  spec after = conversion.position(before)
  spec old_top = reach_numerator(from.axes, before, toward)
  spec old_bottom = reach_denominator(from.axes, before, toward)
  spec new_top = reach_numerator(to.axes, after, toward)
  spec new_bottom = reach_denominator(to.axes, after, toward)
  claim new_bottom > 0 and old_bottom > 0
  claim new_top * unit_size(to) * old_bottom == old_top * unit_size(from) * new_bottom

  reach_is_scaled(conversion, before, toward)
}

// What a conversion multiplies each numerator by. Its reverse gives the denominators' factor.
spec fn factor(conversion: Conversion) -> Int {
  if conversion.from.length == conversion.to.length { 1 } else { unit_size(conversion.from) }
}

proof fn reach_is_scaled(conversion: Conversion, before: Triple, toward: Direction) {
  spec (from, to) = (conversion.from.axes, conversion.to.axes)
  spec after = conversion.position(before)
  claim reach_numerator(to, after, toward)
    == reach_numerator(from, before, toward) * factor(conversion)

  claim reach_denominator(to, after, toward)
    == reach_denominator(from, before, toward) * factor(conversion.reversed())

  swaps_never_move_a_point(from, to, before, toward)
}

// Converting a position there and back gives each coordinate its exact value again.
pub proof fn converting_back_loses_nothing(conversion: Conversion, position: Triple, axis: Axis) {
  spec there = conversion.position(position)
  spec back = conversion.reversed().position(there)
  spec (before, after) = (position.at(axis), back.at(axis))
  claim after.numerator.value() * before.denominator.value()
    == before.numerator.value() * after.denominator.value()

  spec axes = conversion.from.axes
  spec toward = axes.direction(axis)
  reach_is_scaled(conversion, position, toward)
  reach_is_scaled(conversion.reversed(), there, toward)
  reach_along_axis(axes, position, axis)
  reach_along_axis(axes, back, axis)
}

proof fn reach_along_axis(axes: Axes, values: Triple, axis: Axis) {
  claim reach_numerator(axes, values, axes.direction(axis)) == values.at(axis).numerator.value()
  claim reach_denominator(axes, values, axes.direction(axis)) == values.at(axis).denominator.value()
}
