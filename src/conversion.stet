// Converts poses from one convention to another.
import ./axes { Axes, Axis, Direction, determinant }
import ./convention { Convention, LengthUnit }
import ./number { Number }
import ./pose { Pose }
import ./rotation { RotationChange, are_in_range, are_same_angles, has_huge_angle }
import ./swaps { Swaps, swaps_never_move_a_point, swaps_never_reverse_a_turn }
import ./triple { Triple, reach_along_axis, reach_denominator, reach_numerator }

part proofs/conversion

pub data Conversion { from: Convention, to: Convention }
  where (from.length is none) == (to.length is none)

// Only one of the two codes has a length unit, so there's no telling how lengths should change.
pub data OneLengthUnit {}

pub fn Conversion.new(from: Convention, to: Convention) -> Conversion {
  if (from.length is none) != (to.length is none) { fail OneLengthUnit {} }
  Conversion { from, to }
}

pub fn Conversion.reversed(self) -> Conversion { Conversion { from: @to, to: @from } }

// Returns the old unit and the new one, or none if lengths stay as they are.
pub fn Conversion.length_change(self) -> (LengthUnit, LengthUnit)? {
  (from, to) = (try @from.length, try @to.length)
  if from == to { none } else { (from, to) }
}

pub fn Conversion.position(self, position: Triple) -> Triple {
  // In the same unit, swaps and signs are all that's done, so no digit is lost in printing.
  claim if @from.length == @to.length {
    result == Swaps.for_positions(@from.axes, @to.axes).apply(position)
  }

  swapped = Swaps.for_positions(@from.axes, @to.axes).apply(position)
  (from, to) = @length_change() else return swapped
  scale = from.scale_to(to)
  swapped.map(length => length.times(scale))
}

pub type RotationError = no_angles_in_code | too_large

pub fn RotationError.message(self) -> Text {
  match self {
    :no_angles_in_code =>
      "a rotation needs an order and an angle unit in both codes, as in RUB:m:yxz:deg"
    :too_large => "an angle beyond 1e30 can't be put in another order or unit"
  }
}

// Both codes turn about the same lines, in the same sequence.
pub spec fn Conversion.keeps_sequence(self) -> Bool {
  @from.angle_style is some(from)
    and @to.angle_style is some(to)
    and @from.axes.direction(from.order.first).line == @to.axes.direction(to.order.first).line
    and @from.axes.direction(from.order.second).line == @to.axes.direction(to.order.second).line
    and @from.axes.direction(from.order.third).line == @to.axes.direction(to.order.third).line
}

// Seen from any direction, the turn about that line is as large as it was and goes the same way,
// apart from any change of unit.
pub spec fn Conversion.is_same_turn(self, before: Triple, after: Triple) -> Bool {
  (from, to) = (@from.axes, @to.axes)
  @from.angle_style is some(old_style)
    and @to.angle_style is some(new_style)
    and any swapped: Triple {
      are_same_angles(after, swapped, old_style.unit, new_style.unit) and every toward: Direction {
        reach_numerator(to, swapped, toward) * determinant(to)
            == reach_numerator(from, before, toward) * determinant(from)
          and reach_denominator(to, swapped, toward) == reach_denominator(from, before, toward)
      }
    }
}

pub spec fn Conversion.can_turn(self, angles: Triple) -> Bool {
  @from.angle_style is some(from)
    and @to.angle_style is some(to)
    and ((@keeps_sequence() and from.unit == to.unit) or not has_huge_angle(angles))
}

pub fn Conversion.rotation(self, angles: Triple) -> Triple {
  claim succeeds == @can_turn(angles)
  claim if @keeps_sequence() and succeeds { @is_same_turn(angles, result) }
  claim if not @keeps_sequence() and succeeds {
    @to.angle_style is some(style) and are_in_range(result, style)
  }

  change = RotationChange.between(@from, @to) else fail RotationError.no_angles_in_code
  spec swapped = change.swaps().apply(angles)
  prove every toward: Direction {
    reach_numerator(@to.axes, swapped, toward) * determinant(@to.axes)
        == reach_numerator(@from.axes, angles, toward) * determinant(@from.axes)
      and reach_denominator(@to.axes, swapped, toward)
        == reach_denominator(@from.axes, angles, toward)
  } by {
    swaps_never_reverse_a_turn(@from.axes, @to.axes, angles, toward)
  }

  change.apply(angles) catch _ { fail RotationError.too_large }
}

pub fn Conversion.pose(self, pose: Pose) -> Pose {
  claim succeeds == if pose.rotation is some(angles) { @can_turn(angles) } else { true }
  claim if succeeds { @is_same_place(pose.position, result.position) }

  // A rotation is never dropped or made up, and is converted just as it would be by itself.
  claim if succeeds { (result.rotation is none) == (pose.rotation is none) }
  claim if succeeds and pose.rotation is some(before) and result.rotation is some(after) {
    @rotation(before) returns alone
      and after == alone
      and (not @keeps_sequence() or @is_same_turn(before, after))
  }

  position = @position(pose.position)
  prove every toward: Direction { @is_as_far(pose.position, position, toward) } by {
    position_stays_put(self, pose.position, toward)
  }

  Pose { position, rotation: pose.rotation.map(angles => @rotation(angles)) }
}

// A code with no length unit is only ever paired with another, so any one size does for both.
pub spec fn unit_size(convention: Convention) -> Int { convention.length?.micrometers else 1 }

// In this direction, the two positions are as many micrometers from the origin.
pub spec fn Conversion.is_as_far(self, before: Triple, after: Triple, toward: Direction) -> Bool {
  old_top = reach_numerator(@from.axes, before, toward)
  old_bottom = reach_denominator(@from.axes, before, toward)
  new_top = reach_numerator(@to.axes, after, toward)
  new_bottom = reach_denominator(@to.axes, after, toward)
  new_bottom > 0
    and old_bottom > 0
    and new_top * unit_size(@to) * old_bottom == old_top * unit_size(@from) * new_bottom
}

pub spec fn Conversion.is_same_place(self, before: Triple, after: Triple) -> Bool {
  every toward: Direction { @is_as_far(before, after, toward) }
}

// In any direction, a converted position is as far from the origin as it was.
pub proof fn position_stays_put(conversion: Conversion, before: Triple, toward: Direction) {
  claim conversion.is_as_far(before, conversion.position(before), toward)

  reach_is_scaled(conversion, before, toward)
}

// Converting a position there and back gives each coordinate its exact value again.
pub proof fn converting_back_loses_nothing(conversion: Conversion, position: Triple, axis: Axis) {
  spec there = conversion.position(position)
  spec back = conversion.reversed().position(there)
  spec (before, after) = (position.at(axis), back.at(axis))
  claim after.numerator.value() * before.denominator.value()
    == before.numerator.value() * after.denominator.value()

  spec axes = conversion.from.axes
  spec toward = axes.direction(axis)
  reach_is_scaled(conversion, position, toward)
  reach_is_scaled(conversion.reversed(), there, toward)
  reach_along_axis(axes, position, axis)
  reach_along_axis(axes, back, axis)
}
