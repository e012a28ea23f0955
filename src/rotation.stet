// Converts three angles from one convention to another.
import math { tau }
import extra/space { EulerOrder, Quat }
import ./axes { Axes, Axis }
import ./convention { AngleStyle, AngleUnit, Convention, Order }
import ./number { Number }
import ./swaps { Swaps }
import ./triple { Triple }

const precise_tau = Number.parse("6.28318530717958647692528676655900576839433879875021164194989")
  else panic("that's a number")

// Up to this size, `precise_tau` has enough digits to tell what's left after an angle's whole
// turns.
const largest_angle = Number.parse("1e30") else panic("that's a number")

pub data AngleTooLarge {}

fn full_turn(unit: AngleUnit) -> Number {
  match unit {
    :degrees => Number.of(360)
    :radians => precise_tau
  }
}

// Angles in a new order are rounded to this many places, so that the noise of floating point
// doesn't show. Angles that only change unit keep at least as many, however large they are.
pub table angle_places(unit: AngleUnit) -> Int {
  :degrees => 10
  :radians => 12
}

table library_order(order: Order) -> EulerOrder {
  :xyz => :xyz
  :xzy => :xzy
  :yxz => :yxz
  :yzx => :yzx
  :zxy => :zxy
  :zyx => :zyx
}

fn to_radians(angle: Number, unit: AngleUnit) -> F64 {
  angle.over(full_turn(unit)).remainder() * tau
}

// Half a turn, or for the middle angle a quarter, rounded toward zero at `angle_places`.
table range_end(unit: AngleUnit, is_middle: Bool) -> Number {
  :degrees | false => Number.of(180)
  :degrees | true  => Number.of(90)
  :radians | false => Number.of(3_141_592_653_589, 1_000_000_000_000)
  :radians | true  => Number.of(1_570_796_326_794, 1_000_000_000_000)
}

// Rounds to the nearest, unless that would leave the angle's range. The angle itself is in range,
// so rounding it toward zero then gives the range's end.
fn from_radians(radians: F64, unit: AngleUnit, is_middle: Bool) -> Number {
  claim is_within(result, if is_middle { 1 } else { 2 }, unit)

  angle = if unit == :degrees { radians.to_degrees() } else { radians }
  nearest = Number.parse(angle.to_fixed(angle_places(unit))) else panic("an Euler angle is finite")
  end = range_end(unit, is_middle)
  if nearest.abs().is_at_most(end) { return nearest }
  if radians < 0.0 { end.negated() } else { end }
}

// Finds the angles that give the same rotation in another order. The formulas only compare the axes
// with each other, so they hold for either hand.
fn reorder(angles: Triple, from: AngleStyle, to: AngleStyle) -> Triple {
  rotation = Quat.from_euler(
    library_order(from.order),
    to_radians(angles.at(from.order.first), from.unit),
    to_radians(angles.at(from.order.second), from.unit),
    to_radians(angles.at(from.order.third), from.unit),
  )
  (first, second, third) = rotation.to_euler(library_order(to.order))
  Triple.by_axis(axis => {
    radians = if axis == to.order.first {
      first
    } else if axis == to.order.second {
      second
    } else {
      third
    }

    from_radians(radians, to.unit, axis == to.order.second)
  })
}

pub data RotationChange { from_axes: Axes, from: AngleStyle, to_axes: Axes, to: AngleStyle }

// Returns none unless both codes say how their angles are written.
pub fn RotationChange.between(from: Convention, to: Convention) -> RotationChange? {
  RotationChange {
    from_axes: from.axes,
    from: try from.angle_style,
    to_axes: to.axes,
    to: try to.angle_style,
  }
}

pub fn RotationChange.swaps(self) -> Swaps { Swaps.for_rotations(@from_axes, @to_axes) }

// The old order, in the new axes' names.
pub fn RotationChange.swapped_order(self) -> Order {
  // The turns are about the same lines as before, in the same sequence.
  claim @to_axes.direction(result.first).line == @from_axes.direction(@from.order.first).line
  claim @to_axes.direction(result.second).line == @from_axes.direction(@from.order.second).line
  claim @to_axes.direction(result.third).line == @from_axes.direction(@from.order.third).line

  back = Swaps.for_positions(@to_axes, @from_axes)
  Order.starting(back.source(@from.order.first).axis, back.source(@from.order.second).axis)
}

pub fn RotationChange.needs_reordering(self) -> Bool { @swapped_order() != @to.order }

// The angles are the same but for their unit, and are only rounded if that changes.
pub spec fn are_same_angles(after: Triple, before: Triple, from: AngleUnit, to: AngleUnit) -> Bool {
  if from == to { return after == before }
  scale = full_turn(to).over(full_turn(from))
  after.x.is_fine_rounding_of(before.x.times(scale), angle_places(to))
    and after.y.is_fine_rounding_of(before.y.times(scale), angle_places(to))
    and after.z.is_fine_rounding_of(before.z.times(scale), angle_places(to))
}

pub spec fn has_huge_angle(angles: Triple) -> Bool {
  is_huge(angles.x) or is_huge(angles.y) or is_huge(angles.z)
}

spec fn is_huge(angle: Number) -> Bool {
  angle.numerator.magnitude.value()
    > 1_000_000_000_000_000 * 1_000_000_000_000_000 * angle.denominator.value()
}

// The angle's size is at most this many right angles. The digits of pi/2 are cut short, and not
// rounded up.
spec fn is_within(angle: Number, right_angles: Int, unit: AngleUnit) -> Bool {
  (top, bottom) = if unit == :degrees {
    (90, 1)
  } else {
    (1_570_796_326_794_896, 1_000_000_000_000_000)
  }

  angle.numerator.magnitude.value() * bottom <= right_angles * top * angle.denominator.value()
}

pub spec fn are_in_range(angles: Triple, style: AngleStyle) -> Bool {
  is_within(angles.at(style.order.first), 2, style.unit)
    and is_within(angles.at(style.order.second), 1, style.unit)
    and is_within(angles.at(style.order.third), 2, style.unit)
}

pub fn RotationChange.apply(self, angles: Triple) -> Triple {
  // Where swaps and signs are enough, nothing else is done.
  claim if @swapped_order() == @to.order and @from.unit == @to.unit {
    succeeds and result == Swaps.for_rotations(@from_axes, @to_axes).apply(angles)
  }

  claim if @swapped_order() == @to.order and succeeds {
    are_same_angles(result, @swaps().apply(angles), @from.unit, @to.unit)
  }

  claim if @swapped_order() != @to.order and succeeds { are_in_range(result, @to) }
  claim fails
    == ((@swapped_order() != @to.order or @from.unit != @to.unit) and has_huge_angle(angles))

  swapped = @swaps().apply(angles)
  if not @needs_reordering() and @from.unit == @to.unit { return swapped }
  if not angles.largest_size().is_at_most(largest_angle) { fail AngleTooLarge {} }
  if @needs_reordering() {
    return reorder(swapped, AngleStyle { order: @swapped_order(), unit: @from.unit }, @to)
  }

  scale = full_turn(@to.unit).over(full_turn(@from.unit))
  swapped.map(angle => angle.times(scale).rounded_keeping(angle_places(@to.unit)))
}
