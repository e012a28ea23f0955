import ./arrows { Orientation, expect_same_facing }
import ./fixtures { number_from }
import ./rows

fn change_between(from: Str, to: Str) -> RotationChange {
  RotationChange.between(Convention.parse(from), Convention.parse(to))
    else panic("both have angles")
}

fn turned(from: Str, to: Str, angles: Str) -> Text {
  "{change_between(from, to).apply(rows.parse_triple(angles))}"
}

test "in the same order, angles are only swapped and flipped" {
  // OpenXR to Unity, and to ROS
  expect turned("RUB:m:yxz:deg", "RUF:m:yxz:deg", "10, 20, 30") == "-10, -20, 30"
  expect turned("RUB:m:yxz:deg", "FLU:m:zyx:deg", "90, 720.1234567890123456789, 30")
    == "-30, -90, 720.1234567890123456789"
}

test "a change of unit is rounded to 15 digits" {
  expect turned("RUB:m:yxz:deg", "RUB:m:yxz:rad", "0, 90, -180")
    == "0, 1.5707963267949, -3.14159265358979"
  expect turned("RUB:m:yxz:rad", "RUB:m:yxz:deg", "1, 1.5707963267948966, 0")
    == "57.2957795130823, 90, 0"
}

test "a change of unit keeps what's left of an angle after many whole turns" {
  expect turned("RUB:m:yxz:deg", "RUB:m:yxz:rad", "0, 360000000000000000000030, 0")
    == "0, 6283185307179586476925.810365334604, 0"
}

test "in another order, angles are worked out afresh" {
  expect turned("RUB:m:yxz:deg", "RUB:m:xyz:deg", "0, 30, 0") == "0, 30, 0"
  expect turned("RUB:m:yxz:deg", "RUB:m:zyx:deg", "90, 0, 90") == "0, -90, 90"
  expect turned("RUB:m:yxz:deg", "RUB:m:xyz:rad", "0, 0, 450") == "0, 0, 1.570796326795"
}

test "whole turns are taken out exactly, and an angle too large for that is refused" {
  expect turned("RUB:m:yxz:deg", "RUB:m:xyz:deg", "0, 360000000000000000000030, 0") == "0, 30, 0"
  expect turned("RUB:m:yxz:rad", "RUB:m:xyz:rad", "1e22, 0, 0") == "-1.020177392559, 0, 0"
  expect turned("RUB:m:yxz:rad", "RUB:m:xyz:rad", "1e30, 0, 0") == "-3.051353329692, 0, 0"
  expect turned("RUB:m:yxz:rad", "RUB:m:xyz:rad", "-1.1e30, 0, 0") fails AngleTooLarge {}
}

// This checks what's printed, as a tool that reads it into floats would.
fn expect_within_half_a_turn(angles: Triple, style: AngleStyle) {
  half = if style.unit == :degrees { 180.0 } else { tau / 2.0 }
  for axis in Axis.all {
    angle = angles.at(axis).text().to_float() else panic("that's a number")
    expect angle.abs() <= if axis == style.order.second { half / 2.0 } else { half }
  }
}

fn expect_converts_well(change: RotationChange, before: Triple) {
  after = change.apply(before)
  expect_same_facing(
    Orientation(change.from_axes, change.from, before),
    Orientation(change.to_axes, change.to, after),
    1e-10,
  )
  if change.needs_reordering() { expect_within_half_a_turn(after, change.to) }
}

// The middle angle is rounded to 90 here, though the rotation isn't quite locked.
test "just off gimbal lock, the outer angles still add up" {
  change = change_between("RUB:m:yxz:rad", "RUB:m:zyx:deg")
  angles = rows.parse_triple("0.3, 1.570796326795, 0")
  expect change.apply(angles).y.text() == "90"
  expect_converts_well(change, angles)
}

test "a converted rotation faces the same way" (change: RotationChange, x: i16, y: i16, z: i16) {
  expect_converts_well(change, Triple {
    x: Number.of(x, 37),
    y: Number.of(y, 37),
    z: Number.of(z, 37),
  })
}

// An angle at a multiple of 90 degrees, or a power of ten from one, is where gimbal lock lies.
data NearRightAngle { quarters: Quarters, closeness: Closeness?, is_below: Bool }
type Quarters = Int where -2 <= it <= 2
type Closeness = Int where 0 <= it <= 14

fn NearRightAngle.degrees(self) -> Number {
  right_angle = Number.of(90 * @quarters)
  closeness = @closeness else return right_angle
  right_angle.minus(Number.of(if @is_below { 1 } else { -1 }, 10.pow(closeness)))
}

test "it faces the same way at gimbal lock, and near it" (
  change: RotationChange,
  x: NearRightAngle,
  y: NearRightAngle,
  z: NearRightAngle,
) {
  in_degrees = RotationChange { ..change, from: AngleStyle { ..change.from, unit: :degrees } }
  expect_converts_well(in_degrees, Triple { x: x.degrees(), y: y.degrees(), z: z.degrees() })
}

test "it faces the same way when the new order is the one that locks" (
  change: RotationChange,
  first: i8,
  middle: NearRightAngle,
  last: i8,
) {
  order = change.from.order
  locked = Triple.by_axis(axis => {
    if axis == order.second {
      middle.degrees()
    } else {
      Number.of(if axis == order.first { first } else { last })
    }
  })

  there = RotationChange { ..change, from: AngleStyle { order, unit: :degrees } }
  back = RotationChange {
    from_axes: there.to_axes,
    from: there.to,
    to_axes: there.from_axes,
    to: there.from,
  }

  expect_converts_well(back, there.apply(locked))
}

type Scale = Int where 0 <= it <= 22

// The model has its own digits of pi.
fn one_turn(unit: AngleUnit) -> Number {
  if unit == :degrees { return Number.of(360) }
  number_from("6.283185307179586476925286766559005768394338798750")
}

fn without_whole_turns(angle: Number, unit: AngleUnit) -> Number {
  part = number_from("{angle.over(one_turn(unit)).remainder()}")
  part.times(one_turn(unit))
}

test "it faces the same way, however many whole turns its angles have" (
  change: RotationChange,
  parts: [i8; 3],
  turns: [i16; 3],
  scale: Scale,
) {
  small = Triple.by_axis(axis => Number.of(parts[Int(axis)], 37))
  large = Triple.by_axis(axis => {
    count = number_from("{turns[Int(axis)]}e{scale}")
    small.at(axis).minus(count.times(one_turn(change.from.unit)))
  })

  for order in Order.all {
    for unit in AngleUnit.all {
      to = AngleStyle { order, unit }
      after =
        RotationChange { ..change, to }.apply(large).map(angle => without_whole_turns(angle, unit))
      expect_same_facing(
        Orientation(change.from_axes, change.from, small),
        Orientation(change.to_axes, to, after),
        1e-11,
      )
    }
  }
}
