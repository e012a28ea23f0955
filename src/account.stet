// Says in plain words what a conversion does.
import ./axes { Axes, Axis, determinant }
import ./conversion { Conversion }
import ./number { significant_digits }
import ./rotation { RotationChange, angle_places }
import ./swaps { Source, Swaps }

// Gives each new number as a formula, and then in words, with the reason for its sign.
fn swap_line(axis: Axis, source: Source, reason: Str) -> Text {
  minus = if source.is_flipped { "-" } else { " " }
  place = if source.axis == axis { "same axis," } else { "swapped," }
  sign = if source.is_flipped { "sign flipped" } else { "sign kept" }
  "  new {axis.name} = {minus}old {source.axis.name}   {place.pad_end(10)} {sign.pad_end(12)}  ({reason})"
}

fn direction_reason(from: Axes, to: Axes, axis: Axis, source: Source) -> Text {
  (before, after) = (from.direction(source.axis), to.direction(axis))
  if before == after {
    "both point {after.name}"
  } else {
    "{after.name} is the opposite of {before.name}"
  }
}

fn length_lines(conversion: Conversion) -> List<Text> {
  (from, to) = conversion.length_change() else return ["  Lengths keep their unit."]
  change = "  Lengths go from {from.name} to {to.name}"
  scale = from.scale_to(to)
  if scale.has_last_digit() { return ["{change}, so each is multiplied by {scale}."] }
  [
    "{change}, so each is divided by {to.scale_to(from)}.",
    "  A result whose digits never end is rounded to {significant_digits} significant digits.",
  ]
}

fn position_lines(conversion: Conversion) -> List<Text> {
  (from, to) = (conversion.from.axes, conversion.to.axes)
  swaps = Swaps.for_positions(from, to)
  var lines: List<Text> = ["", "Positions"]
  for axis in Axis.all {
    source = swaps.source(axis)
    lines.push(swap_line(axis, source, direction_reason(from, to, axis, source)))
  }

  lines + length_lines(conversion)
}

table turn_reason(is_axis_reversed: Bool, is_hand_changed: Bool) -> Str {
  false | false => "the axis points the same way"
  true  | false => "the axis is reversed"
  false | true  => "the handedness changes"
  true  | true  => "the reversed axis and the change of handedness cancel"
}

fn order_lines(change: RotationChange) -> List<Text> {
  (from, to) = (change.from, change.to)
  renamed = "  On the new axes, the order {from.order.name} is {change.swapped_order().name}"
  if not change.needs_reordering() { return ["{renamed}, which is the order that's wanted."] }
  [
    "{renamed}, but {to.order.name} is wanted, so swaps aren't enough.",
    "  After them, three new angles are worked out for the same rotation, and rounded to {angle_places(to.unit)} places.",
    "  If the one about {to.order.second.name} is a right angle (gimbal lock), other angles about {to.order.first.name} and {to.order.third.name} would do as well.",
  ]
}

fn angle_unit_line(change: RotationChange) -> Text {
  (from, to) = (change.from.unit, change.to.unit)
  if from == to { return "  Angles keep their unit." }
  rounding = if change.needs_reordering() {
    ""
  } else {
    ", and are rounded to {significant_digits} significant digits, or to {angle_places(to)} places if that's finer"
  }

  "  Angles go from {from.name} to {to.name}{rounding}."
}

fn rotation_lines(conversion: Conversion) -> List<Text> {
  change = RotationChange.between(conversion.from, conversion.to) else return []
  (from, to) = (change.from_axes, change.to_axes)
  var lines: List<Text> = ["", "Rotations (the angles about x, y and z)"]
  for axis in Axis.all {
    source = change.swaps().source(axis)
    is_axis_reversed = from.direction(source.axis) != to.direction(axis)
    lines.push(swap_line(axis, source, turn_reason(is_axis_reversed, from.hand() != to.hand())))
  }

  lines + order_lines(change) + [angle_unit_line(change)]
}

pub fn of_conversion(conversion: Conversion) -> List<Text> {
  // The second line always says whether one set of axes is a mirror image of the other.
  claim result.size >= 2
  claim result[1]
    == if determinant(conversion.from.axes) == determinant(conversion.to.axes) {
      "Handedness stays the same."
    } else {
      "Handedness CHANGES."
    }

  (from, to) = (conversion.from, conversion.to)
  (from_hand, to_hand) = (from.axes.hand(), to.axes.hand())
  heading: List<Text> = [
    "From {from.code()} ({from_hand.title}) to {to.code()} ({to_hand.title})",
    if from_hand == to_hand { "Handedness stays the same." } else { "Handedness CHANGES." },
  ]
  heading + position_lines(conversion) + rotation_lines(conversion)
}
