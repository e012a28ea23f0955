// Says in plain words what a conversion does.
import printf
import ./attitude { Turn }
import ./axes { Axes, Axis, determinant }
import ./conversion { Conversion }
import ./groups { Kind }
import ./log { Column, Tally }
import ./number { significant_digits }
import ./rotation { RotationChange, angle_places }
import ./swaps { Source, Swaps }

fn signed(source: Source) -> Str {
  if source.is_flipped { "-" } else { " " }
}

fn sign_words(source: Source, reason: Str) -> Text {
  sign = if source.is_flipped { "sign flipped" } else { "sign kept" }
  "{sign.pad_end(12)}  ({reason})"
}

// Gives each new number as a formula, and then in words, with the reason for its sign.
fn swap_line(axis: Axis, source: Source, reason: Str) -> Text {
  place = if source.axis == axis { "same axis," } else { "swapped," }
  "  new {axis.name} = {signed(source)}old {source.axis.name}   {place.pad_end(10)} {sign_words(source, reason)}"
}

fn direction_reason(from: Axes, to: Axes, axis: Axis, source: Source) -> Text {
  (before, after) = (from.direction(source.axis), to.direction(axis))
  if before == after {
    "both point {after.name}"
  } else {
    "{after.name} is the opposite of {before.name}"
  }
}

fn length_lines(conversion: Conversion) -> List<Text> {
  (from, to) = conversion.length_change() else return ["  Lengths keep their unit."]
  change = "  Lengths go from {from.name} to {to.name}"
  scale = from.scale_to(to)
  if scale.has_last_digit() { return ["{change}, so each is multiplied by {scale}."] }
  [
    "{change}, so each is divided by {to.scale_to(from)}.",
    "  A result whose digits never end is rounded to {significant_digits} significant digits.",
  ]
}

fn position_lines(conversion: Conversion) -> List<Text> {
  (from, to) = (conversion.from.axes, conversion.to.axes)
  swaps = Swaps.for_positions(from, to)
  var lines: List<Text> = ["", "Positions"]
  for axis in Axis.all {
    source = swaps.source(axis)
    lines.push(swap_line(axis, source, direction_reason(from, to, axis, source)))
  }

  lines + length_lines(conversion)
}

table turn_reason(is_axis_reversed: Bool, is_hand_changed: Bool) -> Str {
  false | false => "the axis points the same way"
  true  | false => "the axis is reversed"
  false | true  => "the handedness changes"
  true  | true  => "the reversed axis and the change of handedness cancel"
}

fn turn_sign_reason(from: Axes, to: Axes, axis: Axis, source: Source) -> Str {
  turn_reason(from.direction(source.axis) != to.direction(axis), from.hand() != to.hand())
}

fn turn_swap_lines(from: Axes, to: Axes) -> List<Text> {
  Axis.all.map(axis => {
    source = Swaps.for_rotations(from, to).source(axis)
    swap_line(axis, source, turn_sign_reason(from, to, axis, source))
  })
}

fn order_lines(change: RotationChange) -> List<Text> {
  (from, to) = (change.from, change.to)
  renamed = "  On the new axes, the order {from.order.name} is {change.swapped_order().name}"
  if not change.needs_reordering() { return ["{renamed}, which is the order that's wanted."] }
  [
    "{renamed}, but {to.order.name} is wanted, so swaps aren't enough.",
    "  After them, three new angles are worked out for the same rotation, and rounded to {angle_places(to.unit)} places.",
    "  If the one about {to.order.second.name} is a right angle (gimbal lock), other angles about {to.order.first.name} and {to.order.third.name} would do as well.",
  ]
}

fn angle_unit_line(change: RotationChange) -> Text {
  (from, to) = (change.from.unit, change.to.unit)
  if from == to { return "  Angles keep their unit." }
  rounding = if change.needs_reordering() {
    ""
  } else {
    ", and are rounded to {significant_digits} significant digits, or to {angle_places(to)} places if that's finer"
  }

  "  Angles go from {from.name} to {to.name}{rounding}."
}

fn rotation_lines(conversion: Conversion) -> List<Text> {
  change = RotationChange.between(conversion.from, conversion.to) else return []
  ["", "Rotations (the angles about x, y and z)"]
    + turn_swap_lines(change.from_axes, change.to_axes)
    + order_lines(change)
    + [angle_unit_line(change)]
}

// Each angle stays in its column, so its line says which axes it's about in place of a swap.
fn attitude_lines(conversion: Conversion) -> List<Text> {
  change = RotationChange.between(conversion.from, conversion.to) else return []
  (from, to) = (change.from_axes, change.to_axes)
  var lines: List<Text> = ["", "Attitudes (yaw, pitch and roll)"]
  for turn in Turn.all {
    axis = to.axis_on(turn.line)
    source = change.swaps().source(axis)
    name = turn.name.pad_end(5)
    sign = sign_words(source, turn_sign_reason(from, to, axis, source))
    lines.push(
      "  new {name} = {signed(source)}old {name}   was about {source.axis.name}, is about {axis.name}, {sign}"
    )
  }

  lines + order_lines(change) + [angle_unit_line(change)]
}

fn quaternion_lines(conversion: Conversion) -> List<Text> {
  ["", "Quaternions"]
    + turn_swap_lines(conversion.from.axes, conversion.to.axes)
    + ["  w keeps its value, and no digit is lost."]
}

// The second line says whether one set of axes is a mirror image of the other.
spec fn tells_of_handedness(lines: [Text], conversion: Conversion) -> Bool {
  is_same = determinant(conversion.from.axes) == determinant(conversion.to.axes)
  lines.size >= 2
    and lines[1] == if is_same { "Handedness stays the same." } else { "Handedness CHANGES." }
}

// This is the one line of an account that's never left out. It's none if the handedness is kept.
pub fn handedness_warning(conversion: Conversion) -> Text? {
  if conversion.from.axes.hand() == conversion.to.axes.hand() { return none }
  "Handedness CHANGES."
}

fn heading(conversion: Conversion) -> List<Text> {
  (from, to) = (conversion.from, conversion.to)
  [
    "From {from.code()} ({from.axes.hand().title}) to {to.code()} ({to.axes.hand().title})",
    handedness_warning(conversion) else "Handedness stays the same.",
  ]
}

pub fn of_conversion(conversion: Conversion) -> List<Text> {
  claim tells_of_handedness(result, conversion)

  heading(conversion) + position_lines(conversion) + rotation_lines(conversion)
}

fn kind_lines(conversion: Conversion, kind: Kind) -> List<Text> {
  match kind {
    :position => position_lines(conversion)
    :rotation => rotation_lines(conversion)
    :attitude => attitude_lines(conversion)
    :quaternion => quaternion_lines(conversion)
  }
}

fn tally_line(tally: Tally) -> Text {
  group = printf.replace_control_chars(tally.group.text())
  "  {group}: {tally.converted.with_noun("row")} converted, {tally.lost.with_commas()} lost"
}

// A name may be empty or repeated, so its place is given too.
fn column_line(column: Column) -> Text {
  "  column {column.at + 1}: \"{printf.replace_control_chars(column.name)}\""
}

pub fn of_log(conversion: Conversion, tallies: [Tally], left_alone: [Column]) -> List<Text> {
  claim tells_of_handedness(result, conversion)

  kinds = Kind.all.filter(kind => tallies.any(tally => tally.group.kind == kind))
  heading(conversion)
    + kinds.flat_map(kind => kind_lines(conversion, kind))
    + ["", "Groups"]
    + tallies.map(tally => tally_line(tally))
    + ["", if left_alone.is_empty() { "No column was left alone." } else { "Left alone" }]
    + left_alone.map(column => column_line(column))
}
