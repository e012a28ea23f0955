// Puts a code into plain words.
import ./axes { Axes, Axis, Direction, Hand }
import ./convention { AngleStyle, Convention }

// What a positive angle about an axis that points this way does to a head that faces forward.
table positive_turn(hand: Hand, axis: Direction) -> Str {
  :right | :right   => "pitch: a positive angle looks up"
  :right | :left    => "pitch: a positive angle looks down"
  :right | :up      => "yaw: a positive angle turns left"
  :right | :down    => "yaw: a positive angle turns right"
  :right | :back    => "roll: a positive angle leans left"
  :right | :forward => "roll: a positive angle leans right"
  :left  | :right   => "pitch: a positive angle looks down"
  :left  | :left    => "pitch: a positive angle looks up"
  :left  | :up      => "yaw: a positive angle turns right"
  :left  | :down    => "yaw: a positive angle turns left"
  :left  | :back    => "roll: a positive angle leans right"
  :left  | :forward => "roll: a positive angle leans left"
}

fn rotation_lines(axes: Axes, style: AngleStyle) -> List<Text> {
  order = style.order
  var lines: List<Text> = [
    "Angles are in {style.unit.name}, follow the {axes.hand().name}-hand rule, and are written in the order x, y, z.",
    "The object turns about its own axes, which move with it:",
  ]
  for step, axis in [order.first, order.second, order.third] {
    lines.push(
      "  {step + 1}. about {axis.name} ({positive_turn(axes.hand(), axes.direction(axis))})"
    )
  }

  lines.push(
    "That's the same as turning about the fixed axes {order.third.name}, {order.second.name} and then {order.first.name}."
  )
  lines
}

pub fn explanation(convention: Convention) -> List<Text> {
  axes = convention.axes
  var lines: List<Text> = ["{convention.code()} is {axes.hand().title}."]
  for axis in Axis.all {
    lines.push("  +{axis.name} points {axes.direction(axis).name}")
  }

  if convention.length is some(unit) { lines.push("Lengths are in {unit.name}.") }
  if convention.angle_style is some(style) { lines.append(rotation_lines(axes, style)) }
  lines
}
