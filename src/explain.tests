import ./arrows { facing }
import ./convention { Order }
import ./number { Number }
import ./triple { Triple }

// What a small positive angle about one axis does to a head, by the model that turns arrows.
fn seen(axes: Axes, style: AngleStyle, about: Axis) -> Str {
  turn = Triple.by_axis(axis => Number.of(if axis == about { 1 } else { 0 }, 2))
  [nose_right, nose_up, _] = facing(axes, style, turn, :forward)
  [crown_right, _, _] = facing(axes, style, turn, :up)
  if nose_up > 0.0 { return "pitch: a positive angle looks up" }
  if nose_up < 0.0 { return "pitch: a positive angle looks down" }
  if nose_right > 0.0 { return "yaw: a positive angle turns right" }
  if nose_right < 0.0 { return "yaw: a positive angle turns left" }
  if crown_right > 0.0 {
    "roll: a positive angle leans right"
  } else {
    "roll: a positive angle leans left"
  }
}

test "in every code, each turn is described as the model sees it" {
  style = AngleStyle { order: each(Order.all), unit: :radians }
  for x in Direction.all {
    for y in Direction.all.filter(way => way.line != x.line) {
      for z in Direction.all.filter(way => way.line != x.line and way.line != y.line) {
        axes = Axes { x, y, z }
        lines = explanation(Convention { axes, length: :meters, angle_style: style })
        for step, axis in [style.order.first, style.order.second, style.order.third] {
          expect lines.has("  {step + 1}. about {axis.name} ({seen(axes, style, axis)})")
        }
      }
    }
  }
}
