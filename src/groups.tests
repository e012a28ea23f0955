import ./arrows { Orientation, expect_same_facing }
import ./axes { Axes }
import ./convention { AngleStyle }
import ./fixtures { conversion_between, exact, whole_conversion }
import ./rotation { RotationChange }

test "a group is a kind and its exact names" {
  expect Group.parse("position=a,b,c") == Group { kind: :position, names: ["a", "b", "c"] }
  expect Group.parse(`quaternion=q x, y,"z",w=1`).names == ["q x", " y", `"z"`, "w=1"]
}

test "a malformed group is refused" {
  text = each(
    "",
    "position",
    "position=",
    "=a,b,c",
    "Position=a,b,c",
    "position=a,b",
    "position=a,,c",
    "rotation=a,b,c,",
    "attitude=a,b,c,d",
    "quaternion=a,b,c",
  )
  expect Group.parse(text) fails MalformedGroup {}
}

test "each kind is converted in its own way" {
  conversion = conversion_between("RUB:m:yxz:deg", "FRU:cm:zyx:deg")
  (kind, expected) = each(
    (Kind.position, "-300 100 200"),
    (Kind.rotation, "3 -1 -2"),
    (Kind.attitude, "-1 -2 3"),
    (Kind.quaternion, "3 -1 -2 4"),
  )
  numbers = List.filled_by(kind.size, at => Number.of(at + 1))
  expect kind.convert(conversion, numbers).map(number => number.text()).join(" ") == expected
}

// Goes by the code's letters alone.
fn about_xyz(axes: Axes, yaw_pitch_roll: [Number]) -> Triple {
  Triple.by_axis(axis => {
    at = "UDRLFB".find(axes.code()[Int(axis)]) else panic("that's a direction")
    yaw_pitch_roll[at / 2]
  })
}

test "a converted attitude faces the same way" (
  from_axes: Axes,
  from: AngleStyle,
  to_axes: Axes,
  to: AngleStyle,
  angles: [i8; 3],
) {
  conversion = whole_conversion(RotationChange { from_axes, from, to_axes, to }, :meters)
  before = angles.map(angle => Number.of(angle))
  after = Kind.attitude.convert(conversion, before)
  expect_same_facing(
    Orientation(from_axes, from, about_xyz(from_axes, before)),
    Orientation(to_axes, to, about_xyz(to_axes, after)),
    1e-9,
  )
}
