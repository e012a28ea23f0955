import extra/space { Quat }
import ./arrows { Orientation, expect_same_facing }
import ./convention { AngleStyle }
import ./fixtures { number_from }

fn quaternion(parts: [Text]) -> Quaternion {
  [x, y, z, w] = parts.map(part => number_from(part)) else panic("there are four parts")
  Quaternion { vector: Triple { x, y, z }, w }
}

fn converted(from: Str, to: Str, parts: Str) -> Text {
  after =
    quaternion(parts.words().map(word => "{word}")).converted(Axes.parse(from), Axes.parse(to))
  "{after.vector}, {after.w}"
}

test "a quaternion is swapped and flipped as angles are, and never normalised" {
  expect converted("RUB", "RUF", "1 2 3 4") == "-1, -2, 3, 4"
  expect converted("RUB", "FLU", "0.12345678901234567890123 2 -3 -4.0")
    == "3, -0.12345678901234567890123, 2, -4"
  expect converted("RUB", "FRU", "0 0 0 0") == "0, 0, 0, 0"
}

// The model that turns arrows only knows angles, so a unit quaternion is put in those.
fn orientation(axes: Axes, rotation: Quaternion) -> Orientation {
  parts = (rotation.vector.texts() + [rotation.w.text()]).map(
    text => text.to_float() else panic("that's a float")
  )
  (x, y, z) = Quat { parts: [parts[0], parts[1], parts[2], parts[3]] }.to_euler(:xyz)
  angles = Triple { x: number_from("{x}"), y: number_from("{y}"), z: number_from("{z}") }
  Orientation(axes, AngleStyle { order: :xyz, unit: :radians }, angles)
}

test "a converted quaternion faces the same way" (from: Axes, to: Axes, parts: [i8; 4]) {
  length = F64(parts.sum(part => Int(part) * part)).sqrt()
  if length == 0.0 { return }
  before = quaternion(parts.map(part => "{F64(part) / length}"))
  expect_same_facing(orientation(from, before), orientation(to, before.converted(from, to)), 1e-9)
}
