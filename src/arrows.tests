// A model of rotations, for tests. It turns real arrows, and knows nothing of swaps.
import ./axes { Axes, Direction }
import ./convention { AngleStyle }
import ./triple { Triple }

// The parts point right, up and back.
pub type Arrow = [F64; 3]

table arrow(direction: Direction) -> Arrow {
  :right   => [1.0, 0.0, 0.0]
  :left    => [-1.0, 0.0, 0.0]
  :up      => [0.0, 1.0, 0.0]
  :down    => [0.0, -1.0, 0.0]
  :back    => [0.0, 0.0, 1.0]
  :forward => [0.0, 0.0, -1.0]
}

fn blend(a: Arrow, of_a: F64, b: Arrow, of_b: F64) -> Arrow {
  [a[0] * of_a + b[0] * of_b, a[1] * of_a + b[1] * of_b, a[2] * of_a + b[2] * of_b]
}

// Where the object's own `side` points after the rotation. In either hand, a positive turn about x
// takes y toward z, one about y takes z toward x, and one about z takes x toward y.
pub fn facing(axes: Axes, style: AngleStyle, angles: Triple, side: Direction) -> Arrow {
  var own = [arrow(axes.x), arrow(axes.y), arrow(axes.z)]
  for letter in style.order.name.bytes {
    about = Int(letter - 'x')
    angle = "{[angles.x, angles.y, angles.z][about]}".to_float() else panic("that's a float")
    radians = if style.unit == :degrees { angle.to_radians() } else { angle }
    (a, b) = (own[(about + 1) % 3], own[(about + 2) % 3])
    own[(about + 1) % 3] = blend(a, radians.cos(), b, radians.sin())
    own[(about + 2) % 3] = blend(a, -radians.sin(), b, radians.cos())
  }

  at = [axes.x, axes.y, axes.z].find_where(way => way.line == side.line)
    else panic("each line is used")
  blend(own[at], if [axes.x, axes.y, axes.z][at] == side { 1.0 } else { -1.0 }, own[at], 0.0)
}

// Three angles, with all that the model needs to turn an object by them.
pub data Orientation { axes: Axes, style: AngleStyle, angles: Triple }

pub fn Orientation.new(axes: Axes, style: AngleStyle, take angles: Triple) -> Orientation {
  Orientation { axes, style, angles }
}

// Each side of the object points the same way, with each part of its arrow within the tolerance.
pub fn expect_same_facing(before: Orientation, after: Orientation, tolerance: F64) {
  for side in Direction.all {
    was = facing(before.axes, before.style, before.angles, side)
    now = facing(after.axes, after.style, after.angles, side)
    for part in 0..3 { expect (was[part] - now[part]).abs() < tolerance }
  }
}
