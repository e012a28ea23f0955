// Takes a quaternion from one set of axes to another.
import ./axes { Axes, Direction, determinant, overlap }
import ./number { Number, spells }
import ./swaps { Source, Swaps }
import ./triple { Triple }

part proofs/quaternion

// It follows its code's hand, and may have any length.
pub data Quaternion { vector: Triple, w: Number }

// The four words are exactly x, y, z and w.
pub spec fn Quaternion.is_spelled_by(self, words: [[u8]]) -> Bool {
  words.size == 4
    and spells(words[0], @vector.x)
    and spells(words[1], @vector.y)
    and spells(words[2], @vector.z)
    and spells(words[3], @w)
}

spec data Vector { x: Int, y: Int, z: Int }

spec fn Vector.dot(self, other: Vector) -> Int { @x * other.x + @y * other.y + @z * other.z }

spec fn Vector.cross(self, other: Vector) -> Vector {
  Vector {
    x: @y * other.z - @z * other.y,
    y: @z * other.x - @x * other.z,
    z: @x * other.y - @y * other.x,
  }
}

// One step in this direction, in the axes' own coordinates.
spec fn step(axes: Axes, way: Direction) -> Vector {
  Vector { x: overlap(axes.x, way), y: overlap(axes.y, way), z: overlap(axes.z, way) }
}

// How far the object's own `side` points `toward` a direction, times the square of the quaternion's
// length. This is the textbook's formula, and in a code's own coordinates it follows the code's
// hand.
spec fn pointing(axes: Axes, v: Vector, w: Int, side: Direction, toward: Direction) -> Int {
  (s, t) = (step(axes, side), step(axes, toward))
  (w * w - v.dot(v)) * s.dot(t) + 2 * v.dot(s) * v.dot(t) + 2 * w * v.dot(s.cross(t))
}

// The same rotation in whole numbers: each part is multiplied by all four denominators.
spec fn Quaternion.whole(self) -> (Vector, Int) {
  (x, y, z) = (@vector.x, @vector.y, @vector.z)
  (a, b, c) = (x.denominator.value(), y.denominator.value(), z.denominator.value())
  d = @w.denominator.value()
  vector = Vector {
    x: x.numerator.value() * b * c * d,
    y: y.numerator.value() * a * c * d,
    z: z.numerator.value() * a * b * d,
  }

  (vector, @w.numerator.value() * a * b * c)
}

// The two are as long as each other, and leave each side of the object pointing the same way.
pub spec fn faces_same_way(from: Axes, before: Quaternion, to: Axes, after: Quaternion) -> Bool {
  (old_v, old_w) = before.whole()
  (new_v, new_w) = after.whole()
  new_v.dot(new_v) + new_w * new_w == old_v.dot(old_v) + old_w * old_w
    and every side: Direction, toward: Direction {
      pointing(to, new_v, new_w, side, toward) == pointing(from, old_v, old_w, side, toward)
    }
}

pub fn Quaternion.converted(self, from: Axes, to: Axes) -> Quaternion {
  claim faces_same_way(from, self, to, result)
  claim result.vector == Swaps.for_rotations(from, to).apply(@vector) and result.w == @w

  after = Quaternion { vector: Swaps.for_rotations(from, to).apply(@vector), w: @w }
  proof swaps_keep_facing(from, self, to, after)
  after
}
