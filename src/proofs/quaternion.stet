// The lemmas behind the claim that a quaternion faces the same way.
part of quaternion

const real_axes = Axes { x: :right, y: :up, z: :back }

// The vector part, as it would be written for right, up and back, which are right-handed.
spec fn in_real_axes(axes: Axes, v: Vector) -> Vector {
  (x, y, z) = (v.dot(step(axes, :right)), v.dot(step(axes, :up)), v.dot(step(axes, :back)))
  if determinant(axes) == 1 { Vector { x, y, z } } else { Vector { x: -x, y: -y, z: -z } }
}

proof fn length_is_real(axes: Axes, v: Vector) {
  spec real = in_real_axes(axes, v)
  claim v.dot(v) == real.dot(real)
}

proof fn reach_is_real(axes: Axes, v: Vector, way: Direction) {
  spec real = in_real_axes(axes, v).dot(step(real_axes, way))
  claim v.dot(step(axes, way)) == if determinant(axes) == 1 { real } else { -real }
}

proof fn cross_is_real(axes: Axes, v: Vector, a: Direction, b: Direction) {
  claim step(axes, a).dot(step(axes, b)) == step(real_axes, a).dot(step(real_axes, b))
  claim v.dot(step(axes, a).cross(step(axes, b)))
    == in_real_axes(axes, v).dot(step(real_axes, a).cross(step(real_axes, b)))
}

proof fn pointing_is_real(axes: Axes, v: Vector, w: Int, side: Direction, toward: Direction) {
  claim pointing(axes, v, w, side, toward)
    == pointing(real_axes, in_real_axes(axes, v), w, side, toward)

  length_is_real(axes, v)
  reach_is_real(axes, v, side)
  reach_is_real(axes, v, toward)
  cross_is_real(axes, v, side, toward)
}

spec fn Vector.pick(self, source: Source) -> Int {
  value = if source.axis == :x { @x } else if source.axis == :y { @y } else { @z }
  if source.is_flipped { -value } else { value }
}

spec fn Vector.swapped(self, swaps: Swaps) -> Vector {
  Vector { x: @pick(swaps.x), y: @pick(swaps.y), z: @pick(swaps.z) }
}

proof fn whole_parts_are_swapped(before: Quaternion, swaps: Swaps, after: Quaternion) {
  require swaps.x.axis != swaps.y.axis, swaps.y.axis != swaps.z.axis, swaps.x.axis != swaps.z.axis
  require after.vector == swaps.apply(before.vector), after.w == before.w

  claim after.whole().0 == before.whole().0.swapped(swaps)
      and after.whole().1 == before.whole().1 by {
    cases swaps.x.axis
    cases swaps.y.axis
    cases swaps.z.axis
  }
}

proof fn swaps_keep_real_parts(from: Axes, to: Axes, v: Vector) {
  claim in_real_axes(to, v.swapped(Swaps.for_rotations(from, to))) == in_real_axes(from, v)
}

proof fn swaps_keep_facing(from: Axes, before: Quaternion, to: Axes, after: Quaternion) {
  require after.vector == Swaps.for_rotations(from, to).apply(before.vector), after.w == before.w

  claim faces_same_way(from, before, to, after)

  spec (old_v, w) = before.whole()
  spec new_v = after.whole().0
  whole_parts_are_swapped(before, Swaps.for_rotations(from, to), after)
  swaps_keep_real_parts(from, to, old_v)
  length_is_real(from, old_v)
  length_is_real(to, new_v)
  prove every side: Direction, toward: Direction {
    pointing(to, new_v, w, side, toward) == pointing(from, old_v, w, side, toward)
  } by {
    // Both are the same quaternion once they're written for the real axes.
    pointing_is_real(from, old_v, w, side, toward)
    pointing_is_real(to, new_v, w, side, toward)
  }
}
