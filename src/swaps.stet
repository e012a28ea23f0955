// The swaps and sign changes that take three numbers from one set of axes to another.
import ./axes { Axes, Axis, Direction, determinant }
import ./number { Number, a_decimal_is_never_rounded, spells }
import ./triple { Triple, are_printed, reach_denominator, reach_numerator }

// The old axis that a new number comes from, and whether its sign changes.
pub data Source { axis: Axis, is_flipped: Bool }

fn Source.of(from: Axes, direction: Direction) -> Source {
  axis = from.axis_on(direction.line)
  Source { axis, is_flipped: from.direction(axis) != direction }
}

fn Source.flipped(self) -> Source { Source { axis: @axis, is_flipped: not @is_flipped } }

fn Source.pick(self, values: Triple) -> Number {
  if @is_flipped { values.at(@axis).negated() } else { values.at(@axis) }
}

// A source for each new axis. Both the conversion and its account are made from this.
pub data Swaps { x: Source, y: Source, z: Source }

pub fn Swaps.for_positions(from: Axes, to: Axes) -> Swaps {
  Swaps { x: Source.of(from, to.x), y: Source.of(from, to.y), z: Source.of(from, to.z) }
}

// A positive angle follows the code's own hand, so a change of hand flips every sign once more.
pub fn Swaps.for_rotations(from: Axes, to: Axes) -> Swaps {
  swaps = Swaps.for_positions(from, to)
  if from.hand() == to.hand() { return swaps }
  Swaps { x: swaps.x.flipped(), y: swaps.y.flipped(), z: swaps.z.flipped() }
}

pub fn Swaps.source(self, axis: Axis) -> Source {
  match axis {
    :x => @x
    :y => @y
    :z => @z
  }
}

pub fn Swaps.apply(self, values: Triple) -> Triple {
  Triple { x: @x.pick(values), y: @y.pick(values), z: @z.pick(values) }
}

// A point is exactly as far to the right, as far up and so on as it was before.
pub proof fn swaps_never_move_a_point(from: Axes, to: Axes, point: Triple, toward: Direction) {
  spec swapped = Swaps.for_positions(from, to).apply(point)
  claim reach_numerator(to, swapped, toward) == reach_numerator(from, point, toward)
  claim reach_denominator(to, swapped, toward) == reach_denominator(from, point, toward)
}

// Seen from any direction, the turn about that line is as large as it was, and goes the same way.
// An angle that's positive by the left-hand rule is negative by the right, hence the determinants.
pub proof fn swaps_never_reverse_a_turn(from: Axes, to: Axes, angles: Triple, toward: Direction) {
  spec swapped = Swaps.for_rotations(from, to).apply(angles)
  spec before = reach_numerator(from, angles, toward)
  claim reach_numerator(to, swapped, toward)
    == if determinant(to) == determinant(from) { before } else { -before }
  claim reach_denominator(to, swapped, toward) == reach_denominator(from, angles, toward)
}

// Whatever three decimals are read, and however they're swapped and flipped, each is printed with
// its exact value.
pub proof fn swaps_never_lose_a_digit(
  words: [Text; 3],
  before: Triple,
  swaps: Swaps,
  printed: [Text],
) {
  require spells(words[0], before.x), spells(words[1], before.y), spells(words[2], before.z)

  spec after = swaps.apply(before)

  require are_printed(printed, after)

  claim spells(printed[0], after.x) and spells(printed[1], after.y) and spells(printed[2], after.z)

  a_decimal_is_never_rounded(words[0], before.x)
  a_decimal_is_never_rounded(words[1], before.y)
  a_decimal_is_never_rounded(words[2], before.z)
}
