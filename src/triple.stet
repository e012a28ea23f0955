// Three exact numbers, one for each axis.
import ./axes { Axes, Axis, Direction, opposite, overlap }
import ./number { Number, is_printed }

// A position, or the angles about the three axes.
pub data Triple { x: Number, y: Number, z: Number }

pub fn Triple.by_axis(f: fn(Axis) -> Number) -> Triple { Triple { x: f(:x), y: f(:y), z: f(:z) } }

pub fn Triple.at(self, axis: Axis) -> read Number {
  match axis {
    :x => @x
    :y => @y
    :z => @z
  }
}

pub fn Triple.map(self, f: fn(Number) -> Number) -> Triple {
  Triple { x: f(@x), y: f(@y), z: f(@z) }
}

pub fn Triple.list(self) -> List<Number> { [@x, @y, @z] }

// The size of the number that's furthest from zero.
pub fn Triple.largest_size(self) -> Number { @x.abs().max(@y.abs()).max(@z.abs()) }

pub spec fn are_printed(words: [Text], triple: Triple) -> Bool {
  words.size == 3
    and is_printed(words[0], triple.x)
    and is_printed(words[1], triple.y)
    and is_printed(words[2], triple.z)
}

pub fn Triple.texts(self) -> List<Text> {
  claim are_printed(result, self)

  [@x.text(), @y.text(), @z.text()]
}

pub Triple is Shown {
  fn text(self) -> Text { @texts().join(", ") }
}

// How far the triple reaches in a direction, as the numerator and denominator of a fraction. Just
// one of the axes overlaps the direction, so each sum has one term that isn't zero.
pub spec fn reach_numerator(axes: Axes, values: Triple, toward: Direction) -> Int {
  overlap(axes.x, toward) * values.x.numerator.value()
    + overlap(axes.y, toward) * values.y.numerator.value()
    + overlap(axes.z, toward) * values.z.numerator.value()
}

pub spec fn reach_denominator(axes: Axes, values: Triple, toward: Direction) -> Int {
  (if overlap(axes.x, toward) != 0 { values.x.denominator.value() } else { 0 })
    + (if overlap(axes.y, toward) != 0 { values.y.denominator.value() } else { 0 })
    + (if overlap(axes.z, toward) != 0 { values.z.denominator.value() } else { 0 })
}

pub proof fn reach_along_axis(axes: Axes, values: Triple, axis: Axis) {
  claim reach_numerator(axes, values, axes.direction(axis)) == values.at(axis).numerator.value()
  claim reach_denominator(axes, values, axes.direction(axis)) == values.at(axis).denominator.value()
}

pub proof fn reach_the_other_way(axes: Axes, values: Triple, toward: Direction) {
  claim reach_numerator(axes, values, opposite(toward)) == -reach_numerator(axes, values, toward)
  claim reach_denominator(axes, values, opposite(toward)) == reach_denominator(axes, values, toward)
}
