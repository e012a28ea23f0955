// Which way the three axes point, as in RUB, and which hand that makes them.

pub type Axis = x | y | z

// The three lines through the origin that a direction can lie on.
pub table DirectionLine | title: Str {
  sideways              | "right-left"
  vertical              | "up-down"
  depth                 | "forward-back"
}

// Right, up and back count as positive. Only the signs' products ever show.
pub table Direction | letter: u8 | line: DirectionLine | sign: Int {
  right             | 'R'        | :sideways           | 1
  left              | 'L'        | :sideways           | -1
  up                | 'U'        | :vertical           | 1
  down              | 'D'        | :vertical           | -1
  back              | 'B'        | :depth              | 1
  forward           | 'F'        | :depth              | -1
}

pub table Hand | title: Str {
  right        | "right-handed"
  left         | "left-handed"
}

pub data Axes { x: Direction, y: Direction, z: Direction }
  where x.line != y.line and y.line != z.line and x.line != z.line

pub type AxesError =
  | not_three_letters
  | unknown_letter(Axis)
  | line_used_twice(Axis, Axis, DirectionLine)

pub fn AxesError.message(self) -> Text {
  match self {
    :not_three_letters => "the axes need three letters, such as RUB"
    :unknown_letter(axis) => "the letter for {axis.name} has to be R, L, U, D, F or B"
    :line_used_twice(a, b, line) => "{a.name} and {b.name} both lie on the {line.title} line"
  }
}

fn Direction.of_letter(letter: u8) -> Direction? {
  claim every direction: Direction {
    (result == direction) == (direction.letter == letter.upper_ascii())
  }

  Direction.all.first_where(direction => direction.letter == letter.upper_ascii())
}

// How many times a code's letters use the line that this pair of letters names.
spec fn uses_of_line(letters: [u8], one_way: u8, other_way: u8) -> Int {
  [letters[0], letters[1], letters[2]].count(
    letter => letter.upper_ascii() == one_way or letter.upper_ascii() == other_way
  )
}

// Reads three letters, in either case.
pub fn Axes.parse(letters: [u8]) -> Axes {
  claim succeeds
    == (letters.size == 3
      and uses_of_line(letters, 'R', 'L') == 1
      and uses_of_line(letters, 'U', 'D') == 1
      and uses_of_line(letters, 'F', 'B') == 1)
  claim if succeeds {
    result.x.letter == letters[0].upper_ascii()
      and result.y.letter == letters[1].upper_ascii()
      and result.z.letter == letters[2].upper_ascii()
  }

  [first, second, third] = letters else fail AxesError.not_three_letters
  x = Direction.of_letter(first) else fail AxesError.unknown_letter(:x)
  y = Direction.of_letter(second) else fail AxesError.unknown_letter(:y)
  z = Direction.of_letter(third) else fail AxesError.unknown_letter(:z)
  if x.line == y.line { fail AxesError.line_used_twice(:x, :y, x.line) }
  if x.line == z.line { fail AxesError.line_used_twice(:x, :z, x.line) }
  if y.line == z.line { fail AxesError.line_used_twice(:y, :z, y.line) }
  Axes { x, y, z }
}

pub fn Axes.code(self) -> Text { "{Char(@x.letter)}{Char(@y.letter)}{Char(@z.letter)}" }

pub fn Axes.direction(self, axis: Axis) -> Direction {
  match axis {
    :x => @x
    :y => @y
    :z => @z
  }
}

pub fn Axes.axis_on(self, line: DirectionLine) -> Axis {
  if @x.line == line { :x } else if @y.line == line { :y } else { :z }
}

pub spec fn opposite(direction: Direction) -> Direction {
  match direction {
    :right => :left
    :left => :right
    :up => :down
    :down => :up
    :back => :forward
    :forward => :back
  }
}

pub proof fn axes_cover_directions(axes: Axes) {
  claim every toward: Direction {
    toward == axes.x
      or toward == opposite(axes.x)
      or toward == axes.y
      or toward == opposite(axes.y)
      or toward == axes.z
      or toward == opposite(axes.z)
  }
}

// How far one step in `direction` goes toward `toward`: 1, 0 or -1.
pub spec fn overlap(direction: Direction, toward: Direction) -> Int {
  match (direction, toward) {
    (:right, :left)
      | (:left, :right)
      | (:up, :down)
      | (:down, :up)
      | (:back, :forward)
      | (:forward, :back) => -1
    else => if direction == toward { 1 } else { 0 }
  }
}

// The determinant of the axes, measured against right, up and back, which are right-handed.
pub spec fn determinant(axes: Axes) -> Int {
  overlap(axes.x, :right) * minor(axes, :up, :back)
    - overlap(axes.x, :up) * minor(axes, :right, :back)
    + overlap(axes.x, :back) * minor(axes, :right, :up)
}

spec fn minor(axes: Axes, a: Direction, b: Direction) -> Int {
  overlap(axes.y, a) * overlap(axes.z, b) - overlap(axes.y, b) * overlap(axes.z, a)
}

// RUB is right-handed, and each swap of two axes or reversal of one changes the hand.
pub fn Axes.hand(self) -> Hand {
  claim determinant(self) == if result == :right { 1 } else { -1 }

  has_even_swaps =
    (@x.line, @y.line) is (:sideways, :vertical) | (:vertical, :depth) | (:depth, :sideways)
  has_even_reversals = @x.sign * @y.sign * @z.sign == 1
  if has_even_swaps == has_even_reversals { :right } else { :left }
}
