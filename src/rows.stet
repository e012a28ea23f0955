// Reads numbers that are written in a row.
import ./number { Number }
import ./swaps { Triple }

pub type RowError = not_a_number(Text) | wrong_count(expected: Text, found: Size)

pub fn RowError.message(self) -> Text {
  match self {
    :not_a_number(word) => "expected a number such as -1.5 or 2e-3, but found \"{word}\""
    :wrong_count(expected, found) => "expected {expected} numbers, but found {found}"
  }
}

// A row is split at commas or at spaces, and never at both, so that the three numbers with decimal
// commas in "1,5 2,5 3,5" can't pass for six.
fn parse_numbers(row: Str) -> List<Number> {
  words = if row.has(',') { row.split(',').map(word => word.trim()) } else { row.words().list() }
  words.map(word => Number.parse(word) else fail RowError.not_a_number(word))
}

pub fn parse_triple(row: Str) -> Triple {
  numbers = parse_numbers(row)
  [x, y, z] = numbers else fail RowError.wrong_count("3", numbers.size)
  Triple { x, y, z }
}

pub data Pose { position: Triple, rotation: Triple? }

pub fn parse_pose(row: Str) -> Pose {
  numbers = parse_numbers(row)
  match numbers {
    [x, y, z] => Pose { position: Triple { x, y, z }, rotation: none }
    [x, y, z, a, b, c] => Pose {
      position: Triple { x, y, z },
      rotation: Triple { x: a, y: b, z: c },
    }
    else => fail RowError.wrong_count("3 or 6", numbers.size)
  }
}

// Writes the pose with commas or with spaces, whichever `model` has.
pub fn Pose.row_like(self, model: Str) -> Text {
  var words = @position.texts()
  if @rotation is some(angles) { words.append(angles.texts()) }
  words.join(if model.has(',') { "," } else { " " })
}

pub fn parse_two_triples(row: Str) -> (Triple, Triple) {
  numbers = parse_numbers(row)
  [x, y, z, a, b, c] = numbers else fail RowError.wrong_count("6", numbers.size)
  (Triple { x, y, z }, Triple { x: a, y: b, z: c })
}

// Returns the part of a file's line that's before any comment, or none if that's blank.
pub fn in_line(line: [u8]) -> Text? {
  row = line.cut('#').0.trim()
  if row.is_empty() { none } else { row.utf8_lossy() }
}

test "numbers are separated by commas or by spaces" {
  expect "{parse_triple(each("1,-2,.5", " 1 , -2 , .5 ", "1 -2\t.5"))}" == "1, -2, 0.5"
  expect parse_triple("1,5 2,5 3,5") fails :not_a_number("5 2")
  expect parse_triple("1,,2,3") fails :not_a_number("")
  expect parse_triple("1 2") fails :wrong_count("3", 2)
}
