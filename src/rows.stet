// Reads numbers that are written in a row.
import ./number { Number }
import ./swaps { Triple }

pub type RowError = not_a_number(Text) | wrong_count(expected: Text, found: Size)

pub fn RowError.message(self) -> Text {
  match self {
    :not_a_number(word) => "expected a number such as -1.5 or 2e-3, but found \"{word}\""
    :wrong_count(expected, found) => "expected {expected} numbers, but found {found}"
  }
}

// A row is split at commas or at spaces, and never at both, so that the three numbers with decimal
// commas in "1,5 2,5 3,5" can't pass for six.
fn parse_numbers(row: Str) -> List<Number> {
  words = if row.has(',') { row.split(',').map(word => word.trim()) } else { row.words().list() }
  words.map(word => Number.parse(word) else fail RowError.not_a_number(word))
}

pub fn parse_triple(row: Str) -> Triple {
  numbers = parse_numbers(row)
  [x, y, z] = numbers else fail RowError.wrong_count("3", numbers.size)
  Triple { x, y, z }
}

test "numbers are separated by commas or by spaces" {
  expect "{parse_triple(each("1,-2,.5", " 1 , -2 , .5 ", "1 -2\t.5"))}" == "1, -2, 0.5"
  expect parse_triple("1,5 2,5 3,5") fails :not_a_number("5 2")
  expect parse_triple("1,,2,3") fails :not_a_number("")
  expect parse_triple("1 2") fails :wrong_count("3", 2)
}
