// Reads numbers that are written in a row.
import ./number { Number, is_decimal, not_a_number_message, spells }
import ./pose { Pose }
import ./triple { Triple }

pub type RowError =
  | not_a_number(Text)
  | wrong_count(expected: Text, found: Size)
  | commas_in_numbers

pub fn RowError.message(self) -> Text {
  match self {
    :not_a_number(word) => not_a_number_message(word)
    :wrong_count(expected, found) => "expected {expected} numbers, but found {found}"
    :commas_in_numbers => "this could be three numbers with decimal commas or thousands separators, so write each as in 1234.5, or space the commas evenly"
  }
}

spec fn words_of(row: [u8]) -> List<List<u8>> {
  if row.has(',') { row.parts(',').map(word => word.trim()) } else { row.word_list() }
}

spec fn has_only_decimals(row: [u8]) -> Bool {
  every word in words_of(row) { is_decimal(word) }
}

// Three of the row's words, from this one on, are exactly the triple's x, y and z.
pub spec fn holds_triple(row: [u8], at: Int, triple: Triple) -> Bool {
  words = words_of(row)
  0 <= at <= words.size - 3
    and spells(words[at], triple.x)
    and spells(words[at + 1], triple.y)
    and spells(words[at + 2], triple.z)
}

// "1,5, 2,5, 3,5" and "1,234.5, 1,600.0, -2,000.0" each have six numbers between their commas, but
// their spaces suggest three.
fn may_have_commas_in_numbers(row: Str) -> Bool {
  [a, b, c, d, e, f] = row.bytes.split(',').list() else return false
  is_spaced = [b.last(), c.first(), d.last(), e.first()].any(byte => byte is some(' ' | '\t'))
  is_spaced
    and [(a, b), (c, d), (e, f)].all(
      ((left, right)) => left.last() is some('0'..='9') and right.first() is some('0'..='9')
    )
}

// A row is split at commas or at spaces, and never at both, so that the three numbers with decimal
// commas in "1,5 2,5 3,5" can't pass for six.
fn parse_numbers(row: Str) -> List<Number> {
  claim succeeds == has_only_decimals(row)
  claim if succeeds {
    result.size == words_of(row).size
      and every at, number in result { spells(words_of(row)[at], number) }
  }

  words = if row.has(',') { row.split(',').map(word => word.trim()) } else { row.words().list() }
  words.map(word => Number.parse(word) else fail RowError.not_a_number(word))
}

pub fn parse_triple(row: Str) -> Triple {
  claim succeeds == (has_only_decimals(row) and words_of(row).size == 3)
  claim if succeeds { holds_triple(row, 0, result) }

  numbers = parse_numbers(row)
  [x, y, z] = numbers else fail RowError.wrong_count("3", numbers.size)
  Triple { x, y, z }
}

spec fn has_six_words(row: Str) -> Bool {
  words_of(row).size == 6 and not may_have_commas_in_numbers(row)
}

// Takes a row and the numbers that were read from it. Returns none unless there are six.
fn split_six(row: Str, numbers: [Number]) -> (Triple, Triple)? {
  [x, y, z, a, b, c] = numbers else return none
  if may_have_commas_in_numbers(row) { fail RowError.commas_in_numbers }
  (Triple { x, y, z }, Triple { x: a, y: b, z: c })
}

pub fn parse_pose(row: Str) -> Pose {
  claim succeeds == (has_only_decimals(row) and (words_of(row).size == 3 or has_six_words(row)))
  claim if succeeds { holds_triple(row, 0, result.position) }
  claim if succeeds {
    if result.rotation is some(angles) {
      holds_triple(row, 3, angles)
    } else {
      words_of(row).size == 3
    }
  }

  numbers = parse_numbers(row)
  if numbers is [x, y, z] { return Pose { position: Triple { x, y, z }, rotation: none } }
  (position, rotation) =
    split_six(row, numbers) else fail RowError.wrong_count("3 or 6", numbers.size)
  Pose { position, rotation }
}

pub fn parse_two_triples(row: Str) -> (Triple, Triple) {
  claim succeeds == (has_only_decimals(row) and has_six_words(row))
  claim if succeeds {
    holds_triple(row, 0, result.0) and holds_triple(row, 3, result.1)
  }

  numbers = parse_numbers(row)
  split_six(row, numbers) else fail RowError.wrong_count("6", numbers.size)
}
