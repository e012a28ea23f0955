test "numbers are separated by commas or by spaces" {
  expect "{parse_triple(each("1,-2,.5", " 1 , -2 , .5 ", "1 -2\t.5"))}" == "1, -2, 0.5"
  expect parse_triple("1,5 2,5 3,5") fails :not_a_number("5 2")
  expect parse_triple("1,,2,3") fails :not_a_number("")
  expect parse_triple("1 2") fails :wrong_count("3", 2)
}

// With no space at all, nothing tells such a row from six whole numbers.
test "a position with decimal commas is refused, whatever parts its numbers" (
  parts: [(i16, u16); 3],
) {
  exponent = each("", "E-05")
  gap = each(" ", "\t", ";", "; ", ", ", ",\t", " , ", " ,", ",  ")
  row = parts.map(((whole, fraction)) => "{whole},{fraction}{exponent}").join(gap)
  expect parse_pose(row) fails _
  expect parse_two_triples(row) fails _
}

test "six numbers are read if they're evenly spaced, in two threes, or have points" (
  values: [i16; 6],
  has_space: [Bool; 6],
) {
  words = values.map(value => "{value}")
  padded = List.filled_by(6, at => "{if has_space[at] { " " } else { "" }}{words[at]}.0")
  row = each(
    words.join(","),
    words.join(", "),
    "{words[..3].join(",")}, {words[3..].join(",")}",
    padded.join(","),
  )
  (first, second) = parse_two_triples(row)
  expect first.texts() + second.texts() == words
}
