import ./lines { find_row }

test "numbers are separated by commas or by spaces" {
  expect "{parse_triple(each("1,-2,.5", " 1 , -2 , .5 ", "1 -2\t.5"))}" == "1, -2, 0.5"
  expect parse_triple("1,5 2,5 3,5") fails :not_a_number("5 2")
  expect parse_triple("1,,2,3") fails :not_a_number("")
  expect parse_triple("1 2") fails :wrong_count("3", 2)
}

// With no space at all, nothing tells such a row from six whole numbers.
test "a position with decimal commas is refused, whatever parts its numbers" (
  parts: [(i16, u16); 3],
) {
  exponent = each("", "E-05")
  gap = each(" ", "\t", ";", "; ", ", ", ",\t", " , ", " ,", ",  ")
  row = parts.map(((whole, fraction)) => "{whole},{fraction}{exponent}").join(gap)
  expect parse_pose(row) fails _
  expect parse_two_triples(row) fails _
}

type Thousands = Int where 1000 <= it <= 999_999

test "a position with a comma in each number is refused, if either gap has a space" (
  wholes: [Thousands; 3],
  is_negative: [Bool; 3],
) {
  ending = each("", ".5", ".", "e-2")
  words = [0, 1, 2].map(
    at => "{if is_negative[at] { "-" } else { "" }}{wholes[at].with_commas()}{ending}"
  )
  gaps = [",", ", ", " ,", ",\t", "\t,", " , ", " ", "\t"]
  for first in gaps {
    for second in gaps {
      if first == "," and second == "," { continue }
      row = "{words[0]}{first}{words[1]}{second}{words[2]}"
      expect parse_pose(row) fails _
      expect parse_two_triples(row) fails _
    }
  }
}

test "six numbers in pairs are read if any pair's comma isn't directly between digits" {
  var pairs: List<Text> = ["1,2", "3,4", "5,6"]
  pairs[each(0..3)] = each("7,-8", "7,+8", "7,.8", "7.,8", "7, 8", "7 ,8", "7,\t8")
  row = pairs.join(", ")
  expect parse_pose(row) succeeds
  expect parse_two_triples(row) succeeds
}

test "six numbers are read if they're evenly spaced, or in two threes" (values: [i16; 6]) {
  words = values.map(value => "{value}")
  row = each(words.join(","), words.join(", "), "{words[..3].join(",")}, {words[3..].join(",")}")
  (first, second) = parse_two_triples(row)
  expect first.texts() + second.texts() == words
}

test "six numbers with points are read, unless they're spaced like three" (
  values: [i16; 6],
  has_space: [Bool; 6],
) {
  words = values.map(value => "{value}")
  row = List.filled_by(6, at => "{if has_space[at] { " " } else { "" }}{words[at]}.0").join(",")
  if (has_space[2] or has_space[4]) and [1, 3, 5].all(at => not has_space[at] and values[at] >= 0) {
    expect parse_two_triples(row) fails :commas_in_numbers
  } else {
    (first, second) = parse_two_triples(row)
    expect first.texts() + second.texts() == words
  }
}

// What `convert --file` makes of a line.
type Reading = skipped | refused | numbers(List<Text>)

fn reading(line: Str) -> Reading {
  found = find_row(line) catch _ { return :refused }
  row = found else return :skipped
  pose = parse_pose(row) catch _ { return :refused }
  :numbers(pose.position.texts() + (pose.rotation?.texts() else []))
}

test "whichever cells are empty, no number changes column and no frame vanishes" (
  values: [i16; 7],
  is_padded: [Bool; 7],
) {
  words = values.map(value => "{value}")
  for width in 2..=7 {
    // Each bit says whether a cell has its number.
    for filled in 0..1 << width {
      cells = List.filled_by(width, at => {
        padding = if is_padded[at] { " " } else { "" }
        "{padding}{if (filled >> at) % 2 == 1 { words[at] } else { "" }}{padding}"
      })

      expected: Reading = match filled {
        0b111 => :numbers(words[..3])
        0b111111 => :numbers(words[..6])
        else => :refused
      }

      row = cells.join("\t")
      expect reading(row) == expected
      expect reading("{row}\t# a,\t\tb") == if filled == 0 { :skipped } else { expected }
      expect reading(cells.join(",")) == if filled + 1 == 1 << width { expected } else { :refused }
    }
  }
}

test "wherever a # is put in a row, it never cuts a number short" (values: [i16; 6]) {
  words = values.map(value => "{value}.25")
  gap = each(" ", "\t", " \t ", ",", ", ", " ,", "\t,\t")
  row = words.join(gap)
  comment = each("", " # a, b#c")
  for at in 1..=row.size {
    is_comment = row[at - 1] is ' ' | '\t'
    is_after_position = row[..at].trim() == words[..3].join(gap)
    expect reading("{row[..at]}#{row[at..]}{comment}")
      == if is_comment and is_after_position { :numbers(words[..3]) } else { :refused }
  }

  for blank in [" ", "\t"] { expect reading("{row}{blank}#1{comment}") == :numbers(words) }
  for indent in ["", " ", "\t\t"] { expect reading("{indent}#{row}{comment}") == :skipped }
}
