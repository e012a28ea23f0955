import ./fixtures { conversion_between }

fn run(codes: Str, groups: Str, input: [u8]) -> Converted {
  [from, to] = codes.words().list() else panic("there are two codes")
  convert(conversion_between(from, to), input, groups.words().map(group => Group.parse(group)))
}

fn mirrored(input: Str) -> Text {
  run("RUB RUF", "position=x,y,z", input).lines.flatten().utf8_lossy()
}

fn refusal(input: [u8], codes: Str = "RUB RUF", groups: Str = "position=x,y,z") -> Text {
  _ = run(codes, groups, input) catch BadLog(error) { return error.message }
  "accepted"
}

test "a converted cell is replaced whole, and the rest is copied" {
  expect mirrored("\u{feff}z, y ,#,x\r\n\n \"1.50\" , 2e1, \"a,\"\"\" ,+3\r\n\r\n0,0,01.0,-0")
    == "\u{feff}z, y ,#,x\r\n\n-1.5,20, \"a,\"\"\" ,3\r\n\r\n0,0,01.0,0"
  header = each("x,y,z", "x,y,z\n", "x\ty\tz\r\n\n")
  expect mirrored(header) == header
}

test "bytes that aren't UTF-8 are copied" {
  input = concat(["x,y,z,", [0xe9], "\n1,2,0,", [0xff, 0], "\n"])
  expect run("RUB RUF", "position=x,y,z", input).lines.flatten() == input
}

test "a lost group is copied, and the row's other groups are converted and counted" {
  log = run(
    "RUB RUF",
    "position=a,b,c quaternion=x,y,z,w",
    "a,b,c,t,x,y,z,w,t\n1,2,3,0, nAn ,,\"NaN\", \"\",0\n\n,,,0,1,2,3,4,0\n1,2,3,0,,,,,0\n",
  )
  expect log.lines.flatten().utf8_lossy()
    == "a,b,c,t,x,y,z,w,t\n1,2,-3,0, nAn ,,\"NaN\", \"\",0\n\n,,,0,-1,-2,3,4,0\n1,2,-3,0,,,,,0\n"
  expect log.tallies.map(tally => (tally.converted, tally.lost)) == [(2, 1), (1, 2)]
  expect log.left_alone.map(column => column.at) == [3, 8]
  expect mirrored("x\ty\tz\n\t\t\n") == "x\ty\tz\n\t\t\n"
}

test "a bad line is refused, and every line is counted" {
  (line, message) = each(
    ("1,2", "expected 3 cells, but found 2"),
    ("1,2,3,", "expected 3 cells, but found 4"),
    (" ", "expected 3 cells, but found 1"),
    ("# a note", "expected 3 cells, but found 1"),
    ("1,2,\"3\n\"", "a quoted cell has to be closed on the same line"),
    (`1,2,"3"4`, "only spaces may follow a cell's closing quote"),
    ("1,2,3\r", "a line has to end with LF or CR LF, and not with CR alone"),
  )
  expect refusal("x,y,z\n\r\n1,2,3\n{line}") == "line 4: {message}"
}

test "a bad header is refused" {
  expect refusal(each("", "\n", "\u{feff}", "\r\nx,y,z\n"))
    == "the log's first line has to be a header"
  expect refusal("x,y,z\r1,2,3\r")
    == "line 1: a line has to end with LF or CR LF, and not with CR alone"
  expect refusal("x,y,z,\"t") == "line 1: a quoted cell has to be closed on the same line"
}

test "a named cell that isn't a number is refused, with its line and name" {
  cell = each("", "NaN", "-NaN", "inf", "1e1000", "1 2", "\t1", "0x1")
  expect refusal("z,y,x\n1,{cell},3")
    == "line 2: column \"y\": expected a number such as -1.5 or 2e-3, but found \"{cell}\""
  expect refusal(concat(["x,y,z\n1,2,", [0xff]])).starts_with(`line 2: column "z": expected`)
  expect refusal("x,y,z\n,,\" \"").starts_with("line 2: column ")
}

test "an angle that's too large is refused, with its line and name" {
  (row, name) = each(("1e31,0,0", "a"), ("0,-1e31,1e30", "b"), ("1,2,2e30", "c"))
  group = "{each("rotation", "attitude")}=a,b,c"
  expect refusal("a,b,c\n{row}", "RUB:m:yxz:deg FRU:m:{each("xyz:deg", "zyx:rad")}", group)
    == "line 2: column \"{name}\": an angle beyond 1e30 can't be put in another order or unit"
  expect refusal("a,b,c\n{row}", "RUB:m:yxz:deg FRU:m:zyx:deg", group) == "accepted"
}

test "both kinds of rotation need whole codes, even with no rows" {
  codes = each("RUB RUF", "RUB:m:yxz:deg RUF:m", "RUB:m RUF:m:yxz:deg")
  expect refusal("x,y,z\n", codes, "{each("rotation", "attitude")}=x,y,z")
    == "a rotation needs an order and an angle unit in both codes, as in RUB:m:yxz:deg"
}

// The rest of these tests write a log and its answer side by side, so the model never reads one.
type Symbol = quote | comma | tab | space | digit | hash | not_utf8
type Ending = lf | cr_lf
type Style = plain | spaced | quoted

fn Style.write(self, value: [u8], separator: u8) -> List<u8> {
  needs_quotes = value.has(separator) or value.trim_start_chars(" ").starts_with(`"`)
  if self == :quoted or needs_quotes { return concat([` "`, value.replace(`"`, `""`), `" `]) }
  if self == :spaced { concat([" ", value, "  "]) } else { value }
}

data Row {
  position: [i8; 3]?,
  quaternion: [i8; 4]?,
  notes: [List<Symbol>; 2],
  styles: [Style; 9],
  ending: Ending,
  empty_line_before: Ending?,
}

// From RUB to FLU, each new number has the old one's place and its sign.
const position_moves = [(2, -1), (0, -1), (1, 1)]
const quaternion_moves = [(2, -1), (0, -1), (1, 1), (3, 1)]

// Returns each cell as it goes in, and as it should come out.
fn Row.cells(self, separator: u8) -> List<(List<u8>, List<u8>)> {
  var pairs = List<(List<u8>, List<u8>)>()
  for (numbers, moves) in [
    (@position.map(parts => parts.list()), position_moves.list()),
    (@quaternion.map(parts => parts.list()), quaternion_moves.list()),
  ] {
    for at, (source, sign) in moves {
      style = @styles[pairs.size]
      if numbers is some(parts) {
        pairs.push((style.write("{parts[at]}0e-1", separator), concat(["{sign * parts[source]}"])))
      } else {
        lost = style.write(["", "NaN", "nan", ""][at], separator)
        pairs.push((lost, lost))
      }
    }
  }

  bytes: [u8; 7] = ['"', ',', '\t', ' ', '0', '#', 0xff]
  for note in @notes {
    cell = @styles[pairs.size].write(note.map(symbol => bytes[Int(symbol)]), separator)
    pairs.push((cell, cell))
  }

  pairs
}

fn Ending.bytes(self) -> [u8] {
  if self == :lf { "\n" } else { "\r\n" }
}

test "whatever isn't named comes out as it went in, in the same row and column" (
  table_rows: List<Row>,
  ranks: [u8; 9],
  has_tabs: Bool,
  has_mark: Bool,
  has_last_ending: Bool,
) {
  separator: u8 = if has_tabs { '\t' } else { ',' }
  order = List.filled_by(9, at => at).sorted_by(at => ranks[at])
  names = order.map(at => concat([["a", "b", "c", "x", "y", "z", "w", "note", "note"][at]]))
  var input = concat([if has_mark { "\u{feff}" } else { "" }, names.join([separator]), "\n"])
  var expected = copy input
  for at, row in table_rows {
    before = row.empty_line_before?.bytes() else ""
    after = if at < table_rows.size - 1 or has_last_ending { row.ending.bytes() } else { "" }
    pairs = row.cells(separator)
    input.extend(concat([before, order.map(column => pairs[column].0).join([separator]), after]))
    expected.extend(concat([before, order.map(column => pairs[column].1).join([separator]), after]))
  }

  log = run("RUB FLU", "position=a,b,c quaternion=x,y,z,w", input)
  expect log.lines.flatten() == expected
  lost = [
    table_rows.count(row => row.position is none),
    table_rows.count(row => row.quaternion is none),
  ]
  for at, count in lost {
    expect log.tallies[at].lost == count and log.tallies[at].converted == table_rows.size - count
  }

  expect log.left_alone.map(column => order[column.at]).sorted() == [7, 8]
}

test "a damaged log is converted or refused, and never crashes" (at: u8, new_byte: u8?) {
  var input =
    copy "\u{feff}t,\"x\",y,z,a,b,c\r\n\"1,\"\"\", 1.5,2e3,3,10,-90,3E1\n\n2,,nan,,0,0,0".bytes
  index = Int(at) % input.size
  if new_byte is some(byte) { input[index] = byte } else { input.truncate(index) }
  log = run(
    "RUB:m:yxz:deg FRU:in:xyz:rad",
    "position=x,y,z attitude=a,b,c",
    input,
  ) catch BadLog(_) {
    return
  }

  expect log.lines.flatten().split('\n').count() == input.split('\n').count()
}
