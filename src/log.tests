import ./convention { Convention }

fn run(codes: Str, groups: Str, input: [u8]) -> Converted {
  [from, to] = codes.words().map(code => Convention.parse(code)) else panic("there are two codes")
  convert(Conversion.new(from, to), input, groups.words().map(group => Group.parse(group)))
}

fn mirrored(input: Str) -> Text {
  run("RUB RUF", "position=x,y,z", input).lines.flatten().utf8_lossy()
}

fn refusal(input: [u8], codes: Str = "RUB RUF", groups: Str = "position=x,y,z") -> Text {
  _ = run(codes, groups, input) catch BadLog(error) { return error.message }
  "accepted"
}

test "a converted cell is replaced whole, and the rest is copied" {
  expect mirrored("\u{feff}z, y ,#,x\r\n\n \"1.50\" , 2e1, \"a,\"\"\" ,+3\r\n\r\n0,0,01.0,-0")
    == "\u{feff}z, y ,#,x\r\n\n-1.5,20, \"a,\"\"\" ,3\r\n\r\n0,0,01.0,0"
  header = each("x,y,z", "x,y,z\n", "x\ty\tz\r\n\n")
  expect mirrored(header) == header
}

test "bytes that aren't UTF-8 are copied" {
  input = concat(["x,y,z,", [0xe9], "\n1,2,0,", [0xff, 0], "\n"])
  expect run("RUB RUF", "position=x,y,z", input).lines.flatten() == input
}

test "a lost group is copied, and the row's other groups are converted and counted" {
  log = run(
    "RUB RUF",
    "position=a,b,c quaternion=x,y,z,w",
    "a,b,c,t,x,y,z,w,t\n1,2,3,0, nAn ,,\"NaN\", \"\",0\n\n,,,0,1,2,3,4,0\n1,2,3,0,,,,,0\n",
  )
  expect log.lines.flatten().utf8_lossy()
    == "a,b,c,t,x,y,z,w,t\n1,2,-3,0, nAn ,,\"NaN\", \"\",0\n\n,,,0,-1,-2,3,4,0\n1,2,-3,0,,,,,0\n"
  expect log.tallies.map(tally => (tally.converted, tally.lost)) == [(2, 1), (1, 2)]
  expect log.left_alone.map(column => column.at) == [3, 8]
  expect mirrored("x\ty\tz\n\t\t\n") == "x\ty\tz\n\t\t\n"
}

test "a bad line is refused, and every line is counted" {
  (line, message) = each(
    ("1,2", "expected 3 cells, but found 2"),
    ("1,2,3,", "expected 3 cells, but found 4"),
    (" ", "expected 3 cells, but found 1"),
    ("# a note", "expected 3 cells, but found 1"),
    ("1,2,\"3\n\"", "a quoted cell has to be closed on the same line"),
    (`1,2,"3"4`, "only spaces may follow a cell's closing quote"),
    ("1,2,3\r", "a line has to end with LF or CR LF, and not with CR alone"),
  )
  expect refusal("x,y,z\n\r\n1,2,3\n{line}") == "line 4: {message}"
}

test "a bad header is refused" {
  expect refusal(each("", "\n", "\u{feff}", "\r\nx,y,z\n"))
    == "the log's first line has to be a header"
  expect refusal("x,y,z\r1,2,3\r")
    == "line 1: a line has to end with LF or CR LF, and not with CR alone"
  expect refusal("x,y,z,\"t") == "line 1: a quoted cell has to be closed on the same line"
}

test "a named cell that isn't a number is refused, with its line and name" {
  cell = each("", "NaN", "-NaN", "inf", "1e1000", "1 2", "\t1", "0x1")
  expect refusal("z,y,x\n1,{cell},3")
    == "line 2: column \"y\": expected a number such as -1.5 or 2e-3, but found \"{cell}\""
  expect refusal(concat(["x,y,z\n1,2,", [0xff]])).starts_with(`line 2: column "z": expected`)
  expect refusal("x,y,z\n,,\" \"").starts_with("line 2: column ")
}

test "an angle that's too large is refused, with its line and name" {
  (row, name) = each(("1e31,0,0", "a"), ("0,-1e31,1e30", "b"), ("1,2,2e30", "c"))
  group = "{each("rotation", "attitude")}=a,b,c"
  expect refusal("a,b,c\n{row}", "RUB:m:yxz:deg FRU:m:{each("xyz:deg", "zyx:rad")}", group)
    == "line 2: column \"{name}\": an angle beyond 1e30 can't be put in another order or unit"
  expect refusal("a,b,c\n{row}", "RUB:m:yxz:deg FRU:m:zyx:deg", group) == "accepted"
}

test "both kinds of rotation need whole codes, even with no rows" {
  codes = each("RUB RUF", "RUB:m:yxz:deg RUF:m", "RUB:m RUF:m:yxz:deg")
  expect refusal("x,y,z\n", codes, "{each("rotation", "attitude")}=x,y,z")
    == "a rotation needs an order and an angle unit in both codes, as in RUB:m:yxz:deg"
}
