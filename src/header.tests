fn columns(line: [u8], groups: Str) -> List<List<Size>> {
  located = Header.parse(line).locate(groups.split(';').map(group => Group.parse(group)))
  located.map(each => each.columns)
}

test "columns are found by their exact names, wherever they lie" {
  expect columns(`t, z ,X,"y",x,t, "a ""b""",c,#`, `position=x,y,z;rotation=a "b",#,c`)
    == [[4, 3, 1], [6, 8, 7]]
  expect columns(concat([[0xe9], ",x,y,z"]), "position=x,y,z") == [[1, 2, 3]]
}

test "a name that isn't UTF-8 is found by its own bytes" {
  group = system.decode_file_name(concat(["position=x,y,", [0xe9]]))
  expect columns(concat([[0xe8], ",", [0xe9], ",x,y"]), group) == [[2, 3, 1]]
}

test "a byte-order mark is no part of the first name" {
  expect columns("\u{feff}{each("x", ` "x"`)},y,z", "position=x,y,z") == [[0, 1, 2]]
}

test "tabs separate the cells if the header has one" {
  expect columns("a,b\tx\ty\tz", "position=x,y,z") == [[1, 2, 3]]
}

test "an empty line is no header" {
  expect Header.parse(each("", "\u{feff}")) fails HeaderError.no_header
}

test "a name has to stand for one column, in one place" {
  expect columns("x,y,Z", "position=x,y,z") fails HeaderError.missing("z")
  expect columns(`x,y," z"`, "position=x,y,z") fails HeaderError.missing("z")
  expect columns(`x,y,z, "y"`, "position=x,y,z") fails HeaderError.twice_in_header("y")
  expect columns("x,y,z", "position=x,y,x") fails HeaderError.used_twice("x")
  expect columns("x,y,z,a,b", "position=x,y,z;rotation=a,z,b") fails HeaderError.used_twice("z")
}
