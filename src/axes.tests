test "letters are read in either case" {
  expect Axes.parse("RUB") == Axes { x: :right, y: :up, z: :back }
  expect Axes.parse("fld") == Axes { x: :forward, y: :left, z: :down }
}

test "a code reads back as it's written" (axes: Axes) { expect Axes.parse(axes.code()) == axes }

test "a line that's used twice is rejected" {
  expect Axes.parse("RLU") fails :line_used_twice(:x, :y, :sideways)
  expect Axes.parse("URU") fails :line_used_twice(:x, :z, :vertical)
  expect Axes.parse("RFB") fails :line_used_twice(:y, :z, :depth)
}

test "anything but three direction letters is rejected" {
  expect Axes.parse(each("", "RU", "RUBF", "RÜB")) fails :not_three_letters
  expect Axes.parse("XUB") fails :unknown_letter(:x)
  expect Axes.parse("RXB") fails :unknown_letter(:y)
  expect Axes.parse("RUX") fails :unknown_letter(:z)
}

test "well-known conventions have their well-known hands" {
  // OpenXR, OpenCV, ROS, aircraft and Blender
  expect Axes.parse(each("RUB", "RDF", "FLU", "FRD", "RFU")).hand() == :right

  // Unity and Unreal
  expect Axes.parse(each("RUF", "FRU")).hand() == :left
}
