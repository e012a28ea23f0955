import ./fixtures { conversion_between }
import ./lines { find_row }
import ./rows

fn moved(from: Str, to: Str, position: Str) -> Text {
  "{conversion_between(from, to).position(rows.parse_triple(position))}"
}

test "lengths are scaled without floating-point error" {
  expect moved("RUB:m", "FRU:cm", "0.07, 1.1, -2.3") == "230, 7, 110"
  expect moved("RUB:mm", "RUB:m", "1, 0, -1234.5678901234567890123")
    == "0.001, 0, -1.2345678901234567890123"
  expect moved("RUB:ft", "RUB:m", "1, 3, 0.1") == "0.3048, 0.9144, 0.03048"
  expect moved("RUB:ft", "RUB:in", "1, 0.5, 0") == "12, 6, 0"
}

test "only a length whose digits never end is rounded" {
  expect moved("RUB:m", "RUB:in", "0.0254, 1, -1") == "1, 39.3700787401575, -39.3700787401575"
}

test "a unit is never guessed" {
  expect conversion_between("RUB:m", "RUF") fails OneLengthUnit {}
  expect conversion_between("RUB", "RUF:m") fails OneLengthUnit {}
}

test "a damaged row is converted or refused, and never crashes" (at: u8, new_byte: u8?) {
  var line = copy "-1.5, 2e3, .25, 10, -90, 3E-1 # note".bytes
  index = Int(at) % line.size
  if new_byte is some(byte) { line[index] = byte } else { line.truncate(index) }
  row = (find_row(line) catch :lone_return { return }) else return
  pose = rows.parse_pose(row) catch _ { return }
  converted = conversion_between("RUB:m:yxz:deg", "FRU:in:xyz:rad").pose(pose) catch :too_large {
    return
  }

  expect (rows.parse_pose(converted.row_like(row)).rotation is none) == (pose.rotation is none)
}
