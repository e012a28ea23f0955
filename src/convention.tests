test "the spec's code is read" {
  expect Convention.parse("RUB:m:yxz:deg") == Convention {
    axes: Axes { x: :right, y: :up, z: :back },
    length: :meters,
    angle_style: AngleStyle { order: :yxz, unit: :degrees },
  }
}

test "a code reads back as it's written" (convention: Convention) {
  expect Convention.parse(convention.code()) == convention
}

test "an order's columns spell its name" {
  order = each(Order.all)
  expect "{order.first.name}{order.second.name}{order.third.name}" == order.name
}

test "each part is checked" {
  expect Convention.parse(each("RUB:m:yxz", "RUB:m:yxz:deg:")) fails :wrong_shape
  expect Convention.parse("RUD:m:yxz:deg") fails :bad_axes(:line_used_twice(:y, :z, :vertical))
  expect Convention.parse(each("RUB:", "RUB:Mm", "RUB:deg")) fails :bad_length_unit
  expect Convention.parse(each("RUB:m:zxz:deg", "RUB:m:xy:deg", "RUB:m:YXZ:deg")) fails :bad_order
  expect Convention.parse("RUB:m:yxz:turns") fails :bad_angle_unit
}
