fn reprinted(text: Str) -> Text? { (try Number.parse(text)).text() }

test "every usual way to write a decimal is read" {
  expect reprinted(each("1.5", "+1.5", "01.500", "15e-1", ".15E+1", "15.e-01")) == "1.5"
  expect reprinted(each("-0.05", "-.05", "-5e-2")) == "-0.05"
  expect reprinted(each("1200", "1200.", "1200.00", "1.2e3")) == "1200"
  expect reprinted(each("0", "-0", "-0.00", "0e999")) == "0"
}

test "anything else is refused" {
  expect Number.parse(
    each("", "-", ".", "e5", "1e", "1e1.5", "1e2e3", "--1", "-+1", "+-1", "1.-2", "1.2.3")
  ) is none
  expect Number.parse(each("nan", "inf", "0x10", "1_000", " 1", "1,5", "١", "1e1000", "1e-1000"))
    is none
}

test "digits that a float would lose are kept" {
  long = "-123456789012345678901234567890.000000000000000000000000000001"
  expect reprinted(long) == long
  expect reprinted("1e999") == "1" + "0".repeat(999)
  expect reprinted("1e-999") == "0." + "0".repeat(998) + "1"
}

test "an exponent only moves the point" (digits: [u32], before_point: u8, places: i8) {
  word = "1{digits.map(group => "{group}").join("")}1"
  point = Int(before_point) % (word.size + 1)
  moved = point + places
  expected = if moved <= 0 {
    "0.{"0".repeat(-moved)}{word}"
  } else if moved < word.size {
    "{word[..moved]}.{word[moved..]}"
  } else {
    word.pad_end(moved, '0')
  }

  sign = each("", "-")
  expect reprinted("{sign}{word[..point]}.{word[point..]}e{places}") == "{sign}{expected}"
}

test "a float's text reads back as that float" (float: F64) {
  if float.is_finite() { expect (reprinted("{float}") else "").to_float() == float }
}

test "a fraction is only rounded if its digits never end" {
  expect Number.of(1, 1 << 30).text() == "0.000000000931322574615478515625"
  expect Number.of(3, 6).text() == "0.5"
  expect Number.of(-2, 3).text() == "-0.666666666666667"
  expect Number.of(10, 3).text() == "3.33333333333333"
  expect Number.of(40, 3).text() == "13.3333333333333"
  expect Number.of(1, 3000).text() == "0.000333333333333333"
  expect Number.of(1_000_000_000_000_000_000, 3).text() == "333333333333333000"
}

test "rounding may carry into a new digit" {
  expect Number.of(29_999_999_999_999_999, 3_000_000_000_000_000).text() == "10"
  expect Number.of(-9995, 10_000).rounded(3).text() == "-1"
  expect Number.of(9994, 10_000).rounded(3).text() == "0.999"
}

test "rounding keeps 15 digits" (numerator: i32, denominator: u16) {
  exact = Number.of(numerator, Int(denominator) + 1)
  rounded = exact.rounded()
  expect rounded.text().replace(".", "").trim_chars(ascii_set("-0")).size <= 15
  expect rounded.minus(exact)
    .abs()
    .is_at_most(exact.abs().times(Number.of(5, 1_000_000_000_000_000)))
}

test "rounding up gives the next number with that many digits" (whole: u32, places: i8) {
  step = 10.pow(max("{whole}".size - 3, 0))
  exact = Number.of(whole).shifted(places)
  expect exact.rounded_up(3).equals(Number.of(Int(whole).round_up(step)).shifted(places))
}

test "arithmetic is exact" {
  (tenth, third) = (Number.of(1, 10), Number.of(1, 3))
  expect tenth.minus(third).equals(Number.of(-7, 30))
  expect tenth.times(third.negated()).equals(Number.of(-1, 30))
  expect tenth.over(third).text() == "0.3"
  expect tenth.is_at_most(third) and not third.is_at_most(tenth)
}
