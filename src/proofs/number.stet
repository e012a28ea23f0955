// The lemmas behind the claims about numbers.
part of number

proof fn leading_zeros_add_nothing(count: Int, digits: [u8]) {
  claim value_of_digits(repeated_byte('0', count) + digits, 10) == value_of_digits(digits, 10)
}

proof fn padding_keeps_value(whole: Int, width: Int) {
  require whole >= 0

  spec padded = decimal(whole).pad_start(width, '0')
  claim are_digits(padded) and value_of_digits(padded, 10) == whole

  leading_zeros_add_nothing(width - decimal(whole).char_count(), decimal(whole))
}

proof fn trailing_zeros_multiply(digits: [u8], kept: Int) {
  require 0 <= kept <= digits.size, every at in kept..digits.size { digits[at] == '0' }

  claim value_of_digits(digits, 10)
    == value_of_digits(digits[..kept], 10) * power(10, digits.size - kept)

  if kept < digits.size { trailing_zeros_multiply(digits[..digits.size - 1], kept) }
}

// A decimal that's put together from these parts comes apart into them again.
proof fn plain_parts(text: [u8], is_negative: Bool, whole: [u8], fraction: [u8]) {
  require whole.size > 0, are_digits(whole), are_digits(fraction)
  require text
    == (if is_negative { "-".bytes } else { [] })
      + whole
      + (if fraction.size == 0 { [] } else { ".".bytes + fraction })

  claim Written.of(text) == Written { is_negative, whole, fraction, exponent: 0 }

  prove every letter in text { letter == '-' or letter == '.' or '0' <= letter <= '9' }
}

proof fn zeros_cancel(number: Number, whole: Int, places: Int, zeros: Int) {
  require places >= 0, zeros >= 0, number.is_shift_of(whole * power(10, zeros), -places - zeros)

  claim number.is_shift_of(whole, -places)

  big.exponents_add(10, places, zeros)
}

// If some power of ten makes `top / bottom` whole, so does any that has more places than `bottom`
// has 2s or 5s. Each step takes a 2 or a 5 out of `bottom`, or drops a place that isn't needed.
proof fn fewer_places_divide(top: Int, bottom: Int, places: Int, enough: Int) {
  require top >= 0, 0 < bottom < power(2, enough), top * power(10, places) % bottom == 0
  decreases max(places, 0)

  claim top * power(10, enough) % bottom == 0

  quotient = top * power(10, places) / bottom
  if places <= 0 { return }
  if bottom % 2 == 0 or bottom % 5 == 0 {
    factor = if bottom % 2 == 0 { 2 } else { 5 }
    (new_top, new_bottom) = (top * (10 / factor), bottom / factor)
    prove new_top * power(10, places - 1) == quotient * new_bottom
    fewer_places_divide(new_top, new_bottom, places - 1, enough - 1)
    new_quotient = new_top * power(10, enough - 1) / new_bottom
    prove top * power(10, enough) == new_quotient * bottom
  } else {
    ten_divides_the_other(quotient, bottom, top * power(10, places - 1))

    // So one place fewer is enough.
    prove top * power(10, places - 1) == quotient / 10 * bottom
    fewer_places_divide(top, bottom, places - 1, enough)
  }
}

proof fn ten_divides_the_other(a: Int, b: Int, tens: Int) {
  require a >= 0, b > 0, a * b == 10 * tens, b % 2 != 0, b % 5 != 0

  claim a % 10 == 0
}

proof fn bits_are_enough_places(number: Number, places: Int) {
  require number.ends_within(places)

  spec bottom = number.denominator.value()
  claim number.ends_within(big.bit_size(bottom))

  big.bit_size_upper_bound(bottom)
  fewer_places_divide(number.numerator.magnitude.value(), bottom, places, big.bit_size(bottom))
}

proof fn nearest_is_near(exact: Number, places: Int, whole: Int) {
  spec (up, down) = (power(10, places), power(10, -places))
  spec (top, bottom) = (exact.numerator.value(), exact.denominator.value())

  require big.is_rounded_quotient(whole, top * up, bottom * down, :half_even)

  claim every rounded: Number {
    if rounded.numerator.value() == whole * down and rounded.denominator.value() == up {
      rounded.is_nearest(exact, places)
    }
  }

  spec error = whole * (bottom * down) - top * up
  prove -(bottom * down) * up <= 2 * error * up <= bottom * down * up
}

proof fn length_bounds_value(whole: Int) {
  require whole > 0

  claim power(10, decimal(whole).size - 1) <= whole < power(10, decimal(whole).size)

  if whole >= 10 { length_bounds_value(whole / 10) }
}

// Whether a number reaches a power of ten can be tested with any two exponents that differ by it.
proof fn reaches_by_any_shift(number: Number, above: Int, below: Int) {
  require above >= 0, below >= 0

  spec (top, bottom) = (number.numerator.magnitude.value(), number.denominator.value())
  claim number.reaches(above - below) == (top * power(10, below) >= bottom * power(10, above))
}

proof fn lengths_place_first_digit(number: Number, estimate: Int) {
  spec (top, bottom) = (number.numerator.magnitude.value(), number.denominator.value())
  spec (top_size, bottom_size) = (decimal(top).size, decimal(bottom).size)

  require top > 0, estimate == top_size - bottom_size

  claim number.reaches(estimate - 1) and not number.reaches(estimate + 1)

  length_bounds_value(top)
  length_bounds_value(bottom)
  reaches_by_any_shift(number, top_size - 1, bottom_size)
  reaches_by_any_shift(number, top_size, bottom_size - 1)
}
