// Exact fractions. Numbers are read and worked with exactly, so that floating point never changes
// a user's digits.
import big { Integer, Nat, power }
import system

part proofs/number

// How many significant digits a number keeps if it has to be rounded.
pub const significant_digits = 15

// The fraction isn't reduced, so compare numbers with `is_at_most` or `equals`, and not with `==`.
pub data Number { numerator: Integer, denominator: Integer } where denominator.sign() > 0

pub fn Number.of(numerator: Int, denominator: Int = 1) -> Number {
  require denominator > 0

  Number { numerator: Integer.from_int(numerator), denominator: Integer.from_int(denominator) }
}

// The parts of a decimal such as -12.50e3. The exponent is none if it isn't a whole number.
spec data Written { is_negative: Bool, whole: List<u8>, fraction: List<u8>, exponent: Int? }

spec fn Written.of(text: [u8]) -> Written {
  (mantissa, after_e) = text.map(letter => letter.lower_ascii()).cut('e')
  has_sign = mantissa.starts_with("-") or mantissa.starts_with("+")
  (whole, fraction) = mantissa[Int(has_sign)..].cut('.')
  Written {
    is_negative: mantissa.starts_with("-"),
    whole,
    fraction: fraction else [],
    exponent: if after_e is some(exponent) { parsed_int(exponent) } else { 0 },
  }
}

spec fn are_digits(text: [u8]) -> Bool {
  every letter in text { '0' <= letter <= '9' }
}

pub spec fn is_decimal(text: [u8]) -> Bool {
  written = Written.of(text)
  digits = written.whole + written.fraction
  digits.size > 0
    and are_digits(digits)
    and written.exponent is some(exponent)
    and -999 <= exponent <= 999
}

// The number is `whole` times ten to the power `places`. A negative `power` counts as 1.
spec fn Number.is_shift_of(self, whole: Int, places: Int) -> Bool {
  @numerator.value() * power(10, -places) == whole * power(10, places) * @denominator.value()
}

// The text is a decimal whose value is exactly this number. So -12.50e3 is -1250 times 10.
pub spec fn spells(text: [u8], number: Number) -> Bool {
  written = Written.of(text)
  size = value_of_digits(written.whole + written.fraction, 10)
  is_decimal(text)
    and number.is_shift_of(
      if written.is_negative { -size } else { size },
      (written.exponent else 0) - written.fraction.size,
    )
}

// Reads a decimal such as 2, -.5 or 1.5e-3. Three digits of exponent cover every 64-bit float, and
// keep a short word from standing for gigabytes of digits.
pub fn Number.parse(text: Str) -> Number? {
  claim (result is not none) == is_decimal(text)
  claim if result is some(number) { spells(text, number) }

  lowered = text.lower_ascii()
  (mantissa, exponent_text) = lowered.cut('e')
  exponent = try (exponent_text else "0").to_int()
  if not (-999 <= exponent <= 999) { return none }

  unsigned = mantissa.strip_prefix("-") else mantissa.trim_prefix("+")
  (whole, after_point) = unsigned.cut('.')
  fraction = after_point else ""
  digits = try Nat.parse_decimal("{whole}{fraction}", system.no_limit)
  numerator = Integer.from_sign_and_magnitude(mantissa.starts_with("-"), digits)
  Number { numerator, denominator: Integer.from_int(1) }.shifted(exponent - fraction.size)
}

// What the user is told of a word that `Number.parse` refuses.
pub fn not_a_number_message(word: Str) -> Text {
  "expected a number such as -1.5 or 2e-3, but found \"{word}\""
}

fn power_of_ten(exponent: Size) -> Integer { Integer.from_int(10).pow(exponent) }

// Multiplies by ten to the power `places`.
fn Number.shifted(self, places: Int) -> Number {
  claim result.numerator.value() == @numerator.value() * power(10, places)
  claim result.denominator.value() == @denominator.value() * power(10, -places)

  if places >= 0 {
    Number { numerator: @numerator.mul(power_of_ten(places)), denominator: @denominator }
  } else {
    Number { numerator: @numerator, denominator: @denominator.mul(power_of_ten(-places)) }
  }
}

pub fn Number.negated(self) -> Number {
  Number { numerator: @numerator.neg(), denominator: @denominator }
}

pub fn Number.abs(self) -> Number {
  Number { numerator: @numerator.abs(), denominator: @denominator }
}

pub fn Number.times(self, other: Number) -> Number {
  claim result.numerator.value() == @numerator.value() * other.numerator.value()
  claim result.denominator.value() == @denominator.value() * other.denominator.value()

  Number {
    numerator: @numerator.mul(other.numerator),
    denominator: @denominator.mul(other.denominator),
  }
}

pub fn Number.over(self, divisor: Number) -> Number {
  require divisor.numerator.sign() > 0

  // Multiplying by the divisor undoes it.
  claim result.times(divisor).equals(self)

  Number {
    numerator: @numerator.mul(divisor.denominator),
    denominator: @denominator.mul(divisor.numerator),
  }
}

pub fn Number.minus(self, other: Number) -> Number {
  Number {
    numerator: @numerator.mul(other.denominator).sub(other.numerator.mul(@denominator)),
    denominator: @denominator.mul(other.denominator),
  }
}

pub spec fn Number.is_no_more_than(self, other: Number) -> Bool {
  @numerator.value() * other.denominator.value() <= other.numerator.value() * @denominator.value()
}

pub fn Number.is_at_most(self, other: Number) -> Bool {
  claim result == @is_no_more_than(other)

  @numerator.mul(other.denominator).compare(other.numerator.mul(@denominator)) <= 0
}

pub fn Number.equals(self, other: Number) -> Bool { @is_at_most(other) and other.is_at_most(self) }

pub fn Number.max(take self, other: Number) -> Number {
  claim every limit: Number {
    result.is_no_more_than(limit) == (@is_no_more_than(limit) and other.is_no_more_than(limit))
  }

  if other.is_at_most(self) { self } else { other }
}

pub fn Number.min(take self, other: Number) -> Number {
  claim every limit: Number {
    limit.is_no_more_than(result) == (limit.is_no_more_than(self) and limit.is_no_more_than(other))
  }

  if @is_at_most(other) { self } else { other }
}

fn Number.nearest_integer(self) -> Integer {
  @numerator.div_rounded(@denominator, :half_even) else panic("a denominator is positive")
}

// The number has at most this many places, and is no more than half of the last one from `exact`.
spec fn Number.is_nearest(self, exact: Number, places: Int) -> Bool {
  (top, bottom) = (@numerator.value(), @denominator.value())
  (exact_top, exact_bottom) = (exact.numerator.value(), exact.denominator.value())
  error = (top * exact_bottom - exact_top * bottom) * power(10, places)
  last_place = bottom * exact_bottom * power(10, -places)
  @is_shift_of(top * power(10, places) / (bottom * power(10, -places)), -places)
    and -last_place <= 2 * error <= last_place
}

fn Number.rounded_to_places(self, places: Int) -> Number {
  claim result.is_nearest(self, places)

  nearest = @shifted(places).nearest_integer()
  proof nearest_is_near(self, places, nearest.value())
  Number { numerator: nearest, denominator: Integer.from_int(1) }.shifted(-places)
}

// Returns what's left over from the nearest whole number, which is from -0.5 to 0.5.
pub fn Number.remainder(self) -> F64 {
  rest = @minus(@rounded_to_places(0))
  rest.numerator.divide_to_float(rest.denominator) else panic("a half or less fits in a float")
}

// Leaving out its sign, the number is at least ten to this power.
spec fn Number.reaches(self, exponent: Int) -> Bool {
  @numerator.magnitude.value() * power(10, -exponent) >= @denominator.value() * power(10, exponent)
}

// The number is `exact`, rounded at the last of this many digits from the first that isn't zero.
pub spec fn Number.is_rounding_of(self, exact: Number, digits: Int) -> Bool {
  if exact.numerator.value() == 0 { return @numerator.value() == 0 }
  any whole_digits: Int {
    exact.reaches(whole_digits - 1)
      and not exact.reaches(whole_digits)
      and @is_nearest(exact, digits - whole_digits)
  }
}

// Where the first digit that isn't zero lies. That's 2 for 12.5, 0 for 0.5 and -1 for 0.05.
fn Number.whole_digits(self) -> Int {
  claim if @numerator.value() != 0 { @reaches(result - 1) and not @reaches(result) }

  // The lengths of the two parts place the first digit to within one.
  estimate = @numerator.magnitude.decimal().size - @denominator.decimal().size
  is_longer = Number.of(1).is_at_most(@abs().shifted(-estimate))
  proof if @numerator.value() != 0 { lengths_place_first_digit(self, estimate) }
  if is_longer { estimate + 1 } else { estimate }
}

// Rounds to this many significant digits.
pub fn Number.rounded(self, digits: Int = significant_digits) -> Number {
  claim result.is_rounding_of(self, digits)

  @rounded_to_places(digits - @whole_digits())
}

// The number is `exact`, rounded at its 15th digit or after this many places, whichever is later.
pub spec fn Number.is_fine_rounding_of(self, exact: Number, places: Int) -> Bool {
  if exact.numerator.value() == 0 { return @numerator.value() == 0 }
  any whole_digits: Int {
    exact.reaches(whole_digits - 1)
      and not exact.reaches(whole_digits)
      and @is_nearest(exact, max(significant_digits - whole_digits, places))
  }
}

// Rounds to 15 significant digits, but keeps at least this many after the point.
pub fn Number.rounded_keeping(self, places: Int) -> Number {
  claim result.is_fine_rounding_of(self, places)

  @rounded_to_places(max(significant_digits - @whole_digits(), places))
}

// Returns the least number with this many significant digits that isn't below this one.
pub fn Number.rounded_up(self, digits: Int) -> Number {
  claim @is_no_more_than(result)

  places = digits - @whole_digits()
  scaled = @shifted(places)
  whole = scaled.numerator.div_rounded(scaled.denominator, :ceiling)
    else panic("a denominator is positive")
  Number { numerator: whole, denominator: Integer.from_int(1) }.shifted(-places)
}

// The number can be written in full with this many digits after the point.
pub spec fn Number.ends_within(self, places: Int) -> Bool {
  @numerator.magnitude.value() * power(10, places) % @denominator.value() == 0
}

// Writes `whole` with its last `places` digits after the point, and drops any zeros that end those.
fn with_point(is_negative: Bool, whole: Nat, places: Size) -> Text {
  claim every number: Number {
    if number.is_shift_of(if is_negative { -whole.value() } else { whole.value() }, -places) {
      spells(result, number)
    }
  }

  digits = whole.decimal().pad_start(places + 1, '0')
  point = digits.size - places
  sign = if is_negative { "-" } else { "" }
  fraction = digits[point..].trim_end_chars("0")
  text = if fraction.is_empty() {
    "{sign}{digits[..point]}"
  } else {
    "{sign}{digits[..point]}.{fraction}"
  }

  proof padding_keeps_value(whole.value(), places + 1)
  proof plain_parts(text, is_negative, digits[..point], fraction)
  proof trailing_zeros_multiply(digits, point + fraction.size)
  spec kept = value_of_digits(digits.bytes[..point + fraction.size], 10)
  prove every number: Number {
    if number.is_shift_of(if is_negative { -whole.value() } else { whole.value() }, -places) {
      spells(text, number)
    }
  } by {
    zeros_cancel(
      number,
      if is_negative { -kept } else { kept },
      fraction.size,
      places - fraction.size,
    )
  }

  text
}

// Returns every digit of the number, or none if they never end, as with a third.
fn Number.exact_decimal(self) -> Text? {
  claim if result is some(text) { spells(text, self) }
  claim (result is not none) == @ends_within(@denominator.magnitude.bit_length())

  // Each place cancels a 2 and a 5, and the denominator has fewer of either than it has bits.
  places = @denominator.magnitude.bit_length()
  division = @abs().shifted(places).numerator.div_rem_floor(@denominator)
    else panic("a denominator is positive")
  proof big.division_is_unique(
    @numerator.magnitude.value() * power(10, places),
    @denominator.value(),
    division.quotient.value(),
    division.remainder.value(),
  )
  if not division.remainder.is_zero() { return none }
  with_point(@numerator.negative, division.quotient.magnitude, places)
}

// Returns true if the number can be written in full as a decimal.
pub fn Number.has_last_digit(self) -> Bool { @exact_decimal() is not none }

// The text has the number's exact value, or if its digits never end, its first 15, rounded.
pub spec fn is_printed(text: [u8], number: Number) -> Bool {
  spells(text, number)
    or ((every places: Int { not number.ends_within(places) }) and any rounded: Number {
      spells(text, rounded) and rounded.is_rounding_of(number, significant_digits)
    })
}

pub Number is Shown {
  // Writes a plain decimal, which is only rounded if its digits never end.
  fn text(self) -> Text {
    claim is_printed(result, self)

    prove every places: Int {
      if @ends_within(places) { @ends_within(big.bit_size(@denominator.value())) }
    } by {
      bits_are_enough_places(self, places)
    }

    @exact_decimal() else @rounded().exact_decimal() else panic("a rounded number's digits end")
  }
}

// A number that was read from a decimal is printed with all of its digits, under either sign.
pub proof fn a_decimal_is_never_rounded(text: [u8], number: Number) {
  require spells(text, number)

  claim every printed: Text {
    if is_printed(printed, number) { spells(printed, number) }
  }

  claim every printed: Text {
    if is_printed(printed, number.negated()) { spells(printed, number.negated()) }
  }

  spec written = Written.of(text)
  spec places = written.fraction.size - (written.exponent else 0)
  spec digits = value_of_digits(written.whole + written.fraction, 10)
  big.division_is_unique(
    number.numerator.magnitude.value() * power(10, places),
    number.denominator.value(),
    digits * power(10, -places),
    0,
  )
  prove -999 <= places <= text.size + 999
}

// A decimal has nothing in it that could end a cell or a line, or begin a quote.
pub proof fn decimal_is_plain(text: [u8]) {
  require is_decimal(text)

  claim every letter in text { letter is '0'..='9' | '+' | '-' | '.' | 'e' | 'E' }
}
