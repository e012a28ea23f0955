// The lemmas behind the claims about a converted log.
part of log

proof fn decimal_is_one_cell(text: [u8], separator: Separator) {
  claim if is_decimal(text) { is_one_cell(text, separator) }

  if is_decimal(text) { decimal_is_plain(text) }
}

proof fn printing_keeps_quaternion(
  values: [[u8]],
  before: Quaternion,
  from: Axes,
  to: Axes,
  texts: [Text],
) {
  spec after = before.converted(from, to)

  require before.is_spelled_by(values), texts.size == 4
  require is_printed(texts[0], after.vector.x),
    is_printed(texts[1], after.vector.y),
    is_printed(texts[2], after.vector.z),
    is_printed(texts[3], after.w)

  claim after.is_spelled_by(texts.map(text => text.bytes))

  a_decimal_is_never_rounded(values[0], before.vector.x)
  a_decimal_is_never_rounded(values[1], before.vector.y)
  a_decimal_is_never_rounded(values[2], before.vector.z)
  a_decimal_is_never_rounded(values[3], before.w)
}
