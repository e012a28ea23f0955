// The lemmas behind the claims about a converted log.
part of log

proof fn decimal_is_one_cell(text: [u8], separator: Separator) {
  claim if is_decimal(text) { is_one_cell(text, separator) }

  if is_decimal(text) { decimal_is_plain(text) }
}
