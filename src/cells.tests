fn texts(line: Str, separator: Separator = ',') -> List<Text> {
  split(line, separator).map(cell => cell.utf8_lossy())
}

test "cells keep their spaces and quotes" {
  expect texts(` 1, "a,""b""" ,,# c `) == [" 1", ` "a,""b""" `, "", "# c "]
  expect texts("1,5\t\"a\tb\"\t", '\t') == ["1,5", "\"a\tb\"", ""]
  expect texts(",") == ["", ""]
}

test "a quote is text unless its cell begins with one" {
  expect texts(`5" disk,a"b"`) == [`5" disk`, `a"b"`]
}

test "a badly quoted cell is refused" {
  expect texts(each(`"`, `1,"a,b`, `"a""`, `1, """`)) fails :unclosed_quote
  expect texts(each(`"a"b`, `"a" "b"`, `1,""a,2`, "\"a\"\t")) fails :text_after_quote
}

test "a cell's value has no quotes, and no spaces from outside them" {
  (cell, expected) = each(
    ("  q x ", "q x"),
    (` " a ""b"" " `, ` a "b" `),
    (`""`, ""),
    (`""""""`, `""`),
    (`a""b"`, `a""b"`),
    ("\t1", "\t1"),
  )
  expect value(cell).utf8_lossy() == expected
}

type Symbol = quote | comma | tab | space | letter | not_utf8

test "any values that are quoted are read back" (
  first: List<Symbol>,
  others: List<List<Symbol>>,
  separator: Separator,
) {
  bytes: [u8; 6] = ['"', ',', '\t', ' ', 'a', 0xff]
  values = ([first] + others).map(symbols => symbols.map(symbol => bytes[Int(symbol)]))
  written = values.map(text => concat([` "`, text.replace(`"`, `""`), `" `]))
  line = written.join([separator])
  expect split(line, separator).map(cell => value(cell)) == values
}
