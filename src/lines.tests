test "a line ends with LF, CR LF or nothing, and has no other CR" {
  (text, ending) = (each("", "a,b"), each("\n", "\r\n", ""))
  whole = "{text}{ending}"
  line = TextLine.of(whole)
  expect line.text == text.bytes and line.ending == ending.bytes
  expect TextLine.of(each("a\r", "a\rb\n", "a\r\r\n", "\"a\rb\"\r\n")) fails :lone_return
}
