// Cuts a log's lines into cells. They stay as they were written, so that they can be copied.

pub type CellError = lone_return | unclosed_quote | text_after_quote

pub fn CellError.message(self) -> Text {
  match self {
    :lone_return => "a line has to end with LF or CR LF, and not with CR alone"
    :unclosed_quote => "a quoted cell has to be closed on the same line"
    :text_after_quote => "only spaces may follow a cell's closing quote"
  }
}

pub type Separator = u8 where it == ',' or it == '\t'

// The ending is LF, CR LF, or for the last line perhaps nothing.
pub data Line { text: [u8], ending: [u8] }

pub fn Line.of(bytes: [u8]) -> Line {
  end = bytes.size - if bytes.ends_with("\r\n") { 2 } else { Int(bytes.ends_with("\n")) }
  if bytes[..end].has('\r') { fail CellError.lone_return }
  Line { text: bytes[..end], ending: bytes[end..] }
}

// How far the reading of a cell has got. A quote inside quotes closes them, unless another follows.
type Place = before | unquoted | quoted | at_quote | after_quotes

// Returns none if the byte can't come next in the same cell.
fn Place.after(self, byte: u8, separator: Separator) -> Place? {
  if self == :quoted {
    return if byte == '"' { :at_quote } else { :quoted }
  }

  if byte == separator { return none }
  match (self, byte) {
    (:before, ' ') => :before
    (:before | :at_quote, '"') => :quoted
    (:before | :unquoted, _) => :unquoted
    (_, ' ') => :after_quotes
    else => none
  }
}

// Returns the cell that the text begins with.
fn first_cell(text: [u8], separator: Separator) -> [u8] {
  var place = Place.before
  for at, byte in text {
    place = place.after(byte, separator) else {
      if byte != separator { fail CellError.text_after_quote }
      return text[..at]
    }
  }

  if place == :quoted { fail CellError.unclosed_quote }
  text
}

// Each cell keeps its spaces and quotes.
pub fn split(text: [u8], separator: Separator) -> List<[u8]> {
  var cells = List<[u8]>(), start = 0
  while start <= text.size {
    cell = first_cell(text[start..], separator)
    cells.push(cell)
    start += cell.size + 1
  }

  cells
}

// What a cell says, without its quotes or the spaces around it.
pub fn value(cell: [u8]) -> List<u8> {
  trimmed = cell.trim_chars(" ")
  inside = trimmed.strip_prefix(`"`)?.strip_suffix(`"`) else return trimmed
  inside.replace(`""`, `"`)
}
