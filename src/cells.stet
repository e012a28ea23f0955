// Cuts a log's lines into cells. They stay as they were written, so that they can be copied.

part proofs/cells

pub type CellError = unclosed_quote | text_after_quote

pub fn CellError.message(self) -> Text {
  match self {
    :unclosed_quote => "a quoted cell has to be closed on the same line"
    :text_after_quote => "only spaces may follow a cell's closing quote"
  }
}

pub type Separator = u8 where it == ',' or it == '\t'

spec fn begins_with_quote(cell: [u8]) -> Bool {
  any at in 0..cell.size {
    cell[at] == '"' and every before in 0..at { cell[before] == ' ' }
  }
}

spec fn ends_inside_quotes(text: [u8]) -> Bool { text.count(byte => byte == '"') % 2 == 1 }

spec fn quotes_its_separators(cell: [u8], separator: u8) -> Bool {
  every at in 0..cell.size {
    if cell[at] == separator { ends_inside_quotes(cell[..at]) }
  }
}

pub spec fn is_one_cell(cell: [u8], separator: u8) -> Bool {
  if begins_with_quote(cell) {
    not ends_inside_quotes(cell) and quotes_its_separators(cell, separator)
  } else {
    not cell.has(separator)
  }
}

// These are the text's cells. `cells_are_unique` shows that no others are.
pub spec fn are_cells(cells: [[u8]], text: [u8], separator: u8) -> Bool {
  cells.size > 0
    and cells.join([separator]) == text
    and every cell in cells { is_one_cell(cell, separator) }
}

// How far the reading of a cell has got. A quote inside quotes closes them, unless another follows.
type Place = before | unquoted | quoted | at_quote | after_quotes

// Returns none if the byte can't come next in the same cell.
fn Place.after(self, byte: u8, separator: Separator) -> Place? {
  if self == :quoted {
    return if byte == '"' { :at_quote } else { :quoted }
  }

  if byte == separator { return none }
  match (self, byte) {
    (:before, ' ') => :before
    (:before | :at_quote, '"') => :quoted
    (:before | :unquoted, _) => :unquoted
    (_, ' ') => :after_quotes
    else => none
  }
}

// Returns the cell that the text begins with.
fn first_cell(text: [u8], separator: Separator) -> [u8] {
  claim if succeeds {
    result.size <= text.size
      and result == text[..result.size]
      and is_one_cell(result, separator)
      and (result.size == text.size or text[result.size] == separator)
  }

  var place = Place.before
  for at, byte in text {
    invariant is_at(place, text[..at], separator)

    place = place.after(byte, separator) else {
      if byte != separator { fail CellError.text_after_quote }
      return text[..at]
    }
  }

  if place == :quoted { fail CellError.unclosed_quote }
  text
}

// Each cell keeps its spaces and quotes.
pub fn split(text: [u8], separator: Separator) -> List<[u8]> {
  claim if succeeds { are_cells(result, text, separator) }

  var cells = List<[u8]>(), start = 0
  while start <= text.size {
    invariant if start == 0 {
      cells.size == 0
    } else {
      are_cells(cells, text[..start - 1], separator)
    }

    invariant start == 0 or start > text.size or text[start - 1] == separator

    cell = first_cell(text[start..], separator)
    cells.push(cell)
    start += cell.size + 1
  }

  cells
}

// What a cell says, without its quotes or the spaces around it.
pub fn value(cell: [u8]) -> List<u8> {
  trimmed = cell.trim_chars(" ")
  inside = trimmed.strip_prefix(`"`)?.strip_suffix(`"`) else return trimmed
  inside.replace(`""`, `"`)
}
