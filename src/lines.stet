// Takes a line of input apart from its ending, and for `convert` and `match`, from its comment.

pub type LineError = lone_return | empty_cell

pub fn LineError.message(self) -> Text {
  match self {
    :lone_return => "a line has to end with LF or CR LF, and not with CR alone"
    :empty_cell => "there's an empty cell before a tab"
  }
}

// The ending is LF, CR LF, or for the last line perhaps nothing.
pub data TextLine { text: [u8], ending: [u8] }

pub spec fn is_ending(bytes: [u8]) -> Bool {
  bytes == "\n".bytes or bytes == "\r\n".bytes or bytes.size == 0
}

// Takes a log's line, with its ending. Unlike `find_row`, it refuses a CR at the very end too.
pub fn TextLine.of(bytes: [u8]) -> TextLine {
  claim if succeeds {
    result.text + result.ending == bytes
      and is_ending(result.ending)
      and not result.text.has('\r')
      and (bytes.ends_with("\n") == (result.ending.size > 0))
  }

  end = bytes.size - if bytes.ends_with("\r\n") { 2 } else { Int(bytes.ends_with("\n")) }
  if bytes[..end].has('\r') { fail LineError.lone_return }
  TextLine { text: bytes[..end], ending: bytes[end..] }
}

// A # inside a word starts no comment, or -1.#IND00, which is a NaN, would pass for -1.
fn comment_start(line: [u8]) -> Int? {
  line.find_all_bytes("#").first_where(at => at == 0 or line[at - 1] is ' ' | '\t')
}

// Splitting a row into words would skip an empty cell, and move the numbers after it to other
// columns. Where there are commas, it's those that part the cells, and tabs are only padding.
fn skips_a_cell(row: [u8]) -> Bool {
  row.has('\t')
    and not row.has(',')
    and row.trim_end().split('\t').any(cell => cell.trim().is_empty())
}

// Returns the part of a file's line that's before any comment, or none if that's blank.
pub fn find_row(line: [u8]) -> Text? {
  // Lines that end with CR alone arrive as one. Two positions would then pass for a pose, and a
  // comment would hide every row after it.
  if line.trim_end().has('\r') { fail LineError.lone_return }

  comment = comment_start(line)
  padded = line[..comment else line.size]
  row = padded.trim()

  // Tabs that only indent a comment aren't cells.
  if row.is_empty() and comment is not none { return none }
  if skips_a_cell(padded) { fail LineError.empty_cell }
  if row.is_empty() { none } else { row.utf8_lossy() }
}
