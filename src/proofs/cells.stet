// The lemmas behind the claims about cells.
part of cells

// What's known of the part of a cell that has been read.
spec fn is_at(place: Place, done: [u8], separator: u8) -> Bool {
  match place {
    :before => every byte in done { byte == ' ' }
    :unquoted => not begins_with_quote(done)
      and not done.has(separator)
      and any byte in done { byte != ' ' }
    else => begins_with_quote(done)
      and quotes_its_separators(done, separator)
      and ends_inside_quotes(done) == (place == :quoted)
  }
}

// A cell never runs on into the next one.
proof fn cell_ends_at_separator(short: [u8], long: [u8], separator: Separator) {
  require is_one_cell(short, separator), short.size < long.size, long[..short.size] == short
  require long[short.size] == separator

  claim not is_one_cell(long, separator)
}

proof fn join_begins_with_first(cells: [[u8]], separator: u8) {
  require cells.size > 1
  decreases cells.size

  claim cells.join([separator]) == cells[0] + [separator] + cells[1..].join([separator])

  if cells.size > 2 { join_begins_with_first(cells[..cells.size - 1], separator) }
}

// There's just one way to cut a text into cells, so each is in just one column.
pub proof fn cells_are_unique(a: [[u8]], b: [[u8]], text: [u8], separator: Separator) {
  require are_cells(a, text, separator), are_cells(b, text, separator)
  decreases a.size

  claim a == b

  if a.size > 1 { join_begins_with_first(a, separator) }
  if b.size > 1 { join_begins_with_first(b, separator) }
  if a[0].size < b[0].size { cell_ends_at_separator(a[0], b[0], separator) }
  if b[0].size < a[0].size { cell_ends_at_separator(b[0], a[0], separator) }
  if a.size > 1 and b.size > 1 {
    cells_are_unique(a[1..], b[1..], text[a[0].size + 1..], separator)
  }
}
