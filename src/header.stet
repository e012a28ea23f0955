// Reads a log's first line, and finds the columns that the groups name.
import system
import ./cells { Separator }
import ./groups { Group }

const byte_order_mark = "\u{feff}"

// Any bytes of a name that aren't UTF-8 are escaped, as they are in the command line's words.
pub data Header { separator: Separator, names: List<Text> }

pub type HeaderError = no_header | missing(Text) | twice_in_header(Text) | used_twice(Text)

pub fn HeaderError.message(self) -> Text {
  match self {
    :no_header => "the log's first line has to be a header"
    :missing(name) => "the header has no column \"{name}\""
    :twice_in_header(name) => "the header has more than one column \"{name}\""
    :used_twice(name) => "the column \"{name}\" is used more than once"
  }
}

// Takes the line without its ending.
pub fn Header.parse(line: [u8]) -> Header {
  text = line.strip_prefix(byte_order_mark) else line
  if text.is_empty() { fail HeaderError.no_header }

  separator: Separator = if text.has('\t') { '\t' } else { ',' }
  names = cells.split(text, separator).map(cell => system.decode_file_name(cells.value(cell)))
  Header { separator, names }
}

fn Header.column(self, name: Str) -> Size {
  column = @names.find_where(known => known == name) else fail HeaderError.missing(name)
  if @names[column + 1..].any(known => known == name) { fail HeaderError.twice_in_header(name) }

  column
}

// A group, with the column of each of its names. The first column is 0.
pub data Located { group: Group, columns: List<Size> } where columns.size == group.names.size

// Each of the group's columns has the name that the group gives it.
pub spec fn Header.has_columns(self, located: Located) -> Bool {
  every part, column in located.columns {
    column < @names.size and @names[column] == located.group.names[part]
  }
}

pub fn Header.locate(self, groups: [Group]) -> List<Located> {
  claim if succeeds {
    result.size == groups.size
      and every at, located in result { located.group == groups[at] and @has_columns(located) }
  }

  var used = Set<Text>()
  for group in groups {
    for name in group.names {
      if used.has(name) { fail HeaderError.used_twice(name) }
      used.add(name)
    }
  }

  groups.map(group => Located { group, columns: group.names.map(name => @column(name)) })
}
