// Converts the named columns of a tracking log, and copies the rest.
import ./axes { Axes }
import ./cells { CellError, Separator, are_cells, is_one_cell }
import ./conversion { Conversion, RotationError }
import ./groups { Group, quaternion_of }
import ./header { Header, HeaderError, Located }
import ./lines { LineError, TextLine }
import ./number {
  Number, a_decimal_is_never_rounded, decimal_is_plain, is_decimal, is_printed,
  not_a_number_message, spells,
}
import ./quaternion { Quaternion, faces_same_way }

part proofs/log

// The message gives the name of any column that's at fault.
data BadRow { message: Text }

pub data BadLog { message: Text }

// How many rows had the group converted, and how many had lost it.
pub data Tally { group: Group, converted: Size = 0, lost: Size = 0 }

// The first column is 0.
pub data Column { at: Size, name: Text }

// Each line has its ending.
pub data Converted { lines: List<List<u8>>, tallies: List<Tally>, left_alone: List<Column> }

fn is_lost(value: [u8]) -> Bool { value.is_empty() or value.equals_no_case_ascii("nan") }

fn bad_column(name: Str, message: Str) -> BadRow {
  BadRow { message: "column \"{name}\": {message}" }
}

fn read_number(name: Str, value: [u8]) -> Number {
  claim succeeds == is_decimal(value)
  claim if succeeds { spells(value, result) }

  if value.utf8() is some(word) and Number.parse(word) is some(number) { return number }
  fail bad_column(name, not_a_number_message(value.utf8_lossy()))
}

// Where the number that's furthest from zero lies.
fn find_largest(numbers: [Number]) -> Size {
  numbers.find_where(number => numbers.all(other => other.abs().is_at_most(number.abs())))
    else panic("a group has numbers")
}

// Takes the values of a group's cells and returns its new cells, or none if tracking was lost.
fn convert_group(conversion: Conversion, group: Group, values: [List<u8>]) -> List<Text>? {
  require values.size == group.names.size

  claim if succeeds and result is some(texts) {
    texts.size == values.size and every text in texts { is_decimal(text) }
  }

  // A quaternion's new cells have the exact values of its old ones, but for their order and signs.
  spec from = conversion.from.axes
  spec to = conversion.to.axes
  claim if group.kind == :quaternion and every value in values { is_decimal(value) } {
    succeeds and result is some(texts) and any before: Quaternion {
      after = before.converted(from, to)
      before.is_spelled_by(values)
        and after.is_spelled_by(texts.map(text => text.bytes))
        and faces_same_way(from, before, to, after)
    }
  }

  if values.all(value => is_lost(value)) { return none }

  numbers = List.filled_by(values.size, at => read_number(group.names[at], values[at]))
  converted = group.kind.convert(conversion, numbers) catch error {
    fail bad_column(group.names[find_largest(numbers)], error.message())
  }

  texts = converted.map(number => number.text())
  proof if group.kind == :quaternion {
    printing_keeps_quaternion(values, quaternion_of(numbers), from, to, texts)
  }

  texts
}

data Plan { conversion: Conversion, header: Header, groups: List<Located> }

spec fn Plan.is_named(self, column: Int) -> Bool {
  any located in @groups {
    any named in located.columns { named == column }
  }
}

// There are as many cells, and any that has changed is a number in a named column.
spec fn Plan.keeps_cells(self, before: [[u8]], after: [[u8]]) -> Bool {
  after.size == before.size and every column in 0..before.size {
    after[column] == before[column] or (@is_named(column) and is_decimal(after[column]))
  }
}

fn Plan.convert_row(self, row: [[u8]], edit tallies: [Tally]) -> List<List<u8>> {
  claim if succeeds { @keeps_cells(row, result) }

  if row.size != @header.names.size {
    fail BadRow { message: "expected {@header.names.size} cells, but found {row.size}" }
  }

  var converted = row.map(cell => copy cell)
  for at, located in @groups {
    invariant @keeps_cells(row, converted)

    values = located.columns.map(column => cells.value(row[column]))
    if convert_group(@conversion, located.group, values) is some(texts) {
      for part, column in located.columns { converted[column] = copy texts[part].bytes }
      tallies[at].converted += 1
    } else {
      tallies[at].lost += 1
    }
  }

  converted
}

// An empty line is copied. A row keeps its ending, and read again, it has the cells that it should.
spec fn Plan.keeps_line(self, before: [u8], after: [u8]) -> Bool {
  TextLine.of(before) returns line
    and if line.text.size == 0 {
      after == before
    } else {
      any old_row: List<List<u8>>, new_row: List<List<u8>> {
        new_text = new_row.join([@header.separator])
        are_cells(old_row, line.text, @header.separator)
          and are_cells(new_row, new_text, @header.separator)
          and after == new_text + line.ending
          and @keeps_cells(old_row, new_row)
      }
    }
}

fn Plan.convert_line(self, bytes: [u8], edit tallies: [Tally]) -> List<u8> {
  claim if succeeds { @keeps_line(bytes, result) }

  line = TextLine.of(bytes)
  if line.text.is_empty() { return bytes }

  old_row = cells.split(line.text, @header.separator)
  row = @convert_row(old_row, edit tallies)
  prove every cell in row { is_one_cell(cell, @header.separator) } by {
    decimal_is_one_cell(cell, @header.separator)
  }

  row.join([@header.separator]) + line.ending
}

fn Plan.left_alone(self) -> List<Column> {
  List
    .filled_by(@header.names.size, at => Column { at, name: @header.names[at] })
    .filter(column => not @groups.any(located => located.columns.has(column.at)))
}

fn bad_line(at: Size, message: Str) -> BadLog { BadLog { message: "line {at + 1}: {message}" } }

// The plan has this header, and its columns are those that these groups name.
spec fn Plan.is_for(self, first_line: [u8], groups: [Group]) -> Bool {
  TextLine.of(first_line) returns line
    and Header.parse(line.text) returns header
    and @header == header
    and @groups.size == groups.size
    and every at, located in @groups { located.group == groups[at] and header.has_columns(located) }
}

fn Plan.new(conversion: Conversion, first_line: [u8], groups: [Group]) -> Plan {
  claim if succeeds {
    result.is_for(first_line, groups) and result.conversion == conversion
  }

  if groups.any(group => group.kind.has_angles)
      and (conversion.from.angle_style is none or conversion.to.angle_style is none) {
    fail BadLog { message: RotationError.no_angles_in_code.message() }
  }

  {
    header = Header.parse(TextLine.of(first_line).text)
    Plan { conversion, header, groups: header.locate(groups) }
  } catch error {
    fail match error {
      LineError(problem) => bad_line(0, problem.message())
      CellError(problem) => bad_line(0, problem.message())
      HeaderError(problem) => BadLog { message: problem.message() }
    }
  }
}

pub fn convert(conversion: Conversion, input: [u8], groups: [Group]) -> Converted {
  // The header is copied, no line is added or dropped, and only the named cells of each change.
  spec before = input.split_inclusive('\n')
  claim if succeeds {
    result.lines.size == before.size > 0 and result.lines[0] == before[0] and any plan: Plan {
      plan.is_for(before[0], groups)
        and every at in 1..before.size { plan.keeps_line(before[at], result.lines[at]) }
    }
  }

  lines = input.split_inclusive('\n')
  first_line = lines.first() else ""
  plan = Plan.new(conversion, first_line, groups)
  var converted: List<List<u8>> = [first_line], tallies = groups.map(group => Tally { group })
  for at in 1..lines.size {
    invariant converted.size == at and converted[0] == lines[0]
    invariant every done in 1..at { plan.keeps_line(lines[done], converted[done]) }

    converted.push(plan.convert_line(lines[at], edit tallies) catch error {
      fail match error {
        LineError(problem) => bad_line(at, problem.message())
        CellError(problem) => bad_line(at, problem.message())
        BadRow(problem) => bad_line(at, problem.message)
      }
    })
  }

  Converted { lines: converted, tallies, left_alone: plan.left_alone() }
}
