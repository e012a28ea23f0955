// These tests do what the account says, as a reader would, from its words alone.
import system
import ./arrows { Orientation, expect_same_facing }
import ./convention { AngleStyle, AngleUnit, Convention, LengthUnit, Order }
import ./fixtures { conversion_between, exact, number_from, whole_conversion }
import ./groups { Group }
import ./number { Number }
import ./triple { Triple }

const pi = number_from("3.14159265358979323846264338327950288")

// The indented lines below a heading.
fn section(account: [Text], heading: Str) -> List<Text> {
  at = account.find_where(line => line.starts_with(heading)) else panic("the heading is there")
  below = account[at + 1..]
  below[..below.find("") else below.size].map(line => "{line.trim()}")
}

fn word_after(line: Str, words: Str) -> Text? {
  rest = try line.cut_text("{words} ").1
  "{rest.cut(' ').0.trim_end_chars(ascii_set(".,"))}"
}

fn count_after(line: Str, words: Str) -> Int {
  word_after(line, words)?.to_int() else panic("a count follows")
}

// Reads the formula in a line such as "new x = -old z   swapped, …".
fn source_in(line: Str) -> Source {
  axis = Axis.from_name(word_after(line, "old") else "") else panic("an axis follows")
  Source { axis, is_flipped: line.contains("= -old") }
}

fn follow_swaps(lines: [Text], values: Triple) -> Triple {
  Triple.by_axis(axis => {
    line = lines[Int(axis)]
    expect line.starts_with("new {axis.name} = ")
    source = source_in(line)
    if source.is_flipped { values.at(source.axis).negated() } else { values.at(source.axis) }
  })
}

// Compares what's printed, since that's where a length is rounded.
fn expect_printed(answer: Triple, by_hand: Triple) {
  for axis in Axis.all {
    printed = number_from(answer.at(axis).text())
    expect printed.equals(by_hand.at(axis))
  }
}

// Some of these have more digits than rounding would keep.
fn decimals(values: [i32; 3], is_long: Bool) -> Triple {
  Triple.by_axis(axis => {
    tail = if is_long { "12345678901234567" } else { "" }
    number_from("{values[Int(axis)] % 400}.{Int(axis) + 1}{tail}")
  })
}

test "following the account by hand gives the program's position" (
  from_axes: Axes,
  to_axes: Axes,
  values: [i32; 3],
  is_long: Bool,
) {
  position = decimals(values, is_long)
  for from in LengthUnit.all {
    for to in LengthUnit.all {
      conversion = Conversion.new(
        Convention { axes: from_axes, length: from },
        Convention { axes: to_axes, length: to },
      )
      lines = section(of_conversion(conversion), "Positions")
      var by_hand = follow_swaps(lines, position)
      if lines[3] != "Lengths keep their unit." {
        expect lines[3].starts_with("Lengths go from {from.name} to {to.name}, so each is ")
        factor = number_from(word_after(lines[3], "by") else "")
        is_divided = lines[3].contains("divided by")
        by_hand =
          by_hand.map(length => if is_divided { length.over(factor) } else { length.times(factor) })
      }

      if lines.get(4) is some(line) {
        digits = count_after(line, "A result whose digits never end is rounded to")
        by_hand = by_hand.map(length => if length.has_last_digit() {
          length
        } else {
          length.rounded(digits)
        })
      }

      expect_printed(conversion.position(position), by_hand)
    }
  }
}

// No reader works out new angles by hand, so this checks what the account promises of them.
fn expect_worked_out(lines: [Text], answer: Triple, swapped: Triple, change: RotationChange) {
  (axes, to) = (change.to_axes, change.to)
  places = count_after(lines[4], "rounded to")
  for text in answer.texts() { expect (text.cut('.').1 else "").size <= places }

  // Each of the three angles may be off by half of its last place.
  last_place = 10.0.powi(-places)
  limit = 2.0 * if to.unit == :degrees { last_place.to_radians() } else { last_place }
  order = Order.from_name(word_after(lines[3], "{change.from.order.name} is") else "")
    else panic("an order follows")
  by_hand = Orientation(axes, AngleStyle { order, unit: change.from.unit }, swapped)
  expect_same_facing(by_hand, Orientation(axes, to, answer), limit)

  letters = to.order.name
  expect lines[5].starts_with("If the one about {letters[1..2]} is a right angle")
  expect lines[5].contains("other angles about {letters[..1]} and {letters[2..]} would")
}

fn expect_rotation_follows(change: RotationChange, angles: Triple) {
  (from, to) = (change.from, change.to)
  conversion = whole_conversion(change, :feet)
  lines = section(of_conversion(conversion), "Rotations")
  (swapped, answer) = (follow_swaps(lines, angles), conversion.rotation(angles))
  unit_line = lines[lines.size - 1]
  keeps_unit = unit_line == "Angles keep their unit."
  expect keeps_unit == (from.unit == to.unit)
  expect keeps_unit or unit_line.starts_with("Angles go from {from.unit.name} to {to.unit.name}")

  if lines[3].ends_with("but {to.order.name} is wanted, so swaps aren't enough.") {
    expect not unit_line.contains("rounded")
    expect_worked_out(lines, answer, swapped, change)
    return
  }

  expect lines.size == 5
  expect lines[3].ends_with(
    "{from.order.name} is {to.order.name}, which is the order that's wanted."
  )
  if keeps_unit {
    expect_printed(answer, swapped)
  } else {
    digits = count_after(unit_line, "rounded to")
    scale = if to.unit == :radians { pi.over(Number.of(180)) } else { Number.of(180).over(pi) }
    places = count_after(unit_line, "or to")
    expect_printed(answer, swapped.map(angle => {
      exact = angle.times(scale)
      whole_digits = exact.abs().text().cut('.').0.size
      exact.rounded(max(digits, whole_digits + places))
    }))
  }
}

// Trying every new order and unit reaches each kind of account, whatever is generated.
test "following the account by hand gives the program's rotation" (
  from_axes: Axes,
  from: AngleStyle,
  to_axes: Axes,
  values: [i32; 3],
  is_long: Bool,
) {
  for order in Order.all {
    for unit in AngleUnit.all {
      change = RotationChange { from_axes, from, to_axes, to: AngleStyle { order, unit } }
      angles = decimals(values, is_long)
      expect_rotation_follows(change, angles)
      if not change.needs_reordering() {
        expect_rotation_follows(change, angles.map(angle => angle.times(Number.of(1_000_000))))
      }
    }
  }
}

test "the words beside each formula are true" (change: RotationChange) {
  (from, to) = (change.from_axes, change.to_axes)
  account = of_conversion(whole_conversion(change, :meters))
  is_mirrored = account[1] == "Handedness CHANGES."
  for axis in Axis.all {
    moves = section(account, "Positions")[Int(axis)]
    turns = section(account, "Rotations")[Int(axis)]
    for line in [moves, turns] {
      source = source_in(line)
      expect line.contains(if source.axis == axis { " same axis," } else { " swapped," })
      expect line.contains(if source.is_flipped { " sign flipped " } else { " sign kept " })
    }

    (was, now) = (from.direction(source_in(moves).axis), to.direction(axis))
    expect moves.ends_with(
      if was == now {
        "(both point {now.name})"
      } else {
        "({now.name} is the opposite of {was.name})"
      }
    )
    expect turns.contains("reversed") == (was != now)
    expect turns.contains("handedness") == is_mirrored
    expect turns.contains("cancel") == (was != now and is_mirrored)
  }
}

fn log_account(conversion: Conversion, kinds: [Kind]) -> List<Text> {
  groups = kinds.map(kind => Group { kind, names: List.filled(kind.size, "a") })
  of_log(conversion, groups.map(group => Tally { group }), [])
}

test "a log's account has each kind that was named once, and no other" (
  change: RotationChange,
  kinds: List<Kind>,
) {
  conversion = whole_conversion(change, :feet)
  (account, plain) = (log_account(conversion, kinds), of_conversion(conversion))
  expect account[..2] == plain[..2]
  for at, title in ["Positions", "Rotations", "Attitudes", "Quaternions"] {
    is_named = kinds.has(Kind.all[at])
    expect account.count(line => line.starts_with(title)) == Int(is_named)
    if is_named and at < 2 { expect section(account, title) == section(plain, title) }
  }

  if kinds.all(kind => kind == :quaternion) {
    expect not account.any(line => line.contains("round"))
  }
}

test "following the account by hand gives the program's quaternion" (
  change: RotationChange,
  values: [i32; 3],
) {
  conversion = whole_conversion(change, :feet)
  lines = section(log_account(conversion, [:quaternion]), "Quaternions")
  (vector, w) = (decimals(values, true), Number.of(7))
  expect Kind.quaternion.convert(conversion, vector.list() + [w])
    == follow_swaps(lines, vector).list() + [w]
  expect lines[3..] == ["w keeps its value, and no digit is lost."]
}

// An attitude's lines have to say what a rotation's do, which are followed by hand above.
test "the account gives an attitude's axes, signs and rounding" (change: RotationChange) {
  account = log_account(whole_conversion(change, :feet), [:rotation, :attitude])
  (turns, lines) = (section(account, "Rotations"), section(account, "Attitudes"))
  expect lines[3..] == turns[3..]
  for at, (name, letters) in [("yaw", "UD"), ("pitch", "RL"), ("roll", "FB")] {
    axis = change.to_axes.code().bytes.find_where(letter => letters.has(letter))
      else panic("each line is used")
    source = source_in(turns[axis])
    minus = if source.is_flipped { "-" } else { "" }
    expect lines[at].words().list().first_items(11).join(" ")
      == "new {name} = {minus}old {name} was about {source.axis.name}, is about {Axis.all[axis].name},"
    expect lines[at].cut_text(" sign ").1 == turns[axis].cut_text(" sign ").1
  }
}

test "a column's name can't disturb the account" {
  conversion = conversion_between("RUB", "RUF")
  name = system.decode_file_name(concat(["é", [0xe9, 0x1b], "[2J"]))
  expect section(of_log(conversion, [], [Column { at: 0, name }]), "Left alone")
    == ["column 1: \"é\u{fffd}\u{fffd}[2J\""]
}
