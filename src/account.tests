import ./convention { Convention }
import ./number { Number }
import ./swaps { Triple }

// Does what the three formulas below a heading say, as a reader would, to the numbers 1, 2 and 3.
fn follow(account: [Text], heading: Str) -> Text {
  at = account.find_where(line => line.starts_with(heading)) else panic("the heading is there")
  account[at + 1..at + 4]
    .map(line => {
      formula = line["  new x = ".size.."  new x = -old y".size].trim()
      formula.replace("old x", "1").replace("old y", "2").replace("old z", "3")
    })
    .join(", ")
}

test "following the account by hand gives the program's answer" (change: RotationChange) {
  from = Convention { axes: change.from_axes, length: :meters, angles: change.from }
  to = Convention { axes: change.to_axes, length: :meters, angles: change.to }
  conversion = Conversion.new(from, to)
  account = of_conversion(conversion)
  values = Triple { x: Number.of(1), y: Number.of(2), z: Number.of(3) }

  expect follow(account, "Positions") == "{conversion.position(values)}"
  if not account.any(line => line.contains("rounded")) {
    expect follow(account, "Rotations") == "{conversion.rotation(values)}"
  }
}
