# Notes

## Open questions about the spec

None.

## Rules that must always hold

1. A converted pose is in the same place, and faces the same way.
2. Changing axes only swaps my numbers and changes their signs. It never loses a digit.
3. A code that uses one direction line twice is rejected.
4. If the handedness changes, I'm told, even with `--quiet`.
5. Every convention that fits my samples is listed, and none that doesn't.
6. The account tells me what was really done to my numbers, including any rounding.
7. Whatever I didn't name in a log comes out byte for byte as it went in, in the same row and column.
8. A converted quaternion faces the same way, and loses no digit.
9. `--quiet` never changes a converted number, or any byte of a converted file or log.
10. `--quiet` never hides why my input was refused.
11. An empty cell or a `#` inside a word never makes a row pass for other numbers.
12. When nothing fits, every nearest candidate is listed, and no other.
13. An angle that's worked out for another order is printed within ±180°, and the middle one within
    ±90°, in either unit.

## Other rules

### Decided by the owner

- An order such as `yxz` is about the moving axes (intrinsic), so `RUB:m:yxz:deg` is a headset's yaw,
  then pitch, then roll. A tool that turns about fixed axes is written with its order reversed.
- Three angles are written about x, about y, about z, whatever the rotation order. Only a log's
  `attitude` group holds them another way.
- Each code follows its own hand, so a positive angle in a left-handed code goes by the left-hand
  rule. A code can't describe a tool that mixes the two rules.
- The tracked object's own axes change too, so no rotation stays no rotation.
- An order that repeats an axis, as `zxz` does, is rejected.
- `match` lists the second tool's codes, given the first's. If the first's isn't given, it uses RUB
  and says so.
- A sample fits when each coordinate is within a tolerance. Both tools are taken to share an origin.
- `match` skips no glitches. One sample that's far out rules out the true code, or if both tools give
  it, widens the default tolerance until wrong codes fit too.
- `convert --file` may mix positions and poses. So a pose that's cut short after three numbers passes
  for a position.
- A group can't name a column whose name is empty or has a comma. A group's names are split at every
  comma, and its quotes and spaces are part of the names.
- A length unit in only one code is refused, even if only quaternions are named.
- `--quiet` still tells of a change of handedness, and says nothing of rounding.
- The limits that README.md lists are accepted.

### Codes and numbers

- Axis letters may be in either case. Units and the order have to be in lower case.
- A length unit in only one of two codes is refused. So is a rotation, unless both codes are whole.
- Numbers are printed as plain decimals, with no exponent, no trailing zeros and no minus on zero.
- An exponent beyond ±999 and infinity are refused. So is NaN, unless it's in a log's lost group.
- Angles that are only swapped, flipped or put in another unit aren't wrapped to one turn. One that's
  worked out for another order is rounded toward zero if the nearest would be outside its range.
- An angle beyond ±1e30 is refused if it has to be put in another order or unit.

### `convert` and `match`

- A file with a bad line gives no rows at all, and the message names the line.
- Lines end with LF or CR LF. A CR in the middle of a line is refused, even in a comment.
- In a file's row without commas, a tab before the first number is refused, as is more than one between
  two numbers. So is a blank line that has a tab. Tabs may follow the last number, or indent a comment.
- A `#` starts a comment only at the start of a line, or after a space or tab.
- A row of six numbers is refused if its first, third and fifth commas each stand directly between two
  digits, and its second or fourth has a space or tab beside it. It may be one position, with decimal
  commas or thousands separators.
- A converted row has commas if the original did, and otherwise spaces. Comments and blank lines are
  dropped, since a comment may describe the old convention.
- An option can't be repeated, and `--file` can't be used with `--position` or `--rotation`.
- `match` lists the closest fit first. If nothing fits, it lists every candidate with the least worst
  miss, compared exactly, in the order that equally close fits have.
- The worst miss is compared with the tolerance exactly. It's shown rounded up to 3 significant
  digits, or to the tolerance if that comes first.
- In `match`, a pair of codes with no units means that the two tools use the same one.

### `log`

- A group's columns may lie anywhere, and any kind of group may be repeated. A name that's missing
  from the header, is in it twice or is used twice is refused. Names that no group uses may repeat.
- An `attitude` holds the angles about the up-down, right-left and forward-back lines, before and
  after. It and a `rotation` need whole codes, even if there are no rows.
- A quaternion's x, y and z get the swaps and signs that angles get, and w keeps its value. It's never
  normalised or rounded.
- The first line is the header, after any byte-order mark. If that's empty, there's no header.
- Cells are separated by tabs if the header has one, even inside quotes, and otherwise by commas.
- Only spaces are ignored around a cell, and not tabs, or spaces inside its quotes.
- A quote in the middle of an unquoted cell is text. Only spaces may follow a closing quote.
- An empty line isn't a row, but a line of spaces is one.
- A CR is refused unless an LF follows it, even inside quotes or at the very end.
- A group whose cells in a row are all empty or `NaN`, in any case, is lost, and is copied untouched.
  `-NaN` isn't lost, and is refused.
- A refused log gives no output and no account. If several cells of a group are bad, one is named.
- The account has only the kinds of group that were named, each group's counts of converted and lost
  rows, and each column that was left alone. There, bytes that aren't safe to show appear as U+FFFD.

### `--quiet`

- It goes anywhere after the word `convert` or `log`, and not before it.
- A change of handedness is told once all the input has converted, and before any result. If that line
  can't be written, there are no results, and the exit code is 101. A refused run gives only its reason.
- If there's nothing to convert and the codes are bad too, the message is about the codes.
