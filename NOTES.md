# Notes

## Rules that must always hold

1. A converted pose or quaternion is in the same place, and faces the same way. Changing axes only
   swaps my numbers and changes their signs, and never loses a digit.
2. A code that uses one direction line twice is rejected.
3. If the handedness changes, I'm told, even with `--quiet`.
4. The account tells me what was really done to my numbers, including any rounding.
5. An angle that's worked out for another order is printed within ±180°, and the middle one within
   ±90°, in either unit.
6. Every convention that fits my samples is listed, and none that doesn't. When nothing fits, every
   nearest candidate is listed instead, and no other.
7. Whatever I didn't name in a log comes out byte for byte as it went in, in the same row and column.
8. `--quiet` never changes a byte of my results, and never hides why my input was refused.
9. An empty cell or a `#` inside a word never makes a row pass for other numbers.

## Other rules

These are the ones that neither SPEC.md nor README.md gives.

### Decided by the owner

- The tracked object's own axes change too, so no rotation stays no rotation.
- A length unit in only one of two codes is refused, even if only quaternions are named.
- `match` takes the two tools to share an origin.
- `match` skips no glitches. One sample that's far out rules out the true code, or if both tools give
  it, widens the default tolerance until wrong codes fit too.
- A group can't name a column whose name is empty or has a comma. A group's names are split at every
  comma, and its quotes and spaces are part of the names.

### Codes and numbers

- Axis letters may be in either case. Units and the order have to be in lower case.
- Numbers are printed as plain decimals, with no exponent, no trailing zeros and no minus on zero.
- An exponent beyond ±999 and infinity are refused. So is NaN, unless it's in a log's lost group.
- Angles that are only swapped, flipped or put in another unit aren't wrapped to one turn. One that's
  worked out for another order is rounded toward zero if the nearest would be outside its range.
- An angle beyond ±1e30 is refused if it has to be put in another order or unit.

### Options

- An option can't be repeated, and `--file` can't be used with `--position` or `--rotation`.
- `--quiet` goes anywhere after the word `convert` or `log`, and not before it.
- A quiet run tells of a change of handedness once all the input has converted, and before any result.
- If a quiet run has nothing to convert and its codes are bad too, the message is about the codes.

### Files and logs

- A bad line means no results, account or warning, but only a message that names the line.
- Lines end with LF or CR LF. A CR in the middle of a line is refused, even in a comment or inside
  quotes. `convert` and `match` accept a spare CR at the end of a line or of the file, but `log` doesn't.

### `convert` and `match`

- In a row without commas, a cell of spaces alone counts as empty.
- A row of six numbers is taken for three with commas in them if its first, third and fifth commas each
  stand directly between two digits, and its second or fourth has a space or tab beside it.
- A converted row has commas if the original did, and otherwise spaces. Comments and blank lines are
  dropped, since a comment may describe the old convention.
- `match` lists the closest fit first. Candidates that tie for nearest are in the order that equally
  close fits have.
- The worst miss is compared with the tolerance exactly. It's shown rounded up to 3 significant
  digits, or to the tolerance if that comes first.
- In `match`, a pair of codes with no units means that the two tools use the same one.
- If `match` takes the first tool to be RUB, it says so.

### `log`

- A group's columns may lie anywhere. A name that's missing from the header, is in it twice or is used
  twice is refused. Names that no group uses may repeat.
- An `attitude` or a `rotation` needs whole codes even if there are no rows.
- A quaternion's x, y and z get the swaps and signs that angles get, and w keeps its value.
- The first line is the header, after any byte-order mark. If that's empty, there's no header.
- Cells are separated by tabs if the header has one, even inside quotes, and otherwise by commas.
- Only spaces are ignored around a cell, and not tabs, or spaces inside its quotes.
- A quote in the middle of an unquoted cell is text. Only spaces may follow a closing quote.
- An empty line isn't a row, but a line of spaces is one.
- A lost group's `NaN` may be in any case.
- If several cells of a group are bad, one is named.
- In the account, any bytes of a name that aren't safe to show appear as U+FFFD.
