# Notes

## Open questions about the spec

The spec leaves these open. Each has the answer that the program takes.

- **Is `yxz` about the moving axes or the fixed ones?** The moving ones (intrinsic), so that
  `RUB:m:yxz:deg` is a headset's yaw, then pitch, then roll. A tool that turns about fixed axes is
  written with its order reversed.
- **In which order are three angles written?** About x, about y, about z, whatever the rotation order.
- **Which way is a positive angle in a left-handed code?** By the left-hand rule. Each code follows
  its own hand. A code can't describe a tool that mixes the two rules.
- **Do the tracked object's own axes change too?** Yes, so no rotation stays no rotation.
- **May an order repeat an axis, as `zxz` does?** No. It's rejected, as a repeated direction line is.
- **Which codes "relate" two tools?** Positions only show how one tool's axes lie against the
  other's. So the program lists the second tool's codes, given the first's. If the first's isn't
  given, it uses RUB and says so.
- **When does a sample fit?** When each coordinate is within a tolerance. Both tools are taken to
  share an origin.
- **Should `match` overlook a glitch?** It doesn't. One sample that's far out rules out the true code,
  or if both tools give it, widens the default tolerance until wrong codes fit too. The other way is
  to skip such samples and say how many there were.
- **May a file mix positions and poses?** Yes. So a pose that's cut short after three numbers passes
  for a position. The other way is to refuse a row that's not as long as the first.

## Rules that must always hold

1. A converted pose is in the same place, and faces the same way.
2. Changing axes only swaps my numbers and changes their signs. It never loses a digit.
3. A code that uses one direction line twice is rejected.
4. If the handedness changes, I'm told.
5. Every convention that fits my samples is listed, and none that doesn't.
6. The account tells me what was really done to my numbers, including any rounding.

## Other rules

- Axis letters may be in either case. Units and the order have to be in lower case.
- A length unit in only one of two codes is refused. So is a rotation, unless both codes are whole.
- Numbers are printed as plain decimals, with no exponent, no trailing zeros and no minus on zero.
- An exponent beyond ±999, NaN and infinity are refused.
- Angles that are only swapped, flipped or put in another unit aren't wrapped to one turn. Angles
  that are worked out for another order are within ±180°, and the middle one is within ±90°.
- An angle beyond ±1e30 is refused if it has to be put in another order or unit.
- A file with a bad line gives no rows at all, and the message names the line.
- Lines end with LF or CR LF. A CR in the middle of a line is refused, even in a comment.
- A row such as `1,5, 2,5, 3,5` is refused, since it may be one position with decimal commas. With no
  spaces, nothing can tell, so `1,5,2,5,3,5` is six numbers.
- A converted row has commas if the original did, and otherwise spaces. Comments and blank lines are
  dropped, since a comment may describe the old convention.
- An option can't be repeated, and `--file` can't be used with `--position` or `--rotation`.
- `match` lists the closest fit first. If nothing fits, it shows the nearest candidate as a miss,
  and only one of them in a tie.
- The worst miss is compared with the tolerance exactly. It's shown rounded up to 3 significant
  digits, or to the tolerance if that comes first.
- In `match`, a pair of codes with no units means that the two tools use the same one.
