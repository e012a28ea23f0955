# Reviews

## 2027-01-07, at cf04651

Three kinds of row give a wrong answer with no warning, all in the files that `convert --file` and
`match` read. One recording makes `match` take minutes. I found no bug in the arithmetic, in `log` or
in `--quiet`.

### What I tried

- 120,000 rows between 1,200 random pairs of codes, against a model of my own that uses matrices, with
  many angles at or near gimbal lock. Positions, rotations, attitudes and untouched cells all agreed,
  as did the 12,000 quaternions that I compared. `log`, `log -q` and `convert -q --file` gave the same.
- `--quiet` in various places, joined to other options, repeated, and as a file's name. Standard output
  and standard error were each full, and each closed.
- Byte-order marks, UTF-16, NULs, quotes, a repeated header, a file cut short, a link, a folder, a name
  that isn't UTF-8, and `log` piped into itself. Also 30,000 columns, and a number of 180,000 digits.
- `match` on 162,000 samples: clean, offset, with a glitch, with a wide tolerance, and with zeros.

### Bugs, worst first

**1. In a row with tabs, empty cells vanish, so angles are converted as a position.** This is what a
spreadsheet gives for a frame where the headset lost its position and kept its rotation.

    $ printf '1\t2\t3\t10\t20\t30\n\t\t\t10\t20\t30\n' |
        axes convert RUB:m:yxz:deg FLU:cm:zyx:deg -q --file -
    -300 -100 200 -30 -10 20
    -3000 -1000 2000

It exits with 0, and the angles 10, 20, 30 have become a point 37 m away. Line 2 has no position, so it
should be refused, as `,,,10,20,30` is, or else keep its angles as angles, as `log` does. This breaks
rule 1. The owner accepted a pose that's cut short after three numbers, but there those are the position.

**2. A `#` inside a word turns infinity or NaN into 1 or -1.** Programs that are built with older
Microsoft C libraries print those as `1.#INF00`, `-1.#IND00` and `1.#QNAN0`.

    $ printf '0.5 1.6 -1.#IND00\n0.5 1.6 1.#INF00\n' | axes convert RUB:m FLU:cm -q --file -
    100 -50 160
    -100 -50 160

It exits with 0, and both positions are believable. They should be refused. README.md says that `#`
starts a comment, but NOTES.md says that infinity and NaN are refused, and `log` refuses `-1.#IND`.
It happens when the first such word is a row's third or sixth. `match` reads the sample
`4 5 -1 4 5 -1.#IND00` as an exact fit.

**3. A position with thousands separators passes for a pose.**

    $ echo '1,234.5, 1,600.0, -2,000.0' | axes convert RUB:mm:yxz:deg FLU:mm:zyx:deg -q --file -
    -1,-1,234.5,0,-600,-2

It exits with 0. The row should be refused, as `1,5, 2,5, 3,5` is, since its spaces show that it has
three numbers. The true position is 2000, -1234.5, 1600. `match` also reads it as six numbers. This is
rare, since a file gets through only if each row has a separator in all three numbers or in none.

**4. `match` takes over two minutes on a half-hour recording in which nothing was tracked.**

    $ yes 0 0 0 0 0 0 | head -n 162000 | axes match -

It rightly says that 1,008 conventions fit, but only after 141 s, with no output until then. It should
take seconds, as a tracked recording of that length takes about 1 s. A tracked one with too wide a
tolerance (`-t 5`, for a room in meters) had 146 fits, and took 23 s.

### For the owner to decide

These look deliberate, but could hurt a user.

- **A quiet batch between mirrored codes still writes `Handedness CHANGES.` for each file.** With a few
  hundred files, the message about the bad one can still scroll away. It doesn't name the file either.
- **A quiet run rounds without saying so.** From `RUB:m:yxz:deg` to `RUB:m:xyz:deg`,
  `-q -r 0.00000000001,0,0` becomes `0, 0, 0`. Both of these are open questions in NOTES.md.
- **A file that's cut inside its last number is accepted.** A log whose last row `1,2,-3.14159` is cut
  to `1,2,-3.1` is converted with exit code 0. Nothing mentions the missing line ending.
- **A spreadsheet's `#N/A,#N/A,#N/A` is taken for a comment.** `convert --file` drops the row without a
  word, so later rows no longer line up with their frames.
- **Decimal commas get through if the spaces are missing or uneven.** `1,5,2,5,3,5` and `1,5,-2,5, 3,5`
  are each converted as a pose. NOTES.md names only the first.

A pose that's cut short, and a glitch in `match`, do what the owner has already accepted in NOTES.md.

## 2027-01-07, second review, at 3bf06bc

The code hasn't changed since the review above, so its four bugs stand. I looked elsewhere, and found
one more, which is slight. I found no new way to get a wrong pose or to lose data.

### What I tried

- `match` against an exact model of my own, on 1,500 sets of samples: noisy, flat, tied, tiny, far from
  the origin or offset, with each form of `--first`. Its fits, count, order, swaps, handedness, misses,
  nearest candidate, default tolerance and exit code all agreed.
- `match` on 13 recordings of 162,000 samples, with drift, a dead tool, a late start, or the largest or
  smallest float. None took 2 s.
- 20,000 small logs, many with stray quotes, separators and control bytes, against a reader that I wrote
  from the ticket. Both refused the same 10,797, and the rest agreed byte for byte.
- 5,700 rotations against 70-digit matrices, from 1e-2 to 1e-15 degrees off right angles, and as large
  as 9e29. Each faced the same way to within 2e-12.
- `explain` for all 48 axes and 6 orders, and the swaps in 300 logs' accounts, against what really happens.
- Negative and oddly written option values, named and non-blocking pipes, and output that's refused at
  its last byte. Also a log with 1,000 groups, and one of 2.2 GB, which took 20 s and about 6.5 GB.

### Bug

**5. An angle that's worked out in radians can be just outside its range.**

    $ axes convert RUB:m:yxz:deg RUB:m:xyz:rad -q -r 0,120,0
    Rotation 0, 120, 0 becomes 3.14159265359, 1.047197551197, -3.14159265359
    $ axes convert RUB:m:yxz:deg RUB:m:xyz:rad -q -r 0,90,0
    Rotation 0, 90, 0 becomes 0, 1.570796326795, 0

NOTES.md says that these angles are within ±180°, and the middle one within ±90°. So none should be
beyond pi, 3.141592653589793, or the middle one beyond 1.5707963267948966. They're over by at most
2.1e-13, and the object faces the right way. But a plain turn of the head gives them, and a tool that
checks `abs(angle) <= pi` in 64-bit floats would refuse the row. Degrees stay in range.

### For the owner to decide

- **When the origins differ, the nearest candidate can have the wrong handedness.** Here the second tool
  is `RUF:m`, with its origin at eye level, 1.6 m up. That offset hides the sign of z, so the true code
  ties with a wrong one. NOTES.md says that only one is shown in a tie, but the report doesn't say that
  there was one. It does say that nothing fits, and exits with 1.

      $ printf '0.3 1.6 -0.2  0.3 0 0.2\n-0.4 1.2 0.1  -0.4 -0.4 -0.1\n0.1 1.7 0.5  0.1 0.1 -0.5\n' |
          axes match - --first RUB:m
      No convention fits 3 samples to within 0.017, in the first tool's unit. The nearest is:
        first  second  second's x y z  handedness  worst miss
        RUB:m  RUB:m   +x +y +z        same        1.6

- **One `-nan` refuses a whole log.** NOTES.md says so, but that's how C's `printf` on Linux writes a
  NaN whose sign bit is set, so a recorder may well write it for lost tracking.
- **A quiet batch doesn't show a take that has nothing in it.** An empty file for `convert --file`, or a
  log in which every row is lost, gives exit code 0 and no message.
- **A lost frame of tabs alone is dropped by `convert --file`,** as a blank line, so later rows no longer
  line up with their frames. Whoever fixes bug 1 should try it too.
