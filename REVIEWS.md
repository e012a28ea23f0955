# Reviews

## 2027-01-07, at cf04651

Three kinds of row give a wrong answer with no warning, all in the files that `convert --file` and
`match` read. One recording makes `match` take minutes. I found no bug in the arithmetic, in `log` or
in `--quiet`.

### What I tried

- 120,000 rows between 1,200 random pairs of codes, against a model of my own that uses matrices, with
  many angles at or near gimbal lock. Positions, rotations, attitudes and untouched cells all agreed,
  as did the 12,000 quaternions that I compared. `log`, `log -q` and `convert -q --file` gave the same.
- `--quiet` in various places, joined to other options, repeated, and as a file's name. Standard output
  and standard error were each full, and each closed.
- Byte-order marks, UTF-16, NULs, quotes, a repeated header, a file cut short, a link, a folder, a name
  that isn't UTF-8, and `log` piped into itself. Also 30,000 columns, and a number of 180,000 digits.
- `match` on 162,000 samples: clean, offset, with a glitch, with a wide tolerance, and with zeros.

### Bugs, worst first

**1. In a row with tabs, empty cells vanish, so angles are converted as a position.** This is what a
spreadsheet gives for a frame where the headset lost its position and kept its rotation.

    $ printf '1\t2\t3\t10\t20\t30\n\t\t\t10\t20\t30\n' |
        axes convert RUB:m:yxz:deg FLU:cm:zyx:deg -q --file -
    -300 -100 200 -30 -10 20
    -3000 -1000 2000

It exits with 0, and the angles 10, 20, 30 have become a point 37 m away. Line 2 has no position, so it
should be refused, as `,,,10,20,30` is, or else keep its angles as angles, as `log` does. This breaks
rule 1. The owner accepted a pose that's cut short after three numbers, but there those are the position.

**2. A `#` inside a word turns infinity or NaN into 1 or -1.** Programs that are built with older
Microsoft C libraries print those as `1.#INF00`, `-1.#IND00` and `1.#QNAN0`.

    $ printf '0.5 1.6 -1.#IND00\n0.5 1.6 1.#INF00\n' | axes convert RUB:m FLU:cm -q --file -
    100 -50 160
    -100 -50 160

It exits with 0, and both positions are believable. They should be refused. README.md says that `#`
starts a comment, but NOTES.md says that infinity and NaN are refused, and `log` refuses `-1.#IND`.
It happens when the first such word is a row's third or sixth. `match` reads the sample
`4 5 -1 4 5 -1.#IND00` as an exact fit.

**3. A position with thousands separators passes for a pose.**

    $ echo '1,234.5, 1,600.0, -2,000.0' | axes convert RUB:mm:yxz:deg FLU:mm:zyx:deg -q --file -
    -1,-1,234.5,0,-600,-2

It exits with 0. The row should be refused, as `1,5, 2,5, 3,5` is, since its spaces show that it has
three numbers. The true position is 2000, -1234.5, 1600. `match` also reads it as six numbers. This is
rare, since a file gets through only if each row has a separator in all three numbers or in none.

**4. `match` takes over two minutes on a half-hour recording in which nothing was tracked.**

    $ yes 0 0 0 0 0 0 | head -n 162000 | axes match -

It rightly says that 1,008 conventions fit, but only after 141 s, with no output until then. It should
take seconds, as a tracked recording of that length takes about 1 s. A tracked one with too wide a
tolerance (`-t 5`, for a room in meters) had 146 fits, and took 23 s.

### For the owner to decide

These look deliberate, but could hurt a user.

- **A quiet batch between mirrored codes still writes `Handedness CHANGES.` for each file.** With a few
  hundred files, the message about the bad one can still scroll away. It doesn't name the file either.
- **A quiet run rounds without saying so.** From `RUB:m:yxz:deg` to `RUB:m:xyz:deg`,
  `-q -r 0.00000000001,0,0` becomes `0, 0, 0`. Both of these are open questions in NOTES.md.
- **A file that's cut inside its last number is accepted.** A log whose last row `1,2,-3.14159` is cut
  to `1,2,-3.1` is converted with exit code 0. Nothing mentions the missing line ending.
- **A spreadsheet's `#N/A,#N/A,#N/A` is taken for a comment.** `convert --file` drops the row without a
  word, so later rows no longer line up with their frames.
- **Decimal commas get through if the spaces are missing or uneven.** `1,5,2,5,3,5` and `1,5,-2,5, 3,5`
  are each converted as a pose. NOTES.md names only the first.

A pose that's cut short, and a glitch in `match`, do what the owner has already accepted in NOTES.md.
