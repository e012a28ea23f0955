// These tests run the real main on a simulated machine.
import server/scenarios { CommandResult, run_command, write_file }
import ./axes { Axes }
import ./commands/arguments { flag_letters }
import ./convention { AngleStyle, Convention, LengthUnit }

fn with_tool(scene: fn()) { scenarios.run(main, autostart: false, scene) }

fn printed(text: Str) -> CommandResult { CommandResult { stdout: "{text}\n" } }

fn refused(message: Str) -> CommandResult {
  CommandResult { exit_code: 2, stderr: "axes: {message}\n" }
}

test "explain puts a code into words" with scenarios {
  with_tool(() => {
    expect run_command("explain RUB:m:yxz:deg") == printed("""
      RUB:m:yxz:deg is right-handed.
        +x points right
        +y points up
        +z points back
      Lengths are in meters.
      Angles are in degrees, follow the right-hand rule, and are written in the order x, y, z.
      The object turns about its own axes, which move with it:
        1. about y (yaw: a positive angle turns left)
        2. about x (pitch: a positive angle looks up)
        3. about z (roll: a positive angle leans left)
      That's the same as turning about the fixed axes z, x and then y.
      """)
    expect run_command("explain fru") == printed("""
      FRU is left-handed.
        +x points forward
        +y points right
        +z points up
      """)
  })
}

test "explain gives a left-handed code's turns by the left-hand rule" with scenarios {
  with_tool(() => {
    expect run_command("explain fru:cm:zyx:deg") == printed("""
      FRU:cm:zyx:deg is left-handed.
        +x points forward
        +y points right
        +z points up
      Lengths are in centimeters.
      Angles are in degrees, follow the left-hand rule, and are written in the order x, y, z.
      The object turns about its own axes, which move with it:
        1. about z (yaw: a positive angle turns right)
        2. about y (pitch: a positive angle looks down)
        3. about x (roll: a positive angle leans left)
      That's the same as turning about the fixed axes x, y and then z.
      """)
  })
}

test "a bad code is refused, with the reason" with scenarios {
  with_tool(() => {
    expect run_command("explain RUD:m:yxz:deg")
      == refused(`"RUD:m:yxz:deg": y and z both lie on the up-down line`)
    expect run_command("explain RUB:yd")
      == refused(`"RUB:yd": the length unit has to be one of mm, cm, m, in, ft`)
    expect run_command("explain RU") == refused(`"RU": the axes need three letters, such as RUB`)
    expect run_command("explain RUX")
      == refused(`"RUX": the letter for z has to be R, L, U, D, F or B`)
    expect run_command("explain RUB:m:yxz")
      == refused(`"RUB:m:yxz": a code looks like RUB:m:yxz:deg, RUB:m or RUB`)
    expect run_command("explain RUB:m:zxz:deg") == refused(
      `"RUB:m:zxz:deg": the rotation order has to name x, y and z once each, in lower case`
    )
    expect run_command("explain RUB:m:yxz:DEG")
      == refused(`"RUB:m:yxz:DEG": the angle unit has to be deg or rad`)
  })
}

test "convert accounts for each swap and sign of a position" with scenarios {
  with_tool(() => {
    expect run_command("convert RUB:m FRU:cm --position -0.07,1.1,2") == printed("""
      From RUB:m (right-handed) to FRU:cm (left-handed)
      Handedness CHANGES.

      Positions
        new x = -old z   swapped,   sign flipped  (forward is the opposite of back)
        new y =  old x   swapped,   sign kept     (both point right)
        new z =  old y   swapped,   sign kept     (both point up)
        Lengths go from meters to centimeters, so each is multiplied by 100.

      Position -0.07, 1.1, 2 becomes -200, -7, 110
      """)
    expect run_command("convert RUB:m RDF:ft") == printed("""
      From RUB:m (right-handed) to RDF:ft (right-handed)
      Handedness stays the same.

      Positions
        new x =  old x   same axis, sign kept     (both point right)
        new y = -old y   same axis, sign flipped  (down is the opposite of up)
        new z = -old z   same axis, sign flipped  (forward is the opposite of back)
        Lengths go from meters to feet, so each is divided by 0.3048.
        A result whose digits never end is rounded to 15 significant digits.
      """)
  })
}

test "convert refuses what it would have to guess at" with scenarios {
  with_tool(() => {
    expect run_command("convert RUB RLB")
      == refused(`"RLB": x and y both lie on the right-left line`)
    expect run_command("convert RUB:m RUF")
      == refused("give a length unit in both codes, or in neither")
    expect run_command("convert RUB RUF -p 1,2")
      == refused("--position: expected 3 numbers, but found 2")
  })
}

test "convert accounts for each swap and sign of a rotation" with scenarios {
  with_tool(() => {
    expect run_command("convert RUB:m:yxz:deg FRU:m:zyx:deg -p 1,2,3 -r 10,20,30") == printed("""
      From RUB:m:yxz:deg (right-handed) to FRU:m:zyx:deg (left-handed)
      Handedness CHANGES.

      Positions
        new x = -old z   swapped,   sign flipped  (forward is the opposite of back)
        new y =  old x   swapped,   sign kept     (both point right)
        new z =  old y   swapped,   sign kept     (both point up)
        Lengths keep their unit.

      Rotations (the angles about x, y and z)
        new x =  old z   swapped,   sign kept     (the reversed axis and the change of handedness cancel)
        new y = -old x   swapped,   sign flipped  (the handedness changes)
        new z = -old y   swapped,   sign flipped  (the handedness changes)
        On the new axes, the order yxz is zyx, which is the order that's wanted.
        Angles keep their unit.

      Position 1, 2, 3 becomes -3, 1, 2
      Rotation 10, 20, 30 becomes 30, -10, -20
      """)
  })
}

test "convert accounts for a change of both units, and rounds as it says" with scenarios {
  with_tool(() => {
    result = run_command("convert RUB:m:yxz:deg FRD:ft:zyx:rad -p 0.3048,1,-2 -r 90,-180,0")
    expect result == printed("""
      From RUB:m:yxz:deg (right-handed) to FRD:ft:zyx:rad (right-handed)
      Handedness stays the same.

      Positions
        new x = -old z   swapped,   sign flipped  (forward is the opposite of back)
        new y =  old x   swapped,   sign kept     (both point right)
        new z = -old y   swapped,   sign flipped  (down is the opposite of up)
        Lengths go from meters to feet, so each is divided by 0.3048.
        A result whose digits never end is rounded to 15 significant digits.

      Rotations (the angles about x, y and z)
        new x = -old z   swapped,   sign flipped  (the axis is reversed)
        new y =  old x   swapped,   sign kept     (the axis points the same way)
        new z = -old y   swapped,   sign flipped  (the axis is reversed)
        On the new axes, the order yxz is zyx, which is the order that's wanted.
        Angles go from degrees to radians, and are rounded to 15 significant digits, or to 12 places if that's finer.

      Position 0.3048, 1, -2 becomes 6.56167979002625, 1, -3.28083989501312
      Rotation 90, -180, 0 becomes 0, 1.5707963267949, 3.14159265358979
      """)
  })
}

test "convert says when angles are rounded or worked out afresh" with scenarios {
  with_tool(() => {
    expect run_command("convert RUB:m:yxz:deg RUB:m:yxz:rad").stdout.ends_with(
      "  Angles go from degrees to radians, and are rounded to 15 significant digits, or to 12 places if that's finer.\n"
    )
    expect run_command("convert RUB:m:yxz:deg RDF:m:zyx:rad -r 0,30,0").stdout.ends_with("""
      Rotations (the angles about x, y and z)
        new x =  old x   same axis, sign kept     (the axis points the same way)
        new y = -old y   same axis, sign flipped  (the axis is reversed)
        new z = -old z   same axis, sign flipped  (the axis is reversed)
        On the new axes, the order yxz is yxz, but zyx is wanted, so swaps aren't enough.
        After them, three new angles are worked out for the same rotation, and rounded to 12 places.
        If the one about y is a right angle (gimbal lock), other angles about z and x would do as well.
        Angles go from degrees to radians.

      Rotation 0, 30, 0 becomes 0, -0.523598775598, 0

      """)
  })
}

test "a worked-out angle isn't rounded past its range, and no other angle changes" with scenarios {
  codes = "RUB:m:yxz:deg RUB:m:xyz:rad"
  (before, after) = each(
    ("0,120,0", "3.141592653589,1.047197551197,-3.141592653589"),
    ("0,90,0", "0,1.570796326794,0"),
    ("0,-90,0", "0,-1.570796326794,0"),
    ("90,0,0", "1.570796326795,0,0"),
    ("10,20,30", "0.185486334747,0.343541849796,0.460479962943"),
  )
  with_tool(() => {
    expect run_command("convert -q {codes} -r {before}")
      == printed("Rotation {before} becomes {after}".replace(",", ", "))
    expect run_command("convert -q {codes} -f -", input: "0,0,0,{before}")
      == printed("0,0,0,{after}")
    for group in ["rotation=x,y,z", "attitude=y,x,z"] {
      expect run_command("log -q {codes} - {group}", input: "x,y,z\n{before}\n")
        == printed("x,y,z\n{after}")
    }
  })
}

test "a rotation that can't be converted is refused" with scenarios {
  with_tool(() => {
    expect run_command("convert RUB:m:yxz:deg RUF:m -r 1,2,3")
      == refused("a rotation needs an order and an angle unit in both codes, as in RUB:m:yxz:deg")
    expect run_command("convert RUB:m:yxz:rad RUB:m:{each("xyz:rad", "yxz:deg")} -r 1e31,0,0")
      == refused("an angle beyond 1e30 can't be put in another order or unit")
  })
}

test "a file's rows go to standard output, and the account to standard error" with scenarios {
  codes = "RUB:m:yxz:deg RUF:cm:yxz:deg"
  poses = "# x y z\n1 2 3\r\n\n0.5, 0, -1, 10, 20, 30  # looking up\n1\t2\t3\t0\t0\t0"
  with_tool(() => {
    expected = CommandResult {
      stdout: "100 200 -300\n50,0,100,-10,-20,30\n100 200 -300 0 0 0\n",
      stderr: run_command("convert {codes}").stdout,
    }

    expect expected.stderr.contains("Handedness CHANGES.")
    write_file("poses", poses)
    expect run_command("convert {codes} --file poses") == expected
    expect run_command("convert {codes} --file -", input: poses) == expected
  })
}

test "a file with a bad line gives no rows at all" with scenarios {
  with_tool(() => {
    expect run_command("convert RUB RUF -f -", input: "1 2 3\n\n1 2 3 4\n")
      == refused("line 3: expected 3 or 6 numbers, but found 4")
    expect run_command("convert RUB RUF -f -", input: "1 2 NaN\n")
      == refused(`line 1: expected a number such as -1.5 or 2e-3, but found "NaN"`)
    expect run_command("convert RUB RUF -f -", input: "1 2 3 4 5 6\n") == refused(
      "line 1: a rotation needs an order and an angle unit in both codes, as in RUB:m:yxz:deg"
    )
    expect run_command("convert RUB RUF -f missing") == refused(`"missing": no such file or folder`)
  })
}

test "lines that end with CR alone are refused, and not run together" with scenarios {
  command = each("convert RUB:m:yxz:deg RUF:m:yxz:deg -f -", "match -")
  lines = each("1 2 3\r4 5 6\r", "# x y z\r1 2 3 4 5 6\r", "1 2 3 4 5 6 # first\r6 5 4 3 2 1")
  with_tool(() => {
    expect run_command(command, input: lines)
      == refused("line 1: a line has to end with LF or CR LF, and not with CR alone")
    expect run_command(command, input: "1 2 3 1 2 3\r\r\n1 2 3 1 2 3\r").exit_code == 0
  })
}

test "a file's last row may end with CR" with scenarios {
  with_tool(() => {
    result = run_command("convert RUB FLU --file -", input: "1 2 3\r\n4,5,6\r")
    expect result.exit_code == 0 and result.stdout == "-3 -1 2\n-6,-4,5\n"
    expect result.stderr.contains("Handedness stays the same.")
  })
}

test "an empty cell in a row with tabs is refused" with scenarios {
  command = each("convert RUB:m:yxz:deg FLU:cm:zyx:deg --file -", "match -")
  line = each("\t\t\t10\t20\t30", "1\t\t3\t\t20", "1 2 3\t \t10 20 30", "\t1 2 3 # a, b", " \t")
  with_tool(() => {
    expect run_command(command, input: "1\t2\t3\t10\t20\t30\n{line}\n")
      == refused("line 2: there's an empty cell before a tab")
  })
}

test "a frame of tabs alone doesn't vanish" with scenarios {
  with_tool(() => {
    write_file("take.txt", "1\t2\t3\r\n\r\n\t\t\r\n4\t5\t6\r\n")
    expect run_command("convert RUB FLU --quiet --file take.txt")
      == refused("line 3: there's an empty cell before a tab")
  })
}

test "a # inside a word doesn't start a comment" with scenarios {
  (command, start) = each(("convert RUB:m FLU:cm --file -", "0.5 1.6"), ("match -", "4 5 -1 4 5"))
  word = each("-1.#IND00", "1.#INF00", "3#note")
  with_tool(() => {
    expect run_command(command, input: "{start} -1 # fine\n{start} {word}\n")
      == refused("line 2: expected a number such as -1.5 or 2e-3, but found \"{word}\"")
  })
}

test "a position with commas in its numbers doesn't pass for six numbers" with scenarios {
  command = each("convert RUB:mm:yxz:deg FLU:mm:zyx:deg -f -", "match -")
  row = each("1,234.5, 1,600.0, -2,000.0", "1,5,-2,5, 3,5", "1,5, -2,25, 3,0")
  with_tool(() => {
    expect run_command(command, input: "1 2 3 1 2 3\n{row}\n") == refused(
      "line 2: this could be three numbers with decimal commas or thousands separators, so write each as in 1234.5, or space the commas evenly"
    )
  })
}

test "tabs, comments and uneven commas are accepted where they can't mislead" with scenarios {
  input = "\t# take 4\n1\t2\t3\t10\t20\t30\n  \n1 2 3\t10 20 30\t\t#blink\n0.5\t1.6\t-2\t\t\t\r\n"
    + "#1 2 3\n1,\t2,\t3 #note\n1,2,3, 10,20,30\n 1.5,-2.5, 3.5,-10.0, 20.0,-30.0\n"
  with_tool(() => {
    expect run_command("convert RUB:m:yxz:deg FLU:cm:zyx:deg -qf -", input: input) == printed("""
      -300 -100 200 -30 -10 20
      -300 -100 200 -30 -10 20
      200 -50 160
      -300,-100,200
      -300,-100,200,-30,-10,20
      -350,-150,-250,30,10,20
      """)
  })
}

test "no value on the command line is silently dropped" with scenarios {
  with_tool(() => {
    expect run_command("convert RUB RUF -f - -p 1,2,3")
      == refused("--file can't be used with --position or --rotation (see --help)")
    expect run_command("convert RUB RUF -p 1,2,3 -p 4,5,6")
      == refused("--position was given twice (see --help)")
  })
}

test "match finds the axes and the unit of noisy samples" with scenarios {
  with_tool(() => {
    write_file("pairs", "0.2 1.6 -0.5   50.1 20 159.8\n-1 1.5 0.3   -30 -100.3 150\n")
    expect run_command("match pairs --first RUB:m") == printed("""
      1 convention fits 2 samples to within 0.016, in the first tool's unit:
        first  second  second's x y z  handedness  worst miss
        RUB:m  FRU:cm  -z +x +y        CHANGES     0.003
      """)
    expect run_command("match pairs --first RUB:m --tolerance 0.001") == CommandResult {
      exit_code: 1,
      stdout: """
        No convention fits 2 samples to within 0.001, in the first tool's unit. The nearest is:
          first  second  second's x y z  handedness  worst miss
          RUB:m  FRU:cm  -z +x +y        CHANGES     0.003
        Check that the two tools share an origin, or raise --tolerance.

        """,
    }
  })
}

test "match lists every convention that fits, with the closest first" with scenarios {
  with_tool(() => {
    expect run_command("match -", input: "1, 0.001, 2, 1, -0.001, -2") == printed("""
      2 conventions fit 1 sample to within 0.02, in the first tool's unit:
        first  second  second's x y z  handedness  worst miss
        RUB    RDF     +x -y -z        same        0
        RUB    RUF     +x +y -z        CHANGES     0.002
      To tell them apart, add a sample whose three coordinates are large, and differ in size.
      The first tool is taken to be RUB. If it isn't, give its code with --first.
      That changes the codes, but not the swaps or whether the handedness changes.
      """)
    listing = run_command("match -", input: "0 0 0 0 0 0").stdout
    expect listing.lines().count(line => line.starts_with("  RUB")) == 48 * 21
  })
}

test "without --first, match finds both tools' units" with scenarios {
  with_tool(() => {
    result = run_command("match -", input: "1 0 2  -200 -100 0.5\n0 0.004 0  0 0 -0.4\n")
    expect result == printed("""
      2 conventions fit 2 samples to within 0.02, in the first tool's unit:
        first  second  second's x y z  handedness  worst miss
        RUB:m  FLD:cm  -z -x -y        CHANGES     0.005
        RUB:m  FLU:cm  -z -x +y        same        0.008
      To tell them apart, add a sample whose three coordinates are large, and differ in size.
      The first tool is taken to be RUB. If it isn't, give its code with --first.
      That changes the codes, but not the swaps or whether the handedness changes.
      """)
  })
}

test "the nearest candidate's miss is in the first tool's unit" with scenarios {
  with_tool(() => {
    result = run_command("match - --first FLU:ft -t 0.01", input: "1 2 3  -24 36.4 12\n")
    expect result == CommandResult {
      exit_code: 1,
      stdout: """
        No convention fits 1 sample to within 0.01, in the first tool's unit. The nearest is:
          first   second  second's x y z  handedness  worst miss
          FLU:ft  RUF:in  -y +z +x        CHANGES     0.0334
        Check that the two tools share an origin, or raise --tolerance.

        """,
    }
  })
}

test "if nothing fits, match lists each candidate that ties for nearest" with scenarios {
  input = "2 1.6 -0.2 2 0 0.2\n-1.8 1.2 0.3 -1.8 -0.4 -0.3\n0.1 1.7 0.5 0.1 0.1 -0.5\n"
  with_tool(() => {
    expect run_command("match - --first RUB:m", input: input) == CommandResult {
      exit_code: 1,
      stdout: """
        No convention fits 3 samples to within 0.02, in the first tool's unit. 2 tie for nearest:
          first  second  second's x y z  handedness  worst miss
          RUB:m  RUB:m   +x +y +z        same        1.6
          RUB:m  RUF:m   +x +y -z        CHANGES     1.6
        Check that the two tools share an origin, or raise --tolerance.

        """,
    }
  })
}

test "the worst miss that's shown agrees with the verdict" with scenarios {
  with_tool(() => {
    miss = run_command("match - --first RUB:m -t 1.0003", input: "10 20 30 10 20 31.0004")
    expect miss.exit_code == 1 and miss.stdout.lines()[2].ends_with(" 1.01")
    fit = run_command("match - --first RUB:m -t 1.007", input: "10 20 30 10 20 31.006")
    expect fit.exit_code == 0 and fit.stdout.lines()[2].ends_with(" 1.007")
  })
}

test "match refuses bad samples and options" with scenarios {
  with_tool(() => {
    expect run_command("match -", input: "# nothing\n") == refused("there are no samples to match")
    expect run_command("match -", input: "1 2 3")
      == refused("line 1: expected 6 numbers, but found 3")
    expect run_command("match - -t -1")
      == refused("--tolerance has to be a number that's 0 or more")
    expect run_command("match - --first RFB")
      == refused(`"RFB": y and z both lie on the forward-back line`)
  })
}

// A decimal with up to 22 digits, written as the program would write it.
data Digits { is_negative: Bool, whole: u32, fraction: u32 }

fn Digits.word(self, is_flipped: Bool) -> Text {
  "{if @is_negative != is_flipped { "-" } else { "" }}{@whole}.{@fraction.zero_pad(11)}7"
}

// The model moves words about by the letters of two codes, and does no arithmetic.
fn relabeled(point: [Digits; 3], from: Str, to: Str) -> List<Text> {
  to.bytes.map(letter => {
    if from.find(letter) is some(at) { return point[at].word(false) }
    opposite = "LRDUBF"["RLUDFB".find(letter) else panic("that's a direction")]
    point[from.find(opposite) else panic("each line is used")].word(true)
  })
}

test "between any axes, every digit comes through, and match finds the codes again" (
  from_axes: Axes,
  to_axes: Axes,
  points: [[Digits; 3]; 2],
) with scenarios {
  (from, to) = (from_axes.code(), to_axes.code())
  before = points.map(point => relabeled(point, from, from))
  after = points.map(point => relabeled(point, from, to))
  with_tool(() => {
    converted =
      run_command("convert {from} {to} -f -", input: before.map(row => row.join(" ")).join("\n"))
    expect converted.exit_code == 0
    expect converted.stdout == after.map(row => "{row.join(" ")}\n").join("")
    expect run_command("convert {from} {to} -p {before[0].join(",")}").stdout
      .ends_with("\nPosition {before[0].join(", ")} becomes {after[0].join(", ")}\n")

    pairs = [0, 1].map(at => (before[at] + after[at]).join(" ")).join("\n")
    report = run_command("match - --first {from} -t 0", input: pairs)
    expect report.exit_code == 0 and report.stdout.contains(" 2 samples to within 0,")
    row = report.stdout.lines().first_where(line => line.starts_with("  {from}    {to} ")) else ""
    hand = if converted.stderr.contains("Handedness CHANGES.") { "CHANGES" } else { "same" }
    expect row.words().list().last_items(2).join(" ") == "{hand} 0"
  })
}

test "a file's poses are converted as the options' are" with scenarios {
  codes =
    "RUB:m:yxz:deg {each("FRU:in:zyx:deg", "FRU:m:zyx:rad", "DLF:mm:xyz:deg", "RDF:ft:zxy:rad")}"
  with_tool(() => {
    lines = run_command("convert {codes} -p 0.1,-2,3 -r 10,-20,130").stdout
      .lines()
      .last_items(2)
      .map(line => (line.cut_text(" becomes ").1 else "").replace(",", ""))
    expect run_command("convert {codes} -f -", input: "0.1 -2 3 10 -20 130").stdout
      == "{lines.join(" ")}\n"
  })
}

test "any one sample can rule a convention out" with scenarios {
  var samples: List<Text> = ["1 0 2 1 0 -2", "3 0 1 3 0 -1"]
  samples.insert(each(0..=2), "0 2 0 0 -2 0")
  with_tool(() => {
    expect run_command("match - --first RUB:m", input: samples.join("\n")) == printed("""
      1 convention fits 3 samples to within 0.03, in the first tool's unit:
        first  second  second's x y z  handedness  worst miss
        RUB:m  RDF:m   +x -y -z        same        0
      """)
  })
}

test "log converts positions and quaternions, and accounts for every column" with scenarios {
  with_tool(() => {
    write_file(
      "take.csv",
      """
        time,px,py,pz,qw,qx,qy,qz,note
        0001.500,0.10,1.60,-2.00,0.9238795,0,0.3826834,0,"start, ""take"" #1"
        0001.511,1e-3,1.6,0.0,0.5,0.5,-0.5,0.50, # blink{" "}

        """,
    )
    result = run_command("log RUB:m RUF:m take.csv position=px,py,pz quaternion=qx,qy,qz,qw")
    expect result == CommandResult {
      stdout: """
        time,px,py,pz,qw,qx,qy,qz,note
        0001.500,0.1,1.6,2,0.9238795,0,-0.3826834,0,"start, ""take"" #1"
        0001.511,0.001,1.6,0,0.5,-0.5,0.5,0.5, # blink{" "}

        """,
      stderr: """
        From RUB:m (right-handed) to RUF:m (left-handed)
        Handedness CHANGES.

        Positions
          new x =  old x   same axis, sign kept     (both point right)
          new y =  old y   same axis, sign kept     (both point up)
          new z = -old z   same axis, sign flipped  (forward is the opposite of back)
          Lengths keep their unit.

        Quaternions
          new x = -old x   same axis, sign flipped  (the handedness changes)
          new y = -old y   same axis, sign flipped  (the handedness changes)
          new z =  old z   same axis, sign kept     (the reversed axis and the change of handedness cancel)
          w keeps its value, and no digit is lost.

        Groups
          position=px,py,pz: 2 rows converted, 0 lost
          quaternion=qx,qy,qz,qw: 2 rows converted, 0 lost

        Left alone
          column 1: "time"
          column 9: "note"

        """,
    }
  })
}

test "log converts several devices, and copies those that were lost" with scenarios {
  with_tool(() => {
    write_file(
      "two.csv",
      """
        t,hx,hy,hz,yaw,pitch,roll,lx,ly,lz,rx,ry,rz
        0.00,0.07,1.6,-2,20,10,30,-0.2,1,-0.4,10,20,30
        0.01,0.07,1.6,-2,380,10,30,,,,,,

        0.02,NaN,nan,NAN, ,NaN,"",-0.25,1,0,0,90,0

        """,
    )
    groups = "position=hx,hy,hz attitude=yaw,pitch,roll position=lx,ly,lz rotation=rx,ry,rz"
    result = run_command("log RUB:m:yxz:deg FRU:cm:zyx:deg two.csv {groups}")
    expect result.exit_code == 0 and result.stderr.contains("Handedness CHANGES.")
    expect result.stdout == """
      t,hx,hy,hz,yaw,pitch,roll,lx,ly,lz,rx,ry,rz
      0.00,200,7,160,-20,-10,30,40,-20,100,30,-10,-20
      0.01,200,7,160,-380,-10,30,,,,,,

      0.02,NaN,nan,NAN, ,NaN,"",0,-25,100,0,0,-90

      """
    expect result.stderr.ends_with("""
      Attitudes (yaw, pitch and roll)
        new yaw   = -old yaw     was about y, is about z, sign flipped  (the handedness changes)
        new pitch = -old pitch   was about x, is about y, sign flipped  (the handedness changes)
        new roll  =  old roll    was about z, is about x, sign kept     (the reversed axis and the change of handedness cancel)
        On the new axes, the order yxz is zyx, which is the order that's wanted.
        Angles keep their unit.

      Groups
        position=hx,hy,hz: 2 rows converted, 1 lost
        attitude=yaw,pitch,roll: 2 rows converted, 1 lost
        position=lx,ly,lz: 2 rows converted, 1 lost
        rotation=rx,ry,rz: 2 rows converted, 1 lost

      Left alone
        column 1: "t"

      """)
  })
}

test "log reads tabs from standard input, and keeps the mark and the endings" with scenarios {
  header = "\u{feff}q x\tq y\tq z\tq w\tbattery\r\n"
  rest = "\t0,50\r\n0\t0\t0\t0\t\n0\t0\t0\t1\t1e2"
  with_tool(() => {
    result = run_command(
      "log RUB FLU - 'quaternion=q x,q y,q z,q w'",
      input: "{header}0.12345678901234567890123\t2\t-3\t-4.0{rest}",
    )
    expect result.exit_code == 0 and result.stderr.contains("battery")
    expect result.stdout == "{header}3\t-0.12345678901234567890123\t2\t-4{rest}"
  })
}

test "log reads quoted names and numbers, and says when it rounds" with scenarios {
  start = `#ns, "x", "y", "z", a, b, c, "who, what"` + "\n1700000000123456789,"
  end = `, "José, left" ` + "\n"
  with_tool(() => {
    write_file("q.csv", start + ` 1, "0.3048" , -3.048, 10, 20, 30` + end)
    result = run_command("log RUB:m:yxz:deg RUB:ft:xyz:deg q.csv rotation=a,b,c position=x,y,z")
    expect result.exit_code == 0 and result.stderr.contains("rounded")
    expect result.stdout
      == "{start}3.28083989501312,1,-10,10.6275841383,19.6834980794,26.383558427{end}"
  })
}

test "a log that's refused gives no output" with scenarios {
  (arguments, input, message) = each(
    (
      "RUB RUF - position=head_x,head_y,head_z",
      "t,head_x,head_y,head_z\n0,1,2,3\n1,1,NaN,3\n",
      `line 3: column "head_y": expected a number such as -1.5 or 2e-3, but found "NaN"`,
    ),
    (
      "RUB RUF - position=x,y,z",
      "t,x,y,z,state\n0,1,2,3,ok\n\n1,1,2,3",
      "line 4: expected 5 cells, but found 4",
    ),
    (
      "RUB RUF - position=ax,ay,shared position=bx,by,shared",
      "ax,ay,shared,bx,by\n1,2,3,4,5\n",
      `the column "shared" is used more than once`,
    ),
    (
      "RUB:m RUF:m - rotation=a,b,c",
      "t,a,b,c\n",
      "a rotation needs an order and an angle unit in both codes, as in RUB:m:yxz:deg",
    ),
    ("RUB RUF - position=x,y,z", "x,y\n", `the header has no column "z"`),
    ("RUB RUF - position=x,y,z", "x,y,z,x\n", `the header has more than one column "x"`),
    ("RUB RUF - position=x,y,z", "", "the log's first line has to be a header"),
    ("RUB RUF missing position=x,y,z", "", `"missing": no such file or folder`),
    (
      "RUB RUF -",
      "x,y,z\n",
      "too few arguments for FROM TO FILE GROUP...: expected at least 4 (see --help)",
    ),
    (
      "RUB RUF - position=x,y",
      "x,y,z\n",
      `"position=x,y": a group looks like one of position=X,Y,Z, rotation=X,Y,Z, attitude=YAW,PITCH,ROLL, quaternion=X,Y,Z,W`,
    ),
    ("RUB RUD - position=x,y,z", "x,y,z\n", `"RUD": y and z both lie on the up-down line`),
    (
      "RUB:m RUF - quaternion=x,y,z,w",
      "x,y,z,w\n",
      "give a length unit in both codes, or in neither",
    ),
  )
  with_tool(() => {
    expect run_command("log {arguments}", input: input) == refused(message)
    expect run_command("log {arguments} --quiet", input: input) == refused(message)
  })
}

test "a log's last row may not end with CR" with scenarios {
  with_tool(() => {
    expect run_command("log RUB FLU - position=x,y,z", input: "x,y,z\r\n4,5,6\r")
      == refused("line 2: a line has to end with LF or CR LF, and not with CR alone")
  })
}

test "a quiet log has no account, wherever the option comes" with scenarios {
  var arguments: List<Text> = [
    "RUB:m", "FLU:cm", "take.csv", "position=px,py,pz", "quaternion=qx,qy,qz,qw",
  ]
  arguments.insert(each(0..=5), each("--quiet", "-q"))
  header = "t,px,py,pz,qx,qy,qz,qw,note\r\n"
  with_tool(() => {
    write_file(
      "take.csv",
      header
        + "0.000,0.10,1.60,-2.00,0.5,-0.5,0.5,0.5,\"start, take 1\"\r\n"
        + "0.011,NaN,NaN,NaN,0,0.3826834,0,0.9238795,\r\n",
    )
    expect run_command("log {arguments.join(" ")}") == CommandResult {
      stdout: header
        + "0.000,200,-10,160,-0.5,-0.5,-0.5,0.5,\"start, take 1\"\r\n"
        + "0.011,NaN,NaN,NaN,0,0,0.3826834,0.9238795,\r\n",
    }
  })
}

test "a quiet log still says that the handedness changes" with scenarios {
  with_tool(() => {
    expect run_command("log -q RUB RUF - position=x,y,z", input: "x,y,z\n1,2,3\n")
      == CommandResult { stdout: "x,y,z\n1,2,-3\n", stderr: "Handedness CHANGES.\n" }
  })
}

test "a quiet log may be named --quiet" with scenarios {
  with_tool(() => {
    write_file("--quiet", "t,x,y,z\n0.10,1,2,3\n")
    expect run_command("log -q RUB RUF -- --quiet position=x,y,z")
      == CommandResult { stdout: "t,x,y,z\n0.10,1,2,-3\n", stderr: "Handedness CHANGES.\n" }
  })
}

test "a quiet log still says which line is bad" with scenarios {
  with_tool(() => {
    write_file("bad.csv", "t,x,y,z\n0,1,2,3\n1,1,oops,3\n")
    expect run_command("log -q RUB FLU bad.csv position=x,y,z")
      == refused(`line 3: column "y": expected a number such as -1.5 or 2e-3, but found "oops"`)
  })
}

test "a quiet convert prints only its results, wherever the option comes" with scenarios {
  var arguments: List<Text> = ["RUB:m:yxz:deg", "FLU:m:zyx:deg", "-r 10,20,30", "-p 1,2,3"]
  arguments.insert(each(0..=4), each("--quiet", "-q"))
  with_tool(() => {
    expect run_command("convert {arguments.join(" ")}") == printed("""
      Position 1, 2, 3 becomes -3, -1, 2
      Rotation 10, 20, 30 becomes -30, -10, 20
      """)
    expect run_command("convert RUB:m FLU:cm --position 0.07,1.6,-2 --quiet")
      == printed("Position 0.07, 1.6, -2 becomes 200, -7, 160")
  })
}

test "a quiet file has no account" with scenarios {
  with_tool(() => {
    expect run_command(
      "convert RUF:m:yxz:deg FRU:mm:zyx:deg --quiet --file -",
      input: "# take 4\n1 2 3\n0.5,1.6,-2,10,20,30\n",
    ) == printed("3000 1000 2000\n-2000,500,1600,30,10,20")
  })
}

test "a quiet convert still says that the handedness changes" with scenarios {
  (option, stdout) = each(
    ("-p 1,2,3", "Position 1, 2, 3 becomes 1, 2, -3\n"),
    ("-r 1,2,3", "Rotation 1, 2, 3 becomes -1, -2, 3\n"),
    ("-f -", "1 2 -3\n"),
  )
  with_tool(() => {
    expect run_command("convert -q RUB:m:yxz:deg RUF:m:yxz:deg {option}", input: "1 2 3\n")
      == CommandResult { stdout, stderr: "Handedness CHANGES.\n" }
  })
}

test "a quiet convert needs something to convert" with scenarios {
  with_tool(() => {
    expect run_command("convert RUB {each("FLU", "RUF")} --quiet")
      == refused("with --quiet, give --position, --rotation or --file to convert")
  })
}

test "a quiet convert refuses bad input with the usual message" with scenarios {
  arguments = each(
    "RUB RUD",
    "RUB:m RUF",
    "RUB RUD -p 1,2,3",
    "RUB RUF -p 1,2",
    "RUB RUF -p 1,2,3 -r 1,2,3",
    "RUB:m:yxz:rad RUF:m:xyz:rad -r 1e31,0,0",
    "RUB RUF -f -",
    "RUB RUF -f missing",
    "RUB RUF -f - -p 1,2,3",
    "RUB",
  )
  input = "1 2 3\n1 oops 3\n"
  with_tool(() => {
    usual = run_command("convert {arguments}", input: input)
    expect usual.exit_code == 2 and usual.stdout.is_empty()
    expect run_command("convert {arguments} --quiet", input: input) == usual
  })
}

test "--quiet can't be repeated" with scenarios {
  command = each("convert RUB FLU -p 1,2,3", "log RUB FLU - position=x,y,z")
  with_tool(() => {
    expect run_command("{command} {each("--quiet --quiet", "-q --quiet", "-qq")}", input: "x,y,z\n")
      == refused("--quiet was given twice (see --help)")
    for first in ["-q", "--quiet"] {
      expect run_command("convert {first} RUB FLU -qp 1,2,3")
        == refused("--quiet was given twice (see --help)")
    }

    expect run_command("{command} --quiet=yes")
      == refused("--quiet doesn't take a value (see --help)")
  })
}

test "a file's name doesn't count as another --quiet" with scenarios {
  name = each("q", "-q", "--quiet")
  with_tool(() => {
    write_file(name, "1,2,3\n")
    expect run_command("convert RUB FLU -qf{name}") == printed("-3,-1,2")
    expect run_command("convert RUB FLU -q --file={name}") == printed("-3,-1,2")
    expect run_command("log -q RUB FLU -- {name} position=1,2,3") == printed("1,2,3")
  })
}

test "the count of repeats knows every flag's letter" with scenarios {
  command = each("explain", "convert", "log", "match")
  with_tool(() => {
    for line in run_command("{command} --help").stdout.lines() {
      // A flag is shown as "-q, --quiet", and another option as "-f, --file FILE".
      words = line.trim().cut_text("  ").0.words().list()
      if words.first()?.bytes is some(['-', letter, ',']) and letter != 'h' {
        expect flag_letters.has(letter) == (words.size == 2)
      }
    }
  })
}

test "only convert and log take --quiet, and their help shows it" with scenarios {
  with_tool(() => {
    expect run_command("{each("convert", "log")} --help").stdout.contains("-q, --quiet")
    option = each("--quiet", "-q")
    expect run_command("{each("explain RUB", "match -")} {option}", input: "1 2 3 1 2 3\n")
      == refused("unknown option {option} (see --help)")
  })
}

data WholeCode { axes: Axes, length: LengthUnit, style: AngleStyle }

fn WholeCode.code(self) -> Text {
  Convention { axes: @axes, length: @length, angle_style: @style }.code()
}

test "between any codes, --quiet keeps the results and the change of handedness, and no more" (
  from: WholeCode,
  to: WholeCode,
  pose: [Digits; 6],
) with scenarios {
  codes = "{from.code()} {to.code()}"
  words = pose.map(digits => digits.word(false))
  row = words.join(",")
  with_tool(() => {
    options = "convert {codes} -p {words[..3].join(",")} -r {words[3..].join(",")}"
    usual = run_command(options).stdout.lines().map(line => "{line}\n")
    stderr = if usual[1] == "Handedness stays the same.\n" { "" } else { "Handedness CHANGES.\n" }
    expect run_command("{options} -q")
      == CommandResult { stdout: usual.last_items(2).join(""), stderr }

    log_text = "x,y,z,a,b,c,i,j,k,w,note\r\n{row},{words[..4].join(",")}, \"1.0\"\r\n"
    for (command, input) in [
      ("convert {codes} -f -", "{row}\n"),
      ("log {codes} - position=x,y,z rotation=a,b,c quaternion=i,j,k,w", log_text),
      ("log {codes} - attitude=a,b,c", log_text),
    ] {
      expect run_command("{command} -q", input: input)
        == CommandResult { stdout: run_command(command, input: input).stdout, stderr }
    }
  })
}
