import server/scenarios { CommandResult, run_command, write_file }
import ./tool { printed, refused, with_tool }

// The account, --position and --rotation

test "convert accounts for each swap and sign of a position" with scenarios {
  with_tool(() => {
    expect run_command("convert RUB:m FRU:cm --position -0.07,1.1,2") == printed("""
      From RUB:m (right-handed) to FRU:cm (left-handed)
      Handedness CHANGES.

      Positions
        new x = -old z   swapped,   sign flipped  (forward is the opposite of back)
        new y =  old x   swapped,   sign kept     (both point right)
        new z =  old y   swapped,   sign kept     (both point up)
        Lengths go from meters to centimeters, so each is multiplied by 100.

      Position -0.07, 1.1, 2 becomes -200, -7, 110
      """)
    expect run_command("convert RUB:m RDF:ft") == printed("""
      From RUB:m (right-handed) to RDF:ft (right-handed)
      Handedness stays the same.

      Positions
        new x =  old x   same axis, sign kept     (both point right)
        new y = -old y   same axis, sign flipped  (down is the opposite of up)
        new z = -old z   same axis, sign flipped  (forward is the opposite of back)
        Lengths go from meters to feet, so each is divided by 0.3048.
        A result whose digits never end is rounded to 15 significant digits.
      """)
  })
}

test "convert accounts for each swap and sign of a rotation" with scenarios {
  with_tool(() => {
    expect run_command("convert RUB:m:yxz:deg FRU:m:zyx:deg -p 1,2,3 -r 10,20,30") == printed("""
      From RUB:m:yxz:deg (right-handed) to FRU:m:zyx:deg (left-handed)
      Handedness CHANGES.

      Positions
        new x = -old z   swapped,   sign flipped  (forward is the opposite of back)
        new y =  old x   swapped,   sign kept     (both point right)
        new z =  old y   swapped,   sign kept     (both point up)
        Lengths keep their unit.

      Rotations (the angles about x, y and z)
        new x =  old z   swapped,   sign kept     (the reversed axis and the change of handedness cancel)
        new y = -old x   swapped,   sign flipped  (the handedness changes)
        new z = -old y   swapped,   sign flipped  (the handedness changes)
        On the new axes, the order yxz is zyx, which is the order that's wanted.
        Angles keep their unit.

      Position 1, 2, 3 becomes -3, 1, 2
      Rotation 10, 20, 30 becomes 30, -10, -20
      """)
  })
}

test "convert accounts for a change of both units, and rounds as it says" with scenarios {
  with_tool(() => {
    result = run_command("convert RUB:m:yxz:deg FRD:ft:zyx:rad -p 0.3048,1,-2 -r 90,-180,0")
    expect result == printed("""
      From RUB:m:yxz:deg (right-handed) to FRD:ft:zyx:rad (right-handed)
      Handedness stays the same.

      Positions
        new x = -old z   swapped,   sign flipped  (forward is the opposite of back)
        new y =  old x   swapped,   sign kept     (both point right)
        new z = -old y   swapped,   sign flipped  (down is the opposite of up)
        Lengths go from meters to feet, so each is divided by 0.3048.
        A result whose digits never end is rounded to 15 significant digits.

      Rotations (the angles about x, y and z)
        new x = -old z   swapped,   sign flipped  (the axis is reversed)
        new y =  old x   swapped,   sign kept     (the axis points the same way)
        new z = -old y   swapped,   sign flipped  (the axis is reversed)
        On the new axes, the order yxz is zyx, which is the order that's wanted.
        Angles go from degrees to radians, and are rounded to 15 significant digits, or to 12 places if that's finer.

      Position 0.3048, 1, -2 becomes 6.56167979002625, 1, -3.28083989501312
      Rotation 90, -180, 0 becomes 0, 1.5707963267949, 3.14159265358979
      """)
  })
}

test "convert says when angles are rounded or worked out afresh" with scenarios {
  with_tool(() => {
    expect run_command("convert RUB:m:yxz:deg RUB:m:yxz:rad").stdout.ends_with(
      "  Angles go from degrees to radians, and are rounded to 15 significant digits, or to 12 places if that's finer.\n"
    )
    expect run_command("convert RUB:m:yxz:deg RDF:m:zyx:rad -r 0,30,0").stdout.ends_with("""
      Rotations (the angles about x, y and z)
        new x =  old x   same axis, sign kept     (the axis points the same way)
        new y = -old y   same axis, sign flipped  (the axis is reversed)
        new z = -old z   same axis, sign flipped  (the axis is reversed)
        On the new axes, the order yxz is yxz, but zyx is wanted, so swaps aren't enough.
        After them, three new angles are worked out for the same rotation, and rounded to 12 places.
        If the one about y is a right angle (gimbal lock), other angles about z and x would do as well.
        Angles go from degrees to radians.

      Rotation 0, 30, 0 becomes 0, -0.523598775598, 0

      """)
  })
}

test "convert refuses what it would have to guess at" with scenarios {
  with_tool(() => {
    expect run_command("convert RUB RLB")
      == refused(`"RLB": x and y both lie on the right-left line`)
    expect run_command("convert RUB:m RUF")
      == refused("give a length unit in both codes, or in neither")
    expect run_command("convert RUB RUF -p 1,2")
      == refused("--position: expected 3 numbers, but found 2")
  })
}

test "a rotation that can't be converted is refused" with scenarios {
  with_tool(() => {
    expect run_command("convert RUB:m:yxz:deg RUF:m -r 1,2,3")
      == refused("a rotation needs an order and an angle unit in both codes, as in RUB:m:yxz:deg")
    expect run_command("convert RUB:m:yxz:rad RUB:m:{each("xyz:rad", "yxz:deg")} -r 1e31,0,0")
      == refused("an angle beyond 1e30 can't be put in another order or unit")
  })
}

// --file

test "a file's rows go to standard output, and the account to standard error" with scenarios {
  codes = "RUB:m:yxz:deg RUF:cm:yxz:deg"
  poses = "# x y z\n1 2 3\r\n\n0.5, 0, -1, 10, 20, 30  # looking up\n1\t2\t3\t0\t0\t0"
  with_tool(() => {
    expected = CommandResult {
      stdout: "100 200 -300\n50,0,100,-10,-20,30\n100 200 -300 0 0 0\n",
      stderr: run_command("convert {codes}").stdout,
    }

    expect expected.stderr.contains("Handedness CHANGES.")
    write_file("poses", poses)
    expect run_command("convert {codes} --file poses") == expected
    expect run_command("convert {codes} --file -", input: poses) == expected
  })
}

test "a file's poses are converted as the options' are" with scenarios {
  codes =
    "RUB:m:yxz:deg {each("FRU:in:zyx:deg", "FRU:m:zyx:rad", "DLF:mm:xyz:deg", "RDF:ft:zxy:rad")}"
  with_tool(() => {
    lines = run_command("convert {codes} -p 0.1,-2,3 -r 10,-20,130").stdout
      .lines()
      .last_items(2)
      .map(line => (line.cut_text(" becomes ").1 else "").replace(",", ""))
    expect run_command("convert {codes} -f -", input: "0.1 -2 3 10 -20 130").stdout
      == "{lines.join(" ")}\n"
  })
}

test "tabs, comments and uneven commas are accepted where they can't mislead" with scenarios {
  input = "\t# take 4\n1\t2\t3\t10\t20\t30\n  \n1 2 3\t10 20 30\t\t#blink\n0.5\t1.6\t-2\t\t\t\r\n"
    + "#1 2 3\n1,\t2,\t3 #note\n1,2,3, 10,20,30\n 1.5,-2.5, 3.5,-10.0, 20.0,-30.0\n"
  with_tool(() => {
    expect run_command("convert RUB:m:yxz:deg FLU:cm:zyx:deg -qf -", input: input) == printed("""
      -300 -100 200 -30 -10 20
      -300 -100 200 -30 -10 20
      200 -50 160
      -300,-100,200
      -300,-100,200,-30,-10,20
      -350,-150,-250,30,10,20
      """)
  })
}

test "a file's last row may end with CR" with scenarios {
  with_tool(() => {
    result = run_command("convert RUB FLU --file -", input: "1 2 3\r\n4,5,6\r")
    expect result.exit_code == 0 and result.stdout == "-3 -1 2\n-6,-4,5\n"
    expect result.stderr.contains("Handedness stays the same.")
  })
}

test "a file with a bad line gives no rows at all" with scenarios {
  with_tool(() => {
    expect run_command("convert RUB RUF -f -", input: "1 2 3\n\n1 2 3 4\n")
      == refused("line 3: expected 3 or 6 numbers, but found 4")
    expect run_command("convert RUB RUF -f -", input: "1 2 NaN\n")
      == refused(`line 1: expected a number such as -1.5 or 2e-3, but found "NaN"`)
    expect run_command("convert RUB RUF -f -", input: "1 2 3 4 5 6\n") == refused(
      "line 1: a rotation needs an order and an angle unit in both codes, as in RUB:m:yxz:deg"
    )
    expect run_command("convert RUB RUF -f missing") == refused(`"missing": no such file or folder`)
  })
}

test "a frame of tabs alone doesn't vanish" with scenarios {
  with_tool(() => {
    write_file("take.txt", "1\t2\t3\r\n\r\n\t\t\r\n4\t5\t6\r\n")
    expect run_command("convert RUB FLU --quiet --file take.txt")
      == refused("line 3: there's an empty cell before a tab")
  })
}

// --quiet

test "a quiet convert prints only its results, wherever the option comes" with scenarios {
  var arguments: List<Text> = ["RUB:m:yxz:deg", "FLU:m:zyx:deg", "-r 10,20,30", "-p 1,2,3"]
  arguments.insert(each(0..=4), each("--quiet", "-q"))
  with_tool(() => {
    expect run_command("convert {arguments.join(" ")}") == printed("""
      Position 1, 2, 3 becomes -3, -1, 2
      Rotation 10, 20, 30 becomes -30, -10, 20
      """)
    expect run_command("convert RUB:m FLU:cm --position 0.07,1.6,-2 --quiet")
      == printed("Position 0.07, 1.6, -2 becomes 200, -7, 160")
  })
}

test "a quiet file has no account" with scenarios {
  with_tool(() => {
    expect run_command(
      "convert RUF:m:yxz:deg FRU:mm:zyx:deg --quiet --file -",
      input: "# take 4\n1 2 3\n0.5,1.6,-2,10,20,30\n",
    ) == printed("3000 1000 2000\n-2000,500,1600,30,10,20")
  })
}

test "a quiet convert still says that the handedness changes" with scenarios {
  (option, stdout) = each(
    ("-p 1,2,3", "Position 1, 2, 3 becomes 1, 2, -3\n"),
    ("-r 1,2,3", "Rotation 1, 2, 3 becomes -1, -2, 3\n"),
    ("-f -", "1 2 -3\n"),
  )
  with_tool(() => {
    expect run_command("convert -q RUB:m:yxz:deg RUF:m:yxz:deg {option}", input: "1 2 3\n")
      == CommandResult { stdout, stderr: "Handedness CHANGES.\n" }
  })
}

test "a quiet convert needs something to convert" with scenarios {
  with_tool(() => {
    expect run_command("convert RUB {each("FLU", "RUF")} --quiet")
      == refused("with --quiet, give --position, --rotation or --file to convert")
  })
}

test "a quiet convert refuses bad input with the usual message" with scenarios {
  arguments = each(
    "RUB RUD",
    "RUB:m RUF",
    "RUB RUD -p 1,2,3",
    "RUB RUF -p 1,2",
    "RUB RUF -p 1,2,3 -r 1,2,3",
    "RUB:m:yxz:rad RUF:m:xyz:rad -r 1e31,0,0",
    "RUB RUF -f -",
    "RUB RUF -f missing",
    "RUB RUF -f - -p 1,2,3",
    "RUB",
  )
  input = "1 2 3\n1 oops 3\n"
  with_tool(() => {
    usual = run_command("convert {arguments}", input: input)
    expect usual.exit_code == 2 and usual.stdout.is_empty()
    expect run_command("convert {arguments} --quiet", input: input) == usual
  })
}
