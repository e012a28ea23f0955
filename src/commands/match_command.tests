import server/scenarios { CommandResult, run_command, write_file }
import ./tool { printed, refused, with_tool }

test "match finds the axes and the unit of noisy samples" with scenarios {
  with_tool(() => {
    write_file("pairs", "0.2 1.6 -0.5   50.1 20 159.8\n-1 1.5 0.3   -30 -100.3 150\n")
    expect run_command("match pairs --first RUB:m") == printed("""
      1 convention fits 2 samples to within 0.016, in the first tool's unit:
        first  second  second's x y z  handedness  worst miss
        RUB:m  FRU:cm  -z +x +y        CHANGES     0.003
      """)
    expect run_command("match pairs --first RUB:m --tolerance 0.001") == CommandResult {
      exit_code: 1,
      stdout: """
        No convention fits 2 samples to within 0.001, in the first tool's unit. The nearest is:
          first  second  second's x y z  handedness  worst miss
          RUB:m  FRU:cm  -z +x +y        CHANGES     0.003
        Check that the two tools share an origin, or raise --tolerance.

        """,
    }
  })
}

test "match lists every convention that fits, with the closest first" with scenarios {
  with_tool(() => {
    expect run_command("match -", input: "1, 0.001, 2, 1, -0.001, -2") == printed("""
      2 conventions fit 1 sample to within 0.02, in the first tool's unit:
        first  second  second's x y z  handedness  worst miss
        RUB    RDF     +x -y -z        same        0
        RUB    RUF     +x +y -z        CHANGES     0.002
      To tell them apart, add a sample whose three coordinates are large, and differ in size.
      The first tool is taken to be RUB. If it isn't, give its code with --first.
      That changes the codes, but not the swaps or whether the handedness changes.
      """)
    listing = run_command("match -", input: "0 0 0 0 0 0").stdout
    expect listing.lines().count(line => line.starts_with("  RUB")) == 48 * 21
  })
}

test "without --first, match finds both tools' units" with scenarios {
  with_tool(() => {
    result = run_command("match -", input: "1 0 2  -200 -100 0.5\n0 0.004 0  0 0 -0.4\n")
    expect result == printed("""
      2 conventions fit 2 samples to within 0.02, in the first tool's unit:
        first  second  second's x y z  handedness  worst miss
        RUB:m  FLD:cm  -z -x -y        CHANGES     0.005
        RUB:m  FLU:cm  -z -x +y        same        0.008
      To tell them apart, add a sample whose three coordinates are large, and differ in size.
      The first tool is taken to be RUB. If it isn't, give its code with --first.
      That changes the codes, but not the swaps or whether the handedness changes.
      """)
  })
}

test "any one sample can rule a convention out" with scenarios {
  var samples: List<Text> = ["1 0 2 1 0 -2", "3 0 1 3 0 -1"]
  samples.insert(each(0..=2), "0 2 0 0 -2 0")
  with_tool(() => {
    expect run_command("match - --first RUB:m", input: samples.join("\n")) == printed("""
      1 convention fits 3 samples to within 0.03, in the first tool's unit:
        first  second  second's x y z  handedness  worst miss
        RUB:m  RDF:m   +x -y -z        same        0
      """)
  })
}

test "the nearest candidate's miss is in the first tool's unit" with scenarios {
  with_tool(() => {
    result = run_command("match - --first FLU:ft -t 0.01", input: "1 2 3  -24 36.4 12\n")
    expect result == CommandResult {
      exit_code: 1,
      stdout: """
        No convention fits 1 sample to within 0.01, in the first tool's unit. The nearest is:
          first   second  second's x y z  handedness  worst miss
          FLU:ft  RUF:in  -y +z +x        CHANGES     0.0334
        Check that the two tools share an origin, or raise --tolerance.

        """,
    }
  })
}

test "if nothing fits, match lists each candidate that ties for nearest" with scenarios {
  input = "2 1.6 -0.2 2 0 0.2\n-1.8 1.2 0.3 -1.8 -0.4 -0.3\n0.1 1.7 0.5 0.1 0.1 -0.5\n"
  with_tool(() => {
    expect run_command("match - --first RUB:m", input: input) == CommandResult {
      exit_code: 1,
      stdout: """
        No convention fits 3 samples to within 0.02, in the first tool's unit. 2 tie for nearest:
          first  second  second's x y z  handedness  worst miss
          RUB:m  RUB:m   +x +y +z        same        1.6
          RUB:m  RUF:m   +x +y -z        CHANGES     1.6
        Check that the two tools share an origin, or raise --tolerance.

        """,
    }
  })
}

test "the worst miss that's shown agrees with the verdict" with scenarios {
  with_tool(() => {
    miss = run_command("match - --first RUB:m -t 1.0003", input: "10 20 30 10 20 31.0004")
    expect miss.exit_code == 1 and miss.stdout.lines()[2].ends_with(" 1.01")
    fit = run_command("match - --first RUB:m -t 1.007", input: "10 20 30 10 20 31.006")
    expect fit.exit_code == 0 and fit.stdout.lines()[2].ends_with(" 1.007")
  })
}

test "match refuses bad samples and options" with scenarios {
  with_tool(() => {
    expect run_command("match -", input: "# nothing\n") == refused("there are no samples to match")
    expect run_command("match -", input: "1 2 3")
      == refused("line 1: expected 6 numbers, but found 3")
    expect run_command("match - -t -1")
      == refused("--tolerance has to be a number that's 0 or more")
    expect run_command("match - --first RFB")
      == refused(`"RFB": y and z both lie on the forward-back line`)
  })
}
