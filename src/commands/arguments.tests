import server/scenarios { run_command, write_file }
import ./tool { printed, refused, with_tool }

test "no value on the command line is silently dropped" with scenarios {
  with_tool(() => {
    expect run_command("convert RUB RUF -f - -p 1,2,3")
      == refused("--file can't be used with --position or --rotation (see --help)")
    expect run_command("convert RUB RUF -p 1,2,3 -p 4,5,6")
      == refused("--position was given twice (see --help)")
  })
}

test "only convert and log take --quiet, and their help shows it" with scenarios {
  with_tool(() => {
    expect run_command("{each("convert", "log")} --help").stdout.contains("-q, --quiet")
    option = each("--quiet", "-q")
    expect run_command("{each("explain RUB", "match -")} {option}", input: "1 2 3 1 2 3\n")
      == refused("unknown option {option} (see --help)")
  })
}

test "--quiet can't be repeated" with scenarios {
  command = each("convert RUB FLU -p 1,2,3", "log RUB FLU - position=x,y,z")
  with_tool(() => {
    expect run_command("{command} {each("--quiet --quiet", "-q --quiet", "-qq")}", input: "x,y,z\n")
      == refused("--quiet was given twice (see --help)")
    for first in ["-q", "--quiet"] {
      expect run_command("convert {first} RUB FLU -qp 1,2,3")
        == refused("--quiet was given twice (see --help)")
    }

    expect run_command("{command} --quiet=yes")
      == refused("--quiet doesn't take a value (see --help)")
  })
}

test "a file's name doesn't count as another --quiet" with scenarios {
  name = each("q", "-q", "--quiet")
  with_tool(() => {
    write_file(name, "1,2,3\n")
    expect run_command("convert RUB FLU -qf{name}") == printed("-3,-1,2")
    expect run_command("convert RUB FLU -q --file={name}") == printed("-3,-1,2")
    expect run_command("log -q RUB FLU -- {name} position=1,2,3") == printed("1,2,3")
  })
}

test "the count of repeats knows every flag's letter" with scenarios {
  command = each("explain", "convert", "log", "match")
  with_tool(() => {
    for line in run_command("{command} --help").stdout.lines() {
      // A flag is shown as "-q, --quiet", and another option as "-f, --file FILE".
      words = line.trim().cut_text("  ").0.words().list()
      if words.first()?.bytes is some(['-', letter, ',']) and letter != 'h' {
        expect flag_letters.has(letter) == (words.size == 2)
      }
    }
  })
}
