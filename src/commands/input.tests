// `convert --file` and `match` refuse the same rows.
import server/scenarios { run_command }
import ./tool { refused, with_tool }

test "lines that end with CR alone are refused, and not run together" with scenarios {
  command = each("convert RUB:m:yxz:deg RUF:m:yxz:deg -f -", "match -")
  lines = each("1 2 3\r4 5 6\r", "# x y z\r1 2 3 4 5 6\r", "1 2 3 4 5 6 # first\r6 5 4 3 2 1")
  with_tool(() => {
    expect run_command(command, input: lines)
      == refused("line 1: a line has to end with LF or CR LF, and not with CR alone")
    expect run_command(command, input: "1 2 3 1 2 3\r\r\n1 2 3 1 2 3\r").exit_code == 0
  })
}

test "an empty cell in a row with tabs is refused" with scenarios {
  command = each("convert RUB:m:yxz:deg FLU:cm:zyx:deg --file -", "match -")
  line = each("\t\t\t10\t20\t30", "1\t\t3\t\t20", "1 2 3\t \t10 20 30", "\t1 2 3 # a, b", " \t")
  with_tool(() => {
    expect run_command(command, input: "1\t2\t3\t10\t20\t30\n{line}\n")
      == refused("line 2: there's an empty cell before a tab")
  })
}

test "a # inside a word doesn't start a comment" with scenarios {
  (command, start) = each(("convert RUB:m FLU:cm --file -", "0.5 1.6"), ("match -", "4 5 -1 4 5"))
  word = each("-1.#IND00", "1.#INF00", "3#note")
  with_tool(() => {
    expect run_command(command, input: "{start} -1 # fine\n{start} {word}\n")
      == refused("line 2: expected a number such as -1.5 or 2e-3, but found \"{word}\"")
  })
}

test "a position with commas in its numbers doesn't pass for six numbers" with scenarios {
  command = each("convert RUB:mm:yxz:deg FLU:mm:zyx:deg -f -", "match -")
  row = each("1,234.5, 1,600.0, -2,000.0", "1,5,-2,5, 3,5", "1,5, -2,25, 3,0")
  with_tool(() => {
    expect run_command(command, input: "1 2 3 1 2 3\n{row}\n") == refused(
      "line 2: this could be three numbers with decimal commas or thousands separators, so write each as in 1234.5, or space the commas evenly"
    )
  })
}
