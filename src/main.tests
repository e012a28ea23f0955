// These tests span several commands. Each command's own are beside it, in commands/.
import server/scenarios { CommandResult, run_command }
import ./axes { Axes }
import ./commands/tool { printed, with_tool }
import ./convention { AngleStyle, Convention, LengthUnit }

// A decimal with up to 22 digits, written as the program would write it.
data Digits { is_negative: Bool, whole: u32, fraction: u32 }

fn Digits.word(self, is_flipped: Bool) -> Text {
  "{if @is_negative != is_flipped { "-" } else { "" }}{@whole}.{@fraction.zero_pad(11)}7"
}

// The model moves words about by the letters of two codes, and does no arithmetic.
fn relabeled(point: [Digits; 3], from: Str, to: Str) -> List<Text> {
  to.bytes.map(letter => {
    if from.find(letter) is some(at) { return point[at].word(false) }
    opposite = "LRDUBF"["RLUDFB".find(letter) else panic("that's a direction")]
    point[from.find(opposite) else panic("each line is used")].word(true)
  })
}

data WholeCode { axes: Axes, length: LengthUnit, style: AngleStyle }

fn WholeCode.code(self) -> Text {
  Convention { axes: @axes, length: @length, angle_style: @style }.code()
}

test "between any axes, every digit comes through, and match finds the codes again" (
  from_axes: Axes,
  to_axes: Axes,
  points: [[Digits; 3]; 2],
) with scenarios {
  (from, to) = (from_axes.code(), to_axes.code())
  before = points.map(point => relabeled(point, from, from))
  after = points.map(point => relabeled(point, from, to))
  with_tool(() => {
    converted =
      run_command("convert {from} {to} -f -", input: before.map(row => row.join(" ")).join("\n"))
    expect converted.exit_code == 0
    expect converted.stdout == after.map(row => "{row.join(" ")}\n").join("")
    expect run_command("convert {from} {to} -p {before[0].join(",")}").stdout
      .ends_with("\nPosition {before[0].join(", ")} becomes {after[0].join(", ")}\n")

    pairs = [0, 1].map(at => (before[at] + after[at]).join(" ")).join("\n")
    report = run_command("match - --first {from} -t 0", input: pairs)
    expect report.exit_code == 0 and report.stdout.contains(" 2 samples to within 0,")
    row = report.stdout.lines().first_where(line => line.starts_with("  {from}    {to} ")) else ""
    hand = if converted.stderr.contains("Handedness CHANGES.") { "CHANGES" } else { "same" }
    expect row.words().list().last_items(2).join(" ") == "{hand} 0"
  })
}

test "between any codes, --quiet keeps the results and the change of handedness, and no more" (
  from: WholeCode,
  to: WholeCode,
  pose: [Digits; 6],
) with scenarios {
  codes = "{from.code()} {to.code()}"
  words = pose.map(digits => digits.word(false))
  row = words.join(",")
  with_tool(() => {
    options = "convert {codes} -p {words[..3].join(",")} -r {words[3..].join(",")}"
    usual = run_command(options).stdout.lines().map(line => "{line}\n")
    stderr = if usual[1] == "Handedness stays the same.\n" { "" } else { "Handedness CHANGES.\n" }
    expect run_command("{options} -q")
      == CommandResult { stdout: usual.last_items(2).join(""), stderr }

    log_text = "x,y,z,a,b,c,i,j,k,w,note\r\n{row},{words[..4].join(",")}, \"1.0\"\r\n"
    for (command, input) in [
      ("convert {codes} -f -", "{row}\n"),
      ("log {codes} - position=x,y,z rotation=a,b,c quaternion=i,j,k,w", log_text),
      ("log {codes} - attitude=a,b,c", log_text),
    ] {
      expect run_command("{command} -q", input: input)
        == CommandResult { stdout: run_command(command, input: input).stdout, stderr }
    }
  })
}

test "a worked-out angle isn't rounded past its range, and no other angle changes" with scenarios {
  codes = "RUB:m:yxz:deg RUB:m:xyz:rad"
  (before, after) = each(
    ("0,120,0", "3.141592653589,1.047197551197,-3.141592653589"),
    ("0,90,0", "0,1.570796326794,0"),
    ("0,-90,0", "0,-1.570796326794,0"),
    ("90,0,0", "1.570796326795,0,0"),
    ("10,20,30", "0.185486334747,0.343541849796,0.460479962943"),
  )
  with_tool(() => {
    expect run_command("convert -q {codes} -r {before}")
      == printed("Rotation {before} becomes {after}".replace(",", ", "))
    expect run_command("convert -q {codes} -f -", input: "0,0,0,{before}")
      == printed("0,0,0,{after}")
    for group in ["rotation=x,y,z", "attitude=y,x,z"] {
      expect run_command("log -q {codes} - {group}", input: "x,y,z\n{before}\n")
        == printed("x,y,z\n{after}")
    }
  })
}
