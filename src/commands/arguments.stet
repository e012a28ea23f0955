// Reads the command line. The comments on these types are the text of --help.
import cli

// Explains and converts axis conventions. A code such as RUB:m:yxz:deg says that x, y and z point
// right, up and back, and then gives the length unit, the rotation order and the angle unit.
pub type Command =
  // say what a code means
  | explain(code: Text)
  // convert poses, and account for every swap and sign
  | convert(from: Text, to: Text, ConvertOptions)
  // convert a log's named columns. A GROUP is position=X,Y,Z,
  // rotation=X,Y,Z, attitude=YAW,PITCH,ROLL or quaternion=X,Y,Z,W
  | log(from: Text, to: Text, file: cli.FileOrDash, group: Groups, LogOptions)
  // list the codes that fit lines of X Y Z X Y Z from two tools
  | match(file: cli.FileOrDash, MatchOptions)

pub type Groups = List<Text> where it.size > 0

pub data ConvertOptions {
  position: Text?,        // a position to convert
  rotation: Text?,        // a rotation to convert, as its angles about x, y and z
  file: cli.FileOrDash?,  // convert each line's position, or position and rotation
  quiet: Bool,            // leave out the account, but still say if the handedness changes
}
  where file is none or (position is none and rotation is none),
    "--file can't be used with --position or --rotation"

pub data LogOptions {
  quiet: Bool,  // leave out the account, but still say if the handedness changes
}

pub data MatchOptions {
  first: Text?,  // the first tool's code, if it's known
  // how far off a coordinate may be, in the first tool's unit (default: 1% of its largest)
  tolerance: Text?,
}

Command is cli.Cli

LogOptions is cli.Cli { quiet as "-q --quiet" }

MatchOptions is cli.Cli {
  first as "--first CODE", tolerance as "-t --tolerance LENGTH"
}

ConvertOptions is cli.Cli {
  position as "-p --position X,Y,Z",
  rotation as "-r --rotation X,Y,Z",
  file as "-f --file FILE",
  quiet as "-q --quiet"
}

// The letter of each option above that takes no value. A test compares this with the help.
const flag_letters = ascii_set("q")

// The arguments have been accepted, so no option's value looks like an option. In a run of letters,
// as in -qq or -qfquiet.txt, the flags come first, and the rest is another option and its value.
fn count_flag(arguments: [Text], letter: u8, name: Str) -> Int {
  arguments[..arguments.find("--") else arguments.size].sum(argument => {
    if argument == name { return 1 }
    letters = argument.bytes.strip_prefix("-") else return 0
    letters[..letters.skip(0, flag_letters)].count(flag => flag == letter)
  })
}

pub fn read_command() -> Command {
  command = cli.read<Command>("axes", reject_repeats: true)

  // `reject_repeats` lets a flag through, and the help would say that a List of them can be
  // repeated.
  if count_flag(Env.args().map(argument => "{argument}"), 'q', "--quiet") > 1 {
    fail cli.invalid("axes", "--quiet was given twice")
  }

  command
}
