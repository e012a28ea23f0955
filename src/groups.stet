// A group names the columns of a log that are converted together, as in position=px,py,pz.
import ./attitude { Attitude }
import ./conversion { Conversion }
import ./number { Number }
import ./quaternion { Quaternion }
import ./triple { Triple }

pub table Kind | size: Size | parts: Str       | has_angles: Bool {
  position     | 3          | "X,Y,Z"          | false
  rotation     | 3          | "X,Y,Z"          | true
  attitude     | 3          | "YAW,PITCH,ROLL" | true
  quaternion   | 4          | "X,Y,Z,W"        | false
}

pub data Group { kind: Kind, names: List<Text> } where names.size == kind.size

pub data MalformedGroup {}

pub fn MalformedGroup.message(self) -> Text {
  "a group looks like one of {Kind.all.map(kind => "{kind.name}={kind.parts}").join(", ")}"
}

pub fn Group.parse(text: Str) -> Group {
  (kind_name, some(list)) = text.cut('=') else fail MalformedGroup {}
  kind = Kind.from_name(kind_name) else fail MalformedGroup {}
  names = list.split(',').map(name => "{name}")
  if names.size != kind.size or names.has("") { fail MalformedGroup {} }
  Group { kind, names }
}

pub Group is Shown {
  fn text(self) -> Text { "{@kind.name}={@names.join(",")}" }
}

pub spec fn quaternion_of(numbers: [Number]) -> Quaternion {
  require numbers.size == 4

  Quaternion { vector: Triple { x: numbers[0], y: numbers[1], z: numbers[2] }, w: numbers[3] }
}

// The numbers are in the order of a group's names, both before and after.
pub fn Kind.convert(self, conversion: Conversion, numbers: [Number]) -> List<Number> {
  require numbers.size == @size

  claim if succeeds { result.size == numbers.size }
  claim if self == :quaternion {
    succeeds
      and quaternion_of(result)
        == quaternion_of(numbers).converted(conversion.from.axes, conversion.to.axes)
  }

  (from, to) = (conversion.from.axes, conversion.to.axes)
  triple = Triple { x: numbers[0], y: numbers[1], z: numbers[2] }
  match self {
    :position => conversion.position(triple).list()
    :rotation => conversion.rotation(triple).list()
    :attitude => {
      before = Attitude { yaw: numbers[0], pitch: numbers[1], roll: numbers[2] }
      after = Attitude.of(conversion.rotation(before.about(from)), to)
      [after.yaw, after.pitch, after.roll]
    }
    :quaternion => {
      after = Quaternion { vector: triple, w: numbers[3] }.converted(from, to)
      after.vector.list() + [after.w]
    }
  }
}
