// A rotation whose angles are named by their lines, and not by the axes that lie on them.
import ./axes { Axes, DirectionLine }
import ./number { Number }
import ./triple { Triple }

pub table Turn | line: DirectionLine {
  yaw          | :vertical
  pitch        | :sideways
  roll         | :depth
}

pub data Attitude { yaw: Number, pitch: Number, roll: Number }

// Takes the angles about x, y and z.
pub fn Attitude.of(angles: Triple, axes: Axes) -> Attitude {
  Attitude {
    yaw: angles.at(axes.axis_on(Turn.yaw.line)),
    pitch: angles.at(axes.axis_on(Turn.pitch.line)),
    roll: angles.at(axes.axis_on(Turn.roll.line)),
  }
}

// Returns the angles about x, y and z.
pub fn Attitude.about(self, axes: Axes) -> Triple {
  Triple.by_axis(axis => match axes.direction(axis).line {
    :vertical => @yaw
    :sideways => @pitch
    :depth => @roll
  })
}
