// Takes a quaternion from one set of axes to another.
import ./axes { Axes }
import ./number { Number }
import ./swaps { Swaps, Triple }

// It follows its code's hand, and may have any length.
pub data Quaternion { vector: Triple, w: Number }

pub fn Quaternion.converted(self, from: Axes, to: Axes) -> Quaternion {
  Quaternion { vector: Swaps.for_rotations(from, to).apply(@vector), w: @w }
}
