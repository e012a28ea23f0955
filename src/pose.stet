// Where an object is, and perhaps how it's turned.
import ./triple { Triple, are_printed }

pub data Pose { position: Triple, rotation: Triple? }

// Writes the pose with commas or with spaces, whichever `model` has.
pub fn Pose.row_like(self, model: Str) -> Text {
  spec gap = if model.has(',') { "," } else { " " }
  claim if @rotation is some(angles) {
    any words: List<Text> {
      words.size == 6
        and are_printed(words[..3], @position)
        and are_printed(words[3..], angles)
        and result == words.join(gap)
    }
  } else {
    any words: List<Text> { are_printed(words, @position) and result == words.join(gap) }
  }

  var words = @position.texts()
  if @rotation is some(angles) { words.append(angles.texts()) }
  words.join(if model.has(',') { "," } else { " " })
}
