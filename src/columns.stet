// Numbers what has to keep its order. The layers are the first columns, and the speech is the one
// after them. After that comes the picture, which is what all the layers show together.
import ./proofs/order { shown_in }
import ./sheet { Frame }

pub fn speech_column(layer_count: Size) -> Size {
  // So a claim about the columns as far as this one covers every layer, and the speech.
  claim result >= layer_count and every frame: Frame {
    if frame.stack.size == layer_count { shown_in(frame, result) == [frame.sound] }
  }

  layer_count
}

pub fn picture_column(layer_count: Size) -> Int { speech_column(layer_count) + 1 }
