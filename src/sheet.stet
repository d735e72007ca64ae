// An exposure sheet with its shorthand expanded, so that each frame says all that it shows.

// A drawing's name, or none where a layer is empty.
pub type Drawing = Text?

pub data Frame {
  stack: List<Drawing>,  // one for each layer, from the back to the front
  sound: Text? = none,
  is_sound_held: Bool = false,  // This tells one long "a" from two short ones.
}

pub fn Frame.is_spoken(self) -> Bool { @sound is not none }

pub data Sheet { layers: List<Text>, frames: List<Frame> }
  where every frame in frames { frame.stack.size == layers.size }
