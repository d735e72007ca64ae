// An exposure sheet with its shorthand expanded, so that each frame says all that it shows.

// A drawing's name, or none where a layer is empty.
pub type Drawing = Text?

pub data Frame {
  stack: List<Drawing>,  // one for each layer, from the back to the front
  sound: Text? = none,
  is_sound_held: Bool = false,  // This tells one long "a" from two short ones.
}

pub fn Frame.is_spoken(self) -> Bool { @sound is not none }

// The `period` frames from `start` are in brackets, and they repeat until just before `end`.
// Positions count from 0 here, and from 1 in all that a user sees.
pub data Cycle { start: Size, period: Size, end: Size } where 1 <= period <= end - start

pub data Layer { name: Text, cycles: List<Cycle> = [] }

pub data Sheet { layers: List<Layer>, frames: List<Frame> }
  where every frame in frames { frame.stack.size == layers.size }
