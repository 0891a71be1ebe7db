// How a set was made. Each set's folder holds this, so that any later worker can tell which of its
// copies are still good.
import json { Json }
import system { FileTime }
import ./geometry { Dimensions }
import ./plans { MadeCopy }

// All that the worker knows of what's in an original.
pub data Stamp { length: Int, modified: FileTime }

pub data Record {
  original: Dimensions,
  stamp: Stamp?,  // none if it isn't known which original the copies are of
  copies: List<MadeCopy>,
}

pub Record is Json { is_saved = true }

// Whether the set's copies are of the original as it is now. With no stamp, nobody can tell.
pub fn Record.is_of(self, original: Dimensions, stamp: Stamp?) -> Bool {
  stamp is not none and @stamp == stamp and @original == original
}
