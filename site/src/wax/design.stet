// All that the visitor has made on the board. This is what's saved, undone and cast.
import json { Json }
import ./thread { Thread }

pub data Design { threads: List<Thread> }
pub Design is Json

pub const blank = Design { threads: [] }
