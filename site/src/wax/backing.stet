// The sheet of wax that the threads lie on.
import json { Json }
import ../rules/flood { Marks }
import ./border { Outline }
import ./thread { Thread }

// A backing's smooth edge can be this far from the center of the nearest of its cells.
pub const cell_reach = 11.0

pub data Backing { outline: Outline }
pub Backing is Json

pub fn Backing.cells(self, threads: [Thread]) -> Marks { @outline.around(threads).cells() }
