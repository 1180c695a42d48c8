// The sheet of wax that the threads lie on.
import json { Json }
import ../rules/flood { Marks }
import ./border { Outline }
import ./thread { Thread }

pub data Backing { outline: Outline }
pub Backing is Json

pub fn Backing.cells(self, threads: [Thread]) -> Marks { @outline.around(threads).cells() }
