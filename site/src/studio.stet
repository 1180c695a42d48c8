// The design that's on the board.
import ./rules/mold { Mold }
import ./wax/patterns { Pattern }
import ./wax/thread { Thread, cells_under }

pub var threads: List<Thread> = Pattern.mudfish.threads()

pub live mold = Mold(cells_under(@threads))

pub fn replace_design(replacement: List<Thread>) { @threads = replacement }
