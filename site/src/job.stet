// A design, its casting and that casting's title. They're kept together, so that none of them can
// be shown with another job's.
import ./rules/casting { Casting, clipped, with_one_back }
import ./rules/extras { Extra }
import ./rules/mold { Mold }
import ./rules/passages { WaxCell }
import ./wax/design { Design }
import ./wax/thread { cells_under, is_under }

pub type Job { pub readonly design: Design, pub readonly casting: Casting, pub title: Text }
  // The casting came from the mold of this very design.
  claim identical(@casting.mold, mold_for(@design))
  // So it has no wax but the backing, and what's under the threads.
  claim every cell in @casting.mold.drawn {
    is_under(@design.threads, cell) or @design.is_backed(cell)
  }
  // And it has all of both, which the casting's own claims then keep from the clippers.
  claim every cell in cells_under(@design.threads) { @casting.mold.drawn.has(cell) }
  claim every cell: WaxCell {
    if @design.is_backed(cell) { @casting.mold.drawn.has(cell) }
  }

pub fn mold_for(design: Design) -> Mold {
  claim result.drawn == design.cells()

  Mold(design.cells())
}

pub fn Job.new(design: Design) -> Job {
  claim identical(result.design, design) and identical(result.casting, Casting(mold_for(design)))
  claim result.title == ""

  Job { design, casting: Casting(mold_for(design)), title: "" }
}

pub fn Job.put_back_all(edit self) {
  claim identical(@design, old @design) and identical(@casting, Job(@design).casting)
  claim @title == old @title

  @casting = Casting(copy @casting.mold)
}

pub fn Job.put_back_one(edit self, extra: Extra) -> Bool {
  claim identical((@casting, result), with_one_back(old @casting, extra))
  claim identical(@design, old @design) and @title == old @title

  @casting.put_back_one(extra)
}

pub fn Job.clip(edit self, chosen: Set<Extra>) {
  claim identical(@design, old @design) and identical(@casting, clipped(old @casting, chosen))
  claim @title == old @title

  @casting.clip(chosen)
}
