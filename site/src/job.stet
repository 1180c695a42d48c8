// A design, its casting and that casting's title. They're kept together, so that none of them can
// be shown with another job's.
import ./rules/casting { Casting, Extra }
import ./rules/mold { Mold }
import ./wax/thread { Thread, cells_under, is_under }

pub type Job { pub readonly threads: List<Thread>, pub readonly casting: Casting, pub title: Text }
  // The casting came from the mold of these very threads.
  claim identical(@casting.mold, mold_for(@threads))
  // So it has no wax but what's under them.
  claim every cell in @casting.mold.drawn { is_under(@threads, cell) }

pub fn mold_for(threads: [Thread]) -> Mold {
  claim result.drawn == cells_under(threads)

  Mold(cells_under(threads))
}

pub fn Job.new(threads: [Thread]) -> Job {
  claim identical(result.threads, threads) and identical(result.casting, Casting(mold_for(threads)))
  claim result.title == ""

  Job { threads, casting: Casting(mold_for(threads)), title: "" }
}

pub fn Job.put_back(edit self) {
  claim identical(@threads, old @threads) and identical(@casting, Job(@threads).casting)
  claim @title == old @title

  @casting = Casting(copy @casting.mold)
}

pub fn Job.clip(edit self, chosen: Set<Extra>) {
  claim identical(@threads, old @threads) and identical(@casting, clipped(old @casting, chosen))
  claim @title == old @title

  @casting.clip(chosen)
}

// Only the claim above uses this, since a claim can't make a call that edits.
fn clipped(take casting: Casting, chosen: Set<Extra>) -> Casting {
  casting.clip(chosen)
  casting
}
