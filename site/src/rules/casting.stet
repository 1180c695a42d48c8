// The bronze that comes out of the clay, and the clipping of its channels.
import ./extra_lemmas { extras_are_marked_whole, pour_is_held }
import ./extras { Extra, extra_in }
import ./grid { Cell, cell_count }
import ./join_lemmas { stays_held }
import ./mold { Mold }
import ./passages { Cells }
import ./pieces { find_pieces, is_all_held, is_held_by, piece_count }

// Each cell that isn't clay is bronze now, and its Fill says what it was in the mold.
pub type Casting { pub readonly mold: Mold, pub readonly cells: Cells }
  // Clipping the channels never removes a cell that the person drew.
  claim every cell in @mold.drawn { @cells[cell] == :wax }
  // There's no bronze but what came out of this mold.
  claim every cell: Cell {
    @cells[cell] == :clay or @cells[cell] == @mold.layout.cells[cell]
  }
  // Each extra is wholly on or wholly off, which is how the page draws it.
  claim has_whole_extras(@cells, @mold.layout.cells)
  // No bronze hangs in the air. Only a mold with no wax, which can't be cast, has a cup on its own.
  claim @mold.drawn.is_empty() or is_all_held(@cells, @mold.drawn)

pub spec fn has_whole_extras(cells: Cells, poured: Cells) -> Bool {
  every a: Cell {
    every b: Cell {
      if poured[a] == poured[b] and extra_in(poured[a]) is not none { cells[a] == cells[b] }
    }
  }
}

pub fn Casting.new(mold: Mold) -> Casting {
  claim identical(result.mold, mold) and result.cells == mold.layout.cells

  proof if not mold.drawn.is_empty() { pour_is_held(mold) }
  Casting { mold, cells: mold.layout.cells }
}

// Clips off these extras. Any other falls too, if nothing else was holding it.
pub fn Casting.clip(edit self, chosen: Set<Extra>) {
  claim never panics
  claim terminates
  claim identical(@mold, old @mold)
  claim every cell: Cell {
    if extra_in(@cells[cell]) is some(extra) { not chosen.has(extra) }
  }

  // A cell stays just if it's still joined to the ornament once the chosen extras are gone.
  claim every cell: Cell {
    is_held = is_held_by(without(old @cells, chosen), @mold.drawn, cell)
    @cells[cell] == if is_held { (old @cells)[cell] } else { :clay }
  }

  rest = without(@cells, chosen)
  (held, _) = find_pieces(rest, @mold.drawn)
  proof extras_are_marked_whole(@mold.layout, rest, held)
  @cells = List.filled_by(cell_count, cell => if held[cell] { rest[cell] } else { :clay })
  proof stays_held(rest, @cells, @mold.drawn)
}

fn without(cells: Cells, chosen: Set<Extra>) -> Cells {
  claim every cell: Cell {
    is_chosen = match cells[cell] {
      :clay | :wax => false
      :cup => chosen.has(:cup)
      :feed(number) | :vent(number) => chosen.has(:channel(number))
    }

    result[cell] == if is_chosen { :clay } else { cells[cell] }
  }

  cells.map(fill => if extra_in(fill) is some(extra) and chosen.has(extra) { :clay } else { fill })
}

// Puts this extra back as it was poured, and no other. Returns false if nothing would hold it.
pub fn Casting.put_back_one(edit self, extra: Extra) -> Bool {
  claim never panics
  claim terminates
  claim identical(@mold, old @mold)
  claim result == every cell: Cell {
    if extra_in(@mold.layout.cells[cell]) == extra {
      is_held_by((old self).cells_with(other => other == extra), @mold.drawn, cell)
    }
  }

  claim result or identical(self, old self)
  claim every other: Extra {
    is_put_back = result and other == extra and Casting(@mold).extras().has(extra)
    @extras().has(other) == (is_put_back or (old self).extras().has(other))
  }

  // No bronze is taken away.
  claim every cell: Cell {
    if (old @cells)[cell] != :clay { @cells[cell] == (old @cells)[cell] }
  }

  restored = @cells_with(other => other == extra)
  (held, _) = find_pieces(restored, @mold.drawn)
  for cell, fill in restored {
    if extra_in(fill) == extra and not held[cell] { return false }
  }

  proof stays_held(@cells, restored, @mold.drawn)
  @cells = restored
  true
}

// The cells as they'd be with these extras back on, whether or not anything held them.
pub fn Casting.cells_with(self, is_chosen: fn(Extra) -> Bool) -> Cells {
  List.filled_by(cell_count, cell => {
    poured = @mold.layout.cells[cell]
    if extra_in(poured) is some(extra) and is_chosen(extra) { poured } else { @cells[cell] }
  })
}

// The extras that are still on, from the top down.
pub fn Casting.extras(self) -> Set<Extra> {
  claim every extra: Extra {
    result.has(extra) == any cell: Cell { extra_in(@cells[cell]) == extra }
  }

  Set.of(@cells.filter_map(extra_in))
}

pub fn Casting.count_pieces(self) -> Int {
  claim result == piece_count(@cells, @mold.drawn)

  find_pieces(@cells, @mold.drawn).1
}

// The count on the board is what's left once every extra that's still on has been clipped.
pub proof fn clip_all_leaves_the_count(casting: Casting) {
  claim clipped(casting, casting.extras()).count_pieces() == casting.mold.count_pieces()
}

// Only claims use these two, since they can't make a call that edits.
pub fn clipped(take casting: Casting, chosen: Set<Extra>) -> Casting {
  casting.clip(chosen)
  casting
}

pub fn with_one_back(take casting: Casting, extra: Extra) -> (Casting, Bool) {
  is_back = casting.put_back_one(extra)
  (casting, is_back)
}
