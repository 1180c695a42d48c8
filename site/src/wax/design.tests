import math { tau }
import ../rules/mold { Mold }
import ../rules/piece_list { list_pieces }
import ./board { board_center, board_radius }
import ./generators { brush_design, pierced_design }
import ./outline { Outline }
import ./patterns { Pattern }

fn backed(threads: [Thread], outline: Outline) -> Design {
  Design { threads, backing: Backing { outline } }
}

// The feeds, the vents and the pieces.
fn counts(design: Design) -> (Int, Int, Int) {
  mold = Mold(design.cells())
  (mold.count(:feed), mold.count(:vent), mold.count_pieces())
}

expect backed([], each(Outline.all)).cells().is_empty()
expect counts(Pattern.mudfish.design()) == (5, 13, 5)
expect counts(backed(Pattern.mudfish.threads(), :fitted)) == (1, 0, 1)

test "with an uncut backing, any ornament is one piece" (outline: Outline, seed: u32) {
  expect Mold(backed(brush_design(seed), outline).cells()).count_pieces() == 1
}

// The backing stops at the rim, so a fine dot there may have none of it under its own cells.
test "an uncut backing holds fine dots that are right on the rim" {
  outline = each(Outline.all)
  for step in 0..360 {
    threads = [step, step + 97].map(degree => Thread {
      style: :fine,
      points: [board_center.moved(tau * F64(degree) / 360.0, board_radius + 0.07)],
    })

    expect list_pieces(backed(threads, outline).cells()).size == 1
  }
}

test "piercing leaves every thread whole, and no piece without a thread" (seed: u32) {
  design = pierced_design(seed)
  (threads, cells) = (Set.of(cells_under(design.threads).map(cell => Int(cell))), design.cells())
  expect cells.count(cell => threads.has(cell)) == threads.size
  expect list_pieces(cells).all(piece => piece.any(cell => threads.has(cell)))
}

test "cuts stay from one outline to the other, and None discards them" (seed: u32) {
  design = pierced_design(seed)
  expect design.with_outline(each(Outline.all)).cuts() == design.cuts()
  expect design.with_outline(none).with_outline(:round) == backed(design.threads, :round)
}

test "a design that was saved before there were backings has none, and is saved as it was" {
  text = `{"threads":[{"style":"thick","points":[{"x":300.5,"y":700.5}]}]}`
  design = json.decode_saved<Design>(text)
  expect design.backing is none and design.cells() == cells_under(design.threads)
  expect json.encode(design) == text
}

test "a saved design is read with its cuts, unless one is empty or off the board" {
  (points, is_read) = each((`{"x":500,"y":400}`, true), (`{"x":1e15,"y":400}`, false), ("", false))
  text = `{"threads":[],"backing":{"outline":"fitted","cuts":[{"points":[` + points + `]}]}}`
  expect json.try_decode<Design>(text)?.cuts().size == if is_read { some(1) } else { none }
}
