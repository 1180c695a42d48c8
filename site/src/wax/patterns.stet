// Designs to start from. They borrow motifs from Benin art, and aren't copies of any object.
import ../geometry { Point }
import ./brush { Brush, Repeat, Shape }
import ./design { Design }
import ./thread { Style, Thread }

pub table Pattern | label: Str {
  mudfish         | "Mudfish"
  leaves          | "River leaves"
  rosette         | "Rosette"
}

pub fn Pattern.design(self) -> Design { Design { threads: @threads() } }

pub fn Pattern.threads(self) -> List<Thread> {
  strokes = match self {
    :mudfish => mudfish()
    :leaves => river_leaves()
    :rosette => rosette()
  }

  strokes.flat_map(threads => threads)
}

fn stroke(shape: Shape, style: Style, repeat: Repeat, path: [(F64, F64)]) -> List<Thread> {
  Brush { shape, style, repeat }.threads(path.map(((x, y)) => Point(x, y)))
}

fn mudfish() -> List<List<Thread>> {
  [
    // The ribs and the tail's rays.
    stroke(:line, :fine, :mirrored, [(500, 620), (560, 600), (604, 552)]),
    stroke(:line, :fine, :mirrored, [(500, 690), (555, 670), (594, 626)]),
    stroke(:line, :fine, :mirrored, [(500, 760), (545, 742), (576, 702)]),
    stroke(:line, :fine, :mirrored, [(500, 826), (532, 812), (552, 780)]),
    stroke(:line, :fine, :mirrored, [(500, 890), (530, 960), (580, 1024)]),
    // The whiskers and the fins.
    stroke(:line, :fine, :mirrored, [(578, 358), (614, 335), (650, 370), (672, 436), (724, 436)]),
    stroke(:coil, :fine, :mirrored, [(276, 370), (276, 436)]),
    stroke(:line, :twisted, :mirrored, [
      (612, 500), (700, 510), (760, 580), (790, 670), (700, 620), (604, 600),
    ]),
    // The body, the gills and the spine.
    stroke(:line, :twisted, :mirrored, [
      (516, 890), (590, 925), (650, 1060), (560, 1020), (500, 985),
    ]),
    stroke(:line, :twisted, :once, [(390, 480), (440, 535), (560, 535), (610, 480)]),
    stroke(:line, :thick, :mirrored, [(500, 315), (560, 315), (630, 460), (590, 680), (510, 895)]),
    stroke(:line, :beaded, :once, [(500, 545), (500, 880)]),
    // The eyes, and eddies in the water.
    stroke(:ring, :fine, :mirrored, [(548, 425), (570, 425)]),
    stroke(:line, :thick, :mirrored, [(548, 425)]),
    stroke(:coil, :fine, :mirrored, [(760, 800), (760, 885)]),
  ]
}

fn river_leaves() -> List<List<Thread>> {
  [
    stroke(:coil, :fine, :four, [(700, 436), (764, 372)]),
    stroke(:line, :beaded, :four, [(500, 570), (500, 290)]),
    stroke(:line, :thick, :four, [(530, 580), (630, 430), (500, 262)]),
    stroke(:line, :thick, :four, [(470, 580), (370, 430), (500, 262)]),
    stroke(:ring, :twisted, :once, [(500, 636), (880, 636)]),
    stroke(:ring, :twisted, :once, [(500, 636), (562, 636)]),
    stroke(:line, :thick, :once, [(500, 636)]),
  ]
}

fn rosette() -> List<List<Thread>> {
  [
    stroke(:coil, :fine, :once, [(500, 636), (500, 756)]),
    stroke(:ring, :beaded, :once, [(500, 636), (628, 636)]),
    stroke(:line, :fine, :six, [(500, 480), (500, 400)]),
    stroke(:line, :twisted, :six, [(430, 500), (340, 330), (500, 200), (660, 330), (570, 500)]),
    stroke(:ring, :thick, :once, [(500, 636), (652, 636)]),
    stroke(:ring, :beaded, :six, [(500, 352), (546, 352)]),
  ]
}
