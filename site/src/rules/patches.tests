import ./flood { no_marks }
import ./grid { cell_at }

// In a row of cells, = is backing and # is a thread on it. - is a slot and + is a thread over one,
// and o is a thread beyond the backing. The result has = where there's backing left.
fn left_of(row: Str) -> Text {
  var whole: Marks = no_marks(), slots: Marks = no_marks(), threads = List<WaxCell>()
  for column, mark in row.bytes {
    cell = cell_at(column, 40)
    whole[cell] = mark != 'o'
    slots[cell] = mark is '-' | '+'
    if mark is '#' | '+' | 'o' { threads.push(cell) }
  }

  held = held_backing(whole, slots, threads)
  List.filled_by(row.size, column => if held[cell_at(column, 40)] { "=" } else { "." }).join("")
}

expect left_of("====") == "...."
expect left_of("=#==") == "===="
expect left_of("=#-==") == "==..."
expect left_of("=#-=#") == "==.=="
expect left_of("=#+#=") == "==.=="
expect left_of("==+==") == "....."
expect left_of("o==-=") == ".==.."
