// How many separate patches a picture has. Its pixels come row by row, and its edges are unpainted.
// Two that meet at a corner look joined, so they count as joined.
pub fn count_patches(is_painted: [Bool], width: Int) -> Int {
  var is_left: List<Bool> = is_painted, count = 0
  for start in 0..is_left.size {
    if is_left[start] { count += 1 }
    var pending: List<Int> = [start]
    while pending.pop() is some(at) {
      if not is_left[at] { continue }
      is_left[at] = false
      for middle in [at - width, at, at + width] {
        pending.extend([middle - 1, middle, middle + 1])
      }
    }
  }

  count
}
