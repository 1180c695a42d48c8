import ../geometry { Point }

fn pixel(picture: Picture, x: Int, y: Int) -> List<u8> {
  at = 4 * ((y - picture.frame.top) * picture.frame.width + x - picture.frame.left)
  picture.pixels[at..at + 4]
}

const bead = Rod { from: Point(50, 30), to: Point(50, 30), radius: 10 }

test "a bead is solid inside, clear outside, and brightest toward the lamp" {
  picture = shade([bead], each(Material.wax, Material.bronze))
  expect pixel(picture, 58, 30)[3] == 255 and pixel(picture, 61, 30)[3] == 0
  expect pixel(picture, 46, 25)[0] > pixel(picture, 53, 34)[0] + 30
}

test "no rods make a clear picture that still has a size, as a canvas needs" {
  picture = shade([], :wax)
  expect picture.frame.width > 0 and picture.pixels.all(byte => byte == 0)
}
