// How light falls on wax and on bronze. The lamp is above and to the left.

pub data Color { red: F64, green: F64, blue: F64 }

pub fn Color.new(red: F64, green: F64, blue: F64) -> Color { Color { red, green, blue } }

pub fn Color.mixed(self, other: Color, share: F64) -> Color {
  Color(
    @red + (other.red - @red) * share,
    @green + (other.green - @green) * share,
    @blue + (other.blue - @blue) * share,
  )
}

// Writes the color as pixel number `at` of a picture that has four bytes for each.
pub fn Color.put(self, edit pixels: [u8], at: Int, opacity: F64) {
  pixels[4 * at] = to_byte(@red)
  pixels[4 * at + 1] = to_byte(@green)
  pixels[4 * at + 2] = to_byte(@blue)
  pixels[4 * at + 3] = to_byte(opacity * 255.0)
}

fn to_byte(level: F64) -> u8 { u8(level.to_int_clamped(0, 255)) }

// The color that's `share` of the way along evenly spaced colors.
pub fn along(colors: [Color], share: F64) -> Color {
  position = share.clamp(0.0, 1.0) * F64(colors.size - 1)
  below = position.to_int_clamped(0, colors.size - 2)
  colors[below].mixed(colors[below + 1], position - F64(below))
}

// A spot on a surface. It faces along x, y and z, where z is toward the viewer. `crevice` is how
// deep in a fold it lies, from 0 to 1, and `mottle` wanders between -1 and 1.
pub data Spot { x: F64, y: F64, z: F64, crevice: F64, mottle: F64 }

// A hollow is what the wax leaves in the clay.
pub type Material = wax | bronze | hollow

const wax_tones = [
  Color(122, 78, 34), Color(205, 158, 84), Color(238, 207, 140), Color(253, 240, 198),
]

const bronze_tones = [
  Color(26, 15, 8), Color(84, 51, 21), Color(150, 100, 40), Color(214, 163, 78),
  Color(255, 240, 190),
]

const hollow_tones = [Color(74, 36, 22), Color(34, 16, 11), Color(14, 7, 6)]
const tarnish = Color(68, 42, 18)
const patina = Color(38, 74, 62)

pub fn Material.color_at(self, spot: Spot) -> Color {
  lit = max(-0.45 * spot.x - 0.6 * spot.y + 0.66 * spot.z, 0.0)
  match self {
    :wax => along(wax_tones, 0.14 + 0.72 * lit + 0.14 * gleam(spot) - 0.25 * spot.crevice)
    :bronze => bronze_at(spot, lit)
    :hollow => along(hollow_tones, lit)
  }
}

// A backing is darker than the threads, so that they stand out on it.
pub fn Material.flat_color_at(self, spot: Spot) -> Color {
  match self {
    :wax => @color_at(spot).mixed(wax_tones[0], 0.65)
    :bronze => @color_at(spot).mixed(tarnish, 0.72)
    :hollow => @color_at(spot).mixed(hollow_tones[0], 0.5)
  }
}

fn bronze_at(spot: Spot, lit: F64) -> Color {
  // Metal also mirrors the room, which brightens the edge that's away from the lamp.
  bounce = max(0.6 * spot.x + 0.65 * spot.y + 0.45 * spot.z, 0.0).powi(6)
  body = 0.14 + (0.46 + 0.08 * spot.mottle) * lit * lit

  // A long window leaves a streak along a thread, whichever way that runs.
  streak = max(1.0 - 2.6 * (0.68 * spot.x + 0.73 * spot.y + 0.24).abs(), 0.0).powi(2) * spot.z
  tone = body + 0.26 * gleam(spot) + 0.4 * streak + 0.42 * bounce
  along(bronze_tones, tone).mixed(patina, spot.crevice * (0.6 + 0.3 * spot.mottle))
}

fn gleam(spot: Spot) -> F64 {
  max(-0.3 * spot.x - 0.42 * spot.y + 0.856 * spot.z, 0.0).powi(24)
}
