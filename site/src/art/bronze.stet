// The cold casting, on a cloth. Each part has its own picture, so that it can fall by itself.
import browser
import ../geometry { sheet_height, sheet_width }
import ../rules/mold { Mold }
import ../wax/thread { Thread }
import ./pen { Pen, new_layer, scatter }
import ./rods { channel_rods, cup_rods, thread_rods }
import ./sprite { Sprite }

// The casting is drawn a little small, so that there's cloth all round it.
pub const bronze_scale = 0.92

pub type Bronze { ornament: Sprite, cup: Sprite, channels: List<Sprite> }

pub fn Bronze.new(threads: [Thread], mold: Mold) -> Bronze {
  Bronze {
    ornament: Sprite(threads.flat_map(thread_rods), :bronze),
    cup: Sprite(cup_rods(), :bronze),
    channels: mold.layout.channels.map(channel => Sprite(channel_rods(channel), :bronze)),
  }
}

pub fn Bronze.draw_whole(self, pen: Pen) {
  for channel in reverse @channels { channel.draw(pen) }
  @cup.draw(pen)
  @ornament.draw(pen)
}

// Indigo cloth under a spotlight.
pub fn paint_cloth() -> HTMLCanvasElement {
  pen = new_layer()
  light = pen.create_radial_gradient(440, 440, 40, 500, 540, 780)
  light.add_color_stop(0, "#27405e")
  light.add_color_stop(1, "#0a111e")
  pen.fill_style = light
  pen.fill_rect(0, 0, sheet_width, sheet_height)
  for yarn in 0..280 {
    pen.fill_style = "rgb(0 0 0 / {0.04 + 0.1 * scatter(yarn, 1)})"
    pen.fill_rect(0, 4 * yarn, sheet_width, 2)
    pen.fill_rect(4 * yarn, 0, 2, sheet_height)
  }

  pen.canvas
}
