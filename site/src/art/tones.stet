// The flat colors of what's sketched and not shaded.
import ../rules/layout { ChannelKind }

pub data Tones { dark: Text, body: Text, light: Text }

pub const soft_wax = Tones { dark: "#b5843f", body: "#eccb86", light: "#fdf0c6" }

pub table tones_of(kind: ChannelKind) -> Tones {
  :feed => Tones { dark: "#8c2a1a", body: "#e2573a", light: "#f79a7c" }
  :vent => Tones { dark: "#22646e", body: "#56bcc6", light: "#b5eef0" }
}

// The cup lets the bronze in, as a feed does.
pub const cup_tones = tones_of(:feed)
