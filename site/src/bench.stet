// The casting that's being clipped.
import ./rules/casting { Casting, Extra }
import ./rules/mold { Mold }

const falling_ms = 1100.0

pub var casting = Casting(Mold([]))

// How far each extra that has just come off has fallen, from 0 to 1.
pub var scraps = Map<Extra, F64>()

pub var is_on_show = false
pub var title = ""

pub live extras = @casting.extras()

pub fn start_on(mold: Mold) {
  @casting = Casting(mold)
  @scraps = Map()
  @is_on_show = false
}

pub fn clip(chosen: Set<Extra>) {
  before = @casting.extras()
  @casting.clip(chosen)
  if Window.matches_media("(prefers-reduced-motion: reduce)") { return }
  for extra in before {
    if not @extras.has(extra) { @scraps[extra] = 0.0 }
  }
}

pub fn clip_all() { clip(@casting.extras()) }

pub fn set_on_show(is_shown: Bool) { @is_on_show = is_shown }

pub fn set_title(words: Str) { @title = words }

task drop_scraps {
  run while not @scraps.is_empty()

  var last_frame = await Window.next_frame()
  loop {
    now = await Window.next_frame()
    for _, edit fallen in @scraps { fallen += (now - last_frame) / falling_ms }
    @scraps.retain((_, fallen) => fallen < 1.0)
    last_frame = now
  }
}
