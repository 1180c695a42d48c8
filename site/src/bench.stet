// Work at the clippers: taking extras off the casting, and putting them back.
import ./foundry
import ./rules/extras { Extra }

const falling_ms = 1100.0

// The extras that are on the casting.
pub live extras = if foundry.screen is :clippers(job, _) { job.casting.extras() } else { Set() }

// How far each extra that has just come off has fallen, from 0 to 1.
pub var scraps = Map<Extra, F64>()

pub fn clip(chosen: Set<Extra>) {
  before = copy @extras
  foundry.change_casting(job => {
    job.clip(chosen)
    true
  })

  if Window.matches_media("(prefers-reduced-motion: reduce)") { return }
  for extra in before {
    if not @extras.has(extra) { @scraps[extra] = 0.0 }
  }
}

pub fn clip_all() { clip(@extras) }

pub fn put_back_one(extra: Extra) {
  foundry.change_casting(job => job.put_back_one(extra))
  if @extras.has(extra) { @scraps.retain((scrap, _) => scrap != extra) }
}

pub fn put_back_all() {
  foundry.change_casting(job => {
    job.put_back_all()
    true
  })

  @scraps = Map()
}

task drop_scraps {
  run while not @scraps.is_empty()

  var last_frame = await Window.next_frame()
  loop {
    now = await Window.next_frame()
    for _, edit fallen in @scraps { fallen += (now - last_frame) / falling_ms }
    @scraps.retain((_, fallen) => fallen < 1.0)
    last_frame = now
  }
}

// The way to another casting is always by the board, so none gets the scraps of the one before.
task sweep_up {
  run while foundry.screen is :board(_)

  @scraps = Map()
}
