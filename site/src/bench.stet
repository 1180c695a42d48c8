// The job in hand, and the clipping of its casting.
import ./job { Job }
import ./rules/casting { Extra }
import ./wax/design { Design }

const falling_ms = 1100.0

pub var job: Job? = none

// The last job, while the visitor is back at the wax.
var shelved: Job? = none

// How far each extra that has just come off has fallen, from 0 to 1.
pub var scraps = Map<Extra, F64>()

pub var is_on_show = false

// Whether an extra has been refused, since the casting last changed or came to the clippers.
pub var has_refused = false

pub live extras = @job?.casting.extras() else Set()

pub fn start_on(take next: Job) {
  @job = next
  @shelved = none
  @scraps = Map()
  @is_on_show = false
  @has_refused = false
}

pub fn clear() { @job = none }

pub fn shelve() { @shelved = @job.take() }

pub fn has_shelved(design: Design) -> Bool { @shelved is some(last) and last.design == design }

pub fn unshelve(design: Design) {
  // The job comes back just as it was left, and only for its own design.
  claim if old @shelved is some(last) and last.design == design {
    identical(@job, old @shelved)
  } else {
    identical(@job, old @job)
  }

  if has_shelved(design) and @shelved.take() is some(last) { start_on(last) }
}

pub fn clip(chosen: Set<Extra>) {
  before = copy @extras
  if edit @job is some(job) { job.clip(chosen) }
  @has_refused = false
  if Window.matches_media("(prefers-reduced-motion: reduce)") { return }
  for extra in before {
    if not @extras.has(extra) { @scraps[extra] = 0.0 }
  }
}

pub fn clip_all() { clip(@extras) }

pub fn put_back() {
  if edit @job is some(job) { job.put_back() }
  @has_refused = false
  @scraps = Map()
}

pub fn put_back_one(extra: Extra) {
  if edit @job is some(job) { @has_refused = not job.put_back_one(extra) }
  if not @has_refused { @scraps.retain((scrap, _) => scrap != extra) }
}

pub fn set_on_show(is_shown: Bool) {
  @is_on_show = is_shown
  @has_refused = false
}

pub fn set_title(words: Str) {
  if edit @job is some(job) { job.title = words }
}

task drop_scraps {
  run while not @scraps.is_empty()

  var last_frame = await Window.next_frame()
  loop {
    now = await Window.next_frame()
    for _, edit fallen in @scraps { fallen += (now - last_frame) / falling_ms }
    @scraps.retain((_, fallen) => fallen < 1.0)
    last_frame = now
  }
}
