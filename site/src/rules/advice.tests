import random
import ../wax/generators { brush_mold }

// This does as a visitor would: the feeds one at a time in any order, and then the cup.
test "following the advice leaves one piece, and none of it is refused or needless" (seed: u32) {
  var casting = Casting(brush_mold(seed)), rng = random.new(seed)
  var feeds = casting.extras().keys().filter(extra => {
    extra is :channel(number) and casting.mold.layout.channels[number].kind == :feed
  })

  rng.shuffle(edit feeds)
  for share in [0.0, 0.1, 0.5, 1.0] {
    chosen =
      casting.extras().keys().filter(extra => rng.chance(if extra == :cup { 0.7 } else { share }))
    casting.clip(Set.of(chosen))
    if casting.count_pieces() == 1 { continue }
    advice = advice_for(casting)
    missing = feeds.filter(feed => not casting.extras().has(feed))
    expect advice.names_feeds == not missing.is_empty()
    for feed in missing { expect casting.put_back_one(feed) }
    if advice.names_cup {
      expect casting.count_pieces() > 1 and casting.put_back_one(:cup)
    }

    expect casting.count_pieces() == 1
  }
}
