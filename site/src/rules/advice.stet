// What to put back on a casting that's in several pieces.
import ./casting { Casting, with_one_back }
import ./extra_lemmas { cup_is_held, feed_is_held }
import ./extras { Extra }
import ./feed_lemmas { stays_fed }
import ./join_lemmas { fed_wax_is_one_piece }
import ./pieces { find_pieces }

pub table Advice | names_feeds: Bool | names_cup: Bool | words: Str {
  feeds          | true              | false           | "put their feeds back"
  cup            | false             | true            | "put the cup back"
  feeds_and_cup  | true              | true            | "put their feeds and the cup back"
}

pub fn advice_for(casting: Casting) -> Advice {
  with_feeds = casting.cells_with(extra => extra.is_a(:feed, casting.mold))
  (_, pieces) = find_pieces(with_feeds, casting.mold.drawn)
  if pieces == 1 { :feeds } else if with_feeds == casting.cells { :cup } else { :feeds_and_cup }
}

// Once all that the advice names is on, as well as what was on before, the ornament is one piece.
pub proof fn advice_leaves_one_piece(before: Casting, after: Casting) {
  require identical(after.mold, before.mold) and before.count_pieces() > 1

  spec advice = advice_for(before)

  require every extra: Extra {
    is_named = if extra == :cup {
      advice.names_cup
    } else {
      advice.names_feeds and extra.is_a(:feed, before.mold)
    }

    after.extras().has(extra) == (before.extras().has(extra) or is_named)
  }

  claim after.count_pieces() == 1

  if advice == :feeds {
    prove after.cells == before.cells_with(extra => extra.is_a(:feed, before.mold))
  } else {
    stays_fed(after.mold.layout.cells, after.cells)
    fed_wax_is_one_piece(after.cells, after.mold.drawn)
  }
}

// The advice can always be followed: a feed is never refused, and nor is the cup after the feeds.
pub proof fn feed_is_never_refused(casting: Casting, number: Int) {
  require Extra.channel(number).is_a(:feed, casting.mold)
  claim with_one_back(casting, :channel(number)).1

  feed_is_held(casting.mold, casting.cells_with(extra => extra == :channel(number)), number)
}

pub proof fn cup_goes_back_after_the_feeds(casting: Casting) {
  require casting.count_pieces() > 0
  require every extra: Extra {
    if extra.is_a(:feed, casting.mold) { casting.extras().has(extra) }
  }

  claim with_one_back(casting, :cup).1

  restored = casting.cells_with(extra => extra == :cup)
  stays_fed(casting.mold.layout.cells, restored)
  cup_is_held(restored, casting.mold.drawn)
}
