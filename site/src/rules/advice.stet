// What to put back on a casting that's in several pieces.
import ./casting { Casting, Extra }
import ./mold { Mold }

pub table Advice | names_feeds: Bool | names_cup: Bool | words: Str {
  feeds          | true              | false           | "leave their feeds on"
}

pub fn advice_for(casting: Casting) -> Advice { :feeds }

spec fn is_feed(mold: Mold, extra: Extra) -> Bool {
  extra is :channel(number)
    and 0 <= number < mold.layout.channels.size
    and mold.layout.channels[number].kind == :feed
}

// Once all that the advice names is on, as well as what was on before, the ornament is one piece.
pub proof fn advice_leaves_one_piece(before: Casting, after: Casting) {
  require identical(after.mold, before.mold) and before.count_pieces() > 1

  spec advice = advice_for(before)

  require every extra: Extra {
    is_named = if extra == :cup {
      advice.names_cup
    } else {
      advice.names_feeds and is_feed(before.mold, extra)
    }

    after.extras().has(extra) == (before.extras().has(extra) or is_named)
  }

  claim after.count_pieces() == 1
}
