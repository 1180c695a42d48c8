import ../rules/mold { Mold }
import ./thread { cells_under }

test "each pattern shows both kinds of channel" {
  for pattern in Pattern.all {
    mold = Mold(cells_under(pattern.threads()))
    expect mold.count(:feed) > 0 and mold.count(:vent) > 0
  }
}
