import ./grid { cell_at }
import ./helpers { sketch }
import ./passages { WaxCell }

fn feeds_for(drawn: [WaxCell]) -> List<Channel> {
  var layout = Layout(drawn)
  add_feeds(edit layout)
  layout.channels
}

fn ends(feeds: [Channel]) -> List<(Cell, Cell)> {
  feeds.map(feed => (feed.route[0], feed.route[feed.route.size - 1]))
}

expect feeds_for([]).is_empty()

test "a piece gets one feed, from the middle of its top to the cup" {
  feeds = feeds_for(sketch(60, 40, ["#####", "#...#"]))
  expect ends(feeds) == [(cell_at(62, 40), spout)]
}

test "a piece inside a ring is fed through the ring" {
  feeds = feeds_for(sketch(60, 40, ["#####", "#...#", "#.#.#", "#...#", "#####"]))
  expect ends(feeds) == [(cell_at(62, 40), spout), (cell_at(62, 42), cell_at(62, 40))]
}

test "pieces that only meet at a corner each need a feed" {
  expect feeds_for(sketch(62, 40, ["#.", ".#"])).size == 2
}

test "a piece with two tops needs only one feed" {
  expect feeds_for(sketch(30, 40, ["#...#", "#####"])).size == 1
}
