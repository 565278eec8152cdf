import ./helpers { at, banner, layout_of, plain, sharp, small, tile, titles }

fn holding(pictures: [Picture]) -> Cache {
  var cache = Cache.new(1000)
  for picture in pictures { cache.add(picture) }
  cache
}

fn paint(row: Size, column: Size, picture: Picture) -> Paint {
  Paint { tile: tile(row, column), picture }
}

test "each of a title's visible tiles is painted once with each quality" {
  page = layout_of(2, 2, "aba ca")
  var screen = Screen.new()
  expect screen.follow(page, at(0ms)) == []
  expect screen.repaint(page, holding([small("a")]), at(1ms))
    == [paint(0, 0, small("a")), paint(1, 1, small("a"))]
  expect screen.repaint(page, holding([small("a")]), at(2ms)) == []
  expect screen.repaint(page, holding([small("a"), sharp("a")]), at(3ms))
    == [paint(0, 0, sharp("a")), paint(1, 1, sharp("a"))]
}

test "a painted tile is cleared when it gets another title, or leaves the view" {
  var page = layout_of(2, 1, "abc"), screen = Screen.new()
  cache = holding([small("a"), small("b")])
  _ = screen.follow(page, at(0ms))
  _ = screen.repaint(page, cache, at(0ms))

  page.set_row(0, plain(2), titles("axb"))
  expect screen.follow(page, at(1ms)) == [tile(0, 1)]
  expect screen.repaint(page, cache, at(1ms)) == []

  page.set_focus(tile(0, 1))
  expect screen.follow(page, at(2ms)) == [tile(0, 0)]
  expect screen.repaint(page, cache, at(2ms)) == [paint(0, 2, small("b"))]
}

test "a tile is blank until it's painted, it leaves the view or the count is read" {
  var page = layout_of(3, 1, "abcd"), screen = Screen.new()
  _ = screen.follow(page, at(0ms))
  _ = screen.repaint(page, holding([small("b")]), at(10ms))
  page.set_focus(tile(0, 1))
  _ = screen.follow(page, at(100ms))
  _ = screen.repaint(page, holding([small("b"), small("c")]), at(300ms))

  // That's 100 ms for a, 10 for b, 300 for c, and 900 so far for d.
  expect screen.blanks(at(1s)) == Blanks { shown: 4, late: 3, total: 1310ms, longest: 900ms }
}

test "a tile that changes shape is cleared and counted, and doesn't get the old shape's picture" {
  var page = layout_of(1, 2, "a"), screen = Screen.new()
  cache = holding([small("a")])
  _ = screen.follow(page, at(0ms))
  _ = screen.repaint(page, cache, at(0ms))

  page.set_row(0, banner, titles("a"))
  expect screen.follow(page, at(1s)) == [tile(0, 0)] and screen.repaint(page, cache, at(1s)) == []
  expect screen.blanks(at(3s)) == Blanks { shown: 2, late: 1, total: 2s, longest: 2s }
}
