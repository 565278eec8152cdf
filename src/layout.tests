import ./helpers { banner, card_of, layout_of, mixed_layout, plain, poster, tile, titles }

fn Layout.letters(self) -> Text { @view().map(((_, card)) => card.title).join("") }

fn Layout.press(edit self, direction: Direction, presses: Size = 1) {
  @set_focus(@focus_after(direction, presses))
}

test "the focused row scrolls, and stops at its ends" {
  var page = layout_of(3, 2, "abcdef ghij klm")
  expect page.letters() == "abcghi"
  page.press(:right, 2)
  expect page.letters() == "cdeghi"
  page.press(:right, 100)
  expect page.letters() == "defghi" and page.focus() == tile(0, 5)
  page.press(:left, 100)
  expect page.letters() == "abcghi" and page.focus() == tile(0, 0)
}

test "each row remembers its column" {
  var page = layout_of(3, 2, "abcdef ghij klm")
  page.press(:right, 2)
  page.press(:down)
  expect page.letters() == "ghiklm" and page.focus() == tile(1, 0)
  page.press(:down, 5)
  expect page.letters() == "ghiklm" and page.focus() == tile(2, 0)
  page.press(:up, 2)
  expect page.letters() == "cdeghi" and page.focus() == tile(0, 2)
}

test "a row that gets shorter pulls the focus back" {
  var page = layout_of(3, 1, "abcdef")
  page.set_focus(tile(0, 5))
  page.set_row(0, plain(3), titles("xy"))
  expect page.letters() == "xy" and page.focus() == tile(0, 1)
  page.set_row(0, plain(3), [])
  expect page.letters() == "" and page.focus() == tile(0, 0)
}

test "the focus stays on its row when another is removed" {
  var page = layout_of(3, 1, "a b c d")
  page.set_focus(tile(2, 0))
  page.remove_row(0)
  expect page.letters() == "c"
  page.remove_row(1)
  expect page.letters() == "d"
  page.remove_row(1)
  expect page.letters() == "b"
  page.remove_row(0)
  expect page.letters() == "" and page.focus() == tile(0, 0)
}

test "a row or a tile that isn't there is refused" {
  var page = layout_of(3, 1, "ab")
  expect page.set_row(2, plain(3), titles("x")) fails :skipped_row
  expect page.remove_row(1) fails :no_such_row
  expect page.set_focus(tile(1, 0)) fails :no_such_row
  expect page.set_focus(tile(0, 2)) fails :no_such_tile
  expect page.letters() == "ab" and page.focus() == tile(0, 0)
}

test "a title's distance is that of its nearest tile" {
  var page = layout_of(2, 1, "abcdef ghif jkl")
  expect ["a", "b", "c", "f", "g", "l"].map(title => page.distance(card_of(title)))
    == [0, 0, 1, 3, 1, 3]
  page.set_focus(tile(0, 4))
  expect ["a", "d", "f", "i"].map(title => page.distance(card_of(title))) == [4, 1, 0, 2]
  expect page.distance(card_of("z")) == nowhere
}

test "distances follow the rows as they change" {
  var page = layout_of(2, 1, "aba cd ea")
  page.set_row(0, plain(2), titles("xb"))
  expect page.distance(card_of("a")) == 2 and page.distance(card_of("x")) == 0
  page.remove_row(1)
  expect page.distance(card_of("a")) == 1 and not page.has(card_of("c"))
  page.set_row(1, plain(2), [])
  expect not page.has(card_of("a")) and page.has(card_of("b"))
}

test "rows are stacked by their heights, and one that's partly on the screen is in view" {
  var page = mixed_layout(3, [banner, poster, plain(2), poster, banner], "ab cdefg hij k lm")
  for letters in ["acdef", "cdefhi", "hik", "kl", "kl"] {
    expect page.letters() == letters
    page.press(:down)
  }
}

test "each row scrolls by its own columns, and keeps its shape when it moves up" {
  var page = mixed_layout(3, [banner, poster], "abc defghi")
  page.press(:right)
  page.set_focus(tile(1, 5))
  expect page.letters() == "bfghi"
  page.remove_row(0)
  expect page.letters() == "fghi"
  page.set_row(0, plain(2), titles("defghi"))
  expect page.letters() == "hi"
}

test "a distance counts every row as one, and only the tiles of its own shape" {
  page = mixed_layout(2, [poster, banner, banner, plain(2)], "a b ca a")
  expect [poster, banner, plain(2)].map(shape => page.distance(Card {
    title: "a",
    format: shape.format,
  })) == [0, 3, 3]

  expect page.distance(card_of("b")) == nowhere and not page.has(card_of("b"))
}

test "what comes into view is the difference between two views" {
  page = mixed_layout(3, [banner, poster, plain(2), plain(2)], "abcde fghij klmno pqrst")
  (from, to) = (tile(each(0..4), each(0..5)), tile(each(0..4), each(0..5)))
  added = page.view_from(to).filter(entry => not page.view_from(from).has(entry))
  expect page.coming_into_view(from, to) == added.map(((_, card)) => card)
}
