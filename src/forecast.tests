import ./helpers { at, banner, layout_of, mixed_layout, plain, poster, tile }

const alphabet = "abcdefghijklmnopqrstuvwxyz"

fn Forecast.letters(self, page: Layout, time: Duration) -> Text {
  @cards(page, at(time)).map(card => card.title).join("")
}

// The last press is at 1 s.
fn holding(direction: Direction, repeat: Duration) -> Forecast {
  var forecast = Forecast.new()
  for left in reverse 0..3 { forecast.note_move(direction, at(1s - repeat * left)) }
  forecast
}

test "at rest, what's visible comes first, then each neighbor, then a screenful onward" {
  var page = layout_of(2, 1, "12 abcdefghij 34 56"), forecast = Forecast.new()
  page.set_focus(tile(1, 4))
  expect forecast.letters(page, 0s) == "efg34d12h"
  forecast.note_move(:left, at(0s))
  expect forecast.letters(page, 1s) == "efdg3412c"
}

test "a held button looks a second ahead, and not behind" {
  var page = layout_of(2, 1, "{alphabet} 12")
  page.set_focus(tile(0, 10))
  expect holding(:right, 200ms).letters(page, 1s) == "mnopqrslk"
  expect holding(:right, 100ms).letters(page, 1s) == "nopqrstuvwxymlk"
  expect holding(:left, 200ms).letters(page, 1s) == "ijhgfedkl"
}

test "the rows that stay on screen aren't put off while one row flies by" {
  expect holding(:right, 200ms).letters(layout_of(2, 2, "{alphabet} 12"), 1s) == "12cdefghiba"

  // At the end of the page, there are rows above the focus too.
  var page = layout_of(2, 3, "789 123 {alphabet} 456")
  page.set_focus(tile(2, 10))
  expect holding(:left, 200ms).letters(page, 1s) == "1245ijhgfedkl"
}

test "no row stands still while up or down is held" {
  var page = layout_of(1, 2, "a b c d e f g h i j")
  page.set_focus(tile(4, 0))
  expect holding(:down, 250ms).letters(page, 1s) == "ghijfe"
  expect holding(:up, 250ms).letters(page, 1s) == "cdbaef"
}

test "holding down looks at each row where it was left" {
  var page = layout_of(1, 1, "a bB c d e f g h")
  page.set_focus(tile(1, 1))
  page.set_focus(tile(0, 0))
  expect holding(:down, 250ms).letters(page, 1s) == "Bcdefa"
}

test "a slow network aims further ahead" {
  page = layout_of(2, 1, alphabet)
  var forecast = holding(:right, 100ms)
  forecast.note_unfinished(10ms)
  expect forecast.letters(page, 1s).starts_with("de")
  forecast.note_unfinished(1700ms)
  expect forecast.letters(page, 1s).starts_with("hi")
}

test "letting go, turning or jumping ends the flight" {
  page = layout_of(2, 1, alphabet)
  var forecast = holding(:right, 100ms)
  expect forecast.moving_until(at(1299ms)) == at(1300ms)
  expect forecast.moving_until(at(1300ms)) is none and forecast.letters(page, 1300ms) == "abcd"

  forecast.note_move(each(some(Direction.left), none), at(1100ms))
  expect forecast.letters(page, 1100ms) == "ab"
  expect forecast.letters(page, 1400ms).starts_with("abc")
}

test "presses with no time between them look only so far" {
  expect holding(:right, 0ms).likely_views(layout_of(2, 1, alphabet), at(1s)).size == 47
}

test "a row flies by after two presses along it that are less than 300 ms apart" {
  (first, second, gap) = (each(Direction.all), each(Direction.all), each(0ms, 299ms, 300ms))
  var forecast = Forecast.new()
  forecast.note_move(first, at(0ms))
  forecast.note_move(second, at(gap))
  expect forecast.is_flying_along_row(at(gap + 299ms))
    == (first == second and first is :left | :right and gap < 300ms)
  expect not forecast.is_flying_along_row(at(gap + 300ms))
}

test "a screenful goes by the focused row's columns, or by the rows' heights" {
  expect Forecast.new().letters(mixed_layout(2, [poster], alphabet), 0s) == "abcdefgh"

  low = plain(1)
  var page = mixed_layout(2, [low, low, low, banner, banner, banner], "a b c d e f")
  page.set_focus(tile(3, 0))
  expect holding(:down, 100ms).letters(page, 2s) == "dec"
  expect holding(:up, 100ms).letters(page, 2s) == "dceb"
}
