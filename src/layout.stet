// The rows of titles, where the focus is, and so which tiles are in view.
//
// The focused tile stays at the top left of the screen while the rows scroll under it, except that
// the view never scrolls past the end of a row or of the page. Each row remembers its own column.
// Rows are stacked by their heights, and one that's partly on the screen is in view.
import ./artwork { Card, Count, Shape }

pub data Tile { row: Size, column: Size }

pub table Direction | rows: Int | columns: Int {
  right             | 0         | 1
  down              | 1         | 0
  left              | 0         | -1
  up                | -1        | 0
}

pub fn Direction.is_opposite(self, other: Direction) -> Bool {
  @rows == -other.rows and @columns == -other.columns
}

pub table Refusal | message: LogLine {
  no_such_row     | "there's no such row"
  no_such_tile    | "there's no such tile"
  skipped_row     | "a new row has to come right after the last one"
}

// The distance of a card that's in no row.
pub const nowhere = Int.max_value()

type Row { shape: Shape, titles: List<Text>, focused_column: Size = 0 }

// Each title's tiles, so that its distance can be found without searching the rows.
type Places = Map<Text, List<Tile>>

pub type Layout {
  pub readonly screen_height: Count,
  rows: List<Row> = [],
  focused_row: Size = 0,
  rows_in_view: (Size, Size) = (0, 0),  // kept, since every distance needs them
  places: Places = Map(),
}
  claim lists_every_tile(@places, @rows) and lists_only_tiles(@places, @rows)
  claim has_no_empty_list(@places)
  claim @focused_row < max(@rows.size, 1)
  claim every row in @rows { row.focused_column < max(row.titles.size, 1) }
  claim @rows_in_view == row_window(@rows, @focused_row, @screen_height)

spec fn lists_every_tile(places: Places, rows: [Row]) -> Bool {
  every index, row in rows {
    every column, title in row.titles { is_listed(places, title, Tile { row: index, column }) }
  }
}

spec fn lists_only_tiles(places: Places, rows: [Row]) -> Bool {
  every title: Text, tile: Tile {
    if is_listed(places, title, tile) {
      rows.get(tile.row) is some(row) and row.titles.get(tile.column) == title
    }
  }
}

spec fn has_no_empty_list(places: Places) -> Bool {
  every _, tiles in places { not tiles.is_empty() }
}

pub fn Layout.new(screen_height: Count) -> Layout { Layout { screen_height } }

// Moves a position by some steps, and stops at either end of `count` items.
fn moved(position: Size, steps: Int, count: Size) -> Size {
  (position + steps).clamp(0, max(count - 1, 0))
}

// Returns the range of the `count` items that's in a window, when the focus is on one of them.
fn window(focus: Size, count: Size, window_size: Count) -> (Size, Size) {
  claim result.0 <= result.1 <= count
  claim result.1 - result.0 == min(count, Int(window_size))
  claim if focus < count { result.0 <= focus < result.1 }

  end = min(focus + Int(window_size), count)
  (max(end - Int(window_size), 0), end)
}

// How far down the page a row begins.
spec fn top_of(rows: [Row], index: Int) -> Int {
  claim result >= 0
  claim every above in 0..index {
    if index <= rows.size { top_of(rows, above) < result }
  }

  row = rows.get(index - 1) else return 0
  top_of(rows, index - 1) + row.shape.height
}

// The screen's top is the focused row's, except that it stops at the end of the page.
spec fn is_on_screen(rows: [Row], index: Int, focus: Int, screen_height: Int) -> Bool {
  top = max(min(top_of(rows, focus), top_of(rows, rows.size) - screen_height), 0)
  top < top_of(rows, index + 1) and top_of(rows, index) < top + screen_height
}

// Returns the range of the rows that are on the screen, when the focus is on one of them.
fn row_window(rows: [Row], focus: Size, screen_height: Count) -> (Size, Size) {
  require focus <= rows.size

  claim result.0 <= result.1 <= rows.size and result.1 - result.0 <= screen_height
  claim every index in 0..rows.size {
    (result.0 <= index < result.1) == is_on_screen(rows, index, focus, screen_height)
  }

  var first = focus, end = focus, height = 0
  while height < screen_height and end < rows.size {
    invariant focus <= end <= rows.size and height == top_of(rows, end) - top_of(rows, focus)
    invariant end - focus <= min(height, Int(screen_height))
    invariant end == focus or top_of(rows, end - 1) - top_of(rows, focus) < screen_height

    height += rows[end].shape.height
    end += 1
  }

  while height < screen_height and first > 0 {
    invariant 0 <= first <= focus and height == top_of(rows, end) - top_of(rows, first)
    invariant first == focus
      or (end == rows.size and top_of(rows, end) - top_of(rows, first + 1) < screen_height)

    first -= 1
    height += rows[first].shape.height
  }

  (first, end)
}

// Replaces a row's shape and titles, or adds a row at the bottom.
pub fn Layout.set_row(edit self, index: Size, shape: Shape, take titles: List<Text>) {
  claim fails == (index > old @rows.size)
  claim if fails { identical(self, old self) }
  claim if succeeds {
    every tile: Tile, card: Card {
      (@card_at(tile) == card)
        == if tile.row == index {
          (old titles).get(tile.column) == card.title and card.format == shape.format
        } else {
          (old self).card_at(tile) == card
        }
    }
  }

  if index > @rows.size { fail Refusal.skipped_row }
  if index == @rows.size { @rows.push(Row { shape, titles: [] }) }

  remove_places(edit @places, index, @rows[index].titles)
  focused_column = moved(@rows[index].focused_column, 0, titles.size)
  @rows[index] = Row { shape, titles, focused_column }
  add_places(edit @places, index, @rows[index].titles)
  @rows_in_view = row_window(@rows, @focused_row, @screen_height)
}

// Removes a row, so that those below it move up. The focus stays on its row if that's still there.
pub fn Layout.remove_row(edit self, index: Size) {
  claim fails == (index >= old @rows.size)
  claim if fails { identical(self, old self) } else { @rows == (old @rows).without(index) }

  if index >= @rows.size { fail Refusal.no_such_row }

  @rows.remove(index)
  @focused_row = moved(@focused_row, if index < @focused_row { -1 } else { 0 }, @rows.size)
  @places.clear()
  for row in 0..@rows.size { add_places(edit @places, row, @rows[row].titles) }
  @rows_in_view = row_window(@rows, @focused_row, @screen_height)
}

spec fn is_listed(places: Places, title: Text, tile: Tile) -> Bool {
  places.get(title) is some(tiles) and tiles.has(tile)
}

fn add_places(edit places: Places, row: Size, titles: [Text]) {
  claim every column, title in titles { is_listed(places, title, Tile { row, column }) }
  claim every title: Text, tile: Tile {
    is_listed(places, title, tile)
      == (is_listed(old places, title, tile)
        or (tile.row == row and titles.get(tile.column) == title))
  }

  claim if has_no_empty_list(old places) { has_no_empty_list(places) }

  for column, title in titles {
    invariant every done in 0..column {
      is_listed(places, titles[done], Tile { row, column: done })
    }

    invariant every other: Text, tile: Tile {
      is_listed(places, other, tile)
        == (is_listed(old places, other, tile)
          or (tile.row == row and tile.column < column and titles[tile.column] == other))
    }

    invariant if has_no_empty_list(old places) { has_no_empty_list(places) }

    places.get_or_insert(title, []).push(Tile { row, column })
  }
}

fn remove_places(edit places: Places, row: Size, titles: [Text]) {
  claim every title: Text, tile: Tile {
    is_listed(places, title, tile)
      == (is_listed(old places, title, tile) and not (tile.row == row and titles.has(title)))
  }

  claim if has_no_empty_list(old places) { has_no_empty_list(places) }

  distinct = Set.of(titles)
  for title in distinct {
    invariant every other: Text, tile: Tile {
      is_listed(places, other, tile)
        == (is_listed(old places, other, tile)
          and not (tile.row == row and distinct.has(other) and not _rest.has(other)))
    }

    edit tiles = places[title]
    tiles.retain(tile => tile.row != row)
    if tiles.is_empty() { places.swap_remove(title) }
  }
}

pub fn Layout.focus(self) -> Tile { @focus_after(:right, 0) }

// Returns where the focus would be after some presses in one direction.
pub fn Layout.focus_after(self, direction: Direction, presses: Size) -> Tile {
  index = moved(@focused_row, direction.rows * presses, @rows.size)
  row = @rows.get(index) else return Tile { row: 0, column: 0 }
  column = moved(row.focused_column, direction.columns * presses, row.titles.size)
  Tile { row: index, column }
}

// Returns how many presses in one direction would scroll by a screenful.
pub fn Layout.screenful(self, direction: Direction) -> Size {
  claim result >= 1

  row = @rows.get(@focused_row) else return 1
  if direction is :left | :right { return row.shape.columns }

  // A press scrolls by the height of the upper of the two rows that it moves between.
  var presses: Size = 0, height = 0
  while height < @screen_height {
    upper = @focus_after(direction, if direction is :up { presses + 1 } else { presses }).row
    height += @rows[upper].shape.height
    presses += 1
  }

  presses
}

// An empty row can have the focus too, at column 0.
pub fn Layout.set_focus(edit self, tile: Tile) {
  claim if fails { identical(self, old self) } else { @focus() == tile }
  claim if (old self).card_at(tile) is not none { succeeds }
  claim every other: Tile { @card_at(other) == (old self).card_at(other) }

  edit row = @rows.get(tile.row) else fail Refusal.no_such_row
  if tile.column >= max(row.titles.size, 1) { fail Refusal.no_such_tile }

  row.focused_column = tile.column
  @focused_row = tile.row
  @rows_in_view = row_window(@rows, @focused_row, @screen_height)
}

pub fn Layout.card_at(self, tile: Tile) -> Card? {
  row = try @rows.get(tile.row)
  Card { title: try row.titles.get(tile.column), format: row.shape.format }
}

// How many rows and columns have to scroll before a tile is in view. This says it from README.md,
// apart from `window` and `gap`, so that a slip in those can't change both. `row_window` has its
// own claim that it finds the right rows.
pub spec fn Layout.scroll_to(self, tile: Tile) -> Int {
  row = @rows.get(tile.row) else return nowhere
  left = max(min(row.focused_column, row.titles.size - row.shape.columns), 0)
  steps_to(tile.row, @rows_in_view.0, @rows_in_view.1 - 1)
    + steps_to(tile.column, left, left + row.shape.columns - 1)
}

spec fn steps_to(position: Int, first: Int, last: Int) -> Int {
  max(first - position, 0) + max(position - last, 0)
}

// Whether the tile is in view, and has this title and shape.
pub spec fn Layout.shows(self, tile: Tile, card: Card) -> Bool {
  @card_at(tile) == card and @scroll_to(tile) == 0
}

pub spec fn Layout.has_only(self, shapes: [Shape]) -> Bool {
  every row in @rows { shapes.has(row.shape) }
}

// Whether no row's visible tiles can take more than this for their small pictures.
pub spec fn Layout.has_rows_within(self, bytes: Int) -> Bool {
  bytes >= 0 and every row in @rows { row.shape.columns * row.shape.format.small.bytes() <= bytes }
}

pub spec fn small_bytes(tiles: [(Tile, Card)]) -> Int {
  tiles.sum(((_, card)) => card.format.small.bytes())
}

// Returns the tiles that are in view, each with its card, in reading order.
pub fn Layout.view(self) -> List<(Tile, Card)> {
  claim never panics
  claim terminates
  claim result.size <= @screen_height * u16.max_value()
  claim every bytes: Int {
    if @has_rows_within(bytes) { small_bytes(result) <= @screen_height * bytes }
  }

  claim every (tile, card) in result { @shows(tile, card) }
  claim every tile: Tile, card: Card {
    if @shows(tile, card) { result.has((tile, card)) }
  }

  @view_from(@focus())
}

// Returns what would be in view if the focus were on this tile.
pub fn Layout.view_from(self, focus: Tile) -> List<(Tile, Card)> {
  claim result.size <= @screen_height * u16.max_value()
  claim every bytes: Int {
    if @has_rows_within(bytes) { small_bytes(result) <= @screen_height * bytes }
  }

  claim if focus == @focus() {
    every (tile, card) in result { @shows(tile, card) }
  }

  claim if focus == @focus() {
    every tile: Tile, card: Card {
      if @shows(tile, card) { result.has((tile, card)) }
    }
  }

  var tiles = List<(Tile, Card)>()
  (top, bottom) = row_window(@rows, focus.row, @screen_height)
  for index in top..bottom {
    invariant tiles.size <= (index - top) * u16.max_value()
    invariant every bytes: Int {
      if @has_rows_within(bytes) { small_bytes(tiles) <= (index - top) * bytes }
    }

    invariant every tile: Tile, card: Card {
      if focus == @focus() and @shows(tile, card) and tile.row < index { tiles.has((tile, card)) }
    }

    row = @rows[index]
    (first, end) = @column_window(index, focus)
    tiles.reserve(end - first)
    spec above = small_bytes(tiles)
    for column in first..end {
      invariant tiles.size <= (index - top) * u16.max_value() + column - first
      invariant small_bytes(tiles) == above + (column - first) * row.shape.format.small.bytes()

      tiles.push(
        (Tile { row: index, column }, Card { title: row.titles[column], format: row.shape.format })
      )
    }
  }

  tiles
}

fn Layout.column_window(self, index: Size, focus: Tile) -> (Size, Size) {
  require index < @rows.size

  row = @rows[index]
  focused_column = if index == focus.row { focus.column } else { row.focused_column }
  window(focused_column, row.titles.size, row.shape.columns)
}

// Returns the cards of the tiles that are in the view from `to` and not from `from`, in reading
// order.
pub fn Layout.coming_into_view(self, from: Tile, to: Tile) -> List<Card> {
  var cards = List<Card>()
  rows_before = row_window(@rows, from.row, @screen_height)
  (top, bottom) = row_window(@rows, to.row, @screen_height)
  for index in top..bottom {
    row = @rows[index]
    columns_before = @column_window(index, from)
    (first, end) = @column_window(index, to)
    for column in first..end {
      if gap(index, rows_before) + gap(column, columns_before) > 0 {
        cards.push(Card { title: row.titles[column], format: row.shape.format })
      }
    }
  }

  cards
}

pub fn Layout.has_title(self, title: Str) -> Bool {
  claim result == any tile: Tile { @card_at(tile)?.title == title }

  prove if @places.get(title) is some(tiles) {
    is_listed(@places, title, tiles[0]) and @card_at(tiles[0])?.title == title
  }

  @places.has(title)
}

pub fn Layout.has(self, card: Card) -> Bool {
  claim result == any tile: Tile { @card_at(tile) == card }

  tiles = @places.get(card.title) else return false
  tiles.any(tile => @rows[tile.row].shape.format == card.format)
}

// Returns how many rows and columns have to scroll before the card's nearest tile is in view.
pub fn Layout.distance(self, card: Card) -> Int {
  claim never panics
  claim result >= 0

  // It's the distance of one of the card's tiles, and no other is nearer.
  claim every tile: Tile {
    if @card_at(tile) == card { result <= @scroll_to(tile) }
  }

  claim result == nowhere
    or any tile: Tile { @card_at(tile) == card and result == @scroll_to(tile) }

  // It's 0 for the cards that are in view, and for no others.
  claim every (_, visible) in @view() {
    if visible == card { result == 0 }
  }

  claim if result == 0 {
    any (_, visible) in @view() { visible == card }
  }

  tiles = @places.get(card.title) else return nowhere
  var nearest = nowhere
  for done, tile in tiles {
    invariant every other in tiles[..done] {
      if @card_at(other) == card { nearest <= @scroll_to(other) }
    }

    if @rows[tile.row].shape.format == card.format { nearest = min(nearest, @distance_to(tile)) }
  }

  nearest
}

fn Layout.distance_to(self, tile: Tile) -> Int {
  require tile.row < @rows.size

  claim if @card_at(tile) is not none { result == @scroll_to(tile) }

  row = @rows[tile.row]
  gap(tile.row, @rows_in_view)
    + gap(tile.column, window(row.focused_column, row.titles.size, row.shape.columns))
}

fn gap(position: Size, range: (Size, Size)) -> Int {
  (first, end) = range
  if position < first { first - position } else { max(position - end + 1, 0) }
}
