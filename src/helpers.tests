import ./artwork { Card, Count, Dimensions, File, Format, Picture, Shape }
import ./layout { Layout, Tile }

// A small picture takes 4 bytes, and a sharp one 16.
pub const tiny = Format {
  name: none,
  small: Dimensions { width: 1, height: 1 },
  sharp: Dimensions { width: 2, height: 2 },
}

pub fn plain(columns: Count) -> Shape { Shape { columns, height: 1, format: tiny } }
pub fn shape_of(text: Str) -> Shape { Shape.read(text) else panic("it's written as for --shape") }

// A banner's pictures take 8 and 32 bytes, and a poster's 4 and 8.
pub const banner = shape_of("banner:1:2:2x1:4x2")
pub const poster = shape_of("poster:4:2:1x1:1x2")

pub fn in_shape(picture: Picture, shape: Shape) -> Picture {
  Picture { ..picture, card: Card { title: picture.card.title, format: shape.format } }
}

pub fn at(time: Duration) -> MonotonicTime { MonotonicTime.distant_past() + time }
pub fn card_of(title: Str) -> Card { Card { title, format: tiny } }
pub fn small(title: Str) -> Picture { Picture { card: card_of(title), quality: :small } }
pub fn sharp(title: Str) -> Picture { Picture { card: card_of(title), quality: :sharp } }
pub fn small_file(title: Str) -> File { File { title, quality: :small } }
pub fn sharp_file(title: Str) -> File { File { title, quality: :sharp } }
pub fn tile(row: Size, column: Size) -> Tile { Tile { row, column } }

// Makes a title of each letter.
pub fn titles(letters: Str) -> List<Text> { letters.char_list().map(letter => "{letter}") }

// Makes a layout with a word for each row, and a letter for each title.
pub fn layout_of(columns: Count, rows: Count, words: Str) -> Layout {
  mixed_layout(rows, words.words().map(_ => plain(columns)), words)
}

// The same, with a shape for each row.
pub fn mixed_layout(rows: Count, shapes: [Shape], words: Str) -> Layout {
  var page = Layout.new(rows)
  for index, word in words.words().list() {
    page.set_row(index, shapes[index], titles(word)) catch _ {
      panic("the rows are added in order")
    }
  }

  page
}
