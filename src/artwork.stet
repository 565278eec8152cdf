// The pictures that a title has, and how much memory each takes.

pub type Quality = small | sharp
pub data Picture { card: Card, quality: Quality }

// A title in one shape. It's predicted, painted and freed apart from the title's other shapes.
pub data Card { title: Text, format: Format }

// What the server has. One file serves all of a title's shapes.
pub data File { title: Text, quality: Quality }

// What a row's tiles are like. `height` is in plain rows.
pub data Shape { columns: Count, height: Count, format: Format }
pub type Count = u16 where it >= 1

pub data Dimensions { width: Side, height: Side }
pub type Side = u16 where it >= 1

// What a shape's pictures are called, which is nothing for the plain one. The helper scales each
// picture to its quality's dimensions, so its cost is known beforehand.
pub data Format { name: Text?, small: Dimensions, sharp: Dimensions }

pub fn Format.of(self, quality: Quality) -> Dimensions {
  match quality {
    :small => @small
    :sharp => @sharp
  }
}

pub fn Picture.file(self) -> File { File { title: @card.title, quality: @quality } }

pub fn File.picture(self, format: Format) -> Picture {
  Picture { card: Card { title: @title, format }, quality: @quality }
}

pub fn Picture.dimensions(self) -> Dimensions { @card.format.of(@quality) }
pub fn Picture.bytes(self) -> Size { @dimensions().bytes() }

// This is `small` or `sharp`, with `:NAME` after it unless the shape is plain.
pub fn Picture.label(self) -> Text {
  name = @card.format.name else return @quality.name
  "{@quality.name}:{name}"
}

// A pixel has a byte each for red, green, blue and alpha.
pub fn Dimensions.bytes(self) -> Size { Int(@width) * Int(@height) * 4 }

pub Dimensions is Shown {
  fn text(self) -> Text { "{@width}x{@height}" }
}

pub Dimensions is FromText {
  misfit = "must be a width and a height, as in 320x180"

  fn read(text: Str) -> Dimensions? {
    (width, height) = text.cut('x')
    Dimensions { width: try side(width), height: try side(try height) }
  }
}

fn side(digits: Str) -> Side? { Side.of(try digits.parse_digits(10)) }

pub Shape is Shown {
  fn text(self) -> Text {
    "{@format.name else ""}:{@columns}:{@height}:{@format.small}:{@format.sharp}"
  }
}

pub Shape is FromText {
  misfit = "must be NAME:COLUMNS:HEIGHT:SMALL:SHARP, as in banner:1:2:160x45:1280x360"

  fn read(text: Str) -> Shape? {
    [name, columns, height, small, sharp] = text.split(':').list() else return none
    if name.is_empty() or not name.bytes.all(letter => letter is 'a'..='z') { return none }

    Shape {
      columns: try count(columns),
      height: try count(height),
      format: Format { name, small: try Dimensions.read(small), sharp: try Dimensions.read(sharp) },
    }
  }
}

fn count(digits: Str) -> Count? { Count.of(try digits.parse_digits(10)) }
