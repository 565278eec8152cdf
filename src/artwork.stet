// The pictures that a title has, and how much memory each takes.

pub type Quality = small | sharp
pub data Picture { title: Text, quality: Quality }

// What a row's tiles are like. `height` is in plain rows, and the plain shape has no name.
pub data Shape { name: Text?, columns: Count, height: Count, sizes: Sizes }
pub type Count = u16 where it >= 1

pub data Dimensions { width: Side, height: Side }
pub type Side = u16 where it >= 1

// The helper scales each picture to its quality's dimensions, so its cost is known beforehand.
pub data Sizes { small: Dimensions, sharp: Dimensions }

pub fn Sizes.of(self, quality: Quality) -> Dimensions {
  match quality {
    :small => @small
    :sharp => @sharp
  }
}

// A pixel has a byte each for red, green, blue and alpha.
pub fn Dimensions.bytes(self) -> Size { Int(@width) * Int(@height) * 4 }

pub Dimensions is Shown {
  fn text(self) -> Text { "{@width}x{@height}" }
}

pub Dimensions is FromText {
  misfit = "must be a width and a height, as in 320x180"

  fn read(text: Str) -> Dimensions? {
    (width, height) = text.cut('x')
    Dimensions { width: try side(width), height: try side(try height) }
  }
}

fn side(digits: Str) -> Side? { Side.of(try digits.parse_digits(10)) }

pub Shape is Shown {
  fn text(self) -> Text {
    "{@name else ""}:{@columns}:{@height}:{@sizes.small}:{@sizes.sharp}"
  }
}

pub Shape is FromText {
  misfit = "must be NAME:COLUMNS:HEIGHT:SMALL:SHARP, as in banner:1:2:160x45:1280x360"

  fn read(text: Str) -> Shape? {
    [name, columns, height, small, sharp] = text.split(':').list() else return none
    if name.is_empty() or not name.bytes.all(letter => letter is 'a'..='z') { return none }

    Shape {
      name,
      columns: try count(columns),
      height: try count(height),
      sizes: Sizes { small: try Dimensions.read(small), sharp: try Dimensions.read(sharp) },
    }
  }
}

fn count(digits: Str) -> Count? { Count.of(try digits.parse_digits(10)) }
