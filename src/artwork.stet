// The pictures that a title has, and how much memory each takes.

pub type Quality = small | sharp
pub data Picture { title: Text, quality: Quality }

pub data Dimensions { width: Side, height: Side }
pub type Side = u16 where it >= 1

// The helper scales each picture to its quality's dimensions, so its cost is known beforehand.
pub data Sizes { small: Dimensions, sharp: Dimensions }

pub fn Sizes.of(self, quality: Quality) -> Dimensions {
  match quality {
    :small => @small
    :sharp => @sharp
  }
}

// A pixel has a byte each for red, green, blue and alpha.
pub fn Dimensions.bytes(self) -> Size { Int(@width) * Int(@height) * 4 }

pub Dimensions is Shown {
  fn text(self) -> Text { "{@width}x{@height}" }
}

pub Dimensions is FromText {
  misfit = "must be a width and a height, as in 320x180"

  fn read(text: Str) -> Dimensions? {
    (width, height) = text.cut('x')
    Dimensions { width: try side(width), height: try side(try height) }
  }
}

fn side(digits: Str) -> Side? { Side.of(try digits.parse_digits(10)) }
