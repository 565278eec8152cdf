// The pictures that a title has, and how much memory each takes.

pub type Quality = small | sharp
pub data Picture { title: Text, quality: Quality }

pub data Dimensions { width: Side, height: Side }
pub type Side = u16 where it >= 1

// The helper scales each picture to its quality's dimensions, so its cost is known beforehand.
pub data Sizes { small: Dimensions, sharp: Dimensions }

pub fn Sizes.of(self, quality: Quality) -> Dimensions {
  match quality {
    :small => @small
    :sharp => @sharp
  }
}

// A pixel has a byte each for red, green, blue and alpha.
pub fn Dimensions.bytes(self) -> Size { Int(@width) * Int(@height) * 4 }
