// Divides the memory budget between work in progress and the pictures that the screen holds.
import ./artwork { Count, Shape }

pub data Budget {
  total: Size,
  rows: Count,          // the screen's height
  shapes: List<Shape>,  // all that a row may have, including the plain one
  lanes: Count,         // how many downloads may run at once
  max_file: u32,        // the most bytes that one of them may have
}

pub fn Budget.largest_picture(self) -> Size {
  claim every shape in @shapes {
    shape.format.small.bytes() <= result and shape.format.sharp.bytes() <= result
  }

  @shapes.map(shape => max(shape.format.small.bytes(), shape.format.sharp.bytes())).max() else 0
}

// The most that the small pictures of one row's visible tiles can take.
pub fn Budget.largest_row(self) -> Size {
  claim every shape in @shapes { shape.columns * shape.format.small.bytes() <= result }

  @shapes.map(shape => Int(shape.columns) * shape.format.small.bytes()).max() else 0
}

// Each lane may hold a whole file. The helper may be filling one picture's pixels while the
// picture before it is being sent to the screen.
fn Budget.for_work(self) -> Size { Int(@lanes) * Int(@max_file) + 2 * @largest_picture() }

// With less than this, some visible tiles could have to stay blank.
pub fn Budget.minimum(self) -> i128 { i128(@for_work()) + i128(@rows) * i128(@largest_row()) }

// Returns none if the budget is below the minimum.
pub fn Budget.for_pictures(self) -> Size? {
  claim (result is none) == (@total < @minimum())
  claim if result is some(bytes) {
    bytes + @lanes * @max_file + 2 * @largest_picture() == @total
  }

  // There's room for a small picture on every visible tile.
  claim if result is some(bytes) { bytes >= @rows * @largest_row() }

  if @total < @minimum() { none } else { @total - @for_work() }
}
