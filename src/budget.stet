// Divides the memory budget between work in progress and the pictures that the screen holds.
import ./artwork { Sizes }
import ./layout { Count, Grid }

pub data Budget {
  total: Size,
  grid: Grid,
  sizes: Sizes,
  lanes: Count,   // how many downloads may run at once
  max_file: u32,  // the most bytes that one of them may have
}

// Each lane may hold a whole file. The helper may be filling one picture's pixels while the
// picture before it is being sent to the screen.
fn Budget.for_work(self) -> Size {
  Int(@lanes) * Int(@max_file) + 2 * max(@sizes.small.bytes(), @sizes.sharp.bytes())
}

// With less than this, some visible tiles would have to stay blank.
pub fn Budget.minimum(self) -> i128 {
  i128(@for_work()) + i128(@grid.columns) * i128(@grid.rows) * i128(@sizes.small.bytes())
}

// Returns none if the budget is below the minimum.
pub fn Budget.for_pictures(self) -> Size? {
  claim (result is none) == (@total < @minimum())
  claim if result is some(bytes) {
    bytes + @lanes * @max_file + 2 * max(@sizes.small.bytes(), @sizes.sharp.bytes()) == @total
  }

  // There's room for a small picture on every visible tile.
  claim if result is some(bytes) { bytes >= @grid.columns * @grid.rows * @sizes.small.bytes() }

  if @total < @minimum() { none } else { @total - @for_work() }
}
