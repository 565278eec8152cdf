import ./helpers { plain, shape_of }

test "the budget has to hold the work and a screenful of small pictures" {
  least = Budget { total: 256, rows: 2, shapes: [plain(3)], lanes: 2, max_file: 100 }
  expect least.minimum() == 256 and least.for_pictures() == 24
  expect Budget { ..least, total: 255 }.for_pictures() is none
}

test "the largest picture and the largest row may be of different shapes" {
  shapes: List<Shape> = [plain(3), shape_of("big:1:2:5x1:1x1"), shape_of("many:4:2:2x1:1x1")]
  expect Budget { total: 0, rows: 2, shapes, lanes: 2, max_file: 100 }.minimum()
    == 2 * 100 + 2 * 20 + 2 * 32
}

test "no options make the sums overflow" (budget: Budget) {
  expect (budget.for_pictures() else 0) <= budget.total
}
