import ./helpers { tiny }

test "the budget has to hold the work and a screenful of small pictures" {
  grid = Grid { columns: 3, rows: 2 }
  least = Budget { total: 256, grid, sizes: tiny, lanes: 2, max_file: 100 }
  expect least.minimum() == 256 and least.for_pictures() == 24
  expect Budget { ..least, total: 255 }.for_pictures() is none
}

test "no options make the sums overflow" (budget: Budget) {
  expect (budget.for_pictures() else 0) <= budget.total
}
