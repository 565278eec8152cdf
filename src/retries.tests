import ./helpers { at, banner, in_shape, layout_of, plain, sharp, small, small_file }

const shapes: List<Shape> = [plain(1), banner]

test "the delay doubles up to a minute, and starts over after a success" {
  var retries = Retries.new()
  for delay in [1s, 2s, 4s, 8s, 16s, 32s, 1m, 1m] {
    retries.note_failed_download(small_file("a"), shapes, at(1h))
    expect retries.due(small("a")) == at(1h + delay) and retries.due(sharp("a")) is none
  }

  retries.note_success(small("a"))
  expect retries.due(small("a")) is none
  retries.note_failed_download(small_file("a"), shapes, at(2h))
  expect retries.due(small("a")) == at(2h + 1s)
}

test "a title's failures are forgotten once it's in no row" {
  var retries = Retries.new()
  for title in ["a", "z"] {
    retries.note_failed_download(small_file(title), shapes, at(0s))
  }

  retries.forget_removed(layout_of(1, 1, "cba"))
  expect retries.due(small("a")) == at(1s) and retries.due(small("z")) is none
}

test "a picture's delay doubles whichever way it fails" (are_downloads: List<Bool>) {
  var retries = Retries.new(), delay = 1s
  for index, is_download in are_downloads {
    now = at(1m * index)
    if is_download {
      retries.note_failed_download(small_file("a"), shapes, now)
    } else {
      retries.note_failed_decoding(small("a"), now)
    }

    expect retries.due(small("a")) == now + delay
    expect (retries.due(in_shape(small("a"), banner)) is not none) == is_download
    delay = min(delay * 2, 1m)
  }

  retries.note_success(small("a"))
  expect retries.due(small("a")) is none
}

test "a title that changes shape keeps its file's failures, and not the old picture's" {
  var retries = Retries.new()
  retries.note_failed_download(small_file("a"), shapes, at(0s))
  retries.note_failed_decoding(in_shape(small("b"), banner), at(0s))
  retries.forget_removed(layout_of(1, 1, "ab"))
  expect retries.due(small("a")) == at(1s) and retries.due(in_shape(small("b"), banner)) is none
}
