import ./helpers { at, layout_of, sharp, small }

test "the delay doubles up to a minute, and starts over after a success" {
  var retries = Retries.new()
  for delay in [1s, 2s, 4s, 8s, 16s, 32s, 1m, 1m] {
    retries.note_failure(small("a"), at(1h))
    expect retries.due(small("a")) == at(1h + delay) and retries.due(sharp("a")) is none
  }

  retries.note_success(small("a"))
  expect retries.due(small("a")) is none
  retries.note_failure(small("a"), at(2h))
  expect retries.due(small("a")) == at(2h + 1s)
}

test "a title's failures are forgotten once it's in no row" {
  var retries = Retries.new()
  for title in ["a", "z"] { retries.note_failure(small(title), at(0s)) }
  retries.forget_removed(layout_of(1, 1, "cba"))
  expect retries.due(small("a")) == at(1s) and retries.due(small("z")) is none
}
