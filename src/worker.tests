import ./artwork { Count }
import ./helpers {
  at, banner, in_shape, plain, poster, sharp, sharp_file, small, small_file, tile, titles,
}
import ./screen { Paint }

// Makes a worker with a word for each row, and a letter for each title.
fn worker_of(
  columns: Count,
  rows: Count,
  words: Str,
  lanes: Count = 4,
  total: Size = 10_000,
) -> Worker {
  limits = Budget { total, rows, shapes: [plain(columns)], lanes, max_file: 100 }
  var worker = Worker.new(limits) else panic("the budget is large enough")
  for index, word in words.words().list() {
    worker.change(:set_row(index, plain(columns), titles(word)), at(0ms))
  }

  worker
}

fn empty() -> Buffer { Frozen.of(List<u8>()) }

// Takes a download through the helper, and returns the step that loads it.
fn Worker.deliver(edit self, picture: Picture, time: Duration) -> Step {
  @note(picture.file(), :downloaded(empty()), at(time))
  expect @step(at(time)).decode?.picture == picture
  @note(picture.file(), :decoded(empty()), at(time))
  @step(at(time))
}

fn Worker.painted_tiles(edit self, time: Duration) -> List<Tile> {
  @step(at(time)).drawing.paint.map(paint => paint.tile)
}

test "a title in two rows is downloaded once, and painted on both tiles" {
  var worker = worker_of(2, 2, "ab ca")
  expect worker.step(at(0ms)).download == [small_file("a"), small_file("b"), small_file("c")]

  loading = worker.deliver(small("a"), 50ms)
  expect loading.drawing.load?.picture == small("a") and loading.wake == at(50ms)
  expect loading.download == [sharp_file("a")]
  expect worker.painted_tiles(50ms) == [tile(0, 0), tile(1, 1)]
}

test "no sharp picture takes a lane that a small one is waiting for" {
  var worker = worker_of(2, 1, "ab", lanes: 1)
  expect worker.step(at(0ms)).download == [small_file("a")]
  expect worker.deliver(small("a"), 50ms).download == [small_file("b")]
  expect worker.deliver(small("b"), 100ms).download == [sharp_file("a")]
}

test "a picture follows its title, if the row changes just as it's loaded" {
  var worker = worker_of(2, 1, "ab")
  _ = worker.step(at(0ms))
  _ = worker.deliver(small("a"), 50ms)
  worker.change(:set_row(0, plain(2), titles("ba")), at(51ms))
  expect worker.painted_tiles(51ms) == [tile(0, 1)]
}

test "a tile that changes and changes back is painted again" {
  var worker = worker_of(1, 1, "a")
  _ = worker.step(at(0ms))
  _ = worker.deliver(small("a"), 50ms)
  expect worker.painted_tiles(50ms) == [tile(0, 0)]
  for word in ["b", "a"] { worker.change(:set_row(0, plain(1), titles(word)), at(60ms)) }
  drawing = worker.step(at(60ms)).drawing
  expect drawing.clear == [tile(0, 0)] and drawing.paint.size == 1
}

test "a download that no longer matters is canceled, and its lane is used again" {
  var worker = worker_of(1, 1, "a", lanes: 1)
  _ = worker.step(at(0ms))
  worker.change(:set_row(0, plain(1), titles("b")), at(10ms))
  step = worker.step(at(10ms))
  expect step.cancel == [small_file("a")] and step.download == []
  worker.note(small_file("a"), :canceled, at(11ms))
  expect worker.step(at(11ms)).download == [small_file("b")]
  expect worker.report(at(11ms)).transfers == Counts { started: 2, canceled: 1 }
}

test "a download stays while its title is visible in another row" {
  var worker = worker_of(1, 2, "a a")
  _ = worker.step(at(0ms))
  worker.change(:remove_row(0), at(10ms))
  expect worker.step(at(10ms)).cancel == []
}

test "a failed picture is tried again later" {
  var worker = worker_of(1, 1, "a")
  _ = worker.step(at(0s))
  worker.note(small_file("a"), :failed, at(2s))
  waiting = worker.step(at(2s))
  expect waiting.download == [] and waiting.wake == at(3s)
  expect worker.step(at(3s)).download == [small_file("a")]
}

test "a press does nothing before there are any rows" {
  var worker = worker_of(1, 1, "")
  worker.change(:press(:down), at(0s))
  expect worker.step(at(0s)).download == []
}

test "the titles beside the view are fetched before any sharp picture" {
  var worker = worker_of(1, 1, "abc d", lanes: 1)
  expect worker.step(at(0ms)).download == [small_file("a")]
  expect worker.deliver(small("a"), 50ms).download == [small_file("b")]
  expect worker.deliver(small("b"), 100ms).download == [small_file("d")]
  expect worker.deliver(small("d"), 150ms).download == [sharp_file("a")]
}

test "a held button moves the downloads ahead of the view" {
  var worker = worker_of(2, 1, "abcdefghijklmnop")
  _ = worker.step(at(0ms))
  for column in 1..=4 {
    worker.change(each(Change.press(:right), :focus(tile(0, column))), at(25ms * column))
  }

  left_behind = worker.step(at(100ms)).cancel
  expect left_behind == [small_file("a"), small_file("b"), small_file("c"), small_file("d")]
  for file in left_behind { worker.note(file, :canceled, at(100ms)) }
  expect worker.step(at(100ms)).download
    == [small_file("k"), small_file("l"), small_file("m"), small_file("n")]
}

test "a download that was left behind after a long wait moves the aim further ahead" {
  var worker = worker_of(1, 1, "abcdefghijklmnop", lanes: 1)
  _ = worker.step(at(0ms))
  for time in [1600ms, 1700ms] { worker.change(:press(:right), at(time)) }
  expect worker.step(at(1700ms)).cancel == [small_file("a")]
  worker.note(small_file("a"), :canceled, at(1700ms))
  expect worker.step(at(1700ms)).download == [small_file("i")]
}

test "a row that stands still gets the helper and the next free lane, and cancels nothing" {
  var worker = worker_of(2, 2, "abcdefghijklmnop", lanes: 2)
  for time in [0ms, 100ms] { worker.change(:press(:right), at(time)) }
  expect worker.step(at(100ms)).download == [small_file("f"), small_file("g")]

  worker.change(:set_row(1, plain(2), titles("12")), at(110ms))
  expect worker.step(at(110ms)).cancel == []
  expect worker.deliver(small("f"), 200ms).download == [small_file("1")]

  worker.note(small_file("g"), :downloaded(empty()), at(300ms))
  expect worker.deliver(small("1"), 300ms).download == [small_file("2")]
}

test "sharp pictures wait until the viewer is at rest, and go on while they're in view" {
  var worker = worker_of(2, 1, "ab")
  _ = worker.step(at(0ms))
  expect worker.deliver(small("a"), 50ms).download == [sharp_file("a")]
  worker.change(:press(:right), at(60ms))
  expect worker.deliver(small("b"), 70ms).download == []

  moving = worker.step(at(70ms))
  expect moving.cancel == [] and moving.wake == at(360ms)
  expect worker.step(at(360ms)).download == [sharp_file("b")]
}

test "once the input has ended, only the visible tiles are finished" {
  var worker = worker_of(1, 1, "abc")
  expect worker.step(at(0ms)).download == [small_file("a"), small_file("b")]
  worker.end_input()
  expect worker.step(at(0ms)).cancel == [small_file("b")] and not worker.is_done()
  worker.note(small_file("b"), :canceled, at(0ms))
  worker.note(small_file("a"), :failed, at(0ms))
  expect worker.step(at(1h)).wake is none and worker.is_done()
}

// At 90 ms the viewer jumps away from "a", when some of its 100 bytes have come.
fn leaving_a(received: u32) -> Worker {
  var worker = worker_of(1, 1, "abcdefgh", lanes: 1)
  _ = worker.step(at(0ms))
  worker.note(small_file("a"), :progress(Progress { received, size: 100 }), at(90ms))
  worker.change(:focus(tile(0, 6)), at(90ms))
  worker
}

test "an abandoned download is finished if it's close, and kept for later" {
  var far = leaving_a(10), close = leaving_a(90)
  expect far.step(at(90ms)).cancel == [small_file("a")]
  expect close.step(at(90ms)).cancel == []
  expect close.deliver(small("a"), 100ms).drawing.load?.picture == small("a")
  expect close.painted_tiles(100ms) == []
  expect close.report(at(100ms)).transfers.spared == 1

  close.change(:focus(tile(0, 0)), at(1s))
  expect close.painted_tiles(1s) == [tile(0, 0)]
}

test "an abandoned download that's nearly done is canceled if it stalls for 200 ms" {
  var worker = leaving_a(99)
  expect worker.step(at(90ms)).wake == at(290ms)
  expect worker.step(at(290ms)).cancel == [small_file("a")]
}

test "an abandoned download goes on if the viewer comes back" {
  var worker = leaving_a(99)
  _ = worker.step(at(90ms))
  worker.change(:focus(tile(0, 0)), at(200ms))
  expect worker.step(at(200ms)).cancel == [] and worker.step(at(5s)).cancel == []
}

test "a download for a title that's in no row isn't finished, however close it is" {
  var worker = leaving_a(99)
  worker.change(:set_row(0, plain(1), titles("xyz")), at(90ms))
  expect worker.step(at(90ms)).cancel == [small_file("a")]
}

// The budget has room for one small picture, which is the visible title's.
test "an abandoned download isn't finished if its picture would have no room" {
  var worker = worker_of(1, 1, "abcdefgh", lanes: 1, total: 136)
  _ = worker.step(at(0ms))
  _ = worker.deliver(small("a"), 10ms)
  worker.change(:focus(tile(0, 6)), at(10ms))
  expect worker.step(at(10ms)).download == [small_file("g")]

  worker.note(small_file("g"), :progress(Progress { received: 99, size: 100 }), at(20ms))
  worker.change(:focus(tile(0, 0)), at(20ms))
  expect worker.step(at(20ms)).cancel == [small_file("g")]
}

test "the row that was just left doesn't keep its lanes from the row that's now in view" {
  var worker = worker_of(2, 1, "ab cd ef", lanes: 2)
  expect worker.step(at(0ms)).download == [small_file("a"), small_file("b")]
  worker.change(:press(:down), at(10ms))
  expect worker.step(at(10ms)).cancel == [small_file("a"), small_file("b")]
}

test "the titles that a short jump has just left give up their lanes" {
  var worker = worker_of(2, 1, "abcdef", lanes: 2)
  _ = worker.step(at(0ms))
  worker.change(:focus(tile(0, 2)), at(10ms))
  expect worker.step(at(10ms)).cancel == [small_file("a"), small_file("b")]
}

// At 100 ms the helper takes "a", and the file of "b" has to wait.
fn decoding_a() -> Worker {
  var worker = worker_of(1, 1, "abcdefgh", lanes: 2)
  for file in worker.step(at(0ms)).download { worker.note(file, :downloaded(empty()), at(100ms)) }

  expect worker.step(at(100ms)).decode?.picture == small("a")
  worker
}

test "an abandoned file that's waiting for the helper gives its lane to a visible title" {
  var worker = decoding_a()
  worker.change(:focus(tile(0, 6)), at(110ms))
  step = worker.step(at(110ms))
  expect step.cancel == [small_file("b")] and step.download == [small_file("g")]
  expect worker.report(at(110ms)).transfers == Counts { started: 3, canceled: 1 }
}

test "an abandoned file that's in nobody's way waits 200 ms for the helper" {
  var worker = decoding_a()
  worker.change(:set_row(1, plain(1), []), at(110ms))
  worker.change(:press(:down), at(110ms))
  step = worker.step(at(110ms))
  expect step.cancel == [] and step.wake == at(310ms)

  var in_time = copy worker
  in_time.note(small_file("a"), :decoded(empty()), at(309ms))
  expect in_time.step(at(309ms)).decode?.picture == small("b")
  expect worker.step(at(310ms)).cancel == [small_file("b")]
}

test "the helper is stopped after 200 ms, if a visible title's file is waiting for it" {
  var worker = decoding_a()
  worker.change(:focus(tile(0, 6)), at(110ms))
  _ = worker.step(at(110ms))
  worker.note(small_file("g"), :downloaded(empty()), at(210ms))
  waiting = worker.step(at(309ms))
  expect waiting.cancel == [] and waiting.wake == at(310ms)

  // The next file has to wait until the helper has stopped, or has answered after all.
  stopping = worker.step(at(310ms))
  expect stopping.cancel == [small_file("a")] and stopping.decode is none
  worker.note(small_file("a"), each(News.canceled, :decoded(empty())), at(311ms))
  expect worker.step(at(311ms)).decode?.picture == small("g")
}

test "the helper isn't stopped until a visible title needs it" {
  var worker = decoding_a()
  worker.change(:focus(tile(0, 6)), at(110ms))
  _ = worker.step(at(110ms))
  expect worker.step(at(5s)).cancel == []
  worker.note(small_file("g"), :downloaded(empty()), at(5s))
  expect worker.step(at(5s)).cancel == [small_file("a")]
}

test "the helper is stopped for a visible title's sharp picture that needs its lane" {
  var worker = worker_of(1, 1, "a", lanes: 1)
  _ = worker.step(at(0ms))
  worker.note(small_file("a"), :downloaded(empty()), at(10ms))
  worker.change(:set_row(0, plain(1), titles("b")), at(10ms))
  _ = worker.step(at(10ms))
  worker.note(small_file("a"), :decoded(empty()), at(10ms))
  expect worker.step(at(10ms)).download == [small_file("b")]
  worker.note(small_file("b"), :downloaded(empty()), at(20ms))
  expect worker.step(at(20ms)).decode?.picture == small("b")

  worker.change(:set_row(0, plain(1), titles("a")), at(30ms))
  expect worker.step(at(30ms)).cancel == [] and worker.step(at(230ms)).cancel == [small_file("b")]
}

test "after a turn, the row that was left gives its lanes to the blank tiles" {
  var worker = worker_of(2, 1, "ab cde", lanes: 2)
  _ = worker.step(at(0ms))
  for way in [Direction.down, :right] { worker.change(:press(way), at(10ms)) }
  expect worker.step(at(10ms)).cancel == [small_file("a"), small_file("b")]
}

// The viewer has gone down from "a" to "b", and is at rest by 1 s.
fn resting_below_a(lanes: Count) -> Worker {
  var worker = worker_of(1, 1, "a bc d", lanes: lanes)
  worker.change(:press(:down), at(0ms))
  expect worker.step(at(1s)).download
    == [small_file("b"), small_file("d"), small_file("c"), small_file("a")]
  worker
}

test "predicted titles only give up the lanes that blank tiles need, the least urgent first" {
  (lanes, row, canceled) = each((Count(4), "x", "e"), (Count(4), "xy", "de"), (Count(5), "x", ""))
  var worker = worker_of(3, 2, "a a cde", lanes: lanes)
  expect worker.step(at(0s)).download.map(file => file.title) == titles("acde")
  worker.change(:set_row(1, plain(3), titles(row)), at(1s))
  expect worker.step(at(1s)).cancel.map(file => file.title) == titles(canceled)
  expect worker.step(at(1001ms)).cancel == []
}

test "no predicted title loses its lane if one that no longer matters is giving up its own" {
  var worker = resting_below_a(each(4, 5))
  worker.change(:set_row(1, plain(1), titles("xc")), at(1s))
  expect worker.step(at(1s)).cancel == [small_file("b")]
}

test "a title that was flown past keeps a blank tile's file from the helper for only 200 ms" {
  var worker = resting_below_a(4)
  worker.note(small_file("a"), :downloaded(empty()), at(1s))
  expect worker.step(at(1s)).decode?.picture == small("a") and worker.step(at(2s)).cancel == []

  worker.note(small_file("b"), :downloaded(empty()), at(2s))
  waiting = worker.step(at(2s))
  expect waiting.cancel == [] and waiting.wake == at(2200ms)
  expect worker.step(at(2200ms)).cancel == [small_file("a")]
}

const banner_a = in_shape(small("a"), banner)
const poster_a = in_shape(small("a"), poster)

// The words are for a banner, a poster and a plain row, which all fit on the screen.
fn mixed_worker(words: Str, lanes: Count = 4, total: Size = 10_000) -> Worker {
  shapes: List<Shape> = [banner, poster, plain(1)]
  var worker = Worker.new(Budget { total, rows: 5, shapes, lanes, max_file: 100 })
    else panic("the budget is large enough")
  for index, word in words.words().list() {
    worker.change(:set_row(index, shapes[index], titles(word)), at(0ms))
  }

  worker
}

fn Worker.after(edit self, file: File, news: News, time: Duration) -> Step {
  @note(file, news, at(time))
  @step(at(time))
}

test "a file keeps its lane until it's decoded for every shape, however late one came" {
  var worker = mixed_worker("a", lanes: 1)
  expect worker.step(at(0ms)).download == [small_file("a")]
  worker.change(:set_row(1, poster, titles("a")), at(10ms))
  expect worker.after(small_file("a"), :downloaded(empty()), 20ms).decode?.picture == banner_a
  worker.change(:set_row(2, plain(1), titles("a")), at(30ms))
  for picture in [poster_a, small("a")] {
    step = worker.after(small_file("a"), :decoded(empty()), 40ms)
    expect step.decode?.picture == picture and step.download == []
  }

  expect worker.after(small_file("a"), :decoded(empty()), 50ms).download == [sharp_file("a")]
}

test "each shape takes its own turn with the helper" {
  var worker = mixed_worker("a ba")
  for file in worker.step(at(0ms)).download { worker.note(file, :downloaded(empty()), at(10ms)) }
  for picture in [banner_a, in_shape(small("b"), poster), poster_a] {
    expect worker.step(at(10ms)).decode?.picture == picture
    worker.note(picture.file(), :decoded(empty()), at(10ms))
  }
}

test "a download is only abandoned when no shape wants it" {
  var worker = mixed_worker("a a")
  _ = worker.step(at(0ms))
  worker.change(:remove_row(0), at(10ms))
  expect worker.step(at(10ms)).cancel == [] and worker.step(at(1s)).cancel == []

  var kept = copy worker
  expect kept.after(small_file("a"), :downloaded(empty()), 1s).decode?.picture == poster_a
  expect kept.report(at(1s)).transfers == Counts { started: 1 }

  worker.change(:remove_row(0), at(1s))
  expect worker.step(at(1s)).cancel == [small_file("a")]
}

test "a decoding makes way for another shape's, and its file is only canceled if none wants it" {
  var worker = mixed_worker("a a")
  _ = worker.step(at(0ms))
  _ = worker.after(small_file("a"), :downloaded(empty()), 10ms)
  worker.change(:remove_row(0), at(100ms))
  expect worker.step(at(100ms)).wake == at(300ms)
  expect worker.step(at(300ms)).cancel == [small_file("a")]

  var kept = copy worker
  expect kept.after(small_file("a"), :canceled, 301ms).decode?.picture == poster_a
  expect kept.report(at(301ms)).transfers == Counts { started: 1 }

  worker.change(:remove_row(0), at(301ms))
  expect worker.after(small_file("a"), :canceled, 301ms).decode is none
  expect worker.report(at(301ms)).transfers == Counts { started: 1, canceled: 1 }
}

// That leaves 80 bytes for pictures, and the small ones take 28.
test "a shared file isn't decoded for a picture that can't fit" {
  var worker = mixed_worker("z bcde a", lanes: 1, total: 244)
  worker.change(:set_row(0, banner, []), at(0ms))
  _ = worker.step(at(0ms))
  for title in titles("bcde") { _ = worker.deliver(in_shape(small(title), poster), 0ms) }
  _ = worker.deliver(small("a"), 0ms)
  for title in titles("bcd") { _ = worker.deliver(in_shape(sharp(title), poster), 0ms) }

  worker.change(:set_row(0, banner, titles("a")), at(0ms))
  _ = worker.deliver(in_shape(sharp("e"), poster), 0ms)
  _ = worker.deliver(banner_a, 0ms)
  last = worker.deliver(sharp("a"), 0ms)
  expect last.drawing.load?.picture == sharp("a") and last.decode is none and last.download == []
}

test "a failed download counts once, and even a new shape waits for its next try" {
  var worker = mixed_worker("a")
  _ = worker.step(at(0s))
  _ = worker.after(small_file("a"), :failed, 0s)
  worker.change(:set_row(1, poster, titles("a")), at(999ms))
  expect worker.step(at(999ms)).download == []
  expect worker.step(at(1s)).download == [small_file("a")]
  expect worker.report(at(1s)).transfers == Counts { started: 2, failed: 1 }

  // That try is for both, even if there will be no other.
  worker.end_input()
  expect worker.after(small_file("a"), :downloaded(empty()), 1s).decode?.picture == banner_a
  expect worker.after(small_file("a"), each(News.failed, :decoded(empty())), 1s).decode?.picture
    == poster_a
}

test "a shape whose decoding has failed gets a new download, once the old file is gone" {
  var worker = mixed_worker("a a")
  _ = worker.step(at(0s))
  _ = worker.after(small_file("a"), :downloaded(empty()), 0s)
  expect worker.after(small_file("a"), :failed, 10s).decode?.picture == poster_a
  expect worker.step(at(11s)).download == []
  expect worker.after(small_file("a"), :failed, 20s).download == [small_file("a")]
}

test "an abandoned decoding doesn't hold up the new download for a shape that has failed" {
  var worker = mixed_worker("a a")
  _ = worker.step(at(0s))
  _ = worker.after(small_file("a"), :downloaded(empty()), 0s)
  _ = worker.after(small_file("a"), :failed, 0s)
  worker.change(:remove_row(1), at(0s))
  expect worker.step(at(0s)).cancel == [] and worker.step(at(999ms)).cancel == []
  expect worker.step(at(1s)).cancel == [small_file("a")]
}

// The banner's decoding has failed, and its file is kept for a shape that's only predicted.
fn keeping_a_for_row_3() -> Worker {
  var worker = mixed_worker("a b c")
  worker.change(:set_row(3, plain(1), titles("a")), at(0s))
  for file in worker.step(at(0s)).download { worker.note(file, :downloaded(empty()), at(0s)) }
  _ = worker.step(at(0s))
  _ = worker.after(small_file("a"), :failed, 0ms)
  expect worker.after(small_file("b"), :failed, 1ms).decode?.picture == small("c")
  worker
}

test "a shape that's only predicted doesn't hold up the new download for one that has failed" {
  var worker = keeping_a_for_row_3()
  step = worker.step(at(2s))
  expect step.cancel == [small_file("a")] and step.download == [small_file("a"), small_file("b")]
}

test "while a button is held, a failed shape lends its turn with the helper to a predicted one" {
  var worker = keeping_a_for_row_3()
  worker.change(:set_row(2, plain(1), titles("ccca")), at(2s))
  for column in 0..3 { worker.change(:focus(tile(2, column)), at(2s)) }
  expect worker.step(at(2s)).download == [small_file("b")]
  worker.note(small_file("b"), :downloaded(empty()), at(2s))
  expect worker.after(small_file("c"), :failed, 2s).decode?.picture == small("a")
}

test "a shape that was flown past isn't passed the file once a failed one's next try is due" {
  var worker = mixed_worker("ab a a")
  worker.change(:press(:right), at(0s))
  _ = worker.step(at(1s))
  expect worker.after(small_file("a"), :downloaded(empty()), 1s).decode?.picture == poster_a
  _ = worker.after(small_file("a"), :failed, 1s)

  var early = copy worker
  expect early.after(small_file("a"), :failed, 1999ms).decode?.picture == banner_a
  expect worker.after(small_file("a"), :failed, 2s).download == [small_file("a")]
}

// With 136 bytes there's only room for the small picture, and the sharp one takes 16 more.
fn fetching_sharp_a() -> Worker {
  var worker = worker_of(1, 1, "a", lanes: 1)
  _ = worker.step(at(0ms))
  expect worker.deliver(small("a"), 0ms).download == [sharp_file("a")]
  worker
}

test "a visible tile goes back to its small picture, and gets sharp again when there's room" {
  var worker = fetching_sharp_a()
  _ = worker.deliver(sharp("a"), 0ms)
  _ = worker.step(at(0ms))
  expect worker.set_budget(152, at(1s)) == Drawing { clear: [], paint: [], free: [], load: none }

  drawing = worker.set_budget(151, at(1s))
  expect drawing.paint == [Paint { tile: tile(0, 0), picture: small("a") }]
  expect drawing.free == [sharp("a")] and worker.step(at(1s)).download == []

  expect worker.set_budget(152, at(1s)).free == []
  expect worker.step(at(1s)).download == [sharp_file("a")]
}

test "a picture that's freed just after it's loaded is never painted" {
  var worker = fetching_sharp_a()
  _ = worker.deliver(sharp("a"), 0ms)
  drawing = worker.set_budget(136, at(0ms))
  expect drawing.free == [sharp("a")] and drawing.paint == [] and worker.painted_tiles(0ms) == []
}

test "a picture on its way goes by the budget when it's decoded, and hasn't failed" {
  (total, loaded) = each((151, none), (152, some(sharp("a"))))
  var worker = fetching_sharp_a()
  _ = worker.set_budget(136, at(1s))
  expect worker.step(at(1s)).cancel == []
  _ = worker.set_budget(total, at(2s))
  expect worker.deliver(sharp("a"), 3s).drawing.load?.picture == loaded
  expect worker.report(at(3s)).transfers == Counts { started: 2 }
}

test "a picture that a raise has let in pushes out a farther one only as it's loaded" {
  var worker = worker_of(1, 1, "ab", lanes: 1, total: 140)
  _ = worker.step(at(0ms))
  _ = worker.deliver(small("a"), 0ms)
  expect worker.deliver(small("b"), 0ms).download == []
  expect worker.set_budget(152, at(1s)).free == [] and worker.step(at(1s)).drawing.free == []
  expect worker.deliver(sharp("a"), 2s).drawing.free == [small("b")]
}
