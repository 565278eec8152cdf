import ./helpers { banner, in_shape, plain, sharp, small, tile }
import ./screen { Paint }

fn parsed(line: [u8]) -> Request? { parse(line, [plain(6), banner]) }

fn written(drawing: Drawing) -> Text {
  var output = List<u8>()
  write_drawing(drawing, bytes => output.extend(bytes))
  output.into_text() else panic("the output is UTF-8")
}

test "each kind of line is read" {
  expect parsed("row 2  alien amélie") == :change(:set_row(2, plain(6), ["alien", "amélie"]))
  expect parsed("row 0") == :change(:set_row(0, plain(6), []))
  expect parsed("remove 1") == :change(:remove_row(1))
  expect parsed("focus 1 20") == :change(:focus(tile(1, 20)))
  expect parsed("left") == :change(:press(:left))
  expect parsed("report") == :report
  expect parsed(" ") is none
}

test "a row can have a declared shape, and no other" {
  expect parsed("row 2:banner a:b") == :change(:set_row(2, banner, ["a:b"]))
  expect parsed(
    each("row 0:square a", "row 0: a", "row 0:plain", "row 0:banner:")
  ) fails :no_such_shape
  expect parsed(each("row :banner", "remove 0:banner")) fails :bad_number
}

test "a budget is digits alone, up to the most that --budget takes" {
  expect parsed("budget 08000000") == :budget(8_000_000)
  expect parsed("budget 72057594037927936") == :budget(1 << 56)
  expect parsed(each("budget", "budget 8000000 now")) fails :unknown

  bytes = each("8MB", "+8", "-8", "8_000", "8e6", "0x80", "72057594037927937")
  expect parsed("budget {bytes}") fails :bad_budget
}

test "a malformed line is refused" {
  expect parsed(each("row", "sideways", "left 2", "focus 1", "report now")) fails :unknown
  expect parsed(each("row x a", "remove -1", "focus 0 99999999999999999999")) fails :bad_number
  expect parsed([0xff]) fails :not_utf8
}

test "a drawing is written in the order that keeps the screen safe" {
  drawing = Drawing {
    clear: [tile(0, 1)],
    paint: [Paint { tile: tile(2, 3), picture: small("a") }],
    free: [sharp("a")],
    load: Loaded { picture: small("b"), pixels: Frozen.of(copy "RGBA".bytes) },
  }

  expect written(drawing)
    == "clear 0 1\npaint 2 3 a small\nfree a sharp\nload b small 1 1 UkdCQQ==\n"
}

test "a shape's pictures are written with its name and its sizes" {
  drawing = Drawing {
    clear: [],
    paint: [Paint { tile: tile(2, 3), picture: in_shape(small("a"), banner) }],
    free: [in_shape(sharp("a"), banner)],
    load: Loaded {
      picture: in_shape(small("b"), banner),
      pixels: Frozen.of(copy "RGBARGBA".bytes),
    },
  }

  expect written(drawing)
    == "paint 2 3 a small:banner\nfree a sharp:banner\nload b small:banner 2 1 UkdCQVJHQkE=\n"
}

test "pixels that take several writes are still one piece of base64" {
  pixels = List.filled_by(100_000, index => u8(index % 251))
  load = Loaded { picture: sharp("a"), pixels: Frozen.of(pixels) }
  expect written(Drawing { clear: [], paint: [], free: [], load })
    == "load a sharp 2 2 {codec.base64(pixels)}\n"
}
