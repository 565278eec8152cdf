// The lines that the television sends, and those that it gets back. README.md describes them.
import codec
import ./artwork { Picture, Shape }
import ./layout { Direction, Tile }
import ./painter { Drawing }
import ./transfers { Loaded }
import ./worker { Change, Report }

// Pixels are encoded a piece at a time, so that there's never a second copy of a whole picture.
// This is a multiple of 3, or base64 would pad each piece.
const pixel_bytes_per_write = 3 * 8192

pub type Request = change(Change) | budget(Size) | report

const first_words: LogLine = "row, remove, focus, left, right, up, down, budget or report"

pub table Malformed | message: LogLine {
  not_utf8          | "the line isn't UTF-8"
  unknown           | "expected {first_words}, and its values"
  bad_number        | "a row or a column has to be a number, counting from 0"
  bad_budget        | "a budget has to be a number of bytes, in digits, and not too large"
  no_such_shape     | "no --shape has that name"
}

// Returns none for a blank line.
pub fn parse(line: [u8], shapes: [Shape]) -> Request? {
  claim if succeeds and result is some(:change(change)) { change.has_only(shapes) }

  text = line.utf8() else fail Malformed.not_utf8
  words = text.words().list()
  match words {
    [] => none
    ["row", row, ..] => :change(set_row(row, words[2..], shapes))
    ["remove", index] => :change(:remove_row(number(index)))
    ["focus", row, column] => :change(:focus(Tile { row: number(row), column: number(column) }))
    ["budget", bytes] => :budget(parse_size(bytes) else fail Malformed.bad_budget)
    ["report"] => :report
    [key] => :change(:press(Direction.from_name(key) else fail Malformed.unknown))
    else => fail Malformed.unknown
  }
}

// `row` is ROW or ROW:NAME.
fn set_row(row: Str, titles: [Str], shapes: [Shape]) -> Change {
  (digits, name) = row.cut(':')
  index = number(digits)
  shape = shapes.first_where(shape => shape.format.name == name) else fail Malformed.no_such_shape
  :set_row(index, shape, titles.map(title => copy title))
}

fn number(word: Str) -> Size { parse_size(word) else fail Malformed.bad_number }
fn parse_size(word: Str) -> Size? { Size.of(try word.parse_digits(10)) }

fn picture_words(picture: Picture) -> Text { "{picture.card.title} {picture.label()}" }

pub fn write_drawing<E>(drawing: Drawing, write: fn([u8]) fails E) {
  var lines = ""
  for tile in drawing.clear { lines.add("clear {tile.row} {tile.column}\n") }
  for paint in drawing.paint {
    lines.add("paint {paint.tile.row} {paint.tile.column} {picture_words(paint.picture)}\n")
  }

  for picture in drawing.free { lines.add("free {picture_words(picture)}\n") }
  if not lines.is_empty() { write(lines) }
  if drawing.load is some(loaded) { write_load(loaded, write) }
}

fn write_load<E>(loaded: Loaded, write: fn([u8]) fails E) {
  size = loaded.picture.dimensions()
  write("load {picture_words(loaded.picture)} {size.width} {size.height} ")
  for piece in loaded.pixels.value.chunks(pixel_bytes_per_write) { write(codec.base64(piece)) }
  write("\n")
}

pub fn report_line(report: Report) -> Text {
  Report { blanks, transfers, picture_bytes } = report
  "report shown={blanks.shown} late={blanks.late} blank_ms={blanks.total.ms()}"
    + " longest_blank_ms={blanks.longest.ms()} downloads={transfers.started}"
    + " canceled={transfers.canceled} spared={transfers.spared} failed={transfers.failed}"
    + " picture_bytes={picture_bytes}\n"
}
