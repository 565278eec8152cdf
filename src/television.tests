// Plays random viewers against the worker, on a plain model of a television, a network and a
// helper. The model is written from README.md, and checks the rules in NOTES.md at every command.
import random
import ./abandon { Progress }
import ./artwork { Card, Count, File, Picture, Quality, Shape }
import ./budget { Budget }
import ./helpers { at, banner, plain, poster, tile }
import ./layout { Direction, Tile, nowhere }
import ./painter { Drawing }
import ./worker { Change, News, Step, Worker }

const lanes = 3
const max_file = 10
const longest_row = 13

// The work is all of the budget that isn't for the screen's pictures.
table Page | height: Count | work_bytes: Size          | screenful_bytes: Size | title_count: Size {
  plain    | 2             | lanes * max_file + 2 * 16 | 2 * 12                | 20
  mixed    | 4             | lanes * max_file + 2 * 32 | 4 * 16                | 10
}

fn Page.shapes(self) -> List<Shape> {
  match self {
    :plain => [plain(3)]
    :mixed => [plain(4), banner, Shape { ..poster, columns: 2, height: 3 }]
  }
}

fn Page.budget(self, spare_bytes: Size) -> Size { @work_bytes + @screenful_bytes + spare_bytes }

data Row { shape: Shape, cards: List<Card>, column: Int }
type Fetch = running | canceled | waiting_for_helper | with_helper | stopping_helper | returned

// A jump has no direction.
data Move { direction: Direction?, at: Duration }
data Failure { at: Duration, delay: Duration }

type Television {
  worker: Worker,
  page: Page,
  budget: Int,
  now: Duration = 0ms,
  wake: MonotonicTime? = none,
  rows: List<Row> = [],
  row: Int = 0,
  loaded: Set<Picture> = Set(),
  painted: Map<Tile, Picture> = Map(),
  fetches: Map<File, Fetch> = Map(),
  decoding: Picture? = none,      // the last that the helper was given
  spoiled: Set<Picture> = Set(),  // these have failed with a file that's still there
  has_helper_answered: Bool = false,
  left_behind: Map<File, Duration> = Map(),  // since when, for those that are being fetched
  moves: List<Move> = [],
  failed_files: Map<File, Failure> = Map(),
  failures: Map<Picture, Failure> = Map(),
  blank_time: Duration = 0ms,
}

fn Television.new(page: Page, memory: Memory) -> Television {
  total = page.budget(memory.spare_bytes)
  limits = Budget { total, rows: page.height, shapes: page.shapes(), lanes, max_file }
  Television { worker: Worker.new(limits) else panic("it holds a screenful"), page, budget: total }
}

fn small(card: Card) -> Picture { Picture { card, quality: :small } }

fn Television.pictures_from(self, file: File) -> List<Picture> {
  @page.shapes().map(shape => file.picture(shape.format))
}

// How many places a window has to scroll to show a position.
fn scroll_to(position: Int, focus: Int, count: Int, window: Int) -> Int {
  first = max(min(focus, count - window), 0)
  max(max(first - position, position - (first + window - 1)), 0)
}

// How many rows have to scroll to show one. The page is laid out as a list of its plain heights.
fn Television.rows_to(self, index: Int, focus: Int) -> Int {
  var bands = List<Int>()
  for number, row in @rows { bands.grow_by(row.shape.height, number) }
  top = bands.find(focus) else panic("the focus is on a row")
  on_screen = bands.first_items(top + @page.height).last_items(@page.height)
  on_screen.map(number => (number - index).abs()).min() else panic("that row is on the screen")
}

fn Television.tiles(self) -> List<(Tile, Card, Int)> {
  var tiles = List<(Tile, Card, Int)>()
  for index, row in @rows {
    rows_away = @rows_to(index, @row)
    for column, card in row.cards {
      distance = rows_away + scroll_to(column, row.column, row.cards.size, row.shape.columns)
      tiles.push((tile(index, column), card, distance))
    }
  }

  tiles
}

fn Television.visible(self) -> Map<Tile, Card> {
  Map.of(@tiles().filter(entry => entry.2 == 0), entry => (entry.0, entry.1))
}

fn Television.distance(self, card: Card) -> Int {
  @tiles().filter(entry => entry.1 == card).map(entry => entry.2).min() else nowhere
}

fn within(position: Int, count: Int) -> Int { max(min(position, count - 1), 0) }

fn Television.focus(self) -> Tile { tile(@row, @rows.get(@row)?.column else 0) }

// Where some presses would put the focus.
fn Television.after(self, direction: Direction, presses: Int) -> Tile {
  index = within(@row + direction.rows * presses, @rows.size)
  row = @rows.get(index) else return tile(0, 0)
  tile(index, within(row.column + direction.columns * presses, row.cards.size))
}

fn Television.apply(edit self, change: Change) {
  from = @focus()
  neighbors = Map.of(Direction.all, way => (@after(way, 1), way))
  match change {
    :set_row(index, shape, titles) => {
      cards = titles.map(title => Card { title, format: shape.format })
      if index == @rows.size { @rows.push(Row { shape, cards: [], column: 0 }) }
      @rows[index] = Row { shape, cards, column: within(@rows[index].column, cards.size) }
    }
    :remove_row(index) => {
      @rows.remove(index)
      @row = within(if index < @row { @row - 1 } else { @row }, @rows.size)
    }
    :press(:up) => @row = within(@row - 1, @rows.size)
    :press(:down) => @row = within(@row + 1, @rows.size)
    :press(way) => if edit @rows.get(@row) is some(row) {
      row.column = within(row.column + if way is :left { -1 } else { 1 }, row.cards.size)
    }
    :focus(target) => {
      @row = target.row
      @rows[target.row].column = target.column
    }
  }

  @worker.change(change, at(@now))

  to = @focus()
  if change is :set_row(_, _, _) | :remove_row(_) {
    @failures.retain((picture, _) => @rows.any(row => row.cards.has(picture.card)))
    @failed_files.retain(
      (file, _) => @rows.any(row => row.cards.any(card => card.title == file.title))
    )
  } else if to != from {
    @moves.push(Move { direction: neighbors.get(to), at: @now })
  }

  // A television blanks these tiles by itself, without waiting to be told.
  visible = @visible()
  @painted.retain((place, picture) => visible.get(place) == picture.card)
}

fn Television.picture_bytes(self) -> Int { @loaded.keys().sum(picture => picture.bytes()) }

fn Television.draw(edit self, drawing: Drawing) {
  visible = @visible()
  was_painted = @painted.keys()
  for place in drawing.clear { @painted.swap_remove(place) }
  for paint in drawing.paint {
    expect visible.get(paint.tile) == paint.picture.card and @loaded.has(paint.picture)
    @painted[paint.tile] = paint.picture
  }

  for picture in drawing.free {
    expect @loaded.all(other => @distance(other.card) <= @distance(picture.card))
    expect @loaded.swap_remove(picture) and not @painted.values().has(picture)
  }

  // No visible tile went blank, and none is blank while its title has a picture.
  expect was_painted.all(place => @painted.has(place))
  expect visible.all((place, card) => @painted.has(place) or not @loaded.has(small(card)))

  if drawing.load is some(load) {
    expect load.pixels.value == "pixels of file {load.picture}".bytes
    expect @loaded.add(load.picture)
  }

  bytes = @picture_bytes()
  expect bytes + @page.work_bytes <= @budget and bytes == @worker.report(at(@now)).picture_bytes
}

fn Television.set_budget(edit self, total: Size) {
  is_lower = total < @budget
  @budget = total
  drawing = @worker.set_budget(total, at(@now))
  @draw(drawing)
  if drawing.free.last() is some(last) {
    expect is_lower and @picture_bytes() + last.bytes() + @page.work_bytes > total
  }
}

fn Television.is_button_held(self) -> Bool {
  [previous, last] = @moves.last_items(2) else return false
  last.direction is not none
    and last.direction == previous.direction
    and last.at - previous.at < 300ms
    and @now - last.at < 300ms
}

fn Television.is_flying_along_row(self) -> Bool {
  @is_button_held() and @moves.last()?.direction is some(:left | :right)
}

fn Television.is_due(self, failure: Failure?) -> Bool {
  last = failure else return true
  @now >= last.at + last.delay
}

fn Television.lacks(self, picture: Picture) -> Bool {
  not @loaded.has(picture)
    and @is_due(@failures.get(picture))
    and @is_due(@failed_files.get(picture.file()))
}

fn Television.needs_download(self, picture: Picture) -> Bool {
  @lacks(picture) and not @fetches.has(picture.file())
}

fn Television.needs_helper(self, picture: Picture) -> Bool {
  fetch = @fetches.get(picture.file())
  @lacks(picture)
    and (fetch == :waiting_for_helper or (fetch == :with_helper and @decoding != picture))
}

// The pictures that blank tiles are waiting to have made from this file.
fn Television.waiting_for(self, file: File) -> List<Picture> {
  @visible().map((_, card) => small(card)).filter(picture => {
    picture.file() == file and @lacks(picture) and not @spoiled.has(picture)
  })
}

// The free lanes and the helper go first to the other rows' visible tiles, in reading order.
fn Television.check_standing_rows(self, step: Step) {
  var standing = List<Picture>(), needed = List<File>()
  for place, card in @visible() {
    if place.row == @row { continue }

    standing.push(small(card))
    if @needs_download(small(card)) { needed.push_unique(small(card).file()) }
  }

  first = needed.first_items(lanes - @fetches.size)
  expect step.download.first_items(first.size) == first

  if step.decode is some(encoded)
      and standing.first_where(picture => @needs_helper(picture)) is some(next) {
    expect encoded.picture.file() == next.file()
    expect encoded.picture == next or @spoiled.has(next)
  }
}

fn Television.would_show(self, card: Card, focus: Tile) -> Bool {
  for index, row in @rows {
    if @rows_to(index, focus.row) > 0 { continue }

    focused = if index == focus.row { focus.column } else { row.column }
    for column, other in row.cards {
      if other == card and scroll_to(column, focused, row.cards.size, row.shape.columns) == 0 {
        return true
      }
    }
  }

  false
}

// Whether the title is in view, or where the viewer is heading. After a jump, that's nowhere.
fn Television.is_here_or_ahead(self, card: Card) -> Bool {
  heading = if @moves.last() is some(last) { last.direction } else { some(Direction.right) }
  way = heading else return @would_show(card, @focus())
  for presses in 0..longest_row {
    if @would_show(card, @after(way, presses)) { return true }
  }

  false
}

// Whether the title is one step aside, or to the right of where a jump has ended. Until the viewer
// is at rest, a step back doesn't count, and after a jump nothing does.
fn Television.is_aside(self, card: Card) -> Bool {
  is_moving = @moves.last() is some(last) and @now - last.at < 300ms
  if is_moving and @moves.last()?.direction is none { return false }

  heading = @moves.last()?.direction else :right
  for presses in 1..longest_row {
    if @would_show(card, @after(heading, presses)) { return true }
  }

  Direction.all.any(way => {
    not (is_moving and way.is_opposite(heading)) and @would_show(card, @after(way, 1))
  })
}

fn Television.keeps_a_tile_blank(self, file: File) -> Bool {
  @visible().any((_, card) => {
    @needs_download(small(card)) or (@fetches[file] is :with_helper and @needs_helper(small(card)))
  })
}

// A title that's aside or ahead may be fetched. But no blank tile may be kept waiting for it,
// unless it's ahead of a held button.
fn Television.is_left_behind(self, picture: Picture) -> Bool {
  is_in_the_way = @keeps_a_tile_blank(picture.file())
  if is_in_the_way and not @is_button_held() { return not @would_show(picture.card, @focus()) }

  not @is_here_or_ahead(picture.card) and (is_in_the_way or not @is_aside(picture.card))
}

// A decoding is for one shape. Otherwise a file is for all those that don't have their picture.
fn Television.note_left_behind(edit self) {
  files = @fetches.keys().filter(file => {
    if @fetches[file] is :with_helper and @decoding is some(picture) {
      return @is_left_behind(picture)
    }

    @pictures_from(file).all(picture => @loaded.has(picture) or @is_left_behind(picture))
  })

  @left_behind = Map.of(files, file => (file, @left_behind.get(file) else @now))
}

// The worker does nothing more until `time`, so what it has left running is in the way until then.
fn Television.check_left_behind(self, time: Duration) {
  for file, since in @left_behind {
    if time - since <= 200ms { continue }

    expect @fetches[file] is not :running | :waiting_for_helper
    if @fetches[file] is :with_helper { expect not @visible().any((_, card) => @is_held_up(card)) }
  }
}

// On a mixed page, a sharp file may be another shape's alone, unless this one is ready for it.
fn Television.is_held_up(self, card: Card) -> Bool {
  sharp = Picture { card, quality: :sharp }
  is_ready = @is_next(sharp) and @picture_bytes() + sharp.bytes() + @page.work_bytes <= @budget
  @needs_download(small(card))
    or @needs_helper(small(card))
    or (@needs_helper(sharp) and (@page is :plain or is_ready))
}

fn Television.cancel(edit self, file: File) {
  if @fetches[file] is :with_helper {
    expect @decoding is some(picture) and not @would_show(picture.card, @focus())
  } else {
    expect @waiting_for(file).is_empty()
    expect @pictures_from(file).any(picture => not @would_show(picture.card, @focus()))
  }

  match @fetches[file] {
    :running => @fetches[file] = :canceled
    :waiting_for_helper => @drop(file)
    :with_helper => @fetches[file] = :stopping_helper
    :canceled | :stopping_helper | :returned => panic("nothing is canceled twice")
  }
}

fn Television.drop(edit self, file: File) {
  @fetches.swap_remove(file)
  @spoiled.retain(picture => picture.file() != file)
}

// No command says whether a file was kept for another shape, so this has to look.
fn Television.keep_or_drop(edit self, file: File, step: Step) {
  if step.cancel.has(file) or (@worker.transfers.active.has(file) and not step.download.has(file)) {
    expect @tiles().any(entry => entry.1.title == file.title and @decoding?.card != entry.1)
    @fetches[file] = :waiting_for_helper
  } else {
    expect @waiting_for(file).all(picture => @decoding == picture)
    @drop(file)
  }
}

fn Television.is_next(self, picture: Picture) -> Bool {
  @lacks(picture) and (picture.quality is :small or @loaded.has(small(picture.card)))
}

fn Television.start_work(edit self, step: Step) {
  for file in step.download {
    expect @pictures_from(file)
      .any(picture => @distance(picture.card) < nowhere and @is_next(picture))
    expect @fetches.put(file, :running) is none
  }

  expect @fetches.size <= lanes
  if step.decode is some(encoded) {
    expect not @fetches.any((_, fetch) => fetch is :with_helper | :stopping_helper)
    expect @lacks(encoded.picture) and not @spoiled.has(encoded.picture)
    expect encoded.contents.value == "{encoded.picture.file()}".bytes
    expect @fetches.put(encoded.picture.file(), :with_helper) == :waiting_for_helper
    @decoding = encoded.picture
  }
}

fn Television.step(edit self) {
  step = @worker.step(at(@now))
  @draw(step.drawing)
  if @decoding is some(picture) and @fetches.get(picture.file()) == :returned {
    @keep_or_drop(picture.file(), step)
  }

  for file in step.cancel { @cancel(file) }
  if @is_flying_along_row() { @check_standing_rows(step) }
  @start_work(step)
  @note_left_behind()
  @wake = step.wake
  if @wake is some(time) { expect time > at(@now) or step.drawing.load is not none }
}

// Lets time pass, with a step whenever the worker asked for one.
fn Television.wait(edit self, time: Duration) {
  end = @now + time
  @step()
  while @now < end {
    next = min(@wake.map(wake => wake - at(0ms)) else end, end)
    @check_left_behind(next)
    @blank_time += (next - @now) * (@visible().size - @painted.size)
    @now = next
    @step()
  }
}

fn Television.failure_after(self, last: Failure?) -> Failure {
  Failure { at: @now, delay: last.map(failure => min(failure.delay * 2, 1m)) else 1s }
}

// Has a download or the helper finish what it's doing.
fn Television.finish(edit self, file: File, works: Bool) {
  news = match @fetches[file] {
    :waiting_for_helper | :returned => return
    :running | :canceled => @finish_download(file, works)
    :with_helper | :stopping_helper => @finish_decoding(file, works)
  }

  @worker.note(file, news, at(@now))
}

fn Television.finish_download(edit self, file: File, works: Bool) -> News {
  if works {
    @fetches[file] = :waiting_for_helper
    return :downloaded(Frozen.of(copy "{file}".bytes))
  }

  if @fetches.swap_remove(file) == :canceled { return :canceled }

  @failed_files[file] = @failure_after(@failed_files.get(file))
  for picture in @pictures_from(file) {
    if @failures.get(picture) is some(last) and @is_due(last) {
      @failures[picture] = @failure_after(last)
    }
  }

  :failed
}

fn Television.finish_decoding(edit self, file: File, works: Bool) -> News {
  picture = @decoding else panic("the helper was given a picture")
  was_stopped = @fetches.put(file, :returned) == :stopping_helper

  // A helper isn't stopped before its first answer, so it has broken or run out of time.
  had_answered = replace(edit @has_helper_answered, works)
  if was_stopped and had_answered and not works { return :canceled }

  of_file = @failed_files.swap_remove(file)
  last = @failures.swap_remove(picture) else of_file
  if works {
    return :decoded(Frozen.of(copy "pixels of file {picture}".bytes))
  }

  @failures[picture] = @failure_after(last)
  @spoiled.add(picture)
  :failed
}

fn Television.random_shape(self, edit rng: random.Rng) -> Shape {
  shapes = @page.shapes()
  shapes[rng.below(shapes.size)]
}

fn Television.random_change(self, edit rng: random.Rng, button: Direction) -> Change {
  index = rng.below(min(@rows.size + 1, 5))
  match rng.below(12) {
    0 if index < @rows.size => :remove_row(index)
    1 if index < @rows.size => :focus(tile(index, rng.below(max(@rows[index].cards.size, 1))))
    0..=3 => {
      titles = List.filled_by(rng.below(longest_row + 1), _ => "t{rng.below(@page.title_count)}")
      :set_row(index, @random_shape(edit rng), titles)
    }
    else => :press(button)
  }
}

fn Television.play(edit self, seed: u64, turns: Size = 400) {
  var rng = random.new(seed), button = Direction.right
  for _ in 0..turns {
    busy = copy rng.choice(@fetches.keys())
    match rng.below(12) {
      0 => button = Direction.all[rng.below(4)]
      1..=3 => @apply(@random_change(edit rng, button))
      4 => @wait(1ms * rng.below(400))
      5..=6 => @wait(1ms * rng.below(30))
      7 => if busy is some(file) and @fetches[file] is :running | :canceled {
        progress = Progress { received: u32(rng.below(max_file + 1)), size: max_file }
        @worker.note(file, :progress(progress), at(@now))
      }
      else => if busy is some(file) { @finish(file, works: rng.below(8) > 0) }
    }
  }
}

// The viewer lets go, and from now on everything works.
fn Television.settle(edit self) {
  @wait(2m)
  for _ in 0..200 {
    if @fetches.is_empty() and @wake is none { return }
    for file in @fetches.keys() { @finish(file, works: true) }
    @wait(10ms)
  }

  panic("the worker never stops fetching")
}

// The first only holds a screenful of small pictures, and the last holds it sharp with room to
// spare.
table Memory | spare_bytes: Size {
  least      | 0
  tight      | 20
  modest     | 76
  ample      | 376
}

fn Television.check_at_rest(edit self, memory: Memory) {
  @settle()
  expect @painted.size == @visible().size
  if memory is :ample {
    expect @painted.all((_, picture) => picture.quality is :sharp)
  }

  expect @worker.report(at(@now)).blanks.total == @blank_time
}

fn check_every_rule(page: Page, seed: u64, memory: Memory) {
  var television = Television.new(page, memory)
  television.play(seed)
  television.check_at_rest(memory)
}

test "every rule holds on a plain page, whatever the viewer and the network do" (
  seed: u64,
  memory: Memory,
) {
  check_every_rule(:plain, seed, memory)
}

test "every rule holds, however the shapes are mixed" (seed: u64, memory: Memory) {
  check_every_rule(:mixed, seed, memory)
}

test "every rule holds, however the budget changes" (
  seed: u64,
  page: Page,
  first: Memory,
  last: Memory,
) {
  var television = Television.new(page, first), rng = random.new(seed)
  for _ in 0..12 {
    // A viewer who has rested has sharp pictures to lose.
    if rng.below(3) == 0 { television.settle() }
    television.play(u64(rng.below(1 << 32)), turns: rng.below(60))
    most = Memory.all[rng.below(Memory.all.size)].spare_bytes
    television.set_budget(page.budget(rng.below(most + 1)))
  }

  television.set_budget(page.budget(last.spare_bytes))
  television.check_at_rest(last)
}

// These always time out.
data Hangs { downloads: Set<File> = Set(), decodings: Set<Picture> = Set() }

// The viewer lets go, and only those fail.
fn Television.outlast(edit self, edit rng: random.Rng, hangs: Hangs) {
  time_limit = 1s * (10 + rng.below(80))
  for _ in 0..100 {
    @wait(time_limit)
    busy = @fetches.keys().filter(file => @fetches[file] is not :waiting_for_helper)
    file = rng.choice(busy) else continue
    times_out = match @fetches[file] {
      :running => hangs.downloads.has(file)
      :with_helper => @decoding is some(picture) and hangs.decodings.has(picture)
      else => false
    }

    @finish(file, works: not times_out)
  }
}

// On a mixed page, every row has the same titles, so that the shapes share their files.
fn check_hanging(page: Page, seed: u64, quality: Quality) {
  var television = Television.new(page, :ample), rng = random.new(seed)
  television.play(seed)
  for index in 0..max(television.rows.size, page.height) {
    shape = television.random_shape(edit rng)
    titles = List.filled_by(
      shape.columns,
      column => "new{if page is :plain { index } else { 0 }}-{column}",
    )
    television.apply(:set_row(index, shape, titles))
  }

  var hangs = Hangs {}
  for card in Set.of(television.visible().values()) {
    if rng.below(4) == 0 { continue }

    picture = Picture { card, quality }
    if rng.below(2) == 0 {
      hangs.downloads.add(picture.file())
    } else {
      hangs.decodings.add(picture)
    }
  }

  television.outlast(edit rng, hangs)
  for place, card in television.visible() {
    picture = Picture { card, quality }
    if hangs.downloads.has(picture.file()) or hangs.decodings.has(picture) { continue }

    expect television.loaded.has(picture) and television.painted.has(place)
  }
}

test "no picture that hangs keeps another from its tile" (seed: u64, quality: Quality) {
  check_hanging(:plain, seed, quality)
}

test "no picture that hangs keeps another shape of its title from its tile" (
  seed: u64,
  quality: Quality,
) {
  check_hanging(:mixed, seed, quality)
}
