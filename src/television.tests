// Plays random viewers against the worker, on a plain model of a television, a network and a
// helper. The model is written from README.md, and checks the rules in NOTES.md at every command.
import random
import ./abandon { Progress }
import ./artwork { Card, Picture, Quality }
import ./budget { Budget }
import ./helpers { at, plain, tile, tiny }
import ./layout { Direction, Tile }
import ./worker { Change, Drawing, Step, Worker }

const columns = 3
const rows = 2
const lanes = 3
const max_file = 10
const longest_row = 13

// That's all of the budget that isn't for the screen's pictures.
const work_bytes = lanes * max_file + 2 * 16

data Row { cards: List<Card>, column: Int }
type Fetch = running | canceled | waiting_for_helper | with_helper | stopping_helper

// A jump has no direction.
data Move { direction: Direction?, at: Duration }
data Failure { at: Duration, delay: Duration }

type Television {
  worker: Worker,
  budget: Int,
  now: Duration = 0ms,
  wake: MonotonicTime? = none,
  rows: List<Row> = [],
  row: Int = 0,
  loaded: Set<Picture> = Set(),
  painted: Map<Tile, Picture> = Map(),
  fetches: Map<Picture, Fetch> = Map(),
  has_helper_answered: Bool = false,
  left_behind: Map<Picture, Duration> = Map(),  // since when, for those that are being fetched
  seen: Set<Card> = Set(),
  moves: List<Move> = [],
  failures: Map<Picture, Failure> = Map(),
  blank_time: Duration = 0ms,
}

fn Television.new(picture_bytes: Size) -> Television {
  total = work_bytes + picture_bytes
  limits = Budget { total, rows, shapes: [plain(columns)], lanes, max_file }
  Television { worker: Worker.new(limits) else panic("it holds a screenful"), budget: total }
}

fn small(card: Card) -> Picture { Picture { card, quality: :small } }
fn file_for(picture: Picture) -> Text { "{picture.quality}/{picture.card.title}" }

// How many places a window has to scroll to show a position.
fn scroll_to(position: Int, focus: Int, count: Int, window: Int) -> Int {
  first = max(min(focus, count - window), 0)
  max(max(first - position, position - (first + window - 1)), 0)
}

fn Television.tiles(self) -> List<(Tile, Card, Int)> {
  var tiles = List<(Tile, Card, Int)>()
  for index, row in @rows {
    for column, card in row.cards {
      distance = scroll_to(index, @row, @rows.size, rows)
        + scroll_to(column, row.column, row.cards.size, columns)
      tiles.push((tile(index, column), card, distance))
    }
  }

  tiles
}

fn Television.visible(self) -> Map<Tile, Card> {
  Map.of(@tiles().filter(entry => entry.2 == 0), entry => (entry.0, entry.1))
}

fn Television.distance(self, card: Card) -> Int {
  @tiles().filter(entry => entry.1 == card).map(entry => entry.2).min() else 1000
}

fn within(position: Int, count: Int) -> Int { max(min(position, count - 1), 0) }

fn Television.focus(self) -> Tile { tile(@row, @rows.get(@row)?.column else 0) }

// Where some presses would put the focus.
fn Television.after(self, direction: Direction, presses: Int) -> Tile {
  index = within(@row + direction.rows * presses, @rows.size)
  row = @rows.get(index) else return tile(0, 0)
  tile(index, within(row.column + direction.columns * presses, row.cards.size))
}

fn Television.apply(edit self, change: Change) {
  from = @focus()
  neighbors = Map.of(Direction.all, way => (@after(way, 1), way))
  match change {
    :set_row(index, shape, titles) => {
      cards = titles.map(title => Card { title, format: shape.format })
      if index == @rows.size { @rows.push(Row { cards: [], column: 0 }) }
      @rows[index] = Row { cards, column: within(@rows[index].column, cards.size) }
    }
    :remove_row(index) => {
      @rows.remove(index)
      @row = within(if index < @row { @row - 1 } else { @row }, @rows.size)
    }
    :press(:up) => @row = within(@row - 1, @rows.size)
    :press(:down) => @row = within(@row + 1, @rows.size)
    :press(way) => if edit @rows.get(@row) is some(row) {
      row.column = within(row.column + if way is :left { -1 } else { 1 }, row.cards.size)
    }
    :focus(target) => {
      @row = target.row
      @rows[target.row].column = target.column
    }
  }

  @worker.change(change, at(@now))

  to = @focus()
  if change is :set_row(_, _, _) | :remove_row(_) {
    @failures.retain((picture, _) => @rows.any(row => row.cards.has(picture.card)))
    @seen.retain(card => @rows.any(row => row.cards.has(card)))
  } else if to != from {
    @moves.push(Move { direction: neighbors.get(to), at: @now })
  }

  // A television blanks these tiles by itself, without waiting to be told.
  visible = @visible()
  @painted.retain((place, picture) => visible.get(place) == picture.card)
  @seen.extend(visible.values())
}

fn Television.draw(edit self, drawing: Drawing) {
  visible = @visible()
  was_painted = @painted.keys()
  for place in drawing.clear { @painted.swap_remove(place) }
  for paint in drawing.paint {
    expect visible.get(paint.tile) == paint.picture.card and @loaded.has(paint.picture)
    @painted[paint.tile] = paint.picture
  }

  for picture in drawing.free {
    expect @loaded.all(other => @distance(other.card) <= @distance(picture.card))
    expect @loaded.swap_remove(picture) and not @painted.values().has(picture)
  }

  // No visible tile went blank, and none is blank while its title has a picture.
  expect was_painted.all(place => @painted.has(place))
  expect visible.all((place, card) => @painted.has(place) or not @loaded.has(small(card)))

  if drawing.load is some(load) {
    expect load.pixels.value == "pixels of file {load.picture}".bytes
    expect @loaded.add(load.picture)
  }

  bytes = @loaded.keys().sum(picture => if picture.quality is :small { 4 } else { 16 })
  expect bytes + work_bytes <= @budget and bytes == @worker.report(at(@now)).picture_bytes
}

fn Television.is_flying_along_row(self) -> Bool {
  [previous, last] = @moves.last_items(2) else return false
  last.direction is some(:left | :right)
    and last.direction == previous.direction
    and last.at - previous.at < 300ms
    and @now - last.at < 300ms
}

fn Television.needs_download(self, picture: Picture) -> Bool {
  if @failures.get(picture) is some(failure) and @now < failure.at + failure.delay { return false }

  not @loaded.has(picture) and not @fetches.has(picture)
}

// The free lanes and the helper go first to the other rows' visible tiles, in reading order.
fn Television.check_standing_rows(self, step: Step) {
  var standing = List<Picture>()
  for place, card in @visible() {
    if place.row != @row { standing.push_unique(small(card)) }
  }

  needed = standing.filter(picture => @needs_download(picture))
  first = needed.first_items(lanes - @fetches.size)
  expect step.download.first_items(first.size) == first.map(picture => picture.file())
  expect not standing.any(picture => step.cancel.has(picture.file()))

  if step.decode is some(encoded)
      and standing.first_where(picture => @fetches.get(picture) == :waiting_for_helper)
        is some(next) {
    expect encoded.picture == next
  }
}

fn Television.would_show(self, card: Card, focus: Tile) -> Bool {
  for index, row in @rows {
    if scroll_to(index, focus.row, @rows.size, rows) > 0 { continue }

    focused = if index == focus.row { focus.column } else { row.column }
    for column, other in row.cards {
      if other == card and scroll_to(column, focused, row.cards.size, columns) == 0 { return true }
    }
  }

  false
}

// Whether the title is in view, or where the viewer is heading. After a jump, that's nowhere.
fn Television.is_here_or_ahead(self, card: Card) -> Bool {
  heading = if @moves.last() is some(last) { last.direction } else { some(Direction.right) }
  way = heading else return @would_show(card, @focus())
  for presses in 0..longest_row {
    if @would_show(card, @after(way, presses)) { return true }
  }

  false
}

// Whether the title is one step aside, or to the right of where a jump has ended. Until the viewer
// is at rest, a step back doesn't count, and after a jump nothing does.
fn Television.is_aside(self, card: Card) -> Bool {
  is_moving = @moves.last() is some(last) and @now - last.at < 300ms
  if is_moving and @moves.last()?.direction is none { return false }

  heading = @moves.last()?.direction else :right
  for presses in 1..longest_row {
    if @would_show(card, @after(heading, presses)) { return true }
  }

  Direction.all.any(way => {
    not (is_moving and way.is_opposite(heading)) and @would_show(card, @after(way, 1))
  })
}

fn Television.keeps_a_tile_blank(self, picture: Picture) -> Bool {
  @visible().any((_, card) => {
    @needs_download(small(card))
      or (@fetches[picture] is :with_helper and @fetches.get(small(card)) == :waiting_for_helper)
  })
}

// A title that's just aside may be fetched. But if it's been in view, it was flown past, and no
// blank tile may be kept waiting for it.
fn Television.note_left_behind(edit self) {
  pictures = @fetches.keys().filter(picture => {
    is_in_the_way = @seen.has(picture.card) and @keeps_a_tile_blank(picture)
    not @is_here_or_ahead(picture.card) and (is_in_the_way or not @is_aside(picture.card))
  })

  @left_behind = Map.of(pictures, picture => (picture, @left_behind.get(picture) else @now))
}

// The worker does nothing more until `time`, so what it has left running is in the way until then.
fn Television.check_left_behind(self, time: Duration) {
  for picture, since in @left_behind {
    if time - since <= 200ms { continue }

    expect @fetches[picture] is not :running | :waiting_for_helper
    if @fetches[picture] is :with_helper {
      expect not @visible().any((_, card) => @is_held_up(card))
    }
  }
}

fn Television.is_held_up(self, card: Card) -> Bool {
  @needs_download(small(card))
    or @fetches.any((picture, fetch) => picture.card == card and fetch is :waiting_for_helper)
}

fn Television.cancel(edit self, picture: Picture) {
  expect not @would_show(picture.card, @focus())
  match @fetches[picture] {
    :running => @fetches[picture] = :canceled
    :waiting_for_helper => @fetches.swap_remove(picture)
    :with_helper => @fetches[picture] = :stopping_helper
    :canceled | :stopping_helper => panic("nothing is canceled twice")
  }
}

fn Television.start_work(edit self, step: Step) {
  for file in step.download {
    picture = file.picture(tiny)
    expect not @loaded.has(picture) and @fetches.put(picture, :running) is none
    expect picture.quality is :small or @loaded.has(small(picture.card))
  }

  expect @fetches.size <= lanes
  if step.decode is some(encoded) {
    expect not @fetches.any((_, fetch) => fetch is :with_helper | :stopping_helper)
    expect encoded.file.value == file_for(encoded.picture).bytes
    expect @fetches.put(encoded.picture, :with_helper) == :waiting_for_helper
  }
}

fn Television.step(edit self) {
  step = @worker.step(at(@now))
  @draw(step.drawing)
  for file in step.cancel { @cancel(file.picture(tiny)) }
  if @is_flying_along_row() { @check_standing_rows(step) }
  @start_work(step)
  @note_left_behind()
  @wake = step.wake
  if @wake is some(time) { expect time > at(@now) or step.drawing.load is not none }
}

// Lets time pass, with a step whenever the worker asked for one.
fn Television.wait(edit self, time: Duration) {
  end = @now + time
  @step()
  while @now < end {
    next = min(@wake.map(wake => wake - at(0ms)) else end, end)
    @check_left_behind(next)
    @blank_time += (next - @now) * (@visible().size - @painted.size)
    @now = next
    @step()
  }
}

// Has a download or the helper finish what it's doing.
fn Television.finish(edit self, picture: Picture, works: Bool) {
  match @fetches[picture] {
    :waiting_for_helper => {}
    :running | :canceled if works => {
      @fetches[picture] = :waiting_for_helper
      @worker.note(picture.file(), :downloaded(Frozen.of(copy file_for(picture).bytes)), at(@now))
    }
    :with_helper | :stopping_helper if works => {
      @fetches.swap_remove(picture)
      @failures.swap_remove(picture)
      @has_helper_answered = true
      @worker.note(
        picture.file(),
        :decoded(Frozen.of(copy "pixels of file {picture}".bytes)),
        at(@now),
      )
    }
    else => {
      // A helper isn't stopped before its first answer, so it has broken or run out of time.
      fetch = @fetches.swap_remove(picture)
      was_canceled = fetch == :canceled or (fetch == :stopping_helper and @has_helper_answered)
      if fetch is some(:with_helper | :stopping_helper) { @has_helper_answered = false }
      if not was_canceled {
        delay = @failures.get(picture).map(last => min(last.delay * 2, 1m)) else 1s
        @failures[picture] = Failure { at: @now, delay }
      }

      @worker.note(picture.file(), if was_canceled { :canceled } else { :failed }, at(@now))
    }
  }
}

fn Television.random_change(self, edit rng: random.Rng, held: Direction) -> Change {
  index = rng.below(min(@rows.size + 1, 5))
  match rng.below(12) {
    0 if index < @rows.size => :remove_row(index)
    1 if index < @rows.size => :focus(tile(index, rng.below(max(@rows[index].cards.size, 1))))
    0..=3 => :set_row(
      index,
      plain(columns),
      List.filled_by(rng.below(longest_row + 1), _ => "t{rng.below(20)}"),
    )
    else => :press(held)
  }
}

fn Television.play(edit self, seed: u64) {
  var rng = random.new(seed), held = Direction.right
  for _ in 0..400 {
    busy = copy rng.choice(@fetches.keys())
    match rng.below(12) {
      0 => held = Direction.all[rng.below(4)]
      1..=3 => @apply(@random_change(edit rng, held))
      4 => @wait(1ms * rng.below(400))
      5..=6 => @wait(1ms * rng.below(30))
      7 => if busy is some(picture) and @fetches[picture] is :running | :canceled {
        progress = Progress { received: u32(rng.below(max_file + 1)), size: max_file }
        @worker.note(picture.file(), :progress(progress), at(@now))
      }
      else => if busy is some(picture) { @finish(picture, works: rng.below(8) > 0) }
    }
  }
}

// The viewer lets go, and from now on everything works.
fn Television.settle(edit self) {
  @wait(2m)
  for _ in 0..200 {
    if @fetches.is_empty() and @wake is none { return }
    for picture in @fetches.keys() { @finish(picture, works: true) }
    @wait(10ms)
  }

  panic("the worker never stops fetching")
}

// The first only holds a screenful of small pictures, and the last holds every picture.
table Memory | bytes: Size {
  least      | 24
  tight      | 44
  modest     | 100
  ample      | 400
}

test "every rule holds, whatever the viewer and the network do" (seed: u64, memory: Memory) {
  var television = Television.new(memory.bytes)
  television.play(seed)
  television.settle()

  expect television.painted.size == television.visible().size
  if memory is :ample {
    expect television.painted.all((_, picture) => picture.quality is :sharp)
  }

  expect television.worker.report(at(television.now)).blanks.total == television.blank_time
}

// The viewer lets go, and these pictures always time out, either in a download or with the helper.
fn Television.outlast(edit self, edit rng: random.Rng, hangs: Map<Picture, Fetch>) {
  time_limit = 1s * (10 + rng.below(80))
  for _ in 0..100 {
    @wait(time_limit)
    busy = @fetches.keys().filter(picture => @fetches[picture] is not :waiting_for_helper)
    picture = rng.choice(busy) else continue
    @finish(picture, works: hangs.get(picture) != @fetches[picture])
  }
}

test "no picture that hangs keeps another from its tile" (seed: u64, quality: Quality) {
  var television = Television.new(Memory.ample.bytes), rng = random.new(seed)
  television.play(seed)
  for index in 0..max(television.rows.size, rows) {
    television.apply(
      :set_row(index, plain(columns), List.filled_by(columns, column => "new{index}-{column}"))
    )
  }

  var hangs = Map<Picture, Fetch>()
  for _, card in television.visible() {
    if rng.below(4) == 0 { continue }
    hangs[Picture { card, quality }] = if rng.below(2) == 0 { :running } else { :with_helper }
  }

  television.outlast(edit rng, hangs)
  for place, card in television.visible() {
    picture = Picture { card, quality }
    expect hangs.has(picture) or (television.loaded.has(picture) and television.painted.has(place))
  }
}
