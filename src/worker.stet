// Makes every decision, and does no input or output. Tell it what has happened with `change` and
// `note`, and then ask it what to do with `step`.
import ./abandon { Progress }
import ./artwork { Card, File, Picture, Quality, Shape }
import ./budget { Budget }
import ./cache { Cache }
import ./forecast { Forecast }
import ./layout { Direction, Layout, Tile }
import ./painter { Drawing, Painter, picture_after }
import ./retries { Retries }
import ./screen { Blanks }
import ./transfers { Buffer, Encoded, Loaded, Transfer, Transfers }

part worker/step, worker/drawing, worker/wanted, worker/sharing, worker/giving_way
part worker/downloads, worker/specs

pub type Change =
  | set_row(Size, Shape, List<Text>)
  | remove_row(Size)
  | press(Direction)
  | focus(Tile)

pub spec fn Change.has_only(self, shapes: [Shape]) -> Bool {
  if self is :set_row(_, shape, _) { shapes.has(shape) } else { true }
}

// What has become of a download or a decoding.
pub type News = progress(Progress) | downloaded(Buffer) | decoded(Buffer) | canceled | failed

pub data Step {
  drawing: Drawing,
  // A file that was waiting for the helper is gone already, so no news of it is expected.
  cancel: List<File>,
  download: List<File>,
  decode: Encoded?,
  // When to take the next step, if nothing happens before then.
  wake: MonotonicTime?,
}

// What has become of the transfers so far.
pub data Counts {
  started: Size = 0,
  canceled: Size = 0,
  spared: Size = 0,  // abandoned, but close enough to finish
  failed: Size = 0,  // downloads and decodings alike
}

pub data Report { blanks: Blanks, transfers: Counts, picture_bytes: Size }

pub type Worker {
  pub readonly limits: Budget,
  page: Layout,
  cache: Cache,
  pub readonly transfers: Transfers,
  painter: Painter = Painter.new(),
  forecast: Forecast = Forecast.new(),
  retries: Retries = Retries.new(),
  counts: Counts = Counts {},
  has_input_ended: Bool = false,
}
  claim @transfers.lanes == @limits.lanes
  claim @page.screen_height == @limits.rows and @page.has_rows_within(@limits.largest_row())
  claim @page.has_only(@limits.shapes)
  claim @painter.screen.follows(@page)
  claim @limits.for_pictures() == @cache.capacity

  // The screen's pictures, a file for each transfer and two pictures in passing fit in the budget.
  claim @cache.used + @transfers.active.size * @limits.max_file + 2 * @limits.largest_picture()
    <= @limits.total

  claim every tile: Tile {
    if @painter.screen.picture_on(tile) is some(picture) { @cache.has(picture) }
  }

  // Only a step or a new budget draws or frees a picture.
  claim every pub method except [step, set_budget] {
    @painter.sent == old @painter.sent and identical(@cache, old @cache)
  }

  // Only a step changes when a transfer was abandoned.
  claim every pub method except [step] {
    every file, transfer in @transfers.active {
      (old @transfers).active.get(file) is some(before) and transfer.abandoned == before.abandoned
    }
  }

  // A budget lasts until the next.
  claim every pub method except [set_budget] { @limits == old @limits }

  // Only a change moves the view or has a tile cleared.
  claim every pub method except [change] {
    identical(@page, old @page)
      and every tile in @painter.to_clear { (old @painter.to_clear).has(tile) }
  }

// Returns none if the budget is below its minimum.
pub fn Worker.new(limits: Budget) -> Worker? {
  Worker {
    limits,
    page: Layout.new(limits.rows),
    cache: Cache.new(try limits.for_pictures()),
    transfers: Transfers.new(limits.lanes),
  }
}

pub fn Worker.change(edit self, take change: Change, now: MonotonicTime) {
  proved require change.has_only(@limits.shapes)

  // A tile is only cleared if it has left the view, or has another card.
  claim every tile in @painter.to_clear {
    (old @painter.to_clear).has(tile)
      or (picture_after(@painter.sent, tile) is some(picture)
        and not @page.shows(tile, picture.card))
  }

  match take change {
    :set_row(index, shape, titles) => {
      @page.set_row(index, shape, titles)
      @retries.forget_removed(@page)
    }
    :remove_row(index) => {
      @page.remove_row(index)
      @retries.forget_removed(@page)
    }
    :press(direction) =>
      move_focus(edit @page, edit @forecast, @page.focus_after(direction, 1), now)
    :focus(tile) => move_focus(edit @page, edit @forecast, tile, now)
  }

  // This can't wait for the step. A tile that changes and changes back has lost its picture.
  @painter.follow(@page, now)
}

// A move to the next tile counts as a press, however it was sent. A press against the end of a row
// moves nothing, so the viewer comes to rest there.
fn move_focus(edit page: Layout, edit forecast: Forecast, tile: Tile, now: MonotonicTime) {
  if tile == page.focus() { return }

  direction = Direction.all.first_where(way => page.focus_after(way, 1) == tile)
  page.set_focus(tile)
  forecast.note_move(direction, now)
}

// From now on the worker only finishes the visible tiles, and doesn't try a failed picture again.
pub fn Worker.end_input(edit self) { @has_input_ended = true }

// Ask this after a step that has no `wake`.
pub fn Worker.is_done(self) -> Bool { @has_input_ended and @transfers.active.is_empty() }

pub fn Worker.note(edit self, file: File, take news: News, now: MonotonicTime) {
  // A file keeps its lane, and its share of the budget, unless its download has come to nothing.
  claim every other: File {
    @transfers.active.has(other)
      == ((old @transfers).active.get(other) is some(before)
        and not (other == file
          and (old news) is :canceled | :failed
          and not before.is_with_helper()))
  }

  transfer = @transfers.active[file]
  match take news {
    :progress(progress) => @transfers.note_progress(file, progress)
    :downloaded(contents) => {
      if transfer.abandoned is not none { @counts.spared += 1 }
      @transfers.note_downloaded(file, contents)
    }
    :decoded(pixels) => @transfers.note_returned(file, :decoded(pixels))
    :canceled => {
      if file.quality is :small { @forecast.note_unfinished(now - transfer.started) }
      if transfer.is_with_helper() { return @transfers.note_returned(file, :stopped) }

      @transfers.end(file)
      @counts.canceled += 1
    }
    :failed => {
      @counts.failed += 1
      if transfer.is_with_helper() {
        @retries.note_failed_decoding(transfer.picture, now)
        @transfers.note_returned(file, :failed)
      } else {
        @retries.note_failed_download(file, @limits.shapes, now)
        @transfers.end(file)
      }
    }
  }
}

pub fn Worker.report(self, now: MonotonicTime) -> Report {
  Report { blanks: @painter.screen.blanks(now), transfers: @counts, picture_bytes: @cache.used }
}
