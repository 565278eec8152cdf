// Makes every decision, and does no input or output. Tell it what has happened with `change` and
// `note`, and then ask it what to do with `step`.
import ./abandon { Progress }
import ./artwork { Card, File, Picture, Quality, Shape }
import ./budget { Budget }
import ./cache { Cache }
import ./forecast { Forecast }
import ./layout { Direction, Layout, Tile }
import ./retries { Retries }
import ./screen { Blanks, Paint, Screen }
import ./transfers { Buffer, Encoded, Loaded, Transfer, Transfers }

pub type Change =
  | set_row(Size, Shape, List<Text>)
  | remove_row(Size)
  | press(Direction)
  | focus(Tile)

pub spec fn Change.has_only(self, shapes: [Shape]) -> Bool {
  if self is :set_row(_, shape, _) { shapes.has(shape) } else { true }
}

// What has become of a download or a decoding.
pub type News = progress(Progress) | downloaded(Buffer) | decoded(Buffer) | canceled | failed

// The screen has to get these in the order of the fields. Then no tile is left with a picture
// that's been freed, and the room for a picture is free before it's loaded.
pub data Drawing { clear: List<Tile>, paint: List<Paint>, free: List<Picture>, load: Loaded? }

pub data Step {
  drawing: Drawing,
  // A file that was waiting for the helper is gone already, so no news of it is expected.
  cancel: List<File>,
  download: List<File>,
  decode: Encoded?,
  // When to take the next step, if nothing happens before then.
  wake: MonotonicTime?,
}

// What has become of the transfers so far.
pub data Counts {
  started: Size = 0,
  canceled: Size = 0,
  spared: Size = 0,  // abandoned, but close enough to finish
  failed: Size = 0,  // downloads and decodings alike
}

pub data Report { blanks: Blanks, transfers: Counts, picture_bytes: Size }

pub type Worker {
  pub readonly limits: Budget,
  page: Layout,
  cache: Cache,
  pub readonly transfers: Transfers,
  screen: Screen = Screen.new(),
  forecast: Forecast = Forecast.new(),
  retries: Retries = Retries.new(),
  to_clear: List<Tile> = [],
  counts: Counts = Counts {},
  has_input_ended: Bool = false,
  sent: ProofOnly<List<Drawing>> = proof_only([]),  // every drawing so far
}
  claim @transfers.lanes == @limits.lanes
  claim @page.screen_height == @limits.rows and @page.has_rows_within(@limits.largest_row())
  claim @page.has_only(@limits.shapes)
  claim @screen.follows(@page)
  claim @limits.for_pictures() == @cache.capacity

  // The screen's pictures, a file for each transfer and two pictures in passing fit in the budget.
  claim @cache.used + @transfers.active.size * @limits.max_file + 2 * @limits.largest_picture()
    <= @limits.total

  // `screen` is what a television would show after the drawings so far, and the clears that are
  // owed.
  claim every tile: Tile {
    @screen.picture_on(tile) == if @to_clear.has(tile) { none } else { picture_after(@sent, tile) }
  }

  claim every tile: Tile {
    if @screen.picture_on(tile) is some(picture) { @cache.has(picture) }
  }

  // Only a step or a new budget draws or frees a picture.
  claim every pub method except [step, set_budget] {
    @sent == old @sent and identical(@cache, old @cache)
  }

  // Only a step changes when a transfer was abandoned.
  claim every pub method except [step] {
    every file, transfer in @transfers.active {
      (old @transfers).active.get(file) is some(before) and transfer.abandoned == before.abandoned
    }
  }

  // A budget lasts until the next.
  claim every pub method except [set_budget] { @limits == old @limits }

  // Only a change moves the view or has a tile cleared.
  claim every pub method except [change] {
    identical(@page, old @page) and every tile in @to_clear { (old @to_clear).has(tile) }
  }

// What's on a tile of a television that starts blank, and obeys these drawings.
spec fn picture_after(drawings: [Drawing], tile: Tile) -> Picture? {
  latest = try drawings.last()
  if latest.paint.last_where(paint => paint.tile == tile) is some(paint) { return paint.picture }
  if latest.clear.has(tile) { none } else { picture_after(drawings[..drawings.size - 1], tile) }
}

// Returns none if the budget is below its minimum.
pub fn Worker.new(limits: Budget) -> Worker? {
  Worker {
    limits,
    page: Layout.new(limits.rows),
    cache: Cache.new(try limits.for_pictures()),
    transfers: Transfers.new(limits.lanes),
  }
}

pub fn Worker.change(edit self, take change: Change, now: MonotonicTime) {
  proved require change.has_only(@limits.shapes)

  // A tile is only cleared if it has left the view, or has another card.
  claim every tile in @to_clear {
    (old @to_clear).has(tile)
      or (picture_after(@sent, tile) is some(picture) and not @page.shows(tile, picture.card))
  }

  match take change {
    :set_row(index, shape, titles) => {
      @page.set_row(index, shape, titles)
      @retries.forget_removed(@page)
    }
    :remove_row(index) => {
      @page.remove_row(index)
      @retries.forget_removed(@page)
    }
    :press(direction) =>
      move_focus(edit @page, edit @forecast, @page.focus_after(direction, 1), now)
    :focus(tile) => move_focus(edit @page, edit @forecast, tile, now)
  }

  // This can't wait for the step. A tile that changes and changes back has lost its picture.
  @to_clear.append(@screen.follow(@page, now))
}

// A move to the next tile counts as a press, however it was sent. A press against the end of a row
// moves nothing, so the viewer comes to rest there.
fn move_focus(edit page: Layout, edit forecast: Forecast, tile: Tile, now: MonotonicTime) {
  if tile == page.focus() { return }

  direction = Direction.all.first_where(way => page.focus_after(way, 1) == tile)
  page.set_focus(tile)
  forecast.note_move(direction, now)
}

// Returns the drawing that gives the memory back. It's the next step that uses any new room.
pub fn Worker.set_budget(edit self, total: Size, now: MonotonicTime) -> Drawing {
  claim @limits == Budget { ..old @limits, total }

  // It isn't a move, and it cancels and fails nothing.
  claim identical(@forecast, old @forecast) and identical(@transfers, old @transfers)
  claim identical(@retries, old @retries) and @counts == old @counts

  // Raising the budget, or giving the same one again, frees nothing.
  claim if total >= (old @limits).total { result.free.is_empty() }
  claim @is_freeing_right(result.free)

  // The pictures that are no longer counted are exactly those that the screen is told to free.
  claim result.load is none and every picture: Picture {
    @cache.has(picture) == ((old @cache).has(picture) and not result.free.has(picture))
  }

  // Once the television has obeyed, its tiles are right, and none has gone blank for it.
  claim @sent == old @sent + [result] and @are_tiles_right(result)
  claim every paint in result.paint { @page.card_at(paint.tile) == paint.picture.card }
  claim every tile: Tile {
    if picture_after(old @sent, tile) is not none and not (old @to_clear).has(tile) {
      picture_after(@sent, tile) is not none
    }
  }

  claim every (_, card) in @page.view() {
    if (old @cache).best.has(card) { @cache.best.has(card) }
  }

  proof cache.screenful_is_enough(@cache, @page, @limits.largest_row())
  @limits.total = total
  capacity = @limits.for_pictures() else panic("the runner refuses a budget below the minimum")
  free = @cache.resize(capacity, @page)
  paint = @screen.repaint(@page, @cache, now)
  prove every tile: Tile {
    if @screen.picture_on(tile) is some(picture) {
      @page.shows(tile, picture.card)
        and @page.distance(picture.card) == 0
        and @cache.best.get(picture.card) == picture.quality
    }
  }

  drawing = Drawing { clear: replace(edit @to_clear, []), paint, free, load: none }
  @sent = proof_only(@sent + [drawing])
  drawing
}

// From now on the worker only finishes the visible tiles, and doesn't try a failed picture again.
pub fn Worker.end_input(edit self) { @has_input_ended = true }

// Ask this after a step that has no `wake`.
pub fn Worker.is_done(self) -> Bool { @has_input_ended and @transfers.active.is_empty() }

pub fn Worker.note(edit self, file: File, take news: News, now: MonotonicTime) {
  // A file keeps its lane, and its share of the budget, unless its download has come to nothing.
  claim every other: File {
    @transfers.active.has(other)
      == ((old @transfers).active.get(other) is some(before)
        and not (other == file
          and (old news) is :canceled | :failed
          and not before.is_with_helper()))
  }

  transfer = @transfers.active[file]
  match take news {
    :progress(progress) => @transfers.note_progress(file, progress)
    :downloaded(contents) => {
      if transfer.abandoned is not none { @counts.spared += 1 }
      @transfers.note_downloaded(file, contents)
    }
    :decoded(pixels) => @transfers.note_returned(file, :decoded(pixels))
    :canceled => {
      if file.quality is :small { @forecast.note_unfinished(now - transfer.started) }
      if transfer.is_with_helper() { return @transfers.note_returned(file, :stopped) }

      @transfers.end(file)
      @counts.canceled += 1
    }
    :failed => {
      @counts.failed += 1
      if transfer.is_with_helper() {
        @retries.note_failed_decoding(transfer.picture, now)
        @transfers.note_returned(file, :failed)
      } else {
        @retries.note_failed_download(file, @limits.shapes, now)
        @transfers.end(file)
      }
    }
  }
}

pub fn Worker.step(edit self, now: MonotonicTime) -> Step {
  // A picture is only painted on a tile that has its card now.
  claim every paint in result.drawing.paint { @page.card_at(paint.tile) == paint.picture.card }

  // Once the television has obeyed this step, its tiles are right.
  claim @sent == old @sent + [result.drawing] and @are_tiles_right(result.drawing)

  // A tile only goes blank if a change had it cleared.
  claim every tile: Tile {
    if picture_after(old @sent, tile) is not none and not (old @to_clear).has(tile) {
      picture_after(@sent, tile) is not none
    }
  }

  // A new picture is painted by the next step, which is due at once.
  claim if result.drawing.load is not none { result.wake == now }

  // A card that's in view never loses its last picture.
  claim every (_, card) in @page.view() {
    if (old @cache).best.has(card) { @cache.best.has(card) }
  }

  claim @is_freeing_right(result.drawing.free)
  claim if result.drawing.load is none { result.drawing.free.is_empty() }

  // The pictures that are counted are exactly those that the screen was told to load and not free.
  claim every picture: Picture {
    @cache.has(picture)
      == (result.drawing.load?.picture == picture
        or ((old @cache).has(picture) and not result.drawing.free.has(picture)))
  }

  // No file is downloaded while it's already being downloaded, for any shape, or twice in one step.
  claim every file in result.download {
    (old @transfers).active.get(file)?.stage != :downloading
      and result.download.count(other => other == file) == 1
  }

  // Nor is one for a picture that's loaded, or for a sharp one whose card has no small one.
  claim every file in result.download {
    @transfers.active.get(file)?.picture is some(picture)
      and not @cache.has(picture)
      and (picture.quality is :small or @cache.best.has(picture.card))
  }

  // While left or right is held, nothing out of view is downloaded if a visible tile of another row
  // is left waiting for a lane.
  claim if @forecast.is_flying_along_row(now) and not @has_input_ended {
    every file in result.download, (tile, card) in @page.view() {
      if @transfers.active.get(file)?.picture is some(picture)
          and @page.distance(picture.card) > 0
          and tile.row != @page.focus().row {
        not @is_waiting_for_lane(Picture { card, quality: :small }, now)
      }
    }
  }

  // A blank tile only waits for a lane if all are in use, and a file for the helper if that's busy.
  claim every (_, card) in @page.view() {
    if @is_waiting_for_lane(Picture { card, quality: :small }, now) {
      @transfers.active.size == @limits.lanes
    }
  }

  claim every _, transfer in @transfers.active {
    if transfer.stage is :downloaded(_) { @transfers.is_helper_busy() }
  }

  // A file that the helper is done with has been passed on or ended.
  claim every _, transfer in @transfers.active { transfer.stage is not :returned(_, _) }

  // The runner is told of each download or decoding that starts or is canceled.
  claim every file, transfer in @transfers.active {
    before = (old @transfers).active.get(file)
    if before?.stage != transfer.stage {
      match transfer.stage {
        :downloading => result.download.has(file)
        :downloaded(_) => before?.stage is some(:returned(_, _))
        :decoding(_) => result.decode?.picture == transfer.picture
        else => result.cancel.has(file)
      }
    }
  }

  // And it's told to start no others, so each one is counted against the lanes and the helper.
  claim every file in result.download { @transfers.active.get(file)?.stage == :downloading }
  claim if result.decode is some(encoded) {
    file = encoded.picture.file()
    (old @transfers).active.get(file)?.stage is some(:downloaded(_) | :returned(_, _))
      and @transfers.active.get(file)?.stage is some(:decoding(_))
  }

  // A visible card's small picture is never thrown away once it's decoded.
  claim every file, transfer in (old @transfers).active {
    if transfer.stage is :returned(_, :decoded(_))
        and file.quality is :small
        and @page.distance(transfer.picture.card) == 0 {
      @cache.has(transfer.picture)
    }
  }

  // If it has failed, there's a step when its next try is due.
  claim every (_, card) in @page.view() {
    if @retries.due(Picture { card, quality: :small }) is some(due)
        and now < due
        and not @has_input_ended {
      result.wake is some(wake) and wake <= due
    }
  }

  // A transfer is abandoned from the first step at which it's neither in view nor wanted. One
  // that's wanted may be too, but only while a tile is blank and no button is held.
  claim every file, transfer in @transfers.active {
    picture = transfer.picture
    is_wanted = wanted_pictures(@page, @forecast, @retries, @has_input_ended, now).has(picture)
    if transfer.abandoned is some(since) {
      @page.distance(picture.card) > 0
        and (not is_wanted or @may_predicted_give_way(now))
        and since == ((old @transfers).active.get(file)?.abandoned else now)
    } else {
      @page.distance(picture.card) == 0 or is_wanted
    }
  }

  // There's a step 200 ms later, and from then on it's in no visible card's way.
  claim every _, transfer in @transfers.active { not @is_overstaying(transfer, now) }
  claim every _, transfer in @transfers.active {
    if transfer.abandoned is some(since) and now - since < 200ms {
      result.wake is some(wake) and wake <= since + 200ms
    }
  }

  // A transfer only ends here if the helper is done with it or it's canceled, and none is canceled
  // while it's in view.
  claim every file, transfer in (old @transfers).active {
    @transfers.active.has(file) or transfer.stage is :returned(_, _) or result.cancel.has(file)
  }

  claim every file in result.cancel {
    (old @transfers).active.get(file) is some(before) and @page.distance(before.picture.card) > 0
  }

  // A file stays for a blank tile that's waiting for it, whatever becomes of its other shapes.
  claim every picture: Picture {
    file = picture.file()
    if (old @transfers).active.get(file) is some(before) and @is_in_line(picture, before, now) {
      @transfers.active.has(file)
        and not result.download.has(file)
        and (before.stage is :decoding(_) or not result.cancel.has(file))
    }
  }

  drawing = @draw(now)
  wanted = wanted_pictures(@page, @forecast, @retries, @has_input_ended, now)
  spec drawn = self
  kept = @share_files(wanted, now)
  cancel = @review_transfers(kept, wanted, now)
  spec reviewed = self
  prove every _, transfer in @transfers.active { not @is_overstaying(transfer, now) }
  prove every file, transfer in @transfers.active {
    (old @transfers).active.get(file) is some(before)
      and (transfer.abandoned is none or transfer.abandoned == (before.abandoned else now))
      and (transfer.stage == before.stage
        or (transfer.stage is :downloaded(_) and before.stage is :returned(_, _))
        or (transfer.stage is :canceling | :stopping_helper(_) and cancel.has(file)))
  }

  prove every _, transfer in @transfers.active {
    picture = transfer.picture
    if transfer.abandoned is none {
      @matters(picture, wanted)
    } else {
      @page.distance(picture.card) > 0 and (not wanted.has(picture) or @may_predicted_give_way(now))
    }
  }

  prove every file, before in (old @transfers).active {
    @transfers.active.has(file)
      or before.stage is :returned(_, _)
      or (before.stage is :downloaded(_) and cancel.has(file))
  }

  prove every picture: Picture {
    file = picture.file()
    if (old @transfers).active.get(file) is some(before)
        and drawn.is_in_line(picture, before, now) {
      @transfers.active.has(file) and (before.stage is :decoding(_) or not cancel.has(file))
    }
  }

  download = @start_downloads(wanted, now)
  spec started = self
  decode = @transfers.start_decoding(wanted, @retries, now)

  // Starting work holds up no visible card and abandons nothing, so the review still stands.
  prove every picture: Picture {
    @is_waiting_for_lane(picture, now) == started.is_waiting_for_lane(picture, now)
      and @is_behind_other_shape(picture, now) == started.is_behind_other_shape(picture, now)
  }

  // So giving the helper a file can't be what holds up the view.
  prove if @is_view_held_up(now) { started.is_view_held_up(now) }
  prove every file, transfer in @transfers.active {
    if reviewed.transfers.active.get(file) is some(before) {
      transfer.picture == before.picture
        and transfer.abandoned == before.abandoned
        and (transfer.stage == before.stage
          or (transfer.stage is :decoding(_) and decode?.picture == transfer.picture))
    } else {
      download.has(file)
        and wanted.has(transfer.picture)
        and transfer.stage is :downloading
        and transfer.abandoned is none
    }
  }

  wake = if drawing.load is none { @next_wake(wanted, now) } else { now }
  Step { drawing, cancel, download, decode, wake }
}

// Only a tile that's in view has a picture, which is its own card's and hasn't been freed. And
// each tile in view has its card's best picture, unless that's only being loaded now.
spec fn Worker.are_tiles_right(self, latest: Drawing) -> Bool {
  has_nothing_wrong = every tile: Tile {
    if picture_after(@sent, tile) is some(picture) {
      @page.shows(tile, picture.card)
        and @cache.has(picture)
        and not latest.free.has(picture)
        and latest.load?.picture != picture
    }
  }

  has_nothing_missing = every (tile, card) in @page.view() {
    if @cache.best.get(card) is some(quality) {
      best = Picture { card, quality }
      picture_after(@sent, tile) == best or latest.load?.picture == best
    }
  }

  has_nothing_wrong and has_nothing_missing
}

// Nothing stays that's farther from view than what was freed, and the last to go wouldn't have fit.
spec fn Worker.is_freeing_right(self, freed: [Picture]) -> Bool {
  last = freed.last() else return true
  @cache.used + last.bytes() > @cache.capacity and every gone in freed {
    every card, _ in @cache.best { @page.distance(card) <= @page.distance(gone.card) }
  }
}

spec fn Worker.is_for_blank_tile(self, picture: Picture) -> Bool {
  picture.quality is :small and @page.distance(picture.card) == 0 and not @cache.has(picture)
}

// Whether this is a blank tile's small picture, which isn't on its way or waiting for its next try.
spec fn Worker.is_waiting_for_lane(self, picture: Picture, now: MonotonicTime) -> Bool {
  @is_for_blank_tile(picture)
    and not @transfers.active.has(picture.file())
    and not (@retries.due(picture) is some(due) and (now < due or @has_input_ended))
}

// Whether this is a blank tile's small picture, which isn't waiting after a failed decoding.
spec fn Worker.is_ready_for_helper(self, picture: Picture, now: MonotonicTime) -> Bool {
  @is_for_blank_tile(picture)
    and not (@retries.decoding_due(picture) is some(due) and (now < due or @has_input_ended))
}

// Whether a blank tile's picture has yet to have its turn with this file.
spec fn Worker.is_in_line(self, picture: Picture, transfer: Transfer, now: MonotonicTime) -> Bool {
  picture.file() == transfer.picture.file()
    and @is_ready_for_helper(picture, now)
    and not transfer.failed.has(picture)
    and not (transfer.is_with_helper() and picture == transfer.picture)
}

spec fn Worker.is_behind_other_shape(self, picture: Picture, now: MonotonicTime) -> Bool {
  @is_ready_for_helper(picture, now)
    and @transfers.active.get(picture.file()) is some(transfer)
    and transfer.picture != picture
    and transfer.stage is not :downloading | :canceling
}

spec fn Worker.may_predicted_give_way(self, now: MonotonicTime) -> Bool {
  not @forecast.is_button_held(now) and any (_, card) in @page.view() { not @cache.best.has(card) }
}

// Whether it was abandoned 200 ms ago and hasn't been canceled. Only the helper may go on after
// that, and only while no visible card is held up.
spec fn Worker.is_overstaying(self, transfer: Transfer, now: MonotonicTime) -> Bool {
  transfer.abandoned is some(since)
    and now - since >= 200ms
    and transfer.stage is not :canceling | :stopping_helper(_)
    and (transfer.stage is not :decoding(_) or @is_view_held_up(now))
}

// Whether a blank tile needs a lane, or a visible card's file needs the helper.
spec fn Worker.is_view_held_up(self, now: MonotonicTime) -> Bool {
  any (_, card) in @page.view() {
    @is_waiting_for_lane(Picture { card, quality: :small }, now)
      or @is_behind_other_shape(Picture { card, quality: :small }, now)
      or any _, transfer in @transfers.active {
        transfer.picture.card == card and transfer.stage is :downloaded(_)
      }
  }
}

// A new picture isn't painted until the next step. Its pixels can take a while to send, and a paint
// that waited behind them could miss a change to the layout.
fn Worker.draw(edit self, now: MonotonicTime) -> Drawing {
  claim identical(@page, old @page) and @has_input_ended == old @has_input_ended
  claim @sent == old @sent + [result] and @are_tiles_right(result) and @to_clear.is_empty()
  claim every tile: Tile {
    if (old @screen).picture_on(tile) is not none { picture_after(@sent, tile) is not none }
  }

  claim @is_freeing_right(result.free)
  claim if result.load is none { result.free.is_empty() }
  claim every paint in result.paint { @page.card_at(paint.tile) == paint.picture.card }
  claim every card: Card {
    if @page.distance(card) == 0 and (old @cache).best.has(card) { @cache.best.has(card) }
  }

  claim every picture: Picture {
    @cache.has(picture)
      == (result.load?.picture == picture
        or ((old @cache).has(picture) and not result.free.has(picture)))
  }

  claim identical(@transfers, old @transfers)
  claim every file, transfer in @transfers.active {
    if transfer.stage is :returned(_, :decoded(_))
        and file.quality is :small
        and @page.distance(transfer.picture.card) == 0 {
      @cache.has(transfer.picture)
    }
  }

  load = @take_decoded(now)
  free = if load is some(loaded) { @cache.make_room(loaded.picture, @page) } else { [] }
  paint = @screen.repaint(@page, @cache, now)
  prove every tile: Tile {
    if @screen.picture_on(tile) is some(picture) {
      @page.shows(tile, picture.card)
        and @page.distance(picture.card) == 0
        and @cache.best.get(picture.card) == picture.quality
    }
  }

  if load is some(loaded) { @cache.add(loaded.picture) }
  drawing = Drawing { clear: replace(edit @to_clear, []), paint, free, load }
  @sent = proof_only(@sent + [drawing])
  prove every tile: Tile { picture_after(@sent, tile) == @screen.picture_on(tile) }
  drawing
}

// The viewer may have moved since the download began, so the picture may no longer have a place.
fn Worker.take_decoded(edit self, now: MonotonicTime) -> Loaded? {
  claim every _, transfer in @transfers.active {
    if transfer.stage is :returned(_, :decoded(_)) and @is_for_blank_tile(transfer.picture) {
      result?.picture == transfer.picture
    }
  }

  transfer = try @transfers.returned()
  :returned(_, :decoded(pixels)) = transfer.stage else return none
  loaded = Loaded { picture: transfer.picture, pixels }
  if loaded.picture.quality is :small { @forecast.note_latency(now - transfer.started) }
  @retries.note_success(loaded.picture)
  prove if @is_for_blank_tile(loaded.picture) { @cache.can_take(loaded.picture, @page) } by {
    cache.blank_tile_has_room(@cache, loaded.picture, @page, @limits.largest_row())
  }

  if @cache.can_take(loaded.picture, @page) { loaded } else { none }
}

// Returns the pictures that are worth starting, the most urgent first. Sharp ones are only for
// tiles that the viewer has stopped to look at.
fn wanted_pictures(
  page: Layout,
  forecast: Forecast,
  retries: Retries,
  has_input_ended: Bool,
  now: MonotonicTime,
) -> List<Picture> {
  claim if forecast.is_flying_along_row(now) and not has_input_ended {
    every (tile, card) in page.view() {
      if tile.row != page.focus().row {
        is_before_all_unseen(Picture { card, quality: :small }, result, page)
      }
    }
  }

  claim has_view(result, page)

  visible = page.view().map(((_, card)) => card)
  if has_input_ended { return pictures(visible, :small) + pictures(visible, :sharp) }

  small = pictures(forecast.cards(page, now), :small)
  if forecast.moving_until(now) is not none { return small }

  retries.in_turn(pictures(visible, :small)) + small + retries.in_turn(pictures(visible, :sharp))
}

spec fn has_view(wanted: [Picture], page: Layout) -> Bool {
  every (_, card) in page.view() { wanted.has(Picture { card, quality: :small }) }
}

// Whether the picture is wanted, and more urgently than any that's out of view.
spec fn is_before_all_unseen(picture: Picture, wanted: [Picture], page: Layout) -> Bool {
  wanted.find(picture) is some(place)
    and every index in 0..place { page.distance(wanted[index].card) == 0 }
}

fn pictures(cards: [Card], quality: Quality) -> List<Picture> {
  claim every card: Card { result.find(Picture { card, quality }) == cards.find(card) }

  cards.map(card => Picture { card, quality })
}

// Points each file at the shape that's next in turn for it. So a transfer's picture only stops
// mattering if no shape wants the file, or while the helper has it. Returns the wanted pictures
// that don't have to give way.
fn Worker.share_files(edit self, wanted: [Picture], now: MonotonicTime) -> List<Picture> {
  claim identical(self, Worker { ..old self, transfers: @transfers, counts: @counts })
  claim @keeps_enough(result, wanted, now)
  claim every file, transfer in @transfers.active {
    (old @transfers).active.get(file) is some(before)
      and transfer.abandoned == before.abandoned
      and (transfer.picture == before.picture or @matters(transfer.picture, result))
      and if before.stage is :returned(_, _) {
        transfer.stage is :downloaded(_)
      } else {
        transfer.stage == before.stage
      }
  }

  claim every file, before in (old @transfers).active {
    @transfers.active.has(file) or before.stage is :returned(_, _)
  }

  claim every picture: Picture {
    file = picture.file()
    if (old @transfers).active.get(file) is some(before)
        and (old self).is_in_line(picture, before, now) {
      @transfers.active.get(file) is some(transfer)
        and (transfer.is_with_helper() or @matters(transfer.picture, result))
    }
  }

  var kept = @kept_pictures(wanted, now)
  if @transfers.returned() is some(done) and @next_in_turn(done, kept, now) is none {
    @transfers.end(done.picture.file())
    if done.stage is :returned(_, :stopped) { @counts.canceled += 1 }

    // With its lane free, fewer may have to give way.
    kept = @kept_pictures(wanted, now)
  }

  @pass_files(kept, now)
  kept
}

fn Worker.pass_files(edit self, kept: [Picture], now: MonotonicTime) {
  claim identical(self, Worker { ..old self, transfers: @transfers })
  claim every file: File {
    @transfers.active.has(file) == (old @transfers).active.has(file)
  }

  claim every file, before in (old @transfers).active {
    @transfers.active.get(file) == before.passed_to((old self).next_in_turn(before, kept, now))
  }

  @transfers.pass_to(@transfers.active.map((_, transfer) => @next_in_turn(transfer, kept, now)))
}

// Returns the most urgent picture that wants the file, or none if no other shape's does.
fn Worker.next_in_turn(
  self,
  transfer: Transfer,
  wanted: [Picture],
  now: MonotonicTime,
) -> Picture? {
  claim if result is some(next) {
    next.file() == transfer.picture.file() and @matters(next, wanted)
  }

  claim if transfer.stage is :decoding(_) | :stopping_helper(_) { result is none }
  claim every picture: Picture {
    if @is_in_line(picture, transfer, now)
        and transfer.stage is not :decoding(_) | :stopping_helper(_) {
      result is not none or picture == transfer.picture
    }
  }

  if transfer.stage is :decoding(_) | :stopping_helper(_) { return none }

  all = @pictures_from(transfer.picture.file())
  is_shared = all.any(other => other != transfer.picture and @wants(other, transfer, wanted, now))
  if not is_shared { return none }

  waiting = all.filter(picture => @wants(picture, transfer, wanted, now))
  waiting.min_by(picture => wanted.find(picture) else wanted.size)
}

fn Worker.pictures_from(self, file: File) -> List<Picture> {
  claim every picture in result { picture.file() == file }
  claim every picture: Picture {
    if picture.file() == file and @page.distance(picture.card) == 0 { result.has(picture) }
  }

  @limits.shapes.map(shape => file.picture(shape.format))
}

fn Worker.wants(
  self,
  picture: Picture,
  transfer: Transfer,
  wanted: [Picture],
  now: MonotonicTime,
) -> Bool {
  @matters(picture, wanted) and not transfer.failed.has(picture) and @could_decode(picture, now)
}

fn Worker.could_decode(self, picture: Picture, now: MonotonicTime) -> Bool {
  claim if @is_ready_for_helper(picture, now) { result } by {
    cache.blank_tile_has_room(@cache, picture, @page, @limits.largest_row())
  }

  not @must_wait(@retries.decoding_due(picture), now) and @cache.can_take(picture, @page)
}

fn Worker.must_wait(self, next_try: MonotonicTime?, now: MonotonicTime) -> Bool {
  next_try is some(due) and (now < due or @has_input_ended)
}

// A card that's predicted has its transfer abandoned while a blank tile is waiting for what it has.
// But while a button is held, that tile may be gone before its picture could come.
fn Worker.kept_pictures(self, wanted: [Picture], now: MonotonicTime) -> List<Picture> {
  claim @keeps_enough(result, wanted, now)

  if @forecast.is_button_held(now) { return wanted }

  lacks_lanes = @lanes_left_over(now) < 0
  for_helper = @missing_pictures().filter(picture => @needs_helper(picture, now))
  wanted.filter(picture => {
    transfer = @transfers.active.get(picture.file()) else return true
    is_in_the_way = lacks_lanes
      or for_helper.any(waiting => transfer.stage is :decoding(_) or transfer.failed.has(waiting))
    not is_in_the_way or @page.distance(picture.card) == 0
  })
}

spec fn Worker.keeps_enough(self, kept: [Picture], wanted: [Picture], now: MonotonicTime) -> Bool {
  (every picture in kept { wanted.has(picture) }) and every picture in wanted {
    if @page.distance(picture.card) == 0 or not @may_predicted_give_way(now) { kept.has(picture) }
  }
}

// Returns the free lanes less those that the blank tiles need, which may be below 0.
fn Worker.lanes_left_over(self, now: MonotonicTime) -> Int {
  waiting = @missing_pictures().filter(picture => @needs_lane(picture, now))
  @transfers.lanes - @transfers.active.size - Set.of(waiting.map(picture => picture.file())).size
}

// Returns the small pictures of the blank tiles.
fn Worker.missing_pictures(self) -> List<Picture> {
  pictures(@page.view().map(((_, card)) => card), :small).filter(picture => not @cache.has(picture))
}

// A sharp picture that has been started goes on through a press, if its card stays in view.
fn Worker.matters(self, picture: Picture, wanted: [Picture]) -> Bool {
  wanted.has(picture) or @page.distance(picture.card) == 0
}

// Cancels the transfers that no longer matter and can't be spared, and returns them.
fn Worker.review_transfers(
  edit self,
  kept: [Picture],
  wanted: [Picture],
  now: MonotonicTime,
) -> List<File> {
  proved require has_view(kept, @page)

  claim identical(self, Worker { ..old self, transfers: @transfers, counts: @counts })
  claim every file in result {
    (old @transfers).active.get(file) is some(before)
      and not @matters(before.picture, kept)
      and before.stage is not :stopping_helper(_)
  }

  claim every file, transfer in (old @transfers).active {
    if transfer.stage is not :downloaded(_) or not result.has(file) { @transfers.active.has(file) }
  }

  claim every file, transfer in @transfers.active {
    (old @transfers).active.get(file) is some(before)
      and transfer.picture == before.picture
      and transfer.abandoned
        == (if @matters(transfer.picture, kept) { none } else { before.abandoned else now })
      and (transfer.stage == before.stage
        or (transfer.stage is :canceling | :stopping_helper(_) and result.has(file)))
  }

  claim every _, transfer in @transfers.active {
    transfer.stage is :returned(_, _) or not @is_overstaying(transfer, now)
  }

  unwanted =
    @transfers.active.keys().filter(file => not @matters(@transfers.active[file].picture, kept))
  @transfers.set_abandoned(unwanted, now)
  spec marked = self
  prove every file, transfer in @transfers.active {
    (old @transfers).active.get(file) is some(before)
      and transfer.picture == before.picture
      and transfer.stage == before.stage
      and transfer.abandoned
        == (if @matters(transfer.picture, kept) { none } else { before.abandoned else now })
  }

  doomed = @transfers.active.keys().filter(file => @must_cancel(@transfers.active[file], kept, now))
  reprieved = @reprieved(doomed, wanted, now)
  canceled = doomed.filter(file => not reprieved.has(file))
  @transfers.cancel(canceled)
  prove every file, transfer in @transfers.active {
    marked.transfers.active.get(file) is some(before)
      and transfer.abandoned == before.abandoned
      and transfer.picture == before.picture
  }

  prove every file in canceled {
    marked.transfers.active.get(file) is some(before) and @page.distance(before.picture.card) > 0
  }

  @counts.canceled += canceled.count(file => not @transfers.active.has(file))
  prove if @is_view_held_up(now) { marked.is_view_held_up(now) }
  canceled
}

fn Worker.must_cancel(self, transfer: Transfer, wanted: [Picture], now: MonotonicTime) -> Bool {
  claim if result {
    transfer.abandoned is not none and transfer.stage is not :stopping_helper(_)
  }

  claim if has_view(wanted, @page) and @is_overstaying(transfer, now) {
    result or transfer.stage is :returned(_, _)
  }

  since = transfer.abandoned else return false
  match transfer.stage {
    :downloading => {
      not abandon.is_worth_finishing(transfer.progress, now - transfer.started, now - since)
        or not @could_be_shown(transfer.picture)
    }
    :downloaded(_) => {
      now - since >= abandon.grace
        or (@transfers.is_helper_busy() and @is_view_waiting(wanted, now))
    }
    // Stopping the helper costs a restart, so that's only done for a card that's in view. The
    // decoder knows whether it's the helper's first file, and then lets it go on.
    :decoding(_) => now - since >= abandon.grace and @is_view_waiting(wanted, now)
    :canceling | :stopping_helper(_) | :returned(_, _) => false
  }
}

// Returns the most urgent of the predicted files that were to give way, as many as the blank tiles
// leave lanes for. If each press canceled them all, a slow server might never finish one.
fn Worker.reprieved(self, doomed: [File], wanted: [Picture], now: MonotonicTime) -> List<File> {
  claim every file in result {
    @transfers.active.get(file)?.abandoned is some(since) and now - since < 200ms
  }

  if doomed.is_empty() { return [] }

  predicted = wanted.filter(picture => {
    @transfers.active.get(picture.file()) is some(transfer)
      and transfer.picture == picture
      and transfer.abandoned is some(since)
      and now - since < abandon.grace
      and doomed.has(picture.file())
      and not @is_awaited(picture.file(), now)
  })

  // A helper's first file goes on after it's canceled, so the helper's lane isn't counted on.
  ending = @transfers.active.count((file, transfer) => {
    transfer.stage is :canceling or (doomed.has(file) and not transfer.is_with_helper())
  })

  predicted.first_items(max(ending + @lanes_left_over(now), 0)).map(picture => picture.file())
}

// Whether a visible card needs a lane, or has a file that needs the helper.
fn Worker.is_view_waiting(self, wanted: [Picture], now: MonotonicTime) -> Bool {
  claim if has_view(wanted, @page) and @is_view_held_up(now) { result }

  wanted.any(picture => @page.distance(picture.card) == 0 and @needs_lane(picture, now))
    or @transfers.active.any((file, _) => @is_awaited(file, now))
}

// Whether a visible card needs the helper for this file.
fn Worker.is_awaited(self, file: File, now: MonotonicTime) -> Bool {
  claim every picture: Picture {
    if picture.file() == file and @is_behind_other_shape(picture, now) { result }
  }

  claim if @transfers.active.get(file) is some(transfer) and transfer.stage is :downloaded(_) {
    result or @page.distance(transfer.picture.card) > 0
  }

  @pictures_from(file)
    .any(picture => @page.distance(picture.card) == 0 and @needs_helper(picture, now))
}

// The helper may have the picture's file already, for another shape. One that has failed with that
// file needs the helper to be done with it, so that it can be downloaded again.
fn Worker.needs_helper(self, picture: Picture, now: MonotonicTime) -> Bool {
  claim if @is_behind_other_shape(picture, now) { result }
  claim if @transfers.active.get(picture.file()) is some(transfer) and transfer.picture == picture {
    result == (transfer.stage is :downloaded(_))
  }

  transfer = @transfers.active.get(picture.file()) else return false
  if transfer.picture == picture { return transfer.stage is :downloaded(_) }

  transfer.stage is not :downloading | :canceling and @could_decode(picture, now)
}

fn Worker.needs_lane(self, picture: Picture, now: MonotonicTime) -> Bool {
  claim if result { @cache.is_next(picture) }
  claim if @is_waiting_for_lane(picture, now) { result } by {
    cache.blank_tile_has_room(@cache, picture, @page, @limits.largest_row())
  }

  if @must_wait(@retries.due(picture), now) { return false }

  not @transfers.active.has(picture.file()) and @cache.can_take(picture, @page)
}

fn Worker.could_be_shown(self, picture: Picture) -> Bool {
  @page.has(picture.card) and @cache.can_take(picture, @page)
}

fn Worker.start_downloads(edit self, wanted: [Picture], now: MonotonicTime) -> List<File> {
  claim every file in result {
    not (old @transfers).active.has(file) and result.count(other => other == file) == 1
  }

  claim every picture: Picture {
    if is_before_all_unseen(picture, wanted, @page) and @is_waiting_for_lane(picture, now) {
      every file, transfer in @transfers.active {
        if result.has(file) { @page.distance(transfer.picture.card) == 0 }
      }
    }
  }

  claim every file, transfer in @transfers.active {
    if result.has(file) {
      wanted.has(transfer.picture)
        and @cache.is_next(transfer.picture)
        and transfer.stage is :downloading
        and transfer.abandoned is none
    } else {
      (old @transfers).active.get(file) == transfer
    }
  }

  claim every file: File {
    @transfers.active.has(file) == ((old @transfers).active.has(file) or result.has(file))
  }

  claim every picture in wanted {
    if @is_waiting_for_lane(picture, now) { @transfers.active.size == @limits.lanes }
  }

  claim if @is_view_held_up(now) { (old self).is_view_held_up(now) }
  claim identical(self, Worker { ..old self, transfers: @transfers, counts: @counts })

  var started = List<File>()
  for done, picture in wanted {
    invariant every file, transfer in @transfers.active {
      if started.has(file) {
        wanted[..done].has(transfer.picture)
          and @cache.is_next(transfer.picture)
          and transfer.stage is :downloading
          and transfer.abandoned is none
      } else {
        (old @transfers).active.get(file) == transfer
      }
    }

    invariant every index in 0..done {
      if @is_waiting_for_lane(wanted[index], now) {
        @transfers.active.size >= @transfers.lanes and every file, transfer in @transfers.active {
          if started.has(file) { wanted[..index].has(transfer.picture) }
        }
      }
    }

    invariant every file: File {
      @transfers.active.has(file) == ((old @transfers).active.has(file) or started.has(file))
    }

    if not @transfers.can_start(picture) or not @needs_lane(picture, now) { continue }

    @transfers.start(picture, now)
    @counts.started += 1
    started.push(picture.file())
  }

  started
}

fn Worker.next_wake(self, wanted: [Picture], now: MonotonicTime) -> MonotonicTime? {
  claim every _, transfer in @transfers.active {
    if transfer.abandoned is some(since) and now - since < 200ms {
      result is some(wake) and wake <= since + 200ms
    }
  }

  claim every picture in wanted {
    if @retries.due(picture) is some(due) and now < due and not @has_input_ended {
      result is some(wake) and wake <= due
    }
  }

  var times = @transfers.active.filter_map((_, transfer) => {
    since = try transfer.abandoned
    if now - since < abandon.grace { since + abandon.grace } else { none }
  })

  if not @has_input_ended {
    times.append(wanted.filter_map(picture => @retries.due(picture)).filter(time => time > now))
    if @forecast.moving_until(now) is some(rest) { times.push(rest) }
  }

  times.min()
}

pub fn Worker.report(self, now: MonotonicTime) -> Report {
  Report { blanks: @screen.blanks(now), transfers: @counts, picture_bytes: @cache.used }
}
