// Loads and frees pictures, for a step or for a new budget.
part of worker

// A new picture isn't painted until the next step. Its pixels can take a while to send, and a paint
// that waited behind them could miss a change to the layout.
fn Worker.draw(edit self, now: MonotonicTime) -> Drawing {
  claim identical(@page, old @page) and @has_input_ended == old @has_input_ended
  claim @painter.sent == old @painter.sent + [result]
    and @are_tiles_right(result)
    and @painter.to_clear.is_empty()
  claim every tile: Tile {
    if (old @painter.screen).picture_on(tile) is not none {
      picture_after(@painter.sent, tile) is not none
    }
  }

  claim @is_freeing_right(result.free)
  claim if result.load is none { result.free.is_empty() }
  claim every paint in result.paint { @page.card_at(paint.tile) == paint.picture.card }
  claim every card: Card {
    if @page.distance(card) == 0 and (old @cache).best.has(card) { @cache.best.has(card) }
  }

  claim every picture: Picture {
    @cache.has(picture)
      == (result.load?.picture == picture
        or ((old @cache).has(picture) and not result.free.has(picture)))
  }

  claim identical(@transfers, old @transfers)
  claim every file, transfer in @transfers.active {
    if transfer.stage is :returned(_, :decoded(_))
        and file.quality is :small
        and @page.distance(transfer.picture.card) == 0 {
      @cache.has(transfer.picture)
    }
  }

  load = @take_decoded(now)
  free = if load is some(loaded) { @cache.make_room(loaded.picture, @page) } else { [] }
  drawing = @painter.draw(@page, @cache, free, load, now)
  if drawing.load is some(loaded) { @cache.add(loaded.picture) }
  drawing
}

// The viewer may have moved since the download began, so the picture may no longer have a place.
fn Worker.take_decoded(edit self, now: MonotonicTime) -> Loaded? {
  claim every _, transfer in @transfers.active {
    if transfer.stage is :returned(_, :decoded(_)) and @is_for_blank_tile(transfer.picture) {
      result?.picture == transfer.picture
    }
  }

  transfer = try @transfers.returned()
  :returned(_, :decoded(pixels)) = transfer.stage else return none
  loaded = Loaded { picture: transfer.picture, pixels }
  if loaded.picture.quality is :small { @forecast.note_latency(now - transfer.started) }
  @retries.note_success(loaded.picture)
  prove if @is_for_blank_tile(loaded.picture) { @cache.can_take(loaded.picture, @page) } by {
    cache.blank_tile_has_room(@cache, loaded.picture, @page, @limits.largest_row())
  }

  if @cache.can_take(loaded.picture, @page) { loaded } else { none }
}

// Returns the drawing that gives the memory back. It's the next step that uses any new room.
pub fn Worker.set_budget(edit self, total: Size, now: MonotonicTime) -> Drawing {
  claim @limits == Budget { ..old @limits, total }

  // It isn't a move, and it cancels and fails nothing.
  claim identical(@forecast, old @forecast) and identical(@transfers, old @transfers)
  claim identical(@retries, old @retries) and @counts == old @counts

  // Raising the budget, or giving the same one again, frees nothing.
  claim if total >= (old @limits).total { result.free.is_empty() }
  claim @is_freeing_right(result.free)

  // The pictures that are no longer counted are exactly those that the screen is told to free.
  claim result.load is none and every picture: Picture {
    @cache.has(picture) == ((old @cache).has(picture) and not result.free.has(picture))
  }

  // Once the television has obeyed, its tiles are right, and none has gone blank for it.
  claim @painter.sent == old @painter.sent + [result] and @are_tiles_right(result)
  claim every paint in result.paint { @page.card_at(paint.tile) == paint.picture.card }
  claim every tile: Tile {
    if picture_after(old @painter.sent, tile) is not none
        and not (old @painter.to_clear).has(tile) {
      picture_after(@painter.sent, tile) is not none
    }
  }

  claim every (_, card) in @page.view() {
    if (old @cache).best.has(card) { @cache.best.has(card) }
  }

  proof cache.screenful_is_enough(@cache, @page, @limits.largest_row())
  @limits.total = total
  capacity = @limits.for_pictures() else panic("the runner refuses a budget below the minimum")
  free = @cache.resize(capacity, @page)
  @painter.draw(@page, @cache, free, none, now)
}
