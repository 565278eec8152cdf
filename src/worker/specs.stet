// The terms that the worker's claims use. Some look like its code, and are kept apart from it so
// that one slip can't change both.
part of worker

// Only a tile that's in view has a picture, which is its own card's and hasn't been freed. And
// each tile in view has its card's best picture, unless that's only being loaded now.
spec fn Worker.are_tiles_right(self, latest: Drawing) -> Bool {
  has_nothing_wrong = every tile: Tile {
    if picture_after(@painter.sent, tile) is some(picture) {
      @page.shows(tile, picture.card)
        and @cache.has(picture)
        and not latest.free.has(picture)
        and latest.load?.picture != picture
    }
  }

  has_nothing_missing = every (tile, card) in @page.view() {
    if @cache.best.get(card) is some(quality) {
      best = Picture { card, quality }
      picture_after(@painter.sent, tile) == best or latest.load?.picture == best
    }
  }

  has_nothing_wrong and has_nothing_missing
}

// Nothing stays that's farther from view than what was freed, and the last to go wouldn't have fit.
spec fn Worker.is_freeing_right(self, freed: [Picture]) -> Bool {
  last = freed.last() else return true
  @cache.used + last.bytes() > @cache.capacity and every gone in freed {
    every card, _ in @cache.best { @page.distance(card) <= @page.distance(gone.card) }
  }
}

spec fn has_view(wanted: [Picture], page: Layout) -> Bool {
  every (_, card) in page.view() { wanted.has(Picture { card, quality: :small }) }
}

// Whether the picture is wanted, and more urgently than any that's out of view.
spec fn is_before_all_unseen(picture: Picture, wanted: [Picture], page: Layout) -> Bool {
  wanted.find(picture) is some(place)
    and every index in 0..place { page.distance(wanted[index].card) == 0 }
}

spec fn Worker.is_for_blank_tile(self, picture: Picture) -> Bool {
  picture.quality is :small and @page.distance(picture.card) == 0 and not @cache.has(picture)
}

// Whether this is a blank tile's small picture, which isn't on its way or waiting for its next try.
spec fn Worker.is_waiting_for_lane(self, picture: Picture, now: MonotonicTime) -> Bool {
  @is_for_blank_tile(picture)
    and not @transfers.active.has(picture.file())
    and not (@retries.due(picture) is some(due) and (now < due or @has_input_ended))
}

// Whether this is a blank tile's small picture, which isn't waiting after a failed decoding.
spec fn Worker.is_ready_for_helper(self, picture: Picture, now: MonotonicTime) -> Bool {
  @is_for_blank_tile(picture)
    and not (@retries.decoding_due(picture) is some(due) and (now < due or @has_input_ended))
}

// Whether a blank tile's picture has yet to have its turn with this file.
spec fn Worker.is_in_line(self, picture: Picture, transfer: Transfer, now: MonotonicTime) -> Bool {
  picture.file() == transfer.picture.file()
    and @is_ready_for_helper(picture, now)
    and not transfer.failed.has(picture)
    and not (transfer.is_with_helper() and picture == transfer.picture)
}

spec fn Worker.is_behind_other_shape(self, picture: Picture, now: MonotonicTime) -> Bool {
  @is_ready_for_helper(picture, now)
    and @transfers.active.get(picture.file()) is some(transfer)
    and transfer.picture != picture
    and transfer.stage is not :downloading | :canceling
}

spec fn Worker.may_predicted_give_way(self, now: MonotonicTime) -> Bool {
  not @forecast.is_button_held(now) and any (_, card) in @page.view() { not @cache.best.has(card) }
}

spec fn Worker.may_be_canceled(self, file: File) -> Bool {
  @transfers.active.get(file) is some(transfer)
    and transfer.abandoned is not none
    and transfer.stage is not :stopping_helper(_)
}

// Whether it was abandoned 200 ms ago and hasn't been canceled. Only the helper may go on after
// that, and only while no visible card is held up.
spec fn Worker.is_overstaying(self, transfer: Transfer, now: MonotonicTime) -> Bool {
  transfer.abandoned is some(since)
    and now - since >= 200ms
    and transfer.stage is not :canceling | :stopping_helper(_)
    and (transfer.stage is not :decoding(_) or @is_view_held_up(now))
}

// Whether a blank tile needs a lane, or a visible card's file needs the helper.
spec fn Worker.is_view_held_up(self, now: MonotonicTime) -> Bool {
  any (_, card) in @page.view() {
    @is_waiting_for_lane(Picture { card, quality: :small }, now)
      or @is_behind_other_shape(Picture { card, quality: :small }, now)
      or any _, transfer in @transfers.active {
        transfer.picture.card == card and transfer.stage is :downloaded(_)
      }
  }
}
