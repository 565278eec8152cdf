// Which pictures are wanted, and what each of them is waiting for.
part of worker

// Returns the pictures that are worth starting, the most urgent first. Sharp ones are only for
// tiles that the viewer has stopped to look at.
fn wanted_pictures(
  page: Layout,
  forecast: Forecast,
  retries: Retries,
  has_input_ended: Bool,
  now: MonotonicTime,
) -> List<Picture> {
  claim if forecast.is_flying_along_row(now) and not has_input_ended {
    every (tile, card) in page.view() {
      if tile.row != page.focus().row {
        is_before_all_unseen(Picture { card, quality: :small }, result, page)
      }
    }
  }

  claim has_view(result, page)

  visible = page.view().map(((_, card)) => card)
  if has_input_ended { return pictures(visible, :small) + pictures(visible, :sharp) }

  small = pictures(forecast.cards(page, now), :small)
  if forecast.moving_until(now) is not none { return small }

  retries.in_turn(pictures(visible, :small)) + small + retries.in_turn(pictures(visible, :sharp))
}

fn pictures(cards: [Card], quality: Quality) -> List<Picture> {
  claim every card: Card { result.find(Picture { card, quality }) == cards.find(card) }

  cards.map(card => Picture { card, quality })
}

fn Worker.pictures_from(self, file: File) -> List<Picture> {
  claim every picture in result { picture.file() == file }
  claim every picture: Picture {
    if picture.file() == file and @page.distance(picture.card) == 0 { result.has(picture) }
  }

  @limits.shapes.map(shape => file.picture(shape.format))
}

fn Worker.needs_lane(self, picture: Picture, now: MonotonicTime) -> Bool {
  claim if result { @cache.is_next(picture) }
  claim if @is_waiting_for_lane(picture, now) { result } by {
    cache.blank_tile_has_room(@cache, picture, @page, @limits.largest_row())
  }

  if @must_wait(@retries.due(picture), now) { return false }

  not @transfers.active.has(picture.file()) and @cache.can_take(picture, @page)
}

// The helper may have the picture's file already, for another shape. One that has failed with that
// file needs the helper to be done with it, so that it can be downloaded again.
fn Worker.needs_helper(self, picture: Picture, now: MonotonicTime) -> Bool {
  claim if @is_behind_other_shape(picture, now) { result }
  claim if @transfers.active.get(picture.file()) is some(transfer) and transfer.picture == picture {
    result == (transfer.stage is :downloaded(_))
  }

  transfer = @transfers.active.get(picture.file()) else return false
  if transfer.picture == picture { return transfer.stage is :downloaded(_) }

  transfer.stage is not :downloading | :canceling and @could_decode(picture, now)
}

fn Worker.could_decode(self, picture: Picture, now: MonotonicTime) -> Bool {
  claim if @is_ready_for_helper(picture, now) { result } by {
    cache.blank_tile_has_room(@cache, picture, @page, @limits.largest_row())
  }

  not @must_wait(@retries.decoding_due(picture), now) and @cache.can_take(picture, @page)
}

fn Worker.must_wait(self, next_try: MonotonicTime?, now: MonotonicTime) -> Bool {
  next_try is some(due) and (now < due or @has_input_ended)
}
