// Decides which transfers are abandoned, and which of those are canceled.
part of worker

// Returns the files whose lane, or whose turn with the helper, a blank tile is waiting for. While a
// button is held there are none, since that tile may be gone before its picture could come.
fn Worker.files_in_the_way(self, now: MonotonicTime) -> Set<File> {
  claim every file: File {
    if result.has(file) { @may_predicted_give_way(now) }
  }

  if @forecast.is_button_held(now) { return Set() }
  if @lanes_left_over(now) < 0 { return Set.of(@transfers.active.keys()) }

  for_helper = @missing_pictures().filter(picture => @needs_helper(picture, now))
  Set.of(@transfers.active.keys().filter(file => {
    transfer = @transfers.active[file]
    for_helper.any(waiting => transfer.stage is :decoding(_) or transfer.failed.has(waiting))
  }))
}

// A transfer is abandoned for as long as its picture doesn't matter. One in view always does, so a
// sharp picture that has been started goes on through a press.
fn Worker.matters(self, picture: Picture, wanted: [Picture], in_the_way: Set<File>) -> Bool {
  @page.distance(picture.card) == 0 or (wanted.has(picture) and not in_the_way.has(picture.file()))
}

// Returns the free lanes less those that the blank tiles need, which may be below 0.
fn Worker.lanes_left_over(self, now: MonotonicTime) -> Int {
  waiting = @missing_pictures().filter(picture => @needs_lane(picture, now))
  @transfers.lanes - @transfers.active.size - Set.of(waiting.map(picture => picture.file())).size
}

// Returns the small pictures of the blank tiles.
fn Worker.missing_pictures(self) -> List<Picture> {
  pictures(@page.view().map(((_, card)) => card), :small).filter(picture => not @cache.has(picture))
}

// Cancels the transfers that no longer matter and can't be spared, and returns them.
fn Worker.review_transfers(
  edit self,
  wanted: [Picture],
  in_the_way: Set<File>,
  now: MonotonicTime,
) -> List<File> {
  proved require has_view(wanted, @page)

  claim identical(self, Worker { ..old self, transfers: @transfers, counts: @counts })
  claim every file in result {
    (old @transfers).active.get(file) is some(before)
      and not @matters(before.picture, wanted, in_the_way)
      and before.stage is not :stopping_helper(_)
  }

  claim every file, transfer in (old @transfers).active {
    if transfer.stage is not :downloaded(_) or not result.has(file) { @transfers.active.has(file) }
  }

  claim every file, transfer in @transfers.active {
    (old @transfers).active.get(file) is some(before)
      and transfer.picture == before.picture
      and transfer.abandoned
        == (if @matters(transfer.picture, wanted, in_the_way) {
          none
        } else {
          before.abandoned else now
        })
      and (transfer.stage == before.stage
        or (transfer.stage is :canceling | :stopping_helper(_) and result.has(file)))
  }

  claim every _, transfer in @transfers.active {
    transfer.stage is :returned(_, _) or not @is_overstaying(transfer, now)
  }

  unwanted = @transfers.active.keys()
    .filter(file => not @matters(@transfers.active[file].picture, wanted, in_the_way))
  @transfers.set_abandoned(unwanted, now)
  spec marked = self
  prove every file, transfer in @transfers.active {
    (old @transfers).active.get(file) is some(before)
      and transfer.picture == before.picture
      and transfer.stage == before.stage
      and transfer.abandoned
        == (if @matters(transfer.picture, wanted, in_the_way) {
          none
        } else {
          before.abandoned else now
        })
  }

  doomed =
    @transfers.active.keys().filter(file => @must_cancel(@transfers.active[file], wanted, now))
  reprieved = @reprieved(doomed, wanted, now)
  canceled = doomed.filter(file => not reprieved.has(file))
  @transfers.cancel(canceled)
  prove every file, transfer in @transfers.active {
    marked.transfers.active.get(file) is some(before)
      and transfer.abandoned == before.abandoned
      and transfer.picture == before.picture
  }

  prove every file in canceled {
    marked.transfers.active.get(file) is some(before) and @page.distance(before.picture.card) > 0
  }

  @counts.canceled += canceled.count(file => not @transfers.active.has(file))
  prove if @is_view_held_up(now) { marked.is_view_held_up(now) }
  canceled
}

fn Worker.must_cancel(self, transfer: Transfer, wanted: [Picture], now: MonotonicTime) -> Bool {
  claim if result {
    transfer.abandoned is not none and transfer.stage is not :stopping_helper(_)
  }

  claim if has_view(wanted, @page) and @is_overstaying(transfer, now) {
    result or transfer.stage is :returned(_, _)
  }

  since = transfer.abandoned else return false
  match transfer.stage {
    :downloading => {
      not abandon.is_worth_finishing(transfer.progress, now - transfer.started, now - since)
        or not @could_be_shown(transfer.picture)
    }
    :downloaded(_) => {
      now - since >= abandon.grace
        or (@transfers.is_helper_busy() and @is_view_waiting(wanted, now))
    }
    // Stopping the helper costs a restart, so that's only done for a card that's in view. The
    // decoder knows whether it's the helper's first file, and then lets it go on.
    :decoding(_) => now - since >= abandon.grace and @is_view_waiting(wanted, now)
    :canceling | :stopping_helper(_) | :returned(_, _) => false
  }
}

// Returns the most urgent of the predicted files that were to give way, as many as the blank tiles
// leave lanes for. If each press canceled them all, a slow server might never finish one.
fn Worker.reprieved(self, doomed: [File], wanted: [Picture], now: MonotonicTime) -> List<File> {
  claim every file in result {
    @transfers.active.get(file)?.abandoned is some(since) and now - since < 200ms
  }

  if doomed.is_empty() { return [] }

  predicted = wanted.filter(picture => {
    @transfers.active.get(picture.file()) is some(transfer)
      and transfer.picture == picture
      and transfer.abandoned is some(since)
      and now - since < abandon.grace
      and doomed.has(picture.file())
      and not @is_awaited(picture.file(), now)
  })

  // A helper's first file goes on after it's canceled, so the helper's lane isn't counted on.
  ending = @transfers.active.count((file, transfer) => {
    transfer.stage is :canceling or (doomed.has(file) and not transfer.is_with_helper())
  })

  predicted.first_items(max(ending + @lanes_left_over(now), 0)).map(picture => picture.file())
}

fn Worker.could_be_shown(self, picture: Picture) -> Bool {
  @page.has(picture.card) and @cache.can_take(picture, @page)
}

// Whether a visible card needs a lane, or has a file that needs the helper.
fn Worker.is_view_waiting(self, wanted: [Picture], now: MonotonicTime) -> Bool {
  claim if has_view(wanted, @page) and @is_view_held_up(now) { result }

  wanted.any(picture => @page.distance(picture.card) == 0 and @needs_lane(picture, now))
    or @transfers.active.any((file, _) => @is_awaited(file, now))
}

// Whether a visible card needs the helper for this file.
fn Worker.is_awaited(self, file: File, now: MonotonicTime) -> Bool {
  claim every picture: Picture {
    if picture.file() == file and @is_behind_other_shape(picture, now) { result }
  }

  claim if @transfers.active.get(file) is some(transfer) and transfer.stage is :downloaded(_) {
    result or @page.distance(transfer.picture.card) > 0
  }

  @pictures_from(file)
    .any(picture => @page.distance(picture.card) == 0 and @needs_helper(picture, now))
}
