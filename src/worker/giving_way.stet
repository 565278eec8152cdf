// Decides which transfers are abandoned, and which of those are canceled.
part of worker

type Verdict =
  | go_on
  | cancel
  | cancel_if_needed  // It's still predicted, so it only goes if a blank tile has no other lane.

// Returns the files whose lane, or whose turn with the helper, a blank tile is waiting for. While a
// button is held there are none, since that tile may be gone before its picture could come.
fn Worker.files_in_the_way(self, now: MonotonicTime) -> Set<File> {
  claim every file: File {
    if result.has(file) { @may_predicted_give_way(now) }
  }

  if @forecast.is_button_held(now) { return Set() }
  if @lanes_lacking(now) > 0 { return Set.of(@transfers.active.keys()) }

  for_helper = @missing_pictures().filter(picture => @needs_helper(picture, now))
  Set.of(@transfers.active.keys().filter(file => {
    transfer = @transfers.active[file]
    for_helper.any(waiting => transfer.stage is :decoding(_) or transfer.failed.has(waiting))
  }))
}

// A transfer is abandoned for as long as its picture doesn't matter. One in view always does, so a
// sharp picture that has been started goes on through a press.
fn Worker.matters(self, picture: Picture, wanted: [Picture], in_the_way: Set<File>) -> Bool {
  (wanted.has(picture) and not in_the_way.has(picture.file())) or @page.distance(picture.card) == 0
}

// Returns how many more lanes the blank tiles need than are free, which may be below 0.
fn Worker.lanes_lacking(self, now: MonotonicTime) -> Int {
  waiting = @missing_pictures().filter(picture => @needs_lane(picture, now))
  Set.of(waiting.map(picture => picture.file())).size - (@transfers.lanes - @transfers.active.size)
}

// Returns the small pictures of the blank tiles.
fn Worker.missing_pictures(self) -> List<Picture> {
  pictures(@page.view().map(((_, card)) => card), :small).filter(picture => not @cache.has(picture))
}

// Abandons the transfers that no longer matter. Cancels those that can't go on, and returns them.
fn Worker.review_transfers(
  edit self,
  wanted: [Picture],
  in_the_way: Set<File>,
  now: MonotonicTime,
) -> List<File> {
  proved require has_view(wanted, @page)

  claim identical(self, Worker { ..old self, transfers: @transfers, counts: @counts })
  claim every file in result {
    (old @transfers).active.get(file) is some(before)
      and not @matters(before.picture, wanted, in_the_way)
      and before.stage is not :stopping_helper(_)
  }

  claim every file, transfer in (old @transfers).active {
    if transfer.stage is not :downloaded(_) or not result.has(file) { @transfers.active.has(file) }
  }

  claim every file, transfer in @transfers.active {
    (old @transfers).active.get(file) is some(before)
      and transfer.picture == before.picture
      and transfer.abandoned
        == (if @matters(transfer.picture, wanted, in_the_way) {
          none
        } else {
          before.abandoned else now
        })
      and (transfer.stage == before.stage
        or (transfer.stage is :canceling | :stopping_helper(_) and result.has(file)))
  }

  claim every _, transfer in @transfers.active {
    transfer.stage is :returned(_, _) or not @is_overstaying(transfer, now)
  }

  abandoned = @transfers.active.keys()
    .filter(file => not @matters(@transfers.active[file].picture, wanted, in_the_way))
  @transfers.set_abandoned(abandoned, now)
  spec marked = self
  prove every file, transfer in @transfers.active {
    (old @transfers).active.get(file) is some(before)
      and transfer.picture == before.picture
      and transfer.stage == before.stage
      and transfer.abandoned
        == (if @matters(transfer.picture, wanted, in_the_way) {
          none
        } else {
          before.abandoned else now
        })
  }

  canceled = @files_to_cancel(wanted, now)
  @transfers.cancel(canceled)
  prove every file, transfer in @transfers.active {
    marked.transfers.active.get(file) is some(before)
      and transfer.abandoned == before.abandoned
      and transfer.picture == before.picture
  }

  @counts.canceled += canceled.count(file => not @transfers.active.has(file))
  prove if @is_view_held_up(now) { marked.is_view_held_up(now) }
  canceled
}

// Returns the files that have to go, and as many of the predicted ones as the blank tiles then
// still need. If each press canceled all of those, a slow server might never finish one.
fn Worker.files_to_cancel(self, wanted: [Picture], now: MonotonicTime) -> List<File> {
  claim every file in result { @may_be_canceled(file) }
  claim every file, transfer in @transfers.active {
    if has_view(wanted, @page) and @is_overstaying(transfer, now) {
      result.has(file) or transfer.stage is :returned(_, _)
    }
  }

  var chosen = Set<File>(), optional = Set<Picture>()
  for file, transfer in @transfers.active {
    invariant every other in chosen { @may_be_canceled(other) }
    invariant every picture in optional { @may_be_canceled(picture.file()) }
    invariant every other, judged in @transfers.active {
      if not _rest.has(other) and has_view(wanted, @page) and @is_overstaying(judged, now) {
        chosen.has(other) or judged.stage is :returned(_, _)
      }
    }

    match @verdict(transfer, wanted, now) {
      :go_on => {}
      :cancel => chosen.add(file)
      :cancel_if_needed => optional.add(transfer.picture)
    }
  }

  if not optional.is_empty() {
    needed = max(@lanes_lacking(now) - @lanes_coming_free(chosen), 0)
    by_urgency = wanted.filter(picture => optional.has(picture))
    least_urgent = by_urgency.last_items(needed).map(picture => picture.file())
    prove every file in least_urgent { @may_be_canceled(file) }
    chosen.extend(least_urgent)
  }

  @transfers.active.keys().filter(file => chosen.has(file))
}

fn Worker.verdict(self, transfer: Transfer, wanted: [Picture], now: MonotonicTime) -> Verdict {
  claim if result is not :go_on {
    transfer.abandoned is not none and transfer.stage is not :stopping_helper(_)
  }

  claim if result is :cancel_if_needed { transfer.abandoned is some(since) and now - since < 200ms }
  claim if has_view(wanted, @page) and @is_overstaying(transfer, now) {
    result is :cancel or transfer.stage is :returned(_, _)
  }

  since = transfer.abandoned else return :go_on
  has_time = now - since < abandon.grace
  can_go_on = match transfer.stage {
    :downloading => {
      abandon.is_worth_finishing(transfer.progress, now - transfer.started, now - since)
        and @could_be_shown(transfer.picture)
    }
    :downloaded(_) =>
      has_time and not (@transfers.is_helper_busy() and @is_view_waiting(wanted, now))
    // Stopping the helper costs a restart, so that's only done for a card that's in view. The
    // decoder knows whether it's the helper's first file, and then lets it go on.
    :decoding(_) => has_time or not @is_view_waiting(wanted, now)
    :canceling | :stopping_helper(_) | :returned(_, _) => true
  }

  if can_go_on { return :go_on }

  picture = transfer.picture
  may_stay = has_time and wanted.has(picture) and not @is_awaited(picture.file(), now)
  if may_stay { :cancel_if_needed } else { :cancel }
}

// A helper's first file goes on after it's canceled, so the helper's lane isn't counted on.
fn Worker.lanes_coming_free(self, to_cancel: Set<File>) -> Size {
  @transfers.active.count((file, transfer) => {
    transfer.stage is :canceling or (to_cancel.has(file) and not transfer.is_with_helper())
  })
}

fn Worker.could_be_shown(self, picture: Picture) -> Bool {
  @page.has(picture.card) and @cache.can_take(picture, @page)
}

// Whether a visible card needs a lane, or has a file that needs the helper.
fn Worker.is_view_waiting(self, wanted: [Picture], now: MonotonicTime) -> Bool {
  claim if has_view(wanted, @page) and @is_view_held_up(now) { result }

  wanted.any(picture => @page.distance(picture.card) == 0 and @needs_lane(picture, now))
    or @transfers.active.any((file, _) => @is_awaited(file, now))
}

// Whether a visible card needs the helper for this file.
fn Worker.is_awaited(self, file: File, now: MonotonicTime) -> Bool {
  claim every picture: Picture {
    if picture.file() == file and @is_behind_other_shape(picture, now) { result }
  }

  claim if @transfers.active.get(file) is some(transfer) and transfer.stage is :downloaded(_) {
    result or @page.distance(transfer.picture.card) > 0
  }

  @pictures_from(file)
    .any(picture => @page.distance(picture.card) == 0 and @needs_helper(picture, now))
}
