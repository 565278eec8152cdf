// One round of deciding what to draw, cancel, download and decode, and all that it guarantees.
part of worker

pub fn Worker.step(edit self, now: MonotonicTime) -> Step {
  // A picture is only painted on a tile that has its card now.
  claim every paint in result.drawing.paint { @page.card_at(paint.tile) == paint.picture.card }

  // Once the television has obeyed this step, its tiles are right.
  claim @painter.sent == old @painter.sent + [result.drawing] and @are_tiles_right(result.drawing)

  // A tile only goes blank if a change had it cleared.
  claim every tile: Tile {
    if picture_after(old @painter.sent, tile) is not none
        and not (old @painter.to_clear).has(tile) {
      picture_after(@painter.sent, tile) is not none
    }
  }

  // A new picture is painted by the next step, which is due at once.
  claim if result.drawing.load is not none { result.wake == now }

  // A card that's in view never loses its last picture.
  claim every (_, card) in @page.view() {
    if (old @cache).best.has(card) { @cache.best.has(card) }
  }

  claim @is_freeing_right(result.drawing.free)
  claim if result.drawing.load is none { result.drawing.free.is_empty() }

  // The pictures that are counted are exactly those that the screen was told to load and not free.
  claim every picture: Picture {
    @cache.has(picture)
      == (result.drawing.load?.picture == picture
        or ((old @cache).has(picture) and not result.drawing.free.has(picture)))
  }

  // No file is downloaded while it's already being downloaded, for any shape, or twice in one step.
  claim every file in result.download {
    (old @transfers).active.get(file)?.stage != :downloading
      and result.download.count(other => other == file) == 1
  }

  // Nor is one for a picture that's loaded, or for a sharp one whose card has no small one.
  claim every file in result.download {
    @transfers.active.get(file)?.picture is some(picture)
      and not @cache.has(picture)
      and (picture.quality is :small or @cache.best.has(picture.card))
  }

  // While left or right is held, nothing out of view is downloaded if a visible tile of another row
  // is left waiting for a lane.
  claim if @forecast.is_flying_along_row(now) and not @has_input_ended {
    every file in result.download, (tile, card) in @page.view() {
      if @transfers.active.get(file)?.picture is some(picture)
          and @page.distance(picture.card) > 0
          and tile.row != @page.focus().row {
        not @is_waiting_for_lane(Picture { card, quality: :small }, now)
      }
    }
  }

  // A blank tile only waits for a lane if all are in use, and a file for the helper if that's busy.
  claim every (_, card) in @page.view() {
    if @is_waiting_for_lane(Picture { card, quality: :small }, now) {
      @transfers.active.size == @limits.lanes
    }
  }

  claim every _, transfer in @transfers.active {
    if transfer.stage is :downloaded(_) { @transfers.is_helper_busy() }
  }

  // A file that the helper is done with has been passed on or ended.
  claim every _, transfer in @transfers.active { transfer.stage is not :returned(_, _) }

  // The runner is told of each download or decoding that starts or is canceled.
  claim every file, transfer in @transfers.active {
    before = (old @transfers).active.get(file)
    if before?.stage != transfer.stage {
      match transfer.stage {
        :downloading => result.download.has(file)
        :downloaded(_) => before?.stage is some(:returned(_, _))
        :decoding(_) => result.decode?.picture == transfer.picture
        else => result.cancel.has(file)
      }
    }
  }

  // And it's told to start no others, so each one is counted against the lanes and the helper.
  claim every file in result.download { @transfers.active.get(file)?.stage == :downloading }
  claim if result.decode is some(encoded) {
    file = encoded.picture.file()
    (old @transfers).active.get(file)?.stage is some(:downloaded(_) | :returned(_, _))
      and @transfers.active.get(file)?.stage is some(:decoding(_))
  }

  // A visible card's small picture is never thrown away once it's decoded.
  claim every file, transfer in (old @transfers).active {
    if transfer.stage is :returned(_, :decoded(_))
        and file.quality is :small
        and @page.distance(transfer.picture.card) == 0 {
      @cache.has(transfer.picture)
    }
  }

  // If it has failed, there's a step when its next try is due.
  claim every (_, card) in @page.view() {
    if @retries.due(Picture { card, quality: :small }) is some(due)
        and now < due
        and not @has_input_ended {
      result.wake is some(wake) and wake <= due
    }
  }

  // A transfer is abandoned from the first step at which it's neither in view nor wanted. One
  // that's wanted may be too, but only while a tile is blank and no button is held.
  claim every file, transfer in @transfers.active {
    picture = transfer.picture
    is_wanted = wanted_pictures(@page, @forecast, @retries, @has_input_ended, now).has(picture)
    if transfer.abandoned is some(since) {
      @page.distance(picture.card) > 0
        and (not is_wanted or @may_predicted_give_way(now))
        and since == ((old @transfers).active.get(file)?.abandoned else now)
    } else {
      @page.distance(picture.card) == 0 or is_wanted
    }
  }

  // There's a step 200 ms later, and from then on it's in no visible card's way.
  claim every _, transfer in @transfers.active { not @is_overstaying(transfer, now) }
  claim every _, transfer in @transfers.active {
    if transfer.abandoned is some(since) and now - since < 200ms {
      result.wake is some(wake) and wake <= since + 200ms
    }
  }

  // A transfer only ends here if the helper is done with it or it's canceled, and none is canceled
  // while it's in view.
  claim every file, transfer in (old @transfers).active {
    @transfers.active.has(file) or transfer.stage is :returned(_, _) or result.cancel.has(file)
  }

  claim every file in result.cancel {
    (old @transfers).active.get(file) is some(before) and @page.distance(before.picture.card) > 0
  }

  // A file stays for a blank tile that's waiting for it, whatever becomes of its other shapes.
  claim every picture: Picture {
    file = picture.file()
    if (old @transfers).active.get(file) is some(before) and @is_in_line(picture, before, now) {
      @transfers.active.has(file)
        and not result.download.has(file)
        and (before.stage is :decoding(_) or not result.cancel.has(file))
    }
  }

  drawing = @draw(now)
  wanted = wanted_pictures(@page, @forecast, @retries, @has_input_ended, now)
  spec drawn = self
  @end_finished_transfer(wanted, now)
  prove every picture: Picture {
    file = picture.file()
    if (old @transfers).active.get(file) is some(before)
        and drawn.is_in_line(picture, before, now) {
      @transfers.active.get(file) == before and @is_in_line(picture, before, now)
    }
  }

  in_the_way = @files_in_the_way(now)
  @share_files(wanted, in_the_way, now)
  cancel = @review_transfers(wanted, in_the_way, now)
  spec reviewed = self
  prove every _, transfer in @transfers.active { not @is_overstaying(transfer, now) }
  prove every file, transfer in @transfers.active {
    (old @transfers).active.get(file) is some(before)
      and (transfer.abandoned is none or transfer.abandoned == (before.abandoned else now))
      and (transfer.stage == before.stage
        or (transfer.stage is :downloaded(_) and before.stage is :returned(_, _))
        or (transfer.stage is :canceling | :stopping_helper(_) and cancel.has(file)))
  }

  prove every _, transfer in @transfers.active {
    picture = transfer.picture
    if transfer.abandoned is none {
      @page.distance(picture.card) == 0 or wanted.has(picture)
    } else {
      @page.distance(picture.card) > 0 and (not wanted.has(picture) or @may_predicted_give_way(now))
    }
  }

  prove every file, before in (old @transfers).active {
    @transfers.active.has(file)
      or before.stage is :returned(_, _)
      or (before.stage is :downloaded(_) and cancel.has(file))
  }

  prove every picture: Picture {
    file = picture.file()
    if (old @transfers).active.get(file) is some(before)
        and drawn.is_in_line(picture, before, now) {
      @transfers.active.has(file) and (before.stage is :decoding(_) or not cancel.has(file))
    }
  }

  download = @start_downloads(wanted, now)
  spec started = self
  decode = @transfers.start_decoding(wanted, @retries, now)

  // Starting work holds up no visible card and abandons nothing, so the review still stands.
  prove every picture: Picture {
    @is_waiting_for_lane(picture, now) == started.is_waiting_for_lane(picture, now)
      and @is_behind_other_shape(picture, now) == started.is_behind_other_shape(picture, now)
  }

  // So giving the helper a file can't be what holds up the view.
  prove if @is_view_held_up(now) { started.is_view_held_up(now) }
  prove every file, transfer in @transfers.active {
    if reviewed.transfers.active.get(file) is some(before) {
      transfer.picture == before.picture
        and transfer.abandoned == before.abandoned
        and (transfer.stage == before.stage
          or (transfer.stage is :decoding(_) and decode?.picture == transfer.picture))
    } else {
      download.has(file)
        and wanted.has(transfer.picture)
        and transfer.stage is :downloading
        and transfer.abandoned is none
    }
  }

  wake = if drawing.load is none { @next_wake(wanted, now) } else { now }
  Step { drawing, cancel, download, decode, wake }
}

fn Worker.next_wake(self, wanted: [Picture], now: MonotonicTime) -> MonotonicTime? {
  claim every _, transfer in @transfers.active {
    if transfer.abandoned is some(since) and now - since < 200ms {
      result is some(wake) and wake <= since + 200ms
    }
  }

  claim every picture in wanted {
    if @retries.due(picture) is some(due) and now < due and not @has_input_ended {
      result is some(wake) and wake <= due
    }
  }

  var times = @transfers.active.filter_map((_, transfer) => {
    since = try transfer.abandoned
    if now - since < abandon.grace { since + abandon.grace } else { none }
  })

  if not @has_input_ended {
    times.append(wanted.filter_map(picture => @retries.due(picture)).filter(time => time > now))
    if @forecast.moving_until(now) is some(rest) { times.push(rest) }
  }

  times.min()
}
