// Passes a file among the shapes that want it.
part of worker

// Points each file at the shape that's next in turn for it. So a transfer's picture only stops
// mattering if no shape wants the file, or while the helper has it. Returns the wanted pictures
// that don't have to give way.
fn Worker.share_files(edit self, wanted: [Picture], now: MonotonicTime) -> List<Picture> {
  claim identical(self, Worker { ..old self, transfers: @transfers, counts: @counts })
  claim @keeps_enough(result, wanted, now)
  claim every file, transfer in @transfers.active {
    (old @transfers).active.get(file) is some(before)
      and transfer.abandoned == before.abandoned
      and (transfer.picture == before.picture or @matters(transfer.picture, result))
      and if before.stage is :returned(_, _) {
        transfer.stage is :downloaded(_)
      } else {
        transfer.stage == before.stage
      }
  }

  claim every file, before in (old @transfers).active {
    @transfers.active.has(file) or before.stage is :returned(_, _)
  }

  claim every picture: Picture {
    file = picture.file()
    if (old @transfers).active.get(file) is some(before)
        and (old self).is_in_line(picture, before, now) {
      @transfers.active.get(file) is some(transfer)
        and (transfer.is_with_helper() or @matters(transfer.picture, result))
    }
  }

  var kept = @kept_pictures(wanted, now)
  if @transfers.returned() is some(done) and @next_in_turn(done, kept, now) is none {
    @transfers.end(done.picture.file())
    if done.stage is :returned(_, :stopped) { @counts.canceled += 1 }

    // With its lane free, fewer may have to give way.
    kept = @kept_pictures(wanted, now)
  }

  @pass_files(kept, now)
  kept
}

fn Worker.pass_files(edit self, kept: [Picture], now: MonotonicTime) {
  claim identical(self, Worker { ..old self, transfers: @transfers })
  claim every file: File {
    @transfers.active.has(file) == (old @transfers).active.has(file)
  }

  claim every file, before in (old @transfers).active {
    @transfers.active.get(file) == before.passed_to((old self).next_in_turn(before, kept, now))
  }

  @transfers.pass_to(@transfers.active.map((_, transfer) => @next_in_turn(transfer, kept, now)))
}

// Returns the most urgent picture that wants the file, or none if no other shape's does.
fn Worker.next_in_turn(
  self,
  transfer: Transfer,
  wanted: [Picture],
  now: MonotonicTime,
) -> Picture? {
  claim if result is some(next) {
    next.file() == transfer.picture.file() and @matters(next, wanted)
  }

  claim if transfer.stage is :decoding(_) | :stopping_helper(_) { result is none }
  claim every picture: Picture {
    if @is_in_line(picture, transfer, now)
        and transfer.stage is not :decoding(_) | :stopping_helper(_) {
      result is not none or picture == transfer.picture
    }
  }

  if transfer.stage is :decoding(_) | :stopping_helper(_) { return none }

  all = @pictures_from(transfer.picture.file())
  is_shared = all.any(other => other != transfer.picture and @wants(other, transfer, wanted, now))
  if not is_shared { return none }

  waiting = all.filter(picture => @wants(picture, transfer, wanted, now))
  waiting.min_by(picture => wanted.find(picture) else wanted.size)
}

fn Worker.wants(
  self,
  picture: Picture,
  transfer: Transfer,
  wanted: [Picture],
  now: MonotonicTime,
) -> Bool {
  @matters(picture, wanted) and not transfer.failed.has(picture) and @could_decode(picture, now)
}
