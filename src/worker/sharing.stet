// Passes a file among the shapes that want it.
part of worker

// Ends the transfer that the helper has just finished with, unless another shape wants its file.
fn Worker.end_finished_transfer(edit self, wanted: [Picture], now: MonotonicTime) {
  claim identical(self, Worker { ..old self, transfers: @transfers, counts: @counts })
  claim every file, transfer in @transfers.active { (old @transfers).active.get(file) == transfer }
  claim every file, before in (old @transfers).active {
    @transfers.active.has(file) or before.stage is :returned(_, _)
  }

  claim every picture: Picture {
    file = picture.file()
    if (old @transfers).active.get(file) is some(before)
        and (old self).is_in_line(picture, before, now) {
      @transfers.active.has(file)
    }
  }

  claim every _, transfer in @transfers.active {
    if transfer.stage is :returned(_, _) {
      @next_in_turn(transfer, wanted, @files_in_the_way(now), now) is not none
    }
  }

  done = @transfers.returned() else return
  if @next_in_turn(done, wanted, @files_in_the_way(now), now) is not none { return }

  @transfers.end(done.picture.file())
  if done.stage is :returned(_, :stopped) { @counts.canceled += 1 }
}

// Points each file at the shape that's next in turn for it. So a transfer's picture only stops
// mattering if no shape wants the file, or while the helper has it.
fn Worker.share_files(edit self, wanted: [Picture], in_the_way: Set<File>, now: MonotonicTime) {
  proved require every _, transfer in @transfers.active {
    if transfer.stage is :returned(_, _) {
      @next_in_turn(transfer, wanted, in_the_way, now) is not none
    }
  }

  claim identical(self, Worker { ..old self, transfers: @transfers })
  claim every file: File {
    @transfers.active.has(file) == (old @transfers).active.has(file)
  }

  claim every file, before in (old @transfers).active {
    @transfers.active.get(file)
      == before.passed_to((old self).next_in_turn(before, wanted, in_the_way, now))
  }

  claim every file, transfer in @transfers.active {
    (old @transfers).active.get(file) is some(before)
      and transfer.abandoned == before.abandoned
      and (transfer.picture == before.picture or @matters(transfer.picture, wanted, in_the_way))
      and if before.stage is :returned(_, _) {
        transfer.stage is :downloaded(_)
      } else {
        transfer.stage == before.stage
      }
  }

  claim every picture: Picture {
    file = picture.file()
    if (old @transfers).active.get(file) is some(before)
        and (old self).is_in_line(picture, before, now) {
      @transfers.active.get(file) is some(transfer)
        and (transfer.is_with_helper() or @matters(transfer.picture, wanted, in_the_way))
    }
  }

  @transfers.pass_to(
    @transfers.active.map((_, transfer) => @next_in_turn(transfer, wanted, in_the_way, now))
  )
}

// Returns the most urgent picture that wants the file, or none if no other shape's does.
fn Worker.next_in_turn(
  self,
  transfer: Transfer,
  wanted: [Picture],
  in_the_way: Set<File>,
  now: MonotonicTime,
) -> Picture? {
  claim if result is some(next) {
    next.file() == transfer.picture.file() and @matters(next, wanted, in_the_way)
  }

  claim if transfer.stage is :decoding(_) | :stopping_helper(_) { result is none }
  claim every picture: Picture {
    if @is_in_line(picture, transfer, now)
        and transfer.stage is not :decoding(_) | :stopping_helper(_) {
      result is not none or picture == transfer.picture
    }
  }

  if transfer.stage is :decoding(_) | :stopping_helper(_) { return none }

  all = @pictures_from(transfer.picture.file())
  is_shared =
    all.any(other => other != transfer.picture and @wants(other, transfer, wanted, in_the_way, now))
  if not is_shared { return none }

  waiting = all.filter(picture => @wants(picture, transfer, wanted, in_the_way, now))
  waiting.min_by(picture => wanted.find(picture) else wanted.size)
}

fn Worker.wants(
  self,
  picture: Picture,
  transfer: Transfer,
  wanted: [Picture],
  in_the_way: Set<File>,
  now: MonotonicTime,
) -> Bool {
  @matters(picture, wanted, in_the_way)
    and not transfer.failed.has(picture)
    and @could_decode(picture, now)
}
