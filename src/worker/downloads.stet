// Gives the free lanes to the most urgent pictures.
part of worker

fn Worker.start_downloads(edit self, wanted: [Picture], now: MonotonicTime) -> List<File> {
  claim every file in result {
    not (old @transfers).active.has(file) and result.count(other => other == file) == 1
  }

  claim every picture: Picture {
    if is_before_all_unseen(picture, wanted, @page) and @is_waiting_for_lane(picture, now) {
      every file, transfer in @transfers.active {
        if result.has(file) { @page.distance(transfer.picture.card) == 0 }
      }
    }
  }

  claim every file, transfer in @transfers.active {
    if result.has(file) {
      wanted.has(transfer.picture)
        and @cache.is_next(transfer.picture)
        and transfer.stage is :downloading
        and transfer.abandoned is none
    } else {
      (old @transfers).active.get(file) == transfer
    }
  }

  claim every file: File {
    @transfers.active.has(file) == ((old @transfers).active.has(file) or result.has(file))
  }

  claim every picture in wanted {
    if @is_waiting_for_lane(picture, now) { @transfers.active.size == @limits.lanes }
  }

  claim if @is_view_held_up(now) { (old self).is_view_held_up(now) }
  claim identical(self, Worker { ..old self, transfers: @transfers, counts: @counts })

  var started = List<File>()
  for done, picture in wanted {
    invariant every file, transfer in @transfers.active {
      if started.has(file) {
        wanted[..done].has(transfer.picture)
          and @cache.is_next(transfer.picture)
          and transfer.stage is :downloading
          and transfer.abandoned is none
      } else {
        (old @transfers).active.get(file) == transfer
      }
    }

    invariant every index in 0..done {
      if @is_waiting_for_lane(wanted[index], now) {
        @transfers.active.size >= @transfers.lanes and every file, transfer in @transfers.active {
          if started.has(file) { wanted[..index].has(transfer.picture) }
        }
      }
    }

    invariant every file: File {
      @transfers.active.has(file) == ((old @transfers).active.has(file) or started.has(file))
    }

    if not @transfers.can_start(picture) or not @needs_lane(picture, now) { continue }

    @transfers.start(picture, now)
    @counts.started += 1
    started.push(picture.file())
  }

  started
}
