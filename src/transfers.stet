// The pictures that are on their way, from the start of a download to the end of its decoding.
import ./abandon { Progress }
import ./artwork { Picture }

// A file or its pixels. These are passed between tasks, and never copied.
pub type Buffer = Frozen<List<u8>>

pub data Loaded { picture: Picture, pixels: Buffer }
pub data Encoded { picture: Picture, file: Buffer }

pub type Stage =
  | downloading
  | canceling
  | downloaded(Buffer)
  | decoding
  | stopping_helper
  | decoded(Buffer)

pub data Transfer {
  started: MonotonicTime,
  stage: Stage,
  progress: Progress = Progress {},
  // When it stopped mattering, if it has.
  abandoned: MonotonicTime? = none,
}

// A transfer keeps its lane until its file is gone, even while it's being canceled. So the lanes
// limit the memory for files, and a slow helper holds back the downloads.
pub type Transfers { pub readonly lanes: Size, pub readonly active: Map<Picture, Transfer> = Map() }
  claim @active.size <= @lanes
  claim @active.values().count(transfer => transfer.is_with_helper()) <= 1

fn Transfer.is_with_helper(self) -> Bool { @stage is :decoding | :stopping_helper | :decoded(_) }

pub fn Transfers.new(lanes: Size) -> Transfers { Transfers { lanes } }

// Sharp pictures are slow to come, so they leave half of the lanes for small ones.
pub fn Transfers.can_start(self, picture: Picture) -> Bool {
  // A picture that's on its way isn't downloaded again.
  claim if result { not @active.has(picture) }

  if @active.size >= @lanes or @active.has(picture) { return false }

  picture.quality is :small
    or @active.count((other, _) => other.quality is :sharp) < max(@lanes / 2, 1)
}

pub fn Transfers.start(edit self, picture: Picture, now: MonotonicTime) {
  proved require @can_start(picture)

  @active[picture] = Transfer { started: now, stage: :downloading }
}

pub fn Transfers.note_progress(edit self, picture: Picture, progress: Progress) {
  edit transfer = @active[picture]
  transfer.progress = progress
}

// These are the ones that no longer matter. One that was abandoned already keeps its time.
pub fn Transfers.set_abandoned(edit self, pictures: [Picture], now: MonotonicTime) {
  claim every picture: Picture {
    @active.get(picture) == marked((old @active).get(picture), pictures.has(picture), now)
  }

  for index in 0..@active.size {
    is_abandoned = pictures.has(@active.key_at(index))
    edit transfer = @active.value_at(index)
    transfer.abandoned = if is_abandoned { transfer.abandoned else now } else { none }
  }
}

spec fn marked(before: Transfer?, is_abandoned: Bool, now: MonotonicTime) -> Transfer? {
  transfer = try before
  Transfer { ..transfer, abandoned: if is_abandoned { transfer.abandoned else now } else { none } }
}

// No task has a file that's waiting for the helper, so its lane is free at once.
pub fn Transfers.cancel(edit self, pictures: [Picture]) {
  claim every picture: Picture {
    before = (old @active).get(picture)
    @active.get(picture) == if pictures.has(picture) { canceled(before) } else { before }
  }

  for done, picture in pictures {
    invariant every other: Picture {
      before = (old @active).get(other)
      @active.get(other) == if pictures[..done].has(other) { canceled(before) } else { before }
    }

    match @active[picture].stage {
      :downloading => @active[picture].stage = :canceling
      :downloaded(_) => @active.swap_remove(picture)
      :decoding => @active[picture].stage = :stopping_helper
      :canceling | :stopping_helper | :decoded(_) => {}
    }
  }
}

spec fn canceled(before: Transfer?) -> Transfer? {
  transfer = try before
  match transfer.stage {
    :downloading => Transfer { ..transfer, stage: :canceling }
    :downloaded(_) => none
    :decoding => Transfer { ..transfer, stage: :stopping_helper }
    else => transfer
  }
}

// A file that arrives just as it's canceled has been paid for, so it's kept.
pub fn Transfers.note_downloaded(edit self, picture: Picture, take file: Buffer) {
  edit transfer = @active[picture]
  transfer.stage = :downloaded(file)
}

pub fn Transfers.is_helper_busy(self) -> Bool {
  @active.values().count(transfer => transfer.is_with_helper()) > 0
}

// If the helper is free, returns the waiting file that comes first in `wanted`, or else any.
pub fn Transfers.start_decoding(edit self, wanted: [Picture]) -> Encoded? {
  claim every picture: Picture {
    before = (old @active).get(picture)
    if result?.picture == picture {
      before is some(transfer)
        and transfer.stage is :downloaded(_)
        and @active.get(picture) == Transfer { ..transfer, stage: :decoding }
    } else {
      @active.get(picture) == before
    }
  }

  claim every _, transfer in @active {
    if transfer.stage is :downloaded(_) { @is_helper_busy() }
  }

  if @is_helper_busy() { return none }

  waiting = @active.filter_map((picture, transfer) => {
    if transfer.stage is :downloaded(file) { Encoded { picture, file } } else { none }
  })

  next = try waiting.min_by(encoded => wanted.find(encoded.picture) else wanted.size)
  edit transfer = @active[next.picture]
  transfer.stage = :decoding
  next
}

pub fn Transfers.note_decoded(edit self, picture: Picture, take pixels: Buffer) {
  edit transfer = @active[picture]
  if transfer.stage is not :decoding | :stopping_helper {
    panic("the helper only decodes what it's given")
  }

  transfer.stage = :decoded(pixels)
}

pub fn Transfers.decoded(self) -> Loaded? {
  claim if result is some(loaded) {
    @active.get(loaded.picture)?.stage == :decoded(loaded.pixels)
  }

  for picture, transfer in @active {
    if transfer.stage is :decoded(pixels) { return Loaded { picture, pixels } }
  }

  none
}

// Frees the picture's lane, and returns how long it had it.
pub fn Transfers.end(edit self, picture: Picture, now: MonotonicTime) -> Duration {
  transfer = @active.swap_remove(picture) else panic("a transfer ends once")
  now - transfer.started
}
