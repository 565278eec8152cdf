// The files that are on their way, from the start of a download to the end of its last decoding.
import ./abandon { Progress }
import ./artwork { File, Picture }
import ./retries { Retries }

// A file's contents, or a picture's pixels. These are passed between tasks, and never copied.
pub type Buffer = Frozen<List<u8>>

pub data Loaded { picture: Picture, pixels: Buffer }
pub data Encoded { picture: Picture, contents: Buffer }

pub type Stage =
  | downloading
  | canceling
  | downloaded(contents: Buffer)
  | decoding(contents: Buffer)
  | stopping_helper(contents: Buffer)
  | returned(contents: Buffer, Outcome)  // until the next step passes it on or ends it

pub type Outcome = decoded(pixels: Buffer) | stopped | failed

pub data Transfer {
  // The one that the helper has, or else that of the shape which is next in turn.
  picture: Picture,
  started: MonotonicTime,
  stage: Stage,
  progress: Progress = Progress {},
  // When it stopped mattering, if it has.
  abandoned: MonotonicTime? = none,
  // These wait for a new download. Otherwise two shapes that kept timing out could keep the lane.
  failed: List<Picture> = [],
}

// A transfer keeps its lane until its file is gone, even while it's being canceled. So the lanes
// limit the memory for files, and a slow helper holds back the downloads.
pub type Transfers { pub readonly lanes: Size, pub readonly active: Map<File, Transfer> = Map() }
  claim @active.size <= @lanes
  claim @active.values().count(transfer => transfer.is_with_helper()) <= 1
  claim every file, transfer in @active { transfer.picture.file() == file }

pub fn Transfer.is_with_helper(self) -> Bool {
  @stage is :decoding(_) | :stopping_helper(_) | :returned(_, _)
}

pub fn Transfers.new(lanes: Size) -> Transfers { Transfers { lanes } }

// Sharp pictures are slow to come, so they leave half of the lanes for small ones.
pub fn Transfers.can_start(self, picture: Picture) -> Bool {
  // A file that's on its way isn't downloaded again, for any shape.
  claim if result { not @active.has(picture.file()) }

  if @active.size >= @lanes or @active.has(picture.file()) { return false }

  picture.quality is :small
    or @active.count((other, _) => other.quality is :sharp) < max(@lanes / 2, 1)
}

pub fn Transfers.start(edit self, picture: Picture, now: MonotonicTime) {
  proved require @can_start(picture)

  @active[picture.file()] = Transfer { picture, started: now, stage: :downloading }
}

pub fn Transfers.note_progress(edit self, file: File, progress: Progress) {
  edit transfer = @active[file]
  transfer.progress = progress
}

// Takes each transfer's next picture, in order, or none to leave it as it is.
pub fn Transfers.pass_to(edit self, pictures: [Picture?]) {
  require pictures.size == @active.size
  proved require every index, next in pictures {
    if next is some(picture) { picture.file() == @active.key_at(index) }
  }

  claim @active.keys() == (old @active).keys()
  claim every index, next in pictures {
    @active.value_at(index) == (old @active).value_at(index).passed_to(next)
  }

  for index, next in pictures {
    picture = next else continue
    edit transfer = @active.value_at(index)
    transfer.picture = picture
    if transfer.stage is :returned(contents, _) { transfer.stage = :downloaded(contents) }
  }
}

pub spec fn Transfer.passed_to(self, next: Picture?) -> Transfer {
  picture = next else return self
  Transfer {
    ..self,
    picture,
    stage: if @stage is :returned(contents, _) { :downloaded(contents) } else { @stage },
  }
}

// These are the ones that no longer matter. One that was abandoned already keeps its time.
pub fn Transfers.set_abandoned(edit self, files: [File], now: MonotonicTime) {
  claim every file: File {
    @active.get(file) == marked((old @active).get(file), files.has(file), now)
  }

  for index in 0..@active.size {
    is_abandoned = files.has(@active.key_at(index))
    edit transfer = @active.value_at(index)
    transfer.abandoned = if is_abandoned { transfer.abandoned else now } else { none }
  }
}

spec fn marked(before: Transfer?, is_abandoned: Bool, now: MonotonicTime) -> Transfer? {
  transfer = try before
  Transfer { ..transfer, abandoned: if is_abandoned { transfer.abandoned else now } else { none } }
}

// No task has a file that's waiting for the helper, so its lane is free at once.
pub fn Transfers.cancel(edit self, files: [File]) {
  claim every file: File {
    before = (old @active).get(file)
    @active.get(file) == if files.has(file) { canceled(before) } else { before }
  }

  for done, file in files {
    invariant every other: File {
      before = (old @active).get(other)
      @active.get(other) == if files[..done].has(other) { canceled(before) } else { before }
    }

    match @active[file].stage {
      :downloading => @active[file].stage = :canceling
      :downloaded(_) => @active.swap_remove(file)
      :decoding(contents) => @active[file].stage = :stopping_helper(contents)
      :canceling | :stopping_helper(_) | :returned(_, _) => {}
    }
  }
}

spec fn canceled(before: Transfer?) -> Transfer? {
  transfer = try before
  match transfer.stage {
    :downloading => Transfer { ..transfer, stage: :canceling }
    :downloaded(_) => none
    :decoding(contents) => Transfer { ..transfer, stage: :stopping_helper(contents) }
    else => transfer
  }
}

// A file that arrives just as it's canceled has been paid for, so it's kept.
pub fn Transfers.note_downloaded(edit self, file: File, take contents: Buffer) {
  edit transfer = @active[file]
  transfer.stage = :downloaded(contents)
}

pub fn Transfers.is_helper_busy(self) -> Bool {
  @active.values().count(transfer => transfer.is_with_helper()) > 0
}

// If the helper is free, returns the waiting file that comes first in `wanted`, or else any.
pub fn Transfers.start_decoding(
  edit self,
  wanted: [Picture],
  retries: Retries,
  now: MonotonicTime,
) -> Encoded? {
  claim every file: File {
    before = (old @active).get(file)
    if result is some(next) and next.picture.file() == file {
      before is some(transfer)
        and transfer.picture == next.picture
        and transfer.stage == :downloaded(next.contents)
        and @active.get(file) == Transfer { ..transfer, stage: :decoding(next.contents) }
    } else {
      @active.get(file) == before
    }
  }

  claim every _, transfer in @active {
    if transfer.stage is :downloaded(_) { @is_helper_busy() }
  }

  if @is_helper_busy() { return none }

  waiting = @active.filter_map((_, transfer) => {
    :downloaded(contents) = transfer.stage else return none
    (transfer.turn(wanted, retries, now), Encoded { picture: transfer.picture, contents })
  })

  (_, next) = try waiting.min_by(((turn, _)) => turn)
  edit transfer = @active[next.picture.file()]
  transfer.stage = :decoding(next.contents)
  next
}

// A picture that has failed can't be tried again until this file is gone. So once its try is due,
// it lends the file its turn.
fn Transfer.turn(self, wanted: [Picture], retries: Retries, now: MonotonicTime) -> Int {
  wanted.find_where(picture => {
    picture == @picture or (@failed.has(picture) and (retries.due(picture) else now) <= now)
  }) else wanted.size
}

pub fn Transfers.note_returned(edit self, file: File, take outcome: Outcome) {
  edit transfer = @active[file]
  if outcome is :failed { transfer.failed.push(transfer.picture) }
  transfer.stage = match transfer.stage {
    :decoding(contents) | :stopping_helper(contents) => :returned(contents, outcome)
    else => panic("the helper only decodes what it's given")
  }
}

// Returns the transfer that the helper has just finished with.
pub fn Transfers.returned(self) -> Transfer? {
  claim if result is some(transfer) {
    transfer.stage is :returned(_, _) and @active.get(transfer.picture.file()) == transfer
  }

  claim every _, transfer in @active {
    if transfer.stage is :returned(_, _) { result == transfer }
  }

  for _, transfer in @active {
    if transfer.stage is :returned(_, _) { return transfer }
  }

  none
}

// Frees the file's lane.
pub fn Transfers.end(edit self, file: File) {
  if @active.swap_remove(file) is none { panic("a transfer ends once") }
}
