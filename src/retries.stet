// When to try again for a picture that couldn't be downloaded or decoded.
import ./artwork { File, Picture, Shape }
import ./layout { Layout }

const first_delay = 1s
const longest_delay = 1m

type Retry { due: MonotonicTime, delay: Duration }

// A failed download holds back all of a title's shapes, and a failed decoding only its own. A
// picture's delay doubles with each failure of either kind.
pub type Retries { downloads: Map<File, Retry> = Map(), decodings: Map<Picture, Retry> = Map() }

pub fn Retries.new() -> Retries { Retries {} }

fn next_retry(last_delay: Duration?, now: MonotonicTime) -> Retry {
  delay = last_delay.map(last => min(last * 2, longest_delay)) else first_delay
  Retry { due: now + delay, delay }
}

pub fn Retries.note_failed_download(edit self, file: File, shapes: [Shape], now: MonotonicTime) {
  @downloads[file] = next_retry(@downloads.get(file)?.delay, now)
  for shape in shapes {
    edit retry = @decodings.get(file.picture(shape.format)) else continue
    if retry.due <= now { retry = next_retry(retry.delay, now) }
  }
}

// The file did come, so its other shapes aren't held back any longer.
pub fn Retries.note_failed_decoding(edit self, picture: Picture, now: MonotonicTime) {
  download = @downloads.swap_remove(picture.file())
  @decodings[picture] = next_retry(@decodings.get(picture)?.delay else download?.delay, now)
}

pub fn Retries.note_success(edit self, picture: Picture) {
  @downloads.swap_remove(picture.file())
  @decodings.swap_remove(picture)
}

// Returns none unless the last try failed, for the picture or for its file.
pub fn Retries.due(self, picture: Picture) -> MonotonicTime? {
  download = @downloads.get(picture.file()) else return @decoding_due(picture)
  max(download.due, @decoding_due(picture) else download.due)
}

// Once the file has come, this is all that a picture may have to wait for.
pub fn Retries.decoding_due(self, picture: Picture) -> MonotonicTime? {
  @decodings.get(picture)?.due
}

// Puts those that haven't failed first, and the rest in the order that they're due. In any fixed
// order, a few that kept timing out could have the lanes or the helper for good.
pub fn Retries.in_turn(self, pictures: [Picture]) -> List<Picture> {
  pictures.sorted_by(picture => @due(picture) else MonotonicTime.distant_past())
}

pub fn Retries.forget_removed(edit self, page: Layout) {
  @downloads.retain((file, _) => page.has_title(file.title))
  @decodings.retain((picture, _) => page.has(picture.card))
}
