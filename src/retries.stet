// When to try again for a picture that couldn't be downloaded or decoded.
import ./artwork { Picture }
import ./layout { Layout }

const first_delay = 1s
const longest_delay = 1m

type Retry { due: MonotonicTime, delay: Duration }

pub type Retries { failed: Map<Picture, Retry> = Map() }

pub fn Retries.new() -> Retries { Retries {} }

pub fn Retries.note_failure(edit self, picture: Picture, now: MonotonicTime) {
  delay = @failed.get(picture).map(last => min(last.delay * 2, longest_delay)) else first_delay
  @failed[picture] = Retry { due: now + delay, delay }
}

pub fn Retries.note_success(edit self, picture: Picture) { @failed.swap_remove(picture) }

// Returns none unless the picture's last try failed.
pub fn Retries.due(self, picture: Picture) -> MonotonicTime? { @failed.get(picture)?.due }

// Puts those that haven't failed first, and the rest in the order that they're due. In any fixed
// order, a few that kept timing out could have the lanes or the helper for good.
pub fn Retries.in_turn(self, pictures: [Picture]) -> List<Picture> {
  pictures.sorted_by(picture => @due(picture) else MonotonicTime.distant_past())
}

pub fn Retries.forget_removed(edit self, page: Layout) {
  @failed.retain((picture, _) => page.has(picture.card))
}
