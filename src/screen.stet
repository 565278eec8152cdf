// What each visible tile has been painted with, and how long tiles have stayed blank.
import ./artwork { Picture, Quality }
import ./cache { Cache }
import ./layout { Layout, Tile }

// Nobody sees a tile that's blank for less than a frame, so it isn't counted as late.
const frame = 16ms

pub data Paint { tile: Tile, picture: Picture }

pub data Blanks {
  shown: Size = 0,        // how often a title appeared on a visible tile
  late: Size = 0,         // how often it was then blank for longer than a frame
  total: Duration = 0ms,  // summed over the tiles
  longest: Duration = 0ms,
}

type Look = blank(since: MonotonicTime) | painted(Quality)
type Slot { title: Text, look: Look }

pub type Screen { slots: Map<Tile, Slot> = Map(), ended: Blanks = Blanks {} }

pub fn Screen.new() -> Screen { Screen {} }

fn Blanks.add(edit self, look: Look, now: MonotonicTime) {
  :blank(since) = look else return
  time = now - since
  @total += time
  @longest = max(@longest, time)
  if time > frame { @late += 1 }
}

// Catches up with a change to the layout or the focus. Returns the painted tiles that have left the
// view or have another title now, which have to be cleared.
pub fn Screen.follow(edit self, page: Layout, now: MonotonicTime) -> List<Tile> {
  view = Map.of_pairs(page.view())
  var cleared = List<Tile>(), slots = Map<Tile, Slot>()
  for tile, slot in @slots {
    if view.get(tile) != slot.title {
      @ended.add(slot.look, now)
      if slot.look is :painted(_) { cleared.push(tile) }
    }
  }

  for tile, title in view {
    if @slots.get(tile) is some(slot) and slot.title == title {
      slots[tile] = slot
    } else {
      slots[tile] = Slot { title, look: :blank(now) }
      @ended.shown += 1
    }
  }

  @slots = slots
  cleared
}

// Gives each visible tile the best picture that its title has, and returns those that changed.
pub fn Screen.repaint(edit self, page: Layout, held: Cache, now: MonotonicTime) -> List<Paint> {
  // A tile only gets a picture of the title that it shows now, and only one that's held.
  claim every paint in result {
    page.title_at(paint.tile) == paint.picture.title and held.has(paint.picture)
  }

  var paints = List<Paint>()
  for (tile, title) in page.view() {
    quality = held.best.get(title) else continue
    edit slot = @slots.get(tile) else panic("the screen follows every change to the layout")
    if slot.look == :painted(quality) { continue }

    @ended.add(slot.look, now)
    slot.look = :painted(quality)
    paints.push(Paint { tile, picture: Picture { title, quality } })
  }

  paints
}

// This counts the tiles that are still blank too.
pub fn Screen.blanks(self, now: MonotonicTime) -> Blanks {
  var blanks = @ended
  for _, slot in @slots { blanks.add(slot.look, now) }
  blanks
}
