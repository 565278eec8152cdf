// What each visible tile has been painted with, and how long tiles have stayed blank.
import ./artwork { Card, Picture, Quality }
import ./cache { Cache }
import ./layout { Layout, Tile }

// Nobody sees a tile that's blank for less than a frame, so it isn't counted as late.
const frame = 16ms

pub data Paint { tile: Tile, picture: Picture }

pub data Blanks {
  shown: Size = 0,        // how often a card appeared on a visible tile
  late: Size = 0,         // how often it was then blank for longer than a frame
  total: Duration = 0ms,  // summed over the tiles
  longest: Duration = 0ms,
}

type Look = blank | painted(Quality, first_at: MonotonicTime)
type Slot { card: Card, shown_at: MonotonicTime, look: Look = :blank }

// A change or a report goes by when its line was read, which may be before a paint that has already
// been made. So a tile is only added to `ended` once it's gone.
pub type Screen { slots: Map<Tile, Slot> = Map(), ended: Blanks = Blanks {} }

pub fn Screen.new() -> Screen { Screen {} }

// Whether it has exactly the tiles that are in view, each with its card.
pub spec fn Screen.follows(self, page: Layout) -> Bool {
  every tile: Tile, card: Card { (@slots.get(tile)?.card == card) == page.shows(tile, card) }
}

pub spec fn Screen.picture_on(self, tile: Tile) -> Picture? {
  slot = try @slots.get(tile)
  if slot.look is :painted(quality, _) { Picture { card: slot.card, quality } } else { none }
}

// Returns when the tile stopped being blank, or `now` if it hadn't by then.
fn Slot.blank_until(self, now: MonotonicTime) -> MonotonicTime {
  claim result <= now

  if @look is :painted(_, first_at) { min(first_at, now) } else { now }
}

fn Blanks.add(edit self, slot: Slot, now: MonotonicTime) {
  time = slot.blank_until(now) - slot.shown_at
  @shown += 1
  @total += time
  @longest = max(@longest, time)
  if time > frame { @late += 1 }
}

// Catches up with a change to the layout or the focus. Returns the painted tiles that have left the
// view or have another title or shape now, which have to be cleared.
pub fn Screen.follow(edit self, page: Layout, now: MonotonicTime) -> List<Tile> {
  claim @follows(page)

  // Exactly those tiles are cleared, and every other keeps its picture.
  claim every tile: Tile {
    before = (old self).picture_on(tile)
    is_stale = before is some(picture) and not page.shows(tile, picture.card)
    result.has(tile) == is_stale and @picture_on(tile) == if is_stale { none } else { before }
  }

  view = Map.of_pairs(page.view())
  prove every tile: Tile, card: Card { (view.get(tile) == card) == page.shows(tile, card) }
  var cleared = List<Tile>(), slots = Map<Tile, Slot>()
  slots.reserve(view.size)
  for tile, slot in @slots {
    invariant every other: Tile {
      cleared.has(other)
        == (not _rest.has(other)
          and @picture_on(other) is some(picture)
          and view.get(other) != picture.card)
    }

    if view.get(tile) != slot.card {
      @ended.add(slot, now)
      if slot.look is :painted(_, _) { cleared.push(tile) }
    }
  }

  for tile, card in view {
    invariant every other: Tile {
      slots.has(other) == (view.has(other) and not _rest.has(other))
    }

    invariant every other, slot in slots {
      view.get(other) == slot.card
        and if @slots.get(other)?.card == slot.card {
          @slots.get(other) == slot
        } else {
          slot.look is :blank
        }
    }

    if @slots.get(tile) is some(slot) and slot.card == card {
      slots[tile] = slot
    } else {
      slots[tile] = Slot { card, shown_at: now }
    }
  }

  @slots = slots
  cleared
}

// Gives each visible tile the best picture that its card has, and returns those that changed.
pub fn Screen.repaint(edit self, page: Layout, cache: Cache, now: MonotonicTime) -> List<Paint> {
  proved require @follows(page)

  claim @follows(page)

  // A tile only gets a picture of the title and the shape that it shows now, and only one that's
  // loaded.
  claim every paint in result {
    page.card_at(paint.tile) == paint.picture.card and cache.has(paint.picture)
  }

  // No visible tile is left without its card's best picture.
  claim every (tile, card) in page.view() {
    if cache.best.get(card) is some(quality) { @picture_on(tile) == Picture { card, quality } }
  }

  claim @differs_by(result, old self)

  var paints = List<Paint>()
  view = page.view()
  for done, (tile, card) in view {
    invariant @follows(page) and @differs_by(paints, old self)
    invariant every paint in paints {
      page.shows(paint.tile, paint.picture.card)
        and cache.best.get(paint.picture.card) == paint.picture.quality
    }

    invariant every (other, its_card) in view[..done] {
      if cache.best.get(its_card) is some(best) {
        @picture_on(other) == Picture { card: its_card, quality: best }
      }
    }

    quality = cache.best.get(card) else continue
    edit slot = @slots.get(tile) else panic("the screen follows every change to the layout")
    if slot.look is :painted(current, _) and current == quality { continue }

    slot.look = :painted(quality, slot.blank_until(now))
    paints.push(Paint { tile, picture: Picture { card, quality } })
  }

  paints
}

// Whether these paints are all that has changed.
pub spec fn Screen.differs_by(self, paints: [Paint], before: Screen) -> Bool {
  (every paint in paints { @picture_on(paint.tile) == paint.picture }) and every tile: Tile {
    @picture_on(tile) == before.picture_on(tile) or any paint in paints { paint.tile == tile }
  }
}

// This counts the tiles that are still in view too.
pub fn Screen.blanks(self, now: MonotonicTime) -> Blanks {
  var blanks = @ended
  for _, slot in @slots { blanks.add(slot, now) }
  blanks
}
