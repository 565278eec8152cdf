// Makes the drawings that keep a television in step with the layout and the loaded pictures.
import ./artwork { Picture }
import ./cache { Cache }
import ./layout { Layout, Tile }
import ./screen { Paint, Screen }
import ./transfers { Loaded }

// The screen has to get these in the order of the fields. Then no tile is left with a picture
// that's been freed, and the room for a picture is free before it's loaded.
pub data Drawing { clear: List<Tile>, paint: List<Paint>, free: List<Picture>, load: Loaded? }

pub type Painter {
  pub readonly screen: Screen = Screen.new(),
  pub readonly to_clear: List<Tile> = [],
  pub readonly sent: ProofOnly<List<Drawing>> = proof_only([]),  // every drawing so far
}
  // `screen` is what a television would show after the drawings so far, and the clears that are
  // owed.
  claim every tile: Tile {
    @screen.picture_on(tile) == if @to_clear.has(tile) { none } else { picture_after(@sent, tile) }
  }

// What's on a tile of a television that starts blank, and obeys these drawings.
pub spec fn picture_after(drawings: [Drawing], tile: Tile) -> Picture? {
  latest = try drawings.last()
  if latest.paint.last_where(paint => paint.tile == tile) is some(paint) { return paint.picture }
  if latest.clear.has(tile) { none } else { picture_after(drawings[..drawings.size - 1], tile) }
}

pub fn Painter.new() -> Painter { Painter {} }

// Catches up with a change to the layout or the focus. The next drawing has its clears.
pub fn Painter.follow(edit self, page: Layout, now: MonotonicTime) {
  @to_clear.append(@screen.follow(page, now))
}

// `cache` has the pictures that may be painted, so neither those in `free` nor the one in `load`.
pub fn Painter.draw(
  edit self,
  page: Layout,
  cache: Cache,
  take free: List<Picture>,
  take load: Loaded?,
  now: MonotonicTime,
) -> Drawing {
  proved require @screen.follows(page)

  // Whatever was freed, each painted tile's card still has a picture.
  proved require every tile: Tile {
    if @screen.picture_on(tile) is some(picture) { cache.best.has(picture.card) }
  }

  // A painted tile is in view, and has its own card's best picture.
  claim every tile: Tile {
    if @screen.picture_on(tile) is some(picture) {
      page.shows(tile, picture.card)
        and page.distance(picture.card) == 0
        and cache.best.get(picture.card) == picture.quality
    }
  }

  paint = @screen.repaint(page, cache, now)
  drawing = Drawing { clear: replace(edit @to_clear, []), paint, free, load }
  @sent = proof_only(@sent + [drawing])
  drawing
}
