// Accounts for the pictures that the screen has loaded, and chooses which to free.
import ./artwork { Card, Format, Picture, Quality }
import ./layout { Layout, Tile }

// `best` has each card's best picture. A card keeps its small picture beside its sharp one, so
// that a visible tile can give up the sharp one without going blank.
pub type Cache {
  pub readonly capacity: Size,
  pub readonly used: Size = 0,
  pub readonly best: Map<Card, Quality> = Map(),
}
  claim @used == @best.entry_list().sum(card => card_bytes(card.key.format, card.value))
  claim @used <= @capacity

spec fn card_bytes(format: Format, best: Quality) -> Int {
  format.small.bytes() + if best is :sharp { format.sharp.bytes() } else { 0 }
}

pub fn Cache.new(capacity: Size) -> Cache { Cache { capacity } }

pub fn Cache.has(self, picture: Picture) -> Bool {
  @best.get(picture.card) is some(best) and (best is :sharp or picture.quality is :small)
}

// Whether this is the picture that its card needs next.
pub fn Cache.is_next(self, picture: Picture) -> Bool {
  match picture.quality {
    :small => not @best.has(picture.card)
    :sharp => @best.get(picture.card) == :small
  }
}

// A picture can only take the place of one with a greater rank: one that's farther from view, or
// a sharp one at the same distance. So two pictures never push each other out in turn.
type Rank = (Int, Bool)

fn rank(distance: Int, quality: Quality) -> Rank { (distance, quality is :sharp) }

// How many of a card's bytes could be freed for a picture of this rank.
fn spare_bytes(format: Format, distance: Int, best: Quality, own_rank: Rank) -> Size {
  small = if rank(distance, :small) > own_rank { format.small.bytes() } else { 0 }
  small
    + if best is :sharp and rank(distance, :sharp) > own_rank { format.sharp.bytes() } else { 0 }
}

spec fn spare_total(cards: [MapEntry<Card, Quality>], page: Layout, own_rank: Rank) -> Int {
  cards.sum(card => spare_bytes(card.key.format, page.distance(card.key), card.value, own_rank))
}

// Whether the picture is needed, and would fit once those that matter less were freed.
pub fn Cache.can_take(self, picture: Picture, page: Layout) -> Bool {
  claim never panics
  spec needed = @used + picture.bytes() - @capacity
  spec spare =
    spare_total(@best.entry_list(), page, rank(page.distance(picture.card), picture.quality))
  claim result == (@is_next(picture) and needed <= spare)

  if not @is_next(picture) { return false }

  own_rank = rank(page.distance(picture.card), picture.quality)
  var lacking = @used + picture.bytes() - @capacity
  for index in 0..@best.size {
    invariant lacking == needed - spare_total(@best.entry_list()[..index], page, own_rank)

    if lacking <= 0 { break }
    card = @best.key_at(index)
    lacking -= spare_bytes(card.format, page.distance(card), @best.value_at(index), own_rank)
  }

  lacking <= 0
}

// A blank tile always has room for its small picture, since all that can't be freed for it are the
// small pictures of the other cards in view.
pub proof fn blank_tile_has_room(cache: Cache, picture: Picture, page: Layout, row_bytes: Int) {
  require page.has_rows_within(row_bytes), cache.capacity >= page.screen_height * row_bytes
  require picture.quality is :small, page.distance(picture.card) == 0, not cache.has(picture)

  claim cache.can_take(picture, page)

  entries = cache.best.entry_list()
  kept = entries.filter(entry => page.distance(entry.key) == 0).map(entry => entry.key)
  each_has_a_tile(kept + [picture.card], page.view())
  all_else_is_spare(entries, page)
}

// What's left once all but the visible cards' small pictures are freed.
pub spec fn Cache.least_bytes(self, page: Layout) -> Int {
  @used - spare_total(@best.entry_list(), page, rank(0, :small))
}

pub proof fn screenful_is_enough(cache: Cache, page: Layout, row_bytes: Int) {
  require page.has_rows_within(row_bytes), row_bytes >= 0

  claim cache.least_bytes(page) <= page.screen_height * row_bytes

  entries = cache.best.entry_list()
  kept = entries.filter(entry => page.distance(entry.key) == 0).map(entry => entry.key)
  each_has_a_tile(kept, page.view())
  all_else_is_spare(entries, page)
}

proof fn each_has_a_tile(cards: [Card], tiles: [(Tile, Card)]) {
  require cards.all_distinct(card => card)
  require every card in cards {
    any (_, other) in tiles { other == card }
  }

  claim cards.sum(card => card.format.small.bytes()) <= layout.small_bytes(tiles)

  if cards.last() is some(last) and tiles.find_where(((_, card)) => card == last) is some(at) {
    each_has_a_tile(cards[..cards.size - 1], tiles.without(at))
  }
}

proof fn all_else_is_spare(cards: [MapEntry<Card, Quality>], page: Layout) {
  spec kept = cards.filter(entry => page.distance(entry.key) == 0).map(entry => entry.key)
  claim cards.sum(card => card_bytes(card.key.format, card.value))
    == spare_total(cards, page, rank(0, :small)) + kept.sum(card => card.format.small.bytes())

  if not cards.is_empty() { all_else_is_spare(cards[..cards.size - 1], page) }
}

// Frees pictures until this one fits, and returns them.
pub fn Cache.make_room(edit self, picture: Picture, page: Layout) -> List<Picture> {
  require @can_take(picture, page)

  claim @used + picture.bytes() <= @capacity

  // It stops as soon as the picture fits.
  claim if result.last() is some(last) { @used + last.bytes() + picture.bytes() > @capacity }

  // A card that's in view never loses its last picture.
  claim every card: Card {
    if page.distance(card) == 0 and (old @best).has(card) { @best.has(card) }
  }

  // Nothing is kept that's farther from view than what was freed, and nor is the new picture.
  claim every gone in result {
    page.distance(picture.card) <= page.distance(gone.card)
      and every card, _ in @best { page.distance(card) <= page.distance(gone.card) }
  }

  // What's returned is exactly what was freed.
  claim every other: Picture {
    @has(other) == ((old self).has(other) and not result.has(other))
  }

  own_rank = rank(page.distance(picture.card), picture.quality)
  var freed = List<Picture>()
  while @used + picture.bytes() > @capacity {
    invariant @used + picture.bytes() - spare_total(@best.entry_list(), page, own_rank) <= @capacity

    pictures = @best.map((card, quality) => Picture { card, quality })
    farthest = pictures.max_by(other => rank(page.distance(other.card), other.quality))
      else panic("can_take found enough to free")
    prove rank(page.distance(farthest.card), farthest.quality) > own_rank

    @remove(farthest)
    freed.push(farthest)
  }

  freed
}

// Frees pictures until the rest fit the new capacity, and returns them.
pub fn Cache.resize(edit self, capacity: Size, page: Layout) -> List<Picture> {
  proved require @least_bytes(page) <= capacity

  claim @capacity == capacity

  // It frees nothing if they fit already, and stops as soon as they do.
  claim if old @used <= capacity { result.is_empty() }
  claim if result.last() is some(last) { @used + last.bytes() > capacity }

  // A card that's in view never loses its last picture.
  claim every card: Card {
    if page.distance(card) == 0 and (old @best).has(card) { @best.has(card) }
  }

  // Nothing is kept that's farther from view than what was freed.
  claim every gone in result {
    every card, _ in @best { page.distance(card) <= page.distance(gone.card) }
  }

  // What's returned is exactly what was freed.
  claim every picture: Picture {
    @has(picture) == ((old self).has(picture) and not result.has(picture))
  }

  var freed = List<Picture>()
  if @used > capacity {
    // Thousands may have to go, so they're sorted once, where make_room searches for each.
    var kept = @pictures_by_rank(page)
    while @used > capacity {
      invariant @least_bytes(page) <= capacity and @is_listed_by_rank(kept, page)

      farthest = kept.pop() else panic("only pictures take room")
      prove every card, quality in @best {
        rank(page.distance(card), quality) <= rank(page.distance(farthest.card), farthest.quality)
      } by {
        prove @has(Picture { card, quality })
      }

      prove rank(page.distance(farthest.card), farthest.quality) > rank(0, :small)
      @remove(farthest)
      freed.push(farthest)
    }
  }

  @capacity = capacity
  freed
}

spec fn Cache.is_listed_by_rank(self, pictures: [Picture], page: Layout) -> Bool {
  has_all = every picture: Picture {
    if @has(picture) { pictures.has(picture) }
  }

  has_all and every later in 0..pictures.size, earlier in 0..later {
    rank(page.distance(pictures[earlier].card), pictures[earlier].quality)
      <= rank(page.distance(pictures[later].card), pictures[later].quality)
  }
}

// The largest of each rank come last, so that fewer have to be freed.
fn Cache.pictures_by_rank(self, page: Layout) -> List<Picture> {
  claim @is_listed_by_rank(result, page)

  small = @best.map((card, _) => Picture { card, quality: :small })
  sharp = @best.map((card, _) => Picture { card, quality: :sharp }).filter(picture => @has(picture))
  (small + sharp).sorted_by(
    picture => (rank(page.distance(picture.card), picture.quality), picture.bytes())
  )
}

fn Cache.remove(edit self, picture: Picture) {
  require @best.get(picture.card) == picture.quality

  @used -= picture.bytes()
  match picture.quality {
    :sharp => @best[picture.card] = :small
    :small => @best.swap_remove(picture.card)
  }
}

pub fn Cache.add(edit self, picture: Picture) {
  require @is_next(picture), @used + picture.bytes() <= @capacity

  @used += picture.bytes()
  @best[picture.card] = picture.quality
}
