// Accounts for the pictures that the screen holds, and chooses which to free.
import ./artwork { Picture, Quality, Sizes }
import ./layout { Layout }

// `best` has each title's best picture. A title keeps its small picture beside its sharp one, so
// that a visible tile can give up the sharp one without going blank.
pub type Cache {
  pub readonly capacity: Size,
  pub readonly sizes: Sizes,
  pub readonly used: Size = 0,
  pub readonly best: Map<Text, Quality> = Map(),
}
  claim @used == @best.values().sum(quality => title_bytes(@sizes, quality))
  claim @used <= @capacity

spec fn title_bytes(sizes: Sizes, best: Quality) -> Int {
  sizes.small.bytes() + if best is :sharp { sizes.sharp.bytes() } else { 0 }
}

pub fn Cache.new(capacity: Size, sizes: Sizes) -> Cache { Cache { capacity, sizes } }

pub fn Cache.has(self, picture: Picture) -> Bool {
  @best.get(picture.title) is some(best) and (best is :sharp or picture.quality is :small)
}

// Whether this is the picture that its title needs next.
pub fn Cache.is_next(self, picture: Picture) -> Bool {
  match picture.quality {
    :small => not @best.has(picture.title)
    :sharp => @best.get(picture.title) == :small
  }
}

fn Cache.cost(self, quality: Quality) -> Size { @sizes.of(quality).bytes() }

// A picture can only take the place of one with a greater rank: one that's farther from view, or
// a sharp one at the same distance. So two pictures never push each other out in turn.
type Rank = (Int, Bool)

fn rank(distance: Int, quality: Quality) -> Rank { (distance, quality is :sharp) }

// How many of a title's bytes could be freed for a picture of this rank.
fn spare_bytes(sizes: Sizes, distance: Int, best: Quality, own_rank: Rank) -> Size {
  small = if rank(distance, :small) > own_rank { sizes.small.bytes() } else { 0 }
  small + if best is :sharp and rank(distance, :sharp) > own_rank { sizes.sharp.bytes() } else { 0 }
}

spec fn spare_total(
  sizes: Sizes,
  titles: [MapEntry<Text, Quality>],
  page: Layout,
  own_rank: Rank,
) -> Int {
  titles.sum(title => spare_bytes(sizes, page.distance(title.key), title.value, own_rank))
}

// Whether the picture is needed, and would fit once those that matter less were freed.
pub fn Cache.can_take(self, picture: Picture, page: Layout) -> Bool {
  claim never panics
  spec needed = @used + @cost(picture.quality) - @capacity
  spec spare = spare_total(
    @sizes,
    @best.entry_list(),
    page,
    rank(page.distance(picture.title), picture.quality),
  )
  claim result == (@is_next(picture) and needed <= spare)

  if not @is_next(picture) { return false }

  own_rank = rank(page.distance(picture.title), picture.quality)
  var lacking = @used + @cost(picture.quality) - @capacity
  for index in 0..@best.size {
    invariant lacking == needed - spare_total(@sizes, @best.entry_list()[..index], page, own_rank)

    if lacking <= 0 { break }
    distance = page.distance(@best.key_at(index))
    lacking -= spare_bytes(@sizes, distance, @best.value_at(index), own_rank)
  }

  lacking <= 0
}

// A blank tile always has room for its small picture, since all that can't be freed for it are the
// small pictures of the other titles in view.
pub proof fn blank_tile_has_room(held: Cache, picture: Picture, page: Layout) {
  require held.capacity >= page.grid.columns * page.grid.rows * held.sizes.small.bytes()
  require picture.quality is :small, page.distance(picture.title) == 0, not held.has(picture)

  claim held.can_take(picture, page)

  entries = held.best.entry_list()
  kept = entries.filter(entry => page.distance(entry.key) == 0)
  in_view = kept.map(entry => entry.key) + [picture.title]
  pigeonhole(in_view, title => title, page.view().map(((_, title)) => title))
  prove kept.size + 1 <= page.grid.columns * page.grid.rows
  all_else_is_spare(held.sizes, entries, page)
  prove (kept.size + 1) * held.sizes.small.bytes() <= held.capacity
}

proof fn all_else_is_spare(sizes: Sizes, titles: [MapEntry<Text, Quality>], page: Layout) {
  claim titles.sum(title => title_bytes(sizes, title.value))
    == spare_total(sizes, titles, page, rank(0, :small))
      + titles.count(title => page.distance(title.key) == 0) * sizes.small.bytes()

  if not titles.is_empty() { all_else_is_spare(sizes, titles[..titles.size - 1], page) }
}

// Frees pictures until this one fits, and returns them.
pub fn Cache.make_room(edit self, picture: Picture, page: Layout) -> List<Picture> {
  require @can_take(picture, page)

  claim @used + @cost(picture.quality) <= @capacity

  // It stops as soon as the picture fits.
  claim if result.last() is some(last) {
    @used + @cost(last.quality) + @cost(picture.quality) > @capacity
  }

  // A title that's in view never loses its last picture.
  claim every title: Text {
    if page.distance(title) == 0 and (old @best).has(title) { @best.has(title) }
  }

  // Nothing is kept that's farther from view than what was freed, and nor is the new picture.
  claim every gone in result {
    page.distance(picture.title) <= page.distance(gone.title)
      and every title, _ in @best { page.distance(title) <= page.distance(gone.title) }
  }

  // What's returned is exactly what was freed.
  claim every other: Picture {
    @has(other) == ((old self).has(other) and not result.has(other))
  }

  own_rank = rank(page.distance(picture.title), picture.quality)
  var freed = List<Picture>()
  while @used + @cost(picture.quality) > @capacity {
    invariant @used
        + @cost(picture.quality)
        - spare_total(@sizes, @best.entry_list(), page, own_rank)
      <= @capacity

    pictures = @best.map((title, quality) => Picture { title, quality })
    farthest = pictures.max_by(held => rank(page.distance(held.title), held.quality))
      else panic("can_take found enough to free")
    prove rank(page.distance(farthest.title), farthest.quality) > own_rank

    @used -= @cost(farthest.quality)
    match farthest.quality {
      :sharp => @best[farthest.title] = :small
      :small => @best.swap_remove(farthest.title)
    }

    freed.push(farthest)
  }

  freed
}

pub fn Cache.add(edit self, picture: Picture) {
  require @is_next(picture), @used + @cost(picture.quality) <= @capacity

  @used += @cost(picture.quality)
  @best[picture.title] = picture.quality
}
