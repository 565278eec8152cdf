import ./helpers { banner, in_shape, layout_of, mixed_layout, poster, sharp, small, tile, titles }

// Returns what was freed for the picture, or none if it was turned away.
fn Cache.offer(edit self, picture: Picture, page: Layout) -> List<Picture>? {
  if not @can_take(picture, page) { return none }

  freed = @make_room(picture, page)
  @add(picture)
  freed
}

fn filled(capacity: Size, pictures: [Picture]) -> Cache {
  var cache = Cache.new(capacity)
  for picture in pictures { cache.add(picture) }
  cache
}

test "the farthest titles are freed first, and no more than it takes" {
  var page = layout_of(1, 1, "abcdefg")
  page.set_focus(tile(0, 2))
  var cache = filled(28, titles("abgcdf").map(title => small(title)))
  expect cache.offer(sharp("c"), page) == [small("g"), small("f"), small("a")]
  expect cache.used == 28
}

test "a title that's in no row goes before any other" {
  var cache = filled(8, [small("z"), small("f")])
  expect cache.offer(small("a"), layout_of(1, 1, "abcdef")) == [small("z")]
}

test "a picture doesn't push out a nearer one, or one that's as near" {
  var page = layout_of(1, 1, "abcd")
  page.set_focus(tile(0, 1))
  var cache = filled(8, [small("b"), small("c")])
  expect cache.offer(small("d"), page) is none and cache.offer(small("a"), page) is none
}

test "a visible tile gives up its sharp picture to a blank one, and keeps its small one" {
  page = layout_of(2, 1, "ab")
  var cache = filled(20, [small("a"), sharp("a")])
  expect cache.offer(small("b"), page) == [sharp("a")]
  expect cache.has(small("a")) and not cache.has(sharp("a"))
  expect cache.offer(sharp("a"), page) is none
}

test "a title that's visible in one row stays, however far its other tile is" {
  var cache = filled(8, [small("a"), small("c")])
  expect cache.offer(small("x"), layout_of(1, 2, "abc xyzwvua")) == [small("c")]
}

test "a sharp picture is only taken after the small one, and neither is taken twice" {
  page = layout_of(1, 1, "a")
  var cache = filled(100, [])
  expect cache.offer(sharp("a"), page) is none
  expect cache.offer(small("a"), page) == [] and cache.offer(small("a"), page) is none
  expect cache.offer(sharp("a"), page) == [] and cache.offer(sharp("a"), page) is none
}

test "a banner that's scrolled away is freed while its title stays in view as a poster" {
  page = mixed_layout(4, [banner, poster], "ba a")
  var cache = filled(12, [in_shape(small("a"), banner), in_shape(small("a"), poster)])
  expect cache.offer(in_shape(small("b"), banner), page) == [in_shape(small("a"), banner)]
}

test "a picture that can't fit frees nothing, and a smaller one is still taken" {
  page = mixed_layout(4, [banner, poster], "a a")
  var cache = filled(43, [in_shape(small("a"), banner), in_shape(small("a"), poster), small("z")])
  expect cache.offer(in_shape(sharp("a"), banner), page) is none and cache.used == 16
  expect cache.offer(in_shape(sharp("a"), poster), page) == []
}

test "a smaller cache frees the farthest first, then visible sharp ones, and no more than it takes" {
  order = [sharp("z"), small("z"), sharp("c"), small("c"), small("b"), sharp("a")]
  (capacity, count) = each((1000, 0), (64, 0), (63, 1), (48, 1), (47, 2), (20, 5), (4, 6))
  var cache = filled(100, [small("a")] + order.reversed())
  expect cache.resize(capacity, layout_of(1, 1, "abc")) == order[..count]
  expect cache.capacity == capacity
  expect cache.used == 64 - order[..count].sum(picture => picture.bytes())
}

test "a poster stays sharp if its banner has to go anyway" {
  shapes = each([banner, poster], [poster, banner])
  pictures = shapes.flat_map(shape => [in_shape(small("a"), shape), in_shape(sharp("a"), shape)])
  var cache = filled(52, pictures)
  expect cache.resize(20, mixed_layout(4, shapes, "a a")) == [in_shape(sharp("a"), banner)]
}
