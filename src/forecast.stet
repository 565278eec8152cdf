// Follows the presses, and predicts which cards will be visible next.
import ./artwork { Card }
import ./layout { Direction, Layout, Tile }

// The viewer is at rest after this long without a press. Presses in one direction that come
// sooner are taken as a held button.
const rest_after = 300ms

// Presses that were read together seem to have no time between them. No remote repeats faster than
// this.
const fastest_repeat = 25ms

// How far to look past the point that the viewer will reach while one picture is fetched.
const horizon = 1s

// Further ahead than this, the viewer will probably have let go.
const longest_lead = 2s

// `repeat` is the time between presses, if the button is held.
type Press { direction: Direction?, at: MonotonicTime, repeat: Duration? }

// `latency` is how long a small picture takes, from the start of its download to its pixels.
pub type Forecast { last: Press? = none, latency: Duration = 100ms }
  claim @latency >= 0ms
  claim if @last?.repeat is some(repeat) { repeat >= fastest_repeat }

pub fn Forecast.new() -> Forecast { Forecast {} }

fn smoothed(average: Duration, sample: Duration) -> Duration { (average * 3 + sample) / 4 }

// A jump has no direction.
pub fn Forecast.note_move(edit self, direction: Direction?, now: MonotonicTime) {
  var repeat: Duration? = none
  if direction is not none
      and @last is some(last)
      and last.direction == direction
      and now - last.at < rest_after {
    gap = max(now - last.at, fastest_repeat)
    repeat = smoothed(last.repeat else gap, gap)
  }

  @last = Press { direction, at: now, repeat }
}

pub fn Forecast.note_latency(edit self, sample: Duration) {
  @latency = smoothed(@latency, sample.clamp(0ms, longest_lead))
}

// A download that was canceled only shows that it would have taken longer. Without these, a network
// that got so slow that every download was left behind would never be noticed.
pub fn Forecast.note_unfinished(edit self, time_spent: Duration) {
  if time_spent > @latency { @note_latency(time_spent) }
}

// Returns when the viewer will be at rest, or none if that's so already.
pub fn Forecast.moving_until(self, now: MonotonicTime) -> MonotonicTime? {
  rest = (try @last).at + rest_after
  if now < rest { rest } else { none }
}

pub fn Forecast.is_button_held(self, now: MonotonicTime) -> Bool {
  @last?.repeat is not none and @moving_until(now) is not none
}

// Whether `left` or `right` is held.
pub fn Forecast.is_flying_along_row(self, now: MonotonicTime) -> Bool {
  @is_button_held(now) and @last?.direction is some(:left | :right)
}

// Returns the cards that are visible or soon may be, each once, the most urgent first.
pub fn Forecast.cards(self, page: Layout, now: MonotonicTime) -> List<Card> {
  claim if @is_flying_along_row(now) { puts_standing_first(result, page) }
  claim every (_, card) in page.view() { result.has(card) }

  // Each press brings a new card to aim at. So if those that stand still came any later than
  // first, they could wait for as long as the button is held.
  var cards = if @is_flying_along_row(now) { Set.of(standing_cards(page)) } else { Set<Card>() }
  views = @likely_views(page, now)
  var previous: Tile? = none
  for done, (direction, presses) in views {
    invariant if views[..done].any(view => view.1 == 0) {
      every (_, card) in page.view() { cards.has(card) }
    }

    invariant if @is_flying_along_row(now) { puts_standing_first(cards.keys(), page) }

    // Each view is mostly the one before it, whose cards are listed already.
    focus = page.focus_after(direction, presses)
    added = if presses > 0 and previous is some(tile) {
      page.coming_into_view(tile, focus)
    } else {
      page.view_from(focus).map(((_, card)) => card)
    }

    cards.extend(added)
    previous = focus
  }

  cards.keys()
}

// Returns the visible cards of the rows that don't have the focus, in reading order.
fn standing_cards(page: Layout) -> List<Card> {
  claim every card in result { page.distance(card) == 0 }
  claim every (tile, card) in page.view() {
    if tile.row != page.focus().row { result.has(card) }
  }

  page.view().filter(((tile, _)) => tile.row != page.focus().row).map(((_, card)) => card)
}

// Each card that stands still is listed, with nothing before it that's out of view.
spec fn puts_standing_first(cards: [Card], page: Layout) -> Bool {
  every card in standing_cards(page) {
    cards.find(card) is some(place) and every index in 0..place { page.distance(cards[index]) == 0 }
  }
}

// Each view is given as a number of presses from here. Until the viewer is at rest, none of them is
// behind, so that the downloads for what was just left are abandoned. After a jump, any way may be.
fn Forecast.likely_views(self, page: Layout, now: MonotonicTime) -> List<(Direction, Size)> {
  claim any (_, presses) in result { presses == 0 }

  direction = @last?.direction else :right
  screenful = page.screenful(direction)
  is_moving = @moving_until(now) is not none
  if is_moving and @last?.direction is none { return [(direction, 0)] }
  if is_moving and @last?.repeat is some(repeat) {
    // The cards that are visible now may be gone before their pictures could arrive. So begin with
    // the first ones that can be ready as they come into view, and leave those before them until
    // there's a lane to spare.
    aim = @latency / repeat + screenful
    ahead = List.filled_by(horizon / repeat + 1, index => aim + index)
    before = List.filled_by(aim, index => aim - 1 - index)
    return (ahead + before).map(presses => (direction, presses))
  }

  // The viewer could press any button next, but will probably go on the same way.
  var views: List<(Direction, Size)> = [(direction, 0), (direction, 1)]
  for other in Direction.all {
    if not (is_moving and other.is_opposite(direction)) { views.push((other, 1)) }
  }

  for presses in 2..=screenful { views.push((direction, presses)) }
  views
}
