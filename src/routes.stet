// Finds a short route through stops, some of which have to come before others, or stay together.
import ./geometry { Point, squared_distance }

// A change is only tried if it joins a stop to one of this many nearest ones.
const neighbor_count = 10

// A route gets plain passes until they have tried this many legs, which is all that a small one
// needs. Changing how those work would change the order that members' jobs get.
const plain_tries = 50_000

// The most thorough passes that come after those. A few are nearly always enough.
const thorough_passes = 20

// `followers` has the indexes of the stops that have to come after this one. No other stop comes
// between those that share a `group`, which is the index of one of them. A group's leading stops
// come before all its others. Each has to have a follower among those, and may not follow any.
pub data Stop { point: Point, followers: List<Size>, group: Size? = none, is_leading: Bool = false }

fn Stop.is_grouped_with(self, other: Stop) -> Bool { @group is not none and @group == other.group }

// Returns the stops' indexes in order. No stop or group may follow itself, even through others.
// The route is short, but not always the shortest.
pub fn find(origin: Point, stops: [Stop]) -> List<Size> {
  var tour = Tour(origin, stops, nearest_first(origin, stops))
  tour.shorten(plain_tries.ceil_div(tour.order.size))
  copy tour.order[1..]
}

// Always goes to the nearest stop that may come next.
fn nearest_first(origin: Point, stops: [Stop]) -> List<Size> {
  var walk = Walk(stops), order = List<Size>(), here = origin
  while walk.nearest_allowed(here) is some(at) {
    next = walk.visit(at)
    order.push(next)
    here = stops[next].point
  }

  order
}

// What's left of a route that's being made. `waits` counts, for each stop, those still to come that
// it has to follow, and `ready` has the stops still to come that wait for none.
type Walk {
  stops: [Stop],
  waits: List<Int>,
  ready: List<Size> = [],
  groups: List<GroupCounts>,
  latest_group: Size? = none,
}

// How many of a group's stops are still to come, how many of those are leading, and how many times
// they wait for a stop outside the group.
data GroupCounts { left: Int = 0, leading_left: Int = 0, outside_waits: Int = 0 }

fn Walk.new(stops: [Stop]) -> Walk {
  var walk = Walk {
    stops,
    waits: List.filled(stops.size, 0),
    groups: List.filled(stops.size, GroupCounts {}),
  }

  for stop in stops { walk.adjust_counts(stop, 1) }
  for index in 0..stops.size {
    if walk.waits[index] == 0 { walk.ready.push(index) }
  }

  walk
}

// Adds a stop to the counts of what's still to come, or with a change of -1 takes it away.
fn Walk.adjust_counts(edit self, stop: Stop, change: Int) {
  if stop.group is some(group) {
    @groups[group].left += change
    if stop.is_leading { @groups[group].leading_left += change }
  }

  for follower in stop.followers {
    @waits[follower] += change
    if @waits[follower] == 0 { @ready.push(follower) }
    if @stops[follower].group is some(group) and group != stop.group {
      @groups[group].outside_waits += change
    }
  }
}

// Goes to the stop at this position in `ready`, and returns its index.
fn Walk.visit(edit self, at: Size) -> Size {
  index = @ready.swap_remove(at)
  @latest_group = @stops[index].group
  @adjust_counts(@stops[index], -1)
  index
}

// The rule for groups. One is begun only when it waits for no stop outside it, and is then
// finished, with its leading stops first.
fn Walk.allows(self, stop: Stop) -> Bool {
  if @latest_group is some(begun) and @groups[begun].left > 0 and stop.group != begun {
    return false
  }

  counts = @groups[stop.group else return true]
  counts.outside_waits == 0 and (stop.is_leading or counts.leading_left == 0)
}

// Returns a position in `ready`. A tie goes to the stop that's first in the list.
fn Walk.nearest_allowed(self, here: Point) -> Size? {
  var best: Size? = none, least = (Int.max_value(), Size(0))
  for at, index in @ready {
    distance = squared_distance(here, @stops[index].point)
    if distance > least.0 { continue }
    if (distance, index) < least and @allows(@stops[index]) {
      best = at
      least = (distance, index)
    }
  }

  best
}

// A route that's being shortened. The origin is one more stop, which stays first in `order`.
// `places` has each stop's position in `order`, and `spans` has each group's positions.
// `rejoined` has the stops at either end of each changed leg, until that change is followed up.
type Tour {
  stops: List<Stop>,
  order: List<Size>,
  places: List<Size>,
  spans: List<Span>,
  has_groups: Bool,
  rejoined: List<Size> = [],
}

data Span { start: Size = 0, end: Size = 0 }
type Direction = forward | backward

// Which stops have their legs tried again after a change.
type FollowUp = no_stops | rejoined_stops | their_neighbors

// Among groups, one change often just makes way for the next, so even a plain pass follows it up.
// A change may also only make way for one earlier in the route, and so on down a whole column of
// parts. A plain pass finds just one of those, so thorough ones go both ways, and look wider.
table Pass           | direction: Direction | follow_up: FollowUp {
  plain              | :forward             | :no_stops
  plain_among_groups | :forward             | :rejoined_stops
  thorough_backward  | :backward            | :their_neighbors
  thorough_forward   | :forward             | :their_neighbors
}

// Passes are numbered from 0, and the plain ones come first.
fn Pass.numbered(number: Int, plain_passes: Int, has_groups: Bool) -> Pass {
  if number >= plain_passes {
    return if (number - plain_passes) % 2 == 0 { :thorough_backward } else { :thorough_forward }
  }

  if has_groups { :plain_among_groups } else { :plain }
}

fn Tour.new(origin: Point, stops: [Stop], route: [Size]) -> Tour {
  var order: List<Size> = [stops.size]
  order.extend(route)
  var tour = Tour {
    stops: stops + [Stop { point: origin, followers: [] }],
    order,
    places: List.filled(stops.size + 1, Size(0)),
    spans: List.filled(stops.size, Span {}),
    has_groups: stops.any(stop => stop.group is not none),
  }

  tour.renumber(0, tour.order.size)
  tour
}

// Makes changes until none helps, or the passes run out. Each saves at least a micrometer.
fn Tour.shorten(edit self, plain_passes: Int) {
  neighbors = @neighbors()
  for number in 0..plain_passes + thorough_passes {
    pass = Pass.numbered(number, plain_passes, @has_groups)
    if not @make_pass(pass.direction, neighbors) { return }
    @follow_changes(pass.follow_up, neighbors)
  }
}

// Tries each leg in turn, and returns whether any was changed.
fn Tour.make_pass(edit self, direction: Direction, neighbors: [List<Size>]) -> Bool {
  var has_changed = false
  for step in 1..@order.size {
    at = if direction == :forward { step } else { @order.size - step }
    while @change_at(at, neighbors) { has_changed = true }
  }

  has_changed
}

// Follows up the changes that were made, and then any that this makes.
fn Tour.follow_changes(edit self, follow_up: FollowUp, neighbors: [List<Size>]) {
  var pending = List<Size>(), is_pending = List.filled(@stops.size, false)
  loop {
    match follow_up {
      :no_stops => {}
      :rejoined_stops => pending.extend(@rejoined)
      :their_neighbors => for stop in reverse @rejoined {
        for near in neighbors[stop] {
          if not replace(edit is_pending[near], true) { pending.push(near) }
        }
      }
    }

    @rejoined.clear()
    stop = pending.pop() else return
    is_pending[stop] = false
    @change_beside(stop, neighbors)
  }
}

fn Tour.change_beside(edit self, stop: Size, neighbors: [List<Size>]) {
  at = @places[stop]
  if at > 0 { _ = @change_at(at, neighbors) }
  if at + 1 < @order.size { _ = @change_at(at + 1, neighbors) }
}

fn Tour.change_at(edit self, at: Size, neighbors: [List<Size>]) -> Bool {
  @reverse_from(at, neighbors) or @swap_from(at, neighbors)
}

// A stop has neighbors both outside its group and within it, so that neither crowds out the other.
fn Tour.neighbors(self) -> List<List<Size>> {
  points = @stops.map(stop => stop.point)
  route = @order.map(index => points[index])
  List.filled_by(@stops.size, own => {
    outside = nearest(own, points, index => not @stops[own].is_grouped_with(@stops[index]))
    Span { start, end } = @spans[@stops[own].group else return outside]
    inside = nearest(@places[own] - start, route[start..end], _ => true)
    outside + inside.map(at => @order[start + at])
  })
}

// The indexes of the points nearest to the one at `own`. A tie goes to the first in the list.
fn nearest(own: Size, points: [Point], is_wanted: fn(Size) -> Bool) -> List<Size> {
  var best = List<(Int, Size)>(), limit = (Int.max_value(), Size(0))

  // Coming along a column from its start, every point would be the nearest so far.
  for (start, end) in [(own, points.size), (0, own)] {
    for index in start..end {
      distance = squared_distance(points[own], points[index])
      if distance > limit.0 { continue }
      if (distance, index) > limit or not is_wanted(index) { continue }
      best.insert(best.partition_point(other => other < (distance, index)), (distance, index))
      best.truncate(neighbor_count + 1)  // The stop itself may be among them.
      if best.size > neighbor_count { limit = best[neighbor_count] }
    }
  }

  best.map(entry => entry.1)
}

// Looks for a stretch to run backward, which breaks the leg that arrives at `at`.
fn Tour.reverse_from(edit self, at: Size, neighbors: [List<Size>]) -> Bool {
  for stop in neighbors[@order[at - 1]] {
    other = @span_of(stop, at).end
    if @try_reverse(min(at, other), max(at, other)) { return true }
  }

  for stop in neighbors[@order[at]] {
    other = @span_of(stop, at).start
    if other > 0 and @try_reverse(min(at, other), max(at, other)) { return true }
  }

  if @stops[@order[at]].group is some(group) {
    Span { start, end } = @spans[group]
    if @try_reverse(start, at) or @try_reverse(at, end) { return true }
  }

  @try_reverse(at, @order.size)
}

// Looks for a stretch that begins at `at`, to trade places with the one after it. This can move a
// piece together with its holes, which can't be reversed.
fn Tour.swap_from(edit self, at: Size, neighbors: [List<Size>]) -> Bool {
  var middles = neighbors[@order[at - 1]].map(stop => Int(@span_of(stop, at).start)) + [at + 1]
  var ends = neighbors[@order[at]].map(stop => Int(@span_of(stop, at).end)) + [@order.size]
  if @stops[@order[at]].group is some(group) {
    middles.push(@spans[group].end)
    ends.push(@spans[group].end)
  }

  // Several neighbors may be in one group.
  middles.dedup()
  ends.dedup()
  for middle in middles {
    if middle <= at or middle == @order.size { continue }
    if @try_swap(at, middle, @span_of(@order[middle], at).end) { return true }
    for end in ends {
      if end > middle and @try_swap(at, middle, end) { return true }
    }
  }

  false
}

// The positions that move with a stop, in a change to the leg that arrives at `at`. A group that
// the leg doesn't touch can only move as one.
fn Tour.span_of(self, index: Size, at: Size) -> Span {
  if @stops[index].group is some(group) and not (@spans[group].start <= at <= @spans[group].end) {
    return @spans[group]
  }

  Span { start: @places[index], end: @places[index] + 1 }
}

// Reverses start..end, if that's shorter, splits no group and puts no stop after a follower.
fn Tour.try_reverse(edit self, start: Size, end: Size) -> Bool {
  if end - start < 2 or (@has_groups and @reverse_splits_group(start, end)) { return false }
  before = @leg(start - 1, start) + @leg(end - 1, end)
  after = @leg(start - 1, end - 1) + @leg(start, end)
  if after >= before or @has_follower(start, end, start, end) { return false }
  @break_legs([start, end])
  @order[start..end].reverse()
  @renumber(start, end)
  true
}

// Swaps start..middle with middle..end, on the same conditions.
fn Tour.try_swap(edit self, start: Size, middle: Size, end: Size) -> Bool {
  if @has_groups and @swap_splits_group(start, middle, end) { return false }
  before = @leg(start - 1, start) + @leg(middle - 1, middle) + @leg(end - 1, end)
  after = @leg(start - 1, middle) + @leg(end - 1, start) + @leg(middle - 1, end)
  if after >= before or @has_follower(start, middle, middle, end) { return false }
  @break_legs([start, middle, end])
  @order[start..middle].reverse()
  @order[middle..end].reverse()
  @order[start..end].reverse()
  @renumber(start, end)
  true
}

// Notes that the legs which arrive at these positions are about to be changed.
fn Tour.break_legs(edit self, arrivals: [Size]) {
  for at in arrivals { @rejoined.extend(@order[at - 1..].first_items(2)) }
}

// The travel between two positions, in whole micrometers. There's none after the last stop.
fn Tour.leg(self, from: Size, to: Size) -> Int {
  if to == @order.size { return 0 }
  squared_distance(@stops[@order[from]].point, @stops[@order[to]].point).isqrt()
}

fn Tour.reverse_splits_group(self, start: Size, end: Size) -> Bool {
  broken = @bond(start - 1, start) + @bond(end - 1, end)
  @bond(start - 1, end - 1) + @bond(start, end) < broken
}

fn Tour.swap_splits_group(self, start: Size, middle: Size, end: Size) -> Bool {
  broken = @bond(start - 1, start) + @bond(middle - 1, middle) + @bond(end - 1, end)
  @bond(start - 1, middle) + @bond(end - 1, start) + @bond(middle - 1, end) < broken
}

// Two stops of one group have a bond, and a second if both or neither are leading. A route has the
// most bonds along its legs when each group is together, and so are both of its sections. So a
// change splits one just if it makes fewer than it breaks. Followers keep the sections in order.
fn Tour.bond(self, from: Size, to: Size) -> Int {
  if to == @order.size or not @stops[@order[from]].is_grouped_with(@stops[@order[to]]) { return 0 }
  if @stops[@order[from]].is_leading == @stops[@order[to]].is_leading { 2 } else { 1 }
}

// Whether a stop in start..end has a follower in low..high.
fn Tour.has_follower(self, start: Size, end: Size, low: Size, high: Size) -> Bool {
  // Such a stop tends to be near one end or the other, so this works inward from both.
  for step in 0..end - start {
    at = if step % 2 == 0 { end - 1 - step / 2 } else { start + step / 2 }
    if @stops[@order[at]].followers.any(follower => low <= @places[follower] < high) { return true }
  }

  false
}

fn Tour.renumber(edit self, start: Size, end: Size) {
  for at in start..end {
    @places[@order[at]] = at
    group = @stops[@order[at]].group else continue
    if @bond(at - 1, at) == 0 { @spans[group].start = at }
    if @bond(at, at + 1) == 0 { @spans[group].end = at + 1 }
  }
}
