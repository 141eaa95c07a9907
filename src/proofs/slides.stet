// Why two segments that come nearer than a gap either meet, or are that near at an end of one.
// The two near places slide toward where the lines cross, and get no farther apart on the way.
part of geometry

// A place on the line of each segment, as steps out of `scale`. A scale of 0 is infinitely far off.
spec data Places { first: Int, second: Int, scale: Int }

spec fn Segment.at(self, steps: Int, scale: Int) -> FinePoint {
  FinePoint {
    x: @from.x * scale + (@to.x - @from.x) * steps,
    y: @from.y * scale + (@to.y - @from.y) * steps,
    scale,
  }
}

spec fn Places.are_within(self) -> Bool { 0 <= @first <= @scale and 0 <= @second <= @scale }

spec fn Places.are_near(self, a: Segment, b: Segment, gap: Int) -> Bool {
  a.at(@first, @scale).is_near(b.at(@second, @scale), gap)
}

spec fn Places.coincide(self, a: Segment, b: Segment) -> Bool {
  @scale >= 0 and a.at(@first, @scale) == b.at(@second, @scale)
}

spec fn Places.mixed(self, weight: Int, other: Places, other_weight: Int) -> Places {
  Places {
    first: weight * @first + other_weight * other.first,
    second: weight * @second + other_weight * other.second,
    scale: weight * @scale + other_weight * other.scale,
  }
}

spec fn has_near_end(a: Segment, b: Segment, gap: Length) -> Bool {
  a.comes_within(b.from, gap)
    or a.comes_within(b.to, gap)
    or b.comes_within(a.from, gap)
    or b.comes_within(a.to, gap)
}

pub proof fn segments_are_near_at(a: Segment, b: Segment, p: FinePoint, q: FinePoint, gap: Length) {
  require a.has(p), b.has(q), p.is_near(q, gap)
  claim a.is_near(b, gap)

  prove every first: Progress {
    every second: Progress {
      if a.has_at(p, first.steps) and b.has_at(q, second.steps) { a.is_near(b, gap) }
    }
  } by {
    near_places_are_found(
      a,
      b,
      Places { first: first.steps, second: second.steps, scale: p.scale },
      gap,
    )
  }
}

proof fn near_places_are_found(a: Segment, b: Segment, places: Places, gap: Length) {
  require places.are_within(), places.are_near(a, b, gap)
  claim a.is_near(b, gap)

  (p, q) = (a.at(places.first, places.scale), b.at(places.second, places.scale))

  // Neither quick test rules the segments out.
  segment_is_in_bounds(a, p, places.first)
  segment_is_in_bounds(b, q, places.second)  // Likewise for b.
  bounds_are_near(a.bounds(), b.bounds(), p, q, gap)
  nears_line_at(a, b, places, gap)  // The next step mirrors this one.
  nears_line_at(b, a, Places { ..places, first: places.second, second: places.first }, gap)
  meets_or_has_near_end(a, b, places, gap)
}

proof fn nears_line_at(a: Segment, b: Segment, places: Places, gap: Length) {
  require places.are_within(), places.are_near(a, b, gap)
  claim a.nears_line_of(b, gap)

  (steps, scale) = (places.first, places.scale)
  (p, q) = (a.at(steps, scale), b.at(places.second, scale))
  (x, y, dx, dy) = (p.x - q.x, p.y - q.y, b.to.x - b.from.x, b.to.y - b.from.y)
  (first, second) = (cross(b.from, b.to, a.from), cross(b.from, b.to, a.to))
  margin = gap * (dx.abs() + dy.abs())
  shorter_legs(x, y, gap * scale)
  product_is_within(dx, y, gap * scale)
  product_is_within(dy, x, gap * scale)
  prove (scale - steps) * first + steps * second == dx * y - dy * x
  mean_is_between(first, second, scale - steps, steps, margin)
  mean_is_between(first, second, scale - steps, steps, -margin)
}

proof fn product_is_within(factor: Int, value: Int, limit: Int) {
  require -limit <= value <= limit
  claim -max(factor, -factor) * limit <= factor * value <= max(factor, -factor) * limit
}

// Where the two lines cross. For parallel lines, that's infinitely far along them.
spec fn crossing(a: Segment, b: Segment) -> Places {
  (first, second) = (cross(b.from, b.to, a.from), -cross(a.from, a.to, b.from))
  scale = first - cross(b.from, b.to, a.to)
  if scale > 0 { return Places { first, second, scale } }
  if scale < 0 {
    return Places { first: -first, second: -second, scale: -scale }
  }

  if a.from == a.to { return Places { first: 1, second: 0, scale } }
  Places {
    first: dot(a.from, a.to, b.to) - dot(a.from, a.to, b.from),
    second: squared_distance(a.from, a.to),
    scale,
  }
}

proof fn crossing_coincides(a: Segment, b: Segment) { claim crossing(a, b).coincide(a, b) }

proof fn crossing_is_met(a: Segment, b: Segment) {
  require crossing(a, b).are_within()
  claim a.meets(b)

  places = crossing(a, b)
  prove places.scale > 0
  point = a.at(places.first, places.scale)
  segment_is_in_bounds(a, point, places.first)
  segment_is_in_bounds(b, point, places.second)
}

proof fn meets_or_has_near_end(a: Segment, b: Segment, places: Places, gap: Length) {
  require places.are_within(), places.are_near(a, b, gap)
  claim a.meets(b) or has_near_end(a, b, gap)

  crossing_coincides(a, b)
  if crossing(a, b).are_within() {
    crossing_is_met(a, b)
  } else {
    slide(a, b, places, crossing(a, b), gap)
  }
}

// How far a place is from the end that it slides toward, and how far the target is past that end.
spec fn room_and_excess(steps: Int, scale: Int, target: Int, target_scale: Int) -> (Int, Int) {
  if target < 0 { (steps, -target) } else { (scale - steps, target - target_scale) }
}

// The slide stops as soon as either place reaches an end.
proof fn slide(a: Segment, b: Segment, places: Places, target: Places, gap: Length) {
  require places.are_within(), places.are_near(a, b, gap)
  require not target.are_within(), target.coincide(a, b)
  claim has_near_end(a, b, gap)

  (room_a, excess_a) = room_and_excess(places.first, places.scale, target.first, target.scale)
  (room_b, excess_b) = room_and_excess(places.second, places.scale, target.second, target.scale)
  is_a_first = excess_a > 0 and excess_a * room_b >= excess_b * room_a
  (weight, pull) = if is_a_first { (excess_a, room_a) } else { (excess_b, room_b) }

  // Both places are still on their segments, and one of them is at an end.
  stays_within(places.first, places.scale, target.first, target.scale, weight, pull)
  stays_within(places.second, places.scale, target.second, target.scale, weight, pull)
  stays_near(a, b, places, target, weight, pull, gap)
  end_is_near(a, b, places.mixed(weight, target, pull), gap)
}

proof fn stays_within(
  steps: Int,
  scale: Int,
  target: Int,
  target_scale: Int,
  weight: Int,
  pull: Int,
) {
  spec ahead = room_and_excess(steps, scale, target, target_scale)
  spec (room, excess) = (ahead.0, ahead.1)
  spec (moved, whole) = (weight * steps + pull * target, weight * scale + pull * target_scale)

  require 0 <= steps <= scale,
    target_scale >= 0,
    weight > 0,
    pull >= 0,
    weight * room >= pull * excess

  claim 0 <= moved <= whole
  claim if weight * room == pull * excess { moved == 0 or moved == whole }
}

proof fn stays_near(
  a: Segment,
  b: Segment,
  places: Places,
  target: Places,
  weight: Int,
  pull: Int,
  gap: Length,
) {
  require places.are_near(a, b, gap), target.coincide(a, b), weight > 0, pull >= 0
  claim places.mixed(weight, target, pull).are_near(a, b, gap)

  moved = places.mixed(weight, target, pull)
  (p, q) = (a.at(places.first, places.scale), b.at(places.second, places.scale))
  (u, v) = (a.at(moved.first, moved.scale), b.at(moved.second, moved.scale))
  stays_shorter(
    p.x - q.x,
    p.y - q.y,
    gap * places.scale,
    weight,
    u.x - v.x,
    u.y - v.y,
    gap * moved.scale,
  )
}

proof fn stays_shorter(
  x: Int,
  y: Int,
  limit: Int,
  factor: Int,
  new_x: Int,
  new_y: Int,
  new_limit: Int,
) {
  require is_shorter(x, y, limit), factor > 0
  require new_x == factor * x, new_y == factor * y, new_limit >= factor * limit
  claim is_shorter(new_x, new_y, new_limit)

  scale_squares(x * x + y * y, limit, factor)
}

proof fn end_is_near(a: Segment, b: Segment, places: Places, gap: Length) {
  spec (first, second, scale) = (places.first, places.second, places.scale)

  require places.are_within(), places.are_near(a, b, gap)
  require first == 0 or first == scale or second == 0 or second == scale

  claim has_near_end(a, b, gap)

  if first == 0 { comes_within_at(b, a.from, gap, b.at(second, scale), second) }
  if first == scale { comes_within_at(b, a.to, gap, b.at(second, scale), second) }
  if second == 0 { comes_within_at(a, b.from, gap, a.at(first, scale), first) }
  if second == scale { comes_within_at(a, b.to, gap, a.at(first, scale), first) }
}
