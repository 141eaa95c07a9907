// Why lines that meet, or come nearer than a gap, are always found to be near.
part of geometry

// No place along a segment is nearer to the point than the one that `comes_within` measures to.
proof fn comes_within_at(
  segment: Segment,
  point: Point,
  reach: Coordinate,
  place: FinePoint,
  steps: Int,
) {
  spec (from, to, scale) = (segment.from, segment.to, place.scale)
  spec (x, y) = (place.x - point.x * scale, place.y - point.y * scale)

  require scale > 0, segment.has_at(place, steps), is_shorter(x, y, reach * scale)

  claim segment.comes_within(point, reach)

  (length, area) = (squared_distance(from, to), cross(from, to, point))
  (ahead, behind) = (dot(from, to, point), dot(to, from, point))
  (squared, limit) = (x * x + y * y, reach * reach)
  if ahead <= 0 {
    grows_from_end(squared, squared_distance(from, point), ahead, length, steps, scale, limit)
  } else if behind <= 0 {
    grows_from_end(
      squared,
      squared_distance(to, point),
      behind,
      length,
      scale - steps,
      scale,
      limit,
    )
  } else {
    grows_from_line(x, y, to.x - from.x, to.y - from.y, area, scale, limit)
  }
}

proof fn grows_from_end(
  squared: Int,
  at_end: Int,
  foot: Int,
  length: Int,
  steps: Int,
  scale: Int,
  limit: Int,
) {
  require foot <= 0, length >= 0, steps >= 0, scale > 0
  require squared == scale * scale * at_end - 2 * scale * steps * foot + steps * steps * length
  require squared < scale * scale * limit
  claim at_end < limit
}

proof fn grows_from_line(x: Int, y: Int, dx: Int, dy: Int, area: Int, scale: Int, limit: Int) {
  spec (squared, length) = (x * x + y * y, dx * dx + dy * dy)

  require length > 0, scale > 0, x * dy - y * dx == scale * area, squared < scale * scale * limit

  claim area * area < limit * length

  // A squared distance is a part across the line, and a part along it.
  along = x * dx + y * dy

  // This is Lagrange's identity.
  prove squared * length == (x * dy - y * dx) * (x * dy - y * dx) + along * along
  prove along * along >= 0
  prove squared * length < scale * scale * limit * length
}

pub proof fn met_segment_is_near(circle: Circle, segment: Segment, gap: Length) {
  require circle.meets_segment(segment)
  claim circle.is_near_segment(segment, gap)

  (from, to, center, radius) = (segment.from, segment.to, circle.center, circle.radius)
  if squared_distance(center, from) <= radius * radius {
    comes_within_at(segment, center, radius + gap, FinePoint { x: from.x, y: from.y, scale: 1 }, 0)
  } else if squared_distance(center, to) <= radius * radius {
    comes_within_at(segment, center, radius + gap, FinePoint { x: to.x, y: to.y, scale: 1 }, 1)
  } else {
    length = squared_distance(from, to)
    prove radius * radius * length < (radius + gap) * (radius + gap) * length
  }
}

pub proof fn met_circles_are_near(a: Circle, b: Circle, gap: Length) {
  require a.meets(b)
  claim a.is_near(b, gap)
}

proof fn triangle_inequality(x: Int, y: Int, limit: Int, dx: Int, dy: Int, reach: Int) {
  require is_shorter(x, y, limit), reach >= 0, dx * dx + dy * dy <= reach * reach
  claim is_shorter(x + dx, y + dy, limit + reach)

  product_grows(x * x + y * y, dx * dx + dy * dy, limit * limit, reach * reach)
  legs_within(x * dx + y * dy, x * dy - y * dx, limit * reach)
}

proof fn shorter_legs(x: Int, y: Int, limit: Int) {
  require is_shorter(x, y, limit)
  claim -limit < x < limit and -limit < y < limit
}

spec fn Bounds.has(self, point: FinePoint) -> Bool {
  @low.x * point.scale <= point.x <= @high.x * point.scale
    and @low.y * point.scale <= point.y <= @high.y * point.scale
}

proof fn segment_is_in_bounds(segment: Segment, point: FinePoint, steps: Int) {
  require segment.has_at(point, steps)
  claim segment.bounds().has(point)
}

proof fn circle_is_in_bounds(circle: Circle, point: FinePoint) {
  require circle.has(point), point.scale > 0
  claim circle.bounds().has(point)

  (center, scale) = (circle.center, point.scale)
  legs_within(point.x - center.x * scale, point.y - center.y * scale, circle.radius * scale)
}

proof fn bounds_are_near(a: Bounds, b: Bounds, p: FinePoint, q: FinePoint, gap: Length) {
  require a.has(p), b.has(q), p.is_near(q, gap)
  claim a.is_near(b, gap)

  shorter_legs(p.x - q.x, p.y - q.y, gap * p.scale)
}

proof fn scale_squares(squared: Int, length: Int, scale: Int) {
  require scale > 0
  claim (squared < length * length)
    == (squared * scale * scale < (length * scale) * (length * scale))
  claim (squared > length * length)
    == (squared * scale * scale > (length * scale) * (length * scale))
}

pub proof fn circles_are_near_at(a: Circle, b: Circle, p: FinePoint, q: FinePoint, gap: Length) {
  require a.has(p), b.has(q), p.is_near(q, gap)
  claim a.is_near(b, gap)

  // Each point is within its own bounds, so those are near too.
  circle_is_in_bounds(a, p)
  circle_is_in_bounds(b, q)
  bounds_are_near(a.bounds(), b.bounds(), p, q, gap)
  centers_are_near(a, b, p, q, gap)
  centers_are_near(b, a, q, p, gap)
}

// The centers aren't too far apart, and b isn't too deep inside a.
proof fn centers_are_near(a: Circle, b: Circle, p: FinePoint, q: FinePoint, gap: Length) {
  spec apart = squared_distance(a.center, b.center)
  spec (least, most) = (a.radius - b.radius - gap, a.radius + b.radius + gap)

  require a.has(p), b.has(q), p.is_near(q, gap)

  claim apart < most * most
  claim least < 0 or apart > least * least

  scale = p.scale
  (ax, ay, bx, by) =
    (a.center.x * scale, a.center.y * scale, b.center.x * scale, b.center.y * scale)
  reach = (gap + b.radius) * scale
  triangle_inequality(p.x - q.x, p.y - q.y, gap * scale, q.x - bx, q.y - by, b.radius * scale)
  triangle_inequality(p.x - bx, p.y - by, reach, ax - p.x, ay - p.y, a.radius * scale)
  if least >= 0 and apart <= least * least {
    triangle_inequality(p.x - bx, p.y - by, reach, bx - ax, by - ay, least * scale)
  }
}

// If both ends of a segment are in a disk, so is all of it.
proof fn disk_is_convex(
  segment: Segment,
  center: Point,
  radius: Int,
  place: FinePoint,
  steps: Int,
) {
  spec scale = place.scale
  spec (x, y) = (place.x - center.x * scale, place.y - center.y * scale)
  spec (first, last) =
    (squared_distance(center, segment.from), squared_distance(center, segment.to))

  require segment.has_at(place, steps), first <= radius * radius, last <= radius * radius

  claim x * x + y * y <= (radius * scale) * (radius * scale)

  sags_between_ends(
    x * x + y * y,
    first,
    last,
    squared_distance(segment.from, segment.to),
    steps,
    scale - steps,
    radius * radius,
  )
}

proof fn sags_between_ends(
  squared: Int,
  first: Int,
  last: Int,
  length: Int,
  done: Int,
  left: Int,
  limit: Int,
) {
  require done >= 0, left >= 0, length >= 0, first <= limit, last <= limit
  require squared == (done + left) * (left * first + done * last) - done * left * length
  claim squared <= limit * (done + left) * (done + left)
}

pub proof fn circle_is_near_segment_at(
  circle: Circle,
  segment: Segment,
  p: FinePoint,
  q: FinePoint,
  gap: Length,
) {
  require circle.has(p), segment.has(q), p.is_near(q, gap)
  claim circle.is_near_segment(segment, gap)

  prove every progress: Progress {
    if segment.has_at(q, progress.steps) { circle.is_near_segment(segment, gap) }
  } by {
    enters_ring(circle, segment, p, q, progress.steps, gap)
  }
}

proof fn enters_ring(
  circle: Circle,
  segment: Segment,
  p: FinePoint,
  q: FinePoint,
  steps: Int,
  gap: Length,
) {
  require circle.has(p), segment.has_at(q, steps), p.is_near(q, gap)
  claim circle.is_near_segment(segment, gap)

  // Each point is within its own bounds, so those are near too.
  circle_is_in_bounds(circle, p)
  segment_is_in_bounds(segment, q, steps)  // Likewise for the segment.
  bounds_are_near(circle.bounds(), segment.bounds(), p, q, gap)

  (center, radius, scale) = (circle.center, circle.radius, p.scale)
  (x, y) = (center.x * scale, center.y * scale)
  triangle_inequality(q.x - p.x, q.y - p.y, gap * scale, p.x - x, p.y - y, radius * scale)
  comes_within_at(segment, center, radius + gap, q, steps)

  inner = radius - gap
  farthest = max(squared_distance(center, segment.from), squared_distance(center, segment.to))
  if inner >= 0 and farthest <= inner * inner {
    disk_is_convex(segment, center, inner, q, steps)
    triangle_inequality(p.x - q.x, p.y - q.y, gap * scale, q.x - x, q.y - y, inner * scale)
  }
}
