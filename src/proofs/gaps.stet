// Why lines that meet, or come nearer than a gap, are always found to be near.
part of geometry

// No place along a segment is nearer to the point than the one that `comes_within` measures to.
proof fn comes_within_at(
  segment: Segment,
  point: Point,
  reach: Coordinate,
  place: FinePoint,
  steps: Int,
) {
  spec (from, to, scale) = (segment.from, segment.to, place.scale)
  spec (x, y) = (place.x - point.x * scale, place.y - point.y * scale)

  require scale > 0, segment.has_at(place, steps), is_shorter(x, y, reach * scale)

  claim segment.comes_within(point, reach)

  (length, area) = (squared_distance(from, to), cross(from, to, point))
  (ahead, behind) = (dot(from, to, point), dot(to, from, point))
  (squared, limit) = (x * x + y * y, reach * reach)
  if ahead <= 0 {
    grows_from_end(squared, squared_distance(from, point), ahead, length, steps, scale, limit)
  } else if behind <= 0 {
    grows_from_end(
      squared,
      squared_distance(to, point),
      behind,
      length,
      scale - steps,
      scale,
      limit,
    )
  } else {
    prove length == ahead + behind
    grows_from_line(x, y, to.x - from.x, to.y - from.y, area, scale, limit)
  }
}

proof fn grows_from_end(
  squared: Int,
  at_end: Int,
  foot: Int,
  length: Int,
  steps: Int,
  scale: Int,
  limit: Int,
) {
  require foot <= 0, length >= 0, steps >= 0, scale > 0
  require squared == scale * scale * at_end - 2 * scale * steps * foot + steps * steps * length
  require squared < scale * scale * limit
  claim at_end < limit
}

proof fn squares_agree(a: Int, b: Int) {
  require a == b
  claim a * a == b * b
}

proof fn grows_from_line(x: Int, y: Int, dx: Int, dy: Int, area: Int, scale: Int, limit: Int) {
  spec (squared, length) = (x * x + y * y, dx * dx + dy * dy)

  require length > 0, scale > 0, x * dy - y * dx == scale * area, squared < scale * scale * limit

  claim area * area < limit * length

  along = x * dx + y * dy
  prove squared * length == (x * dy - y * dx) * (x * dy - y * dx) + along * along
  squares_agree(x * dy - y * dx, scale * area)
  prove along * along >= 0
  prove scale * scale * area * area <= squared * length
  prove squared * length < scale * scale * limit * length
}

pub proof fn met_segment_is_near(circle: Circle, segment: Segment, gap: Length) {
  require circle.meets_segment(segment)
  claim circle.is_near_segment(segment, gap)

  (from, to, center, radius) = (segment.from, segment.to, circle.center, circle.radius)
  if squared_distance(center, from) <= radius * radius {
    comes_within_at(segment, center, radius + gap, FinePoint { x: from.x, y: from.y, scale: 1 }, 0)
  } else if squared_distance(center, to) <= radius * radius {
    comes_within_at(segment, center, radius + gap, FinePoint { x: to.x, y: to.y, scale: 1 }, 1)
  } else {
    length = squared_distance(from, to)
    prove length == dot(from, to, center) + dot(to, from, center)
    prove radius * radius * length < (radius + gap) * (radius + gap) * length
  }
}

pub proof fn met_circles_are_near(a: Circle, b: Circle, gap: Length) {
  require a.meets(b)
  claim a.is_near(b, gap)
}

pub proof fn met_segments_are_near(a: Segment, b: Segment, gap: Length) {
  require a.meets(b)
  claim a.is_near(b, gap)
}
