// The algebra behind geometry's claims.
part of geometry

proof fn legs_within(x: Int, y: Int, limit: Int) {
  require limit >= 0
  claim if x * x + y * y <= limit * limit { -limit <= x <= limit and -limit <= y <= limit }
}

// A weighted mean of two numbers isn't beyond both.
proof fn mean_is_between(a: Int, b: Int, weight_a: Int, weight_b: Int, limit: Int) {
  require weight_a >= 0, weight_b >= 0, weight_a + weight_b > 0
  claim if a > limit and b > limit { weight_a * a + weight_b * b > (weight_a + weight_b) * limit }
  claim if a < limit and b < limit { weight_a * a + weight_b * b < (weight_a + weight_b) * limit }
}

// The point x,y is the foot of the perpendicular from the origin to a line that runs along dx,dy.
proof fn foot_is_within(x: Int, y: Int, dx: Int, dy: Int, area: Int, length: Int, radius: Int) {
  require x == area * dy, y == -area * dx, length == dx * dx + dy * dy
  require radius > 0, area * area <= radius * radius * length
  claim -radius * length <= x <= radius * length and -radius * length <= y <= radius * length

  prove x * x + y * y == area * area * length

  legs_within(x, y, radius * length)
}

// If a segment's nearest point to the center is between its ends and in the disk, it's in both
// boxes.
proof fn nearest_point_is_in_bounds(circle: Circle, segment: Segment) {
  spec (from, to, center, radius) = (segment.from, segment.to, circle.center, circle.radius)
  spec (ahead, behind) = (dot(to, from, center), dot(from, to, center))
  spec (area, length) = (cross(from, to, center), squared_distance(from, to))

  require ahead > 0, behind > 0, area * area <= radius * radius * length

  claim circle.bounds().overlaps(segment.bounds())

  // This is the nearest point, as seen from the center and multiplied by `length`.
  x = ahead * (from.x - center.x) + behind * (to.x - center.x)
  y = ahead * (from.y - center.y) + behind * (to.y - center.y)
  foot_is_within(x, y, to.x - from.x, to.y - from.y, area, length, radius)
  mean_is_between(from.x - center.x, to.x - center.x, ahead, behind, radius)
  mean_is_between(from.x - center.x, to.x - center.x, ahead, behind, -radius)
  mean_is_between(from.y - center.y, to.y - center.y, ahead, behind, radius)
  mean_is_between(from.y - center.y, to.y - center.y, ahead, behind, -radius)
}

proof fn scale_equation(a: Int, b: Int, factor: Int) {
  require a == b
  claim a * factor == b * factor
}

proof fn reaches_line_through(segment: Segment, other: Segment, point: Point) {
  require segment.passes_through(point), other.passes_through(point)
  claim segment.reaches_line_of(other)

  (from, to) = (segment.from, segment.to)
  if from == to { return }

  // The point is a weighted mean of the ends, so they can't both be on one side of the other line.
  (ahead, behind) = (dot(to, from, point), dot(from, to, point))
  (first, second) = (cross(other.from, other.to, from), cross(other.from, other.to, to))
  mean_is_between(first, second, ahead, behind, 0)
}

// Lines that share a point are always found to meet.
pub proof fn segments_meet_at(a: Segment, b: Segment, point: Point) {
  require a.passes_through(point), b.passes_through(point)
  claim a.meets(b)

  // Each reaches the other's line, at that point.
  reaches_line_through(a, b, point)
  reaches_line_through(b, a, point)  // This mirrors the step above.
}

pub proof fn circles_meet_at(a: Circle, b: Circle, point: Point) {
  require a.passes_through(point), b.passes_through(point)
  claim a.meets(b)

  product = dot(point, a.center, b.center)
  prove squared_distance(point, a.center) == a.radius * a.radius
  prove squared_distance(point, b.center) == b.radius * b.radius
  product_grows(
    squared_distance(point, a.center),
    squared_distance(point, b.center),
    a.radius * a.radius,
    b.radius * b.radius,
  )
  legs_within(product, cross(point, a.center, b.center), a.radius * b.radius)
  prove squared_distance(a.center, b.center)
    == a.radius * a.radius + b.radius * b.radius - 2 * product
}

pub proof fn circle_meets_segment_at(circle: Circle, segment: Segment, point: Point) {
  require circle.passes_through(point), segment.passes_through(point)
  claim circle.meets_segment(segment)

  (from, to, center) = (segment.from, segment.to, circle.center)
  if from == to { return }

  // Each squared distance from the center is a part across the segment, and a part along it.
  (length, area) = (squared_distance(from, to), cross(from, to, center))
  (foot, place) = (dot(from, to, center), dot(from, to, point))
  grows_from_foot(
    length,
    area * area,
    foot,
    place,
    squared_distance(center, from),
    squared_distance(center, point),
    squared_distance(center, to),
  )
  scale_equation(squared_distance(center, point), circle.radius * circle.radius, length)
}

// Along a line, the distance from a center grows on both sides of the nearest point, `foot`.
proof fn grows_from_foot(
  length: Int,
  least: Int,
  foot: Int,
  place: Int,
  at_from: Int,
  at_place: Int,
  at_to: Int,
) {
  require length > 0, 0 <= place <= length
  require length * at_from == least + foot * foot
  require length * at_place == least + (foot - place) * (foot - place)
  require length * at_to == least + (foot - length) * (foot - length)
  claim if foot <= place { at_place <= at_to } else { at_place <= at_from }
  claim if foot <= 0 { at_from <= at_place }
  claim if foot >= length { at_to <= at_place }
  claim least <= length * at_place
}
