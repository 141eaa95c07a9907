// The algebra behind geometry's claims.
part of geometry

proof fn within_root(n: Int, limit: Int) {
  require limit >= 0
  claim if n * n <= limit * limit { -limit <= n <= limit }

  product_grows(limit + 1, limit + 1, n, n)
  product_grows(limit + 1, limit + 1, -n, -n)
}

proof fn legs_within(x: Int, y: Int, limit: Int) {
  require limit >= 0
  claim if x * x + y * y <= limit * limit { -limit <= x <= limit and -limit <= y <= limit }

  within_root(x, limit)
  within_root(y, limit)
}

// A weighted mean of two numbers isn't beyond both.
proof fn mean_is_between(a: Int, b: Int, weight_a: Int, weight_b: Int, limit: Int) {
  require weight_a >= 0, weight_b >= 0, weight_a + weight_b > 0
  claim if a > limit and b > limit { weight_a * a + weight_b * b > (weight_a + weight_b) * limit }
  claim if a < limit and b < limit { weight_a * a + weight_b * b < (weight_a + weight_b) * limit }
}

// The point x,y is the foot of the perpendicular from the origin to a line that runs along dx,dy.
proof fn foot_is_within(x: Int, y: Int, dx: Int, dy: Int, area: Int, length: Int, radius: Int) {
  require x == area * dy, y == -area * dx, length == dx * dx + dy * dy
  require radius > 0, area * area <= radius * radius * length
  claim -radius * length <= x <= radius * length and -radius * length <= y <= radius * length

  prove x * x + y * y == area * area * length

  mul_monotonic(area * area, radius * radius * length, length)
  legs_within(x, y, radius * length)
}

// If a segment's nearest point to the center is between its ends and in the disk, it's in both
// boxes.
proof fn nearest_point_is_in_bounds(circle: Circle, segment: Segment) {
  spec (from, to, center, radius) = (segment.from, segment.to, circle.center, circle.radius)
  spec (ahead, behind) = (dot(to, from, center), dot(from, to, center))
  spec (area, length) = (cross(from, to, center), squared_distance(from, to))

  require ahead > 0, behind > 0, area * area <= radius * radius * length

  claim circle.bounds().overlaps(segment.bounds())

  // This is the nearest point, as seen from the center and multiplied by `length`.
  x = ahead * (from.x - center.x) + behind * (to.x - center.x)
  y = ahead * (from.y - center.y) + behind * (to.y - center.y)
  prove length == ahead + behind
  prove x == area * (to.y - from.y) and y == area * (from.x - to.x)
  foot_is_within(x, y, to.x - from.x, to.y - from.y, area, length, radius)
  mean_is_between(from.x - center.x, to.x - center.x, ahead, behind, radius)
  mean_is_between(from.x - center.x, to.x - center.x, ahead, behind, -radius)
  mean_is_between(from.y - center.y, to.y - center.y, ahead, behind, radius)
  mean_is_between(from.y - center.y, to.y - center.y, ahead, behind, -radius)
}
