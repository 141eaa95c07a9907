// Points, segments and circles. Lengths are whole micrometers, so every yes-or-no answer is exact,
// even for lines that only just touch.
part proofs/geometry, proofs/gaps, proofs/slides

// 100 m is more than any laser's bed, and keeps the products below within an Int or an i128.
pub const max_coordinate = 100_000_000

// A circle's edge can be twice as far out as a number in a job.
pub type Coordinate = Int where -2 * max_coordinate <= it <= 2 * max_coordinate
pub type Radius = Int where 0 < it <= max_coordinate
pub type Length = Int where 0 < it <= max_coordinate

pub data Point { x: Coordinate, y: Coordinate }
pub data Segment { from: Point, to: Point }

Point is Ordered
Segment is Ordered

pub data Circle { center: Point, radius: Radius }
  where center.x.abs() <= max_coordinate and center.y.abs() <= max_coordinate

pub data Bounds { low: Point, high: Point }

// The point at x / scale, y / scale. Claims about distance need these, since two lines may come
// nearest between whole micrometers.
pub spec data FinePoint { x: Int, y: Int, scale: Int }

// The place that's steps / scale of the way along a segment.
spec data Progress { steps: Int }

// Any two points can be written with the same scale, so no others need to be compared.
pub spec fn FinePoint.is_near(self, other: FinePoint, gap: Int) -> Bool {
  @scale > 0 and @scale == other.scale and is_shorter(@x - other.x, @y - other.y, gap * @scale)
}

spec fn is_shorter(x: Int, y: Int, limit: Int) -> Bool {
  limit > 0 and x * x + y * y < limit * limit
}

pub fn squared_distance(a: Point, b: Point) -> Int { dot(a, b, b) }

pub fn distance(a: Point, b: Point) -> F64 { F64(squared_distance(a, b)).sqrt() }

// The cross product of a and b, as seen from `origin`. It's positive if b is to the left of a.
pub fn cross(origin: Point, a: Point, b: Point) -> Int {
  (a.x - origin.x) * (b.y - origin.y) - (a.y - origin.y) * (b.x - origin.x)
}

pub fn dot(origin: Point, a: Point, b: Point) -> Int {
  (a.x - origin.x) * (b.x - origin.x) + (a.y - origin.y) * (b.y - origin.y)
}

pub spec fn Bounds.holds(self, point: Point) -> Bool {
  @low.x <= point.x <= @high.x and @low.y <= point.y <= @high.y
}

pub fn Bounds.around(a: Point, b: Point) -> Bounds {
  Bounds {
    low: Point { x: min(a.x, b.x), y: min(a.y, b.y) },
    high: Point { x: max(a.x, b.x), y: max(a.y, b.y) },
  }
}

pub fn Bounds.including(self, point: Point) -> Bounds {
  Bounds { low: Bounds.around(@low, point).low, high: Bounds.around(@high, point).high }
}

pub fn Bounds.overlaps(self, other: Bounds) -> Bool {
  claim every point: Point {
    if @holds(point) and other.holds(point) { result }
  }

  @low.x <= other.high.x
    and other.low.x <= @high.x
    and @low.y <= other.high.y
    and other.low.y <= @high.y
}

// Whether the two are less than the gap apart along both axes.
pub fn Bounds.is_near(self, other: Bounds, gap: Length) -> Bool {
  @low.x - other.high.x < gap
    and other.low.x - @high.x < gap
    and @low.y - other.high.y < gap
    and other.low.y - @high.y < gap
}

pub fn Segment.bounds(self) -> Bounds { Bounds.around(@from, @to) }

pub fn Segment.reversed(self) -> Segment { Segment { from: @to, to: @from } }

pub fn Segment.undirected(self) -> Segment {
  if @from < @to { self } else { @reversed() }
}

pub spec fn Segment.passes_through(self, point: Point) -> Bool {
  cross(@from, @to, point) == 0
    and min(@from.x, @to.x) <= point.x <= max(@from.x, @to.x)
    and min(@from.y, @to.y) <= point.y <= max(@from.y, @to.y)
}

pub spec fn Segment.has(self, point: FinePoint) -> Bool {
  any progress: Progress { @has_at(point, progress.steps) }
}

spec fn Segment.has_at(self, point: FinePoint, steps: Int) -> Bool {
  0 <= steps <= point.scale
    and point.x == @from.x * point.scale + (@to.x - @from.x) * steps
    and point.y == @from.y * point.scale + (@to.y - @from.y) * steps
}

// Whether the two have a point in common.
pub fn Segment.meets(self, other: Segment) -> Bool {
  @bounds().overlaps(other.bounds()) and @reaches_line_of(other) and other.reaches_line_of(self)
}

fn Segment.reaches_line_of(self, other: Segment) -> Bool {
  (first, second) = (cross(other.from, other.to, @from), cross(other.from, other.to, @to))
  min(first, second) <= 0 and max(first, second) >= 0
}

// Whether they come nearer than the gap. Segments that don't meet are nearest at an end of one.
pub fn Segment.is_near(self, other: Segment, gap: Length) -> Bool {
  @bounds().is_near(other.bounds(), gap)
    and @nears_line_of(other, gap)
    and other.nears_line_of(self, gap)
    and (@meets(other)
      or @comes_within(other.from, gap)
      or @comes_within(other.to, gap)
      or other.comes_within(@from, gap)
      or other.comes_within(@to, gap))
}

// A quick test for slanted segments, whose bounds overlap even when they're far apart. It's only
// false if both ends are more than the gap to one side of the other's line.
fn Segment.nears_line_of(self, other: Segment, gap: Length) -> Bool {
  margin = gap * ((other.to.x - other.from.x).abs() + (other.to.y - other.from.y).abs())
  (first, second) = (cross(other.from, other.to, @from), cross(other.from, other.to, @to))
  min(first, second) <= margin and max(first, second) >= -margin
}

// Whether any of the segment is less than `reach` from the point.
fn Segment.comes_within(self, point: Point, reach: Coordinate) -> Bool {
  if dot(@from, @to, point) <= 0 { return squared_distance(@from, point) < reach * reach }
  if dot(@to, @from, point) <= 0 { return squared_distance(@to, point) < reach * reach }
  area = i128(cross(@from, @to, point))
  area * area < i128(reach * reach) * squared_distance(@from, @to)
}

pub spec fn Circle.passes_through(self, point: Point) -> Bool {
  squared_distance(@center, point) == @radius * @radius
}

pub spec fn Circle.has(self, point: FinePoint) -> Bool {
  (x, y) = (point.x - @center.x * point.scale, point.y - @center.y * point.scale)
  x * x + y * y == (@radius * point.scale) * (@radius * point.scale)
}

pub fn Circle.bounds(self) -> Bounds {
  claim every point: Point {
    if squared_distance(@center, point) <= @radius * @radius { result.holds(point) }
  }

  Bounds {
    low: Point { x: @center.x - @radius, y: @center.y - @radius },
    high: Point { x: @center.x + @radius, y: @center.y + @radius },
  }
}

// Whether the segment has a point on the circle's line. One that's wholly inside has none.
pub fn Circle.meets_segment(self, segment: Segment) -> Bool {
  claim if result { @bounds().overlaps(segment.bounds()) }

  Segment { from, to } = segment
  squared_radius = @radius * @radius
  a = squared_distance(@center, from)
  b = squared_distance(@center, to)
  if min(a, b) <= squared_radius { return max(a, b) >= squared_radius }

  // Both ends are outside, so only a point between them can be near enough.
  if dot(from, to, @center) <= 0 or dot(to, from, @center) <= 0 { return false }
  area = i128(cross(from, to, @center))
  proof if area * area <= squared_radius * squared_distance(from, to) {
    nearest_point_is_in_bounds(self, segment)
  }

  area * area <= i128(squared_radius) * squared_distance(from, to)
}

pub fn Circle.meets(self, other: Circle) -> Bool {
  claim if result { @bounds().overlaps(other.bounds()) } by {
    legs_within(other.center.x - @center.x, other.center.y - @center.y, @radius + other.radius)
  }

  (@radius - other.radius).pow(2)
    <= squared_distance(@center, other.center)
    <= (@radius + other.radius).pow(2)
}

// Whether the segment enters the ring that's less than the gap from the circle's line.
pub fn Circle.is_near_segment(self, segment: Segment, gap: Length) -> Bool {
  inner = @radius - gap
  farthest = max(squared_distance(@center, segment.from), squared_distance(@center, segment.to))
  @bounds().is_near(segment.bounds(), gap)
    and (inner < 0 or farthest > inner * inner)
    and segment.comes_within(@center, @radius + gap)
}

pub fn Circle.is_near(self, other: Circle, gap: Length) -> Bool {
  (least, most) = ((@radius - other.radius).abs() - gap, @radius + other.radius + gap)
  apart = squared_distance(@center, other.center)
  @bounds().is_near(other.bounds(), gap)
    and (least < 0 or apart > least * least)
    and apart < most * most
}
