// Closed outlines that don't cross themselves, and how two of them lie.
import math { pi, tau }
import ./geometry { Bounds, Circle, Point, Segment, cross, dot }
import ./problems { Problem }

type Form = circle(Circle) | polygon(List<Segment>)

// The laser begins and ends each pass at `start`, which is on the line.
pub type Shape { form: Form, pub readonly start: Point, pub readonly bounds: Bounds }

pub fn Shape.circle(circle: Circle) -> Shape {
  Circle { center, radius } = circle
  Shape {
    form: :circle(circle),
    start: Point { x: center.x + radius, y: center.y },
    bounds: Bounds {
      low: Point { x: center.x - radius, y: center.y - radius },
      high: Point { x: center.x + radius, y: center.y + radius },
    },
  }
}

pub fn Shape.rectangle(corner: Point, opposite: Point) -> Shape {
  if corner.x == opposite.x or corner.y == opposite.y {
    fail Problem { message: "the rectangle has no width or no height" }
  }

  Shape.polygon([
    corner,
    Point { x: opposite.x, y: corner.y },
    opposite,
    Point { x: corner.x, y: opposite.y },
  ])
}

// The last corner is joined to the first. A corner that's repeated at once is counted once.
pub fn Shape.polygon(corners: [Point]) -> Shape {
  var edges = List<Segment>()
  for i, from in corners {
    to = corners[(i + 1) % corners.size]
    if from != to { edges.push(Segment { from, to }) }
  }

  if edges.size < 3 {
    fail Problem { message: "a polygon needs three different corners" }
  }

  // Such a line would also free scraps that don't count as inside it.
  if touches_itself(edges) {
    fail Problem { message: "the polygon crosses or touches itself" }
  }

  start = corners[0]
  var bounds = Bounds.around(start, start)
  for corner in corners { bounds = bounds.including(corner) }
  Shape { form: :polygon(edges), start, bounds }
}

fn touches_itself(edges: [Segment]) -> Bool {
  for i, edge in edges {
    next = edges[(i + 1) % edges.size]
    turns_back = cross(edge.to, edge.from, next.to) == 0 and dot(edge.to, edge.from, next.to) > 0
    if turns_back { return true }

    // Neighbors share a corner, and the first edge is the last one's neighbor.
    for j in i + 2..(if i == 0 { edges.size - 1 } else { edges.size }) {
      if edge.meets(edges[j]) { return true }
    }
  }

  false
}

// Whether the two lines cross or touch.
pub fn Shape.meets(self, other: Shape) -> Bool {
  if not @bounds.overlaps(other.bounds) { return false }
  match (@form, other.form) {
    (:circle(a), :circle(b)) => a.meets(b)
    (:polygon(edges), _) => edges.any(edge => other.meets_segment(edge))
    (_, :polygon(edges)) => edges.any(edge => @meets_segment(edge))
  }
}

fn Shape.meets_segment(self, segment: Segment) -> Bool {
  if not @bounds.overlaps(segment.bounds()) { return false }
  match @form {
    :circle(circle) => circle.meets_segment(segment)
    :polygon(edges) => edges.any(edge => edge.meets(segment))
  }
}

// Whether the point is inside. For a point on the line itself, the answer may be either.
pub fn Shape.surrounds(self, point: Point) -> Bool {
  match @form {
    :circle(circle) =>
      geometry.squared_distance(circle.center, point) < circle.radius * circle.radius
    :polygon(edges) => edges.count(edge => passes_right_of(edge, point)) % 2 == 1
  }
}

// An edge includes its lower end and not its upper one, so a corner level with the point counts
// once if the line goes on through it.
fn passes_right_of(edge: Segment, point: Point) -> Bool {
  (low, high) = if edge.from.y < edge.to.y { (edge.from, edge.to) } else { (edge.to, edge.from) }
  low.y <= point.y < high.y and cross(low, high, point) > 0
}

// In micrometers.
pub fn Shape.perimeter(self) -> F64 {
  match @form {
    :circle(circle) => tau * F64(circle.radius)
    :polygon(edges) => edges.sum(edge => geometry.distance(edge.from, edge.to))
  }
}

// In square micrometers.
pub fn Shape.area(self) -> F64 {
  match @form {
    :circle(circle) => pi * F64(circle.radius * circle.radius)
    :polygon(edges) => edges.sum(edge => F64(cross(@start, edge.from, edge.to))).abs() / 2.0
  }
}
