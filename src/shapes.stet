// Closed outlines that don't cross themselves, and how two of them lie.
part proofs/shapes

import math { pi, tau }
import ./geometry { Bounds, Circle, FinePoint, Length, Point, Segment, cross, dot }
import ./motions { Motion }
import ./problems { Problem }
import ./stretches { Chain }

type Form = circle(Circle) | polygon(Chain)

// The same for each way of writing one shape, so that repeats can be looked up in a Map.
pub type NormalForm = circle(Circle) | sorted_sides(List<Segment>)

// The laser begins and ends each pass at `start`, which is on the line.
pub type Shape { form: Form, pub readonly start: Point, pub readonly bounds: Bounds }
  // The line is closed, and its bounds hold all of it.
  claim match @form {
    :circle(circle) => @bounds == circle.bounds() and circle.passes_through(@start)
    :polygon(chain) => is_closed(chain.edges)
      and @start == chain.edges[0].from
      and every edge in chain.edges { @bounds.holds(edge.from) and @bounds.holds(edge.to) }
  }

spec fn is_closed(edges: [Segment]) -> Bool {
  edges.size >= 3
    and edges[edges.size - 1].to == edges[0].from
    and every i in 1..edges.size { edges[i - 1].to == edges[i].from }
}

pub spec fn Shape.passes_through(self, point: Point) -> Bool {
  match @form {
    :circle(circle) => circle.passes_through(point)
    :polygon(chain) => any edge in chain.edges { edge.passes_through(point) }
  }
}

pub spec fn Shape.has(self, point: FinePoint) -> Bool {
  match @form {
    :circle(circle) => circle.has(point)
    :polygon(chain) => any edge in chain.edges { edge.has(point) }
  }
}

// Whether any point of one line is less than the gap from any point of the other.
pub spec fn Shape.comes_near(self, other: Shape, gap: Int) -> Bool {
  any p: FinePoint {
    any q: FinePoint { @has(p) and other.has(q) and p.is_near(q, gap) }
  }
}

pub spec fn Shape.is_circle(self, circle: Circle) -> Bool { @form == :circle(circle) }

// Whether the line goes from each corner to the next, and from the last back to the first.
pub spec fn Shape.joins(self, corners: [Point]) -> Bool {
  @form is :polygon(chain)
    and chain.edges == sides(corners, corners.size)
    and corners.first() == @start
}

spec fn sides(corners: [Point], count: Int) -> List<Segment> {
  require count <= corners.size

  range_list(0, count)
    .map(i => Segment { from: corners[i], to: corners.get(i + 1) else corners[0] })
    .filter(side => side.from != side.to)
}

pub spec fn Shape.is_rectangle(self, a: Point, b: Point) -> Bool {
  @joins([a, Point { ..a, x: b.x }, b, Point { ..a, y: b.y }])
}

// Whether it has the other's radius and center, or its corners in order, as the motion moves them.
pub spec fn Shape.is_copy_of(self, drawn: Shape, motion: Motion) -> Bool {
  match drawn.form {
    :circle(circle) => @form is :circle(placed)
      and placed.radius == circle.radius
      and motion.takes(circle.center, placed.center)
    :polygon(chain) => any corners: List<Point> {
      @joins(corners)
        and corners.size == chain.edges.size
        and every i, corner in corners { motion.takes(chain.edges[i].from, corner) }
    }
  }
}

// Whether they're the same circle, or go round the same corners, from any of them and either way.
pub spec fn Shape.is_same_as(self, other: Shape) -> Bool {
  (:polygon(chain), :polygon(other_chain)) = (@form, other.form) else return @form == other.form
  (edges, others) = (chain.edges, other_chain.edges)
  any first in 0..edges.size {
    others == edges[first..] + edges[..first]
      or others == (edges[first..] + edges[..first]).map(edge => edge.reversed()).reversed()
  }
}

pub fn Shape.circle(circle: Circle) -> Shape {
  claim result.is_circle(circle)

  Circle { center, radius } = circle
  Shape {
    form: :circle(circle),
    start: Point { x: center.x + radius, y: center.y },
    bounds: circle.bounds(),
  }
}

pub fn Shape.rectangle(corner: Point, opposite: Point) -> Shape {
  claim if succeeds { result.is_rectangle(corner, opposite) }

  if corner.x == opposite.x or corner.y == opposite.y {
    fail Problem { message: "the rectangle has no width or no height" }
  }

  Shape.polygon([
    corner,
    Point { x: opposite.x, y: corner.y },
    opposite,
    Point { x: corner.x, y: opposite.y },
  ])
}

// The last corner is joined to the first. A corner that's repeated at once is counted once.
pub fn Shape.polygon(corners: [Point]) -> Shape {
  claim if succeeds { result.joins(corners) }

  var edges = List<Segment>()
  for i, from in corners {
    invariant edges == sides(corners, i)
    invariant every k in 1..edges.size { edges[k - 1].to == edges[k].from }
    invariant every edge in edges { corners.has(edge.from) and corners.has(edge.to) }
    invariant if corners.size > 0 {
      if edges.is_empty() {
        corners[i % corners.size] == corners[0]
      } else {
        edges[0].from == corners[0] and edges[edges.size - 1].to == corners[i % corners.size]
      }
    }

    to = corners[(i + 1) % corners.size]
    if from != to { edges.push(Segment { from, to }) }
  }

  if edges.size < 3 {
    fail Problem { message: "a polygon needs three different corners" }
  }

  // Such a line would also free scraps that don't count as inside it.
  chain = Chain(edges)
  if touches_itself(chain) {
    fail Problem { message: "the polygon crosses or touches itself" }
  }

  start = corners[0]
  var bounds = Bounds.around(start, start)
  for at, corner in corners {
    invariant every k in 0..at { bounds.holds(corners[k]) }

    bounds = bounds.including(corner)
  }

  Shape { form: :polygon(chain), start, bounds }
}

// A copy is made from its center or its corners, just as if they had been written out.
pub fn Shape.moved(self, motion: Motion) -> Shape {
  claim if succeeds { result.is_copy_of(self, motion) }

  match @form {
    :circle(circle) => Shape.circle(Circle { ..circle, center: motion.apply(circle.center) })
    :polygon(chain) => Shape.polygon(chain.edges.map(edge => motion.apply(edge.from)))
  }
}

fn touches_itself(chain: Chain) -> Bool {
  for i, edge in chain.edges {
    next = chain.edges[(i + 1) % chain.edges.size]
    turns_back = cross(edge.to, edge.from, next.to) == 0 and dot(edge.to, edge.from, next.to) > 0
    if turns_back { return true }
  }

  // Neighbors meet where one ends and the next begins. Other edges can only do that if the line
  // comes back to a corner, and then the two that leave it are found.
  chain.whole().has_with_itself(:stray_meeting)
}

// Whether any part of one line meets any part of the other, with no shortcut by their bounds.
pub spec fn parts_meet(a: Shape, b: Shape) -> Bool {
  match (a.form, b.form) {
    (:circle(first), :circle(second)) => first.meets(second)
    (:circle(circle), :polygon(chain)) => any edge in chain.edges { circle.meets_segment(edge) }
    (:polygon(chain), :circle(circle)) => any edge in chain.edges { circle.meets_segment(edge) }
    (:polygon(chain), :polygon(other_chain)) => any edge in chain.edges {
      any other in other_chain.edges { other.meets(edge) }
    }
  }
}

// Lines that share a point are always found to meet.
pub proof fn shapes_meet_at(a: Shape, b: Shape, point: Point) {
  require a.passes_through(point), b.passes_through(point)

  about a.passes_through(point), b.passes_through(point)
  claim parts_meet(a, b)

  if a.form is :polygon(chain)
      and chain.edges.first_where(each => each.passes_through(point)) is some(edge) {
    if b.form is :circle(circle) { geometry.circle_meets_segment_at(circle, edge, point) }
    if b.form is :polygon(other_chain)
        and other_chain.edges.first_where(each => each.passes_through(point)) is some(other) {
      geometry.segments_meet_at(other, edge, point)
    }
  }

  if a.form is :circle(circle) {
    if b.form is :circle(other) { geometry.circles_meet_at(circle, other, point) }

    // This mirrors the first case.
    if b.form is :polygon(chain)
        and chain.edges.first_where(each => each.passes_through(point)) is some(edge) {
      geometry.circle_meets_segment_at(circle, edge, point)
    }
  }
}

// Whether the two lines cross or touch.
pub fn Shape.meets(self, other: Shape) -> Bool {
  claim result == parts_meet(self, other)
  claim if result { @bounds.overlaps(other.bounds) }

  if not @bounds.overlaps(other.bounds) { return false }
  match (@form, other.form) {
    (:circle(a), :circle(b)) => a.meets(b)
    (:circle(circle), :polygon(chain)) | (:polygon(chain), :circle(circle)) =>
      chain.whole().has_with_circle(circle, :meeting)
    (:polygon(a), :polygon(b)) => a.whole().has_with(b.whole(), :meeting)
  }
}

// Whether any part of one line is near any part of the other.
pub spec fn parts_are_near(a: Shape, b: Shape, gap: Length) -> Bool {
  match (a.form, b.form) {
    (:circle(first), :circle(second)) => first.is_near(second, gap)
    (:circle(circle), :polygon(chain)) => any edge in chain.edges {
      circle.is_near_segment(edge, gap)
    }
    (:polygon(chain), :circle(circle)) => any edge in chain.edges {
      circle.is_near_segment(edge, gap)
    }
    (:polygon(chain), :polygon(other_chain)) => any edge in chain.edges {
      any other in other_chain.edges { other.is_near(edge, gap) }
    }
  }
}

// Whether the two lines come nearer than the gap anywhere.
pub fn Shape.is_near(self, other: Shape, gap: Length) -> Bool {
  claim result == parts_are_near(self, other, gap)

  if not @bounds.is_near(other.bounds, gap) { return false }
  match (@form, other.form) {
    (:circle(a), :circle(b)) => a.is_near(b, gap)
    (:circle(circle), :polygon(chain)) | (:polygon(chain), :circle(circle)) =>
      chain.whole().has_with_circle(circle, :nearness(gap))
    (:polygon(a), :polygon(b)) => a.whole().has_with(b.whole(), :nearness(gap))
  }
}

pub fn Shape.normal_form(self) -> NormalForm {
  match @form {
    :circle(circle) => :circle(circle)
    :polygon(chain) => :sorted_sides(chain.edges.map(edge => edge.undirected()).sorted())
  }
}

// Whether the point is inside. For a point on the line itself, the answer may be either.
pub fn Shape.surrounds(self, point: Point) -> Bool {
  claim if result { @bounds.holds(point) } by {
    if @form is :polygon(chain) and not @bounds.holds(point) {
      outer_point_is_outside(chain.edges, @bounds, point)
    }
  }

  match @form {
    :circle(circle) =>
      geometry.squared_distance(circle.center, point) < circle.radius * circle.radius
    :polygon(chain) => chain.edges.count(edge => passes_right_of(edge, point)) % 2 == 1
  }
}

// An edge includes its lower end and not its upper one, so a corner level with the point counts
// once if the line goes on through it.
fn passes_right_of(edge: Segment, point: Point) -> Bool {
  (low, high) = if edge.from.y < edge.to.y { (edge.from, edge.to) } else { (edge.to, edge.from) }
  low.y <= point.y < high.y and cross(low, high, point) > 0
}

// In micrometers.
pub fn Shape.perimeter(self) -> F64 {
  match @form {
    :circle(circle) => tau * F64(circle.radius)
    :polygon(chain) => chain.edges.sum(edge => geometry.distance(edge.from, edge.to))
  }
}

// In square micrometers.
pub fn Shape.area(self) -> F64 {
  match @form {
    :circle(circle) => pi * F64(circle.radius * circle.radius)
    :polygon(chain) => chain.edges.sum(edge => F64(cross(@start, edge.from, edge.to))).abs() / 2.0
  }
}
