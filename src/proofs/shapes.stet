// Why a shape surrounds no point outside its bounds and has one normal form, and when two are near.
part of shapes

// A closed line crosses any level an even number of times.
proof fn crossings_are_even(edges: [Segment], level: Int) {
  require is_closed(edges)
  claim edges.count(edge => (edge.from.y > level) != (edge.to.y > level)) % 2 == 0

  crossings_of_path(edges, level, edges.size)
}

proof fn crossings_of_path(edges: [Segment], level: Int, size: Int) {
  require is_closed(edges), 0 < size <= edges.size
  claim edges[..size].count(edge => (edge.from.y > level) != (edge.to.y > level)) % 2
    == Int((edges[0].from.y > level) != (edges[size - 1].to.y > level))

  if size > 1 { crossings_of_path(edges, level, size - 1) }
}

proof fn outer_point_is_outside(edges: [Segment], bounds: Bounds, point: Point) {
  require is_closed(edges),
    every edge in edges { bounds.holds(edge.from) and bounds.holds(edge.to) }
  require not bounds.holds(point)
  claim edges.count(edge => passes_right_of(edge, point)) % 2 == 0

  if point.x < bounds.low.x {
    prove every edge in edges {
      passes_right_of(edge, point) == ((edge.from.y > point.y) != (edge.to.y > point.y))
    }

    crossings_are_even(edges, point.y)
  } else {
    prove every edge in edges { not passes_right_of(edge, point) }
  }
}

pub proof fn normal_forms_agree(a: Shape, b: Shape) {
  require a.is_same_as(b)

  about a.is_same_as(b)
  claim a.normal_form() == b.normal_form()

  if (a.form, b.form) is (:polygon(chain), :polygon(other_chain)) {
    spec edges = chain.edges
    spec others = other_chain.edges
    prove every first in 0..edges.size {
      if others == edges[first..] + edges[..first]
          or others == (edges[first..] + edges[..first]).map(edge => edge.reversed()).reversed() {
        is_permutation(undirected(edges), undirected(others))
      }
    } by {
      sides_are_kept(edges, first)
    }
  }
}

spec fn undirected(edges: [Segment]) -> List<Segment> { edges.map(edge => edge.undirected()) }

proof fn sides_are_kept(edges: [Segment], first: Int) {
  require 0 <= first < edges.size

  spec turned = edges[first..] + edges[..first]
  spec flipped = turned.map(edge => edge.reversed())
  claim is_permutation(undirected(edges), undirected(turned))
  claim is_permutation(undirected(edges), undirected(flipped.reversed()))

  prove is_permutation(edges, turned)
  prove undirected(flipped) == undirected(turned)
}

pub proof fn met_shapes_are_near(a: Shape, b: Shape, gap: Length) {
  require parts_meet(a, b)

  about parts_meet(a, b), parts_are_near(a, b, gap)
  claim parts_are_near(a, b, gap)

  match (a.form, b.form) {
    (:circle(first), :circle(second)) => geometry.met_circles_are_near(first, second, gap)
    (:circle(circle), :polygon(chain)) | (:polygon(chain), :circle(circle)) => {
      if chain.edges.first_where(each => circle.meets_segment(each)) is some(edge) {
        geometry.met_segment_is_near(circle, edge, gap)
      }
    }
    (:polygon(_), :polygon(_)) => {}  // Edges that meet are near, which needs no lemma.
  }
}

// Lines that come nearer than the gap anywhere are always found to be near.
pub proof fn near_shapes_are_found(a: Shape, b: Shape, gap: Length) {
  require a.comes_near(b, gap)

  about a.comes_near(b, gap)
  claim parts_are_near(a, b, gap)

  prove every p: FinePoint {
    every q: FinePoint {
      if a.has(p) and b.has(q) and p.is_near(q, gap) { parts_are_near(a, b, gap) }
    }
  } by {
    shapes_are_near_at(a, b, p, q, gap)
  }
}

proof fn shapes_are_near_at(a: Shape, b: Shape, p: FinePoint, q: FinePoint, gap: Length) {
  require a.has(p), b.has(q), p.is_near(q, gap)
  claim parts_are_near(a, b, gap)

  if a.form is :polygon(chain) and chain.edges.first_where(each => each.has(p)) is some(edge) {
    if b.form is :circle(circle) { geometry.circle_is_near_segment_at(circle, edge, q, p, gap) }
    if b.form is :polygon(other_chain)
        and other_chain.edges.first_where(each => each.has(q)) is some(other) {
      geometry.segments_are_near_at(other, edge, q, p, gap)
    }
  }

  if a.form is :circle(circle) {
    if b.form is :circle(other) { geometry.circles_are_near_at(circle, other, p, q, gap) }

    // This mirrors the first case.
    if b.form is :polygon(chain) and chain.edges.first_where(each => each.has(q)) is some(edge) {
      geometry.circle_is_near_segment_at(circle, edge, p, q, gap)
    }
  }
}
