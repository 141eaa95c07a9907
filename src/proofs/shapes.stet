// Why a shape surrounds no point outside its bounds.
part of shapes

// A closed line crosses any level an even number of times.
proof fn crossings_are_even(edges: [Segment], level: Int) {
  require is_closed(edges)
  claim edges.count(edge => (edge.from.y > level) != (edge.to.y > level)) % 2 == 0

  crossings_of_path(edges, level, edges.size)
}

proof fn crossings_of_path(edges: [Segment], level: Int, size: Int) {
  require is_closed(edges), 0 < size <= edges.size
  claim edges[..size].count(edge => (edge.from.y > level) != (edge.to.y > level)) % 2
    == Int((edges[0].from.y > level) != (edges[size - 1].to.y > level))

  if size > 1 { crossings_of_path(edges, level, size - 1) }
}

proof fn outer_point_is_outside(edges: [Segment], bounds: Bounds, point: Point) {
  require is_closed(edges),
    every edge in edges { bounds.holds(edge.from) and bounds.holds(edge.to) }
  require not bounds.holds(point)
  claim edges.count(edge => passes_right_of(edge, point)) % 2 == 0

  if point.x < bounds.low.x {
    prove every edge in edges {
      passes_right_of(edge, point) == ((edge.from.y > point.y) != (edge.to.y > point.y))
    }

    crossings_are_even(edges, point.y)
  } else {
    prove every edge in edges { not passes_right_of(edge, point) }
  }
}
