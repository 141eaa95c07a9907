fn at(x: Coordinate, y: Coordinate) -> Point { Point { x, y } }

fn small_segments() -> List<Segment> {
  points = List.filled_by(16, i => at(i % 4, i / 4))
  points.flat_map(from => points.filter(to => to != from).map(to => Segment { from, to }))
}

// Solves for the place along each segment where their lines cross.
fn share_a_point(a: Segment, b: Segment) -> Bool {
  (ax, ay) = (a.to.x - a.from.x, a.to.y - a.from.y)
  (bx, by) = (b.to.x - b.from.x, b.to.y - b.from.y)
  (dx, dy) = (b.from.x - a.from.x, b.from.y - a.from.y)
  determinant = F64(ax * by - ay * bx)
  if determinant == 0.0 {
    return holds(a, b.from) or holds(a, b.to) or holds(b, a.from)
  }

  0.0 <= F64(dx * by - dy * bx) / determinant <= 1.0
    and 0.0 <= F64(dx * ay - dy * ax) / determinant <= 1.0
}

fn length(a: Point, b: Point) -> F64 { F64(a.x - b.x).hypot(F64(a.y - b.y)) }

fn holds(segment: Segment, point: Point) -> Bool {
  length(segment.from, point) + length(point, segment.to) < length(segment.from, segment.to) + 1e-9
}

test "every two segments on a small grid meet just when they share a point" {
  segments = small_segments()
  for a in segments {
    for b in segments { expect a.meets(b) == share_a_point(a, b) }
  }
}

test "a segment meets a circle just when a walk along it reaches both sides of the line" {
  for segment in small_segments() {
    for center in [at(0, 0), at(1, 1), at(2, 1), at(-1, 4)] {
      distances = List.filled_by(121, step => {
        x = F64(segment.from.x) + F64((segment.to.x - segment.from.x) * step) / 120.0
        y = F64(segment.from.y) + F64((segment.to.y - segment.from.y) * step) / 120.0
        (x - F64(center.x)).hypot(y - F64(center.y))
      })

      for radius in 1..=4 {
        expect Circle { center, radius }.meets_segment(segment)
          == (distances.any(d => d <= F64(radius) + 1e-9)
            and distances.any(d => d >= F64(radius) - 1e-9))
      }
    }
  }
}

test "circles meet from where they touch inside to where they touch outside" {
  large = Circle { center: at(0, 0), radius: 10 }
  for x in 0..20 {
    small = Circle { center: at(x, 0), radius: 3 }
    expect large.meets(small) == (7 <= x <= 13) and small.meets(large) == (7 <= x <= 13)
  }

  expect large.meets(large)
}

test "one micrometer decides, even at the largest size" {
  far = max_coordinate
  circle = Circle { center: at(0, -1), radius: far }
  expect circle.meets_segment(Segment { from: at(-far, far - 1), to: at(far, far - 1) })
  expect not circle.meets_segment(Segment { from: at(-far, far), to: at(far, far - 1) })
}
