import random
import ./geometry { Coordinate, Radius }
import ./sketches { Spot }

fn at(x: Coordinate, y: Coordinate) -> Point { Point { x, y } }

fn disk(x: Coordinate, y: Coordinate, radius: Radius) -> Shape {
  Shape.circle(Circle { center: at(x, y), radius })
}

// A U, whose notch is open at the top.
fn cup() -> Shape {
  Shape.polygon([
    at(0, 0),
    at(30, 0),
    at(30, 30),
    at(20, 30),
    at(20, 10),
    at(10, 10),
    at(10, 30),
    at(0, 30),
  ])
}

test "a notch is outside, though it's within the bounds" {
  expect cup().surrounds(at(5, 20)) and cup().surrounds(at(5, 10)) and cup().surrounds(at(25, 10))
  expect not cup().surrounds(at(15, 20)) and not cup().surrounds(at(-5, 10))
  expect disk(0, 0, 10).surrounds(at(7, 7)) and not disk(0, 0, 10).surrounds(at(8, 7))
}

test "lines meet if they cross or touch, and not if one is within the other" {
  cases = [
    (disk(15, 20, 4), false),
    (disk(15, 20, 5), true),
    (disk(5, 5, 4), false),
    (disk(15, 15, 99), false),
    (Shape.rectangle(at(2, 20), at(28, 25)), true),  // All its corners are inside the cup.
    (Shape.rectangle(at(30, 30), at(40, 40)), true),
    (Shape.rectangle(at(1, 1), at(29, 9)), false),
    (cup(), true),
  ]

  for (shape, meets) in cases {
    expect cup().meets(shape) == meets and shape.meets(cup()) == meets
  }
}

test "a polygon that crosses or touches itself is refused" {
  cases: List<List<Point>> = [
    [at(0, 0), at(9, 9), at(9, 0), at(0, 9)],
    [at(0, 0), at(5, 0), at(9, 0)],
    [at(0, 0), at(8, 0), at(8, 8), at(4, 0), at(0, 8)],
    [at(0, 0), at(9, 0), at(5, 0), at(5, 5)],
    [at(0, 0), at(8, 0), at(4, 4), at(8, 8), at(0, 8), at(4, 4)],
  ]

  for corners in cases {
    expect Shape.polygon(corners) fails Problem { message: "the polygon crosses or touches itself" }
  }

  expect Shape.polygon([at(0, 0), at(1, 1), at(1, 1)]) fails Problem { .. }
  expect Shape.polygon([]) fails Problem { .. }
  expect Shape.rectangle(at(0, 0), at(0, 5)) fails Problem { .. }
}

test "shapes are measured in either direction, and may repeat their first corner" {
  expect cup().perimeter() == 160.0 and cup().area() == 700.0
  clockwise = Shape.polygon([at(0, 0), at(0, 3), at(4, 0), at(2, 0), at(0, 0)])
  expect clockwise.perimeter() == 12.0 and clockwise.area() == 6.0
  expect disk(1, 2, 10).perimeter().to_fixed(2) == "62.83"
  expect disk(1, 2, 10).area().to_fixed(2) == "314.16"
}

type Cell = Int where 0 <= it <= 4

test "a point is inside just when the line winds around it" (cells: [(Cell, Cell); 6], skip: Cell) {
  corners = cells[min(skip, 3)..].map(((x, y)) => at(2 * x, 2 * y))
  shape = Shape.polygon(corners) catch _ { return }
  for i in 0..121 {
    point = at(i % 11 - 1, i / 11 - 1)
    var angle = 0.0, is_on_line = false
    for k, from in corners {
      to = corners[(k + 1) % corners.size]
      (ax, ay, bx, by) = (from.x - point.x, from.y - point.y, to.x - point.x, to.y - point.y)
      if ax * by == ay * bx and ax * bx + ay * by <= 0 { is_on_line = true }
      angle += F64(ax * by - ay * bx).atan2(F64(ax * bx + ay * by))
    }

    if not is_on_line { expect shape.surrounds(point) == (angle.abs() > pi) }
  }
}

test "a polygon is accepted just when the model finds that it's simple" (seed: u64) {
  var rng = random.new(seed), grid = List.filled_by(16, i => at(i % 4 - 2, i / 4 - 2))
  for round in 0..40 {
    rng.shuffle(edit grid)
    corners = grid[..3 + round % 4]
    if sketches.is_simple(corners.map(corner => Spot { x: F64(corner.x), y: F64(corner.y) })) {
      expect Shape.polygon(corners) succeeds
    } else {
      expect Shape.polygon(corners) fails Problem {
        message: "the polygon crosses or touches itself",
      }
    }
  }
}

test "a polygon of many corners is judged as the model judges it, wherever it's dented" (
  seed: u64,
) {
  var rng = random.new(seed)
  count = 7 + rng.below(40)
  var spots = List.filled_by(count, i => {
    angle = tau * F64(i) / F64(count)
    Spot { x: (20.0 * angle.cos()).round(), y: (20.0 * angle.sin()).round() }
  })

  dented = rng.below(count)
  spots[dented] = spots[dented].nudged(30, edit rng)
  corners = spots.map(spot => at(spot.x.to_int_clamped(-50, 50), spot.y.to_int_clamped(-50, 50)))

  // A corner that's repeated at once is counted once.
  spots.dedup()
  if spots.first() == spots.last() { _ = spots.pop() }
  if sketches.is_simple(spots) {
    expect Shape.polygon(corners) succeeds
  } else {
    expect Shape.polygon(corners) fails Problem { message: "the polygon crosses or touches itself" }
  }
}

test "a spiral is judged as the model judges it, if a corner is nudged or put on another" (
  seed: u64,
) {
  var rng = random.new(seed)
  (per_turn, length) = (5 + rng.below(8), 10 + rng.below(20))
  var spots = List.filled_by(2 * length, i => {
    turns = F64(min(i, 2 * length - 1 - i)) / F64(per_turn)
    radius = 10.0 + 8.0 * turns + (if i < length { 4.0 } else { 0.0 })
    Spot { x: (radius * (tau * turns).cos()).round(), y: (radius * (tau * turns).sin()).round() }
  })

  moved = rng.below(spots.size)
  spots[moved] = if rng.below(2) == 0 {
    spots[moved].nudged(5, edit rng)
  } else {
    spots[spots.size - 1 - moved]  // This pinches the band.
  }

  corners = spots.map(spot => at(spot.x.to_int_clamped(-99, 99), spot.y.to_int_clamped(-99, 99)))
  spots.dedup()
  if spots.first() == spots.last() { _ = spots.pop() }
  if sketches.is_simple(spots) {
    expect Shape.polygon(corners) succeeds
  } else {
    expect Shape.polygon(corners) fails Problem { message: "the polygon crosses or touches itself" }
  }
}
