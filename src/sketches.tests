// A model of outlines on a small grid, which shares none of the program's geometry. It measures
// distances and angles in floats, and has no bounding boxes.
import math { pi, tau }
import random { Rng }

// On so small a grid, lines that don't touch are much farther apart than this.
const rounding = 1e-9

pub data Spot { x: F64, y: F64 }
pub type Sketch = circle(Spot, F64) | rect(Spot, Spot) | polygon(List<Spot>)

// Sizes vary widely, so that sketches often lie inside one another, on any side of the origin.
pub fn Sketch.draw(edit rng: Rng) -> Sketch {
  reach = [1, 2, 5, 12][rng.below(4)]
  middle = Spot { x: 0.0, y: 0.0 }.nudged(6, edit rng)
  kind = rng.below(3)
  if kind == 0 { return :circle(middle, F64(1 + rng.below(reach))) }
  loop {
    corners = List.filled_by(3 + rng.below(4), _ => middle.nudged(reach, edit rng))
    sketch: Sketch = if kind == 1 { :rect(corners[0], corners[1]) } else { :polygon(corners) }
    if is_simple(sketch.spots()) { return sketch }
  }
}

pub fn Spot.nudged(self, reach: Int, edit rng: Rng) -> Spot {
  Spot {
    x: @x + F64(rng.below(2 * reach + 1) - reach),
    y: @y + F64(rng.below(2 * reach + 1) - reach),
  }
}

// The sketch as a line of a job, where a step of the grid is `mm` long.
pub fn Sketch.line(self, name: Str, options: Str, mm: F64 = 1.0) -> Text {
  match self {
    :circle(center, radius) =>
      "circle {name} {center.word(mm)} {(radius * mm).to_fixed(3)} {options}"
    :rect(a, b) => "rect {name} {a.word(mm)} {b.word(mm)} {options}"
    :polygon(corners) => "polygon {name} {corners.map(spot => spot.word(mm)).join(" ")} {options}"
  }
}

pub fn Spot.word(self, mm: F64) -> Text { "{(@x * mm).to_fixed(3)},{(@y * mm).to_fixed(3)}" }

fn Spot.distance(self, other: Spot) -> F64 { (@x - other.x).hypot(@y - other.y) }

fn Spot.distance_to_side(self, side: (Spot, Spot)) -> F64 {
  (a, b) = side
  along = ((@x - a.x) * (b.x - a.x) + (@y - a.y) * (b.y - a.y)) / a.distance(b).powi(2)
  share = along.clamp(0.0, 1.0)
  @distance(Spot { x: a.x + share * (b.x - a.x), y: a.y + share * (b.y - a.y) })
}

// A polygon's corners, or a dozen spots around a circle.
fn Sketch.spots(self) -> List<Spot> {
  match self {
    :circle(center, radius) => List.filled_by(12, hour => {
      angle = tau * F64(hour) / 12.0
      Spot { x: center.x + radius * angle.sin(), y: center.y + radius * angle.cos() }
    })
    :rect(a, b) => [a, Spot { x: a.x, y: b.y }, b, Spot { x: b.x, y: a.y }]
    :polygon(corners) => corners
  }
}

fn sides(corners: [Spot]) -> List<(Spot, Spot)> {
  List.filled_by(corners.size, i => (corners[i], corners[(i + 1) % corners.size]))
}

// Sides meet at an end of one, or else where their lines cross.
fn sides_meet(first: (Spot, Spot), second: (Spot, Spot)) -> Bool {
  ((a, b), (c, d)) = (first, second)
  var candidates: List<Spot> = [a, b, c, d]
  determinant = (b.x - a.x) * (d.y - c.y) - (b.y - a.y) * (d.x - c.x)
  if determinant != 0.0 {
    share = ((c.x - a.x) * (d.y - c.y) - (c.y - a.y) * (d.x - c.x)) / determinant
    candidates.push(Spot { x: a.x + share * (b.x - a.x), y: a.y + share * (b.y - a.y) })
  }

  candidates.any(spot => spot.distance_to_side(first) + spot.distance_to_side(second) < rounding)
}

// Whether the corners all differ, and the sides only meet where one ends and the next begins.
pub fn is_simple(corners: [Spot]) -> Bool {
  if corners.any(corner => corners.count(other => other == corner) > 1) { return false }
  all = sides(corners)
  all.all(side => all.all(other => {
    if other == side or other.0 == side.1 { return true }
    if other.1 == side.0 {
      return min(other.0.distance_to_side(side), side.1.distance_to_side(other)) > rounding
    }

    not sides_meet(side, other)
  }))
}

// Whether the line has a point at just this distance from the center.
fn Sketch.reaches(self, center: Spot, distance: F64) -> Bool {
  if self is :circle(own_center, radius) {
    apart = center.distance(own_center)
    return (apart - radius).abs() - rounding < distance < apart + radius + rounding
  }

  sides(@spots()).any(side => center.distance_to_side(side) < distance + rounding)
    and @spots().any(corner => center.distance(corner) > distance - rounding)
}

pub fn Sketch.meets(self, other: Sketch) -> Bool {
  if self is :circle(center, radius) { return other.reaches(center, radius) }
  if other is :circle(center, radius) { return @reaches(center, radius) }
  others = sides(other.spots())
  sides(@spots()).any(side => others.any(each => sides_meet(side, each)))
}

// The least distance between two lines that don't meet.
fn Sketch.clearance(self, other: Sketch) -> F64 {
  distances = match (self, other) {
    (:circle(a, first), :circle(b, second)) =>
      [max(a.distance(b) - first - second, (first - second).abs() - a.distance(b))].list()
    (:circle(center, radius), _) => sides(other.spots()).map(
      side => max(
        center.distance_to_side(side) - radius,
        radius - max(center.distance(side.0), center.distance(side.1)),
      )
    )
    (_, :circle(_, _)) => return other.clearance(self)
    else => @corner_distances(other) + other.corner_distances(self)
  }

  distances.min_by(distance => distance) else panic("every sketch has a line")
}

fn Sketch.corner_distances(self, other: Sketch) -> List<F64> {
  @spots().flat_map(corner => sides(other.spots()).map(side => corner.distance_to_side(side)))
}

pub fn Sketch.is_near(self, other: Sketch, gap: F64) -> Bool {
  @meets(other) or @clearance(other) < gap - rounding
}

// Whether the line winds around the spot.
fn Sketch.encloses(self, spot: Spot) -> Bool {
  if self is :circle(center, radius) { return center.distance(spot) < radius }
  angle = sides(@spots()).sum(((a, b)) => {
    (ax, ay, bx, by) = (a.x - spot.x, a.y - spot.y, b.x - spot.x, b.y - spot.y)
    (ax * by - ay * bx).atan2(ax * bx + ay * by)
  })

  angle.abs() > pi
}

// Whether tracing this sketch, or filling it in, burns any of the piece or its edge.
pub fn Sketch.burns(self, piece: Sketch, is_filled: Bool) -> Bool {
  @meets(piece)
    or @spots().any(spot => piece.encloses(spot))
    or (is_filled and piece.spots().any(spot => @encloses(spot)))
}

// Each way to list the corners, from any of them and in either direction.
fn Sketch.listings(self) -> List<List<Spot>> {
  [@spots(), @spots().reversed()].flat_map(
    corners => List.filled_by(corners.size, first => corners[first..] + corners[..first])
  )
}

pub fn Sketch.is_same_as(self, other: Sketch) -> Bool {
  if self is :circle(_, _) or other is :circle(_, _) { return self == other }
  @listings().has(other.spots())
}

// The same shape written another way, or a shape that only just differs from it.
pub fn Sketch.varied(self, edit rng: Rng) -> Sketch {
  if self is :circle(center, radius) {
    return :circle(center.nudged(rng.below(2), edit rng), radius + F64(rng.below(2)))
  }

  listings = @listings()
  var corners = copy listings[rng.below(listings.size)]
  match rng.below(6) {
    0 => corners[0] = corners[0].nudged(1, edit rng)
    1 => corners.swap(0, 1)
    2 => if self is :rect(_, _) { return :rect(corners[0], corners[2]) }
    else => {}
  }

  if is_simple(corners) { :polygon(corners) } else { self }
}

fn Sketch.mapped(self, move: fn(Spot) -> Spot) -> Sketch {
  match self {
    :circle(center, radius) => :circle(move(center), radius)
    :rect(a, b) => :rect(move(a), move(b))
    :polygon(corners) => :polygon(corners.map(corner => move(corner)))
  }
}

pub fn Sketch.moved(self, by: Spot) -> Sketch { @mapped(spot => spot.plus(by)) }

pub fn Sketch.mirrored(self) -> Sketch { @mapped(spot => Spot { x: -spot.x, y: spot.y }) }

pub fn Sketch.turned(self) -> Sketch { @mapped(spot => Spot { x: -spot.y, y: spot.x }) }

fn Spot.plus(self, other: Spot) -> Spot { Spot { x: @x + other.x, y: @y + other.y } }

pub fn Sketch.fits(self, width: F64, height: F64) -> Bool {
  @spots()
    .all(spot => -rounding < spot.x < width + rounding and -rounding < spot.y < height + rounding)
}
