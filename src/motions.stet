// How a copy lies, compared with the part as it's drawn.
import ./geometry { Point, Segment, max_coordinate, squared_distance }
import ./lengths
import ./problems { Problem }

pub table Turn   | degrees: Int {
  upright        | 0
  quarter        | 90
  half           | 180
  three_quarters | 270
}

// The part is mirrored and then turned about its 0,0, which then goes to x,y, in micrometers. That
// may be farther out than any point of a job.
pub data Motion { is_mirrored: Bool, turn: Turn, x: Int, y: Int }

// Each 90 degrees takes x,y to -y,x.
spec fn turned(x: Int, y: Int, degrees: Int) -> (Int, Int) {
  decreases degrees

  if degrees < 90 { (x, y) } else { turned(-y, x, degrees - 90) }
}

spec fn Motion.image_of(self, point: Point) -> (Int, Int) {
  (x, y) = turned(if @is_mirrored { -point.x } else { point.x }, point.y, @turn.degrees)
  (@x + x, @y + y)
}

pub spec fn Motion.takes(self, from: Point, to: Point) -> Bool { @image_of(from) == (to.x, to.y) }

// No copy is stretched or skewed: any two of its points are as far apart as they're drawn.
pub proof fn keeps_distances(motion: Motion, drawn: Segment, placed: Segment) {
  require motion.takes(drawn.from, placed.from), motion.takes(drawn.to, placed.to)
  claim squared_distance(placed.from, placed.to) == squared_distance(drawn.from, drawn.to)

  spec width = drawn.to.x - drawn.from.x
  spec height = drawn.to.y - drawn.from.y
  spec across = placed.to.x - placed.from.x
  spec up = placed.to.y - placed.from.y
  prove (across.abs() == width.abs() and up.abs() == height.abs())
    or (across.abs() == height.abs() and up.abs() == width.abs())
}

// Moves a corner or a center, which has to stay where it could have been written by hand.
pub fn Motion.apply(self, point: Point) -> Point {
  claim succeeds
    == (@image_of(point).0.abs() <= max_coordinate and @image_of(point).1.abs() <= max_coordinate)
  claim if succeeds { @takes(point, result) }

  sideways = if @is_mirrored { -point.x } else { point.x }
  (x, y) = match @turn {
    :upright => (@x + sideways, @y + point.y)
    :quarter => (@x - point.y, @y + sideways)
    :half => (@x - sideways, @y - point.y)
    :three_quarters => (@x + point.y, @y - sideways)
  }

  if x.abs() <= max_coordinate and y.abs() <= max_coordinate { return Point { x, y } }
  fail Problem { message: "a copy would have a corner or center beyond {lengths.signed_range}" }
}
