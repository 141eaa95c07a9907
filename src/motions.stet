// How a copy lies, compared with the part as it's drawn.
import ./geometry { Point, max_coordinate }
import ./problems { Problem }

pub table Turn   | degrees: Int {
  upright        | 0
  quarter        | 90
  half           | 180
  three_quarters | 270
}

// The part is mirrored and then turned about its 0,0, which then goes to x,y, in micrometers. That
// may be farther out than any point of a job.
pub data Motion { is_mirrored: Bool, turn: Turn, x: Int, y: Int }

// Moves a corner or a center, which has to stay where it could have been written by hand.
pub fn Motion.apply(self, point: Point) -> Point {
  sideways = if @is_mirrored { -point.x } else { point.x }
  (x, y) = match @turn {
    :upright => (@x + sideways, @y + point.y)
    :quarter => (@x - point.y, @y + sideways)
    :half => (@x - sideways, @y - point.y)
    :three_quarters => (@x + point.y, @y - sideways)
  }

  if x.abs() <= max_coordinate and y.abs() <= max_coordinate { return Point { x, y } }
  limit = max_coordinate / 1000
  fail Problem { message: "a copy would have a corner or center beyond -{limit} to {limit} mm" }
}
