// How a copy lies, compared with the part as it's drawn.
import ./geometry { Point, max_coordinate }
import ./problems { Problem }

// The part's 0,0 goes to x,y, in micrometers. That may be farther out than any point of a job.
pub data Motion { x: Int, y: Int }

// Moves a corner or a center, which has to stay where it could have been written by hand.
pub fn Motion.apply(self, point: Point) -> Point {
  (x, y) = (@x + point.x, @y + point.y)
  if x.abs() <= max_coordinate and y.abs() <= max_coordinate { return Point { x, y } }
  limit = max_coordinate / 1000
  fail Problem { message: "a copy would have a corner or center beyond -{limit} to {limit} mm" }
}
