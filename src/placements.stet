// What a place line asks for.
import ./geometry { Point }
import ./motions { Motion }
import ./problems { Problem }
import ./requests { read_point }

pub data Placement { origin: Point }

pub fn usage() -> Problem { Problem { message: "expected place NAME X,Y" } }

// Reads the words that follow the part's name.
pub fn read(words: [Text]) -> Placement {
  [origin] = words else fail usage()
  Placement { origin: read_point(origin) }
}

pub fn Placement.motion(self) -> Motion { Motion { x: @origin.x, y: @origin.y } }
