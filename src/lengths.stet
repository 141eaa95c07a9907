// Lengths as cards, jobs and reports have them, in mm. Everywhere else they're whole micrometers.
import ./geometry { Length, Point, max_coordinate }
import ./problems { Problem }
import ./settings { Quantity, show, spells }

const max_mm = max_coordinate / 1000

// Where a corner or a center may be, in the words of a refusal.
pub const signed_range: Text = "-{max_mm} to {max_mm} mm"

// Reads a length in a job, which may be zero or negative.
pub fn read_signed(text: Str) -> Int {
  if Quantity.read(text) is some(mm) and -max_coordinate <= mm.units <= max_coordinate {
    return mm.units
  }

  fail Problem { message: not_a_length(text, signed_range) }
}

// Reads a length on a card, which has to be above zero. `name` says what it measures.
pub fn read_positive(name: Str, text: Str) -> Length {
  if Quantity.read(text) is some(mm) and Length.of(mm.units) is some(length) { return length }
  fail Problem { message: "{name} {not_a_length(text, "0.001 to {max_mm} mm")}" }
}

fn not_a_length(text: Str, range: Str) -> Text {
  "\"{text}\" isn't a length from {range}, with up to 3 decimals"
}

pub spec fn spells_point(word: [u8], point: Point) -> Bool {
  word.cut(',') is (x, some(y))
    and spells(x, Quantity.units(point.x))
    and spells(y, Quantity.units(point.y))
}

pub fn read_point(word: Str) -> Point {
  claim if succeeds { spells_point(word, result) }

  (x, some(y)) = word.cut(',') else fail Problem { message: "expected X,Y, but found \"{word}\"" }
  Point { x: read_signed(x), y: read_signed(y) }
}

pub fn show_length(micrometers: Int) -> Text { show(Quantity.units(micrometers)) }
