// What a place line asks for.
import ./geometry { Point }
import ./lengths { read_point, spells_point }
import ./motions { Motion, Turn }
import ./options { is_well_formed, value_in }
import ./problems { Problem }
import ./settings { Quantity, spells }

pub type Count = Int where it >= 1

// `across` copies make a row. `step` has the distances to the next copy and to the next row.
pub data Placement {
  origin: Point,
  copies: Count,
  across: Count,
  step: Point,
  is_mirrored: Bool,
  turn: Turn,
  is_whole: Bool,
}

const option_names: List<Text> = ["copies", "across", "step", "mirror", "turn", "whole"]

// Whether the words ask for just this, with no unknown or repeated option.
pub spec fn Placement.is_written_as(self, words: [Text]) -> Bool {
  list = words.get(1) else ""
  1 <= words.size <= 2
    and spells_point(words[0], @origin)
    and is_well_formed(list, option_names)
    and number_in(list, "copies", 1) == @copies
    and number_in(list, "across", @copies) == @across
    and number_in(list, "turn", 0) == @turn.degrees
    and (value_in(list, "mirror") else "no") == (if @is_mirrored { "yes" } else { "no" })
    and (value_in(list, "whole") else "no") == (if @is_whole { "yes" } else { "no" })
    and if value_in(list, "step") is some(step) { spells_step(step, @step) } else { @copies == 1 }
}

spec fn number_in(list: [u8], name: [u8], default: Int) -> Int? {
  text = value_in(list, name) else return default
  parsed_int(text)
}

spec fn spells_step(text: [u8], step: Point) -> Bool {
  text.cut('x') is (x, some(y))
    and spells(x, Quantity.units(step.x))
    and spells(y, Quantity.units(step.y))
}

// Whether the motion is that of the copy in this row and column, both counted from 0.
pub spec fn Placement.gives(self, motion: Motion, row: Int, column: Int) -> Bool {
  motion.is_mirrored == @is_mirrored
    and motion.turn == @turn
    and motion.x == @origin.x + column * @step.x
    and motion.y == @origin.y + row * @step.y
}

pub fn usage() -> Problem {
  Problem { message: "expected place NAME X,Y, and then any options" }
}

// Reads the words that follow the part's name.
pub fn read(words: [Text]) -> Placement {
  claim if succeeds { result.is_written_as(words) }

  if words.is_empty() or words[0].has('=') { fail usage() }
  if words.size > 2 { fail options.misplaced() }
  origin = read_point(words[0])
  values = options.read(words.get(1) else "", option_names)
  copies = read_count("copies", values) else 1
  across = read_count("across", values) else copies
  is_mirrored = read_yes_or_no("mirror", values)
  turn = read_turn(values.get("turn") else "0")
  is_whole = read_yes_or_no("whole", values)
  step = if values.get("step") is some(text) {
    read_step(text)
  } else if copies == 1 {
    Point { x: 0, y: 0 }
  } else {
    fail Problem { message: "step isn't given, and several copies need it" }
  }

  Placement { origin, copies, across, step, is_mirrored, turn, is_whole }
}

fn read_count(name: Str, values: Map<Text, Text>) -> Count? {
  text = try values.get(name)
  if text.to_int() is some(number) and Count.of(number) is some(count) { return count }
  fail Problem { message: "{name} \"{text}\" isn't a whole number from 1 up" }
}

fn read_step(text: Str) -> Point {
  (x, some(y)) = text.cut('x')
    else fail Problem { message: "expected step=DXxDY, but found \"{text}\"" }

  Point { x: lengths.read_signed(x), y: lengths.read_signed(y) }
}

fn read_yes_or_no(name: Str, values: Map<Text, Text>) -> Bool {
  text = values.get(name) else "no"
  match text {
    "yes" => true
    "no" => false
    else => fail Problem { message: "{name} \"{text}\" isn't yes or no" }
  }
}

fn read_turn(text: Str) -> Turn {
  Turn.all.first_where(turn => text.to_int() == turn.degrees)
    else fail Problem { message: "turn \"{text}\" isn't 0, 90, 180 or 270" }
}

// Copies are counted from 0 here, row by row.
pub fn Placement.motion(self, index: Size) -> Motion {
  claim @gives(result, index / @across, index % @across)

  (row, column) = (index / @across, index % @across)
  Motion {
    is_mirrored: @is_mirrored,
    turn: @turn,
    x: @origin.x + column * @step.x,
    y: @origin.y + row * @step.y,
  }
}
