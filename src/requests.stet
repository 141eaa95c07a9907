// An outline as its member wrote it, before it's checked against the card.
import ./geometry { Circle, Point, Radius }
import ./lengths { read_point, spells_point }
import ./options { is_well_formed, value_in }
import ./problems { Problem }
import ./settings { Choices, Operation, Quantity, spells }
import ./shapes { Shape }
import ./statements { Statement }

// One of the copies of a place line that says whole=yes. `number` is the one in its name.
pub data WholeCopy { place_line: Int, number: Int }

// `line` is where it's drawn. An outline of a copy also has the line that placed it.
pub data Request {
  line: Int,
  name: Text,
  shape: Shape,
  operation: Operation,
  choices: Choices,
  place_line: Int? = none,
  whole_copy: WholeCopy? = none,
}

// The line that it would be on if the job's copies were written out by hand.
pub fn Request.standing_line(self) -> Int { @place_line else @line }

type ShapeKind = rect | circle | polygon

const option_names: List<Text> = ["op", "power", "speed", "passes"]

// Whether the request is what the statement asks for, with no unknown or repeated option.
pub spec fn Request.is_written_as(self, statement: Statement) -> Bool {
  words = statement.words
  list = words.last() else return false
  @line == statement.line
    and @place_line is none
    and @whole_copy is none
    and words.size >= 3
    and @name == words[1]
    and describes(words[0], words[2..words.size - 1], @shape)
    and is_well_formed(list, option_names)
    and value_in(list, "op") == @operation.name
    and @choices.are_written_in(list)
}

// Whether any of them is the outline that's drawn on this line, or a copy of it.
pub spec fn has_line(requests: [Request], line: Int) -> Bool {
  any request in requests { request.line == line }
}

spec fn describes(kind: [u8], numbers: [Text], shape: Shape) -> Bool {
  if kind == "circle" {
    return numbers is [center, radius] and any circle: Circle {
      spells_point(center, circle.center)
        and spells(radius, Quantity.units(circle.radius))
        and shape.is_circle(circle)
    }
  }

  if kind == "rect" {
    return numbers is [first, second] and any a: Point {
      any b: Point {
        spells_point(first, a) and spells_point(second, b) and shape.is_rectangle(a, b)
      }
    }
  }

  kind == "polygon" and any corners: List<Point> {
    shape.joins(corners)
      and corners.size == numbers.size
      and every i, corner in corners { spells_point(numbers[i], corner) }
  }
}

// An outline's line has its kind of shape, its name, its numbers and then its options.
pub fn read(statement: Statement) -> Request {
  claim if succeeds { result.is_written_as(statement) }

  words = statement.words
  kind = ShapeKind.from_name(words[0]) else fail Problem {
    message: "expected material, rect, circle, polygon, part, end or place, but found \"{words[0]}\"",
  }

  last = words.size - 1
  list_at = words.find_where(word => word.contains("=")) else fail usage(kind)
  if list_at < 2 { fail usage(kind) }
  if list_at != last { fail options.misplaced() }

  // A polygon has any number of corners, so one that's taken for its name wouldn't be missed.
  if kind == :polygon and words[1].has(',') {
    fail Problem {
      message: "expected the polygon's name, with no \",\" in it, but found \"{words[1]}\"",
    }
  }

  shape = read_shape(kind, words[2..last])
  values = options.read(words[last], option_names)
  operation = values.get("op")
    else fail Problem { message: "op isn't given, and it has no default" }
  Request {
    line: statement.line,
    name: words[1],
    shape,
    operation: settings.read_operation(operation),
    choices: settings.read_choices(values),
  }
}

fn usage(kind: ShapeKind) -> Problem {
  numbers = match kind {
    :rect => "X,Y X,Y"
    :circle => "X,Y RADIUS"
    :polygon => "X,Y X,Y X,Y ..."
  }

  Problem { message: "expected {kind.name} NAME {numbers} op=OPERATION,..." }
}

fn read_shape(kind: ShapeKind, words: [Text]) -> Shape {
  claim if succeeds { describes(kind.name, words, result) }

  match kind {
    :rect => {
      [corner, opposite] = words else fail usage(kind)
      Shape.rectangle(read_point(corner), read_point(opposite))
    }
    :circle => {
      [center, size] = words else fail usage(kind)
      radius = Radius.of(lengths.read_signed(size))
        else fail Problem { message: "the radius has to be above 0" }
      Shape.circle(Circle { center: read_point(center), radius })
    }
    :polygon => Shape.polygon(words.map(word => read_point(word)))
  }
}
