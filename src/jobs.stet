// A job as its member wrote it, before it's checked against the card.
import ./geometry { Circle, Point, Radius, max_coordinate }
import ./options { is_well_formed, value_in }
import ./problems { Problem, Refusal }
import ./settings { Choices, Operation, Quantity, spells }
import ./shapes { Shape }
import ./statements { Statement }

pub data MaterialLine { line: Int, name: Text }
pub data Request { line: Int, name: Text, shape: Shape, operation: Operation, choices: Choices }

// `refusals` has the lines that couldn't be read.
pub data Job { material: MaterialLine?, requests: List<Request>, refusals: List<Refusal> }

type ShapeKind = rect | circle | polygon

const option_names: List<Text> = ["op", "power", "speed", "passes"]

// Whether the request is what the statement asks for, with no unknown or repeated option.
pub spec fn Request.is_written_as(self, statement: Statement) -> Bool {
  words = statement.words
  list = words.last() else return false
  @line == statement.line
    and words.size >= 3
    and @name == words[1]
    and describes(words[0], words[2..words.size - 1], @shape)
    and is_well_formed(list, option_names)
    and value_in(list, "op") == @operation.name
    and @choices.are_written_in(list)
}

spec fn describes(kind: [u8], numbers: [Text], shape: Shape) -> Bool {
  if kind == "circle" {
    return numbers is [center, radius] and any circle: Circle {
      spells_point(center, circle.center)
        and spells(radius, Quantity.units(circle.radius))
        and shape.is_circle(circle)
    }
  }

  if kind == "rect" {
    return numbers is [first, second] and any a: Point {
      any b: Point {
        spells_point(first, a) and spells_point(second, b) and shape.is_rectangle(a, b)
      }
    }
  }

  kind == "polygon" and any corners: List<Point> {
    shape.joins(corners)
      and corners.size == numbers.size
      and every i, corner in corners { spells_point(numbers[i], corner) }
  }
}

spec fn spells_point(word: [u8], point: Point) -> Bool {
  word.cut(',') is (x, some(y))
    and spells(x, Quantity.units(point.x))
    and spells(y, Quantity.units(point.y))
}

spec fn MaterialLine.is_written_as(self, statement: Statement) -> Bool {
  @line == statement.line and statement.words == ["material", @name]
}

// Goes on past a faulty line, so that the member sees them all at once.
pub fn read(text: Str) -> Job {
  // No statement is passed over in silence.
  claim result.requests.size + result.refusals.size + (if result.material is none { 0 } else { 1 })
    == statements.split(text).size

  claim every statement in statements.split(text) {
    (any request in result.requests { request.is_written_as(statement) })
      or (result.material is some(named) and named.is_written_as(statement))
      or any refusal in result.refusals { refusal.line == statement.line }
  }

  // Nothing is made up, or taken from another line.
  claim every request in result.requests {
    any statement in statements.split(text) { request.is_written_as(statement) }
  }

  claim if result.material is some(named) {
    any statement in statements.split(text) { named.is_written_as(statement) }
  }

  // No line is requested twice.
  claim every j, later in result.requests {
    every i in 0..j { result.requests[i].line < later.line }
  }

  var job = Job { material: none, requests: [], refusals: [] }
  written = statements.split(text)
  for at, statement in written {
    invariant every request in job.requests { at > 0 and request.line <= written[at - 1].line }
    invariant every j, later in job.requests {
      every i in 0..j { job.requests[i].line < later.line }
    }

    job.add(statement) catch problem { job.refusals.push(problem.at(statement.line)) }
  }

  job
}

fn Job.add(edit self, statement: Statement) {
  match statement.words {
    ["material", name] => {
      if @material is not none { fail Problem { message: "the job already has a material" } }
      @material = MaterialLine { line: statement.line, name }
    }
    ["material", ..] => fail Problem { message: "expected material NAME" }
    else => @requests.push(read_request(statement))
  }
}

// An outline's line has its kind of shape, its name, its numbers and then its options.
fn read_request(statement: Statement) -> Request {
  claim if succeeds { result.is_written_as(statement) }

  words = statement.words
  kind = ShapeKind.from_name(words[0]) else fail Problem {
    message: "expected material, rect, circle or polygon, but found \"{words[0]}\"",
  }

  last = words.size - 1
  list_at = words.find_where(word => word.contains("=")) else fail usage(kind)
  if list_at < 2 { fail usage(kind) }
  if list_at != last {
    fail Problem {
      message: "the options have to come last, with commas and no spaces between them",
    }
  }

  // A polygon has any number of corners, so one that's taken for its name wouldn't be missed.
  if kind == :polygon and words[1].has(',') {
    fail Problem {
      message: "expected the polygon's name, with no \",\" in it, but found \"{words[1]}\"",
    }
  }

  shape = read_shape(kind, words[2..last])
  values = options.read(words[last], option_names)
  operation = values.get("op")
    else fail Problem { message: "op isn't given, and it has no default" }
  Request {
    line: statement.line,
    name: words[1],
    shape,
    operation: settings.read_operation(operation),
    choices: settings.read_choices(values),
  }
}

fn usage(kind: ShapeKind) -> Problem {
  numbers = match kind {
    :rect => "X,Y X,Y"
    :circle => "X,Y RADIUS"
    :polygon => "X,Y X,Y X,Y ..."
  }

  Problem { message: "expected {kind.name} NAME {numbers} op=OPERATION,..." }
}

fn read_shape(kind: ShapeKind, words: [Text]) -> Shape {
  claim if succeeds { describes(kind.name, words, result) }

  match kind {
    :rect => {
      [corner, opposite] = words else fail usage(kind)
      Shape.rectangle(read_point(corner), read_point(opposite))
    }
    :circle => {
      [center, size] = words else fail usage(kind)
      radius = Radius.of(read_length(size))
        else fail Problem { message: "the radius has to be above 0" }
      Shape.circle(Circle { center: read_point(center), radius })
    }
    :polygon => Shape.polygon(words.map(word => read_point(word)))
  }
}

fn read_point(word: Str) -> Point {
  claim if succeeds { spells_point(word, result) }

  (x, some(y)) = word.cut(',') else fail Problem { message: "expected X,Y, but found \"{word}\"" }
  Point { x: read_length(x), y: read_length(y) }
}

// Reads millimeters, and returns micrometers.
fn read_length(text: Str) -> Int {
  if Quantity.read(text) is some(mm) and -max_coordinate <= mm.units <= max_coordinate {
    return mm.units
  }

  limit = max_coordinate / 1000
  fail Problem {
    message: "\"{text}\" isn't a length from -{limit} to {limit} mm, with up to 3 decimals",
  }
}
