// A job as its member wrote it, before it's checked against the card.
import ./geometry { Circle, Point, Radius, max_coordinate }
import ./options
import ./problems { Problem, Refusal }
import ./settings { Choices, Operation, Quantity }
import ./shapes { Shape }
import ./statements { Statement }

pub data MaterialLine { line: Int, name: Text }
pub data Request { line: Int, name: Text, shape: Shape, operation: Operation, choices: Choices }

// `refusals` has the lines that couldn't be read.
pub data Job { material: MaterialLine?, requests: List<Request>, refusals: List<Refusal> }

type ShapeKind = rect | circle | polygon

// Goes on past a faulty line, so that the member sees them all at once.
pub fn read(text: Str) -> Job {
  // No statement is passed over in silence.
  claim result.requests.size + result.refusals.size + (if result.material is none { 0 } else { 1 })
    == statements.split(text).size

  var job = Job { material: none, requests: [], refusals: [] }
  for statement in statements.split(text) {
    job.add(statement) catch problem { job.refusals.push(problem.at(statement.line)) }
  }

  job
}

fn Job.add(edit self, statement: Statement) {
  match statement.words {
    ["material", name] => {
      if @material is not none { fail Problem { message: "the job already has a material" } }
      @material = MaterialLine { line: statement.line, name }
    }
    ["material", ..] => fail Problem { message: "expected material NAME" }
    else => @requests.push(read_request(statement))
  }
}

// An outline's line has its kind of shape, its name, its numbers and then its options.
fn read_request(statement: Statement) -> Request {
  words = statement.words
  kind = ShapeKind.from_name(words[0]) else fail Problem {
    message: "expected material, rect, circle or polygon, but found \"{words[0]}\"",
  }

  last = words.size - 1
  list_at = words.find_where(word => word.contains("=")) else fail usage(kind)
  if list_at < 2 { fail usage(kind) }
  if list_at != last {
    fail Problem {
      message: "the options have to come last, with commas and no spaces between them",
    }
  }

  shape = read_shape(kind, words[2..last])
  values = options.read(words[last], ["op", "power", "speed", "passes"])
  operation = values.get("op")
    else fail Problem { message: "op isn't given, and it has no default" }
  Request {
    line: statement.line,
    name: words[1],
    shape,
    operation: settings.read_operation(operation),
    choices: settings.read_choices(values),
  }
}

fn usage(kind: ShapeKind) -> Problem {
  numbers = match kind {
    :rect => "X,Y X,Y"
    :circle => "X,Y RADIUS"
    :polygon => "X,Y X,Y X,Y ..."
  }

  Problem { message: "expected {kind.name} NAME {numbers} op=OPERATION,..." }
}

fn read_shape(kind: ShapeKind, words: [Text]) -> Shape {
  match kind {
    :rect => {
      [corner, opposite] = words else fail usage(kind)
      Shape.rectangle(read_point(corner), read_point(opposite))
    }
    :circle => {
      [center, size] = words else fail usage(kind)
      radius = Radius.of(read_length(size))
        else fail Problem { message: "the radius has to be above 0" }
      Shape.circle(Circle { center: read_point(center), radius })
    }
    :polygon => Shape.polygon(words.map(word => read_point(word)))
  }
}

fn read_point(word: Str) -> Point {
  (x, some(y)) = word.cut(',') else fail Problem { message: "expected X,Y, but found \"{word}\"" }
  Point { x: read_length(x), y: read_length(y) }
}

// Reads millimeters, and returns micrometers.
fn read_length(text: Str) -> Int {
  if Quantity.read(text) is some(mm) and -max_coordinate <= mm.units <= max_coordinate {
    return mm.units
  }

  limit = max_coordinate / 1000
  fail Problem {
    message: "\"{text}\" isn't a length from -{limit} to {limit} mm, with up to 3 decimals",
  }
}
