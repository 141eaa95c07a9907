import random
import ./geometry { Point }
import ./settings { Choices }
import ./sketches { Sketch }

const tag: Str = embed "../examples/tag.job"

fn complaint(line: Str) -> Text {
  job = read(line)
  expect job.requests.is_empty()
  job.refusals.map(refusal => refusal.message).join("\n")
}

test "a job has a material, and outlines with their own options" {
  job = read(tag)
  expect job.refusals == [] and job.material == MaterialLine { line: 2, name: "plywood-3mm" }
  expect job.requests.map(request => (request.line, request.name, request.operation)) == [
    (4, "tag", :cut),
    (5, "eyelet", :cut),
    (6, "label", :engrave),
    (7, "arrow", :score),
    (8, "washer", :cut),
    (9, "bore", :cut),
  ]
  expect job.requests[0].choices == Choices { power: 80, passes: 2 }
  expect job.requests[1].choices == Choices {}
  expect job.requests[1].shape.start == Point { x: 21_000, y: 30_000 }
}

test "a comment never hides the next line, however the lines end" {
  end = each("\n", "\r\n", "\r")
  job = read("material oak\nrect tag 0,0 50,50 op=cut # the tag{end}circle hole 9,9 3 op=cut\n")
  expect job.requests.map(request => (request.line, request.name)) == [(2, "tag"), (3, "hole")]
}

test "reading goes on past a faulty line" {
  job = read("material oak\nmaterial ash\nmaterial\ncircle a 0,0 1 op=cut\nsquare b")
  expect job.material?.name == "oak" and job.requests.size == 1
  expect job.refusals.map(refusal => refusal.describe()) == [
    "line 2: the job already has a material",
    "line 3: expected material NAME",
    `line 5: expected material, rect, circle, polygon, part, end or place, but found "square"`,
  ]
}

test "no slip in the options leaves a default in force" {
  expect complaint("circle a 0,0 1 op=cut,pases=2")
    == `unknown option "pases" (the options are op, power, speed, passes)`
  expect complaint("circle a 0,0 1 op=score,op=cut") == "op is given more than once"
  expect complaint("circle a 0,0 1 power=50") == "op isn't given, and it has no default"
  expect complaint("circle a 0,0 1 op=cut,power=50,5")
    == `unknown option "5" (the options are op, power, speed, passes)`
  expect complaint("circle a 0,0 1 op=cut;passes=2")
    == `unknown operation "cut;passes=2" (the operations are cut, score, engrave)`
  for list in ["op=cut, passes=2", "op=cut passes=2", "passes=2 op=cut", "op=cut,passes =2"] {
    expect complaint("circle a 0,0 1 {list}")
      == "the options have to come last, with commas and no spaces between them"
  }
}

test "a shape needs its name and all its numbers" {
  for line in ["rect", "rect op=cut", "rect 0,0 5,5 op=cut", "rect a 0,0 5,5"] {
    expect complaint(line) == "expected rect NAME X,Y X,Y op=OPERATION,..."
  }

  expect complaint("circle a 0,0 op=cut") == "expected circle NAME X,Y RADIUS op=OPERATION,..."
  expect complaint("circle a 0,0 0 op=cut") == "the radius has to be above 0"
  expect complaint("rect a 0,0 5 op=cut") == `expected X,Y, but found "5"`
  expect complaint("polygon a op=cut") == "a polygon needs three different corners"
  for x in ["100000.001", "-100000.001", "0.0001", "x"] {
    expect complaint("rect a {x},0 5,5 op=cut")
      == "\"{x}\" isn't a length from -100000 to 100000 mm, with up to 3 decimals"
  }
}

test "a polygon with no name doesn't lose its first corner to the name" {
  expect complaint("polygon 100,100 0,100 0,0 100,0 op=cut")
    == `expected the polygon's name, with no "," in it, but found "100,100"`
}

test "a slip in a line's name or spaces never gives another shape" (seed: u64) {
  var rng = random.new(seed)
  line = Sketch.draw(edit rng).line("part", "op=cut")
  [intended] = read(line).requests else panic("a sketch is a good line")

  // The name is left out, or a space is lost, or becomes something that doesn't part words.
  var slips: List<Text> = [line.replace(" part ", " ")]
  for at, byte in line.bytes {
    if byte != ' ' { continue }
    for gap in ["", "\u{a0}", ",", ":"] { slips.push("{line[..at]}{gap}{line[at + 1..]}") }
  }

  for slip in slips {
    job = read(slip)
    expect job.refusals.size == 1 or job.requests.map(request => request.shape) == [intended.shape]
  }
}

test "a comment ends at Unicode's line separator" {
  job = read("material oak\nrect tag 0,0 50,50 op=cut # the tag\u{2028}circle hole 9,9 3 op=cut\n")
  expect job.requests.map(request => request.name) == ["tag", "hole"]
}

test "a part's outlines are read like any other, but don't run as they're drawn" {
  job = read("part a\ncircle b 0,0 1 op=cut\ncircle c 0,0 0 op=cut\nend\ncircle d 0,0 1 op=cut")
  expect job.drawn.map(request => request.name) == ["b"]
  expect job.requests.map(request => request.name) == ["d"]
  expect job.refusals.map(refusal => refusal.describe())
    == ["line 3: the radius has to be above 0", "line 1: the part a is never placed"]
}
