import random
import ./cards
import ./jobs
import ./settings { Operation }
import ./sketches { Sketch }

const shop: Str = embed "../examples/shop.card"

fn outlines_of(lines: [Text]) -> List<Outline> {
  job = jobs.read("material plywood-3mm\n{lines.join("\n")}")
  approval.approve(cards.read(shop), job).outlines
}

fn names_in_order(lines: [Text]) -> Text {
  plan = Plan(outlines_of(lines))
  plan.order.map(index => plan.outlines[index].name).join(" ")
}

test "nested cuts run from the inside out, though the outer ones are nearer" {
  expect names_in_order([
    "rect frame 0,0 100,100 op=cut",
    "rect window 10,10 90,90 op=cut",
    "circle hole 50,50 20 op=cut",
    "circle mark 50,50 5 op=score",
  ]) == "mark hole window frame"
}

test "a mark that's only partly on a piece comes first too" {
  expect names_in_order(["rect piece 0,0 50,50 op=cut", "circle mark 60,25 20 op=score"])
    == "mark piece"
}

test "an engraving covers a piece within it, but a score goes around it" {
  piece = "rect piece 10,10 20,20 op=cut"
  expect names_in_order([piece, "rect around 90,90 0,0 op=engrave"]) == "around piece"
  expect names_in_order([piece, "rect around 90,90 0,0 op=score"]) == "piece around"
}

test "an outline in a notch isn't on the piece" {
  expect names_in_order([
    "circle spare 15,20 2 op=cut",
    "polygon cup 0,0 30,0 30,30 20,30 20,10 10,10 10,30 0,30 op=cut",
  ]) == "cup spare"
}

test "a hole is on its piece at any side of a circle, and near any corner of a polygon" {
  hole = each("-50,-70", "-50,-30", "-70,-50", "-30,-50")
  outlines = outlines_of(["circle disc -50,-50 40 op=cut", "circle hole {hole} 3 op=cut"])
  expect Plan(outlines).order == [1, 0] and not is_safe([0, 1], outlines)

  corners = each("0,0 60,0 30,60", "60,0 30,60 0,0", "30,60 0,0 60,0")
  flag = outlines_of(["polygon flag {corners} op=cut", "circle hole 30,30 3 op=cut"])
  expect Plan(flag).order == [1, 0] and not is_safe([0, 1], flag)
}

test "the largest circle has its hole, even when its center is as far out as it may be" {
  (x, y) = (each(-100_000, 100_000), each(-100_000, 100_000))
  expect names_in_order([
    "circle disc {x},{y} 100000 op=cut",
    "circle hole {x},{y} 99999.999 op=cut",
  ]) == "hole disc"
}

test "the checks reject a wrong order" {
  outlines = outlines_of(["circle outer 0,0 9 op=cut", "circle inner 0,0 1 op=cut"])
  expect is_safe([1, 0], outlines) and not is_safe([0, 1], outlines)
  expect has_each_once([1, 0], 2)
  expect not has_each_once([1, 1], 2) and not has_each_once([1], 2) and not has_each_once([0, 2], 2)
}

test "the check rejects a whole copy that's interrupted or out of turn" {
  (first, second) = (WholeCopy { place_line: 5, number: 1 }, WholeCopy { place_line: 5, number: 2 })
  other = WholeCopy { place_line: 6, number: 1 }
  expect keeps_whole([]) and keeps_whole([none, first, first, none, second, other, other])
  expect not keeps_whole([first, none, first]) and not keeps_whole([first, other, first])
  expect not keeps_whole([second, first]) and not keeps_whole([second, other, none, first])
}

test "other work on a whole copy's piece runs before the copy begins" {
  expect names_in_order([
    "part tag\nrect edge 90,0 0,20 op=cut\ncircle hole 5,5 2 op=cut\nend",
    "place tag 0,0 whole=yes",
    "circle name 50,10 3 op=engrave",
  ]) == "name tag[1].hole tag[1].edge"
}

test "the check rejects extra work that comes after its copy's first step" {
  outlines = outlines_of([
    "part tag\nrect edge 90,0 0,20 op=cut\ncircle hole 5,5 2 op=cut\nend",
    "place tag 0,0 whole=yes",
    "circle name 50,10 3 op=engrave",
  ])

  owners = List.filled(3, outlines[0].whole_copy)
  expect has_extra_work_first([2, 1, 0], outlines, owners)
  expect not has_extra_work_first([1, 2, 0], outlines, owners)
}

test "work that extra work waits for is extra too, unless it's also on another whole copy" {
  expect names_in_order([
    "part tag\nrect edge 0,0 30,20 op=cut\nend",
    "place tag 100,0 copies=2,step=-100x0,whole=yes",
    "circle window 15,10 5 op=cut",
    "circle dot 15,10 1 op=score",
    "rect band 18,9 110,11 op=score",
  ]) == "band tag[1].edge dot window tag[2].edge"
}

type Offset = Int where 0 <= it <= 15
data Patch { x: Offset, y: Offset, width: Offset, height: Offset, operation: Operation }

// The model draws each rectangle on a grid, and shares none of the program's geometry.
fn Patch.area(self) -> List<(Int, Int)> {
  List.filled_by((@width + 2) * (@height + 2), i => (@x + i % (@width + 2), @y + i / (@width + 2)))
}

fn Patch.burned(self) -> Set<(Int, Int)> {
  Set.of(@area().filter(((x, y)) => {
    @operation == :engrave or x == @x or y == @y or x == @x + @width + 1 or y == @y + @height + 1
  }))
}

test "the laser never burns a piece that has come loose" (drawn: [Patch; 10]) {
  var patches = List<Patch>(), lines = List<Text>(), cut = Set<(Int, Int)>()
  for patch in drawn {
    line = "rect r {patch.x},{patch.y} {patch.x + patch.width + 1},{patch.y + patch.height + 1} op={patch.operation.name}"
    if patches.has(patch) or (patch.operation == :cut and cut.has_any(patch.burned())) {
      expect outlines_of(lines + [line]) fails approval.Refused { .. }
      continue
    }

    if patch.operation == :cut { cut.add_all(patch.burned()) }
    patches.push(patch)
    lines.push(line)
  }

  order = Plan(outlines_of(lines)).order
  expect order.sorted() == List.filled_by(patches.size, i => Size(i))
  var loose = Set<(Int, Int)>()
  for index in order {
    expect not loose.has_any(patches[index].burned())
    if patches[index].operation == :cut { loose.extend(patches[index].area()) }
  }
}

// The grid's step in mm, from the smallest that a job can have to nearly the largest.
const scales = [0.001, 1.0, 5000.0]

// This asks about each pair, since a route can be safe by luck.
test "work precedes a cut just when the model says that it burns the piece" (seed: u64) {
  var rng = random.new(seed)
  mm = scales[rng.below(3)]
  drawn = List.filled_by(12, _ => Sketch.draw(edit rng))
  marks = drawn.flat_map(sketch => outlines_of([sketch.line("mark", "op=score", mm)]))
  for i, work in drawn {
    for j, piece in drawn {
      expect marks[i].shape.meets(marks[j].shape) == work.meets(piece)
      expect not must_precede(marks[i], marks[j])
      cut = Outline { ..marks[j], operation: :cut }
      for operation in Operation.all {
        expect must_precede(Outline { ..marks[i], operation }, cut)
          == work.burns(piece, operation == :engrave)
      }
    }
  }
}

test "no loose piece is burned in a job of circles, rectangles and polygons" (seed: u64) {
  var rng = random.new(seed), drawn = List<(Sketch, Operation)>(), lines = List<Text>()
  mm = scales[rng.below(3)]
  for _ in 0..16 {
    sketch = Sketch.draw(edit rng)
    operation = [Operation.cut, :cut, :score, :engrave][rng.below(4)]
    line = sketch.line("part", "op={operation.name}", mm)
    alike = drawn.filter(other => other.1 == operation).map(other => other.0)
    if alike.any(other => if operation == :cut {
      other.meets(sketch)
    } else {
      other.is_same_as(sketch)
    }) {
      expect outlines_of(lines + [line]) fails approval.Refused { .. }
      continue
    }

    drawn.push((sketch, operation))
    lines.push(line)
  }

  order = Plan(outlines_of(lines)).order
  expect order.sorted() == List.filled_by(drawn.size, i => Size(i))
  var loose = List<Sketch>()
  for index in order {
    (sketch, operation) = drawn[index]
    expect not loose.any(piece => sketch.burns(piece, operation == :engrave))
    if operation == :cut { loose.push(sketch) }
  }
}
