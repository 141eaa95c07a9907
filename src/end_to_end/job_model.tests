// Draws jobs, and writes each twice: with parts, and with every copy written out by hand. It also
// says what has to run before what, by the geometry of sketches.tests and not the program's.
import random { Rng }
import server/scenarios { CommandResult }
import ../sketches { Sketch, Spot }
import ./helpers { report_on }

pub data ModelOutline { name: Text, sketch: Sketch, options: Text, line: Int }
data ModelPart { name: Text, outlines: List<ModelOutline>, copies: Int = 0 }

// `origins` has, for each line that's written by hand, the line that draws it and the line that
// it counts as. Both jobs begin at line 2.
pub data ModelJob {
  mm: F64,
  lines: List<Text> = [],
  by_hand: List<Text> = [],
  outlines: List<ModelOutline> = [],
  origins: Map<Text, (Int, Int)> = Map(),
}

fn ModelJob.next_line(self) -> Int { @lines.size + 2 }

fn ModelJob.draw_outline(edit self, around: Spot, edit rng: Rng) -> ModelOutline {
  line = @next_line()
  options = ["op=cut", "op=cut,passes=2,speed=7", "op=score,power=9", "op=engrave"][rng.below(4)]
  sketch = Sketch.draw(edit rng).moved(around)
  @lines.push(sketch.line("n{line}", options, @mm))
  ModelOutline { name: "n{line}", sketch, options, line }
}

fn ModelJob.write_out(edit self, outline: ModelOutline, counts_as: Int) {
  @origins["{@by_hand.size + 2}"] = (outline.line, counts_as)
  @by_hand.push(outline.sketch.line(outline.name, outline.options, @mm))
  @outlines.push(outline)
}

fn ModelJob.place(edit self, edit part: ModelPart, origin: Spot, step: Spot, edit rng: Rng) {
  (copies, across) = (1 + rng.below(5), 1 + rng.below(5))
  (is_mirrored, turns) = (rng.below(2) == 0, rng.below(4))
  var items: List<Text> = ["step={step.word(@mm).replace(",", "x")}"]
  if copies > 1 { items.push("copies={copies}") }
  if across < copies { items.push("across={across}") }
  if is_mirrored { items.push("mirror=yes") }
  if turns > 0 { items.push("turn={90 * turns}") }
  rng.shuffle(edit items)
  line = @next_line()
  @lines.push("place {part.name} {origin.word(@mm)} {items.join(",")}")

  var here = origin
  for made in 1..=copies {
    part.copies += 1
    for outline in part.outlines {
      var sketch = if is_mirrored { outline.sketch.mirrored() } else { outline.sketch }
      for _ in 0..turns { sketch = sketch.turned() }
      name = "{part.name}[{part.copies}].{outline.name}"
      @write_out(ModelOutline { ..outline, name, sketch: sketch.moved(here) }, line)
    }

    here = if made % across == 0 {
      Spot { x: origin.x, y: here.y + step.y }
    } else {
      Spot { x: here.x + step.x, y: here.y }
    }
  }
}

// The wider the spread, the likelier the job is to be approved.
pub fn ModelJob.draw(mm: F64, spread: Int, edit rng: Rng) -> ModelJob {
  (zero, middle) = (Spot { x: 0.0, y: 0.0 }, Spot { x: 300.0, y: 300.0 })
  var job = ModelJob { mm }, drawn = List<ModelPart>()
  for name in ["a", "end"] {
    job.lines.push("part {name}")
    outlines = List.filled_by(1 + rng.below(3), _ => job.draw_outline(zero, edit rng))
    drawn.push(ModelPart { name, outlines })
    job.lines.push("end")
    for round in 0..1 + rng.below(2) {
      which = if round == 0 { drawn.size - 1 } else { rng.below(drawn.size) }
      (origin, step) = (middle.nudged(2 * spread, edit rng), zero.nudged(spread, edit rng))
      job.place(edit drawn[which], origin, step, edit rng)
      if rng.below(2) == 0 {
        outline = job.draw_outline(origin.nudged(spread / 4, edit rng), edit rng)
        job.write_out(outline, outline.line)
      }
    }
  }

  job
}

pub fn ModelJob.origin_of(self, line_by_hand: Str) -> (Int, Int) {
  @origins.get(line_by_hand) else panic("every line by hand has an origin")
}

// The refusals of the job by hand, on the lines that they count as, and one for each place line.
pub fn ModelJob.expected_refusals(self, report_by_hand: Str) -> List<Text> {
  var expected = List<Text>(), seen = Set<Int>()
  for refusal in report_by_hand.lines()[1..] {
    var words = refusal.words().map(word => Text(word))
    (drawn_at, line) = @origin_of(words[1].trim_suffix(":"))
    if drawn_at != line and seen.has(line) { continue }
    seen.add(line)
    words[1] = "{line}:"
    last = words.size - 1
    if words[last - 1] == "line" { words[last] = "{@origin_of(words[last]).1}" }
    expected.push(words.join(" "))
  }

  expected
}

// The report on the job, with whole=yes on these place lines.
pub fn ModelJob.report(self, whole_lines: [Int]) -> CommandResult {
  var lines = copy @lines
  for line in whole_lines { lines[line - 2].add(",whole=yes") }
  report_on("", [lines.join("\n")])
}

// An approved job, whose copies and outlines often lie on one another.
pub fn ModelJob.draw_crowded(edit rng: Rng) -> ModelJob {
  (zero, spread) = (Spot { x: 0.0, y: 0.0 }, [4, 15, 40][rng.below(3)])
  var job = ModelJob { mm: 1.0 }
  while job.outlines.size < 20 {
    var larger = copy job, part = ModelPart { name: "p{job.next_line()}", outlines: [] }
    if rng.below(3) == 0 {
      outline = larger.draw_outline(zero.nudged(spread, edit rng), edit rng)
      larger.write_out(outline, outline.line)
    } else {
      larger.lines.push("part {part.name}")
      part.outlines = List.filled_by(1 + rng.below(3), _ => larger.draw_outline(zero, edit rng))
      larger.lines.push("end")
      for _ in 0..1 + rng.below(2) {
        (origin, step) = (zero.nudged(spread, edit rng), zero.nudged(spread, edit rng))
        larger.place(edit part, origin, step, edit rng)
      }
    }

    if larger.report([]).exit_code == 0 { job = larger }
  }

  job
}

// What has to run with no interruption: a whole copy, or else one outline.
pub data ModelTask { whole_line: Int?, outlines: List<ModelOutline> }

// In the order that they're written, so each line's copies are in the order of their numbers.
pub fn ModelJob.tasks(self, whole_lines: [Int]) -> List<ModelTask> {
  var tasks = Map<Text, ModelTask>()
  for at, outline in @outlines {
    line = @origin_of("{at + 2}").1
    whole_line: Int? = if whole_lines.has(line) { line } else { none }
    name = if whole_line is none { outline.name[..] } else { outline.name.cut('.').0 }
    tasks.get_or_insert(name, ModelTask { whole_line, outlines: [] }).outlines.push(outline)
  }

  tasks.values()
}

pub fn ModelOutline.burns(self, piece: ModelOutline) -> Bool {
  piece.options.starts_with("op=cut") and @sketch.burns(piece.sketch, @options == "op=engrave")
}

// Doing a task never holds another up, so it doesn't matter which is taken first.
pub fn has_safe_order(tasks: [ModelTask]) -> Bool {
  for at, task in tasks {
    is_early =
      task.whole_line is not none and tasks[..at].any(other => other.whole_line == task.whole_line)
    others = tasks[..at] + tasks[at + 1..]
    work = others.flat_map(other => other.outlines)
    if not is_early and not work.any(each => task.outlines.any(piece => each.burns(piece))) {
      return has_safe_order(others)
    }
  }

  tasks.is_empty()
}

fn ModelTask.waits_for(self, work: ModelOutline) -> Bool {
  @outlines.any(piece => work.burns(piece))
}

// What's in no whole copy, and has to run before a cut of this one and of no other.
pub fn ModelTask.extra_work(self, tasks: [ModelTask]) -> List<ModelOutline> {
  whole = tasks.filter(task => task.whole_line is not none)
  others = tasks.filter(task => task.whole_line is none).flat_map(task => task.outlines)
  others.filter(work => @waits_for(work) and whole.count(task => task.waits_for(work)) == 1)
}

pub fn ModelOutline.step_in(self, names: [Text]) -> Int {
  names.find(@name) else panic("every outline has a row")
}
