// Makes the copies that a job's place lines ask for.
import ./parts { Layout, Part, keyword_of }
import ./placements { Placement }
import ./problems { Problem, Refusal }
import ./requests { Request }
import ./statements { Statement }

const max_outlines = 10_000  // In all of a job's copies.

// The copies of the place line `line`, which come after `earlier` copies of the same part.
pub data Batch { line: Int, part_name: Text, placement: Placement, earlier: Int }

// `copies` has the batches' outlines, and `refusals` the place lines that made none.
pub data Placed { copies: List<Request> = [], refusals: List<Refusal> = [] }

// How many copies of each part the place lines have made so far, and how many outlines in all.
type Tally { copies: Map<Text, Int> = Map(), outlines: Int = 0 }

// `drawn` has the outlines of all the parts.
pub fn place_all(written: [Statement], layout: Layout, drawn: [Request]) -> Placed {
  var placed = Placed {}, tally = Tally {}
  for statement in written {
    if keyword_of(statement) != :place { continue }
    copies = tally.place(statement, layout, drawn) catch problem {
      placed.refusals.push(problem.at(statement.line))
      continue
    }

    placed.copies.append(copies)
  }

  placed
}

fn Tally.place(edit self, statement: Statement, layout: Layout, drawn: [Request]) -> List<Request> {
  line = statement.line
  if layout.inner_lines.has(line) {
    fail Problem { message: "a place line can't be within a part" }
  }

  [_, part_name, ..] = statement.words else fail placements.usage()
  part = part_above(line, part_name, layout)
  placement = placements.read(statement.words[2..])
  if placement.copies > max_outlines
      or @outlines + placement.copies * part.outline_lines > max_outlines {
    fail Problem { message: "the job's copies would have more than {max_outlines} outlines" }
  }

  batch = Batch { line, part_name, placement, earlier: @copies.get(part_name) else 0 }
  copies = batch.copies_of(drawn.filter(outline => part.holds(outline.line)))
  @copies[part_name] = batch.earlier + placement.copies
  @outlines += placement.copies * part.outline_lines
  copies
}

fn part_above(line: Int, name: Str, layout: Layout) -> Part {
  if layout.parts.get(name) is some(part) and part.end < line { return part }
  fail Problem { message: "there's no part {name} above this line" }
}

// Copy by copy, each in the part's order.
fn Batch.copies_of(self, outlines: [Request]) -> List<Request> {
  List.filled_by(
    @placement.copies * outlines.size,
    at => @copy_of(outlines[at % outlines.size], at / outlines.size),
  )
}

fn Batch.copy_of(self, outline: Request, index: Size) -> Request {
  Request {
    ..outline,
    name: "{@part_name}[{@earlier + index + 1}].{outline.name}",
    shape: outline.shape.moved(@placement.motion(index)),
    place_line: @line,
  }
}
