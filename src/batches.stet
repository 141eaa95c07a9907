// Makes the copies that a job's place lines ask for.
import ./parts { Layout, Part, keyword_of }
import ./placements { Placement }
import ./problems { Problem, Refusal }
import ./requests { Request }
import ./statements { Statement }

// The copies of the place line `line`, which come after `earlier` copies of the same part.
pub data Batch { line: Int, part_name: Text, placement: Placement, earlier: Int }

// `copies` has the batches' outlines, and `refusals` the place lines that made none.
pub data Placed { copies: List<Request> = [], refusals: List<Refusal> = [] }

// How many copies of each part the place lines have made so far.
type Tally { copies: Map<Text, Int> = Map() }

// `drawn` has the outlines of all the parts.
pub fn place_all(written: [Statement], layout: Layout, drawn: [Request]) -> Placed {
  var placed = Placed {}, tally = Tally {}
  for statement in written {
    if keyword_of(statement) != :place { continue }
    copies = tally.place(statement, layout, drawn) catch problem {
      placed.refusals.push(problem.at(statement.line))
      continue
    }

    placed.copies.append(copies)
  }

  placed
}

fn Tally.place(edit self, statement: Statement, layout: Layout, drawn: [Request]) -> List<Request> {
  line = statement.line
  if layout.inner_lines.has(line) {
    fail Problem { message: "a place line can't be within a part" }
  }

  [_, part_name, ..] = statement.words else fail placements.usage()
  part = part_above(line, part_name, layout)
  placement = placements.read(statement.words[2..])
  batch = Batch { line, part_name, placement, earlier: @copies.get(part_name) else 0 }
  copies = batch.copies_of(drawn.filter(outline => part.holds(outline.line)))
  @copies[part_name] = batch.earlier + 1
  copies
}

fn part_above(line: Int, name: Str, layout: Layout) -> Part {
  if layout.parts.get(name) is some(part) and part.end < line { return part }
  fail Problem { message: "there's no part {name} above this line" }
}

fn Batch.copies_of(self, outlines: [Request]) -> List<Request> {
  outlines.map(outline => Request {
    ..outline,
    name: "{@part_name}[{@earlier + 1}].{outline.name}",
    shape: outline.shape.moved(@placement.motion()),
    place_line: @line,
  })
}
