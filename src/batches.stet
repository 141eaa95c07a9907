// Makes the copies that a job's place lines ask for.
part proofs/batches

import ./motions { Motion }
import ./parts { Layout, Part, keyword_of }
import ./placements { Placement }
import ./problems { Problem, Refusal }
import ./requests { Request, WholeCopy, has_line }
import ./statements { Statement }

const max_outlines = 10_000  // In all of a job's copies.

// The copies of the place line `line`, which come after `earlier` copies of the same part.
pub data Batch {
  line: Int,
  part_name: Text,
  placement: Placement,
  earlier: Int,
  outlines: List<Request> = [],
}

// `refusals` has the place lines that made no batch.
pub data Placed { batches: List<Batch> = [], refusals: List<Refusal> = [] }

// How many copies of each part the place lines have made so far, and how many outlines in all.
type Tally { copies: Map<Text, Int> = Map(), outlines: Int = 0 }

spec fn Batch.is_written_as(self, statement: Statement) -> Bool {
  @line == statement.line
    and statement.words is ["place", name, ..]
    and name == @part_name
    and @placement.is_written_as(statement.words[2..])
}

// Whether the request is the drawn outline, in the batch's copy with this index from 0.
spec fn Batch.has_as_copy(self, request: Request, drawn: Request, index: Int) -> Bool {
  request.line == drawn.line
    and request.place_line == @line
    and request.name == "{@part_name}[{@earlier + index + 1}].{drawn.name}"
    and (request.whole_copy is not none) == @placement.is_whole
    and (if request.whole_copy is some(whole) {
      whole.place_line == @line and whole.number == @earlier + index + 1
    })
    and request.operation == drawn.operation
    and request.choices == drawn.choices
    and any motion: Motion {
      @placement.gives(motion, index / @placement.across, index % @placement.across)
        and request.shape.is_copy_of(drawn.shape, motion)
    }
}

// Whether the requests are each of these outlines once for each copy, and nothing else.
spec fn Batch.has_as_copies(self, copies: [Request], outlines: [Request]) -> Bool {
  copies.size == @placement.copies * outlines.size and every at, request in copies {
    @has_as_copy(request, outlines[at % outlines.size], at / outlines.size)
  }
}

spec fn Batch.copies_its_part(self, layout: Layout, drawn: [Request]) -> Bool {
  layout.parts.get(@part_name) is some(part)
    and part.end < @line
    and @has_as_copies(@outlines, drawn.filter(outline => part.line < outline.line < part.end))
}

spec fn copy_count(batches: [Batch], name: Text) -> Int {
  batches.sum(batch => if batch.part_name == name { batch.placement.copies } else { 0 })
}

// `drawn` has the outlines of all the parts.
pub fn place_all(written: [Statement], layout: Layout, drawn: [Request]) -> Placed {
  // Each place line makes one batch or is refused.
  claim result.batches.size + result.refusals.size
    == written.count(statement => statement.begins_with("place"))
  claim every statement in written {
    if statement.begins_with("place") {
      (any batch in result.batches { batch.is_written_as(statement) })
        or any refusal in result.refusals { refusal.line == statement.line }
    }
  }

  claim every batch in result.batches {
    batch.copies_its_part(layout, drawn)
      and any statement in written { batch.is_written_as(statement) }
  }

  // Each part's copies are numbered on through its batches, and a refused line uses no numbers.
  claim every at, batch in result.batches {
    batch.earlier == copy_count(result.batches[..at], batch.part_name)
  }

  var placed = Placed {}, tally = Tally {}
  for statement in written {
    invariant every name: Text {
      (tally.copies.get(name) else 0) == copy_count(placed.batches, name)
    }

    if keyword_of(statement) != :place { continue }
    batch = tally.place(statement, layout, drawn) catch problem {
      placed.refusals.push(problem.at(statement.line))
      continue
    }

    placed.batches.push(batch)
  }

  placed
}

fn Tally.place(edit self, statement: Statement, layout: Layout, drawn: [Request]) -> Batch {
  proved require statement.begins_with("place")
  claim if succeeds {
    result.is_written_as(statement) and result.copies_its_part(layout, drawn)
  }

  claim if succeeds {
    result.earlier == ((old @copies).get(result.part_name) else 0)
  }

  claim every name: Text {
    if succeeds and name == result.part_name {
      @copies.get(name) == result.earlier + result.placement.copies
    } else {
      @copies.get(name) == (old @copies).get(name)
    }
  }

  line = statement.line
  if layout.inner_lines.has(line) {
    fail Problem { message: "a place line can't be within a part" }
  }

  [_, part_name, ..] = statement.words else fail placements.usage()
  part = part_above(line, part_name, layout)
  placement = placements.read(statement.words[2..])
  if placement.copies > max_outlines
      or @outlines + placement.copies * part.outline_lines > max_outlines {
    fail Problem { message: "the job's copies would have more than {max_outlines} outlines" }
  }

  var batch = Batch { line, part_name, placement, earlier: @copies.get(part_name) else 0 }
  batch.outlines = batch.copies_of(drawn.filter(outline => part.holds(outline.line)))
  @copies[part_name] = batch.earlier + placement.copies
  @outlines += placement.copies * part.outline_lines
  batch
}

fn part_above(line: Int, name: Str, layout: Layout) -> Part {
  if layout.parts.get(name) is some(part) and part.end < line { return part }
  fail Problem { message: "there's no part {name} above this line" }
}

// Copy by copy, each in the part's order.
fn Batch.copies_of(self, outlines: [Request]) -> List<Request> {
  claim if succeeds { @has_as_copies(result, outlines) }

  List.filled_by(
    @placement.copies * outlines.size,
    at => @copy_of(outlines[at % outlines.size], at / outlines.size),
  )
}

fn Batch.copy_of(self, outline: Request, index: Size) -> Request {
  claim if succeeds { @has_as_copy(result, outline, index) }

  number = @earlier + index + 1
  Request {
    ..outline,
    name: "{@part_name}[{number}].{outline.name}",
    shape: outline.shape.moved(@placement.motion(index)),
    place_line: @line,
    whole_copy: if @placement.is_whole { WholeCopy { place_line: @line, number } } else { none },
  }
}
