// A job as its member wrote it, before it's checked against the card.
import ./batches { Batch, Placed }
import ./parts { is_within_part, keyword_of }
import ./problems { Problem, Refusal }
import ./requests { Request, has_line }
import ./statements { Statement }

pub data MaterialLine { line: Int, name: Text }

// `requests` has the outlines that are to run, and `drawn` has the parts' outlines as they're
// drawn. `refusals` has the lines that couldn't be read.
pub data Job {
  material: MaterialLine?,
  requests: List<Request>,
  drawn: List<Request>,
  refusals: List<Refusal>,
}

// A job's material and outline lines, each read by itself, whether or not it's within a part.
data Listing { material: MaterialLine?, requests: List<Request>, refusals: List<Refusal> }

spec fn MaterialLine.is_written_as(self, statement: Statement) -> Bool {
  @line == statement.line and statement.words == ["material", @name]
}

fn is_about_parts(statement: Statement) -> Bool {
  claim result == (statement.words.first() is some("part" | "end" | "place"))

  keyword_of(statement) is some(:part | :end | :place)
}

// Goes on past a faulty line, so that the member sees them all at once.
pub fn read(text: Str) -> Job {
  // No outline is left out in silence.
  claim if result.refusals.is_empty() {
    every statement in statements.split(text) {
      statement.words.first() is some("material" | "part" | "end" | "place")
        or has_line(result.requests, statement.line)
    }
  }

  // The job has the text's material and outlines, and those within a part are only drawn.
  claim any read_listing(lines) returned listed {
    lines == statements.split(text)
      and result.material == listed.material
      and result.drawn == listed.requests.filter(request => is_within_part(request.line, lines))
      and listed.refusals.is_prefix_of(result.refusals)
  }

  // What runs is each of the other outlines and each outline of each batch, once.
  claim any read_listing(lines) returned listed {
    any batches.place_all(place_lines, found, copied) returned made {
      place_lines == lines
        and identical(found, parts.find(lines))
        and copied == result.drawn
        and result.refusals == listed.refusals + found.refusals + made.refusals
        and is_permutation(
          result.requests,
          listed.requests.filter(request => not is_within_part(request.line, lines))
            + made.batches.flat_map(batch => batch.outlines),
        )
    }
  }

  written = statements.split(text)
  layout = parts.find(written)
  Listing { material, requests: listed_outlines, refusals: unread } = read_listing(written)
  (drawn, outside_parts) = split_by_parts(listed_outlines, layout.inner_lines, written)
  Placed { batches: made, refusals: unplaced } = batches.place_all(written, layout, drawn)

  // With no refusals, each part has a place line, and each place line has a first copy.
  proof if unread.is_empty() and layout.refusals.is_empty() and unplaced.is_empty() {
    batches.drawn_outlines_are_copied(written, layout, drawn, made)
  }

  refusals = unread + layout.refusals + unplaced
  Job { material, requests: merged(outside_parts, made), drawn, refusals }
}

// Returns the outlines that are within a part, and then the others.
fn split_by_parts(
  take outlines: List<Request>,
  inner_lines: Set<Int>,
  written: [Statement],
) -> (List<Request>, List<Request>) {
  proved require every outline in outlines {
    inner_lines.has(outline.line) == is_within_part(outline.line, written)
  }

  claim result.0 == (old outlines).filter(request => is_within_part(request.line, written))
  claim result.1 == (old outlines).filter(request => not is_within_part(request.line, written))

  within = outlines.filter(outline => inner_lines.has(outline.line))
  outlines.retain(outline => not inner_lines.has(outline.line))
  (within, outlines)
}

// Puts each batch's outlines among those outside parts, at its place line.
fn merged(take outside_parts: List<Request>, take placed: List<Batch>) -> List<Request> {
  claim is_permutation(result, old outside_parts + (old placed).flat_map(batch => batch.outlines))
  claim every line: Int {
    if has_line(old outside_parts, line)
        or any batch in old placed { has_line(batch.outlines, line) } {
      has_line(result, line)
    }
  }

  var to_run = outside_parts
  for at, batch in take placed {
    invariant to_run == old outside_parts + (old placed)[..at].flat_map(each => each.outlines)

    to_run.append(take batch.outlines)
  }

  to_run.sort_by(request => request.standing_line())
  to_run
}

fn read_listing(written: [Statement]) -> Listing {
  proved require statements.are_in_order(written)

  // No statement is passed over in silence.
  claim result.requests.size + result.refusals.size + (if result.material is none { 0 } else { 1 })
    == written.count(statement => not is_about_parts(statement))

  claim every statement in written {
    is_about_parts(statement)
      or (any request in result.requests { request.is_written_as(statement) })
      or (result.material is some(named) and named.is_written_as(statement))
      or any refusal in result.refusals { refusal.line == statement.line }
  }

  // Nothing is made up, or taken from another line.
  claim every request in result.requests {
    any statement in written { request.is_written_as(statement) }
  }

  claim if result.material is some(named) {
    any statement in written { named.is_written_as(statement) }
  }

  // No line is requested twice.
  claim every j, later in result.requests {
    every i in 0..j { result.requests[i].line < later.line }
  }

  var listing = Listing { material: none, requests: [], refusals: [] }
  for at, statement in written {
    invariant every request in listing.requests { at > 0 and request.line <= written[at - 1].line }
    invariant every j, later in listing.requests {
      every i in 0..j { listing.requests[i].line < later.line }
    }

    if is_about_parts(statement) { continue }
    listing.add(statement) catch problem { listing.refusals.push(problem.at(statement.line)) }
  }

  listing
}

fn Listing.add(edit self, statement: Statement) {
  match statement.words {
    ["material", name] => {
      if @material is not none { fail Problem { message: "the job already has a material" } }
      @material = MaterialLine { line: statement.line, name }
    }
    ["material", ..] => fail Problem { message: "expected material NAME" }
    else => @requests.push(requests.read(statement))
  }
}
