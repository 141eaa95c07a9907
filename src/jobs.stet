// A job as its member wrote it, before it's checked against the card.
import ./batches
import ./parts { keyword_of }
import ./problems { Problem, Refusal }
import ./requests { Request }
import ./statements { Statement }

pub data MaterialLine { line: Int, name: Text }

// `requests` has the outlines that are to run, and `drawn` has the parts' outlines as they're
// drawn. `refusals` has the lines that couldn't be read.
pub data Job {
  material: MaterialLine?,
  requests: List<Request>,
  drawn: List<Request>,
  refusals: List<Refusal>,
}

// A job's material and outline lines, each read by itself, whether or not it's within a part.
data Listing { material: MaterialLine?, requests: List<Request>, refusals: List<Refusal> }

spec fn MaterialLine.is_written_as(self, statement: Statement) -> Bool {
  @line == statement.line and statement.words == ["material", @name]
}

fn is_about_parts(statement: Statement) -> Bool {
  keyword_of(statement) is some(:part | :end | :place)
}

// Goes on past a faulty line, so that the member sees them all at once.
pub fn read(text: Str) -> Job {
  written = statements.split(text)
  layout = parts.find(written)
  var listing = read_listing(written)
  drawn = listing.requests.filter(request => layout.inner_lines.has(request.line))
  placed = batches.place_all(written, layout, drawn)
  var running = take listing.requests
  running.retain(request => not layout.inner_lines.has(request.line))
  for batch in take placed.batches { running.append(take batch.outlines) }
  running.sort_by(request => request.standing_line())
  Job {
    material: listing.material,
    requests: running,
    drawn,
    refusals: listing.refusals + layout.refusals + placed.refusals,
  }
}

fn read_listing(written: [Statement]) -> Listing {
  proved require statements.are_in_order(written)

  // No statement is passed over in silence.
  claim result.requests.size + result.refusals.size + (if result.material is none { 0 } else { 1 })
    == written.count(statement => not is_about_parts(statement))

  claim every statement in written {
    is_about_parts(statement)
      or (any request in result.requests { request.is_written_as(statement) })
      or (result.material is some(named) and named.is_written_as(statement))
      or any refusal in result.refusals { refusal.line == statement.line }
  }

  // Nothing is made up, or taken from another line.
  claim every request in result.requests {
    any statement in written { request.is_written_as(statement) }
  }

  claim if result.material is some(named) {
    any statement in written { named.is_written_as(statement) }
  }

  // No line is requested twice.
  claim every j, later in result.requests {
    every i in 0..j { result.requests[i].line < later.line }
  }

  var listing = Listing { material: none, requests: [], refusals: [] }
  for at, statement in written {
    invariant every request in listing.requests { at > 0 and request.line <= written[at - 1].line }
    invariant every j, later in listing.requests {
      every i in 0..j { listing.requests[i].line < later.line }
    }

    if is_about_parts(statement) { continue }
    listing.add(statement) catch problem { listing.refusals.push(problem.at(statement.line)) }
  }

  listing
}

fn Listing.add(edit self, statement: Statement) {
  match statement.words {
    ["material", name] => {
      if @material is not none { fail Problem { message: "the job already has a material" } }
      @material = MaterialLine { line: statement.line, name }
    }
    ["material", ..] => fail Problem { message: "expected material NAME" }
    else => @requests.push(requests.read(statement))
  }
}
