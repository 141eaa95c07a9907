// A job as its member wrote it, before it's checked against the card.
import ./problems { Problem, Refusal }
import ./requests { Request }
import ./statements { Statement }

pub data MaterialLine { line: Int, name: Text }

// `refusals` has the lines that couldn't be read.
pub data Job { material: MaterialLine?, requests: List<Request>, refusals: List<Refusal> }

spec fn MaterialLine.is_written_as(self, statement: Statement) -> Bool {
  @line == statement.line and statement.words == ["material", @name]
}

// Goes on past a faulty line, so that the member sees them all at once.
pub fn read(text: Str) -> Job {
  // No statement is passed over in silence.
  claim result.requests.size + result.refusals.size + (if result.material is none { 0 } else { 1 })
    == statements.split(text).size

  claim every statement in statements.split(text) {
    (any request in result.requests { request.is_written_as(statement) })
      or (result.material is some(named) and named.is_written_as(statement))
      or any refusal in result.refusals { refusal.line == statement.line }
  }

  // Nothing is made up, or taken from another line.
  claim every request in result.requests {
    any statement in statements.split(text) { request.is_written_as(statement) }
  }

  claim if result.material is some(named) {
    any statement in statements.split(text) { named.is_written_as(statement) }
  }

  // No line is requested twice.
  claim every j, later in result.requests {
    every i in 0..j { result.requests[i].line < later.line }
  }

  var job = Job { material: none, requests: [], refusals: [] }
  written = statements.split(text)
  for at, statement in written {
    invariant every request in job.requests { at > 0 and request.line <= written[at - 1].line }
    invariant every j, later in job.requests {
      every i in 0..j { job.requests[i].line < later.line }
    }

    job.add(statement) catch problem { job.refusals.push(problem.at(statement.line)) }
  }

  job
}

fn Job.add(edit self, statement: Statement) {
  match statement.words {
    ["material", name] => {
      if @material is not none { fail Problem { message: "the job already has a material" } }
      @material = MaterialLine { line: statement.line, name }
    }
    ["material", ..] => fail Problem { message: "expected material NAME" }
    else => @requests.push(requests.read(statement))
  }
}
