// Finds a job's parts, each of which runs from a part line to the next `end`.
import ./problems { Problem, Refusal }
import ./statements { Statement }

// What a job's line begins with, unless it's meant for an outline.
pub type Keyword = material | part | end | place

// The part lies between the lines `line` and `end`. Its `outline_lines` include any faulty ones.
pub data Part { line: Int, end: Int, outline_lines: Size }

pub fn Part.holds(self, line: Int) -> Bool { @line < line < @end }

// `inner_lines` has the lines that are within a part, even one whose part line is refused.
// `refusals` has the faulty part and end lines.
pub data Layout {
  parts: Map<Text, Part> = Map(),
  inner_lines: Set<Int> = Set(),
  refusals: List<Refusal> = [],
}

// Whether no end line comes between the two lines.
spec fn has_no_end_line(written: [Statement], above: Int, below: Int) -> Bool {
  every statement in written {
    if above < statement.line < below { not statement.begins_with("end") }
  }
}

pub spec fn is_within_part(line: Int, written: [Statement]) -> Bool {
  any heading in written {
    heading.begins_with("part")
      and heading.line < line
      and has_no_end_line(written, heading.line, line)
  }
}

// Whether the part runs from a part line with this name to the next end.
pub spec fn Part.is_written_in(self, written: [Statement], name: Text) -> Bool {
  @line < @end
    and (any heading in written { heading.line == @line and heading.words == ["part", name] })
    and (any last in written { last.line == @end and last.begins_with("end") })
    and has_no_end_line(written, @line, @end)
}

pub spec fn places(statement: Statement, name: Text) -> Bool {
  statement.words is ["place", placed, ..] and placed == name
}

// Whether the line is in a part that has a place line, or is that part's end.
pub spec fn Layout.has_placed_part_at(self, line: Int, written: [Statement]) -> Bool {
  any name, part in @parts {
    part.line < line <= part.end and any statement in written { places(statement, name) }
  }
}

pub fn keyword_of(statement: Statement) -> Keyword? {
  Keyword.from_name(try statement.words.first())
}

pub fn find(written: [Statement]) -> Layout {
  proved require statements.are_in_order(written)
  claim every name, part in result.parts { part.is_written_in(written, name) }
  claim every statement in written {
    result.inner_lines.has(statement.line) == is_within_part(statement.line, written)
  }

  // No part is forgotten, whether for its name, its end or the lack of a place line.
  claim if result.refusals.is_empty() {
    every line in result.inner_lines { result.has_placed_part_at(line, written) }
  }

  placed = Set.of(written.filter_map(placed_name))
  var layout = Layout {}, is_open = false
  for at, statement in written {
    invariant every name, part in layout.parts { part.is_written_in(written, name) }
    invariant if at < written.size { is_open == is_within_part(written[at].line, written) }
    invariant every line in layout.inner_lines { at > 0 and line <= written[at - 1].line }
    invariant every earlier in written[..at] {
      layout.inner_lines.has(earlier.line) == is_within_part(earlier.line, written)
    }

    invariant if layout.refusals.is_empty() {
      every line in layout.inner_lines { layout.has_placed_part_at(line, written) }
    }

    invariant if layout.refusals.is_empty() and is_open and at < written.size {
      layout.has_placed_part_at(written[at].line, written)
    }

    if is_open { layout.inner_lines.add(statement.line) }
    if keyword_of(statement) == :part {
      layout.begin(statement, written[at + 1..], is_open, placed) catch problem {
        layout.refusals.push(problem.at(statement.line))
      }

      is_open = true
    } else if keyword_of(statement) == :end {
      check_end(statement, is_open) catch problem {
        layout.refusals.push(problem.at(statement.line))
      }

      is_open = false
    }
  }

  layout
}

// A faulty place line counts too, since it gets a refusal of its own.
fn placed_name(statement: Statement) -> Text? {
  if statement.words is ["place", name, ..] { name } else { none }
}

fn Layout.begin(
  edit self,
  heading: Statement,
  below: [Statement],
  is_open: Bool,
  placed: Set<Text>,
) {
  if is_open {
    fail Problem { message: "a part line can't be within a part" }
  }

  [_, name] = heading.words else fail Problem { message: "expected part NAME" }
  if name.has('=') or name.has(',') {
    fail Problem {
      message: "expected the part's name, with no \"=\" or \",\" in it, but found \"{name}\"",
    }
  }

  if @parts.get(name) is some(earlier) {
    fail Problem { message: "there's already a part {name} on line {earlier.line}" }
  }

  end_at = below.find_where(statement => keyword_of(statement) == :end)
    else fail Problem { message: "the part {name} has no end" }

  // It keeps its name despite the faults below, so that they aren't blamed on its place lines too.
  outline_lines = below[..end_at].count(statement => keyword_of(statement) is none)
  @parts[name] = Part { line: heading.line, end: below[end_at].line, outline_lines }
  if outline_lines == 0 { fail Problem { message: "the part {name} has no outlines" } }
  if not placed.has(name) { fail Problem { message: "the part {name} is never placed" } }
}

fn check_end(statement: Statement, is_open: Bool) {
  if not is_open { fail Problem { message: "there's no part to end" } }
  if statement.words.size > 1 { fail Problem { message: "expected nothing after end" } }
}
