// Finds the place lines whose copies can't run whole and in turn without a piece coming loose
// early.
import graph { Graph }
import ./approval { Outline }
import ./problems { Refusal }
import ./requests { WholeCopy }
import ./routes { Stop }

// `stops` has a stop for each outline. If there are no refusals, there's a route through them.
pub fn refusals(outlines: [Outline], stops: [Stop]) -> List<Refusal> {
  if outlines.all(outline => outline.whole_copy is none) { return [] }
  circles = circles_of(stops)
  var found = List<Refusal>(), refused_lines = Set<Int>()
  for i, work in outlines {
    for j in stops[i].followers {
      if circles[i] != circles[j] { continue }
      whole = outlines[j].whole_copy else continue

      // Any circle through a line's copies comes into them from a later copy or from another line.
      if is_in_turn(work, whole) or refused_lines.has(whole.place_line) { continue }
      refused_lines.add(whole.place_line)
      found.push(Refusal { line: whole.place_line, message: reason(work, outlines[j]) })
    }
  }

  found.sorted_by(refusal => refusal.line else 0)
}

// A number for each stop, which it shares with its group, and with any stops that have to come both
// before and after that group.
fn circles_of(stops: [Stop]) -> List<u32> {
  var members = List.filled(stops.size, List<Int>())
  for index, stop in stops {
    if stop.group is some(group) { members[group].push(index) }
  }

  links = Graph.filled_by(stops.size, (edges, index) => {
    for follower in stops[index].followers { edges.add(follower) }
    if stops[index].group is some(group) { edges.add(group) }
    edges.add_all(members[index])
  })

  links.strongly_connected_components().labels
}

// Whether the work is in this copy, or in an earlier one of the same place line.
fn is_in_turn(work: Outline, whole: WholeCopy) -> Bool {
  work.whole_copy is some(own) and own.place_line == whole.place_line and own.number <= whole.number
}

fn reason(work: Outline, piece: Outline) -> Text {
  "whole=yes leaves no safe order, since the {work.operation.name} {work.name}, "
    + "drawn on line {work.line}, has to run before the cut {piece.name}"
}
