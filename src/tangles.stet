// Finds the place lines whose copies can't run whole and in turn without a piece coming loose
// early. A tangle is a set of steps and whole copies that all wait for one another.
import graph { Graph }
import ./approval { Outline }
import ./problems { Refusal }
import ./requests { WholeCopy }
import ./routes { Stop }

// `stops` has a stop for each outline. If there are no refusals, there's a route through them.
pub fn refusals(outlines: [Outline], stops: [Stop]) -> List<Refusal> {
  if outlines.all(outline => outline.whole_copy is none) { return [] }
  tangles = tangle_numbers(stops)
  var found = List<Refusal>(), refused_lines = Set<Int>()
  for i, work in outlines {
    for j in stops[i].followers {
      if tangles[i] != tangles[j] { continue }
      whole = outlines[j].whole_copy else continue

      // In any tangle with a line's copies, one of them waits for a later copy or for another line.
      if is_in_turn(work, whole) or refused_lines.has(whole.place_line) { continue }
      refused_lines.add(whole.place_line)
      found.push(Refusal { line: whole.place_line, message: reason(work, outlines[j]) })
    }
  }

  found.sorted_by(refusal => refusal.line else 0)
}

// A number for each stop, which it shares with the rest of its whole copy, and with any stops that
// have to come both before and after that copy.
fn tangle_numbers(stops: [Stop]) -> List<u32> {
  var members = List.filled(stops.size, List<Int>())
  for index, stop in stops {
    if own_group(stop) is some(group) { members[group].push(index) }
  }

  links = Graph.filled_by(stops.size, (edges, index) => {
    for follower in stops[index].followers { edges.add(follower) }
    if own_group(stops[index]) is some(group) { edges.add(group) }
    edges.add_all(members[index])
  })

  links.strongly_connected_components().labels
}

// The group of the whole copy that the stop is in. Extra work is in none, since running it right
// before its copy is never what leaves no safe order.
fn own_group(stop: Stop) -> Size? {
  if stop.is_leading { none } else { stop.group }
}

// Whether the work is in this copy, or in an earlier one of the same place line.
fn is_in_turn(work: Outline, whole: WholeCopy) -> Bool {
  work.whole_copy is some(own) and own.place_line == whole.place_line and own.number <= whole.number
}

fn reason(work: Outline, piece: Outline) -> Text {
  "whole=yes leaves no safe order, since the {work.operation.name} {work.name}, "
    + "drawn on line {work.line}, has to run before the cut {piece.name}"
}
