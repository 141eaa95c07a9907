// Turns a job's outlines into the stops of a route, with one stop for each, at the same index.
import ./approval { Outline }
import ./requests { WholeCopy }
import ./routes { Stop }

// For each outline, `pieces` has the cuts that it has to precede, and `owners` has the whole copy,
// if any, that it's in or is extra work for.
//
// Each whole copy is a group, whose first stop comes before that of its line's next copy. Its extra
// work leads that group. That never loses a safe order, since cuts nest: what has to precede the
// extra work lies on the copy too, and what has to follow it, apart from the copy and more of its
// extra work, lies on no whole copy.
pub fn of(outlines: [Outline], take pieces: List<List<Size>>, owners: [WholeCopy?]) -> List<Stop> {
  var groups = Map<WholeCopy, Size>()  // A group is known by its copy's first outline.
  for i, outline in outlines {
    if outline.whole_copy is some(whole) and not groups.has(whole) { groups[whole] = i }
  }

  var stops = List<Stop>()
  for i, followers in take pieces {
    stops.push(Stop {
      point: outlines[i].shape.start,
      followers,
      group: owners[i].map(whole => groups.get(whole) else panic("every whole copy has a group")),
      is_leading: owners[i] is not none and outlines[i].whole_copy is none,
    })
  }

  for whole, first in groups {
    next = groups.get(WholeCopy { ..whole, number: whole.number + 1 }) else continue
    stops[first].followers.push(next)
  }

  stops
}
