// Finds a short route through stops, some of which have to come before others.
import ./geometry { Point, squared_distance }

// `followers` has the indexes of the stops that have to come after this one.
pub data Stop { point: Point, followers: List<Size> }

// Returns the stops' indexes in order. No stop may follow itself, even through others.
pub fn find(origin: Point, stops: [Stop]) -> List<Size> { nearest_first(origin, stops) }

// Always goes to the nearest stop that's waiting for no other. A tie goes to the first in the list.
fn nearest_first(origin: Point, stops: [Stop]) -> List<Size> {
  var waiting_for = List.filled(stops.size, 0)
  for stop in stops {
    for follower in stop.followers { waiting_for[follower] += 1 }
  }

  var ready = List<Size>(), order = List<Size>(), here = origin
  for index, count in waiting_for {
    if count == 0 { ready.push(index) }
  }

  while ready.find_min_by(index => (squared_distance(here, stops[index].point), index))
      is some(at) {
    next = ready.swap_remove(at)
    order.push(next)
    here = stops[next].point
    for follower in stops[next].followers {
      waiting_for[follower] -= 1
      if waiting_for[follower] == 0 { ready.push(follower) }
    }
  }

  order
}
