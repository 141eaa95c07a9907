import random

const origin = Point { x: 0, y: 0 }

fn travel(stops: [Stop], order: [Size]) -> F64 {
  var here = origin, total = 0.0
  for index in order {
    total += F64(stops[index].point.x - here.x).hypot(F64(stops[index].point.y - here.y))
    here = stops[index].point
  }

  total
}

// Whether the route never comes back to a group that it has left, or to a group's leading stops.
fn keeps_groups(stops: [Stop], order: [Size]) -> Bool {
  for at in 1..order.size {
    (stop, previous) = (stops[order[at]], stops[order[at - 1]])
    if stop.is_leading and previous.group == stop.group and not previous.is_leading { return false }
  }

  var visited = order.map(index => stops[index].group)
  visited.dedup()
  visited.all(group => group is none or visited.count(each => each == group) == 1)
}

fn expect_valid(stops: [Stop], order: [Size]) {
  expect order.sorted() == List.filled_by(stops.size, i => Size(i)) and keeps_groups(stops, order)
  for at, index in order {
    expect stops[index].followers.all(follower => order[at + 1..].has(follower))
  }
}

// Tries every allowed way to finish the route.
fn least_travel(stops: [Stop], done: [Size]) -> F64 {
  if not keeps_groups(stops, done) { return F64.infinity() }
  if done.size == stops.size { return travel(stops, done) }
  var best = F64.infinity()
  for next in 0..stops.size {
    is_waiting = any i in 0..stops.size { not done.has(i) and stops[i].followers.has(next) }
    if not done.has(next) and not is_waiting {
      best = min(best, least_travel(stops, done + [next]))
    }
  }

  best
}

// No route is worse than nearest first, and together they're within 1% of the shortest.
fn expect_near_shortest(draw_stops: fn(u64) -> List<Stop>) {
  var found = 0.0, shortest = 0.0
  for seed in 0..100 {
    stops = draw_stops(u64(seed))
    length = travel(stops, find(origin, stops))
    expect length <= travel(stops, nearest_first(origin, stops))
    found += length
    shortest += least_travel(stops, [])
  }

  expect shortest <= found <= shortest * 1.01
}

// About half of the stops have a follower, which is later in the list, so there's no cycle.
fn scattered(count: Size, seed: u64, width: Size) -> List<Stop> {
  var rng = random.new(seed), stops = List<Stop>()
  for index in 0..count {
    var followers = List<Size>()
    follower = index + 1 + rng.below(count)
    if follower < count { followers.push(follower) }
    stops.push(Stop { point: Point { x: rng.below(width), y: rng.below(width) }, followers })
  }

  stops
}

test "the route doesn't come back for a stop that it passed over" {
  stops = [1000, 2000, 9000, -1500].map(x => Stop { point: Point { x, y: 0 }, followers: [] })
  expect nearest_first(origin, stops) == [0, 1, 3, 2]
  expect find(origin, stops) == [3, 0, 1, 2]
  expect find(origin, []) == []
}

// In the narrow field, many stops are on the same point.
test "a route has each stop once, before its followers" (count: u8, seed: u64, is_narrow: Bool) {
  stops = scattered(count % 60, seed, if is_narrow { 3 } else { 500_000 })
  expect_valid(stops, find(origin, stops))
}

test "small routes are within 1% of the shortest on average, and never worse than nearest first" {
  expect_near_shortest(seed => scattered(7, seed, 500_000))
}

test "a large route is a tenth shorter than nearest first" {
  stops = scattered(500, 1, 500_000)
  expect travel(stops, find(origin, stops)) < 0.9 * travel(stops, nearest_first(origin, stops))
}

// Groups most of the stops. Each group is a stretch of the list, so there's still no cycle.
fn grouped(take stops: List<Stop>, seed: u64) -> List<Stop> {
  var rng = random.new(~seed), group: Size? = 0
  for index in 0..stops.size {
    if rng.below(3) == 0 {
      group = if rng.below(3) == 0 { none } else { index }
    }

    stops[index].group = group
  }

  stops
}

test "a group isn't begun until it can be finished, and isn't left for a nearer stop" {
  stops = [
    Stop { point: Point { x: 1, y: 0 }, followers: [], group: 0 },
    Stop { point: Point { x: 90, y: 0 }, followers: [], group: 0 },
    Stop { point: Point { x: 3, y: 0 }, followers: [1] },
    Stop { point: Point { x: 9, y: 0 }, followers: [] },
  ]

  expect nearest_first(origin, stops) == [2, 0, 1, 3]
  expect find(origin, stops)[2..] == [0, 1]
}

test "a route keeps each group together, and each stop before its followers" (
  count: u8,
  seed: u64,
  is_narrow: Bool,
) {
  stops = grouped(scattered(count % 60, seed, if is_narrow { 3 } else { 500_000 }), seed)
  expect_valid(stops, find(origin, stops))
}

test "small routes with groups are within 1% of the shortest on average" {
  expect_near_shortest(seed => grouped(scattered(7, seed, 500_000), seed))
}

// Makes the first few stops of each group lead it, and has its last stop follow them.
fn with_leaders(take stops: List<Stop>, seed: u64) -> List<Stop> {
  var rng = random.new(seed +% 1)
  for group in 0..stops.size {
    last = stops.find_last_where(stop => stop.group == group) else continue
    for edit stop in stops[group..group + rng.below(last - group + 1)] {
      stop.is_leading = true
      stop.followers.push_unique(last)
    }
  }

  stops
}

test "a group's leading stops come first, though another of its stops is on the way" {
  stops = [
    Stop { point: Point { x: 1, y: 0 }, followers: [3], group: 0, is_leading: true },
    Stop { point: Point { x: 9, y: 0 }, followers: [3], group: 0, is_leading: true },
    Stop { point: Point { x: 5, y: 0 }, followers: [3], group: 0 },
    Stop { point: Point { x: 20, y: 0 }, followers: [], group: 0 },
  ]

  expect nearest_first(origin, stops) == [0, 1, 2, 3] and find(origin, stops) == [0, 1, 2, 3]
}

test "a route keeps each group's leading stops together, at its start" (
  count: u8,
  seed: u64,
  is_narrow: Bool,
) {
  plain = scattered(count % 60, seed, if is_narrow { 3 } else { 500_000 })
  stops = with_leaders(grouped(plain, seed), seed)
  expect_valid(stops, find(origin, stops))
}

test "small routes with leading stops are within 1% of the shortest on average" {
  expect_near_shortest(seed => with_leaders(grouped(scattered(7, seed, 500_000), seed), seed))
}

test "the route within a group is shortened, though other groups' stops are nearer" {
  var stops = scattered(1500, 1, 500_000)
  for index in 0..stops.size {
    stops[index] = Stop { point: stops[index].point, followers: [], group: index / 50 * 50 }
  }

  expect travel(stops, find(origin, stops)) < 0.9 * travel(stops, nearest_first(origin, stops))
}

test "the route among groups is shortened, though each stop's nearest are all in its own" {
  var stops = scattered(100, 1, 500_000).flat_map(center => List.filled_by(15, i => {
    Stop { point: Point { ..center.point, x: center.point.x + i }, followers: [] }
  }))

  for index in 0..stops.size { stops[index].group = index / 15 * 15 }
  expect travel(stops, find(origin, stops)) < 0.9 * travel(stops, nearest_first(origin, stops))
}

// The route that's found with no plain passes, as a large one soon is.
fn thorough_route(stops: [Stop]) -> List<Size> {
  var tour = Tour(origin, stops, nearest_first(origin, stops))
  tour.shorten(0)
  copy tour.order[1..]
}

test "thorough passes keep every rule, and leave nothing for a plain pass to change" (
  count: u8,
  seed: u64,
  is_narrow: Bool,
  has_groups: Bool,
) {
  plain = scattered(count % 60, seed, if is_narrow { 3 } else { 500_000 })
  stops = if has_groups { with_leaders(grouped(plain, seed), seed) } else { plain }
  order = thorough_route(stops)
  expect_valid(stops, order)

  var tour = Tour(origin, stops, order)
  expect not tour.make_pass(:forward, tour.neighbors())
}

// Members rerun their jobs, so tidying the search mustn't change an order, even to one as short.
test "each kind of pass finds the route that it always has" {
  (has_groups, plain_passes, checksum) = each(
    (false, 100, 17_794_620),
    (false, 1, 17_785_353),
    (true, 100, 18_778_456),
    (true, 1, 18_780_837),
  )

  plain = scattered(400, 1, 500_000)
  stops = if has_groups { with_leaders(grouped(plain, 1), 1) } else { plain }
  var tour = Tour(origin, stops, nearest_first(origin, stops))
  tour.shorten(plain_passes)
  expect List.filled_by(tour.order.size, at => at * tour.order[at]).sum() == checksum
}

test "a column of tags has its holes on the way up, and its edges on the way down" {
  stops = List.filled_by(1000, i => if i % 2 == 0 {
    Stop { point: Point { x: 2300, y: i / 2 * 3000 + 1000 }, followers: [i + 1] }
  } else {
    Stop { point: Point { x: 0, y: i / 2 * 3000 }, followers: [] }
  })

  expect travel(stops, find(origin, stops)) < 1.001 * F64(2 * 500 * 3000)
}

test "the nearest points are those that sorting finds, with ties in order" (count: u8, seed: u64) {
  points = scattered(1 + count % 60, seed, 5).map(stop => stop.point)
  wanted = List.filled_by(points.size, i => Size(i)).filter(index => index % 3 > 0)
  for own, from in points {
    in_order = wanted.sorted_by(index => squared_distance(from, points[index]))
    expect nearest(own, points, index => index % 3 > 0) == in_order.first_items(neighbor_count + 1)
  }
}
