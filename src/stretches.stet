// A polygon's edges, halved again and again, so that a search can pass over a stretch of any length
// by its bounds. A long stretch's bounds take in much else, such as a spiral's other turns.
import ./geometry { Bounds, Circle, Length, Point, Segment }

pub type Stretch { body: Body, bounds: Bounds }
  claim every edge in @edges() { @bounds.holds(edge.from) and @bounds.holds(edge.to) }

type Body = short(List<Segment>) | halved(Stretch, Stretch)

pub spec fn Stretch.edges(self) -> List<Segment> {
  match @body {
    :short(edges) => edges
    :halved(first, second) => first.edges() + second.edges()
  }
}

pub fn Stretch.new(edges: [Segment]) -> Stretch {
  claim result.edges() == edges

  // Shorter stretches are quicker to search, but a large polygon's would take much more memory.
  split(edges, edges.size.isqrt().clamp(4, 16))
}

fn split(edges: [Segment], short_size: Size) -> Stretch {
  require short_size > 0
  claim result.edges() == edges

  if edges.size > short_size {
    middle = edges.size / 2
    (first, second) = (split(edges[..middle], short_size), split(edges[middle..], short_size))
    bounds = first.bounds.including(second.bounds.low).including(second.bounds.high)
    return Stretch { body: :halved(first, second), bounds }
  }

  start = edges.first()?.from else Point { x: 0, y: 0 }
  var bounds = Bounds.around(start, start)
  for edge in edges { bounds = bounds.including(edge.from).including(edge.to) }
  Stretch { body: :short(edges), bounds }
}

// What a search looks for between two lines. A stray meeting is one between edges that aren't
// joined end to start, as a polygon's neighbors are.
pub type Contact = meeting | stray_meeting | nearness(Length)

pub inline fn Contact.is_between(self, a: Segment, b: Segment) -> Bool {
  match self {
    :meeting => a.meets(b)
    :stray_meeting => a.meets(b) and a.to != b.from and b.to != a.from
    :nearness(gap) => a.is_near(b, gap)
  }
}

// A circle is joined to no edge, so any meeting with one is stray.
pub inline fn Contact.is_with_circle(self, circle: Circle, edge: Segment) -> Bool {
  match self {
    :meeting | :stray_meeting => circle.meets_segment(edge)
    :nearness(gap) => circle.is_near_segment(edge, gap)
  }
}

fn Contact.is_possible(self, a: Bounds, b: Bounds) -> Bool {
  if self is :nearness(gap) { a.is_near(b, gap) } else { a.overlaps(b) }
}

// Whether two of its edges have the contact. No edge is compared with itself.
pub fn Stretch.has_with_itself(self, contact: Contact) -> Bool {
  claim result == any j, edge in @edges() {
    any i in 0..j { contact.is_between(@edges()[i], edge) }
  }

  match @body {
    :short(edges) => any j in 0..edges.size {
      edges[..j].any(earlier => contact.is_between(earlier, edges[j]))
    }
    :halved(first, second) => first.has_with_itself(contact)
      or second.has_with_itself(contact)
      or second.has_with(first, contact)
  }
}

// Whether an edge of each has the contact.
pub fn Stretch.has_with(self, other: Stretch, contact: Contact) -> Bool {
  claim result == any edge in @edges() {
    any each in other.edges() { contact.is_between(each, edge) }
  }

  if not contact.is_possible(@bounds, other.bounds) { return false }

  // The larger is taken apart, since its bounds rule out less.
  if @extent() < other.extent() { return other.has_with(self, contact) }
  match @body {
    :short(edges) => edges.any(edge => other.has_with_edge(edge, contact))
    :halved(first, second) => first.has_with(other, contact) or second.has_with(other, contact)
  }
}

fn Stretch.extent(self) -> Int {
  @bounds.high.x - @bounds.low.x + @bounds.high.y - @bounds.low.y
}

fn Stretch.has_with_edge(self, other: Segment, contact: Contact) -> Bool {
  claim result == any edge in @edges() { contact.is_between(edge, other) }

  if not contact.is_possible(@bounds, other.bounds()) { return false }
  match @body {
    :short(edges) => edges.any(edge => contact.is_between(edge, other))
    :halved(first, second) =>
      first.has_with_edge(other, contact) or second.has_with_edge(other, contact)
  }
}

// Whether any of its edges has the contact with the circle.
pub fn Stretch.has_with_circle(self, circle: Circle, contact: Contact) -> Bool {
  claim result == any edge in @edges() { contact.is_with_circle(circle, edge) }

  if not contact.is_possible(circle.bounds(), @bounds) { return false }
  match @body {
    :short(edges) => edges.any(edge => contact.is_with_circle(circle, edge))
    :halved(first, second) =>
      first.has_with_circle(circle, contact) or second.has_with_circle(circle, contact)
  }
}
