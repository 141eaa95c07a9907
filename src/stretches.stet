// A polygon's edges, halved again and again, so that a search can pass over a stretch of any length
// by its bounds. A long stretch's bounds take in much else, such as a spiral's other turns.
import ./geometry { Bounds, Circle, Length, Segment }

// A polygon's edges in order, with the bounds to search them by.
pub type Chain { pub readonly edges: List<Segment>, tree: BoundsTree }
  claim @tree.covers(@edges)

// Some of a chain's edges in a row, which it borrows.
pub type Stretch { pub readonly edges: [Segment], tree: read BoundsTree }
  claim @tree.covers(@edges)

// The bounds of a stretch, and unless it's short, those of its halves.
type BoundsTree { bounds: Bounds, body: Body }
type Body = short | halved(BoundsTree, BoundsTree)

spec fn BoundsTree.covers(self, edges: [Segment]) -> Bool {
  (every edge in edges { @bounds.holds(edge.from) and @bounds.holds(edge.to) })
    and if @body is :halved(first, second) {
      first.covers(edges[..edges.size / 2]) and second.covers(edges[edges.size / 2..])
    }
}

pub fn Chain.new(take edges: List<Segment>) -> Chain {
  require not edges.is_empty()
  claim result.edges == old edges

  // Shorter stretches are quicker to search, but a large polygon's would take much more memory.
  tree = BoundsTree(edges, edges.size.isqrt().clamp(4, 16))
  Chain { edges, tree }
}

fn BoundsTree.new(edges: [Segment], short_size: Size) -> BoundsTree {
  require not edges.is_empty(), short_size > 0
  claim result.covers(edges)

  if edges.size > short_size {
    first = BoundsTree(edges[..edges.size / 2], short_size)
    second = BoundsTree(edges[edges.size / 2..], short_size)
    bounds = first.bounds.including(second.bounds.low).including(second.bounds.high)
    return BoundsTree { bounds, body: :halved(first, second) }
  }

  var bounds = edges[0].bounds()
  for edge in edges { bounds = bounds.including(edge.from).including(edge.to) }
  BoundsTree { bounds, body: :short }
}

pub fn Chain.whole(self) -> Stretch { Stretch { edges: @edges, tree: @tree } }

// A short stretch has none.
inline fn Stretch.halves(self) -> (Stretch, Stretch)? {
  :halved(first, second) = @tree.body else return none
  middle = @edges.size / 2
  (
    Stretch { edges: @edges[..middle], tree: first },
    Stretch { edges: @edges[middle..], tree: second },
  )
}

// What a search looks for between two lines. A stray meeting is one between edges that aren't
// joined end to start, as a polygon's neighbors are.
pub type Contact = meeting | stray_meeting | nearness(Length)

pub inline fn Contact.is_between(self, a: Segment, b: Segment) -> Bool {
  match self {
    :meeting => a.meets(b)
    :stray_meeting => a.meets(b) and a.to != b.from and b.to != a.from
    :nearness(gap) => a.is_near(b, gap)
  }
}

// A circle is joined to no edge, so any meeting with one is stray.
pub inline fn Contact.is_with_circle(self, circle: Circle, edge: Segment) -> Bool {
  match self {
    :meeting | :stray_meeting => circle.meets_segment(edge)
    :nearness(gap) => circle.is_near_segment(edge, gap)
  }
}

fn Contact.is_possible(self, a: Bounds, b: Bounds) -> Bool {
  if self is :nearness(gap) { a.is_near(b, gap) } else { a.overlaps(b) }
}

// Whether two of its edges have the contact. No edge is compared with itself.
pub fn Stretch.has_with_itself(self, contact: Contact) -> Bool {
  claim result == any j, edge in @edges {
    any i in 0..j { contact.is_between(@edges[i], edge) }
  }

  (first, second) = @halves() else return any j in 0..@edges.size {
    @edges[..j].any(earlier => contact.is_between(earlier, @edges[j]))
  }

  first.has_with_itself(contact)
    or second.has_with_itself(contact)
    or second.has_with(first, contact)
}

// Whether an edge of each has the contact. Most stretches are ruled out by their bounds, so that
// test is inline, where it costs no call.
pub inline fn Stretch.has_with(self, other: Stretch, contact: Contact) -> Bool {
  claim result == any edge in @edges {
    any each in other.edges { contact.is_between(each, edge) }
  }

  contact.is_possible(@tree.bounds, other.tree.bounds) and @search_for(other, contact)
}

fn Stretch.search_for(self, other: Stretch, contact: Contact) -> Bool {
  claim result == any edge in @edges {
    any each in other.edges { contact.is_between(each, edge) }
  }

  // The larger is taken apart, since its bounds rule out less.
  (larger, smaller) = if @extent() < other.extent() { (other, self) } else { (self, other) }
  (first, second) =
    larger.halves() else return larger.edges.any(edge => smaller.has_with_edge(edge, contact))

  first.has_with(smaller, contact) or second.has_with(smaller, contact)
}

fn Stretch.extent(self) -> Int {
  Bounds { low, high } = @tree.bounds
  high.x - low.x + high.y - low.y
}

inline fn Stretch.has_with_edge(self, other: Segment, contact: Contact) -> Bool {
  claim result == any edge in @edges { contact.is_between(edge, other) }

  contact.is_possible(@tree.bounds, other.bounds()) and @search_for_edge(other, contact)
}

fn Stretch.search_for_edge(self, other: Segment, contact: Contact) -> Bool {
  claim result == any edge in @edges { contact.is_between(edge, other) }

  (first, second) = @halves() else return @edges.any(edge => contact.is_between(edge, other))
  first.has_with_edge(other, contact) or second.has_with_edge(other, contact)
}

// Whether any of its edges has the contact with the circle.
pub fn Stretch.has_with_circle(self, circle: Circle, contact: Contact) -> Bool {
  claim result == any edge in @edges { contact.is_with_circle(circle, edge) }

  if not contact.is_possible(circle.bounds(), @tree.bounds) { return false }
  (first, second) = @halves() else return @edges.any(edge => contact.is_with_circle(circle, edge))
  first.has_with_circle(circle, contact) or second.has_with_circle(circle, contact)
}
