// A polygon's edges in groups, so that a search can pass over a whole group by its bounds.
import ./geometry { Bounds, Length, Segment }

pub type Stretch { pub readonly edges: List<Segment>, pub readonly bounds: Bounds }
  claim every edge in @edges { @bounds.holds(edge.from) and @bounds.holds(edge.to) }

// Whether the stretches have all of these edges, and no others.
pub spec fn cover(stretches: [Stretch], edges: [Segment]) -> Bool {
  (every edge in edges {
    any stretch in stretches { stretch.edges.has(edge) }
  })
    and every stretch in stretches {
      every edge in stretch.edges { edges.has(edge) }
    }
}

// There are about as many stretches as each has edges, so neither list is long to search.
pub fn split(edges: [Segment]) -> List<Stretch> {
  claim cover(result, edges)

  size = max(edges.size.isqrt(), 1)
  var stretches = List<Stretch>(), start = 0
  while start < edges.size {
    end = min(start + size, edges.size)
    stretches.push(Stretch(edges[start..end]))
    start = end
  }

  stretches
}

fn Stretch.new(edges: [Segment]) -> Stretch {
  require not edges.is_empty()
  claim result.edges == edges

  var bounds = edges[0].bounds()
  for edge in edges { bounds = bounds.including(edge.from).including(edge.to) }
  Stretch { edges, bounds }
}

pub fn Stretch.meets(self, other: Stretch) -> Bool {
  claim result == any edge in @edges {
    any each in other.edges { each.meets(edge) }
  }

  @bounds.overlaps(other.bounds) and @edges.any(edge => other.count_meeting(edge) > 0)
}

// How many of the edges cross or touch the segment.
pub fn Stretch.count_meeting(self, segment: Segment) -> Int {
  claim result == @edges.count(edge => edge.meets(segment))

  if not @bounds.overlaps(segment.bounds()) { return 0 }
  @edges.count(edge => edge.meets(segment))
}

pub fn Stretch.is_near(self, other: Stretch, gap: Length) -> Bool {
  claim result == any edge in @edges {
    any each in other.edges { each.is_near(edge, gap) }
  }

  @bounds.is_near(other.bounds, gap) and @edges.any(edge => other.is_near_segment(edge, gap))
}

fn Stretch.is_near_segment(self, segment: Segment, gap: Length) -> Bool {
  claim result == any edge in @edges { edge.is_near(segment, gap) }

  @bounds.is_near(segment.bounds(), gap) and @edges.any(edge => edge.is_near(segment, gap))
}
