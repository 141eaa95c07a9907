// Decides whether a job may run.
import ./cards { Bed, Card, Machine, Material }
import ./geometry { Length, Point }
import ./jobs { Job }
import ./lengths { show_length }
import ./problems { Problem, Refusal }
import ./requests { Request, WholeCopy }
import ./settings { Operation, Settings }
import ./shapes { NormalForm, Shape, parts_are_near, parts_meet }

pub data Outline {
  line: Int,
  name: Text,
  shape: Shape,
  operation: Operation,
  settings: Settings,
  whole_copy: WholeCopy?,
}

pub data Approved { material: Text, outlines: List<Outline> }
pub data Refused { refusals: List<Refusal> }

// What's wrong with where the request at this index lies.
data Misfit { at: Size, message: Text }

spec fn Outline.cuts_at(self, point: Point) -> Bool {
  @operation == :cut and @shape.passes_through(point)
}

// Whether the outline is what the member asked for, and is within the card's limits.
spec fn fulfills(outline: Outline, request: Request, material: Material) -> Bool {
  outline.line == request.line
    and outline.name == request.name
    and outline.shape == request.shape
    and outline.operation == request.operation
    and outline.whole_copy == request.whole_copy
    and material.recipes.get(outline.operation) is some(recipe)
    and recipe.allows(outline.settings)
    and recipe.honors(request.choices, outline.settings)
}

spec fn is_allowed(request: Request, material: Material) -> Bool {
  material.recipes.get(request.operation) is some(recipe) and recipe.accepts(request.choices)
}

spec fn stays_on_bed(requests: [Request], limit: Bed?) -> Bool {
  bed = limit else return true
  every request in requests { bed.holds(request.shape.bounds) }
}

spec fn keeps_cuts_apart(requests: [Request], gap: Length?) -> Bool {
  every i in 0..requests.size {
    every j in 0..i { are_apart(requests[i], requests[j], gap) }
  }
}

spec fn are_apart(a: Request, b: Request, gap: Length?) -> Bool {
  if a.operation != :cut or b.operation != :cut { return true }
  not parts_meet(a.shape, b.shape)
    and not (gap is some(least) and parts_are_near(a.shape, b.shape, least))
}

spec fn repeats_no_mark(requests: [Request]) -> Bool {
  every i in 0..requests.size {
    every j in 0..i {
      if requests[i].operation != :cut and requests[i].operation == requests[j].operation {
        requests[i].shape.normal_form() != requests[j].shape.normal_form()
      }
    }
  }
}

// Fails with all of the job's refusals, in the order of its lines.
pub fn approve(card: Card, job: Job) -> Approved {
  claim succeeds
    == (job.refusals.is_empty()
      and not job.requests.is_empty()
      and stays_on_bed(job.requests, card.machine.bed)
      and keeps_cuts_apart(job.requests, card.machine.gap)
      and repeats_no_mark(job.requests)
      and job.material is some(named)
      and card.materials.get(named.name) is some(material)
      and (every request in job.requests { is_allowed(request, material) })
      and every request in job.drawn { is_allowed(request, material) })
  claim if succeeds {
    job.material?.name == result.material
      and card.materials.get(result.material) is some(material)
      and result.outlines.size == job.requests.size
      and every i, outline in result.outlines { fulfills(outline, job.requests[i], material) }
  }

  // No point is cut by two outlines.
  claim if succeeds {
    every i, a in result.outlines {
      every j, b in result.outlines {
        every point: Point {
          if j < i and a.cuts_at(point) { not b.cuts_at(point) }
        }
      }
    }
  }

  // No two cuts come nearer than the gap.
  claim if succeeds and card.machine.gap is some(gap) {
    every i, a in result.outlines {
      every j, b in result.outlines {
        if j < i and a.operation == :cut and b.operation == :cut {
          not a.shape.comes_near(b.shape, gap)
        }
      }
    }
  }

  // No outline leaves the bed.
  claim if succeeds and card.machine.bed is some(bed) {
    every outline in result.outlines {
      every point: Point {
        if outline.shape.passes_through(point) {
          0 <= point.x <= bed.width and 0 <= point.y <= bed.height
        }
      }
    }
  }

  // No mark is made twice.
  claim if succeeds {
    every i, a in result.outlines {
      every j, b in result.outlines {
        if j < i and a.operation != :cut and a.operation == b.operation {
          not a.shape.is_same_as(b.shape)
        }
      }
    }
  }

  // One line's refusals stay in the order that they're added.
  var refusals = job.refusals + misfits(job.requests, card.machine)
  if job.requests.is_empty() and job.refusals.is_empty() {
    refusals.push(Refusal { line: none, message: "the job has no outlines" })
  }

  named = job.material else {
    refusals.push(Refusal { line: none, message: "the job has no material line" })
    fail refused(refusals)
  }

  material = card.materials.get(named.name) else {
    refusals.push(unlisted(card, named.name).at(named.line))
    fail refused(refusals)
  }

  (outlines, beyond_card) = settle_all(job.requests, material)
  refusals.append(beyond_card)
  refusals.append(settle_all(job.drawn, material).1)  // A part may have no copies.
  if not refusals.is_empty() { fail refused(refusals) }
  Approved { material: named.name, outlines }
}

fn refused(refusals: [Refusal]) -> Refused {
  var in_order = refusals.sorted_by(refusal => refusal.line else 0)
  in_order.dedup()  // A fault in a part's settings is found again in each copy.
  Refused { refusals: in_order }
}

fn unlisted(card: Card, name: Str) -> Problem {
  Problem { message: "{name} isn't on the card (it lists {card.materials.keys().join(", ")})" }
}

fn settle_all(requests: [Request], material: Material) -> (List<Outline>, List<Refusal>) {
  claim result.1.is_empty() == every request in requests { is_allowed(request, material) }
  claim if result.1.is_empty() {
    result.0.size == requests.size
      and every i, outline in result.0 { fulfills(outline, requests[i], material) }
  }

  var outlines = List<Outline>(), refusals = List<Refusal>()
  for request in requests {
    outline = settle(request, material) catch problem {
      refusals.push(problem.at(request.line))
      continue
    }

    outlines.push(outline)
  }

  (outlines, refusals)
}

fn settle(request: Request, material: Material) -> Outline {
  claim succeeds == is_allowed(request, material)
  claim if succeeds { fulfills(result, request, material) }

  Request { line, name, shape, operation, choices, whole_copy, .. } = request
  recipe = material.recipes.get(operation)
    else fail Problem { message: "the card doesn't allow op={operation.name} on this material" }

  Outline { line, name, shape, operation, settings: recipe.settle(choices), whole_copy }
}

// The refusals for where outlines lie. A place line gets only its first.
fn misfits(requests: [Request], machine: Machine) -> List<Refusal> {
  claim result.is_empty()
    == (stays_on_bed(requests, machine.bed)
      and keeps_cuts_apart(requests, machine.gap)
      and repeats_no_mark(requests))

  found = find_overhangs(requests, machine.bed)
    + find_close_cuts(requests, machine.gap)
    + find_repeats(requests)

  var refusals = List<Refusal>()
  for misfit in found.sorted_by(each => each.at) {
    request = requests[misfit.at]
    if request.place_line is some(line) and refusals.last()?.line == line { continue }
    refusals.push(Refusal { line: request.standing_line(), message: misfit.message })
  }

  refusals
}

fn find_overhangs(requests: [Request], limit: Bed?) -> List<Misfit> {
  claim result.is_empty() == stays_on_bed(requests, limit)

  bed = limit else return []
  size = "{show_length(bed.width)} x {show_length(bed.height)} mm"
  var found = List<Misfit>()
  for at, request in requests {
    if bed.holds(request.shape.bounds) { continue }
    found.push(Misfit { at, message: "{request.name} goes beyond the bed of {size}" })
  }

  found
}

// Cuts that meet can free a piece that neither one surrounds, or run over each other's piece.
fn cuts_meet(a: Request, b: Request) -> Bool {
  a.operation == :cut and b.operation == :cut and a.shape.meets(b.shape)
}

// The beam also frees scraps between cuts that are nearer than the gap.
fn cuts_are_near(a: Request, b: Request, gap: Length) -> Bool {
  a.operation == :cut and b.operation == :cut and a.shape.is_near(b.shape, gap)
}

// The cuts that meet an earlier one, or come nearer to it than the gap.
fn find_close_cuts(requests: [Request], gap: Length?) -> List<Misfit> {
  claim result.is_empty() == keeps_cuts_apart(requests, gap)

  var found = List<Misfit>()
  for at, request in requests {
    if request.operation != :cut { continue }
    if why_too_close(requests[..at], request, gap) is some(message) {
      found.push(Misfit { at, message })
    }
  }

  found
}

// A cut that it meets is named ahead of one that it only comes near.
fn why_too_close(earlier: [Request], request: Request, gap: Length?) -> Text? {
  claim (result is none) == every other in earlier { are_apart(request, other, gap) }

  least = gap else return describe_first_meeting(earlier, request)

  // Only a cut that's near can cross, so a good job needs just this one search.
  at = try earlier.find_where(other => cuts_are_near(request, other, least))
  describe_first_meeting(earlier[at..], request)
    else describe_pair(request, "is less than {show_length(least)} mm from", earlier[at])
}

fn describe_first_meeting(earlier: [Request], request: Request) -> Text? {
  met = try earlier.first_where(other => cuts_meet(request, other))
  describe_pair(request, "crosses or touches", met)
}

// A mark that's made twice can burn its line with more passes than the card allows.
fn find_repeats(requests: [Request]) -> List<Misfit> {
  claim result.is_empty() == repeats_no_mark(requests)

  var found = List<Misfit>(), earliest = Map<(Operation, NormalForm), Size>()
  for i, request in requests {
    invariant found.is_empty() == repeats_no_mark(requests[..i])
    invariant every j in 0..i {
      requests[j].operation == :cut
        or earliest.has((requests[j].operation, requests[j].shape.normal_form()))
    }

    invariant every key, j in earliest {
      j < i and key.0 == requests[j].operation and key.1 == requests[j].shape.normal_form()
    }

    if request.operation == :cut { continue }
    first = earliest.get_or_insert((request.operation, request.shape.normal_form()), i)
    if first != i {
      found.push(Misfit { at: i, message: describe_pair(request, "repeats", requests[first]) })
    }
  }

  found
}

// Why the later of two outlines that have the same operation is refused.
fn describe_pair(later: Request, fault: Str, earlier: Request) -> Text {
  kind = later.operation.name
  "the {kind} {later.name} {fault} the {kind} {earlier.name} on line {earlier.standing_line()}"
}
