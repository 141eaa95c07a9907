// The order in which a job's outlines run. This module finds what has to run before what, has
// routes.stet propose an order, and checks it.
import ./approval { Outline, Refused }
import ./geometry { Point }
import ./requests { WholeCopy }
import ./routes
import ./shapes { parts_meet }
import ./stops
import ./tangles

// Where the head is when a job begins.
pub const home = Point { x: 0, y: 0 }

// `order` has indexes into `outlines`. An outline's passes all run in its one turn.
// `owners` has the whole copy, if any, that each outline is in or is extra work for.
pub type Plan {
  pub readonly outlines: List<Outline>,
  pub readonly order: List<Size>,
  owners: List<WholeCopy?>,
}
  claim runs_each_once(@order, @outlines.size)
  claim spares_loose_pieces(@order, @outlines)

  // Whole copies take turns, counting each one's extra work, which comes before its own steps.
  claim @owners.size == @outlines.size
    and every i, owner in @owners { is_owner(owner, @outlines[i], @outlines) }
  claim takes_copies_in_turn(@order.map(index => @owners[index]))
  claim half_makes_at_most_one(@order.map(index => @owners[index]))
  claim does_extra_work_first(@order, @outlines, @owners)

// It follows that they also take turns without counting extra work, so that needs no check.
pub proof fn own_steps_take_turns(plan: Plan) {
  spec steps = plan.order.map(index => plan.outlines[index].whole_copy)
  claim takes_copies_in_turn(steps)
  claim half_makes_at_most_one(steps)
}

spec fn runs_each_once(order: [Size], count: Int) -> Bool {
  order.size == count
    and (every index in order { index < count })
    and every index in 0..count { order.count(each => each == index) == 1 }
}

// Nothing works on a piece after it has been cut free.
spec fn spares_loose_pieces(order: [Size], outlines: [Outline]) -> Bool {
  every late in 0..order.size {
    every early in 0..late {
      not lands_on_piece(outlines[order[late]], outlines[order[early]])
    }
  }
}

// Whether `piece` is a cut, and `work` meets its line, begins inside it, or fills an area around
// it. This doesn't look at bounds, so that a slip in them can't fool both the order and its check.
spec fn lands_on_piece(work: Outline, piece: Outline) -> Bool {
  piece.operation == :cut
    and (parts_meet(work.shape, piece.shape)
      or piece.shape.surrounds(work.shape.start)
      or (work.operation == :engrave and work.shape.surrounds(piece.shape.start)))
}

spec fn is_owner(owner: WholeCopy?, work: Outline, outlines: [Outline]) -> Bool {
  if work.whole_copy is not none { return owner == work.whole_copy }
  every whole: WholeCopy { (owner == whole) == lands_only_on(whole, work, outlines) }
}

// Whether the work has to run before a cut of this whole copy, and of no other.
spec fn lands_only_on(whole: WholeCopy, work: Outline, outlines: [Outline]) -> Bool {
  (any piece in outlines { piece.whole_copy == whole and lands_on_piece(work, piece) })
    and every piece in outlines {
      if piece.whole_copy is some(other) and lands_on_piece(work, piece) { other == whole }
    }
}

// Once a whole copy has had its first step, none of its extra work is left.
spec fn does_extra_work_first(order: [Size], outlines: [Outline], owners: [WholeCopy?]) -> Bool {
  every late in 0..order.size {
    every early in 0..late {
      if outlines[order[early]].whole_copy is some(begun)
          and outlines[order[late]].whole_copy is none {
        owners[order[late]] != begun
      }
    }
  }
}

// `steps` has the whole copy, if any, that each step of an order works on. No other step comes
// between a copy's own, and one place line's copies come in the order of their numbers.
spec fn takes_copies_in_turn(steps: [WholeCopy?]) -> Bool {
  every late in 0..steps.size {
    every early in 0..late {
      if steps[early] is some(first)
          and steps[late] is some(second)
          and first.place_line == second.place_line {
        first.number < second.number or every between in early..late { steps[between] == second }
      }
    }
  }
}

// Wherever a run is stopped, at most one whole copy is half made.
spec fn half_makes_at_most_one(steps: [WholeCopy?]) -> Bool {
  every done in 0..=steps.size {
    every a: WholeCopy {
      every b: WholeCopy {
        if is_half_made(a, steps, done) and is_half_made(b, steps, done) { a == b }
      }
    }
  }
}

spec fn is_half_made(whole: WholeCopy, steps: [WholeCopy?], done: Int) -> Bool {
  (any at, step in steps { at < done and step == whole })
    and any at, step in steps { at >= done and step == whole }
}

// No two cuts may meet, as in an approved job. Then cuts nest, so there's always a safe order.
// But none may keep the whole copies whole and in turn, and then the job is refused.
pub fn Plan.new(take outlines: List<Outline>) -> Plan {
  claim if succeeds { result.outlines == old outlines }
  claim if fails {
    any outline in old outlines { outline.whole_copy is not none }
  }

  pieces = List.filled_by(outlines.size, i => pieces_under(i, outlines))
  owners = List.filled_by(outlines.size, i => owner_of(i, pieces[i], outlines))
  to_visit = stops.of(outlines, pieces, owners)
  refusals = tangles.refusals(outlines, to_visit)
  if not refusals.is_empty() { fail Refused { refusals } }
  order = routes.find(home, to_visit)
  if not has_each_once(order, outlines.size) or not is_safe(order, outlines) {
    panic("the route isn't safe to run")
  }

  if not keeps_whole(order.map(index => owners[index]))
      or not has_extra_work_first(order, outlines, owners) {
    panic("the route doesn't take the whole copies in turn, each right after its extra work")
  }

  Plan { outlines, order, owners }
}

// Whether `other` is a cut, and any of `work` lands on the piece that it frees.
fn must_precede(work: Outline, other: Outline) -> Bool {
  claim result == lands_on_piece(work, other)

  if other.operation != :cut or not work.shape.bounds.overlaps(other.shape.bounds) { return false }

  // If the lines don't meet, each is wholly on one side of the other, so one point tells which.
  work.shape.meets(other.shape)
    or other.shape.surrounds(work.shape.start)
    or (work.operation == :engrave and work.shape.surrounds(other.shape.start))
}

// Whether the indexes are just those of the other cuts that outline i has to precede.
spec fn are_pieces_under(pieces: [Size], i: Int, outlines: [Outline]) -> Bool {
  0 <= i < outlines.size
    and (every j in pieces {
      j < outlines.size and lands_on_piece(outlines[i], outlines[j])
    })
    and every j, other in outlines {
      if j != i and lands_on_piece(outlines[i], other) { pieces.has(j) }
    }
}

fn pieces_under(i: Size, outlines: [Outline]) -> List<Size> {
  require i < outlines.size
  claim are_pieces_under(result, i, outlines)

  var pieces = List<Size>()
  for j, other in outlines {
    if j != i and must_precede(outlines[i], other) { pieces.push(j) }
  }

  pieces
}

fn owner_of(i: Size, pieces: [Size], outlines: [Outline]) -> WholeCopy? {
  proved require are_pieces_under(pieces, i, outlines)
  claim is_owner(result, outlines[i], outlines)

  if outlines[i].whole_copy is some(whole) { return whole }
  first = try pieces.first_where(j => outlines[j].whole_copy is not none)
  whole = outlines[first].whole_copy
  is_shared =
    pieces.any(j => outlines[j].whole_copy is not none and outlines[j].whole_copy != whole)
  if is_shared { none } else { whole }
}

fn has_each_once(order: [Size], count: Size) -> Bool {
  claim result == runs_each_once(order, count)

  if order.size != count or order.any(index => index >= count) { return false }
  var turns = List.filled(count, 0)
  for at, index in order {
    invariant every other in 0..count { turns[other] == order[..at].count(each => each == other) }

    turns[index] += 1
  }

  turns.all(n => n == 1)
}

fn is_safe(order: [Size], outlines: [Outline]) -> Bool {
  require order.all(index => index < outlines.size)
  claim result == spares_loose_pieces(order, outlines)

  for late in 0..order.size {
    for early in 0..late {
      if must_precede(outlines[order[late]], outlines[order[early]]) { return false }
    }
  }

  true
}

fn has_extra_work_first(order: [Size], outlines: [Outline], owners: [WholeCopy?]) -> Bool {
  require order.all(index => index < outlines.size), owners.size == outlines.size
  claim result == does_extra_work_first(order, outlines, owners)

  var begun = Set<WholeCopy>()
  for at, index in order {
    invariant every whole: WholeCopy {
      begun.has(whole) == any early in 0..at { outlines[order[early]].whole_copy == whole }
    }

    if outlines[index].whole_copy is some(whole) {
      begun.add(whole)
    } else if owners[index] is some(whole) and begun.has(whole) {
      return false
    }
  }

  true
}

fn keeps_whole(steps: [WholeCopy?]) -> Bool {
  claim result == takes_copies_in_turn(steps)
  claim if result { half_makes_at_most_one(steps) }

  var latest = Map<Int, Int>()  // For each place line, the number of the last copy that was begun.
  for at, step in steps {
    // The steps so far are in turn, and `latest` has each line's highest number among them.
    invariant takes_copies_in_turn(steps[..at])
    invariant every early in 0..at {
      if steps[early] is some(begun) {
        latest.get(begun.place_line) is some(number) and begun.number <= number
      }
    }

    invariant every line, number in latest {
      any early in 0..at {
        steps[early] is some(begun) and begun.place_line == line and begun.number == number
      }
    }

    whole = step else continue
    if at > 0 and steps[at - 1] == step { continue }
    if latest.get(whole.place_line) is some(number) and number >= whole.number { return false }
    latest[whole.place_line] = whole.number
  }

  true
}
