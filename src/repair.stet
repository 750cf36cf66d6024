// Finds the shortest repair, by comparing every way of getting at the faults.
import ./cabinet { Cabinet, Move }
import ./manual { StepIndex }

// Calls are dealt by this measure, in which turning a piece in place counts as the three moves that
// it stands for. Any other measure would change what players' call and shift numbers deal.
pub fn effort(moves: [Move]) -> Int {
  moves.sum(move => if move is :turn_in_place(_) { 3 } else { 1 })
}

// The cabinet has to be as the caller left it, with every piece on and at most one mistake.
pub fn shortest(cabinet: Cabinet) -> List<Move> {
  require cabinet.floor.is_empty()

  best_from(cabinet, 0, Set())
}

// Takes these pieces off, mends what's wrong, and puts everything back where it belongs. A
// backwards piece is the only fault, so nothing needs it to stay off, and it's turned in place.
fn plan(cabinet: Cabinet, off: Set<StepIndex>) -> List<Move> {
  steps = cabinet.manual.steps
  var moves = List<Move>()
  for at in reverse 0..steps.size {
    if cabinet.backwards.has(steps[at].part) { continue }
    if off.has(at) {
      moves.push(:remove(at))
    } else if cabinet.places[at].screws.any(screw => screw != steps[at].screw) {
      moves.push(:unscrew(at))
    }
  }

  for at, step in steps {
    if cabinet.backwards.has(step.part) {
      moves.push(:turn_in_place(at))
    } else if off.has(at) {
      moves.push(:fit(step.part, at))
    } else if not cabinet.is_step_right(at) {
      moves.push(:screw(at))
    }
  }

  moves
}

// Decides which pieces come off from this step on, given those in `chosen`. One pass is enough,
// since whatever holds or covers a piece comes later in the manual.
fn best_from(cabinet: Cabinet, at: StepIndex, chosen: Set<StepIndex>) -> List<Move> {
  step = cabinet.manual.steps.get(at) else return plan(cabinet, chosen)
  is_misplaced = cabinet.places[at].part != step.part or cabinet.backwards.has(step.part)
  var off = copy chosen
  if is_misplaced or step.fixed_to.any(under => off.has(under)) { off.add(at) }

  needs_work = off.has(at) or not cabinet.is_step_right(at)
  if not needs_work or step.behind.is_empty() { return best_from(cabinet, at + 1, off) }

  // Taking off the fewest pieces isn't always best, since refitting a faulty one also mends it.
  ways_in = step.behind.map(cover => best_from(cabinet, at + 1, Set.of([cover]).union(off)))
  ways_in.min_by(way => way.size) else panic("there's a way in for each cover")
}
