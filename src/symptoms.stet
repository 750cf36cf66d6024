// What the caller finds when he looks, pushes and counts. These functions get only the cabinet, and
// are never told what the mistake was.
import ./cabinet { Cabinet, Move }
import ./manual { StepIndex }
import ./parts { Part, Screw }

pub type Push =
  | firm
  | slack    // Its own joint gives.
  | carried  // Its own joint is tight, but it's fixed to something that wobbles.

// What he counts in a joint that he can see. A blind hole leads nowhere.
pub data Count { screws: List<Screw>, empty_holes: Int, blind_holes: Int }

pub type Joint = covered_by(StepIndex) | open(Count)

pub fn push(cabinet: Cabinet, at: StepIndex) -> Push {
  claim (result is :slack) == lacks_a_screw(cabinet, at)
  claim (result is not :firm) == wobbles(cabinet, at)

  // He's never sent looking for a fault in a cabinet that has none.
  claim if cabinet.is_right() { result is :firm }

  if is_slack(cabinet, at) { return :slack }
  for weak in 0..cabinet.places.size {
    if is_slack(cabinet, weak) and rides_on(cabinet, at, weak) { return :carried }
  }

  :firm
}

pub spec fn wobbles(cabinet: Cabinet, at: Int) -> Bool {
  any weak in 0..cabinet.places.size {
    rests_on(cabinet, at, weak) and lacks_a_screw(cabinet, weak)
  }
}

// A mistake can't hide: while there's a screw in the saucer, some joint is short of one.
pub proof fn a_leftover_shows(cabinet: Cabinet) {
  require cabinet.saucer.size > 0
  claim any weak in 0..cabinet.places.size { lacks_a_screw(cabinet, weak) }

  size = cabinet.saucer[0]
  if every at in 0..cabinet.places.size { not lacks_a_screw(cabinet, at) } {
    uses_enough(cabinet, cabinet.places.size, size)
  }
}

proof fn uses_enough(cabinet: Cabinet, done: Int, size: Screw) {
  require 0 <= done <= cabinet.places.size, every at in 0..done { not lacks_a_screw(cabinet, at) }
  claim cabinet.places[..done].sum(place => place.screws.count(screw => screw == size))
    >= cabinet.manual.steps[..done].sum(step => if step.screw == size { step.holes } else { 0 })

  if done > 0 { uses_enough(cabinet, done - 1, size) }
}

pub spec fn is_affected(cabinet: Cabinet, at: Int, move: Move) -> Bool {
  move.place() is some(moved) and rests_on(cabinet, at, moved)
}

// A move can only start or stop the wobble of a piece that rests on the one that he worked on.
pub proof fn other_wobbles_stay(before: Cabinet, after: Cabinet, move: Move, at: Int) {
  require after.is_after(before, move)
  claim is_affected(after, at, move) or wobbles(after, at) == wobbles(before, at)
}

pub proof fn rests_alike(a: Cabinet, b: Cabinet, at: Int, other: Int) {
  require a.manual == b.manual
  claim rests_on(a, at, other) == rests_on(b, at, other)
  decreases max(at, 0)

  prove every under in 0..at { rests_on(a, under, other) == rests_on(b, under, other) } by {
    rests_alike(a, b, under, other)
  }
}

pub spec fn lacks_a_screw(cabinet: Cabinet, at: Int) -> Bool {
  cabinet.places[at].screws.count(screw => screw == cabinet.manual.steps[at].screw)
    < cabinet.manual.steps[at].holes
}

pub spec fn rests_on(cabinet: Cabinet, at: Int, other: Int) -> Bool {
  decreases max(at, 0)

  if not 0 <= at < cabinet.manual.steps.size { return false }
  at == other or any under in cabinet.manual.steps[at].fixed_to {
    under < at and rests_on(cabinet, under, other)
  }
}

pub fn is_slack(cabinet: Cabinet, at: StepIndex) -> Bool {
  step = cabinet.manual.steps[at]
  cabinet.places[at].screws.count(screw => screw == step.screw) < step.holes
}

// Whether the first piece is the second, or is fixed to it, directly or through other pieces.
pub fn rides_on(cabinet: Cabinet, at: StepIndex, other: StepIndex) -> Bool {
  require at < cabinet.places.size
  claim result == rests_on(cabinet, at, other)

  if at == other { return true }
  for under in cabinet.manual.steps[at].fixed_to {
    if rides_on(cabinet, under, other) { return true }
  }

  false
}

pub fn inspect(cabinet: Cabinet, at: StepIndex) -> Joint {
  claim (result is :covered_by(_)) == cabinet.is_covered(at)
  claim if result is :covered_by(cover) { cabinet.manual.steps[at].behind.has(cover) }
  claim if result is :open(count) { count.screws == cabinet.places[at].screws }

  // Each of the piece's holes has a screw, is empty or is blind.
  claim if result is :open(count) and cabinet.places[at].part is some(part) {
    count.empty_holes >= 0
      and count.blind_holes >= 0
      and count.screws.size + count.empty_holes == cabinet.holes_that_line_up(at)
      and count.screws.size + count.empty_holes + count.blind_holes == cabinet.manual.holes_in(part)
  }

  // With the right piece in place, he finds a spare hole or an odd screw just if the step is wrong.
  claim if result is :open(count) and cabinet.places[at].part == cabinet.manual.steps[at].part {
    cabinet.matches_step(at)
      == (count.empty_holes == 0
        and count.blind_holes == 0
        and count.screws.all(screw => screw == cabinet.manual.steps[at].screw))
  }

  if cabinet.cover(at) is some(cover) { return :covered_by(cover) }
  place = cabinet.places[at]
  holes = if place.part is some(part) { cabinet.manual.step_for(part).holes } else { 0 }
  usable = cabinet.usable_holes(at)
  empty_holes = usable - place.screws.size
  :open(Count { screws: place.screws, empty_holes, blind_holes: holes - usable })
}

// Counts the installed screws of one size that he can see.
pub fn visible_screws(cabinet: Cabinet, size: Screw) -> Int {
  claim result == range_list(0, cabinet.places.size).sum(at => in_view(cabinet, at, size))
  claim never panics

  var total = 0
  for at, place in cabinet.places {
    invariant total == range_list(0, at).sum(done => in_view(cabinet, done, size))
    invariant 0 <= total <= 4 * at

    if cabinet.cover(at) is none { total += place.screws.count(screw => screw == size) }
  }

  total
}

pub spec fn in_view(cabinet: Cabinet, at: Int, size: Screw) -> Int {
  if not 0 <= at < cabinet.places.size or cabinet.is_covered(at) { return 0 }
  cabinet.places[at].screws.count(screw => screw == size)
}
