// Deals one call: a cabinet, the mistake in it, and the caller's complaint.
import random { Rng }
import ./cabinet { Cabinet, Move }
import ./chance { pick }
import ./design
import ./manual { Manual, StepIndex }
import ./mistakes { Mistake }
import ./names { Names }
import ./parts { Part, Screw }
import ./repair
import ./symptoms

// These limit the effort of a call's repair. Anything shorter would be one turn of the screwdriver,
// and a caller whose repair would take longer never gets through.
const shortest_dealt = 3
pub const longest_dealt = 10

pub type Puzzle {
  pub readonly as_built: Cabinet,
  pub readonly mistake: Mistake,
  pub readonly best_repair: List<Move>,
  pub readonly leftover: Screw,
  pub readonly wobbles: List<Part>,  // the ones that he complains of
  pub readonly names: Names,
}
  // Every piece is on, and exactly one screw is left over.
  claim @as_built.floor.is_empty() and every place in @as_built.places { place.part is not none }
  claim @as_built.saucer == [@leftover]

  // The step to blame is the first one that's wrong.
  claim @mistake.at < @as_built.places.size and not @as_built.matches_step(@mistake.at)
  claim every at in 0..min(@mistake.at, @as_built.places.size) { @as_built.matches_step(at) }

  // He has something to complain of, and it's real.
  claim @wobbles.size > 0 and every part in @wobbles { is_wobbling(@as_built, part) }

spec fn is_wobbling(cabinet: Cabinet, part: Part) -> Bool {
  any at, place in cabinet.places { place.part == part and symptoms.wobbles(cabinet, at) }
}

pub fn deal(edit rng: Rng) -> Puzzle {
  manual = design.invent(edit rng)
  mistake = pick_mistake(edit rng, manual)
  Puzzle(edit rng, manual, mistake)
}

pub fn Puzzle.new(edit rng: Rng, manual: Manual, mistake: Mistake) -> Puzzle {
  proved require mistakes.can_make(manual, mistake)

  as_built = mistakes.build(manual, mistake)
  best_repair = repair.shortest(as_built)
  wobbles = noticed_wobbles(edit rng, as_built)
  Puzzle {
    as_built,
    mistake,
    best_repair,
    leftover: as_built.saucer[0],
    wobbles,
    names: Names.invent(edit rng, manual),
  }
}

// Picks the kind of mistake first, since some kinds can be made in many more places than others.
fn pick_mistake(edit rng: Rng, manual: Manual) -> Mistake {
  claim mistakes.can_make(manual, result)

  fair = mistakes.possible(manual).filter(mistake => is_fair(manual, mistake))
  prove every mistake in fair { mistakes.can_make(manual, mistake) }
  kind = pick(edit rng, Set.of(fair.map(mistake => mistake.slip.kind())).keys())
  pick(edit rng, fair.filter(mistake => mistake.slip.kind() == kind))
}

pub fn is_fair(manual: Manual, mistake: Mistake) -> Bool {
  proved require mistakes.can_make(manual, mistake)

  not is_in_plain_sight(manual, mistake.at)
    and shortest_dealt
      <= repair.effort(repair.shortest(mistakes.build(manual, mistake)))
      <= longest_dealt
}

// If nothing covers a piece or is fixed to it, the complaint alone would give the mistake away.
fn is_in_plain_sight(manual: Manual, at: StepIndex) -> Bool {
  manual.steps[at].behind.is_empty() and not manual.steps.any(step => step.fixed_to.has(at))
}

// He notices a wobble from each slack joint, on some other piece if he can, but never one that
// would lead the player to a different joint. One joint may give him two wobbles, so their number
// doesn't say how many joints are slack.
fn noticed_wobbles(edit rng: Rng, cabinet: Cabinet) -> List<Part> {
  proved require cabinet.saucer.size > 0
  claim result.size > 0 and every part in result { is_wobbling(cabinet, part) }

  places = List.filled_by(cabinet.places.size, at => StepIndex(at))
  slack = places.filter(at => symptoms.is_slack(cabinet, at))

  // There's a first and a last slack joint, since a screw is left over.
  prove slack.size > 0 by { symptoms.a_leftover_shows(cabinet) }
  var noticed = List<Part>()
  for done, weak in [slack[0], slack[slack.size - 1]] {
    invariant (done == 0 or noticed.size > 0)
      and every part in noticed { is_wobbling(cabinet, part) }

    prove weak < cabinet.places.size and symptoms.lacks_a_screw(cabinet, weak) and slack.has(weak)
    riders = places.filter(at => {
      at != weak and slack.all(joint => symptoms.rides_on(cabinet, at, joint) == (joint == weak))
    })

    at = rng.choice(riders) else weak
    prove symptoms.rests_on(cabinet, at, weak)
    prove symptoms.wobbles(cabinet, at)
    noticed.push_unique(cabinet.part_at(at))
  }

  rng.shuffle(edit noticed)
  noticed
}
