// Deals one call: a cabinet, the mistake in it, and the caller's complaint.
import random { Rng }
import ./cabinet { Cabinet, Move }
import ./design { pick }
import ./manual { Manual, StepIndex }
import ./mistakes { Mistake, Slip }
import ./names { Names }
import ./parts { Part, Screw }
import ./repair
import ./symptoms

// Anything shorter would be one turn of the screwdriver.
const shortest_dealt = 3

pub data Puzzle {
  as_built: Cabinet,
  mistake: Mistake,
  best_repair: List<Move>,
  leftover: Screw,
  wobbles: List<Part>,  // the ones that he complains of
  names: Names,
}

pub fn deal(edit rng: Rng) -> Puzzle {
  manual = design.invent(edit rng)
  mistake = pick_mistake(edit rng, manual)
  as_built = mistakes.build(manual, mistake)
  [leftover] = as_built.saucer[..] else panic("a mistake leaves exactly one screw over")
  best_repair = repair.shortest(as_built)
  wobbles = noticed_wobbles(edit rng, as_built)
  Puzzle {
    as_built,
    mistake,
    best_repair,
    leftover,
    wobbles,
    names: Names.invent(edit rng, manual),
  }
}

// Picks the kind of mistake first, since some kinds can be made in many more places than others.
fn pick_mistake(edit rng: Rng, manual: Manual) -> Mistake {
  fair = mistakes.possible(manual).filter(mistake => {
    not is_in_plain_sight(manual, mistake.at)
      and shortest_dealt
        <= repair.shortest(mistakes.build(manual, mistake)).size
        <= repair.longest_dealt
  })

  kind = pick(edit rng, Set.of(fair.map(mistake => kind_of(mistake.slip))).keys())
  pick(edit rng, fair.filter(mistake => kind_of(mistake.slip) == kind))
}

// If nothing covers a piece or is fixed to it, the complaint alone would give the mistake away.
fn is_in_plain_sight(manual: Manual, at: StepIndex) -> Bool {
  manual.steps[at].behind.is_empty() and not manual.steps.any(step => step.fixed_to.has(at))
}

fn kind_of(slip: Slip) -> Slip {
  if slip is :shorter_screw(_) { :shorter_screw(:short) } else { slip }
}

// He notices a wobble from each slack joint, on some other piece if he can, but never one that
// would lead the player to a different joint. One joint may give him two wobbles, so their number
// doesn't say how many joints are slack.
fn noticed_wobbles(edit rng: Rng, cabinet: Cabinet) -> List<Part> {
  places = List.filled_by(cabinet.places.size, at => StepIndex(at))
  slack = places.filter(at => symptoms.is_slack(cabinet, at))
  var noticed = List<Part>()
  for weak in [slack[0], slack[slack.size - 1]] {
    riders = places.filter(at => {
      at != weak and slack.all(joint => symptoms.rides_on(cabinet, at, joint) == (joint == weak))
    })

    at = rng.choice(riders) else weak
    noticed.push_unique(cabinet.places[at].part else panic("he put every piece on"))
  }

  rng.shuffle(edit noticed)
  noticed
}
