import ./call { Call }
import ./helpers/truth { is_hidden, is_loose, is_wobbly, part_at }
import ./manual { Manual }
import ./mistakes { Mistake, Slip }
import ./parts { Screw }

fn settles(number: u32, troubles: [Trouble]) -> Bool { is_settled(Call(number).puzzle, troubles) }

test "a call can be settled with plaster, and not with fright" {
  number: u32 = each(4259, 4260)
  expect settles(number, [:plaster]) and not settles(number, [:fright])
}

test "every call is settled if he'll push anything" (number: u32) {
  expect settles(number, []) and settles(number, [:hurry, :checked])
}

// The rest is a plain model of a settled call, as README.md and NOTES.md define one. It compares
// places and not what he says, and lists the mistakes for itself.

fn every_mistake(manual: Manual) -> List<Mistake> {
  var all = List<Mistake>()
  for at, step in manual.steps {
    later = manual.steps[at + 1..]
    var slips: List<Slip> = [:skipped_screw, :backwards]
    if later.any(other => step.part.twin() == other.part) { slips.push(:swapped_twins) }
    for size in Screw.all[..Int(step.screw)] {
      // Otherwise, he has none of that size left to pick up.
      if later.any(other => other.screw == size) { slips.push(:shorter_screw(size)) }
    }

    all += slips.map(slip => Mistake { at, slip })
  }

  all
}

fn could_pass_for(rival: Cabinet, puzzle: Puzzle, troubles: [Trouble]) -> Bool {
  real = puzzle.as_built
  if rival.saucer != real.saucer or rival.backwards != real.backwards { return false }
  for at, place in real.places {
    part = part_at(real, at)
    if rival.places[at].part != part { return false }
    if puzzle.wobbles.has(part) and not is_wobbly(rival, at) { return false }
    if not is_hidden(real, at) and rival.places[at] != place { return false }

    wont_push = troubles.has(:fright) or (troubles.has(:plaster) and is_hidden(real, at))
    feels_alike =
      is_loose(rival, at) == is_loose(real, at) and is_wobbly(rival, at) == is_wobbly(real, at)
    if not wont_push and not feels_alike { return false }
  }

  true
}

test "a call is settled just when the plain model finds one mistake that fits" {
  puzzle = Call(u32(each(0..300))).puzzle
  manual = puzzle.as_built.manual
  rivals = every_mistake(manual).map(mistake => mistakes.build(manual, mistake))
  for trouble in Trouble.all {
    fitting = rivals.count(rival => could_pass_for(rival, puzzle, [trouble]))
    expect fitting >= 1 and is_settled(puzzle, [trouble]) == (fitting == 1)
  }
}
