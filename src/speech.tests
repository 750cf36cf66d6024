import random
import ./helpers/samples { back, built_properly, kick, left, puzzle_for, small_manual }
import ./mistakes { Mistake, build, possible }

fn small_names() -> Names {
  var rng = random.new(1)
  Names.invent(edit rng, small_manual())
}

// Everything that he'd say if he were asked to look at or count anything.
fn all_he_sees(cabinet: Cabinet, names: Names) -> List<Text> {
  speaker = Speaker { cabinet, names, answers_given: 0 }
  names.parts().flat_map(part => [speaker.look(part), speaker.count(part)])
}

test "he describes a piece as it really is, and where it really is" {
  names = small_names()
  cabinet = build(small_manual(), Mistake { at: left, slip: :swapped_twins })
  expect Speaker { cabinet, names, answers_given: 0 }.look(:right_side)
    == "{capitalized(names.piece(:right_side))}? It's a great tall bit of wood, with a groove. It's "
      + "standing up on the left, fixed to {names.piece(:base_frame)}. The smooth side is showing."
}

test "a backwards piece shows its rough side, and a hole that misses" {
  names = small_names()
  cabinet = build(small_manual(), Mistake { at: back, slip: :backwards })
  speaker = Speaker { cabinet, names, answers_given: 0 }
  expect speaker.look(:back_panel).contains("The rough side is showing.")
  expect speaker.count(:back_panel)
    == "It's got 1 {names.screw(:short)} one in it. And 1 hole that lines up with nothing."
}

test "a screw that's missing from a covered joint changes nothing that he sees" (seed: Int) {
  puzzle = puzzle_for(seed)
  manual = puzzle.as_built.manual
  proper = all_he_sees(built_properly(manual), puzzle.names)
  for mistake in possible(manual).filter(mistake => mistake.slip == :skipped_screw) {
    is_covered = not manual.steps[mistake.at].behind.is_empty()
    expect (all_he_sees(build(manual, mistake), puzzle.names) == proper) == is_covered
  }
}

test "he never uses the manual's name for a part" (seed: Int) {
  puzzle = puzzle_for(seed)
  for said in all_he_sees(puzzle.as_built, puzzle.names) + [complaint(puzzle)] {
    expect not Part.all.any(part => said.contains(part.title))
  }
}

test "his count leaves out the covered screws" {
  names = small_names()
  cabinet = build(small_manual(), Mistake { at: kick, slip: :skipped_screw })
  said = Speaker { cabinet, names, answers_given: 0 }.count_screws()
  for (count, size) in [(4, Screw.short), (1, :medium), (0, :long)] {
    expect said.contains("{count} {names.screw(size)}")
  }

  expect said.ends_with("In the saucer, I've got 1 {names.screw(:medium)} one.")
}

test "he lists what a piece is fixed to by name, and not in the manual's order" (seed: Int) {
  var rng = random.new(seed)
  names = Names.invent(edit rng, small_manual())
  cabinet = built_properly(small_manual())
  sides = [Text(names.piece(:left_side)), Text(names.piece(:right_side))].sorted()
  expect Speaker { cabinet, names, answers_given: 0 }.look(:back_panel)
    .contains("{sides[0]} and {sides[1]}.")
}
