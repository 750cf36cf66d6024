import ./helpers/samples { puzzle_for }

// Finds a puzzle in which the caller has all of these names, and returns it with their parts.
fn puzzle_naming(wanted: [Str]) -> (Puzzle, List<Part>) {
  for seed in 0..1000 {
    puzzle = puzzle_for(seed)
    found = wanted.filter_map(
      name => puzzle.names.parts().first_where(part => puzzle.names.piece(part) == name)
    )
    if found.size == wanted.size { return (puzzle, found) }
  }

  panic("no caller has those names")
}

test "each of his names means its own piece, and none of the manual's does" (seed: Int) {
  puzzle = puzzle_for(seed)
  for part in puzzle.names.parts() {
    expect parse("push {puzzle.names.piece(part)}", puzzle) == :say(:push(part))
    expect parse("push the {part.title}", puzzle) is :say(:jargon(_))
  }

  for size in puzzle.names.sizes() {
    expect parse("look at the {puzzle.names.screw(size)} ones", puzzle)
      == :say(:look_at_screws(size))
  }
}

test "requests can be terse or polite" {
  (puzzle, found) = puzzle_naming(["the bent thing"])
  bent = found[0]
  expect parse(each("l bent", "Look at the BENT thing, please.", " describe\tthing "), puzzle)
    == :say(:look(bent))
  expect parse("count the screws in the bent thing", puzzle) == :say(:count(bent))
  expect parse("take the bent thing off", puzzle) == :say(:remove(bent))
  expect parse("put the bent thing back on", puzzle) == :say(:fit(bent, none))
  expect parse(each("fit bent thing at step 3", "f bent 3"), puzzle) == :say(:fit(bent, 2))
  expect parse("turn bent around", puzzle) == :say(:turn(bent))
  expect parse("unscrew bent", puzzle) == :say(:unscrew(bent))
  expect parse("screw bent down", puzzle) == :say(:screw(bent))
  expect parse(each("count", "count screws"), puzzle) == :say(:count_screws)
  expect parse(each("look screw", "look at the leftover screw"), puzzle)
    == :say(:look_at_screws(puzzle.leftover))
  expect parse(each("blame 4", "blame step 4"), puzzle) == :say(:blame(3))
  expect parse("4", puzzle) == :number("4") and numbered_step("4", puzzle) == 3
  expect parse("hang up", puzzle) == :desk(:hang_up)
  expect parse(each("", "  "), puzzle) == :nothing
}

test "a whole name beats a longer one that contains it" {
  (puzzle, found) = puzzle_naming(["the long plank", "the other long plank"])
  expect parse("push long plank", puzzle) == :say(:push(found[0]))
  expect parse("push other plank", puzzle) == :say(:push(found[1]))
  expect parse("push long", puzzle) fails :ambiguous(_)
}

test "what can't be understood says why" {
  puzzle = puzzle_for(0)
  expect parse("dance", puzzle) fails :unknown_verb
  expect parse(each("push", "push leftover", "fit 3"), puzzle) fails :needs_piece
  expect parse("push giraffe", puzzle) fails :unknown_name
  expect parse(
    each("blame", "blame 0", "blame -1", "blame 99", "blame 99999999999999999999"),
    puzzle,
  ) fails :needs_step
  expect numbered_step("99", puzzle) fails :needs_step
}
