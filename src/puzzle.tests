import ./helpers/samples { puzzle_for }

test "the wobbles that he reports are real, and lead to every slack joint" (seed: Int) {
  puzzle = puzzle_for(seed)
  cabinet = puzzle.as_built
  reported = puzzle.wobbles.map(part => cabinet.find(part) else panic("it's on"))
  expect reported.all(at => symptoms.push(cabinet, at) != :firm)
  for weak in 0..cabinet.places.size {
    if symptoms.is_slack(cabinet, weak) {
      expect reported.any(at => symptoms.rides_on(cabinet, at, weak))
    }
  }
}

test "all four kinds of mistake come up often" {
  var counts = Map<mistakes.SlipKind, Int>()
  for seed in 0..200 { counts.increment(puzzle_for(seed).mistake.slip.kind()) }
  expect counts.size == 4 and counts.values().all(count => count >= 30)
}

test "the mistake is in a piece that's covered or held, and takes 3 to 10 moves to mend" (
  seed: Int,
) {
  puzzle = puzzle_for(seed)
  (cabinet, at) = (puzzle.as_built, puzzle.mistake.at)
  expect cabinet.cover(at) is not none or cabinet.holder(at) is not none
  expect 3 <= puzzle.best_repair.size <= 10
}
