import ./helpers/samples { kick, left, manual_for, right, small_manual, top }

test "every mistake leaves every piece on, and exactly one screw over" (seed: Int) {
  manual = manual_for(seed)
  for mistake in possible(manual) {
    cabinet = build(manual, mistake)
    expect cabinet.floor.is_empty() and cabinet.saucer.size == 1

    // The step that he gets the blame for is the first one that's wrong.
    expect not cabinet.is_step_right(mistake.at)
    for earlier in 0..mistake.at { expect cabinet.is_step_right(earlier) }
  }
}

test "a skipped screw is the one that's left over" {
  expect build(small_manual(), Mistake { at: kick, slip: :skipped_screw }).saucer == [:medium]
}

test "swapped twins are in each other's places" {
  cabinet = build(small_manual(), Mistake { at: left, slip: :swapped_twins })
  expect cabinet.find(:right_side) == left and cabinet.find(:left_side) == right
}

test "a short screw in the wrong hole is missed later on" {
  cabinet = build(small_manual(), Mistake { at: left, slip: :shorter_screw(:short) })
  expect cabinet.places[left].screws == [:short, :long, :long]
  expect cabinet.places[top].screws == [:short]
  expect cabinet.saucer == [:long]
}
