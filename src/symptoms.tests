import ./helpers/samples {
  back, base, built_properly, kick, left, manual_for, right, small_manual, top,
}
import ./mistakes { Mistake, build, possible }

fn pushes(cabinet: Cabinet) -> List<Push> {
  List.filled_by(cabinet.places.size, at => push(cabinet, at))
}

test "a wobble travels up through what's fixed to the slack piece, and nowhere else" {
  cabinet = build(small_manual(), Mistake { at: left, slip: :skipped_screw })
  expect pushes(cabinet) == [:firm, :slack, :firm, :carried, :carried, :firm]
}

test "a screw that's too short doesn't hold" {
  cabinet = build(small_manual(), Mistake { at: right, slip: :shorter_screw(:medium) })
  expect pushes(cabinet) == [:firm, :firm, :slack, :carried, :carried, :slack]
}

test "every mistake causes a wobble, and only a wrong step is slack" (seed: Int) {
  manual = manual_for(seed)
  expect pushes(built_properly(manual)).all(felt => felt == :firm)
  for mistake in possible(manual) {
    cabinet = build(manual, mistake)
    expect pushes(cabinet).has(:slack)
    for at, felt in pushes(cabinet) { expect felt != :slack or not cabinet.is_step_right(at) }
  }
}

test "an empty hole shows only once its cover is off" {
  var cabinet = build(small_manual(), Mistake { at: base, slip: :skipped_screw })
  expect inspect(cabinet, base) == :covered_by(kick)
  expect visible_screws(cabinet, :long) == 0
  cabinet.apply(:remove(kick))
  expect inspect(cabinet, base) == :open(Count { screws: [:long], empty_holes: 1, blind_holes: 0 })
  expect visible_screws(cabinet, :long) == 4
}

test "a piece that's backwards, or has a hole too many, shows a blind hole" {
  turned = build(small_manual(), Mistake { at: back, slip: :backwards })
  expect inspect(turned, back) == :open(Count { screws: [:short], empty_holes: 0, blind_holes: 1 })

  var swapped = build(small_manual(), Mistake { at: left, slip: :swapped_twins })
  for at in [top, back] { swapped.apply(:remove(at)) }
  expect inspect(swapped, left)
    == :open(Count { screws: [:long, :long], empty_holes: 0, blind_holes: 0 })
  expect inspect(swapped, right)
    == :open(Count { screws: [:long, :long], empty_holes: 0, blind_holes: 1 })
}
