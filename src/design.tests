import ./samples { manual_for }

test "every part but the base is fixed to something" (seed: Int) {
  for step in manual_for(seed).steps {
    expect step.fixed_to.is_empty() == (step.part == :base_frame)
  }
}

test "twins take the same screws, differ by one hole, and can be told apart" (seed: Int) {
  manual = manual_for(seed)
  for step in manual.steps {
    twin = manual.step_for(step.part.twin() else continue)
    expect twin.screw == step.screw
    expect (twin.holes - step.holes).abs() == 1
    expect twin.mark is not none and twin.mark != step.mark
  }
}

test "the page fits a small terminal" (seed: Int) {
  lines = manual_for(seed).page().lines().map(line => line.size)
  expect lines.size <= 24 and lines.all(width => width <= 78)
}

test "cabinets vary" {
  var pages = Set<Text>()
  for seed in 0..100 { pages.add(manual_for(seed).page()) }
  expect pages.size == 100
}
