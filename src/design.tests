import ./helpers/samples { manual_for }
import ./mistakes
import ./puzzle

test "every part but the base is fixed to something" (seed: Int) {
  for step in manual_for(seed).steps {
    expect step.fixed_to.is_empty() == (step.part == :base_frame)
  }
}

test "twins take the same screws, differ by one hole, and can be told apart" (seed: Int) {
  manual = manual_for(seed)
  for step in manual.steps {
    twin = manual.step_for(step.part.twin() else continue)
    expect twin.screw == step.screw
    expect (twin.holes - step.holes).abs() == 1
    expect twin.mark is not none and twin.mark != step.mark
  }
}

test "the page fits a small terminal" (seed: Int) {
  lines = manual_for(seed).page().lines().map(line => line.size)
  expect lines.size <= 24 and lines.all(width => width <= 78)
}

test "cabinets vary" {
  var pages = Set<Text>()
  for seed in 0..100 { pages.add(manual_for(seed).page()) }
  expect pages.size == 100
}

fn each_box() -> List<Part> { box_for(each(Style.all), has_cornice: each(false, true)) }

test "in every box, each part has choices, and all of them can be built in order" {
  box = each_box()
  for at, part in box {
    supports = in_box(box, support_choices(part))
    covers = in_box(box, cover_choices(part))
    expect not supports.is_empty() and supports.all(choice => choice.all(under => under < at))
    expect not covers.is_empty() and covers.all(choice => choice.all(cover => cover > at))
    expect not screw_choices(part).is_empty()
    if part.twin() is some(twin) { expect box.has(twin) }
  }
}

// There are millions of designs, but these stand for them all. The repair of a skipped screw or a
// backwards piece never touches an earlier step, and doesn't depend on holes or sizes of screw.
test "every way to design the last five steps has a fair mistake in them" {
  box = each_box()
  first = box.size - 5
  var steps = List<Step>()
  for at, part in box {
    supports = in_box(box, support_choices(part))
    covers = in_box(box, cover_choices(part))
    fixed_to = if at < first { supports[0] } else { each(supports) }
    behind = if at < first { covers[0] } else { each(covers) }
    steps.push(Step { part, mark: none, screw: :medium, holes: 2, fixed_to, behind })
  }

  manual = Manual { title: "", steps }
  expect mistakes.possible(manual).any(mistake => {
    mistake.at >= first
      and mistake.slip is :skipped_screw | :backwards
      and puzzle.is_fair(manual, mistake)
  })
}
