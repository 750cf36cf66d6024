import random
import ./helpers/samples { manual_for }

test "every piece and size of screw has a name of its own" (seed: Int) {
  var rng = random.new(seed)
  manual = manual_for(seed)
  names = Names.invent(edit rng, manual)
  expect Set.of(manual.steps.map(step => names.piece(step.part))).size == manual.steps.size
  in_box = Set.of(manual.steps.map(step => step.screw))
  expect Set.of(names.sizes()) == in_box
  expect Set.of(in_box.keys().map(size => names.screw(size))).size == in_box.size
}

test "each shape has enough names" {
  shape = each(Shape.all)
  expect names_for(shape).size >= Part.all.count(part => part.shape == shape)
}

test "the order of his names says nothing of the manual's order, or of a screw's length" (
  seed: Int,
) {
  var rng = random.new(seed)
  names = Names.invent(edit rng, manual_for(seed))
  expect names.parts().map(part => Text(names.piece(part))).is_sorted()
  expect names.sizes().map(size => Text(names.screw(size))).is_sorted()
}
