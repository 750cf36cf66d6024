import ./helpers/samples { back, base, built_properly, kick, left, right, small_manual, top }

test "following the manual uses up the box" {
  cabinet = built_properly(small_manual())
  expect cabinet.is_right() and cabinet.floor.is_empty() and cabinet.saucer.is_empty()
  expect not Cabinet.new(small_manual()).is_right()
}

test "a piece stays on until what holds it is off" {
  var cabinet = built_properly(small_manual())
  expect cabinet.apply(:remove(back)) fails :held_by(4)
  cabinet.apply(:remove(top))
  cabinet.apply(:remove(back))
  expect cabinet.floor == [:top_panel, :back_panel]
  expect cabinet.saucer == [:short, :short, :short, :short]
  expect cabinet.apply(:remove(back)) fails :place_is_empty
  expect cabinet.apply(:fit(:top_panel, top)) fails :needs(3)
}

test "taking off either cover opens a joint" {
  var cabinet = built_properly(small_manual())
  expect cabinet.apply(:unscrew(left)) fails :covered_by(3)
  way_in: List<Int> = each([kick], [top, back])
  for at in way_in { cabinet.apply(:remove(at)) }
  cabinet.apply(:unscrew(left))
  expect cabinet.apply(:unscrew(left)) fails :no_screws_in
  cabinet.apply(:screw(left))
  expect cabinet.is_step_right(left)
  expect cabinet.apply(:screw(left)) fails :no_hole
}

test "a piece that's backwards takes one screw too few" {
  var cabinet = built_properly(small_manual())
  expect cabinet.apply(:turn(:kick_board)) fails :not_loose
  for move in [Move.remove(kick), :turn(:kick_board), :fit(:kick_board, kick)] {
    cabinet.apply(move)
  }

  expect cabinet.saucer == [:medium] and not cabinet.is_right()
  expect cabinet.apply(:screw(kick)) fails :no_hole
}

test "only a twin fits in another piece's place" {
  var cabinet = Cabinet.new(small_manual())
  cabinet.apply(:fit(:base_frame, base))
  expect cabinet.apply(:fit(:top_panel, left)) fails :wrong_shape
  cabinet.apply(:fit(:right_side, left))
  expect cabinet.places[left].screws.size == 2
  expect cabinet.apply(:fit(:left_side, left)) fails :place_is_taken(:right_side)
  expect cabinet.apply(:fit(:right_side, right)) fails :not_loose
}
