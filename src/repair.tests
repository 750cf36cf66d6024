import ./helpers/samples {
  back, built_properly, every_move, kick, left, manual_for, puzzle_for, right, small_manual, top,
}
import ./mistakes { Mistake, build, possible }
import ./puzzle { longest_dealt }

test "a sound cabinet needs no repair" {
  expect shortest(built_properly(small_manual())).is_empty()
}

test "it goes in by the cheaper way" {
  cabinet = build(small_manual(), Mistake { at: left, slip: :skipped_screw })
  expect shortest(cabinet) == [:remove(kick), :screw(left), :fit(:kick_board, kick)]
}

test "a backwards piece is turned in place, once it could come off" {
  cabinet = build(small_manual(), Mistake { at: back, slip: :backwards })
  expect shortest(cabinet) == [:remove(top), :turn_in_place(back), :fit(:top_panel, top)]
  expect effort(shortest(cabinet)) == 5
}

test "a short screw is moved to where it belongs" {
  cabinet = build(small_manual(), Mistake { at: right, slip: :shorter_screw(:medium) })
  expect shortest(cabinet) == [
    :remove(top),
    :remove(back),
    :unscrew(right),
    :screw(right),
    :fit(:back_panel, back),
    :fit(:top_panel, top),
    :screw(kick),
  ]
}

test "the repair mends every mistake, and leaves nothing over" (seed: Int) {
  manual = manual_for(seed)
  for mistake in possible(manual) {
    var cabinet = build(manual, mistake)
    for move in shortest(cabinet) { cabinet.apply(move) }
    expect cabinet.is_right() and cabinet.saucer.is_empty() and cabinet.floor.is_empty()
  }
}

// A plain breadth-first search over all that a player can ask for. A move touches only one place,
// so it gives up on a cabinet that has more wrong steps than there are moves left.
fn can_be_mended(start: Cabinet, moves_allowed: Int) -> Bool {
  var frontier: List<Cabinet> = [start], seen = Set<Text>()
  for moves_left in reverse 0..moves_allowed {
    var next = List<Cabinet>()
    for cabinet in frontier {
      var tried = copy cabinet
      for move in every_move(cabinet) {
        tried.apply(move) catch _ { continue }
        wrong = List.filled_by(tried.places.size, at => tried.is_step_right(at)).count(ok => not ok)
        if wrong == 0 { return true }
        if wrong <= moves_left and seen.add("{tried.places} {tried.backwards.keys()}") {
          next.push(tried)
        }

        tried = cabinet
      }
    }

    frontier = next
  }

  false
}

test "trying every move finds nothing shorter" {
  manual = each(small_manual(), manual_for(each(0..12)))
  for mistake in possible(manual) {
    cabinet = build(manual, mistake)
    length = shortest(cabinet).size
    if length > longest_dealt { continue }
    expect can_be_mended(cabinet, length) and not can_be_mended(cabinet, length - 1)
  }
}

test "the repair that a call names works, and trying every move finds nothing shorter" (seed: Int) {
  puzzle = puzzle_for(seed)
  var cabinet = copy puzzle.as_built
  for move in puzzle.best_repair { cabinet.apply(move) }
  expect cabinet.is_right()
  expect not can_be_mended(puzzle.as_built, puzzle.best_repair.size - 1)
}
