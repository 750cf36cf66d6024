import ./helpers/truth { part_at }

test "each question costs one patience, and he hangs up when it's gone" (number: u32) {
  var call = Call(number), said = List<Text>()
  for asked in 0..full_patience {
    expect call.stage == :talking and call.patience == full_patience - asked
    said.push(call.hear(:count_screws))
  }

  expect call.stage == :over
  for warning in [callers.Mood.restless, :cross, :leaving, :gone] {
    expect said.count(line => line.contains(remark(call.caller, warning))) == 1
  }
}

// Says a move the way that a player has to, by naming the piece.
fn request_for(move: Move, cabinet: Cabinet) -> Request {
  match move {
    :remove(at) => :remove(part_at(cabinet, at))
    :fit(part, at) => :fit(part, at)
    :turn(part) => :turn(part)
    :turn_in_place(at) => :turn(part_at(cabinet, at))
    :unscrew(at) => :unscrew(part_at(cabinet, at))
    :screw(at) => :screw(part_at(cabinet, at))
  }
}

test "he can be talked through the best repair, even with his last patience" (number: u32) {
  var call = Call(number), said = ""
  moves = copy call.puzzle.best_repair
  while call.patience > moves.size { _ = call.hear(:count_screws) }
  for move in moves { said = call.hear(request_for(move, call.cabinet)) }
  expect call.cabinet.is_right() and call.moves_made == moves.size and call.stage != :talking
  expect said.contains("wobbl") and not said.contains(remark(call.caller, :gone))
}

test "a refusal costs patience, but isn't a move" (number: u32) {
  var call = Call(number)
  expect call.hear(:remove(:base_frame)).contains("is holding it in place")
  expect call.hear(:screw(:left_side)).contains("is in the way")
  expect call.hear(:fit(:kick_board, none)).contains("take it off first")
  expect call.patience == full_patience - 3 and call.moves_made == 0
  expect call.cabinet == call.puzzle.as_built
}

test "a piece goes back where it came from" {
  var call = Call(7)
  _ = call.hear(:remove(:kick_board))
  expect call.hear(:remove(:kick_board)).contains("on the carpet")
  expect call.hear(:fit(:kick_board, 0)).contains("It doesn't go there")
  expect call.hear(:fit(:kick_board, none)).contains("I've still got 1 ")
  expect call.cabinet.find(:kick_board) == 12 and call.moves_made == 2
}

test "naming the step wins back patience, but only once" (number: u32) {
  var call = Call(number)
  for _ in 0..5 { _ = call.hear(:count_screws) }
  _ = call.hear(:blame(call.puzzle.mistake.at))
  expect call.is_step_named and call.patience == 28
  _ = call.hear(:blame(call.puzzle.mistake.at))
  expect call.patience == 27 and not call.has_accused_falsely
}

test "he only takes offense at being blamed for a step that he got right" (number: u32) {
  dealt = Call(number)
  for at in 0..dealt.cabinet.places.size {
    if at == dealt.puzzle.mistake.at { continue }
    var call = copy dealt
    _ = call.hear(:blame(at))
    was_right = dealt.cabinet.is_step_right(at)
    expect not call.is_step_named and call.has_accused_falsely == was_right
    expect call.patience == if was_right { 27 } else { 29 }
  }
}

test "blame goes by what he did, and not by what has been moved since" {
  var call = Call(7)
  _ = call.hear(:remove(:kick_board))
  expect call.hear(:blame(12)).contains("exactly what I did") and call.has_accused_falsely
}

test "he owns up to the mistake that he made" {
  var call = Call(u32(each(0..40)))
  excuse = match call.puzzle.mistake.slip {
    :skipped_screw => "the phone rang"
    :backwards => "It has a FRONT?"
    :swapped_twins => "those two are different?"
    :shorter_screw(_) => "a screw's a screw"
  }

  expect call.hear(:blame(call.puzzle.mistake.at)).contains(excuse)
}

test "a twin goes back where it last came from" {
  var call = Call(7)
  for part in [Part.handle, :drawer, :left_runner, :right_runner] { _ = call.hear(:remove(part)) }
  _ = call.hear(:fit(:left_runner, 7))
  _ = call.hear(:remove(:left_runner))
  _ = call.hear(:fit(:left_runner, none))
  expect call.cabinet.find(:left_runner) == 7
}
