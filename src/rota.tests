test "each row passes over the calls that don't suit it" {
  expect Row.first.call_from(4243).number == 4243
  passed_over = copy Call(4243).puzzle.best_repair
  expect passed_over.size == 7 and repair.effort(passed_over) == 9
  expect Row.second.call_from(4243).number == 4244
  expect Row.third.call_from(4259).number == 4259 and Row.fourth.call_from(4259).number == 4261

  for number in 4247..=4250 {
    expect Call(u32(number)).puzzle.mistake.slip is :backwards | :swapped_twins
  }

  expect not is_settled(Call(4251).puzzle, [:fright]) and Row.fifth.call_from(4247).number == 4252
}

test "the second row takes a repair of 7 moves and not one of 8, counting a turn as three" {
  number = u32(each(0..100))
  puzzle = Call(number).puzzle
  moves = puzzle.best_repair.size + if puzzle.mistake.slip is :backwards { 2 } else { 0 }
  expect (Row.second.call_from(number).number == number) == (moves < 8)
}

test "a row's call is the one that its number gives, with the row's troubles" (
  from: u32,
  row: Row,
) {
  call = row.call_from(from)
  plain = Call(call.number)
  expect call.puzzle == plain.puzzle and call.caller == plain.caller
  expect call.troubles == row.troubles
}

test "when he says that he has checked, every piece is in its place and the right way round" (
  from: u32,
) {
  cabinet = Row.fifth.call_from(from).cabinet
  expect cabinet.backwards.is_empty()
  for at, step in cabinet.manual.steps { expect cabinet.places[at].part == step.part }
}
