// The five calls of a shift: their troubles, and which calls suit them.
import ./call { Call }
import ./evidence { is_settled }
import ./puzzle { Puzzle }
import ./repair
import ./troubles { Trouble }

pub table Row | troubles: List<Trouble> {
  first       | []
  second      | [:hurry]
  third       | [:plaster]
  fourth      | [:fright]
  fifth       | [:hurry, :fright, :checked]
}

const longest_second_repair = 7

// Takes the first call that suits the row, counting up from this number as `next` does.
pub fn Row.call_from(self, from: u32) -> Call {
  var number = from
  loop {
    call = Call(number, @troubles)
    if @is_suited_by(call.puzzle) { return call }
    number +%= 1
  }
}

fn Row.is_suited_by(self, puzzle: Puzzle) -> Bool {
  match self {
    :first => true
    :second => repair.effort(puzzle.best_repair) <= longest_second_repair
    :third | :fourth => is_settled(puzzle, @troubles)
    :fifth =>
      puzzle.mistake.slip is :skipped_screw | :shorter_screw(_) and is_settled(puzzle, @troubles)
  }
}
