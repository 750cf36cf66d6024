// The two kinds of game, and where a game has got to in its calls.
import ./call { Call }
import ./rota { Row }

pub type Schedule =
  | endless  // Every call in turn, with no troubles, until the player quits.
  | shift(number: u32, row: Row)

// Takes the first call that suits this point in the game, counting up from the number.
pub fn Schedule.call_from(self, number: u32) -> Call {
  match self {
    :endless => Call(number)
    :shift(_, row) => row.call_from(number)
  }
}

// Returns the shift's number if this is its last call.
pub fn Schedule.shift_ending(self) -> u32? {
  match self {
    :endless => none
    :shift(number, row) => if Int(row) + 1 == Row.all.size { number } else { none }
  }
}

pub fn Schedule.next(self) -> Schedule {
  require @shift_ending() is none

  match self {
    :endless => :endless
    :shift(number, row) => :shift(number, Row.all[Int(row) + 1])
  }
}
