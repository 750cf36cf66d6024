// Types lines at the game.
import ../game { Game }

// Types the lines in order, and returns the reply to the last.
pub fn type_in(edit game: Game, lines: [Text]) -> Text {
  var reply = ""
  for line in lines { reply = game.handle(line) }
  reply
}

// These two work on a copy, so a test can try many things from one position.
pub fn after(take game: Game, lines: [Text]) -> Game {
  _ = type_in(edit game, lines)
  game
}

pub fn reply_to(take game: Game, line: Str) -> Text { game.handle(line) }
