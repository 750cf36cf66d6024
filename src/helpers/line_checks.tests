// Checks how a line is read, for the tests in src/reading/.
import ../game { Game }
import ../puzzle { Puzzle }
import ../reading/commands { Command, Request }
import ./printed { unwrapped }
import ./typing { after, reply_to }

pub const verbs: List<Text> = [
  "help", "h", "?", "manual", "m", "instructions", "notes", "n", "names", "hang", "hangup", "next",
  "quit", "q", "exit", "look", "l", "describe", "examine", "push", "p", "wiggle", "shake", "count",
  "c", "remove", "r", "take", "fit", "f", "put", "refit", "turn", "t", "flip", "unscrew", "u",
  "screw", "s", "tighten", "blame", "b",
]

// Returns none if the game doesn't understand the line.
pub fn understood(line: Str, puzzle: Puzzle) -> Command? {
  commands.parse(line, puzzle) catch _ { return none }
}

pub fn check_means(line: Str, puzzle: Puzzle, request: Request) {
  expect (line, understood(line, puzzle)) == (line, some(:say(request)))
}

pub fn check_not_mistaken(line: Str, puzzle: Puzzle, meaning: Request?) {
  command = understood(line, puzzle) else return
  expect (line, some(command)) == (line, meaning.map(request => Command.say(request)))
}

// Checks that the line gets this hint, and changes nothing at all.
pub fn check_hint(game: Game, line: Str, hint: Str) {
  expect (line, unwrapped(reply_to(game, line))) == (line, hint)
  expect after(game, [line]) == game
}

pub fn check_spent(game: Game, patience: Int, moves: Int) {
  expect game.call.patience == patience and game.call.moves_made == moves
}

pub const which_piece = "Say which piece, by his name for it."

pub const about_screws =
  "For a piece's screws, say \"count PIECE\", \"unscrew PIECE\" or \"screw PIECE\"."
