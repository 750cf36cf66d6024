// Lines that a player might really type. The game may fail to understand one, which is free, but it
// must never do something other than what the line says.
import ./shift { Shift }

const verbs: List<Text> = [
  "help", "h", "?", "manual", "m", "instructions", "notes", "n", "names", "hang", "hangup", "next",
  "quit", "q", "exit", "look", "l", "describe", "examine", "push", "p", "wiggle", "shake", "count",
  "c", "remove", "r", "take", "fit", "f", "put", "refit", "turn", "t", "flip", "unscrew", "u",
  "screw", "s", "tighten", "blame", "b",
]

const farewells: List<Text> = ["hang", "hang up", "hangup", "quit", "q", "exit"]

// He starts with all his patience, so no one request can make him hang up.
fn ends_anything(take shift: Shift, line: Str) -> Bool {
  _ = shift.handle(line)
  shift.has_ended or shift.call.stage != :talking
}

test "a line ends the call or the game just if that's all that it says" {
  shift = Shift(4242)
  endings: List<Text> = [
    "", "up", "on", "in", "off", "down", "back", "around", "one", "3", "fiddling", "the screws",
    "the surfboard", "up the surfboard", "the door up", "on a second", "up on",
  ]
  for verb in verbs {
    for ending in endings {
      line = Text("{verb} {ending}".trim())
      for typed in [line, "{line.upper_ascii()}, please."] {
        expect (typed, ends_anything(shift, typed)) == (typed, farewells.has(line))
      }
    }
  }
}

test "no line that names a piece ends the call or the game" (number: u32) {
  shift = Shift(number)
  names = shift.call.puzzle.names
  for verb in verbs + farewells {
    for part in names.parts() {
      expect not ends_anything(shift, "{verb} {names.piece(part)}")
    }
  }
}
