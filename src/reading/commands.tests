// Which command a line is. These try a list of everyday wordings, and not all of English.
import ../game { Game }
import ../helpers/line_checks {
  check_hint, check_means, check_not_mistaken, check_spent, verbs, which_piece,
}
import ../helpers/samples { puzzle_for, puzzle_naming }
import ../helpers/typing { after, reply_to }

test "requests can be terse or polite" {
  (puzzle, found) = puzzle_naming(["the bent thing"])
  bent = found[0]
  expect parse(each("l bent", "Look at the BENT thing, please.", " describe\tthing "), puzzle)
    == :say(:look(bent))
  expect parse("count the screws in the bent thing", puzzle) == :say(:count(bent))
  expect parse("take the bent thing off", puzzle) == :say(:remove(bent))
  expect parse("put the bent thing back on", puzzle) == :say(:fit(bent, none))
  expect parse(each("fit bent thing at step 3", "f bent 3"), puzzle) == :say(:fit(bent, 2))
  expect parse("turn bent around", puzzle) == :say(:turn(bent))
  expect parse("unscrew bent", puzzle) == :say(:unscrew(bent))
  expect parse("screw bent down", puzzle) == :say(:screw(bent))
  expect parse(each("count", "count screws"), puzzle) == :say(:count_screws)
  expect parse(each("look screw", "look at the leftover screw"), puzzle)
    == :say(:look_at_screws(puzzle.leftover))
  expect parse(each("blame 4", "blame step 4"), puzzle) == :say(:blame(3))
  expect parse("4", puzzle) == :number("4") and numbered_step("4", puzzle) == 3
  expect parse("hang up", puzzle) == :desk(:hang_up)
  expect parse(each("", "  "), puzzle) == :nothing
}

test "what can't be understood says why" {
  puzzle = puzzle_for(0)
  expect parse("dance", puzzle) fails :unknown_verb
  expect parse(each("push", "push leftover", "fit 3"), puzzle) fails :needs_piece
  expect parse("push giraffe", puzzle) fails :unknown_name
  expect parse(
    each("blame", "blame 0", "blame -1", "blame 99", "blame 99999999999999999999"),
    puzzle,
  ) fails :needs_step
  expect numbered_step("99", puzzle) fails :needs_step
}

test "asking him to hang on, or to quit fiddling, ends nothing" {
  var game = Game.endless(4242)
  _ = game.handle(each("hang on", "hang the surfboard back on", "quit fiddling"))
  expect game.call.stage == :talking and not game.has_ended
}

const farewells: List<Text> = ["hang", "hang up", "hangup", "quit", "q", "exit"]

// He starts with all his patience, so no one request can make him hang up.
fn ends_anything(game: Game, line: Str) -> Bool {
  next = after(game, [line])
  next.has_ended or next.call.stage != :talking
}

test "a line ends the call or the game just if that's all that it says" {
  game = Game.endless(4242)
  endings: List<Text> = [
    "", "up", "on", "in", "off", "down", "back", "around", "one", "3", "fiddling", "the screws",
    "the surfboard", "up the surfboard", "the door up", "on a second", "up on",
  ]
  for verb in verbs {
    for ending in endings {
      line = Text("{verb} {ending}".trim())
      for typed in [line, "{line.upper_ascii()}, please."] {
        expect (typed, ends_anything(game, typed)) == (typed, farewells.has(line))
      }
    }
  }
}

test "no line that names a piece ends the call or the game" (number: u32) {
  game = Game.endless(number)
  names = game.call.puzzle.names
  for verb in verbs + farewells {
    for part in names.parts() { expect not ends_anything(game, "{verb} {names.piece(part)}") }
  }
}

// Each verb with the word that may come before or after the piece, and what the pair means.
fn phrasal_verbs(part: Part) -> List<(Text, Text, Request?)> {
  [
    ("take", "off", :remove(part)),
    ("take", "down", :remove(part)),
    ("put", "on", :fit(part, none)),
    ("put", "back", :fit(part, none)),
    ("put", "back in", :fit(part, none)),
    ("put", "up", :fit(part, none)),
    ("turn", "round", :turn(part)),
    ("flip", "over", :turn(part)),
    ("screw", "down", :screw(part)),
    ("screw", "back on", :screw(part)),
    ("tighten", "up", :screw(part)),
    ("look", "over", :look(part)),
    ("push", "down", :push(part)),
    ("screw", "off", none),
    ("put", "down", none),
    ("put", "back down", none),
    ("put", "off", none),
    ("put", "round", none),
    ("put", "around", none),
    ("put", "over", none),
  ]
}

test "a verb and its small word mean what they do in English, or nothing" (seed: Int) {
  puzzle = puzzle_for(seed)
  for part in puzzle.names.parts() {
    name = puzzle.names.piece(part)
    for (verb, word, meaning) in phrasal_verbs(part) {
      for line in ["{verb} {word} {name}", "{verb} {name} {word}"] {
        match meaning {
          some(request) => check_means(line, puzzle, request)
          none => check_not_mistaken(line, puzzle, none)
        }
      }
    }
  }
}

test "a piece that's sent to a step goes there or nowhere" (seed: Int) {
  puzzle = puzzle_for(seed)
  for part in puzzle.names.parts() {
    for place in ["at", "on step", "at step"] {
      line = "put {puzzle.names.piece(part)} {place}"
      check_means("{line} 1", puzzle, :fit(part, 0))
      check_not_mistaken("{line} one", puzzle, :fit(part, 0))
      check_not_mistaken(line, puzzle, none)
    }
  }
}

test "a line accuses him just if it says blame" {
  start = Game.endless(4242)
  for verb in verbs + ["", "step", "at", "the", "please", "trough", "3"] {
    for ending in ["3", "7", "7?", "step 3", "3, please"] {
      game = after(start, ["{verb} {ending}"])
      has_accused = game.call.has_accused_falsely or game.call.is_step_named
      expect (verb, ending, has_accused) == (verb, ending, verb is "blame" | "b")
    }
  }
}

test "each other word for a request gets the reply that the usual one does" {
  var game = Game.endless(4242), usual = Game.endless(4242)
  for (word, verb, piece) in [
    ("wiggle", "push", "trough"),
    ("shake", "push", "sword"),
    ("p", "push", "cat"),
    ("examine", "look", "trough"),
    ("r", "remove", "boomerang"),
    ("refit", "fit", "boomerang"),
    ("u", "unscrew", "boomerang"),
    ("s", "screw", "boomerang"),
    ("c", "count", "boomerang"),
  ] {
    expect game.handle("{word} {piece}") == usual.handle("{verb} {piece}")
  }

  check_spent(game, patience: 21, moves: 4)
}

test "each other word for a job at the desk prints the same, and is free" {
  game = Game.endless(4242)
  (word, usual) = each(
    ("n", "notes"),
    ("names", "notes"),
    ("m", "manual"),
    ("instructions", "manual"),
    ("h", "help"),
  )
  expect reply_to(game, word) == reply_to(game, usual) and after(game, [word]) == game
}

test "a fit's step is read before its piece, and needs no \"at\"" {
  var game = after(Game.endless(4242), ["remove boomerang"])
  for line in ["fit boomerang at 99", "fit giraffe at 99"] {
    check_hint(game, line, "Give a step from 1 to 16.")
  }

  names = game.call.puzzle.names
  his_names = names.parts().map(part => names.piece(part)).join(", ")
  check_hint(game, "fit giraffe at 3", "His names are: {his_names}.")
  check_hint(game, "fit the back at 3", which_piece)
  _ = game.handle("fit boomerang 14")
  expect game.call.cabinet.floor.is_empty()
  check_spent(game, patience: 28, moves: 2)
}
