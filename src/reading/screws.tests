// Lines that speak of screws, which mustn't be taken to be about a piece.
import ../game { Game }
import ../helpers/line_checks {
  about_screws, check_hint, check_means, check_not_mistaken, check_spent, understood, verbs,
  which_piece,
}
import ../helpers/printed { unwrapped }
import ../helpers/samples { puzzle_for, words_in_names }
import ../helpers/typing { reply_to, type_in }
import ../parts { Part }
import ./commands { Request }

table done_to_screws(verb: Str, part: Part) -> Request? {
  "look" or "l" or "describe" or "examine" or "count" or "c" | _ => :count(part)
  "remove" or "r" or "take" or "unscrew" or "u" | _ => :unscrew(part)
  "fit" or "f" or "put" or "refit" or "screw" or "s" or "tighten" | _ => :screw(part)
  _ | _ => none
}

test "a request about a piece's screws is never carried out on the piece" {
  puzzle = puzzle_for(each(0..10))
  for part in puzzle.names.parts() {
    name = puzzle.names.piece(part)
    for screws in [
      "the screws in {name}",
      "a screw from {name}",
      "the ones on {name}",
      "{name} screws",
    ] {
      for verb in verbs {
        if understood(verb, puzzle) is some(:desk(_)) { continue }
        check_not_mistaken("{verb} {screws}", puzzle, done_to_screws(verb, part))
      }

      check_means("count {screws}", puzzle, :count(part))
      check_means("unscrew {screws}", puzzle, :unscrew(part))
      check_means("tighten {screws}", puzzle, :screw(part))
    }
  }
}

test "the leftover screw can be called that in one word or two" (seed: Int) {
  puzzle = puzzle_for(seed)
  word = each("leftover", "left over", "Left  Over", "spare")
  for screw in ["the {word}", "the {word} screw", "the screw {word}", "the one {word}"] {
    check_means("look at {screw}", puzzle, :look_at_screws(puzzle.leftover))
    check_means("count {screw}", puzzle, :count_screws)
  }
}

test "a word that describes a screw never picks out a piece" {
  puzzle = puzzle_for(each(0..10))
  for word in words_in_names(puzzle) {
    for screws in ["the {word} screw", "the {word} ones", "the screws {word}"] {
      for verb in verbs {
        line = "{verb} {screws}"
        some(:say(request)) = understood(line, puzzle) else continue
        expect (line, request is :count_screws | :look_at_screws(_)) == (line, true)
      }
    }
  }
}

test "part of a name still picks out the piece that the screws are in" {
  puzzle = puzzle_for(each(0..10))
  link = each("in", "on", "from", "of")
  for word in words_in_names(puzzle) {
    if understood("unscrew {word}", puzzle) is some(:say(request)) {
      check_means("unscrew the screws {link} the {word}", puzzle, request)
    }
  }
}

test "he doesn't take a piece off when he's asked for its screws, or refit one that's put down" {
  var game = Game.endless(4242)
  _ = game.handle("remove the screws from the boomerang")
  expect game.call.cabinet.floor.is_empty()
  _ = type_in(edit game, ["remove the boomerang", "put the boomerang down"])
  expect game.call.cabinet.floor == [:handle]
}

test "the left over screw isn't the left side, and the short screw isn't the short plank" {
  var game = Game.endless(4242)
  expect game.handle("look at the left over screw").contains("The dark ones?")
  _ = game.handle("unscrew the short screw")
  expect game.call.patience == 29
}

test "one of Gerald's screws isn't Gerald, though \"a screw\" is all of them" {
  var game = Game.endless(4258)
  for line in ["take one off Gerald", "unscrew one screw from Gerald"] {
    check_hint(game, line, about_screws)
  }

  for line in ["push the one on the paving slab", "push the other one"] {
    check_hint(game, line, which_piece)
  }

  for line in ["look at one of the posh ones", "look at the one left over"] {
    expect unwrapped(game.handle(line))
      .contains("The posh ones? They're about as long as a paperclip.")
  }

  expect unwrapped(game.handle("unscrew a screw from Gerald")).contains("That's 2 pointy ones back")
  check_spent(game, patience: 27, moves: 1)
}

test "his name for a screw names no piece" {
  var game = Game.endless(4242)
  for line in ["unscrew dark", "remove dark"] { check_hint(game, line, which_piece) }
  check_hint(game, "remove dark ones", about_screws)
  plain = reply_to(game, "count")
  expect game.handle("count dark") == plain
  check_spent(game, patience: 29, moves: 0)
}
