// Which piece a line names. The first tests try every name in many wordings, and the later ones
// play out calls in which it matters.
import ../game { Game }
import ../helpers/line_checks { check_hint, check_means, check_spent, understood, which_piece }
import ../helpers/printed { answer_in, unwrapped }
import ../helpers/samples { puzzle_for, puzzle_naming, words_in_names }
import ../helpers/typing { after }
import ../names { names_for, vague_names }
import ../parts { Part, Shape }
import ../puzzle { Puzzle }
import ./commands { Request, parse }

test "each of his names means its own piece, and none of the manual's does" (seed: Int) {
  puzzle = puzzle_for(seed)
  for part in puzzle.names.parts() {
    expect parse("push {puzzle.names.piece(part)}", puzzle) == :say(:push(part))
    expect parse("push the {part.title}", puzzle) is :say(:jargon(_))
  }

  for size in puzzle.names.sizes() {
    expect parse("look at the {puzzle.names.screw(size)} ones", puzzle)
      == :say(:look_at_screws(size))
  }
}

test "a whole name beats a longer one that contains it" {
  (puzzle, found) = puzzle_naming(["the long plank", "the other long plank"])
  expect parse("push long plank", puzzle) == :say(:push(found[0]))
  expect parse("push other plank", puzzle) == :say(:push(found[1]))
  expect parse("push long", puzzle) fails :ambiguous(_)
}

// Between them, these callers have every name.
const callers = 10

test "the callers that are tried here have every name between them" {
  heard = List
    .filled_by(callers, seed => puzzle_for(seed))
    .flat_map(puzzle => puzzle.names.parts().map(part => Text(puzzle.names.piece(part))))
  for name in vague_names + Shape.all.flat_map(shape => names_for(shape)) {
    expect (name, heard.has(name)) == (name, true)
  }

  // One of these has all the words of the other, so some caller has to use both.
  expect List.filled_by(callers, seed => puzzle_for(seed).names).any(names => {
    names.parts().count(part => names.piece(part).ends_with("long plank")) == 2
  })
}

// Every command that takes a piece, with the request that it makes.
fn requests(name: Str, part: Part) -> List<(Text, Request)> {
  [
    ("look at {name}", :look(part)),
    ("push {name}", :push(part)),
    ("count {name}", :count(part)),
    ("count the screws in {name}", :count(part)),
    ("take {name} off", :remove(part)),
    ("put {name} back on", :fit(part, none)),
    ("fit {name} at step 2", :fit(part, 1)),
    ("turn {name} round", :turn(part)),
    ("unscrew {name}", :unscrew(part)),
    ("screw down {name}", :screw(part)),
  ]
}

// Checks that no command takes these words for a piece.
fn check_names_no_piece(words: Str, puzzle: Puzzle) {
  for (line, _) in requests(words, :base_frame) {
    expect (line, understood(line, puzzle)) == (line, none)
  }
}

test "each of his names in full picks out its own piece, with every command" {
  puzzle = puzzle_for(each(0..callers))
  for part in puzzle.names.parts() {
    for (line, request) in requests(puzzle.names.piece(part), part) {
      check_means(line, puzzle, request)
    }
  }
}

// He doesn't know what the player has in mind, so he can't follow these.
test "words that only point at a piece don't name one" {
  puzzle = puzzle_for(each(0..callers))
  for pointer in ["this", "that", "these", "those", "it", "the same", "another", "the other"] {
    for noun in ["", "one", "piece"] { check_names_no_piece("{pointer} {noun}", puzzle) }
  }

  for noun in words_in_names(puzzle) {
    for pointer in ["this", "that"] { check_names_no_piece("{pointer} {noun}", puzzle) }
  }
}

// Every choice of a name's words, in their own order, such as "one dropped".
fn shortenings(name: Str) -> List<Text> {
  var choices: List<Text> = [""]
  for word in name.words() {
    choices += choices.map(start => Text("{start} {word}".trim()))
  }

  choices.filter(choice => choice != "")
}

// Every way to say just this piece, in whole or in part.
fn ways_to_say(part: Part, puzzle: Puzzle) -> List<Text> {
  shortenings(puzzle.names.piece(part))
    .filter(words => understood("push {words}", puzzle) == some(:say(:push(part))))
}

const links: List<Text> = ["on", "off", "in", "from", "of", "over", "next to", "behind"]

test "something that's only said to be on a piece isn't taken for that piece" {
  puzzle = puzzle_for(each(0..callers))
  thing = each("one", "the one", "one screw", "the round one", "the piece", "something")
  names = puzzle.names.parts().flat_map(part => ways_to_say(part, puzzle))
  for name in names + Part.all.map(part => "the {part.title}") {
    for link in links { check_names_no_piece("{thing} {link} {name}", puzzle) }
  }
}

// A word of the manual's means a part, even if it's a small word elsewhere. He may object to it.
test "a line about a part in the manual's words is never taken to be about something else" {
  puzzle = puzzle_for(each(0..callers))
  others = puzzle.names.parts().map(part => Text(puzzle.names.piece(part)))
    + ["the screws", "the leftover"]
  for words in Part.all.flat_map(part => shortenings(part.title)) {
    for other in others {
      for both in ["the {words} on {other}", "{other} in the {words}"] {
        for (line, _) in requests(both, :base_frame) {
          expect (line, understood(line, puzzle) is none | some(:say(:jargon(_)))) == (line, true)
        }
      }
    }
  }
}

test "a line that names two pieces is about neither" {
  puzzle = puzzle_for(each(0..callers))
  link = each("off", "on", "from", "and")
  names = puzzle.names.parts().flat_map(part => ways_to_say(part, puzzle))
  for first in names {
    for second in names {
      line = "remove {first} {link} {second}"
      expect (line, understood(line, puzzle)) == (line, none)
    }
  }
}

// The words of a name that tell it from others.
fn telling_words(name: Str) -> List<Text> {
  name.words().map(word => Text(word)).filter(word => word is not "the" | "one")
}

test "a name that's shuffled, repeated or broken up isn't his" {
  puzzle = puzzle_for(each(0..callers))
  for part in puzzle.names.parts() {
    words = telling_words(puzzle.names.piece(part))
    for at, word in words {
      check_names_no_piece("the {word} {word}", puzzle)
      for later in words[at + 1..] {
        check_names_no_piece("the {later} {word}", puzzle)
        for small in links + ["the", "one", "a", "back", "please"] {
          check_names_no_piece("the {word} {small} {later}", puzzle)
        }
      }
    }
  }
}

test "any words may be left out of a name, so long as the rest fit no other" {
  puzzle = puzzle_for(each(0..callers))
  names = puzzle.names
  for part in names.parts() {
    for words in shortenings(names.piece(part)) {
      telling = telling_words(words)
      fitting =
        names.parts().filter(other => { telling.all(word => names.piece(other).words().has(word)) })

      only_points = telling == ["other"] or (telling.has("that") and not words.contains("one"))
      if fitting != [part] or only_points { continue }
      for (line, request) in requests(words, part) { check_means(line, puzzle, request) }
    }
  }
}

test "a name that's unclear doesn't give away the manual's" {
  var game = Game.endless(7)
  expect game.handle("push plank") == "That could be the long plank or the other long plank."
}

test "\"that\" isn't the one that bit me" {
  var game = after(Game.endless(4247), ["remove floppy", "look paving slab"])
  for line in ["turn that round", "turn that bit round", "push that one", "push that bit me"] {
    check_hint(game, line, which_piece)
  }

  for line in ["push the one that bit me", "push bit me"] {
    expect unwrapped(game.handle(line)).contains("Solid")
  }

  check_spent(game, patience: 26, moves: 1)
}

test "\"the other one\" isn't the other long plank" {
  check_hint(Game.endless(each(4258, 4261)), each("push the other one", "push other"), which_piece)
}

test "the one on the sword isn't the sword" {
  var game = Game.endless(4242)
  for line in ["push the one on the sword", "push the one on the one I dropped"] {
    check_hint(game, line, which_piece)
  }

  for line in ["look at the one I dropped", "look at the dropped one"] {
    expect unwrapped(game.handle(line)).starts_with("Clive: The one I dropped? It's")
  }

  for line in ["look at the one the cat likes", "look cat"] {
    expect unwrapped(game.handle(line)).starts_with("Clive: The one the cat likes? It's")
  }

  check_spent(game, patience: 26, moves: 0)
}

test "unscrewing the back from the raft doesn't unscrew the raft" {
  var game = Game.endless(4244)
  _ = game.handle("remove wand")
  check_hint(game, "unscrew the back from the raft", which_piece)
  expect unwrapped(game.handle("count raft")).contains("It's got 2 greasy ones in it.")
  expect unwrapped(game.handle("put the wand back on")).contains("It's on.")
  check_spent(game, patience: 27, moves: 2)
}

test "\"the back\" is no small word, but \"back\" still is" {
  var game = Game.endless(4246)
  for line in [
    "take the back off the elbow",
    "look at the screws in the back",
    "count the screws in the back",
  ] {
    check_hint(game, line, which_piece)
  }

  check_hint(game, "blame the back at step 3", "Give a step from 1 to 12.")
  expect unwrapped(game.handle("count the screws in the back panel"))
    .contains("Don't get technical")
  _ = game.handle("remove sail")
  check_hint(game, "put the back on the elbow", which_piece)
  expect unwrapped(game.handle("put back the sail")).contains("It's on.")
  check_spent(game, patience: 27, moves: 2)
}

test "a line that names both long planks is about neither" {
  var game = Game.endless(4261)
  his_names = unwrapped(game.handle("push giraffe"))
  expect his_names.starts_with("His names are:")
  for line in [
    "take the long plank off the other long plank",
    "take the long plank off the other one",
    "take the other one off the long plank",
  ] {
    check_hint(game, line, his_names)
  }

  check_hint(game, "push other", which_piece)
  for line in ["look other plank", "look at the other long one"] {
    expect unwrapped(game.handle(line)).starts_with("Barry: The other long plank? It's")
  }

  expect unwrapped(game.handle("take the long plank off"))
    .contains("It's off, and 3 brassy ones came out")
  expect game.call.cabinet.floor.map(part => game.call.puzzle.names.piece(part))
    == ["the long plank"]
  check_spent(game, patience: 27, moves: 1)
}

test "a manual's name costs patience, even in part, or for a part that this cabinet lacks" {
  var game = Game.endless(4258)
  expect not game.call.puzzle.names.parts().has(:door)
  expect unwrapped(game.handle("look door")).contains("The \"door\"? Don't get technical")
  expect unwrapped(game.handle("push right")).contains("\"right side\"")
  expect unwrapped(game.handle("push the right one")).contains("\"Right side\"")
  expect unwrapped(game.handle("push side, right")).contains("\"right side\"")
  check_hint(game, "push the one on the right", which_piece)
  check_spent(game, patience: 26, moves: 0)
}

test "a \"one\" before a manual's name makes the line free" {
  var game = Game.endless(4258)
  check_hint(game, "push the one on the door", which_piece)
  expect answer_in(game.handle("push door")) == "The \"door\"? Don't get technical with me."
  expect answer_in(game.handle("push the top"))
    == "There's nothing here that I'd call a \"top panel\"."
  expect answer_in(game.handle("push top panel")) == "\"Top panel\"? In plain English, please."
  check_spent(game, patience: 27, moves: 0)
}
