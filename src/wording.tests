// Lines that a player might really type. The game may fail to understand one, which is free, but it
// must never do something other than what the line says.
import ./commands { Command, Request }
import ./game { Game }
import ./helpers/samples { puzzle_for }
import ./helpers/typing { after, reply_to }
import ./names { names_for, vague_names }
import ./parts { Part, Shape }
import ./puzzle { Puzzle }

const verbs: List<Text> = [
  "help", "h", "?", "manual", "m", "instructions", "notes", "n", "names", "hang", "hangup", "next",
  "quit", "q", "exit", "look", "l", "describe", "examine", "push", "p", "wiggle", "shake", "count",
  "c", "remove", "r", "take", "fit", "f", "put", "refit", "turn", "t", "flip", "unscrew", "u",
  "screw", "s", "tighten", "blame", "b",
]

const farewells: List<Text> = ["hang", "hang up", "hangup", "quit", "q", "exit"]

// He starts with all his patience, so no one request can make him hang up.
fn ends_anything(game: Game, line: Str) -> Bool {
  next = after(game, [line])
  next.has_ended or next.call.stage != :talking
}

test "a line ends the call or the game just if that's all that it says" {
  game = Game.endless(4242)
  endings: List<Text> = [
    "", "up", "on", "in", "off", "down", "back", "around", "one", "3", "fiddling", "the screws",
    "the surfboard", "up the surfboard", "the door up", "on a second", "up on",
  ]
  for verb in verbs {
    for ending in endings {
      line = Text("{verb} {ending}".trim())
      for typed in [line, "{line.upper_ascii()}, please."] {
        expect (typed, ends_anything(game, typed)) == (typed, farewells.has(line))
      }
    }
  }
}

test "no line that names a piece ends the call or the game" (number: u32) {
  game = Game.endless(number)
  names = game.call.puzzle.names
  for verb in verbs + farewells {
    for part in names.parts() { expect not ends_anything(game, "{verb} {names.piece(part)}") }
  }
}

// Returns none if the game doesn't understand the line.
fn understood(line: Str, puzzle: Puzzle) -> Command? {
  commands.parse(line, puzzle) catch _ { return none }
}

fn check_means(line: Str, puzzle: Puzzle, request: Request) {
  expect (line, understood(line, puzzle)) == (line, some(:say(request)))
}

fn check_not_mistaken(line: Str, puzzle: Puzzle, meaning: Request?) {
  command = understood(line, puzzle) else return
  expect (line, some(command)) == (line, meaning.map(request => Command.say(request)))
}

// Each verb with the word that may come before or after the piece, and what the pair means.
fn phrasal_verbs(part: Part) -> List<(Text, Text, Request?)> {
  [
    ("take", "off", :remove(part)),
    ("take", "down", :remove(part)),
    ("put", "on", :fit(part, none)),
    ("put", "back", :fit(part, none)),
    ("put", "back in", :fit(part, none)),
    ("put", "up", :fit(part, none)),
    ("turn", "round", :turn(part)),
    ("flip", "over", :turn(part)),
    ("screw", "down", :screw(part)),
    ("screw", "back on", :screw(part)),
    ("tighten", "up", :screw(part)),
    ("look", "over", :look(part)),
    ("push", "down", :push(part)),
    ("screw", "off", none),
    ("put", "down", none),
    ("put", "back down", none),
    ("put", "off", none),
    ("put", "round", none),
    ("put", "around", none),
    ("put", "over", none),
  ]
}

test "a verb and its small word mean what they do in English, or nothing" (seed: Int) {
  puzzle = puzzle_for(seed)
  for part in puzzle.names.parts() {
    name = puzzle.names.piece(part)
    for (verb, word, meaning) in phrasal_verbs(part) {
      for line in ["{verb} {word} {name}", "{verb} {name} {word}"] {
        match meaning {
          some(request) => check_means(line, puzzle, request)
          none => check_not_mistaken(line, puzzle, none)
        }
      }
    }
  }
}

test "a piece that's sent to a step goes there or nowhere" (seed: Int) {
  puzzle = puzzle_for(seed)
  for part in puzzle.names.parts() {
    for place in ["at", "on step", "at step"] {
      line = "put {puzzle.names.piece(part)} {place}"
      check_means("{line} 1", puzzle, :fit(part, 0))
      check_not_mistaken("{line} one", puzzle, :fit(part, 0))
      check_not_mistaken(line, puzzle, none)
    }
  }
}

table done_to_screws(verb: Str, part: Part) -> Request? {
  "look" or "l" or "describe" or "examine" or "count" or "c" | _ => :count(part)
  "remove" or "r" or "take" or "unscrew" or "u" | _ => :unscrew(part)
  "fit" or "f" or "put" or "refit" or "screw" or "s" or "tighten" | _ => :screw(part)
  _ | _ => none
}

test "a request about a piece's screws is never carried out on the piece" {
  puzzle = puzzle_for(each(0..10))
  for part in puzzle.names.parts() {
    name = puzzle.names.piece(part)
    for screws in [
      "the screws in {name}",
      "a screw from {name}",
      "the ones on {name}",
      "{name} screws",
    ] {
      for verb in verbs {
        if understood(verb, puzzle) is some(:desk(_)) { continue }
        check_not_mistaken("{verb} {screws}", puzzle, done_to_screws(verb, part))
      }

      check_means("count {screws}", puzzle, :count(part))
      check_means("unscrew {screws}", puzzle, :unscrew(part))
      check_means("tighten {screws}", puzzle, :screw(part))
    }
  }
}

test "the leftover screw can be called that in one word or two" (seed: Int) {
  puzzle = puzzle_for(seed)
  word = each("leftover", "left over", "Left  Over", "spare")
  for screw in ["the {word}", "the {word} screw", "the screw {word}", "the one {word}"] {
    check_means("look at {screw}", puzzle, :look_at_screws(puzzle.leftover))
    check_means("count {screw}", puzzle, :count_screws)
  }
}

// Every word that's only part of a name, whether that's his or the manual's.
fn words_in_names(puzzle: Puzzle) -> List<Text> {
  names = puzzle.names.parts().map(part => Text(puzzle.names.piece(part)))
    + Part.all.map(part => Text(part.title))
  words = names.flat_map(name => name.words().map(word => Text(word)))
  Set.of(words).keys().filter(word => {
    not [word, "the {word}", "the {word} one"].any(whole => names.has(whole))
  })
}

test "a word that describes a screw never picks out a piece" {
  puzzle = puzzle_for(each(0..10))
  for word in words_in_names(puzzle) {
    for screws in ["the {word} screw", "the {word} ones", "the screws {word}"] {
      for verb in verbs {
        line = "{verb} {screws}"
        some(:say(request)) = understood(line, puzzle) else continue
        expect (line, request is :count_screws | :look_at_screws(_)) == (line, true)
      }
    }
  }
}

test "part of a name still picks out the piece that the screws are in" {
  puzzle = puzzle_for(each(0..10))
  link = each("in", "on", "from", "of")
  for word in words_in_names(puzzle) {
    if understood("unscrew {word}", puzzle) is some(:say(request)) {
      check_means("unscrew the screws {link} the {word}", puzzle, request)
    }
  }
}

// Returns the line with a mark at each place where it could start or end a word, or stand alone.
fn with_mark(line: Str, mark: Str) -> List<Text> {
  words = line.words().map(word => Text(word))
  var lines = List<Text>()
  for at, word in words {
    for marked in ["{word}{mark}", "{mark}{word}", "{word} {mark}", "{mark} {word}"] {
      lines.push((words[..at] + [marked] + words[at + 1..]).join(" "))
    }
  }

  lines
}

const marks: List<Text> = [
  ".", ",", "!", "?", ";", ":", "…", "(", ")", "[", "]", "\"", "'", "`", "‘", "’", "“", "”",
]

test "no punctuation around a word changes the answer to a line" {
  game = Game.endless(77)
  mark = each(marks + ["??", "?!", ".?\""])
  endings: List<Text> = ["", "elbow", "the elbow at 3", "up", "3", "left over", "giraffe"]
  for verb in verbs.filter(verb => verb != "?") + ["3", "dance"] {
    for ending in endings {
      plain = reply_to(game, "{verb} {ending}")
      for line in with_mark("{verb} {ending}", mark) {
        expect (line, reply_to(game, line)) == (line, plain)
      }
    }
  }
}

// Takes `picks` as a run of marks.
fn run_of(picks: [u8]) -> Text { picks.map(pick => marks[Int(pick) % marks.size]).join("") }

test "any run of marks does what a full stop would, wherever it is" (picks: List<u8>, first: u8) {
  game = Game.endless(77)
  run = run_of([first]) + run_of(picks)
  for line in [
    "_push_ _the_ _elbow_",
    "push el_bow",
    "push_elbow",
    "push _ elbow",
    "push _élbow_",
    "_hang_ up_",
    "blame _-3_",
    "blame _+3_",
    "blame -_3",
    "blame 1_0",
    "_3_",
    "_-3_",
    "_?",
    "look left_ _over",
  ] {
    marked = line.replace("_", run)
    expect (marked, reply_to(game, marked)) == (marked, reply_to(game, line.replace("_", ".")))
  }
}

test "a character that isn't one of those marks stays part of its word" {
  puzzle = Game.endless(77).call.puzzle
  other = each("-", "+", "*", "_", "/", "\{", "<", "é", "–", "•", "«", "„")
  for line in ["push {other}elbow", "push elbow{other}", "push “{other}elbow{other}”"] {
    expect (line, understood(line, puzzle)) == (line, none)
  }
}

test "punctuation with no words says nothing, unless it's one question mark" {
  puzzle = puzzle_for(0)
  for line in ["?", " ?\t"] { expect commands.parse(line, puzzle) == :desk(:help) }
  for line in [".", "...", "??", "? ?", "?!"] { expect commands.parse(line, puzzle) == :nothing }
}

test "a line accuses him just if it says blame" {
  start = Game.endless(4242)
  for verb in verbs + ["", "step", "at", "the", "please", "trough", "3"] {
    for ending in ["3", "7", "7?", "step 3", "3, please"] {
      game = after(start, ["{verb} {ending}"])
      has_accused = game.call.has_accused_falsely or game.call.is_step_named
      expect (verb, ending, has_accused) == (verb, ending, verb is "blame" | "b")
    }
  }
}

// Between them, these callers have every name.
const callers = 10

test "the callers that are tried here have every name between them" {
  heard = List
    .filled_by(callers, seed => puzzle_for(seed))
    .flat_map(puzzle => puzzle.names.parts().map(part => Text(puzzle.names.piece(part))))
  for name in vague_names + Shape.all.flat_map(shape => names_for(shape)) {
    expect (name, heard.has(name)) == (name, true)
  }

  // One of these has all the words of the other, so some caller has to use both.
  expect List.filled_by(callers, seed => puzzle_for(seed).names).any(names => {
    names.parts().count(part => names.piece(part).ends_with("long plank")) == 2
  })
}

// Every command that takes a piece, with the request that it makes.
fn requests(name: Str, part: Part) -> List<(Text, Request)> {
  [
    ("look at {name}", :look(part)),
    ("push {name}", :push(part)),
    ("count {name}", :count(part)),
    ("count the screws in {name}", :count(part)),
    ("take {name} off", :remove(part)),
    ("put {name} back on", :fit(part, none)),
    ("fit {name} at step 2", :fit(part, 1)),
    ("turn {name} round", :turn(part)),
    ("unscrew {name}", :unscrew(part)),
    ("screw down {name}", :screw(part)),
  ]
}

// Checks that no command takes these words for a piece.
fn check_names_no_piece(words: Str, puzzle: Puzzle) {
  for (line, _) in requests(words, :base_frame) {
    expect (line, understood(line, puzzle)) == (line, none)
  }
}

test "each of his names in full picks out its own piece, with every command" {
  puzzle = puzzle_for(each(0..callers))
  for part in puzzle.names.parts() {
    for (line, request) in requests(puzzle.names.piece(part), part) {
      check_means(line, puzzle, request)
    }
  }
}

// He doesn't know what the player has in mind, so he can't follow these.
test "words that only point at a piece don't name one" {
  puzzle = puzzle_for(each(0..callers))
  for pointer in ["this", "that", "these", "those", "it", "the same", "another", "the other"] {
    for noun in ["", "one", "piece"] { check_names_no_piece("{pointer} {noun}", puzzle) }
  }

  for noun in words_in_names(puzzle) {
    for pointer in ["this", "that"] { check_names_no_piece("{pointer} {noun}", puzzle) }
  }
}

// Every choice of a name's words, in their own order, such as "one dropped".
fn shortenings(name: Str) -> List<Text> {
  var choices: List<Text> = [""]
  for word in name.words() {
    choices += choices.map(start => Text("{start} {word}".trim()))
  }

  choices.filter(choice => choice != "")
}

// Every way to say just this piece, in whole or in part.
fn ways_to_say(part: Part, puzzle: Puzzle) -> List<Text> {
  shortenings(puzzle.names.piece(part))
    .filter(words => understood("push {words}", puzzle) == some(:say(:push(part))))
}

const links: List<Text> = ["on", "off", "in", "from", "of", "over", "next to", "behind"]

test "something that's only said to be on a piece isn't taken for that piece" {
  puzzle = puzzle_for(each(0..callers))
  thing = each("one", "the one", "one screw", "the round one", "the piece", "something")
  names = puzzle.names.parts().flat_map(part => ways_to_say(part, puzzle))
  for name in names + Part.all.map(part => "the {part.title}") {
    for link in links { check_names_no_piece("{thing} {link} {name}", puzzle) }
  }
}

// A word of the manual's means a part, even if it's a small word elsewhere. He may object to it.
test "a line about a part in the manual's words is never taken to be about something else" {
  puzzle = puzzle_for(each(0..callers))
  others = puzzle.names.parts().map(part => Text(puzzle.names.piece(part)))
    + ["the screws", "the leftover"]
  for words in Part.all.flat_map(part => shortenings(part.title)) {
    for other in others {
      for both in ["the {words} on {other}", "{other} in the {words}"] {
        for (line, _) in requests(both, :base_frame) {
          expect (line, understood(line, puzzle) is none | some(:say(:jargon(_)))) == (line, true)
        }
      }
    }
  }
}

test "a line that names two pieces is about neither" {
  puzzle = puzzle_for(each(0..callers))
  link = each("off", "on", "from", "and")
  names = puzzle.names.parts().flat_map(part => ways_to_say(part, puzzle))
  for first in names {
    for second in names {
      line = "remove {first} {link} {second}"
      expect (line, understood(line, puzzle)) == (line, none)
    }
  }
}

// The words of a name that tell it from others.
fn telling_words(name: Str) -> List<Text> {
  name.words().map(word => Text(word)).filter(word => word is not "the" | "one")
}

test "a name that's shuffled, repeated or broken up isn't his" {
  puzzle = puzzle_for(each(0..callers))
  for part in puzzle.names.parts() {
    words = telling_words(puzzle.names.piece(part))
    for at, word in words {
      check_names_no_piece("the {word} {word}", puzzle)
      for later in words[at + 1..] {
        check_names_no_piece("the {later} {word}", puzzle)
        for small in links + ["the", "one", "a", "back", "please"] {
          check_names_no_piece("the {word} {small} {later}", puzzle)
        }
      }
    }
  }
}

test "any words may be left out of a name, so long as the rest fit no other" {
  puzzle = puzzle_for(each(0..callers))
  names = puzzle.names
  for part in names.parts() {
    for words in shortenings(names.piece(part)) {
      telling = telling_words(words)
      fitting =
        names.parts().filter(other => { telling.all(word => names.piece(other).words().has(word)) })

      only_points = telling == ["other"] or (telling.has("that") and not words.contains("one"))
      if fitting != [part] or only_points { continue }
      for (line, request) in requests(words, part) { check_means(line, puzzle, request) }
    }
  }
}
