// Turns a line that the player typed into a command.
import ../manual { StepIndex }
import ../names { Names }
import ../parts { Part, Screw }
import ../puzzle { Puzzle }
import ./words {
  is_small, is_whole_number, means_screws, mentions_screws, without_small, words_in_line, words_of,
}

// What the player does at the desk. The caller doesn't hear it.
pub type Desk = help | manual | notes | hang_up | next | quit

// What the player says down the line.
pub type Request =
  | look(Part)
  | look_at_screws(Screw)
  | push(Part)
  | count(Part)
  | count_screws
  | remove(Part)
  | fit(Part, StepIndex?)
  | turn(Part)
  | unscrew(Part)
  | screw(Part)
  | blame(StepIndex)
  | jargon(Part)  // The player used the manual's name for a part.

pub type Command =
  | nothing
  | desk(Desk)
  | say(Request)
  | number(Text)  // A whole number by itself, of any size. Its meaning depends on the call's stage.

pub type Unclear =
  | unknown_verb
  | needs_piece
  | needs_step
  | about_screws  // Taken as a request about a piece, the line could do the wrong thing.
  | unknown_name
  | ambiguous(List<Part>)

type Verb = desk(Desk) | look | push | count | remove | fit | turn | unscrew | screw | blame

table verb_for(word: Str) -> Verb? {
  "help" or "h"                            => :desk(:help)
  "manual" or "m" or "instructions"        => :desk(:manual)
  "notes" or "n" or "names"                => :desk(:notes)
  "hang" or "hangup"                       => :desk(:hang_up)
  "next"                                   => :desk(:next)
  "quit" or "q" or "exit"                  => :desk(:quit)
  "look" or "l" or "describe" or "examine" => :look
  "push" or "p" or "wiggle" or "shake"     => :push
  "count" or "c"                           => :count
  "remove" or "r" or "take"                => :remove
  "fit" or "f" or "put" or "refit"         => :fit
  "turn" or "t" or "flip"                  => :turn
  "unscrew" or "u"                         => :unscrew
  "screw" or "s" or "tighten"              => :screw
  "blame" or "b"                           => :blame
  else                                     => none
}

// A word can turn a verb into one that the game doesn't have, as in "hang on" and "put down".
table changes_meaning(verb: Verb, word: Str) -> Bool {
  _                               | "please" => false
  :desk(:hang_up) or :desk(:quit) | _        => true
  :fit                            | "off" or "down" or "round" or "around" or "over" => true
  :screw                          | "off"    => true
  _                               | _        => false
}

pub fn parse(line: Str, puzzle: Puzzle) -> Command {
  claim if succeeds and result is :say(:blame(_)) { says_blame(line) }

  if line.trim() == "?" { return :desk(:help) }
  all_words = words_in_line(line)
  [first, ..] = all_words[..] else return :nothing
  verb = verb_for(first) else {
    if all_words.size == 1 and is_whole_number(first) { return :number(first) }
    fail Unclear.unknown_verb
  }

  rest = all_words[1..]
  if rest.any(word => changes_meaning(verb, word)) { fail Unclear.unknown_verb }

  words = without_small(rest)
  size = if mentions_screws(rest) and words.is_empty() {
    puzzle.leftover
  } else {
    screw_named(words, puzzle)
  }

  match verb {
    :desk(action) => :desk(action)
    :blame if says_the_back(rest) => fail Unclear.needs_step
    :blame => :say(:blame(step(words.join(" "), puzzle)))
    _ if says_the_back(rest) => fail Unclear.needs_piece
    :look if size is some(screw) => :say(:look_at_screws(screw))
    :count if size is not none or words.is_empty() => :say(:count_screws)
    :look | :push | :remove | :fit | :turn if mentions_screws(rest) => fail Unclear.about_screws
    :count | :unscrew | :screw if could_describe_screws(rest, puzzle.names) =>
      fail Unclear.about_screws
    :fit if words.last() is some(last) and last.to_int() is not none => {
      at = step(last, puzzle)
      phrase = name_phrase(rest)
      about(phrase[..phrase.size - 1], puzzle, part => :fit(part, at))
    }
    :fit if rest.has("at") or rest.has("step") => fail Unclear.needs_step
    :look => about(rest, puzzle, part => :look(part))
    :push => about(rest, puzzle, part => :push(part))
    :count => about(rest, puzzle, part => :count(part))
    :remove => about(rest, puzzle, part => :remove(part))
    :fit => about(rest, puzzle, part => :fit(part, none))
    :turn => about(rest, puzzle, part => :turn(part))
    :unscrew => about(rest, puzzle, part => :unscrew(part))
    :screw => about(rest, puzzle, part => :screw(part))
  }
}

pub spec fn says_blame(line: Str) -> Bool {
  words_in_line(line).first() is some(word) and word is "blame" | "b"
}

// Makes a request about the piece that the words name.
fn about(said: [Text], puzzle: Puzzle, request: fn(Part) -> Request) -> Command {
  words = without_small(said)
  if words.is_empty() or screw_named(words, puzzle) is not none { fail Unclear.needs_piece }
  phrase = name_phrase(said)
  part = piece_with(words, puzzle.names) else {
    titled = Part.all.first_where(part => has_all(part.title, words)) else fail Unclear.unknown_name
    refuse_stray_one(said, titled.title)
    return :say(:jargon(titled))
  }

  name = puzzle.names.piece(part)
  refuse_stray_one(said, name)
  if not is_cut_from(phrase, name) { fail Unclear.unknown_name }

  // These point at a piece that the player has in mind, though they're in two of his names too.
  if phrase is ["that", ..] | ["other"] { fail Unclear.needs_piece }
  :say(request(part))
}

// A "one" that comes before a name and isn't part of it is something else: another piece, as in
// "the one on the sword", or a screw, as in "take one off Gerald".
fn refuse_stray_one(said: [Text], name: Str) {
  phrase = name_phrase(said)
  if phrase is not ["one", ..] or is_cut_from(phrase, name) { return }
  is_screw = said.first_where(word => word is "the" | "one") == "one" or mentions_screws(said)
  fail if is_screw { Unclear.about_screws } else { Unclear.needs_piece }
}

// Returns the stretch of a line that should be a name, by dropping the small words at each end. It
// keeps a "one" in front, since some of his names begin with that.
fn name_phrase(said: [Text]) -> [Text] {
  last = said.find_last_where(word => not is_small(word)) else return said[..0]
  first = said[..last].find_where(word => word == "one" or not is_small(word)) else last
  said[first..last + 1]
}

// Finds the piece whose name is these words, or else the only one whose name has them all.
fn piece_with(words: [Text], names: Names) -> Part? {
  if piece_named_in_full(words, names) is some(part) { return part }
  matches = names.parts().filter(part => has_all(names.piece(part), words))
  if matches.size > 1 { fail Unclear.ambiguous(matches) }
  matches.first()
}

fn piece_named_in_full(words: [Text], names: Names) -> Part? {
  names.parts().first_where(part => without_small(words_of(names.piece(part))) == words)
}

// "Back" is a small word in "put it back", but "the back" is a part. If "panel" follows, that's the
// manual's name for it, and is read like any other.
fn says_the_back(words: [Text]) -> Bool {
  for at in 0..words.size {
    if words[at..] is ["the", "back", ..] and words.get(at + 2) != "panel" { return true }
  }

  false
}

// "The short screw" isn't about "the short plank". So in a line about screws, part of a name only
// counts where it plainly says which piece they're in, as in "the screws in the short one".
fn could_describe_screws(words: [Text], names: Names) -> Bool {
  at = words.find_last_where(word => means_screws(word)) else return false
  says_where = words.first_items(at + 2).all(word => is_small(word))
  not says_where and piece_named_in_full(without_small(words), names) is none
}

fn screw_named(words: [Text], puzzle: Puzzle) -> Screw? {
  [word] = words else return none
  if word is "leftover" | "spare" { return puzzle.leftover }
  puzzle.names.sizes().first_where(size => word == puzzle.names.screw(size))
}

// Reads a number by itself as a step, for the call log. One too large for an Int isn't a command.
pub fn numbered_step(number: Str, puzzle: Puzzle) -> StepIndex {
  if number.to_int() is none { fail Unclear.unknown_verb }
  step(number, puzzle)
}

fn step(word: Str, puzzle: Puzzle) -> StepIndex {
  number = word.to_int() else fail Unclear.needs_step
  if not 1 <= number <= puzzle.as_built.manual.steps.size { fail Unclear.needs_step }
  number - 1
}

fn has_all(name: Str, words: [Text]) -> Bool {
  own = words_of(name)
  words.all(word => own.has(word))
}

// Whether the words are the name, with none or some of its words left out.
fn is_cut_from(words: [Text], name: Str) -> Bool {
  var matched = 0
  for own in words_of(name) {
    if words.get(matched) == own { matched += 1 }
  }

  matched == words.size
}
