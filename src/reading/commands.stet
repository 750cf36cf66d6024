// Turns a line that the player typed into a command.
import ../manual { StepIndex }
import ../names { Names }
import ../parts { Part, Screw }
import ../puzzle { Puzzle }
import ./pieces
import ./unclear { Unclear }
import ./words {
  is_small, is_whole_number, means_screws, mentions_screws, without_small, words_in_line,
}

// What the player does at the desk. The caller doesn't hear it.
pub type Desk = help | manual | notes | hang_up | next | quit

// What the player says down the line.
pub type Request =
  | look(Part)
  | look_at_screws(Screw)
  | push(Part)
  | count(Part)
  | count_screws
  | remove(Part)
  | fit(Part, StepIndex?)
  | turn(Part)
  | unscrew(Part)
  | screw(Part)
  | blame(StepIndex)
  | jargon(Part)  // The player used the manual's name for a part.

pub type Command =
  | nothing
  | desk(Desk)
  | say(Request)
  | number(Text)  // A whole number by itself, of any size. Its meaning depends on the call's stage.

type Verb = desk(Desk) | look | push | count | remove | fit | turn | unscrew | screw | blame

table verb_for(word: Str) -> Verb? {
  "help" or "h"                            => :desk(:help)
  "manual" or "m" or "instructions"        => :desk(:manual)
  "notes" or "n" or "names"                => :desk(:notes)
  "hang" or "hangup"                       => :desk(:hang_up)
  "next"                                   => :desk(:next)
  "quit" or "q" or "exit"                  => :desk(:quit)
  "look" or "l" or "describe" or "examine" => :look
  "push" or "p" or "wiggle" or "shake"     => :push
  "count" or "c"                           => :count
  "remove" or "r" or "take"                => :remove
  "fit" or "f" or "put" or "refit"         => :fit
  "turn" or "t" or "flip"                  => :turn
  "unscrew" or "u"                         => :unscrew
  "screw" or "s" or "tighten"              => :screw
  "blame" or "b"                           => :blame
  else                                     => none
}

// A word can turn a verb into one that the game doesn't have, as in "hang on" and "put down".
table changes_meaning(verb: Verb, word: Str) -> Bool {
  _                               | "please" => false
  :desk(:hang_up) or :desk(:quit) | _        => true
  :fit                            | "off" or "down" or "round" or "around" or "over" => true
  :screw                          | "off"    => true
  _                               | _        => false
}

pub fn parse(line: Str, puzzle: Puzzle) -> Command {
  claim if succeeds and result is :say(:blame(_)) { says_blame(line) }

  if line.trim() == "?" { return :desk(:help) }
  all_words = words_in_line(line)
  [first, ..] = all_words[..] else return :nothing
  verb = verb_for(first) else {
    if all_words.size == 1 and is_whole_number(first) { return :number(first) }
    fail Unclear.unknown_verb
  }

  rest = all_words[1..]
  if rest.any(word => changes_meaning(verb, word)) { fail Unclear.unknown_verb }

  words = without_small(rest)
  size = if mentions_screws(rest) and words.is_empty() {
    puzzle.leftover
  } else {
    screw_named(words, puzzle)
  }

  match verb {
    :desk(action) => :desk(action)
    :blame if pieces.says_the_back(rest) => fail Unclear.needs_step
    :blame => :say(:blame(step(words.join(" "), puzzle)))
    _ if pieces.says_the_back(rest) => fail Unclear.needs_piece
    :look if size is some(screw) => :say(:look_at_screws(screw))
    :count if size is not none or words.is_empty() => :say(:count_screws)
    :look | :push | :remove | :fit | :turn if mentions_screws(rest) => fail Unclear.about_screws
    :count | :unscrew | :screw if could_describe_screws(rest, puzzle.names) =>
      fail Unclear.about_screws
    :fit if words.last() is some(last) and last.to_int() is not none => {
      at = step(last, puzzle)
      phrase = pieces.name_phrase(rest)
      about(phrase[..phrase.size - 1], puzzle, part => :fit(part, at))
    }
    :fit if rest.has("at") or rest.has("step") => fail Unclear.needs_step
    :look => about(rest, puzzle, part => :look(part))
    :push => about(rest, puzzle, part => :push(part))
    :count => about(rest, puzzle, part => :count(part))
    :remove => about(rest, puzzle, part => :remove(part))
    :fit => about(rest, puzzle, part => :fit(part, none))
    :turn => about(rest, puzzle, part => :turn(part))
    :unscrew => about(rest, puzzle, part => :unscrew(part))
    :screw => about(rest, puzzle, part => :screw(part))
  }
}

pub spec fn says_blame(line: Str) -> Bool {
  words_in_line(line).first() is some(word) and word is "blame" | "b"
}

// Makes a request about the piece that the words name.
fn about(said: [Text], puzzle: Puzzle, request: fn(Part) -> Request) -> Command {
  words = without_small(said)
  if words.is_empty() or screw_named(words, puzzle) is not none { fail Unclear.needs_piece }
  match pieces.find(said, puzzle.names) {
    :by_his_name(part) => :say(request(part))
    :by_the_manual(part) => :say(:jargon(part))
  }
}

// "The short screw" isn't about "the short plank". So in a line about screws, part of a name only
// counts where it plainly says which piece they're in, as in "the screws in the short one".
fn could_describe_screws(words: [Text], names: Names) -> Bool {
  at = words.find_last_where(word => means_screws(word)) else return false
  says_where = words.first_items(at + 2).all(word => is_small(word))
  not says_where and pieces.named_in_full(words, names) is none
}

fn screw_named(words: [Text], puzzle: Puzzle) -> Screw? {
  [word] = words else return none
  if word is "leftover" | "spare" { return puzzle.leftover }
  puzzle.names.sizes().first_where(size => word == puzzle.names.screw(size))
}

// Reads a number by itself as a step, for the call log. One too large for an Int isn't a command.
pub fn numbered_step(number: Str, puzzle: Puzzle) -> StepIndex {
  if number.to_int() is none { fail Unclear.unknown_verb }
  step(number, puzzle)
}

fn step(word: Str, puzzle: Puzzle) -> StepIndex {
  number = word.to_int() else fail Unclear.needs_step
  if not 1 <= number <= puzzle.as_built.manual.steps.size { fail Unclear.needs_step }
  number - 1
}
