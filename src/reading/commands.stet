// Turns a line that the player typed into a command. words.stet splits the line, this file picks
// the command, and pieces.stet and screws.stet find what it's about.
import ../manual { StepIndex }
import ../names { Names }
import ../parts { Part, Screw }
import ../puzzle { Puzzle }
import ./pieces
import ./screws { could_describe_screws, subject_of }
import ./unclear { Unclear }
import ./words { is_whole_number, mentions_screws, without_small, words_in_line }

// What the player does at the desk. The caller doesn't hear it.
pub type Desk = help | manual | notes | hang_up | next | quit

// What the player says down the line.
pub type Request =
  | look(Part)
  | look_at_screws(Screw)
  | push(Part)
  | count(Part)
  | count_screws
  | remove(Part)
  | fit(Part, StepIndex?)
  | turn(Part)
  | unscrew(Part)
  | screw(Part)
  | blame(StepIndex)
  | jargon(Part)  // The player used the manual's name for a part.

pub type Command =
  | nothing
  | desk(Desk)
  | say(Request)
  | number(Text)  // A whole number by itself, of any size. Its meaning depends on the call's stage.

type Action = look | push | count | remove | fit | turn | unscrew | screw | blame
type Verb = desk(Desk) | say(Action)

table verb_for(word: Str) -> Verb? {
  "help" or "h"                            => :desk(:help)
  "manual" or "m" or "instructions"        => :desk(:manual)
  "notes" or "n" or "names"                => :desk(:notes)
  "hang" or "hangup"                       => :desk(:hang_up)
  "next"                                   => :desk(:next)
  "quit" or "q" or "exit"                  => :desk(:quit)
  "look" or "l" or "describe" or "examine" => :say(:look)
  "push" or "p" or "wiggle" or "shake"     => :say(:push)
  "count" or "c"                           => :say(:count)
  "remove" or "r" or "take"                => :say(:remove)
  "fit" or "f" or "put" or "refit"         => :say(:fit)
  "turn" or "t" or "flip"                  => :say(:turn)
  "unscrew" or "u"                         => :say(:unscrew)
  "screw" or "s" or "tighten"              => :say(:screw)
  "blame" or "b"                           => :say(:blame)
  else                                     => none
}

// A word can turn a verb into one that the game doesn't have, as in "hang on" and "put down".
table changes_meaning(verb: Verb, word: Str) -> Bool {
  _                               | "please" => false
  :desk(:hang_up) or :desk(:quit) | _        => true
  :say(:fit)                      | "off" or "down" or "round" or "around" or "over" => true
  :say(:screw)                    | "off"    => true
  _                               | _        => false
}

pub fn parse(line: Str, puzzle: Puzzle) -> Command {
  claim if succeeds and result is :say(:blame(_)) { says_blame(line) }

  if line.trim() == "?" { return :desk(:help) }
  words = words_in_line(line)
  [first, ..] = words[..] else return :nothing
  rest = words[1..]
  if rest.is_empty() and is_whole_number(first) { return :number(first) }

  verb = verb_for(first) else fail Unclear.unknown_verb
  if rest.any(word => changes_meaning(verb, word)) { fail Unclear.unknown_verb }
  match verb {
    :desk(action) => :desk(action)
    :say(action) => :say(request(action, rest, puzzle))
  }
}

pub spec fn says_blame(line: Str) -> Bool {
  words_in_line(line).first() is some(word) and word is "blame" | "b"
}

// `words` are those that follow the verb.
fn request(action: Action, words: [Text], puzzle: Puzzle) -> Request {
  // This comes first, since all the other rules take "back" for a small word.
  if pieces.says_the_back(words) {
    fail if action == :blame { Unclear.needs_step } else { Unclear.needs_piece }
  }

  // These two need no piece, so they come before the rule that keeps screws and pieces apart.
  if action == :look and subject_of(words, puzzle) is :screws(size) { return :look_at_screws(size) }
  if action == :count and subject_of(words, puzzle) != :piece { return :count_screws }

  if confuses_screws_with_piece(action, words, puzzle.names) { fail Unclear.about_screws }
  match action {
    :look => about(words, puzzle, part => :look(part))
    :push => about(words, puzzle, part => :push(part))
    :count => about(words, puzzle, part => :count(part))
    :remove => about(words, puzzle, part => :remove(part))
    :fit => request_to_fit(words, puzzle)
    :turn => about(words, puzzle, part => :turn(part))
    :unscrew => about(words, puzzle, part => :unscrew(part))
    :screw => about(words, puzzle, part => :screw(part))
    :blame => :blame(step(without_small(words).join(" "), puzzle))
  }
}

// An action on a whole piece can't be done to screws. One on a piece's screws may mention them, so
// long as the piece is plain.
fn confuses_screws_with_piece(action: Action, words: [Text], names: Names) -> Bool {
  match action {
    :look | :push | :remove | :fit | :turn => mentions_screws(words)
    :count | :unscrew | :screw => could_describe_screws(words, names)
    :blame => false
  }
}

// A number after the name is the step whose place the piece goes in, with or without an "at".
fn request_to_fit(words: [Text], puzzle: Puzzle) -> Request {
  phrase = pieces.name_phrase(words)
  if phrase.last() is some(last) and last.to_int() is not none {
    at = step(last, puzzle)
    return about(phrase[..phrase.size - 1], puzzle, part => :fit(part, at))
  }

  if words.has("at") or words.has("step") { fail Unclear.needs_step }
  about(words, puzzle, part => :fit(part, none))
}

// Makes a request about the piece that the words name.
fn about(words: [Text], puzzle: Puzzle, request_for: fn(Part) -> Request) -> Request {
  if subject_of(words, puzzle) != :piece { fail Unclear.needs_piece }
  match pieces.find(words, puzzle.names) {
    :by_his_name(part) => request_for(part)
    :by_the_manual(part) => :jargon(part)
  }
}

// Reads a number by itself as a step, for the call log. One too large for an Int isn't a command.
pub fn numbered_step(number: Str, puzzle: Puzzle) -> StepIndex {
  if number.to_int() is none { fail Unclear.unknown_verb }
  step(number, puzzle)
}

fn step(word: Str, puzzle: Puzzle) -> StepIndex {
  number = word.to_int() else fail Unclear.needs_step
  if not 1 <= number <= puzzle.as_built.manual.steps.size { fail Unclear.needs_step }
  number - 1
}
