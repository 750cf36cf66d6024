// The score for a call that's over, and what really happened, and the rank for a whole shift.
import ./cabinet { Move }
import ./call { Call }
import ./parts { Part }
import ./puzzle { Puzzle }
import ./rota { Row }
import ./screen

table Goal   | words: Str {
  fixed      | "Fixed the cabinet"
  named_step | "Named the step, with no false accusation"
  shortest   | "Found the shortest repair"
}

fn is_met(goal: Goal, call: Call) -> Bool {
  match goal {
    :fixed => call.cabinet.is_right()
    :named_step => call.is_step_named and not call.has_accused_falsely
    :shortest => call.cabinet.is_right() and call.moves_made <= call.puzzle.best_repair.size
  }
}

pub fn stars(call: Call) -> Size { Goal.all.count(goal => is_met(goal, call)) }

pub fn page(call: Call) -> Text {
  var lines: List<Text> = [
    "==== Call {call.number} is over ====",
    screen.paragraph(story(call.puzzle)),
    "",
  ]
  for goal in Goal.all {
    lines.push("  [{if is_met(goal, call) { "*" } else { " " }}] {goal.words}")
  }

  if not is_met(:shortest, call) {
    lines += ["", "It can be done in {call.puzzle.best_repair.size} moves:"]
    for move in call.puzzle.best_repair { lines.push("  {command_for(move, call.puzzle)}") }
  }

  lines.join("\n")
}

pub fn end_of_shift(number: u32, earned: Size) -> Text {
  """
    ==== Shift {number} is over ====
    {earned.with_noun("star", "stars")} out of {Row.all.size * Goal.all.size}. {rank(earned)}.
    """
}

table rank(earned: Size) -> Str {
  15      => "Employee of the month"
  11..=14 => "Senior adviser"
  6..=10  => "Kept on"
  else    => "Moved to the warehouse"
}

fn story(puzzle: Puzzle) -> Text {
  at = puzzle.mistake.at
  step = puzzle.as_built.manual.steps[at]
  piece = both_names(step.part, puzzle)
  deed = match puzzle.mistake.slip {
    :skipped_screw => "left a screw out of {piece}"
    :backwards => "put {piece} on backwards, so one hole didn't line up"
    :swapped_twins => "mixed up {piece} with {both_names(puzzle.as_built.part_at(at), puzzle)}"
    :shorter_screw(screw) => "put a {screw.millimeters} mm screw in {piece}, which takes {step.screw.millimeters} mm, and so he ran out of them later"
  }

  "At step {at + 1}, he {deed}."
}

// Returns what the player would type to ask for a move of the best repair.
fn command_for(move: Move, puzzle: Puzzle) -> Text {
  (cabinet, names) = (puzzle.as_built, puzzle.names)
  match move {
    :remove(at) => "remove {names.piece(cabinet.part_at(at))}"
    :unscrew(at) => "unscrew {names.piece(cabinet.part_at(at))}"
    :screw(at) => "screw {names.piece(cabinet.part_at(at))}"
    :turn(part) => "turn {names.piece(part)}"
    :turn_in_place(at) => "turn {names.piece(cabinet.part_at(at))}"
    :fit(part, at) if part == cabinet.part_at(at) => "fit {names.piece(part)}"
    :fit(part, at) => "fit {names.piece(part)} at {at + 1}"
  }
}

fn both_names(part: Part, puzzle: Puzzle) -> Text {
  "the {part.title} (\"{puzzle.names.piece(part)}\")"
}
