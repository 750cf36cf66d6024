// Cabinets for the tests to share. The small one can be reasoned about by hand.
import random { Rng }
import ../cabinet { Cabinet, Move }
import ../chance { pick }
import ../design
import ../manual { Manual, Step }
import ../names { Names }
import ../parts { Part }
import ../puzzle { Puzzle }
import ./truth { part_at }

pub const base = 0
pub const left = 1
pub const right = 2
pub const back = 3
pub const top = 4
pub const kick = 5

// The left side can be reached by taking off the kick board, or the top and then the back.
pub fn small_manual() -> Manual {
  steps: List<Step> = [
    Step { part: :base_frame, mark: none, screw: :long, holes: 2, fixed_to: [], behind: [kick] },
    Step {
      part: :left_side,
      mark: :notch,
      screw: :long,
      holes: 3,
      fixed_to: [base],
      behind: [back, kick],
    },
    Step {
      part: :right_side,
      mark: :groove,
      screw: :long,
      holes: 2,
      fixed_to: [base],
      behind: [back],
    },
    Step {
      part: :back_panel,
      mark: none,
      screw: :short,
      holes: 2,
      fixed_to: [left, right],
      behind: [],
    },
    Step { part: :top_panel, mark: none, screw: :short, holes: 2, fixed_to: [back], behind: [] },
    Step { part: :kick_board, mark: none, screw: :medium, holes: 2, fixed_to: [base], behind: [] },
  ]
  Manual { title: "LITEN box", steps }
}

pub fn built_properly(manual: Manual) -> Cabinet {
  var cabinet = Cabinet.new(manual)
  for at, step in manual.steps { cabinet.apply(:fit(step.part, at)) }
  cabinet
}

pub fn manual_for(seed: Int) -> Manual {
  var rng = random.new(seed)
  design.invent(edit rng)
}

pub fn puzzle_for(seed: Int) -> Puzzle {
  var rng = random.new(seed)
  puzzle.deal(edit rng)
}

pub fn every_move(cabinet: Cabinet) -> List<Move> {
  var moves = List<Move>()
  for at in 0..cabinet.places.size {
    moves += [Move.remove(at), :turn_in_place(at), :unscrew(at), :screw(at)]
    for part in cabinet.floor { moves.push(:fit(part, at)) }
  }

  moves + cabinet.floor.map(part => Move.turn(part))
}

// Returns a line that asks for a move that he can make. Half of them take a piece off if they can,
// so that a few lines get deep into the cabinet.
pub fn some_work(edit rng: Rng, cabinet: Cabinet, names: Names) -> Text {
  allowed = every_move(cabinet).filter(move => can_do(cabinet, move))
  removals = allowed.filter(move => move is :remove(_))
  choices = if not removals.is_empty() and rng.chance(0.5) { removals } else { allowed }
  match pick(edit rng, choices) {
    :remove(at) => "remove {names.piece(part_at(cabinet, at))}"
    :fit(part, at) => "fit {names.piece(part)} at {at + 1}"
    :turn(part) => "turn {names.piece(part)}"
    :turn_in_place(at) => "turn {names.piece(part_at(cabinet, at))}"
    :unscrew(at) => "unscrew {names.piece(part_at(cabinet, at))}"
    :screw(at) => "screw {names.piece(part_at(cabinet, at))}"
  }
}

fn can_do(take cabinet: Cabinet, move: Move) -> Bool {
  cabinet.apply(move) catch _ { return false }
  true
}

// Finds a puzzle in which the caller has all of these names, and returns it with their parts.
pub fn puzzle_naming(wanted: [Str]) -> (Puzzle, List<Part>) {
  for seed in 0..1000 {
    puzzle = puzzle_for(seed)
    found = wanted.filter_map(
      name => puzzle.names.parts().first_where(part => puzzle.names.piece(part) == name)
    )
    if found.size == wanted.size { return (puzzle, found) }
  }

  panic("no caller has those names")
}

// Every word that's only part of a name, whether that's his or the manual's.
pub fn words_in_names(puzzle: Puzzle) -> List<Text> {
  names = puzzle.names.parts().map(part => Text(puzzle.names.piece(part)))
    + Part.all.map(part => Text(part.title))
  words = names.flat_map(name => name.words().map(word => Text(word)))
  Set.of(words).keys().filter(word => {
    not [word, "the {word}", "the {word} one"].any(whole => names.has(whole))
  })
}
