// Cabinets for the tests to share. The small one can be reasoned about by hand.
import random
import ./cabinet { Cabinet }
import ./design
import ./manual { Manual, Step }
import ./puzzle { Puzzle }

pub const base = 0
pub const left = 1
pub const right = 2
pub const back = 3
pub const top = 4
pub const kick = 5

// The left side can be reached by taking off the kick board, or the top and then the back.
pub fn small_manual() -> Manual {
  steps: List<Step> = [
    Step { part: :base_frame, mark: none, screw: :long, holes: 2, fixed_to: [], behind: [kick] },
    Step {
      part: :left_side,
      mark: :notch,
      screw: :long,
      holes: 3,
      fixed_to: [base],
      behind: [back, kick],
    },
    Step {
      part: :right_side,
      mark: :groove,
      screw: :long,
      holes: 2,
      fixed_to: [base],
      behind: [back],
    },
    Step {
      part: :back_panel,
      mark: none,
      screw: :short,
      holes: 2,
      fixed_to: [left, right],
      behind: [],
    },
    Step { part: :top_panel, mark: none, screw: :short, holes: 2, fixed_to: [back], behind: [] },
    Step { part: :kick_board, mark: none, screw: :medium, holes: 2, fixed_to: [base], behind: [] },
  ]
  Manual { title: "LITEN box", steps }
}

pub fn built_properly(manual: Manual) -> Cabinet {
  var cabinet = Cabinet.new(manual)
  for at, step in manual.steps { cabinet.apply(:fit(step.part, at)) }
  cabinet
}

pub fn manual_for(seed: Int) -> Manual {
  var rng = random.new(seed)
  design.invent(edit rng)
}

pub fn puzzle_for(seed: Int) -> Puzzle {
  var rng = random.new(seed)
  puzzle.deal(edit rng)
}
