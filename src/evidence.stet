// Decides whether the player can be sure of a call's mistake before making a move.
import ./cabinet { Cabinet }
import ./mistakes
import ./names { Names }
import ./puzzle { Puzzle }
import ./speech { Speaker }
import ./symptoms
import ./troubles { Trouble, refusal_to_push }

// A call is settled if no other mistake would give the same complaint and the same answers. The
// player can't know which mistakes are fair enough to deal, so this tries them all.
pub fn is_settled(puzzle: Puzzle, troubles: [Trouble]) -> Bool {
  manual = puzzle.as_built.manual
  truth = answers(puzzle.as_built, puzzle.names, troubles)
  for mistake in mistakes.possible(manual) {
    if mistake == puzzle.mistake { continue }
    rival = mistakes.build(manual, mistake)
    if fits_complaint(rival, puzzle) and answers(rival, puzzle.names, troubles) == truth {
      return false
    }
  }

  true
}

fn fits_complaint(cabinet: Cabinet, puzzle: Puzzle) -> Bool {
  cabinet.saucer == [puzzle.leftover]
    and puzzle.wobbles.all(
      part => cabinet.find(part) is some(at) and symptoms.push(cabinet, at) != :firm
    )
}

// What he'd say to every look and count, and to each push that he's willing to make.
fn answers(cabinet: Cabinet, names: Names, troubles: [Trouble]) -> List<Text> {
  speaker = Speaker { cabinet, names, answers_given: 0 }
  var said: List<Text> = [speaker.count_screws()]
  for part in names.parts() {
    said += [speaker.look(part), speaker.count(part)]
    if refusal_to_push(troubles, cabinet, part) is none { said.push(speaker.push(part)) }
  }

  said
}
