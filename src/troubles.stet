// What makes the later calls of a shift harder.
import ./cabinet { Cabinet }
import ./manual { StepIndex }
import ./parts { Part }
import ./symptoms

pub table Trouble | announcement: Str {
  hurry           | "I haven't got long."
  plaster         | "My arm's in plaster, so I can only push a piece if I can see its screws."
  fright          | "It nearly had my foot, so I'm not pushing it again."
  checked         | "I've checked, and every piece is in its place and the right way round."
}

pub type PushRefusal = frightened | covered_by(StepIndex)

// Returns why he won't push this piece, unless he will. He'll always push one that's on the carpet.
pub fn refusal_to_push(troubles: [Trouble], cabinet: Cabinet, part: Part) -> PushRefusal? {
  claim (result is not none)
    == (cabinet.find(part) is some(at)
      and (troubles.has(:fright) or (troubles.has(:plaster) and cabinet.is_covered(at))))

  // His reason is true.
  claim (result is some(:frightened)) == (result is not none and troubles.has(:fright))
  claim if result is some(:covered_by(cover)) {
    cabinet.find(part) is some(at) and symptoms.inspect(cabinet, at) == :covered_by(cover)
  }

  at = try cabinet.find(part)
  if troubles.has(:fright) { return :frightened }
  if troubles.has(:plaster) { :covered_by(try cabinet.cover(at)) } else { none }
}
