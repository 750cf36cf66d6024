// Proves that a refused push gives away nothing about a covered joint.
part of call

// Whether two calls are at the same point, and their cabinets differ only in covered screws.
spec fn sound_alike(a: Call, b: Call) -> Bool {
  speech.look_alike(a.cabinet, b.cabinet)
    and identical(a.puzzle.names, b.puzzle.names)
    and identical(a.notepad, b.notepad)
    and a.caller == b.caller
    and a.troubles == b.troubles
    and a.answers_given == b.answers_given
    and a.patience == b.patience
    and a.moves_made == b.moves_made
}

// If one caller refuses a push then so does the other, and the player can't tell them apart.
pub fn a_refused_push_shows_nothing(take a: Call, take b: Call, part: Part) -> ProofOnly<Bool> {
  proved require sound_alike(a, b) and refusal_to_push(a.troubles, a.cabinet, part) is not none
  proved require a.stage == :talking and not a.cabinet.is_right()
  proved require b.stage == :talking and not b.cabinet.is_right()
  claim result

  prove a.cabinet.find(part) == b.cabinet.find(part)
  prove refusal_to_push(a.troubles, a.cabinet, part) == refusal_to_push(b.troubles, b.cabinet, part)
  says_the_same = a.hear(:push(part)) == b.hear(:push(part))
  proof_only(says_the_same and sound_alike(a, b) and a.stage == b.stage)
}
