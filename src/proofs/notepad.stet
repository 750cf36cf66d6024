// Proves that turning a piece in place leaves the cabinet and the notes just as removing, turning
// and fitting it would.
part of notepad

pub fn a_turn_is_three_moves(
  start: Cabinet,
  notes: Notepad,
  at: StepIndex,
  part: Part,
) -> ProofOnly<Bool> {
  proved require at < start.places.size and start.places[at].part == part
  proved require notes.is_true_of(start)
  claim succeeds == (start.holder(at) is none and not start.is_covered(at))
  claim if succeeds { result }

  var quick = copy start, quick_notes = copy notes
  quick.apply(:turn_in_place(at))
  quick_notes.note_move(:turn_in_place(at), quick, proof_only(start))

  var slow = copy start, slow_notes = copy notes
  slow.apply(:remove(at))
  slow_notes.note_move(:remove(at), slow, proof_only(start))
  spec removed = slow
  prove slow.floor.has(part)
  slow.apply(:turn(part))
  slow_notes.note_move(:turn(part), slow, proof_only(removed))
  spec turned = slow
  prove slow.floor.has(part)
  prove part.fits_place_of(slow.manual.steps[at].part)
  prove not slow.is_covered(at)
  prove every under in slow.manual.steps[at].fixed_to { slow.places[under].part is not none }
  slow.apply(:fit(part, at))
  slow_notes.note_move(:fit(part, at), slow, proof_only(turned))

  prove identical(quick, slow)
  prove every other: StepIndex {
    symptoms.rests_on(removed, other, at) == symptoms.rests_on(slow, other, at)
  } by {
    symptoms.rests_alike(removed, slow, other, at)
  }

  prove every other: StepIndex { quick_notes.felt.get(other) == slow_notes.felt.get(other) }
  prove quick_notes.counted.get(at) == slow_notes.counted.get(at)
  prove quick_notes.has_pushes_and_counts_of(slow_notes)
  prove quick_notes.felt == slow_notes.felt
  prove quick_notes.counted == slow_notes.counted
  prove quick_notes.measured == slow_notes.measured
  prove quick_notes.seen == slow_notes.seen
  proof_only(identical(quick, slow) and quick_notes == slow_notes)
}
