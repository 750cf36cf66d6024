// The caller's afternoon. He builds the cabinet one piece and one screw at a time, so the leftover
// screw is whatever his mistake really leaves in the saucer.
part proofs/mistakes

import ./cabinet { Cabinet }
import ./manual { Manual, Step, StepIndex }
import ./parts { Part, Screw }

pub type Slip =
  | skipped_screw
  | backwards
  | swapped_twins         // He goes on to put this step's piece in its twin's place.
  | shorter_screw(Screw)  // He runs out of these at the last step that needs them.

// The four kinds of mistake. A screw that's too short is one kind, whatever its length.
pub type SlipKind = skipped_screw | backwards | swapped_twins | shorter_screw

pub fn Slip.kind(self) -> SlipKind {
  match self {
    :skipped_screw => :skipped_screw
    :backwards => :backwards
    :swapped_twins => :swapped_twins
    :shorter_screw(_) => :shorter_screw
  }
}

pub data Mistake { at: StepIndex, slip: Slip }

// Lists every mistake that would leave exactly one screw over.
pub fn possible(manual: Manual) -> List<Mistake> {
  claim every mistake in result { can_make(manual, mistake) }
  claim result.size >= 2 * manual.steps.size

  var mistakes = List<Mistake>()
  for at, step in manual.steps {
    invariant every mistake in mistakes { can_make(manual, mistake) }

    later = manual.steps[at + 1..]
    mistakes.push(Mistake { at, slip: :skipped_screw })
    mistakes.push(Mistake { at, slip: :backwards })
    if later.any(other => can_be_swapped(step, other)) {
      mistakes.push(Mistake { at, slip: :swapped_twins })
    }

    for screw in Screw.all {
      invariant every mistake in mistakes { can_make(manual, mistake) }

      if screw.millimeters < step.screw.millimeters and later.any(other => other.screw == screw) {
        mistakes.push(Mistake { at, slip: :shorter_screw(screw) })
      }
    }
  }

  mistakes
}

fn can_be_swapped(step: Step, other: Step) -> Bool {
  other.part == step.part.twin()
    and other.screw == step.screw
    and (other.holes - step.holes).abs() == 1
}

pub spec fn can_make(manual: Manual, mistake: Mistake) -> Bool {
  step = manual.steps.get(mistake.at) else return false
  match mistake.slip {
    :skipped_screw | :backwards => true
    :swapped_twins => any later in mistake.at + 1..manual.steps.size {
      can_be_swapped(step, manual.steps[later])
    }
    :shorter_screw(screw) =>
      screw.millimeters < step.screw.millimeters and manual.needs(mistake.at + 1, screw) > 0
  }
}

pub fn build(manual: Manual, mistake: Mistake) -> Cabinet {
  proved require can_make(manual, mistake)
  claim never panics
  claim result.manual == manual
  claim result.floor.is_empty() and every place in result.places { place.part is not none }
  claim result.saucer == [manual.steps[mistake.at].screw]

  // The step that he gets the blame for is the first one that's wrong.
  claim not result.matches_step(mistake.at)
  claim every at in 0..mistake.at { result.matches_step(at) }

  var cabinet = Cabinet.new(manual)
  for at in 0..manual.steps.size {
    invariant cabinet.manual == manual
    invariant has_pieces_up_to(cabinet, at, mistake)
    invariant has_screws_up_to(cabinet, at, mistake)
    invariant is_first_wrong(cabinet, at, mistake)

    attempt_step(edit cabinet, at, mistake) catch _ { panic("the steps can be done in order") }
  }

  proof only_screw(cabinet.saucer, manual.steps[mistake.at].screw)
  cabinet
}

fn attempt_step(edit cabinet: Cabinet, at: StepIndex, mistake: Mistake) {
  proved require at < cabinet.places.size and can_make(cabinet.manual, mistake)
  proved require has_pieces_up_to(cabinet, at, mistake)
  proved require has_screws_up_to(cabinet, at, mistake)
  proved require is_first_wrong(cabinet, at, mistake)
  claim never panics
  claim succeeds and cabinet.manual == old cabinet.manual
  claim has_pieces_up_to(cabinet, at + 1, mistake)
  claim has_screws_up_to(cabinet, at + 1, mistake)
  claim is_first_wrong(cabinet, at + 1, mistake)

  spec manual = cabinet.manual
  proof parts_differ(manual)
  proof if mistake.slip is :swapped_twins { twin_is_later(manual, mistake) }
  prove every size: Screw {
    in_saucer(manual, mistake, at + 1, size)
        == max(in_saucer(manual, mistake, at, size) - screws_for(manual, mistake, at, size), 0)
      and (at > mistake.at
        or in_saucer(manual, mistake, at, size) >= screws_for(manual, mistake, at, size))
  } by {
    step_takes_its_screws(manual, mistake, at, size)
  }

  put_piece(edit cabinet, at, mistake)
  drive_all(edit cabinet, at, screws_picked_up(cabinet, at, mistake))

  // The earlier steps are untouched, and this one is right or wrong as it should be.
  prove every earlier in 0..at {
    cabinet.matches_step(earlier) == (old cabinet).matches_step(earlier)
  }

  spec proper = cabinet.places[at].screws.count(screw => screw == manual.steps[at].screw)
  prove if at < mistake.at { proper == manual.steps[at].holes }
  prove if at < mistake.at { cabinet.matches_step(at) }
  prove if at == mistake.at and mistake.slip is :skipped_screw | :shorter_screw(_) {
    proper < manual.steps[at].holes
  }

  prove if cabinet.matches_step(at) { proper == manual.steps[at].holes }
  prove if at == mistake.at { not cabinet.matches_step(at) }
}

fn put_piece(edit cabinet: Cabinet, at: StepIndex, mistake: Mistake) {
  proved require at < cabinet.places.size and can_make(cabinet.manual, mistake)
  proved require has_pieces_up_to(cabinet, at, mistake)
  claim never panics
  claim succeeds and cabinet.manual == old cabinet.manual and cabinet.saucer == old cabinet.saucer
  claim every k, place in cabinet.places { place.screws == (old cabinet.places)[k].screws }
  claim has_pieces_up_to(cabinet, at + 1, mistake)

  proof parts_differ(cabinet.manual)
  proof if mistake.slip is :swapped_twins { twin_is_later(cabinet.manual, mistake) }
  part = part_picked_up(cabinet.manual, at, mistake)
  prove every place in cabinet.places { place.part != part }
  prove cabinet.floor.has(part)
  if at == mistake.at and mistake.slip is :backwards { cabinet.turn(part) }
  cabinet.put(part, at)
}

fn part_picked_up(manual: Manual, at: StepIndex, mistake: Mistake) -> Part {
  proved require at < manual.steps.size and can_make(manual, mistake)
  claim never panics
  claim result == piece_for(manual, mistake, at)
  claim result.fits_place_of(manual.steps[at].part)

  proof parts_differ(manual)
  wanted = manual.steps[at].part
  is_mixed_up =
    mistake.slip is :swapped_twins and wanted.fits_place_of(manual.steps[mistake.at].part)
  if is_mixed_up { wanted.twin() else panic("only twins are swapped") } else { wanted }
}

fn screws_picked_up(cabinet: Cabinet, at: StepIndex, mistake: Mistake) -> List<Screw> {
  proved require at < cabinet.places.size and can_make(cabinet.manual, mistake)
  proved require has_pieces_up_to(cabinet, at + 1, mistake)
  claim never panics
  claim result.size <= cabinet.holes_that_line_up(at)
  claim every size: Screw {
    result.count(screw => screw == size) == screws_for(cabinet.manual, mistake, at, size)
  }

  proof parts_differ(cabinet.manual)
  prove cabinet.holes_that_line_up(at) == holes_found(cabinet.manual, mistake, at)
  var screws = List.filled(cabinet.usable_holes(at), cabinet.manual.steps[at].screw)
  if at == mistake.at and mistake.slip is :skipped_screw { _ = screws.pop() }
  if at == mistake.at and mistake.slip is :shorter_screw(shorter) { screws[0] = shorter }
  screws
}

// He goes without a screw if he has run out of that size.
fn drive_all(edit cabinet: Cabinet, at: StepIndex, screws: [Screw]) {
  proved require at < cabinet.places.size and cabinet.places[at].part is not none
  proved require not cabinet.is_covered(at) and cabinet.places[at].screws.is_empty()
  proved require screws.size <= cabinet.holes_that_line_up(at)
  claim never panics
  claim succeeds and differs_by_screws_at(cabinet, old cabinet, at)
  claim has_driven(cabinet, old cabinet, at, screws)

  for done, screw in screws {
    invariant differs_by_screws_at(cabinet, old cabinet, at)
    invariant has_driven(cabinet, old cabinet, at, screws[..done])

    if cabinet.saucer.has(screw) { cabinet.drive(at, screw) }
  }
}
