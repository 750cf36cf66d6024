// The caller's afternoon. He builds the cabinet one piece and one screw at a time, so the leftover
// screw is whatever his mistake really leaves in the saucer.
import ./cabinet { Cabinet }
import ./manual { Manual, StepIndex }
import ./parts { Part, Screw }

pub type Slip =
  | skipped_screw
  | backwards
  | swapped_twins         // He goes on to put this step's piece in its twin's place.
  | shorter_screw(Screw)  // He runs out of these at the last step that needs them.

pub data Mistake { at: StepIndex, slip: Slip }

// Lists every mistake that would leave exactly one screw over.
pub fn possible(manual: Manual) -> List<Mistake> {
  var mistakes = List<Mistake>()
  for at, step in manual.steps {
    later = manual.steps[at + 1..]
    mistakes.push(Mistake { at, slip: :skipped_screw })
    mistakes.push(Mistake { at, slip: :backwards })
    if later.any(other => other.part == step.part.twin()) {
      mistakes.push(Mistake { at, slip: :swapped_twins })
    }

    for screw in Screw.all {
      if screw.millimeters < step.screw.millimeters and later.any(other => other.screw == screw) {
        mistakes.push(Mistake { at, slip: :shorter_screw(screw) })
      }
    }
  }

  mistakes
}

pub fn build(manual: Manual, mistake: Mistake) -> Cabinet {
  var cabinet = Cabinet.new(manual)
  for at in 0..manual.steps.size {
    attempt_step(edit cabinet, at, mistake) catch _ { panic("the steps can be done in order") }
  }

  cabinet
}

fn attempt_step(edit cabinet: Cabinet, at: StepIndex, mistake: Mistake) {
  part = part_picked_up(cabinet.manual, at, mistake)
  slip: Slip? = if at == mistake.at { mistake.slip } else { none }
  if slip == :backwards { cabinet.turn(part) }
  cabinet.put(part, at)

  var screws = List.filled(cabinet.usable_holes(at), cabinet.manual.steps[at].screw)
  if slip == :skipped_screw { _ = screws.pop() }
  if slip is some(:shorter_screw(shorter)) { screws[0] = shorter }
  for screw in screws {
    if cabinet.saucer.has(screw) { cabinet.drive(at, screw) }
  }
}

fn part_picked_up(manual: Manual, at: StepIndex, mistake: Mistake) -> Part {
  wanted = manual.steps[at].part
  is_mixed_up =
    mistake.slip is :swapped_twins and wanted.fits_place_of(manual.steps[mistake.at].part)
  if is_mixed_up { wanted.twin() else panic("only twins are swapped") } else { wanted }
}
